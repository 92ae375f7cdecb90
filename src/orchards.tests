// Scenes of a manager's orchards.
import json
import server/scenarios { kill, start }
import ./fixtures { river_block }
import ./main { with_server }
import ./scenes { log_in }

with scenarios

test "a manager adds, changes and removes an orchard, and a crash loses nothing" {
  with_server(() => {
    meg = log_in("meg")
    body = json.encode(river_block)
    id = meg.post("/orchards", body).text_at("id")
    expect meg.put("/orchards/{id}", json.encode(Orchard { ..river_block, mean_mm: 80 })).status()
      == 200

    kill()
    start([])
    expect meg.get("/orchards").int_at("items.0.mean_mm") == 80
    expect meg.delete("/orchards/{id}").status() == 204
    expect meg.put("/orchards/{id}", body).status() == 404
    expect meg.get("/orchards").int_at("items.size") == 0
  })
}

test "an orchard that makes no sense is refused" {
  with_server(() => {
    meg = log_in("meg")
    for (good, bad) in [("60", "71"), ("76", "0"), ("River Block", " ")] {
      expect meg.post("/orchards", json.encode(river_block).replace(good, bad)).status() == 400
    }
  })
}
