// Scenes of a manager's buyers.
import json
import server/scenarios
import ./fixtures { grocer }
import ./main { with_server }
import ./scenes { log_in }

with scenarios

test "a manager adds, changes and removes a buyer" {
  with_server(() => {
    meg = log_in("meg")
    body = json.encode(grocer)
    id = meg.post("/buyers", body).text_at("id")
    expect meg.put("/buyers/{id}", body.replace("fancy", "choice")).status() == 200
    expect meg.get("/buyers").text_at("items.0.carton.grade") == "choice"
    expect meg.delete("/buyers/{id}").status() == 204
    expect meg.delete("/buyers/{id}").status() == 404
  })
}

test "a buyer who makes no sense is refused" {
  with_server(() => {
    meg = log_in("meg")
    mistakes = [
      ("fancy", "cull"),
      (`"count":10`, `"count":0`),
      (`"min_mm":70`, `"min_mm":80`),
      (`"max_off_size":1`, `"max_off_size":10`),
      ("4.50", "-4.50"),
      ("4.50", "4.505"),
    ]

    for (good, bad) in mistakes {
      expect meg.post("/buyers", json.encode(grocer).replace(good, bad)).status() == 400
    }
  })
}
