// The routes for orchards. Only managers see these, since a player has to judge by the sample.
import error
import server/http { Created, Reply, Request, Response, Staff }
import server/verbs { Verbs }
import ./api { Page, PageWanted, WithId, with_id }
import ./fruit { Orchard }
import ./state { database }

pub fn add_routes(edit router: http.Router<Text>) {
  router.read("GET /orchards", list)

  // allow(mass-assignment): A manager sets every field of an orchard.
  router.write("POST /orchards", create)

  // allow(mass-assignment): A manager sets every field of an orchard.
  router.write("PUT /orchards/:id", update)
  router.write("DELETE /orchards/:id", delete)
}

fn list(_: Staff<Text>, request: Request, wanted: PageWanted) -> Page<WithId<Orchard>> {
  database.read(request, state => {
    page = state.orchards.all().page(wanted.from, wanted.limit, (id, row) => with_id(id, row))
    Page { items: page.items, next: page.next }
  })
}

fn create(manager: Staff<Text>, request: Request, orchard: Orchard) -> Response {
  database.write(request, manager, (state, tx) => {
    id = tx.new_id()
    state.orchards.insert(id, orchard)
    Created(with_id(id, orchard)).respond()
  })
}

fn update(manager: Staff<Text>, request: Request, id: Str, orchard: Orchard) -> Response {
  database.write(request, manager, (state, _) => {
    if not state.orchards.has(id) { fail error.not_found() }
    state.orchards.put(id, orchard)
    http.json_of(200, with_id(id, orchard))
  })
}

fn delete(manager: Staff<Text>, request: Request, id: Str) -> Response {
  database.write(request, manager, (state, _) => {
    if not state.orchards.has(id) { fail error.not_found() }
    state.orchards.remove(id)
    http.empty(204)
  })
}
