// The routes for buyers. Players meet a buyer through the orders in a season.
import error
import server/http { Created, Reply, Request, Response, Staff }
import server/verbs { Verbs }
import ./api { Page, PageWanted, WithId, with_id }
import ./market { Buyer }
import ./state { database }

pub fn add_routes(edit router: http.Router<Text>) {
  router.read("GET /buyers", list)

  // allow(mass-assignment): A manager sets every field of a buyer.
  router.write("POST /buyers", create)

  // allow(mass-assignment): A manager sets every field of a buyer.
  router.write("PUT /buyers/:id", update)
  router.write("DELETE /buyers/:id", delete)
}

fn list(_: Staff<Text>, request: Request, wanted: PageWanted) -> Page<WithId<Buyer>> {
  database.read(request, state => {
    page = state.buyers.all().page(wanted.from, wanted.limit, (id, row) => with_id(id, row))
    Page { items: page.items, next: page.next }
  })
}

fn create(manager: Staff<Text>, request: Request, buyer: Buyer) -> Response {
  database.write(request, manager, (state, tx) => {
    id = tx.new_id()
    state.buyers.insert(id, buyer)
    Created(with_id(id, buyer)).respond()
  })
}

fn update(manager: Staff<Text>, request: Request, id: Str, buyer: Buyer) -> Response {
  database.write(request, manager, (state, _) => {
    if not state.buyers.has(id) { fail error.not_found() }
    state.buyers.put(id, buyer)
    http.json_of(200, with_id(id, buyer))
  })
}

fn delete(manager: Staff<Text>, request: Request, id: Str) -> Response {
  database.write(request, manager, (state, _) => {
    if not state.buyers.has(id) { fail error.not_found() }
    state.buyers.remove(id)
    http.empty(204)
  })
}
