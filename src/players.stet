// The routes by which a manager looks after the accounts.
import json { Json }
import server/http { Request, Response, Staff }
import server/verbs { Verbs }
import ./access
import ./api { Page, PageWanted }
import ./state { database }

pub fn add_routes(edit router: http.Router<Text>) {
  router.read("GET /players", list)
  router.write("DELETE /players/:id", remove)
}

data Player is Json { id: Text, name: Text, is_manager: Bool }

// Managers play too, so this lists every account, oldest first.
fn list(_: Staff<Text>, wanted: PageWanted) -> Page<Player> {
  page = database.members().list(wanted.from, wanted.limit)
  items = page.items.map(member => {
    Player { id: member.id, name: member.name, is_manager: access.is_manager(member.role) }
  })

  Page { items, next: page.next }
}

// The player's games go afterward, in the background, as they do when a player leaves.
fn remove(manager: Staff<Text>, request: Request, id: Str) -> Response {
  database.write(request, manager, (_, tx) => {
    access.remove_player(edit tx, manager, id)
    http.empty(204)
  })
}
