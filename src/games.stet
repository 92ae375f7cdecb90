// The routes for starting games and seeing how they stand.
import error
import format
import json { Json }
import server/http { Created, Reply, Request, Response, SignedIn, Staff }
import server/private_rows { Private }
import server/verbs { Verbs }
import ./access
import ./api { Page, PageWanted }
import ./fruit { Day, Grade, Orange }
import ./game { Game }
import ./market { Money, Order, OrderStatus }
import ./numbering { numbered }
import ./plan { Equipment }
import ./season { Season }
import ./state { Entry, State, database }

pub fn add_routes(edit router: http.Router<Text>) {
  router.read("GET /games", list_own)
  router.read("GET /games/:id", show)
  router.write("POST /games", create)
  router.write("DELETE /games/:id", delete)
  router.read("GET /seasons/:id/standings", list_standings)
}

data NewGame is Json { season: Text }

fn create(caller: SignedIn<Text>, request: Request, new: NewGame) -> Response {
  database.write(request, caller, (state, tx) => {
    season = error.check_field("season", state.seasons.get(new.season), "isn't a season's id")
    member = tx.members.get(tx.user_id) else panic("only a member can make a signed-in change")
    entry = Entry { season: new.season, player_name: member.name, game: Game(season) }
    id = tx.new_id()
    state.games.insert(id, Private(tx.user_id, entry))
    Created(game_view(id, entry, season)).respond()
  })
}

fn delete(caller: SignedIn<Text>, request: Request, id: Str) -> Response {
  database.write(request, caller, (state, tx) => {
    _ = access.entry_to_change(state, tx, id)
    state.remove_game(id)
    http.empty(204)
  })
}

fn show(caller: SignedIn<Text>, request: Request, id: Str) -> GameView {
  database.read(request, state => {
    entry = access.entry_to_view(state, caller, id)
    game_view(id, entry, state.season_of(entry))
  })
}

fn list_own(caller: SignedIn<Text>, request: Request, wanted: PageWanted) -> Page<GameSummary> {
  database.read(request, state => {
    rows = state.games.all_with_key(it => it.player, caller.id)
    page =
      rows.page(wanted.from, wanted.limit, (id, row) => summary(id, try access.view(caller, row)))
    Page { items: page.items, next: page.next }
  })
}

// Lists every game of a season, highest earnings first.
fn list_standings(
  manager: Staff<Text>,
  request: Request,
  id: Str,
  wanted: PageWanted,
) -> Page<GameSummary> {
  caller = http.caller_of_staff(manager)
  database.read(request, state => {
    if not state.seasons.has(id) { fail error.not_found() }
    rows = state.games.all_by(it => it.standing).under(id).reversed()
    page = rows.page(
      wanted.from,
      wanted.limit,
      (game_id, row) => summary(game_id, try access.view(caller, row)),
    )
    Page { items: page.items, next: page.next }
  })
}

data GameSummary is Json { id: Text, season: Text, player: Text, days_played: Int, earnings: Money }

fn summary(id: Str, entry: Entry) -> GameSummary {
  GameSummary {
    id,
    season: entry.season,
    player: entry.player_name,
    days_played: entry.game.days_played,
    earnings: entry.game.earnings,
  }
}

// All that a player needs to plan a shift. `today` is null once the season is over.
pub data GameView {
  summary: format.Flat<GameSummary>,
  equipment: Equipment,
  today: Morning?,
  orders: List<OrderView>,
  storage: List<Orange>,
}

GameView is Json { writes_null = true }

data Morning { day: Int, orchard: Text, oranges: Int, sample: SampleSizes }
data SampleSizes { fancy_mm: List<Int>, choice_mm: List<Int>, cull_mm: List<Int> }
data OrderView { order: Int, status: OrderStatus, shipped: Int, terms: format.Flat<Order> }

pub fn game_view(id: Str, entry: Entry, season: Season) -> GameView {
  game = entry.game
  GameView {
    summary: format.Flat(summary(id, entry)),
    equipment: season.equipment,
    today: game.today(season).map(day => morning(season, day)),
    orders: order_views(season.orders, game),
    storage: game.storage,
  }
}

fn order_views(orders: [Order], game: Game) -> List<OrderView> {
  numbered(orders, (order, terms) => {
    shipped = game.shipped[order - 1]
    status = terms.status(game.days_played + 1, shipped)
    OrderView { order, status, shipped, terms: format.Flat(terms) }
  })
}

fn morning(season: Season, day: Day) -> Morning {
  (picking, oranges) = (season.picking(day), season.sample(day))
  sample = SampleSizes {
    fancy_mm: sizes_of(oranges, :fancy),
    choice_mm: sizes_of(oranges, :choice),
    cull_mm: sizes_of(oranges, :cull),
  }

  Morning { day, orchard: picking.orchard.name, oranges: picking.oranges, sample }
}

fn sizes_of(oranges: [Orange], grade: Grade) -> List<Int> {
  oranges.filter(orange => orange.grade == grade).map(orange => Int(orange.mm))
}
