// The route for a finished game's debrief. A large one is costly, so callers take turns.
import error
import server/http { Request, SignedIn }
import server/slots
import server/verbs { Verbs }
import ./access
import ./debrief { Debrief, Ledger }
import ./game { Game }
import ./season { Season }
import ./state { State, database }

pub fn add_routes(edit router: http.Router<Text>) {
  // With a time limit of its own, a debrief waits without taking a shift's place, and isn't stopped
  // for its CPU time. The low priority keeps some places for logging in.
  router.with(http.Options { time_limit: 60s, priority: :low }, group => {
    group.read("GET /games/:id/debrief", show)
  })
}

// A debrief's time and memory grow with its season's oranges. There's room for one of the largest
// season, with small ones beside it, so the other cores and most of the memory are left for play.
const max_oranges_in_debriefs = 400_000
const max_wait_for_debrief = 20s

fn show(caller: SignedIn<Text>, request: Request, id: Str) -> Debrief {
  // A caller who would be refused anyway doesn't have to wait for that.
  oranges = database.read(request, state => {
    (season, _) = finished_game(state, caller, id)
    season.days.sum(picking => picking.oranges)
  })

  debrief = slots.run_when_free_by_size(
    "debriefs",
    oranges,
    max_oranges_in_debriefs,
    max_wait_for_debrief,
    () => database.read(request, state => debrief_of(state, caller, id)),
  )

  debrief else fail too_many_debriefs()
}

fn too_many_debriefs() -> error.Error {
  busy = error.with_client_message(error.unavailable(code: "busy"), "too many debriefs are waiting")
  error.with_retry_after(busy, 1s)
}

fn debrief_of(state: State, caller: SignedIn<Text>, id: Str) -> Debrief {
  (season, game) = finished_game(state, caller, id)
  var ledger = Ledger {}
  for day in 1..=season.days.size {
    ledger.add(u8(day), access.shift_to_view(state, caller, id, day))
  }

  Debrief(season, game, ledger)
}

fn finished_game(state: State, caller: SignedIn<Text>, id: Str) -> (Season, Game) {
  entry = access.entry_to_view(state, caller, id)
  season = state.season_of(entry)
  if entry.game.today(season) is some(today) {
    fail error.conflict("day {today} is still to be played", code: "season_not_over")
  }

  (season, entry.game)
}
