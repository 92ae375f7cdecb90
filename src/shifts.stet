// The routes for playing a shift and looking back at it.
import error
import json { Json }
import server/http { Created, Reply, Request, Response, SignedIn }
import server/private_rows { Private }
import server/saved_state { Tx }
import server/verbs { Verbs }
import ./access
import ./api { bad_field }
import ./fruit { Day, Orange }
import ./game { TurnError }
import ./line { Carton, Juiced }
import ./plan { Plan, PlanError }
import ./report { Report }
import ./state { State, database }

pub fn add_routes(edit router: http.Router<Text>) {
  // allow(mass-assignment): A player sets every field of a plan.
  router.write("POST /games/:id/shifts/:day", play)
  router.read("GET /games/:id/shifts/:day", show_report)
  router.read("GET /games/:id/shifts/:day/oranges", show_oranges)
}

// `day` isn't a Day, or the one after a 30-day season would get 404.
fn play(caller: SignedIn<Text>, request: Request, id: Str, day: Int, plan: Plan) -> Response {
  database.write(request, caller, (state, tx) => {
    Created(play_and_save(edit state, tx, id, day, plan)).respond()
  })
}

fn play_and_save(edit state: State, tx: Tx, id: Str, day: Int, plan: Plan) -> Report {
  claim every game_id: Text { state.follows(old state, game_id) }
  claim every game_id: Text {
    if (old state).has_its_shifts(game_id) { state.has_its_shifts(game_id) }
  }

  // A shift that's accepted is saved under the day that was named, with the plan that was given,
  // and the report shows its earnings.
  claim if succeeds {
    state.shift(id, day) is some(saved)
      and saved.plan == plan
      and saved.earnings == result.earned_from
  }

  var entry = access.entry_to_change(state, tx, id)
  season = state.season_of(entry)
  shift = entry.game.play(season, day, plan) catch e {
    match e {
      TurnError(reason) => fail turn_refusal(reason)
      PlanError(reason) => fail plan_refusal(reason)
    }
  }

  report = Report(season, u8(day), shift)
  state.games.put(id, Private(tx.user_id, entry))
  state.shifts.insert((id, day), Private(tx.user_id, shift))
  report
}

fn turn_refusal(reason: TurnError) -> error.Error {
  match reason {
    :season_over => error.conflict("the season is over", code: "season_over")
    :wrong_day(today) => error.conflict("the next shift is day {today}", code: "wrong_day")
  }
}

fn plan_refusal(reason: PlanError) -> error.Error {
  match reason {
    :boundaries_out_of_order =>
      bad_field("boundaries_mm", "each must be larger than the one before")
    :too_many_outlets => bad_field("outlets", "the line doesn't have that many")
    :too_many_packers => bad_field("outlets", "the crew doesn't have that many packers")
    :no_such_band(outlet) =>
      bad_field("outlets[{outlet - 1}].band", "the boundaries make no such band")
    :order_not_open(outlet) =>
      bad_field("outlets[{outlet - 1}].order", "isn't an order that's open today")
  }
}

fn show_report(caller: SignedIn<Text>, request: Request, id: Str, day: Day) -> Report {
  database.read(request, state => {
    season = state.season_of(access.entry_to_view(state, caller, id))
    Report(season, day, access.shift_to_view(state, caller, id, day))
  })
}

// Where each orange of a shift ended up.
data Destinations is Json { cartons: List<Carton>, storage: List<Orange>, juice: List<Juiced> }

fn show_oranges(caller: SignedIn<Text>, request: Request, id: Str, day: Day) -> Destinations {
  database.read(request, state => {
    outcome = access.shift_to_view(state, caller, id, day).outcome
    Destinations { cartons: outcome.cartons, storage: outcome.stored, juice: outcome.juice }
  })
}
