// Proves that a player learns nothing of a season's seed or its orchards' figures, except through
// today's sample and the fruit that they've run. Nothing calls this code. It covers the functions
// that make a reply from a season, so add a claim for each new one.
import ./debrief { Debrief, Ledger }
import ./fruit { Day }
import ./game { Game, Shift, TurnError }
import ./games { game_view }
import ./plan { Plan, PlanError }
import ./report { Report }
import ./season { Season }
import ./seasons { season_summary, season_view }
import ./state { Entry }

// The seed may differ, and so may all of an orchard but its name.
spec fn differ_only_in_secrets(one: Season, other: Season) -> Bool {
  other == Season { ..one, seed: other.seed, days: other.days }
    and one.days.size == other.days.size
    and every at, day in one.days {
      day.oranges == other.days[at].oranges and day.orchard.name == other.days[at].orchard.name
    }
}

pub proof fn season_shows_no_secret(one: Season, other: Season, id: Text) {
  require differ_only_in_secrets(one, other)
  claim identical(season_summary(id, one), season_summary(id, other))
  claim identical(season_view(id, one), season_view(id, other))
}

pub fn game_shows_only_the_sample(
  one: Season,
  other: Season,
  id: Str,
  entry: Entry,
) -> ProofOnly<Bool> fails nothing {
  claim result

  if entry.game.today(one) is some(day) and one.sample(day) != other.sample(day) {
    return proof_only(true)
  }

  (first, second) = (game_view(id, entry, one), game_view(id, entry, other))
  proof_only(not differ_only_in_secrets(one, other) or identical(first, second))
}

pub fn report_shows_only_the_shift(
  one: Season,
  other: Season,
  day: Day,
  shift: Shift,
) -> ProofOnly<Bool> fails nothing {
  claim result

  (first, second) = (Report(one, day, shift), Report(other, day, shift))
  proof_only(not differ_only_in_secrets(one, other) or identical(first, second))
}

pub fn debrief_shows_only_the_shifts(
  one: Season,
  other: Season,
  game: Game,
  ledger: Ledger,
) -> ProofOnly<Bool> fails nothing {
  claim result

  (first, second) = (Debrief(one, game, ledger), Debrief(other, game, ledger))
  proof_only(not differ_only_in_secrets(one, other) or identical(first, second))
}

type Answer = played(Game, Shift) | wrong_turn(TurnError) | bad_plan(PlanError)

fn answer_to(take game: Game, season: Season, day: Int, plan: Plan) -> Answer {
  shift = game.play(season, day, plan) catch e {
    return match e {
      TurnError(reason) => :wrong_turn(reason)
      PlanError(reason) => :bad_plan(reason)
    }
  }

  :played(game, shift)
}

// A refusal doesn't even depend on the day's fruit.
pub fn play_shows_only_the_days_fruit(
  one: Season,
  other: Season,
  game: Game,
  day: Int,
  plan: Plan,
) -> ProofOnly<Bool> fails nothing {
  claim result

  (first, second) = (answer_to(game, one, day, plan), answer_to(game, other, day, plan))
  is_other_fruit =
    first is :played(_, _) and second is :played(_, _) and one.crop(u8(day)) != other.crop(u8(day))
  proof_only(not differ_only_in_secrets(one, other) or is_other_fruit or identical(first, second))
}
