// How a game agrees with its saved shifts, for the claims in state.stet and shifts.stet. It would
// be slow to test that at each change, so `State.rules` only has it proved, and none of this runs.
part of state

// A game has its player's shift for each day played, and no others. An id with no game has none.
pub spec fn State.has_its_shifts(self, id: Text) -> Bool {
  require id.size <= Size.max_items()

  days = @entry(id)?.game.days_played else 0
  @shifts.count_in(:under(id)) == days and every day: Int {
    match @shifts.row((id, day)) {
      some(row) => 1 <= day <= days and @games.row(id)?.owner == row.owner
      none => not (1 <= day <= days)
    }
  }
}

// A game starts afresh. After that it only moves on by `Game.play`, with its own season, and the
// shift that's saved is the one that was played.
pub spec fn State.follows(self, before: State, id: Text) -> Bool {
  now = @entry(id) else return true
  was = before.entry(id)
    else return @seasons.row(now.season) is some(chosen) and now.game == Game(chosen)

  if now.season != was.season { return false }

  days = was.game.days_played
  if any day in 1..=max_days { day <= days and @shift(id, day) != before.shift(id, day) } {
    return false
  }

  if now.game == was.game { return true }

  season = @seasons.row(now.season) else return false
  shift = @shift(id, days + 1) else return false
  played(was.game, season, days + 1, shift.plan) is some((game, record))
    and game == now.game
    and record == shift
}

// `Game.play`, in a form that a claim can call.
fn played(take game: Game, season: Season, day: Int, plan: Plan) -> (Game, Shift)? {
  shift = game.play(season, day, plan) catch _ { return none }
  (game, shift)
}

// A game's earnings and shipped cartons are the sums of its shifts', and its storage is what the
// last one stored.
spec fn State.adds_up(self, id: Text) -> Bool {
  entry = @entry(id) else return true
  game = entry.game
  days = game.days_played
  game.earnings.units == @cents_earned(id, days)
    and (every at, cartons in game.shipped { cartons == @cartons_shipped(id, at + 1, days) })
    and game.storage == (@shift(id, days)?.outcome.stored else [])
}

spec fn State.cents_earned(self, id: Text, days: Int) -> Int {
  shift = @shift(id, days) else return 0
  Earnings { cartons, bonuses, juice } = shift.earnings
  @cents_earned(id, days - 1) + cartons.units + bonuses.units + juice.units
}

spec fn State.cartons_shipped(self, id: Text, order: Int, days: Int) -> Int {
  shift = @shift(id, days) else return 0
  @cartons_shipped(id, order, days - 1)
    + shift.outcome.cartons.count(carton => carton.order == order)
}

spec fn State.has_dropped(self, before: State, id: Text) -> Bool {
  before.games.row(id) is not none and @games.row(id) is none
}

// Nothing of this game is saved.
spec fn State.lacks(self, id: Text) -> Bool {
  require id.size <= Size.max_items()

  @games.row(id) is none
    and @shifts.count_in(:under(id)) == 0
    and every day: Int { @shifts.row((id, day)) is none }
}

// This game and its shifts are the same in both.
spec fn State.agrees_on(self, other: State, id: Text) -> Bool {
  require id.size <= Size.max_items()

  identical(@games.row(id), other.games.row(id))
    and @shifts.count_in(:under(id)) == other.shifts.count_in(:under(id))
    and every day: Int {
      identical(@shifts.row((id, day)), other.shifts.row((id, day)))
    }
}

spec fn State.entry(self, id: Text) -> Entry? {
  row = try @games.row(id)
  row.read(private_rows.read_as(row.owner))
}

pub spec fn State.shift(self, id: Text, day: Int) -> Shift? {
  if not (1 <= day <= max_days) { return none }
  row = try @shifts.row((id, day))
  row.read(private_rows.read_as(row.owner))
}

// With `State.rules`, these two show that every game always adds up.
pub proof fn new_state_adds_up(id: Text) {
  require id.size <= Size.max_items()
  claim State {}.has_its_shifts(id) and State {}.adds_up(id)
}

pub proof fn changed_state_adds_up(before: State, after: State, id: Text) {
  require before.adds_up(id), after.follows(before, id)
  claim after.adds_up(id)

  if before.entry(id) is some(was) and after.entry(id) is not none {
    same_shifts_have_same_sums(before, after, id, was.game.days_played)
  }
}

proof fn same_shifts_have_same_sums(before: State, after: State, id: Text, days: Int) {
  require every day in 1..=max_days { day > days or after.shift(id, day) == before.shift(id, day) }
  claim after.cents_earned(id, days) == before.cents_earned(id, days)
  claim every order: Int {
    after.cartons_shipped(id, order, days) == before.cartons_shipped(id, order, days)
  }

  if days > 0 { same_shifts_have_same_sums(before, after, id, days - 1) }
}
