// These tests break each rule in `State.rules` on purpose. The routes never do, so nothing else
// would notice if a rule were weakened or removed.
import ./fixtures { grocer, pack, plan_of, river_block, short_season }
import ./fruit { Day }

fn starting_state() -> State {
  var state = State {}
  state.orchards.put("river", river_block)
  state.seasons.put("early", short_season)
  state.seasons.put("middle", short_season)
  put_game(edit state, "ann", "first")
  shift = play_first_game(edit state, 1)
  state.shifts.put(("first", 1), shift)
  state
}

// Moves Ann's game on by a day, and returns the shift without saving it.
fn play_first_game(edit state: State, day: Day) -> Private<Shift> {
  var entry = entry_in(state.games.get("first") else panic("Ann has a game"))
  shift = entry.game.play(short_season, day, plan_of([]))
  state.games.put("first", Private("ann", entry))
  Private("ann", shift)
}

fn put_game(edit state: State, player: Str, id: Str, season: Str = "early") {
  state.games.put(id, Private(player, Entry {
    season,
    player_name: player,
    game: Game(short_season),
  }))
}

// Returns whether the rules let `user_id` make this edit. Meg is the manager.
fn is_allowed(user_id: Str, make_edit: fn(edit State)) -> Bool {
  before = starting_state()
  role = if user_id == "meg" { access.manager_role } else { 0 }
  var after = copy before, tx = saved_state.fake_tx(user_id, Moment.epoch(), role)
  make_edit(edit after)
  saved_state.run_rules(before, after, edit tx)
  tx.broken_rule is none
}

test "only a manager defines what's played" {
  (user, may) = each(("meg", true), ("ann", false), ("", false))
  expect is_allowed(user, state => state.orchards.put("hill", river_block)) == may
  expect is_allowed(user, state => state.orchards.remove("river")) == may
  expect is_allowed(user, state => state.buyers.put("grocer", grocer)) == may
  expect is_allowed(user, state => state.seasons.put("late", short_season)) == may
}

test "a season is never edited" {
  expect not is_allowed("meg", state => _ =
    state.seasons.update("early", season => { season.seed = 8 }))
}

test "only its player can change a game" {
  (user, may) = each(("ann", true), ("bo", false), ("meg", false), ("", false))
  expect is_allowed(user, state => state.remove_game("first")) == may
  expect is_allowed(user, state => put_game(edit state, "ann", "second")) == may
}

test "a shift that has been played can't be rewritten or removed" {
  expect not is_allowed("ann", state => state.shifts.remove(("first", 1)))
  expect not is_allowed("ann", state => {
    var replay = Game(short_season)
    shift = replay.play(short_season, 1, plan_of([pack(2, 1)]))
    state.shifts.put(("first", 1), Private("ann", shift))
  })
}

test "a game has one shift for each day played" {
  expect not is_allowed("ann", state => _ = play_first_game(edit state, 2))
  expect not is_allowed("ann", state => state.games.remove("first"))
  saved_as = each(2, 3)
  allowed = is_allowed("ann", state => {
    shift = play_first_game(edit state, 2)
    state.shifts.put(("first", saved_as), shift)
  })

  expect allowed == (saved_as == 2)
}

test "a game always has its season" {
  expect not is_allowed("ann", state => put_game(edit state, "ann", "second", season: "late"))
  expect not is_allowed("meg", state => state.seasons.remove("early"))
}

test "a game stays in its season" {
  season = each("early", "middle")
  allowed = is_allowed("ann", state => {
    entry = entry_in(state.games.get("first") else panic("Ann has a game"))
    state.games.put("first", Private("ann", Entry { ..entry, season, player_name: "Ann" }))
  })

  expect allowed == (season == "early")
}

test "a player has at most 50 games" {
  expect is_allowed("ann", state => for i in 2..=50 { put_game(edit state, "ann", "{i}") })
  expect not is_allowed("ann", state => for i in 2..=51 { put_game(edit state, "ann", "{i}") })
}

test "a removed member's games are deleted, and nobody else's are" {
  var state = starting_state(), tx = saved_state.fake_tx("ann", Moment.epoch())
  put_game(edit state, "bo", "second")
  while state.remove_leavers_game(edit tx, "ann") {}
  expect state.games.all().keys() == ["second"] and state.shifts.size() == 0
}

test "a removed member's games are deleted one at a time" {
  var state = starting_state(), tx = saved_state.fake_tx("ann", Moment.epoch())
  for i in 2..=50 { put_game(edit state, "ann", "{i}") }
  for games_left in reverse 0..50 {
    expect state.remove_leavers_game(edit tx, "ann")
    expect state.games.size() == games_left
  }

  expect not state.remove_leavers_game(edit tx, "ann")
}
