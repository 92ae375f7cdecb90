// The stored data, and the rules that every change to it has to pass.
part state_rules

import server/private_rows { Private }
import server/saved_state { Tx }
import server/store
import ./access
import ./fruit { Day, Orchard, max_days }
import ./game { Earnings, Game, Shift }
import ./market { Buyer }
import ./plan { Plan }
import ./season { Season }

const max_games_per_player = 50

// A player's entry in a season. Its row's owner is that player.
pub data Entry { season: Text, player_name: Text, game: Game }

// A standing is a season's id and the game's earnings in cents.
pub data GameIndexes { player: store.Index<Text>, standing: store.Index<(Text, Int)> }

pub GameIndexes is store.Indexes<Text, Private<Entry>> {
  fn add_keys(edit self, _id: Text, row: Private<Entry>) {
    @player.add(row.owner)
    entry = row.read_for_index(@standing)
    @standing.add((entry.season, entry.game.earnings.units))
  }
}

pub type State {
  pub orchards: store.Table<Text, Orchard> = store.Table(),
  pub buyers: store.Table<Text, Buyer> = store.Table(),
  pub seasons: store.Table<Text, Season> = store.Table(),
  pub games: store.Table<Text, Private<Entry>, store.InMemory, GameIndexes> = store.Table(),

  // By game and day. A shift lists every orange, so one player's alone could fill the memory.
  pub shifts: store.Table<(Text, Int), Private<Shift>, store.OnDisk> = store.Table(),
}

pub State is store.Tables

pub const database = saved_state.Database<State>.new()

pub fn State.season_of(self, entry: Entry) -> Season {
  @seasons.get(entry.season) else panic("a season is kept while it has games")
}

pub fn State.remove_game(edit self, id: Str) {
  claim every game_id: Text {
    if game_id == id { @lacks(game_id) } else { @agrees_on(old self, game_id) }
  }

  @games.remove(id)
  _ = @shifts.remove_range(:under(id))
}

// Deletes one of a removed member's games. The library calls it as that member, in a new change
// each time, until it returns false. What a manager defined belongs to the packhouse, and stays.
pub fn State.remove_leavers_game(edit self, edit tx: Tx, _member_id: Str) -> Bool {
  // One of the member's games goes, with its shifts, unless they have none. No other is touched.
  claim if result {
    any id: Text {
      (old @games).row(id)?.owner == tx.user_id
        and @lacks(id)
        and every other: Text { other == id or @agrees_on(old self, other) }
    }
  } else {
    every id: Text {
      @games.row(id)?.owner != tx.user_id and @agrees_on(old self, id)
    }
  }

  // A new table won't compile until it's listed here.
  State { orchards: _, buyers: _, seasons: _, games: _, shifts: _ } = self
  ids = @games.all_with_key(it => it.player, tx.user_id).keys()
  @remove_game(ids.first() else return false)
  true
}

pub State is saved_state.Stored {
  keeps_members = true

  fn rules(before: State, after: State, edit tx: Tx) {
    // A new table won't compile until it's listed here.
    State { orchards, buyers, seasons, games, shifts } = after

    is_manager = access.is_manager(tx.role)
    by_manager = orchards.all_changes(before.orchards, (_, _, _) => is_manager)
      and buyers.all_changes(before.buyers, (_, _, _) => is_manager)
      and seasons.all_changes(before.seasons, (_, _, _) => is_manager)
    kept_by_manager = tx.keeps_rule("only a manager defines what's played", by_manager)
    proved require kept_by_manager

    seasons_are_fixed =
      seasons.all_changes(before.seasons, (_, was, now) => was is none or now is none)
    kept_seasons_are_fixed = tx.keeps_rule("a season is never edited", seasons_are_fixed)
    proved require kept_seasons_are_fixed

    only_own_games = games.all_old_rows(before.games, row => row.owner == tx.user_id)
      and games.all_new_values(before.games, row => row.owner, owner => owner == tx.user_id)
      and shifts.all_old_rows(before.shifts, row => row.owner == tx.user_id)
      and shifts.all_new_values(before.shifts, row => row.owner, owner => owner == tx.user_id)
    tx.guard_rule("only its player can change a game", only_own_games)

    shifts_are_final =
      shifts.all_changes(before.shifts, ((id, _), was, _) => was is none or not games.has(id))
    kept_shifts_are_final =
      tx.keeps_rule("a shift goes only with its game, and is never edited", shifts_are_final)
    proved require kept_shifts_are_final

    one_shift_a_day = games.all_changes(before.games, (id, _, row) => {
      shifts.count_under(id) == days_played(row)
    })
      and shifts.all_changes(before.shifts, ((id, day), _, now) => {
        now is none or 1 <= day <= days_played(games.get(id))
      })

    tx.guard_rule("a game has one shift for each day played", one_shift_a_day)

    season_exists =
      games.all_new_values(before.games, row => entry_in(row).season, id => seasons.has(id))
    kept_season_exists = tx.keeps_rule("a game has a season", season_exists)
    proved require kept_season_exists

    same_season = games.all_changes(before.games, (_, was, now) => match (was, now) {
      (some(old_row), some(new_row)) => entry_in(old_row).season == entry_in(new_row).season
      else => true
    })

    kept_same_season = tx.keeps_rule("a game stays in its season", same_season)
    proved require kept_same_season

    if not tx.skips_proof {
      // Games have their shifts on a new server, and every change keeps it so.
      proved require every id: Text {
        if before.has_its_shifts(id) { after.has_its_shifts(id) }
      }

      // So no route breaks the two rules above that use `guard_rule`.
      proved require if every id: Text { before.has_its_shifts(id) } {
        only_own_games and one_shift_a_day
      }

      // This carries the claims of `Game.play` to all that's saved.
      proved require every id: Text { after.follows(before, id) }

      // A change holds the shifts that it removes in memory while other writers wait, so none may
      // remove two games.
      proved require every one: Text, other: Text {
        if after.has_dropped(before, one) and after.has_dropped(before, other) { one == other }
      }
    }

    // A request may break the rules from here on, and gets a 409 with the rule's message.
    no_games_left = seasons.all_changes(before.seasons, (id, _, _) => {
      seasons.has(id) or games.all_by(it => it.standing).under(id).count() == 0
    })

    tx.guard_rule(
      "a season is kept while it has games",
      no_games_left,
      message: "This season has games.",
    )

    within_limit = games.count_by(it => it.player, tx.user_id) <= max_games_per_player
    tx.guard_rule(
      "a player's games are limited",
      within_limit,
      message: "You have too many games. Delete one first.",
    )
  }
}

// A game that doesn't exist has no days.
fn days_played(game_row: Private<Entry>?) -> Int {
  row = game_row else return 0
  entry_in(row).game.days_played
}

// This reads anyone's game, so the claim in main.stet lets only the rules call it.
fn entry_in(row: Private<Entry>) -> Entry {
  row.read(private_rows.read_as(row.owner)) else panic("a row's owner can read it")
}
