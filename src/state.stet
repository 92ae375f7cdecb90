// The stored data, and the rules that every change to it has to pass.
import server/saved_state { Tx }
import server/store
import ./access
import ./fruit { Orchard }
import ./market { Buyer }
import ./season { Season }

pub type State {
  pub orchards: store.Table<Text, Orchard> = store.Table(),
  pub buyers: store.Table<Text, Buyer> = store.Table(),
  pub seasons: store.Table<Text, Season> = store.Table(),
}

pub State is store.Tables

pub const database = saved_state.Database<State>.new()

// What a manager defined belongs to the packhouse, and stays when they leave.
pub fn State.remove_member(edit self, edit _tx: Tx, _member_id: Str) {
  // A new table won't compile until it's listed here.
  State { orchards: _, buyers: _, seasons: _ } = self
}

pub State is saved_state.Stored {
  keeps_members = true

  fn rules(before: State, after: State, edit tx: Tx) {
    // A new table won't compile until it's listed here.
    State { orchards, buyers, seasons } = after

    is_manager = access.is_manager(tx.role)
    by_manager = orchards.all_changes(before.orchards, (_, _, _) => is_manager)
      and buyers.all_changes(before.buyers, (_, _, _) => is_manager)
      and seasons.all_changes(before.seasons, (_, _, _) => is_manager)
    tx.guard_rule("only a manager defines what's played", by_manager)

    seasons_are_fixed =
      seasons.all_changes(before.seasons, (_, was, now) => was is none or now is none)
    tx.guard_rule("a season is never edited", seasons_are_fixed)
  }
}
