// Who may do what. A player may do anything with their own games. A manager may also look at
// everyone's, but can't play or delete them, except by removing the player.
import error
import server/http
import server/members
import server/private_rows { Private }
import server/saved_state { Tx }
import ./game { Shift }
import ./state { Entry, State, database }

// Managers are the server's staff. Everyone who signs in may play.
pub const manager_role = 1

pub fn is_manager(role: Int) -> Bool { role >= manager_role }

// Returns none if the caller may not see this row.
pub fn view<T: Copy + Owned>(caller: http.SignedIn<Text>, stored: Private<T>) -> T? {
  claim (result is not none) == (stored.owner == caller.id or caller.role >= manager_role)

  stored.read(private_rows.read_as(if is_manager(caller.role) { stored.owner } else { caller.id }))
}

// A game that the caller may not see gets 404, as if it didn't exist.
pub fn entry_to_view(state: State, caller: http.SignedIn<Text>, id: Str) -> Entry {
  error.found(view(caller, error.found(state.games.get(id))))
}

pub fn shift_to_view(state: State, caller: http.SignedIn<Text>, game_id: Str, day: Int) -> Shift {
  error.found(view(caller, error.found(state.shifts.get((game_id, day)))))
}

// Anyone but its player gets 404.
pub fn entry_to_change(state: State, tx: Tx, id: Str) -> Entry {
  claim if succeeds {
    state.games.get(id) is some(stored) and stored.owner == tx.user_id
  }

  row = error.found(state.games.get(id))
  row.read(private_rows.read_as(tx.user_id)) else fail error.not_found()
}

// The accounts are read inside the change, so two managers can't each leave on seeing the other.
pub fn remove_own_account(edit tx: Tx) {
  // Only the caller's account goes, and a manager's only while there's another.
  claim before members.remove_account(_, removed, _, _) {
    accounts = (old tx).members
    removed == (old tx).user_id
      and if accounts.get(removed) is some(leaver) and leaver.role >= manager_role {
        any other in accounts.list().items { other.id != removed and other.role >= manager_role }
      }
  }

  member = error.found(tx.members.get(tx.user_id))
  if is_manager(member.role) and not has_other_manager(tx.members, tx.user_id) {
    fail error.conflict(
      "you're the only manager, so add another manager first",
      code: "last_manager",
    )
  }

  members.remove_account(edit tx, tx.user_id, members.as_self(), database)
}

fn has_other_manager(accounts: members.Members, id: Str) -> Bool {
  accounts.list().items.any(other => other.id != id and is_manager(other.role))
}

// A manager's id gets 403, even if it's the caller's own.
pub fn remove_player(edit tx: Tx, manager: http.Staff<Text>, id: Str) {
  // Only the named account goes, and never a manager's.
  claim before members.remove_account(_, removed, _, _) {
    removed == id and (old tx).members.get(id) is some(player) and player.role < manager_role
  }

  member = error.found(tx.members.get(id))
  if is_manager(member.role) {
    fail error.forbidden("a manager can't be removed, and may only leave")
  }

  members.remove_account(edit tx, id, members.as_staff(manager), database)
}
