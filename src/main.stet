// The Packhouse Season: a citrus packing game, served over HTTP. NOTES.md lists what must always
// hold, and README.md says how each of those rules is checked.

import cores
import settings
import system
import server/auth
import server/config
import server/http
import server/members
import server/private_rows
import server/saved_state
import server/saved_state_disk
import ./access
import ./accounts
import ./buyers
import ./debriefs
import ./fruit
import ./game
import ./games
import ./orchards
import ./players
import ./season
import ./seasons
import ./secrecy
import ./shifts
import ./state { database }

// Routes can only look inside a saved game through access.stet, whose claims say who may.
claim never uses private_rows.read_as except [
  access.view,
  access.entry_to_change,
  state.State.rules,
]

// A packhouse keeps a manager. An account only goes by way of access.stet, whose claims say when it
// may, and none is ever shut out or demoted.
claim never uses members.remove_account except [access.remove_own_account, access.remove_player]
claim never uses members.delete_account
claim never uses members.disable
claim never uses members.set_role

// Fruit is only ever grown to be sampled or to be run.
claim never uses fruit.Orchard.pick except [season.Season.sample, game.Game.play]

fn add_routes(edit router: http.Router<Text>) {
  accounts.add_routes(edit router)
  players.add_routes(edit router)
  orchards.add_routes(edit router)
  buyers.add_routes(edit router)
  seasons.add_routes(edit router)
  games.add_routes(edit router)
  shifts.add_routes(edit router)
  debriefs.add_routes(edit router)
  router.health("/healthz", () => true)
}

fn sign_in(request: http.SignInRequest) -> auth.SignIn<Text> {
  members.identify_caller(request, database.members())
}

fn main() {
  system.private_file_modes()  // so that this machine's other users can't read what it saves
  host = settings.host("HOST") else "127.0.0.1"
  port = settings.port("PORT") else 8080

  http_config = http.Config {
    max_body: 65_536,
    staff_role: access.manager_role,
    logged_params: ["id"],  // The log shows each write's :id, so it mustn't be a secret.
  }

  // Check the settings first, since opening the data may upgrade it, and that can't be undone.
  http_config.validate(host)
  with saved_state.Store = saved_state_disk.open(database) {
    members.add_admin_from_env("MANAGER_NAME", "MANAGER_PASSWORD", database, access.manager_role)
    cores.each(config.core_count(port), _ => {
      http.serve(
        host,
        port,
        http_config,
        sign_in,
        http.coded_errors,
        add_routes,
        store: database.upkeep(),
      )
    })
  }
}
