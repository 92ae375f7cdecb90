// Runs the real server for a scene. Each subject's scenes are beside its routes, as in
// shifts.tests, and scenes.tests has the steps that they share.
import server/scenarios { start }

pub fn with_server(scene: fn()) {
  scenarios.run(main, settings: ["MANAGER_NAME=meg", "MANAGER_PASSWORD=meg password"], scene)
}

pub fn restart_with_manager(name: Str) {
  start(["MANAGER_NAME={name}", "MANAGER_PASSWORD={name} password"])
}
