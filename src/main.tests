// How the server starts. The scenes in scenes/, which has a file for each subject, use these
// helpers to run the real server on a simulated network, disk and clock.
import server/scenarios { run_command }
import ./scenes/helpers { token_of, token_settings }

with scenarios

pub fn with_server(scene: fn()) { with_tokens(token_settings(), scene) }

pub fn with_tokens(settings: [Str], scene: fn()) { scenarios.run(main, settings: settings, scene) }

// The scene starts it, by `start([])`.
pub fn with_stopped_server(scene: fn()) {
  scenarios.run(main, autostart: false, settings: token_settings(), scene)
}

test "the server doesn't start if one token has both roles" {
  scenarios.run(main, autostart: false, () => {
    token = token_of("ann")
    expect run_command("KEEPER_TOKENS=ann:{token} SUPERVISOR_TOKENS=sue:{token}").exit_code == 2
  })
}

test "the server doesn't start with a name that no path can hold" {
  name = each(".", "..", "..;a", "a;.", "a/../b", `a\.`)
  (keeper, supervisor) = each((name, "sue"), ("ann", name))
  scenarios.run(main, autostart: false, () => {
    keepers = "KEEPER_TOKENS='{keeper}:{token_of("ann")}'"
    supervisors = "SUPERVISOR_TOKENS='{supervisor}:{token_of("sue")}'"
    expect run_command("{keepers} {supervisors}").exit_code == 2
  })
}
