// These tests run the real server on a simulated network, disk and clock.
import server/scenarios { TestClient, anonymous, as_user, kill, run_command, start, stored_rows }

with scenarios

// Ann and Bo are keepers, and Sue is a supervisor.
fn with_server(scene: fn()) {
  keepers = "KEEPER_TOKENS=ann:{token_of("ann")},bo:{token_of("bo")}"
  scenarios.run(main, settings: [keepers, "SUPERVISOR_TOKENS=sue:{token_of("sue")}"], scene)
}

fn token_of(name: Str) -> Text { "{name}-0123456789abcdef" }

fn signed_in(name: Str) -> TestClient {
  as_user(name).with_header("authorization", "Bearer {token_of(name)}")
}

test "only a supervisor adds an area" {
  with_server(() => {
    den = `{"kind":"den"}`
    expect anonymous().put("/areas/den", den).status() == 401
    expect signed_in("mallory").put("/areas/den", den).status() == 401
    expect signed_in("ann").put("/areas/den", den).status() == 403
    expect signed_in("sue").put("/areas/den", den).status() == 204
  })
}

test "the server doesn't start if one token has both roles" {
  scenarios.run(main, autostart: false, () => {
    token = token_of("ann")
    expect run_command("KEEPER_TOKENS=ann:{token} SUPERVISOR_TOKENS=sue:{token}").exit_code == 2
  })
}
