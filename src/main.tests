// These tests run the real server on a simulated network, disk and clock.
import server/scenarios { TestClient, anonymous, as_user }

fn with_server(scene: fn()) { scenarios.run(main, scene) }

fn sign_up(name: Str) -> TestClient {
  as_user(name).with_login(anonymous().post("/join", "name={name}&password={name}+password", :form))
}

test "only a member can open a case" with scenarios {
  with_server(() => {
    expect anonymous().post("/cases", "").status() == 401
    expect sign_up("ann").post("/cases", "").status() == 201
  })
}
