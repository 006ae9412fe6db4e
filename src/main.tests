// These tests run the real server on a simulated network, disk and clock.
import server/scenarios { TestClient, anonymous, as_user }
import ./samples { federal_json }

fn with_server(scene: fn()) {
  scenarios.run(main, settings: ["ADMIN_NAME=admin", "ADMIN_PASSWORD=admin password"], scene)
}

fn log_in(name: Str) -> TestClient {
  as_user(name)
    .with_login(anonymous().post("/login", "name={name}&password={name}+password", :form))
}

test "the administrator defines a scheme" with scenarios {
  with_server(() => {
    admin = log_in("admin")
    expect anonymous().put("/schemes/federal", federal_json).status() == 401
    expect admin.put("/schemes/federal", federal_json).status() == 201
    expect admin.put("/schemes/federal", federal_json).status() == 200
    expect admin.put("/schemes/federal", `{"levels":[]}`).status() == 400

    refused = admin.put("/schemes/federal", federal_json.replace(`"clause"`, `"section"`))
    expect refused.status() == 400 and refused.text_at("error") == "repeated_level"
  })
}
