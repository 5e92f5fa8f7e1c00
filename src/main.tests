// These tests run the real server on a simulated network, disk and clock. It starts on Monday
// 2027-03-01, just after 09:00 UTC.
import json
import server/scenarios { Reply, TestClient, anonymous, as_user, kill, start }

fn with_server(scene: fn()) {
  scenarios.run(main, settings: ["EDITOR_NAME=eve", "EDITOR_PASSWORD=eve password"], scene)
}

fn log_in(name: Str) -> TestClient {
  as_user(name)
    .with_login(anonymous().post("/login", "name={name}&password={name}+password", :form))
}

fn add_district(editor: TestClient, id: Str, region: Str) -> Reply {
  district = json.object().put("id", id).put("name", "District {id}").put("region", region)
  editor.post("/districts", district.finish())
}

test "an editor adds a district, which outlasts a crash and which anyone can list" with scenarios {
  with_server(() => {
    eve = log_in("eve")
    expect add_district(anonymous(), "hull", "west").status() == 401
    expect add_district(eve, "hull", "west").status() == 201
    expect add_district(eve, "hull", "east").status() == 409
    expect add_district(eve, "Hull", "west").status() == 400

    kill()
    start([])
    expect anonymous().get("/districts").json_at("districts")
      == `[{"id":"hull","name":"District hull","region":"west"}]`
  })
}
