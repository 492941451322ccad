// These tests run the real server on a simulated network, disk and clock.
import json
import server/scenarios { TestClient, anonymous, as_user }
import ./samples { platform, platform_json, separator_a }

fn with_server(scene: fn()) {
  scenarios.run(main, settings: ["ADMIN_NAME=root", "ADMIN_PASSWORD=root password"], scene)
}

fn signed_in(path: Str, name: Str) -> TestClient {
  as_user(name).with_login(anonymous().post(path, "name={name}&password={name}+password", :form))
}

test "only an admin gives out roles" with scenarios {
  with_server(() => {
    (admin, ann) = (signed_in("/login", "root"), signed_in("/join", "ann"))
    expect anonymous().put("/people/ann/role", `{"role":"planner"}`).status() == 401
    expect ann.put("/people/ann/role", `{"role":"planner"}`).status() == 403
    expect admin.put("/people/ann/role", `{"role":"planner"}`).status() == 204
    expect admin.put("/people/ann/role", `{"role":null}`).status() == 204
    expect admin.put("/people/ann/role", `{}`).status() == 400
    expect admin.put("/people/ann/role", `{"role":"captain"}`).status() == 400
    expect admin.put("/people/bo/role", `{"role":"planner"}`).status() == 404
  })
}

test "an admin loads the piping, and those who have a role can read it" with scenarios {
  with_server(() => {
    (admin, ann) = (signed_in("/login", "root"), signed_in("/join", "ann"))
    expect admin.get("/piping").status() == 404
    expect ann.put("/piping", platform_json).status() == 403
    expect admin.put("/piping", platform_json).status() == 204

    refused = admin.put("/piping", platform_json.replace("V-102", "V-101"))
    expect refused.status() == 422
    expect refused.json_at("details") == `[{"kind":"repeated_tag","name":"V-101"}]`

    expect ann.get("/piping").status() == 403
    _ = admin.put("/people/ann/role", `{"role":"operator"}`)
    expect ann.get("/piping").body == json.encode(platform())
    _ = admin.put("/people/ann/role", `{"role":null}`)
    expect ann.get("/piping").status() == 403
  })
}

test "a plan can be checked against the piping" with scenarios {
  with_server(() => {
    (admin, plan) = (signed_in("/login", "root"), json.encode(separator_a()))
    expect admin.post("/plans/check", plan).text_at("error") == "no_piping"
    _ = admin.put("/piping", platform_json)
    expect admin.post("/plans/check", plan).json_at("is_acceptable") == "true"

    verdict = admin.post("/plans/check", plan.replace(`"V-106",`, ""))
    expect verdict.json_at("is_acceptable") == "false"
    expect verdict.text_at("problems.0.example.source") == "wash_water"
    expect admin.post("/plans/check", `{"work":[],"close":[],"open":[]}`).status() == 400
  })
}
