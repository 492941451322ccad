// What the log keeps.
import server/scenarios
import ../main { with_server }
import ../samples { platform_json, separator_a, separator_b }
import ./calls { logged }
import ./crew { muster, muster_lines }

test "the log keeps every signature, and nothing that was refused" with scenarios {
  with_server(() => {
    crew = muster()
    id = crew.start_work(separator_b())
    _ = crew.submit(separator_a())
    expect crew.night_lead.post("/permits/{id}/finish", "").status() == 409
    _ = crew.issue(id, "nora")
    _ = crew.night_lead.post("/permits/{id}/accept", "")
    crew.restore_listed(crew.night_lead.post("/permits/{id}/finish", ""))

    lines = logged(crew.planner.get("/log?permit={id}"))
    expect lines.size == 27 and lines[..4] == ["pia submit", "ola take", "ola set", "vera verify"]
    expect lines[22..]
      == ["astrid issue", "dag accept", "astrid issue", "nora accept", "nora finish"]

    all = crew.planner.get("/log")
    expect logged(all).size == muster_lines + 38 and logged(all)[muster_lines + 29] == "ola restore"
    expect all.text_at("entries.{muster_lines + 29}.tag") == "D-202"
  })
}

test "each accepted drawing and setting of a role is logged in the admin's name" with scenarios {
  with_server(() => {
    admin = muster().admin
    expect admin.put("/piping", platform_json).status() == 204
    expect admin.put("/piping", platform_json.replace("V-102", "V-101")).status() == 422
    expect admin.put("/people/dag/role", `{"role":"operator"}`).status() == 204
    expect admin.put("/people/nobody/role", `{"role":"operator"}`).status() == 404
    expect admin.put("/people/dag/role", `{"role":null}`).status() == 204

    log = admin.get("/log")
    expect logged(log)[muster_lines..] == ["root piping", "root role", "root role"]
    expect not log.json_at("entries.{muster_lines}").contains("role")
    for index, role in [`"operator"`, "null"] {
      line = "entries.{muster_lines + 1 + index}"
      expect log.text_at("{line}.person") == "dag" and log.json_at("{line}.role") == role
    }
  })
}
