// What the log keeps.
import server/scenarios { Reply }
import ../main { with_server }
import ../samples { platform_json, separator_a, separator_b }
import ./calls { logged }
import ./crew { muster, muster_lines, restore_valve }

fn move_at(log: Reply, line: Int) -> Text {
  ["event", "tag", "position"].map(field => log.text_at("entries.{line}.{field}")).join(" ")
}

test "the log keeps every signature, and nothing that was refused" with scenarios {
  with_server(() => {
    crew = muster()
    id = crew.start_work(separator_b())
    _ = crew.submit(separator_a())
    expect crew.night_lead.post("/permits/{id}/finish", "").status() == 409
    _ = crew.issue(id, "nora")
    _ = crew.night_lead.post("/permits/{id}/accept", "")
    crew.restore_listed(crew.night_lead.post("/permits/{id}/finish", ""))

    lines = logged(crew.planner.get("/log?permit={id}"))
    expect lines.size == 27 and lines[..4] == ["pia submit", "ola take", "ola set", "vera verify"]
    expect lines[22..]
      == ["astrid issue", "dag accept", "astrid issue", "nora accept", "nora finish"]

    all = crew.planner.get("/log")
    expect logged(all).size == muster_lines + 38 and logged(all)[muster_lines + 29] == "ola restore"
    expect all.text_at("entries.{muster_lines + 29}.tag") == "D-202"
  })
}

test "a permit's log ends with its finish, and the restoring is only in the whole log"
    with scenarios {
  with_server(() => {
    crew = muster()
    (ola, id) = (crew.setter, crew.start_work(separator_b()))
    _ = crew.day_lead.post("/permits/{id}/finish", "")
    expect restore_valve(ola, "D-202")

    own = ola.get("/log?permit={id}")
    expect logged(own)[24..] == ["dag finish"] and own.text_at("entries.22.crew_lead") == "dag"
    expect move_at(own, 3) == "verify V-201 closed"

    all = ola.get("/log")
    for index, event in ["take", "restore"] {
      line = logged(all).size - 2 + index
      expect move_at(all, line) == "{event} D-202 closed"
      expect not all.json_at("entries.{line}").contains("permit")
    }

    unknown = ola.get("/log?permit=none")
    expect unknown.status() == 200 and unknown.json_at("entries") == "[]"
  })
}

test "each accepted drawing and setting of a role is logged in the admin's name" with scenarios {
  with_server(() => {
    admin = muster().admin
    expect admin.put("/piping", platform_json).status() == 204
    expect admin.put("/piping", platform_json.replace("V-102", "V-101")).status() == 422
    expect admin.put("/people/dag/role", `{"role":"operator"}`).status() == 204
    expect admin.put("/people/nobody/role", `{"role":"operator"}`).status() == 404
    expect admin.put("/people/dag/role", `{"role":null}`).status() == 204

    log = admin.get("/log")
    expect logged(log)[muster_lines..] == ["root piping", "root role", "root role"]
    expect not log.json_at("entries.{muster_lines}").contains("role")
    for index, role in [`"operator"`, "null"] {
      line = "entries.{muster_lines + 1 + index}"
      expect log.text_at("{line}.person") == "dag" and log.json_at("{line}.role") == role
    }
  })
}
