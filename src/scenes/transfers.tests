// Moving a stopped permit's work to another, and what each then shows.
import json
import random
import server/scenarios { Reply, kill, start }
import ../main { with_server }
import ../samples { around_crossover, separator_a_unbled, separator_b }
import ./calls {
  Write, destination, error_of, leaking, logged, race, refusal, statuses_of, tags_in,
}
import ./crew { Crew, muster, report }

const demister = "Replace the demister"

// The titles of the work that a permit has inherited, and then the id that its own has gone to.
fn Crew.lineage(self, shown: Reply) -> (List<Text>, Text?) {
  permit = json.parse(shown.body)
  titles: List<Text> = permit.at("inherited").items().map(work => {
    title = work.at("title").text()
    expect @planner.get("/permits/{work.at("id").text()}").text_at("title") == title
    title
  })

  expect permit.at("transferred_to").as_text() is not none or not shown.contains("transferred_to")
  (titles, permit.at("transferred_to").as_text())
}

fn Crew.lineage_of(self, id: Str) -> (List<Text>, Text?) { @lineage(@planner.get("/permits/{id}")) }

test "work that a failure has stopped moves to a permit with other barriers" with scenarios {
  with_server(() => {
    crew = muster()
    b = crew.start_work(separator_b())
    a = crew.submit(separator_a_unbled()).text_at("id")
    c = crew.submit(around_crossover()).text_at("id")
    for to in [c, b] { expect error_of(crew.transfer(b, to)) == "409 not_stopped" }
    report(crew.verifier, "V-301")
    for to in [a, b] { expect error_of(crew.transfer(b, to)) == "409 not_covered" }
    expect error_of(crew.transfer(b, c)) == "409 not_isolated"
    expect crew.planner.post("/permits/{a}/cancel", "").status() == 200
    crew.isolate(c, around_crossover())
    crew.put_to_work(c, crew.night_lead)

    moved = crew.transfer(b, c)
    expect moved.status() == 200 and moved.text_at("status") == "transferred"
    expect tags_in(moved.json_at("restoration.safe_to_restore")) == ["V-301"]
    expect moved.json_at("restoration.safe_to_restore.0.waits_for") == "[]"
    expect crew.status(c) == "stopped"
    expect crew.planner.get("/permits/{c}").text_at("stopped.by") == "astrid"
    for id in [b, c] {
      log = crew.planner.get("/log?permit={id}")
      expect logged(log).last() == "astrid transfer"
      line = "entries.{logged(log).size - 1}"
      expect ["permit", "to", "reason"].map(field => log.text_at("{line}.{field}"))
        == [b, c, "Long repair"]
    }

    expect refusal(crew.night_lead, "/permits/{c}/finish") == "409 not_issued"
    crew.put_to_work(c, crew.day_lead)
    expect crew.day_lead.post("/permits/{c}/finish", "").text_at("status") == "finished"
  })
}

test "work begun on a permit counts as begun on the one that it's transferred to" with scenarios {
  with_server(() => {
    crew = muster()
    (b, c) = (crew.start_work(separator_b()), crew.prepare(around_crossover()))
    expect crew.authority.post("/permits/{b}/stop", leaking).status() == 200
    path = "/permits/{b}/transfer"
    expect refusal(crew.day_lead, path, destination(c)) == "403 wrong_role"
    expect crew.authority.post(path, destination(c, "")).status() == 400
    write = Write { client: crew.authority, path, body: destination(c) }
    expect write.send().status() == 200
    crew.expect_fresh_repeats(b, [write])

    expect refusal(crew.planner, "/permits/{c}/cancel") == "409 work_has_begun"
    for (from, to) in [(c, b), (b, c)] { expect error_of(crew.transfer(from, to)) == "409 ended" }
    expect crew.transfer(b, "none").status() == 404 and crew.transfer("none", b).status() == 404
    report(crew.verifier, "V-102")
    expect crew.status(c) == "stopped"
    expect crew.planner.get("/permits/{c}").text_at("stopped.by") == "vera"
  })
}

test "work that never began can be transferred, and then canceled" with scenarios {
  with_server(() => {
    crew = muster()
    (b, c) = (crew.prepare(separator_b()), crew.prepare(around_crossover()))
    expect crew.issue(b, "dag").status() == 200
    expect crew.verifier.post("/permits/{b}/stop", leaking).status() == 200
    moved = crew.transfer(b, c)
    expect moved.text_at("status") == "transferred"
    expect tags_in(moved.json_at("restoration.safe_to_restore")) == ["V-301"]

    canceled = crew.planner.post("/permits/{c}/cancel", "")
    expect canceled.status() == 200 and canceled.text_at("status") == "canceled"
    expect canceled.int_at("inherited.size") == 1 and canceled.text_at("inherited.0.id") == b
    expect tags_in(canceled.json_at("restoration.safe_to_restore"))
      == ["D-202", "V-201", "V-202", "V-203", "V-204", "V-102", "V-103", "V-302"]
  })
}

test "a permit that's canceled as work moves to it either ends or gets the work" with scenarios {
  with_server(() => {
    crew = muster()
    (b, c) = (crew.start_work(separator_b()), crew.prepare(around_crossover()))
    report(crew.verifier, "V-301")
    statuses = statuses_of(
      race(() => crew.transfer(b, c), () => crew.planner.post("/permits/{c}/cancel", ""))
    )
    outcome = "{crew.status(b)} {crew.status(c)}"
    expect (statuses == [200, 409] and outcome == "transferred stopped")
      or (statuses == [409, 200] and outcome == "stopped canceled")
  })
}

test "a permit shows the work that has come to it, through any number of transfers" with scenarios {
  with_server(() => {
    crew = muster()
    nora = crew.night_lead
    (b, c) = (crew.prepare(separator_b(), demister), crew.prepare(around_crossover(), "Paint"))
    crew.put_to_work(b, crew.day_lead)
    crew.put_to_work(c, nora)
    for id in [b, c] { expect crew.lineage_of(id) == ([], none) }
    report(crew.verifier, "V-301")
    expect crew.lineage(crew.transfer(b, c)) == ([], c)
    inherited = json.object().put("id", b).put("title", demister).finish()
    for shown in [
      crew.issue(c, "nora"),
      nora.post("/permits/{c}/accept", ""),
      nora.get("/permits/{c}"),
    ] {
      expect shown.json_at("inherited") == "[{inherited}]"
    }

    g = crew.prepare(around_crossover(), "Inspect")
    expect crew.verifier.post("/permits/{c}/stop", leaking).status() == 200
    expect error_of(crew.transfer(c, b)) == "409 ended"
    expect [b, c, g].map(id => crew.lineage_of(id)) == [([], c), ([demister], none), ([], none)]
    expect crew.transfer(c, g).status() == 200
    kill()
    start([])
    expect [b, c, g].map(id => crew.lineage_of(id))
      == [([], c), ([demister], g), ([demister, "Paint"], none)]
    crew.put_to_work(g, nora)
    expect crew.lineage(nora.post("/permits/{g}/finish", "")) == ([demister, "Paint"], none)
    expect not ["inherited", "transferred_to"].any(field => nora.get("/permits").contains(field))
  })
}

test "however work is moved about, each permit shows all that has come to it" (seed: u32)
    with scenarios {
  set_time_limit(5m)
  with_server(() => {
    crew = muster()
    var rng = random.new(seed), live: List<Int> = [0, 1, 2, 3, 4]
    ids = live.map(number => crew.prepare(separator_b(), "Job {number}"))
    var ledger: List<(List<Text>, Text?)> = List.filled(ids.size, ([], none))
    while not live.is_empty() {
      from = live.swap_remove(rng.below(live.size))
      permit = "/permits/{ids[from]}"
      expect crew.lineage(crew.issue(ids[from], "dag")) == ledger[from]
      expect crew.lineage(crew.day_lead.post("{permit}/accept", "")) == ledger[from]
      if live.is_empty() or rng.below(5) == 0 {
        expect crew.lineage(crew.day_lead.post("{permit}/finish", "")) == ledger[from]
        continue
      }

      to = live[rng.below(live.size)]
      ledger[to].0 = (ledger[to].0 + ledger[from].0 + ["Job {from}"]).sorted()
      ledger[from].1 = ids[to]
      expect crew.setter.post("{permit}/stop", leaking).status() == 200
      expect crew.lineage(crew.transfer(ids[from], ids[to])) == ledger[from]
    }

    expect ids.map(id => crew.lineage_of(id)) == ledger
  })
}
