// What the tests of several modules share.
import json
import ./permits { Person, Sighting, Signature, Step }
import ./piping { Piping, Section, Tag, Valve }
import ./plans { Plan }

pub const platform_json: Str = embed "../examples/platform.json"

pub fn platform() -> Piping {
  json.try_decode<Piping>(platform_json) else panic("the example platform can't be read")
}

// The example platform, with one more valve.
pub fn with_bypass(from: Section, to: Section) -> Piping {
  bypass = Valve { tag: "V-901", from, to, normal: :closed }
  Piping { ..platform(), valves: platform().valves + [bypass] }
}

// Two closed valves on each process line, with a bleed between them, and one on the wash water.
pub fn separator_a() -> Plan {
  Plan {
    work: ["separator_a"],
    close: ["V-101", "V-102", "V-103", "V-104", "V-106", "V-301", "V-302"],
    open: ["D-101", "D-102", "D-103"],
  }
}

// It shares only the crossover's valves with separator A.
pub fn separator_b() -> Plan {
  Plan {
    work: ["separator_b"],
    close: ["V-201", "V-202", "V-203", "V-204", "V-301", "V-302"],
    open: ["D-202"],
  }
}

pub fn separator_a_unbled() -> Plan { Plan { ..separator_a(), open: ["D-102"] } }

// It does without V-301, by isolating separator A too.
pub fn around_crossover() -> Plan {
  Plan { ..separator_b(), close: ["V-201", "V-202", "V-203", "V-204", "V-102", "V-103", "V-302"] }
}

// The gauge has no vent of its own, so it drains through separator A.
pub fn level_gauge() -> Plan {
  Plan { ..separator_a(), work: ["level_gauge"], open: ["V-105", "D-102"] }
}

// It's sound, but it closes the valve that the level gauge drains through.
pub fn shuts_gauge() -> Plan {
  Plan { ..separator_a(), close: separator_a().close + ["V-105"] }
}

pub fn person(name: Str) -> Person { Person { id: "id of {name}", name } }

pub fn signed(name: Str, at: Moment = Moment.epoch()) -> Signature { Signature(person(name), at) }

// The steps that isolate a plan's work, each with the name of the operator who signs it.
pub fn isolating_steps(plan: Plan) -> List<(Step, Text)> {
  var steps = List<(Step, Text)>()
  for tag in plan.tags() {
    seen = Sighting { tag, position: plan.position_of(tag) }
    steps.push((:set(seen), "ola"))
    steps.push((:verify(seen), "vera"))
  }

  steps
}
