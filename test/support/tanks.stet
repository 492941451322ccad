// The example platform with tanks added, and plans for it.
import json
import ./drawing { Plan, Source, Valve, Vent, section, valve, vent }

const platform_json: Str = embed "../../examples/platform.json"

data Piping is json.Json {
  sections: List<Text>,
  sources: List<Source>,
  valves: List<Valve>,
  vents: List<Vent>,
}

pub const plan_a = Plan {
  work: ["separator_a"],
  close: ["V-101", "V-102", "V-103", "V-104", "V-106", "V-301", "V-302"],
  open: ["D-102"],
}

pub const plan_b = Plan {
  work: ["separator_b"],
  close: ["V-201", "V-202", "V-203", "V-204", "V-301", "V-302"],
  open: ["D-202"],
}

// Each tank has 200 valves from the gas, and 200 vents.
pub fn tank(number: Int) -> Plan {
  Plan {
    work: [section(number)],
    close: List.filled_by(200, i => valve(200 * number + i)),
    open: List.filled_by(200, i => vent(200 * number + i)),
  }
}

pub fn with_tanks(tanks: Size) -> Text {
  var drawing = json.decode<Piping>(platform_json)
  drawing.sections.push("gas")
  drawing.sources.push(Source { section: "gas", required_closed: 1 })
  for number in 0..tanks {
    (plan, to) = (tank(number), section(number))
    drawing.sections.push(to)
    drawing.valves.extend(plan.close.map(tag => Valve { tag, from: "gas", to }))
    drawing.vents.extend(plan.open.map(tag => Vent { tag, section: to }))
  }

  json.encode(drawing)
}
