import ./samples { platform, platform_json }

fn flaws_after(old_text: Str, new_text: Str) -> List<Flaw> {
  json.decode<Piping>(platform_json.replace(old_text, new_text)).flaws()
}

expect platform().flaws() == []
expect Piping { ..platform(), sources: [] }.flaws() == [Flaw { kind: :no_source }]

test "a misspelled section is a flaw, wherever it's named" {
  field = each("section", "from", "to")
  expect flaws_after(`"` + field + `": "crossover"`, `"` + field + `": "crosover"`)
    == [Flaw { kind: :unknown_section, name: "crosover" }]

  expect flaws_after(`"section": "wells"`, `"section": "Wells"`)
    == [Flaw { kind: :unknown_section, name: "Wells" }]
}

test "a name means one thing" {
  expect flaws_after(each("V-102", "D-102"), "V-101")
    == [Flaw { kind: :repeated_tag, name: "V-101" }]
  expect flaws_after(`"wells", "export_line"`, `"wells", "wells", "export_line"`)
    == [Flaw { kind: :repeated_section, name: "wells" }]
}

test "a valve joins two different sections" {
  expect flaws_after(`"to": "level_gauge"`, `"to": "separator_a"`)
    == [Flaw { kind: :joins_itself, name: "V-105" }]
}

fn changed_by(old_text: Str, new_text: Str) -> List<Tag> {
  drawing = json.decode<Piping>(platform_json.replace(old_text, new_text))
  drawing.changed_since(platform(), platform().tags())
}

test "a valve keeps its tag, its sections in either order, and its normal position" {
  ends = `"from": "wells", "to": "b_inlet"`
  expect changed_by(ends, `"from": "b_inlet", "to": "wells"`) == []
  expect changed_by(ends, `"from": "wells", "to": "b_outlet"`) == ["V-201"]
  expect changed_by(ends, `"from": "b_outlet", "to": "b_inlet"`) == ["V-201"]
  expect changed_by(`"normal": "closed"`, `"normal": "open"`) == ["V-301", "V-302"]
  expect changed_by("V-201", "V-205") == ["V-201"]
}

test "a vent keeps its section, and can't swap tags with a valve" {
  expect changed_by("b_inlet", "b_feed") == ["D-201", "V-201", "V-202"]
  var swapped = platform()
  swap(edit swapped.valves[0].tag, edit swapped.vents[0].tag)
  expect swapped.changed_since(platform(), platform().tags()) == ["D-101", "V-101"]
}

test "a source needs a closed valve, and a tag has to fit in a path" {
  expect flaws_after(`"required_closed": 1`, `"required_closed": 0`) fails json.Error { .. }
  expect flaws_after("V-101", each("", "V/101", "..")) fails json.Error { .. }
}
