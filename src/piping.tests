import ./samples { platform, platform_json }

fn flaws_after(old_text: Str, new_text: Str) -> List<Flaw> {
  json.decode<Piping>(platform_json.replace(old_text, new_text)).flaws()
}

expect platform().flaws() == []
expect Piping { ..platform(), sources: [] }.flaws() == [Flaw { kind: :no_source }]

test "a misspelled section is a flaw, wherever it's named" {
  field = each("section", "from", "to")
  expect flaws_after(`"` + field + `": "crossover"`, `"` + field + `": "crosover"`)
    == [Flaw { kind: :unknown_section, name: "crosover" }]

  expect flaws_after(`"section": "wells"`, `"section": "Wells"`)
    == [Flaw { kind: :unknown_section, name: "Wells" }]
}

test "a name means one thing" {
  expect flaws_after(each("V-102", "D-102"), "V-101")
    == [Flaw { kind: :repeated_tag, name: "V-101" }]
  expect flaws_after(`"wells", "export_line"`, `"wells", "wells", "export_line"`)
    == [Flaw { kind: :repeated_section, name: "wells" }]
}

test "a valve joins two different sections" {
  expect flaws_after(`"to": "level_gauge"`, `"to": "separator_a"`)
    == [Flaw { kind: :joins_itself, name: "V-105" }]
}

test "a source needs a closed valve, and a tag has to fit in a path" {
  expect flaws_after(`"required_closed": 1`, `"required_closed": 0`) fails json.Error { .. }
  expect flaws_after("V-101", each("", "V/101", "..")) fails json.Error { .. }
}
