{
  "sections": [
    "wells", "export_line", "wash_water",
    "a_inlet", "separator_a", "a_outlet", "level_gauge",
    "b_inlet", "separator_b", "b_outlet",
    "crossover"
  ],
  "sources": [
    {"section": "wells", "required_closed": 2},
    {"section": "export_line", "required_closed": 2},
    {"section": "wash_water", "required_closed": 1}
  ],
  "valves": [
    {"tag": "V-101", "from": "wells", "to": "a_inlet", "normal": "open"},
    {"tag": "V-102", "from": "a_inlet", "to": "separator_a", "normal": "open"},
    {"tag": "V-103", "from": "separator_a", "to": "a_outlet", "normal": "open"},
    {"tag": "V-104", "from": "a_outlet", "to": "export_line", "normal": "open"},
    {"tag": "V-105", "from": "separator_a", "to": "level_gauge", "normal": "open"},
    {"tag": "V-106", "from": "wash_water", "to": "separator_a", "normal": "open"},
    {"tag": "V-201", "from": "wells", "to": "b_inlet", "normal": "open"},
    {"tag": "V-202", "from": "b_inlet", "to": "separator_b", "normal": "open"},
    {"tag": "V-203", "from": "separator_b", "to": "b_outlet", "normal": "open"},
    {"tag": "V-204", "from": "b_outlet", "to": "export_line", "normal": "open"},
    {"tag": "V-301", "from": "separator_a", "to": "crossover", "normal": "closed"},
    {"tag": "V-302", "from": "crossover", "to": "separator_b", "normal": "closed"}
  ],
  "vents": [
    {"tag": "D-101", "section": "a_inlet"},
    {"tag": "D-102", "section": "separator_a"},
    {"tag": "D-103", "section": "a_outlet"},
    {"tag": "D-201", "section": "b_inlet"},
    {"tag": "D-202", "section": "separator_b"},
    {"tag": "D-203", "section": "b_outlet"},
    {"tag": "D-301", "section": "crossover"}
  ]
}
