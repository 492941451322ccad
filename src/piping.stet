// A platform's piping: sections of pipe, the valves between them, and the vents that drain them.
import json { Json }

// A section is all of the pipe that's connected with no valve in between.
pub type Section = Text where 1 <= it.size <= 64

// The name of a valve or a vent. It has to fit in a URL's path as it is.
pub type Tag = Text
  where 1 <= it.size <= 64 and it.bytes.all(is_tag_byte),
    "must be 1 to 64 letters, digits, hyphens or underscores"

fn is_tag_byte(byte: u8) -> Bool { byte is 'A'..='Z' | 'a'..='z' | '0'..='9' | '-' | '_' }

pub type ValveCount = Int where 1 <= it <= 9
pub type Position = open | closed
pub Position is Json

// A section that's always under pressure. Every path from it to any work has to cross
// `required_closed` closed valves.
pub data Source { section: Section, required_closed: ValveCount }

// Pressure passes an open valve in both directions. `normal` is its position in production.
pub data Valve { tag: Tag, from: Section, to: Section, normal: Position }

// A valve from a section to the open air. It's normally closed.
pub data Vent { tag: Tag, section: Section }

pub data Piping {
  sections: List<Section>,
  sources: List<Source>,
  valves: List<Valve>,
  vents: List<Vent>,
}
  where sections.size <= 10_000 and sources.size <= 10_000, "may have at most 10,000 sections",
    valves.size + vents.size <= 20_000, "may have at most 20,000 valves and vents"

pub Piping is Json

pub spec fn Piping.has_tag(self, tag: Tag) -> Bool {
  (any valve in @valves { valve.tag == tag }) or any vent in @vents { vent.tag == tag }
}

pub fn Piping.tags(self) -> List<Tag> {
  claim every tag: Tag { result.has(tag) == @has_tag(tag) }

  @valves.map(valve => valve.tag) + @vents.map(vent => vent.tag)
}

pub fn Piping.normal_positions(self) -> Map<Tag, Position> {
  claim every vent in @vents { result.get(vent.tag) == :closed }
  claim if @is_flawless() {
    every valve in @valves { result.get(valve.tag) == valve.normal }
  }

  var positions = Map.of(@valves, valve => (valve.tag, valve.normal))
  for vent in @vents { positions[vent.tag] = :closed }
  positions
}

// The tag means the same valve or vent as it did in the earlier drawing.
pub spec fn Piping.keeps(self, earlier: Piping, tag: Tag) -> Bool {
  (any was in earlier.valves {
    was.tag == tag and any valve in @valves { valve.is_same_as(was) }
  }) or any was in earlier.vents { was.tag == tag and @vents.has(was) }
}

spec fn Valve.is_same_as(self, other: Valve) -> Bool {
  @tag == other.tag
    and @normal == other.normal
    and ((@from == other.from and @to == other.to) or (@from == other.to and @to == other.from))
}

// Those of the tags that don't mean the valve or vent that they did in the earlier drawing, sorted.
pub fn Piping.changed_since(self, earlier: Piping, tags: [Tag]) -> List<Tag> {
  claim every tag: Tag {
    result.has(tag) == (tags.has(tag) and not @keeps(earlier, tag))
  }

  claim result.is_sorted()

  (valves, vents) = (Set.of(@valves), Set.of(@vents))
  same_valves = earlier.valves.filter(valve => {
    valves.has(valve) or valves.has(Valve { ..valve, from: valve.to, to: valve.from })
  })

  same_vents = earlier.vents.filter(vent => vents.has(vent))
  same = Set.of(same_valves.map(valve => valve.tag) + same_vents.map(vent => vent.tag))
  tags.filter(tag => not same.has(tag)).sorted()
}

pub type FlawKind = no_source | repeated_section | unknown_section | repeated_tag | joins_itself
pub data Flaw is Json { kind: FlawKind, name: Text? = none }

// Each name means one thing. The claims about paths count closed valves by tag and join sections by
// name, so they mean what they say only on such a drawing.
pub spec fn Piping.is_flawless(self) -> Bool {
  opaque

  not @sources.is_empty()
    and all_differ(@sections)
    and @lists_its_sections()
    and all_differ(@valves.map(valve => valve.tag) + @vents.map(vent => vent.tag))
    and every valve in @valves { valve.from != valve.to }
}

spec fn Piping.lists_its_sections(self) -> Bool {
  (every source in @sources { @sections.has(source.section) })
    and (every valve in @valves { @sections.has(valve.from) and @sections.has(valve.to) })
    and every vent in @vents { @sections.has(vent.section) }
}

pub proof fn tags_are_unique(piping: Piping) {
  require piping.is_flawless()

  claim every a in piping.valves {
    every b in piping.valves { a.tag != b.tag or a == b }
  }

  claim every a in piping.vents {
    every b in piping.vents { a.tag != b.tag or a == b }
  }

  claim every valve in piping.valves {
    every vent in piping.vents { valve.tag != vent.tag }
  }
}

// Returns the slips in the drawing. Any of them could hide a path from a trace.
pub fn Piping.flaws(self) -> List<Flaw> {
  claim result.is_empty() == @is_flawless()

  var flaws = List<Flaw>()
  if @sources.is_empty() { flaws.push(Flaw { kind: :no_source }) }
  loops = @valves.filter(valve => valve.from == valve.to).map(valve => valve.tag)
  flaws
    + flaws_of(:repeated_section, repeats(@sections))
    + flaws_of(:unknown_section, @unknown_sections())
    + flaws_of(:repeated_tag, repeats(@tags()))
    + flaws_of(:joins_itself, loops)
}

fn flaws_of(kind: FlawKind, names: [Text]) -> List<Flaw> { names.map(name => Flaw { kind, name }) }

fn Piping.unknown_sections(self) -> List<Section> {
  claim result.is_empty() == @lists_its_sections()

  named = @sources.map(source => source.section)
    + @valves.map(valve => valve.from)
    + @valves.map(valve => valve.to)
    + @vents.map(vent => vent.section)

  Set.of(named).difference(Set.of(@sections)).keys()
}

pub spec fn all_differ(names: [Text]) -> Bool {
  every i in 0..names.size {
    every j in 0..i { names[i] != names[j] }
  }
}

// Returns each name that's in the list more than once.
pub fn repeats(names: [Text]) -> List<Text> {
  claim result.is_empty() == all_differ(names)

  var seen = Set<Text>(), repeated = Set<Text>()
  for done, name in names {
    invariant every other: Text { seen.has(other) == names[..done].has(other) }
    invariant repeated.is_empty() == all_differ(names[..done])

    if seen.has(name) { repeated.add(name) } else { seen.add(name) }
  }

  repeated.keys()
}
