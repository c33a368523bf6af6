// Reads the formations, and the figures that start from them.
part of reader

const idle_mark = "-"

// A figure's lines, sorted by what they say.
type FigureLines {
  beats: Beats? = none,
  from: List<Line> = [],
  meet: List<Line> = [],
  before: List<Line> = [],
  after: List<Line> = [],
}

// Returns the entries of one kind, each of which has to have a name of its own.
fn named_entries(entries: [Entry], keyword: Keyword) -> List<Entry> {
  found = entries.filter(entry => entry.keyword == keyword)
  var names = Set<Text>()
  for entry in found {
    if entry.value.is_empty() {
      fail entry.heading.mistake("give this {keyword.name} a name")
    }

    if not names.add(entry.value) {
      fail entry.heading.mistake("there's already a {keyword.name} called `{entry.value}`")
    }
  }

  found
}

fn Company.read_formations(self, entries: [Entry]) -> List<Formation> {
  named_entries(entries, :formation).map(entry => {
    if entry.value.has(',') {
      fail entry.heading.mistake("a formation's name can't have a comma")
    }

    places = @read_marks(entry.heading, entry.body).map(mark => {
      dancers = @dancers_matching(mark.name)
      if dancers.is_empty() {
        fail mark.mistake("`{mark.name}` isn't a dancer, a couple, a role or *")
      }

      Place { spot: mark.spot, dancers, facings: allowed_facings(mark) }
    })

    Formation { name: entry.value, places }
  })
}

fn Company.dancers_matching(self, pattern: Str) -> List<DancerId> {
  var ids = List<DancerId>()
  for id, dancer in @dancers {
    (couple, role) = split_name(dancer.name) else panic("the opening's names were checked")
    if ["*", couple, role, dancer.name].has(pattern) { ids.push(id) }
  }

  ids
}

fn Company.read_figures(self, entries: [Entry], formations: [Formation]) -> List<Frozen<Figure>> {
  named_entries(entries, :figure).map(entry => Frozen.of(@read_figure(entry, formations)))
}

fn Company.read_figure(self, entry: Entry, formations: [Formation]) -> Figure {
  lines = sort_figure_lines(entry.body)
  beats = lines.beats else fail entry.heading.mistake("this figure needs a line such as `beats 8`")
  before = @read_marks(entry.heading, lines.before)
  after = @read_marks(entry.heading, lines.after)
  parts = read_parts(before, after)

  var allowed = List<Formation>(), meetings = List<List<Spot>>()
  for line in lines.from {
    for name in line.text.split(',') {
      allowed.push(narrowed(line, single_spaced(name), formations, before))
    }
  }

  if allowed.is_empty() { allowed.push(@as_drawn(before)) }

  for line in lines.meet {
    for group in line.text.split(',') { meetings.push(read_meeting(line, group, before)) }
  }

  Figure { name: entry.value, beats, formations: allowed, parts, meetings }
}

fn sort_figure_lines(body: [Line]) -> FigureLines {
  var lines = FigureLines {}
  for line in body {
    (word, value) = split_word(line.text)
    match word {
      "beats" if lines.beats is not none => fail line.mistake("`beats` is given twice")
      "beats" => lines.beats = read_beats(line, value)
      "from" => lines.from.push(Line { ..line, text: value })
      "meet" => lines.meet.push(Line { ..line, text: value })
      else => {
        (before, some(after)) = line.text.cut_text("=>")
          else fail line.mistake("expected beats, from, meet or a row such as `A B => Bv Av`")
        lines.before.push(Line { ..line, text: before })
        lines.after.push(Line { ..line, text: after })
      }
    }
  }

  lines
}

// Both drawings show the same number of dancers, and each one after is matched with a different one
// before, so nobody is lost.
fn read_parts(before: [Mark], after: [Mark]) -> List<Part> {
  check_labels(before)
  check_labels(after)

  var parts = List<Part>()
  for mark in after {
    if mark.name == idle_mark {
      was_idle_here = before.any(other => other.name == idle_mark and other.spot == mark.spot)
      if not was_idle_here or not mark.facings.is_empty() {
        fail mark.mistake("an idle dancer is drawn as - on both sides, and can't move or turn")
      }
    } else {
      if mark.facings.size > 1 { fail mark.mistake("{mark.name} can end facing only one way") }
      from = starting_spot(mark.line, mark.name, before)
      parts.push(Part { from, to: mark.spot, turns_to: mark.facings.first() })
    }
  }

  parts
}

// Labels are in capitals so that none ends in a v, which would be read as an arrow.
fn check_labels(marks: [Mark]) {
  for i, mark in marks {
    if mark.name == idle_mark { continue }
    if not mark.name.bytes.all(byte => digits.has(byte) or capitals.has(byte)) {
      fail mark.mistake("`{mark.name}` should be capitals or digits, or - for an idle dancer")
    }

    if marks[..i].any(other => other.name == mark.name) {
      fail mark.mistake("{mark.name} is drawn twice")
    }
  }
}

fn starting_spot(line: Int, label: Str, before: [Mark]) -> Spot {
  mark = before.first_where(mark => mark.name == label and label != idle_mark)
    else fail Mistake { line, message: "`{label}` has no part in this figure" }
  mark.spot
}

fn read_meeting(line: Line, group: Str, before: [Mark]) -> List<Spot> {
  spots = group.words().map(label => starting_spot(line.number, label, before))
  if spots.size < 2 or Set.of(spots).size != spots.size {
    fail line.mistake("a meeting needs two or more different dancers")
  }

  spots
}

// Returns the named formation, with only the facings that the figure's own drawing allows too.
fn narrowed(line: Line, name: Str, formations: [Formation], before: [Mark]) -> Formation {
  var formation: Formation = formations.first_where(formation => formation.name == name)
    else fail line.mistake("no formation is called `{name}`")
  for i, mark in before {
    edit place = formation.places[i]
    if place.spot != mark.spot {
      fail line.mistake("`{name}` has dancers on other spots than this figure")
    }

    place.facings.retain(facing => allowed_facings(mark).has(facing))
    if place.facings.is_empty() {
      fail line.mistake("`{name}` has dancers facing other ways than this figure")
    }
  }

  formation
}

// Returns the formation of a figure that names none. It has no name.
fn Company.as_drawn(self, before: [Mark]) -> Formation {
  anyone = @dancers_matching("*")
  places =
    before.map(mark => Place { spot: mark.spot, dancers: anyone, facings: allowed_facings(mark) })
  Formation { name: "", places }
}
