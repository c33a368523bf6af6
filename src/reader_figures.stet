// Reads the formations, and the figures that start from them.
part of reader

const idle_mark = "-"

// A figure's lines, sorted by what they say.
type FigureLines {
  beats: Beats? = none,
  from: List<Line> = [],
  meet: List<Line> = [],
  before: List<Line> = [],
  after: List<Line> = [],
}

// Returns the entries of one kind, each of which has to have a name of its own.
fn named_entries(entries: [Entry], keyword: Keyword) -> List<Entry> {
  claim if succeeds { result == entries.filter(entry => entry.keyword == keyword) }
  claim if succeeds { result.all_distinct(entry => entry.value) }

  found = entries.filter(entry => entry.keyword == keyword)
  var names = Set<Text>()
  for entry in found {
    if entry.value.is_empty() {
      fail entry.heading.mistake("give this {keyword.name} a name")
    }

    if not names.add(entry.value) {
      fail entry.heading.mistake("there's already a {keyword.name} called `{entry.value}`")
    }
  }

  found
}

fn Company.read_formations(self, entries: [Entry]) -> List<Formation> {
  claim if succeeds {
    every formation in result { formation.places.size == @dancers.size }
  }

  // The dancers could stand in each one, whether or not a figure uses it.
  claim if succeeds {
    result.size == entries.filter(entry => entry.keyword == :formation).size
      and every formation in result { formation.can_be_filled() }
  }

  named_entries(entries, :formation).map(entry => @read_formation(entry))
}

fn Company.read_formation(self, entry: Entry) -> Formation {
  claim if succeeds {
    result.name == entry.value and result.places.size == @dancers.size and result.can_be_filled()
  }

  // Each place is for the dancers whom its mark names.
  claim if succeeds {
    drawing.read(entry.heading, entry.body, @floor) returns marks
      and marks.size == result.places.size
      and every i, place in result.places {
        is_placed_as(place, marks[i]) and place.dancers == @dancers_matching(marks[i].name)
      }
  }

  if entry.value.has(',') {
    fail entry.heading.mistake("a formation's name can't have a comma")
  }

  places = @read_marks(entry.heading, entry.body).map(mark => {
    dancers = @dancers_matching(mark.name)
    if dancers.is_empty() {
      fail mark.mistake("`{mark.name}` isn't a dancer, a couple, a role or *")
    }

    Place { spot: mark.spot, dancers, facings: allowed_facings(mark) }
  })

  formation = Formation { name: entry.value, places }
  check_cast(entry.heading, formation)
  formation
}

fn check_cast(heading: Line, formation: Formation) {
  claim fails == not formation.can_be_filled()

  if not casting.can_fill(formation) {
    fail heading.mistake("nobody could stand in `{formation.name}`")
  }
}

fn Company.dancers_matching(self, pattern: Str) -> List<DancerId> {
  claim every id in result { id < @dancers.size }
  claim every id, dancer in @dancers {
    split_name(dancer.name) is some((couple, role))
      and result.any(own => own == id)
        == (pattern == "*" or pattern == couple or pattern == role or pattern == dancer.name)
  }

  var ids = List<DancerId>()
  for id, dancer in @dancers {
    (couple, role) = split_name(dancer.name) else panic("the opening's names were checked")
    if ["*", couple, role, dancer.name].has(pattern) { ids.push(id) }
  }

  ids
}

fn Company.read_figures(self, entries: [Entry], formations: [Formation]) -> List<Frozen<Figure>> {
  proved require every formation in formations { formation.places.size == @dancers.size }
  claim if succeeds { result.all_distinct(figure => figure.name) }
  claim if succeeds {
    every figure in result { figure.is_for(@dancers.size) }
  }

  named_entries(entries, :figure).map(entry => Frozen.of(@read_figure(entry, formations)))
}

fn Company.read_figure(self, entry: Entry, formations: [Formation]) -> Figure {
  proved require every formation in formations { formation.places.size == @dancers.size }
  claim if succeeds { result.name == entry.value and result.is_for(@dancers.size) }

  lines = sort_figure_lines(entry.body)
  beats = lines.beats else fail entry.heading.mistake("this figure needs a line such as `beats 8`")
  before = @read_marks(entry.heading, lines.before)
  after = @read_marks(entry.heading, lines.after)
  parts = read_parts(before, after)

  var allowed = List<Formation>(), meetings = List<List<Spot>>()
  for line in lines.from {
    invariant every formation in allowed { formation.spots() == spots_of(before) }

    for name in line.text.split(',') {
      allowed.push(narrowed(line, single_spaced(name), formations, before))
    }
  }

  if allowed.is_empty() { allowed.push(@as_drawn(before)) }

  for line in lines.meet {
    invariant every spots in meetings { book.is_meeting(spots, parts) }

    for group in line.text.split(',') { meetings.push(read_meeting(line, group, before)) }
  }

  Figure { name: entry.value, beats, formations: allowed, parts, meetings }
}

fn sort_figure_lines(body: [Line]) -> FigureLines {
  var lines = FigureLines {}
  for line in body {
    (word, value) = split_word(line.text)
    match word {
      "beats" if lines.beats is not none => fail line.mistake("`beats` is given twice")
      "beats" => lines.beats = read_beats(line, value)
      "from" => lines.from.push(Line { ..line, text: value })
      "meet" => lines.meet.push(Line { ..line, text: value })
      else => {
        (before, some(after)) = line.text.cut_text("=>")
          else fail line.mistake("expected beats, from, meet or a row such as `A B => Bv Av`")
        lines.before.push(Line { ..line, text: before })
        lines.after.push(Line { ..line, text: after })
      }
    }
  }

  lines
}

// Both drawings show the same number of dancers, and each one after is matched with a different one
// before, so nobody is lost.
fn read_parts(before: [Mark], after: [Mark]) -> List<Part> {
  proved require before.size == after.size
    and are_rising(spots_of(before))
    and are_rising(spots_of(after))
  claim if succeeds { book.keep_apart(result, spots_of(before)) }

  // Each part follows a label, and everyone with a label has one.
  claim if succeeds {
    every part in result {
      any from in before {
        any to in after { is_drawn_part(part, from, to) }
      }
    }
  }

  claim if succeeds {
    every mark in before { book.has_part(result, mark.spot) == (mark.name != idle_mark) }
  }

  check_labels(before)
  check_labels(after)

  var parts = List<Part>()
  for done, mark in after {
    invariant every i in 0..done {
      any from in before { is_same_dancer(from, after[i]) }
    }

    invariant every i in 0..done {
      after[i].name == idle_mark or any part in parts {
        any from in before { is_drawn_part(part, from, after[i]) }
      }
    }

    invariant every part in parts {
      any from in before {
        any i in 0..done { is_drawn_part(part, from, after[i]) }
      }
    }

    invariant parts.all_distinct(part => part.from) and parts.all_distinct(part => part.to)

    if mark.name == idle_mark {
      was_idle_here = before.any(other => other.name == idle_mark and other.spot == mark.spot)
      if not was_idle_here or not mark.facings.is_empty() {
        fail mark.mistake("an idle dancer is drawn as - on both sides, and can't move or turn")
      }
    } else {
      if mark.facings.size > 1 { fail mark.mistake("{mark.name} can end facing only one way") }
      from = starting_spot(mark.line, mark.name, before)
      parts.push(Part { from, to: mark.spot, turns_to: mark.facings.first() })
    }
  }

  proof nobody_is_lost(before, after)
  parts
}

spec fn is_same_dancer(from: Mark, to: Mark) -> Bool {
  from.name == to.name and (to.name != idle_mark or from.spot == to.spot)
}

proof fn nobody_is_lost(before: [Mark], after: [Mark]) {
  require before.size == after.size, are_rising(spots_of(after)), have_own_labels(after)
  require every to in after {
    any from in before { is_same_dancer(from, to) }
  }

  claim every from in before {
    any to in after { is_same_dancer(from, to) }
  }

  pigeonhole_in_range(after, to => origin_of(to, before), 0, before.size)
}

spec fn origin_of(to: Mark, before: [Mark]) -> Int {
  before.find_where(from => is_same_dancer(from, to)) else -1
}

spec fn is_drawn_part(part: Part, from: Mark, to: Mark) -> Bool {
  from.name == to.name
    and to.name != idle_mark
    and part.from == from.spot
    and part.to == to.spot
    and part.turns_to == to.facings.first()
}

spec fn have_own_labels(marks: [Mark]) -> Bool {
  every j in 0..marks.size {
    every i in 0..j { marks[j].name == idle_mark or marks[i].name != marks[j].name }
  }
}

// Labels are in capitals so that none ends in a v, which would be read as an arrow.
fn check_labels(marks: [Mark]) {
  claim if succeeds { have_own_labels(marks) }

  for i, mark in marks {
    if mark.name == idle_mark { continue }
    if not mark.name.bytes.all(byte => digits.has(byte) or capitals.has(byte)) {
      fail mark.mistake("`{mark.name}` should be capitals or digits, or - for an idle dancer")
    }

    if marks[..i].any(other => other.name == mark.name) {
      fail mark.mistake("{mark.name} is drawn twice")
    }
  }
}

fn starting_spot(line: Int, label: Str, before: [Mark]) -> Spot {
  claim if succeeds {
    label != idle_mark and any mark in before { mark.name == label and mark.spot == result }
  }

  mark = before.first_where(mark => mark.name == label and label != idle_mark)
    else fail Mistake { line, message: "`{label}` has no part in this figure" }
  mark.spot
}

fn read_meeting(line: Line, group: Str, before: [Mark]) -> List<Spot> {
  claim if succeeds { result.size >= 2 and result.all_distinct(spot => spot) }
  claim if succeeds {
    result.size == group.word_list().size and every i, spot in result {
      any mark in before {
        mark.spot == spot and mark.name != idle_mark and mark.name.bytes == group.word_list()[i]
      }
    }
  }

  spots = group.words().map(label => starting_spot(line.number, label, before))
  if spots.size < 2 or Set.of(spots).size != spots.size {
    fail line.mistake("a meeting needs two or more different dancers")
  }

  spots
}

// Returns the named formation, with only the facings that the figure's own drawing allows too.
fn narrowed(line: Line, name: Str, formations: [Formation], before: [Mark]) -> Formation {
  proved require every formation in formations { formation.places.size == before.size }
  claim if succeeds { result.name == name and result.spots() == spots_of(before) }
  claim if succeeds {
    any named in formations {
      named.name == name
        and every i, place in result.places { is_narrowed(place, named.places[i], before[i]) }
    }
  }

  var formation: Formation = formations.first_where(formation => formation.name == name)
    else fail line.mistake("no formation is called `{name}`")
  spec named = formation
  for i, mark in before {
    invariant every k in 0..i { is_narrowed(formation.places[k], named.places[k], before[k]) }

    edit place = formation.places[i]
    if place.spot != mark.spot {
      fail line.mistake("`{name}` has dancers on other spots than this figure")
    }

    place.facings.retain(facing => allowed_facings(mark).has(facing))
    if place.facings.is_empty() {
      fail line.mistake("`{name}` has dancers facing other ways than this figure")
    }
  }

  formation
}

spec fn is_narrowed(place: Place, named: Place, mark: Mark) -> Bool {
  place.spot == named.spot
    and place.spot == mark.spot
    and place.dancers == named.dancers
    and every facing: Facing {
      place.facings.has(facing) == (named.facings.has(facing) and allows(mark, facing))
    }
}

// Returns the formation of a figure that names none. It has no name.
fn Company.as_drawn(self, before: [Mark]) -> Formation {
  claim result.spots() == spots_of(before)
  claim every i, place in result.places {
    is_placed_as(place, before[i])
      and every id in 0..@dancers.size { place.dancers.any(own => own == id) }
  }

  anyone = @dancers_matching("*")
  places =
    before.map(mark => Place { spot: mark.spot, dancers: anyone, facings: allowed_facings(mark) })
  Formation { name: "", places }
}
