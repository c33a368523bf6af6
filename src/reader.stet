// Reads the caller's file, whose format is in README.md. An entry begins with a keyword in the
// first column, and has the indented lines below it.
part reader_figures, reader_wishes

import ./book {
  Beats, Book, Dancer, DancerId, Figure, Formation, IdleLimit, Part, Place, Wish, Wished,
  are_rising,
}
import ./casting
import ./drawing { Line, Mark, Mistake, spots_of }
import ./floor { Facing, Floor, Spot, Stance, max_dancers }

const digits = ascii_set("0123456789")
const capitals = ascii_set_where(c => c is 'A'..='Z')

type Keyword = music | idle | opening | finish | formation | figure | wishes

// The value is the rest of the heading, after the keyword.
type Entry { keyword: Keyword, heading: Line, value: Text, body: List<Line> }

// What the opening settles, and every other drawing has to agree with.
type Company { floor: Floor, dancers: List<Dancer> } where 1 <= dancers.size <= max_dancers

pub fn read(text: Str) -> Book {
  claim if succeeds { result.is_well_formed() }

  entries = split_entries(text.trim_prefix("\u{feff}"))
  company = read_opening(required(entries, :opening))
  bare = Book {
    floor: company.floor,
    dancers: company.dancers,
    finish: company.read_finish(required(entries, :finish)),
    phrases: read_music(required(entries, :music)),
    idle_limit: if optional(entries, :idle) is some(entry) { read_idle_limit(entry) } else { none },
    figures: company.read_figures(entries, company.read_formations(entries)),
  }

  entry = optional(entries, :wishes) else return bare
  wishes = read_wishes(entry, bare)
  Book { ..bare, wishes }
}

fn split_entries(text: Str) -> List<Entry> {
  var entries = List<Entry>()
  for index, whole in text.lines() {
    line = Line { number: index + 1, text: whole.cut('#').0.trim() }
    if line.text.is_empty() { continue }
    if line.text.chars.any(c => c != '\t' and c.is_unsafe_to_print()) {
      fail line.mistake("this line has a control character")
    }

    if whole[0].is_space() {
      edit entry =
        entries.last() else fail line.mistake("an indented line needs a heading above it")
      entry.body.push(line)
    } else {
      (word, value) = split_word(line.text)
      keyword = Keyword.from_name(word) else {
        known = Keyword.all.map(keyword => keyword.name).join(", ")
        fail line.mistake("`{word}` isn't one of {known}; should this line be indented?")
      }

      entries.push(Entry { keyword, heading: line, value: single_spaced(value), body: [] })
    }
  }

  entries
}

// Returns the first word, and whatever follows it.
fn split_word(text: Str) -> (Str, Str) {
  end = text.find_in(ascii_set(" \t")) else text.size
  (text[..end], text[end..].trim())
}

// How the words of a name are spaced doesn't matter.
fn single_spaced(text: Str) -> Text { text.words().list().join(" ") }

fn optional(entries: [Entry], keyword: Keyword) -> Entry? {
  found = entries.filter(entry => entry.keyword == keyword)
  if found.get(1) is some(second) {
    fail second.heading.mistake("`{keyword.name}` is given twice")
  }

  found.first()
}

fn required(entries: [Entry], keyword: Keyword) -> Entry {
  optional(entries, keyword)
    else fail Mistake { line: none, message: "`{keyword.name}` is missing" }
}

// Returns the value of an entry that's all on one line.
fn Entry.only_value(self) -> Str {
  if @body.first() is some(line) { fail line.mistake("`{@keyword.name}` takes only one line") }
  @value
}

// Returns the rows of an entry that's only a drawing.
fn Entry.only_rows(self) -> [Line] {
  if not @value.is_empty() { fail @heading.mistake("begin the drawing on the next line") }
  @body
}

fn read_beats(line: Line, word: Str) -> Beats {
  claim if succeeds { word.to_int() == result }

  if word.to_int() is some(number) and Beats.of(number) is some(beats) { return beats }
  fail line.mistake("`{word}` should be a number of beats, from 1 to {book.max_beats}")
}

fn read_music(entry: Entry) -> List<Beats> {
  claim if succeeds {
    result.size > 0
      and result.size == entry.value.word_list().size
      and every i, word in entry.value.word_list() { parsed_int(word) == result[i] }
  }

  phrases = entry.only_value().words().map(word => read_beats(entry.heading, word))
  if phrases.is_empty() {
    fail entry.heading.mistake("give the beats of each phrase, as in `music 16 16`")
  }

  if phrases.sum() > book.max_beats {
    fail entry.heading.mistake("the music can have at most {book.max_beats} beats")
  }

  phrases
}

fn read_idle_limit(entry: Entry) -> IdleLimit {
  claim if succeeds { entry.value.to_int() == result }

  if entry.only_value().to_int() is some(number) and IdleLimit.of(number) is some(limit) {
    return limit
  }

  fail entry.heading.mistake(
    "`idle` takes 0 to {book.max_idle_limit} beats; leave it out to allow any wait"
  )
}

// Splits a name such as 12M into its couple and its role, either of which may be empty. Returns
// none if it isn't some digits and then some capitals.
fn split_name(name: Str) -> (Str, Str)? {
  claim if result is some((couple, role)) {
    name.bytes == couple.bytes + role.bytes
      and couple.bytes.all(byte => byte is '0'..='9')
      and role.bytes.all(byte => byte is 'A'..='Z')
  }

  role_at = name.bytes.skip(0, digits)
  if name.bytes.skip(role_at, capitals) != name.size { return none }
  (name[..role_at], name[role_at..])
}

fn read_opening(entry: Entry) -> Company {
  claim if succeeds {
    are_rising(result.dancers.map(dancer => dancer.opening.spot))
  }

  claim if succeeds { result.dancers.all_distinct(dancer => dancer.name) }

  // The dancers are those who are drawn.
  claim if succeeds {
    drawing.read(entry.heading, entry.body, result.floor) returns marks
      and marks.size == result.dancers.size
      and every id, dancer in result.dancers { is_drawn_as(dancer, marks[id]) }
  }

  rows = entry.only_rows()
  floor = drawing.measure(rows)
  var dancers = List<Dancer>()
  for mark in drawing.read(entry.heading, rows, floor) {
    is_name = split_name(mark.name) is some((couple, role)) and couple != "" and role != ""
    if not is_name {
      fail mark.mistake("`{mark.name}` should be a couple and a role, such as 1M")
    }

    if dancers.any(dancer => dancer.name == mark.name) {
      fail mark.mistake("{mark.name} is drawn twice")
    }

    [facing] = mark.facings else fail mark.mistake("{mark.name} needs one arrow: ^ > v <")
    dancers.push(Dancer { name: mark.name, opening: Stance { spot: mark.spot, facing } })
  }

  if not (1 <= dancers.size <= max_dancers) {
    fail entry.heading.mistake("a set has 1 to {max_dancers} dancers, and this has {dancers.size}")
  }

  Company { floor, dancers }
}

spec fn is_drawn_as(dancer: Dancer, mark: Mark) -> Bool {
  mark.name == dancer.name
    and mark.spot == dancer.opening.spot
    and mark.facings == [dancer.opening.facing]
}

// Reads a drawing that has to show everybody.
fn Company.read_marks(self, heading: Line, rows: [Line]) -> List<Mark> {
  claim if succeeds { result == drawing.read(heading, rows, @floor) }
  claim if succeeds {
    result.size == @dancers.size and are_rising(spots_of(result))
  }

  marks = drawing.read(heading, rows, @floor)
  if marks.size != @dancers.size {
    fail heading.mistake(
      "this shows {marks.size.with_noun("dancer", "dancers")}, and the opening has {@dancers.size}"
    )
  }

  marks
}

// Where no arrow is drawn, any facing will do.
fn allowed_facings(mark: Mark) -> List<Facing> {
  if mark.facings.is_empty() { copy Facing.all } else { mark.facings }
}

spec fn allows(mark: Mark, facing: Facing) -> Bool {
  mark.facings.is_empty() or mark.facings.has(facing)
}

// The place is where the mark is, and takes the facings that it does.
spec fn is_placed_as(place: Place, mark: Mark) -> Bool {
  place.spot == mark.spot
    and every facing: Facing { place.facings.has(facing) == allows(mark, facing) }
}

fn Company.read_finish(self, entry: Entry) -> Formation {
  claim if succeeds { result.is_finish_for(@dancers.size) }

  // Each place is for the dancer who's drawn there.
  claim if succeeds {
    drawing.read(entry.heading, entry.body, @floor) returns marks
      and marks.size == result.places.size
      and every i, place in result.places {
        is_placed_as(place, marks[i]) and @dancers[place.dancers[0]].name == marks[i].name
      }
  }

  var places = List<Place>()
  for mark in @read_marks(entry.heading, entry.only_rows()) {
    id: DancerId = @dancers.find_where(dancer => dancer.name == mark.name)
      else fail mark.mistake("`{mark.name}` isn't a dancer in the opening")
    if places.any(place => place.dancers.has(id)) {
      fail mark.mistake("{mark.name} is drawn twice")
    }

    places.push(Place { spot: mark.spot, dancers: [id], facings: allowed_facings(mark) })
  }

  Formation { name: "finish", places }
}
