import random { Rng }
import ./model { random_book }

const sample = """
  # Two couples change places.
  music 8 16
  idle 4  # a short wait
  opening
    1Mv . 2Mv
    1W^ . 2W^

  finish
    2Mv  .  1M
    2W^  .  1W<>

  formation proper lines
    Mv . Mv
    W^ . W^
  formation ones at the top
    1   . *<>
    1W^ . *

  figure Men change places
    beats 8
    from proper lines, ones at the top
    A  . Bv<  =>  B> A .
    -^ . -    =>  -  . -
    meet A B
  """

// Returns what's wrong with the sample after an edit, as "LINE: MESSAGE".
fn mistake_after(from: Str, to: Str) -> Text {
  expect sample.contains(from)
  _ = read(sample.replace(from, to)) catch e { return "{e.line else 0}: {e.message}" }
  "no mistake"
}

test "it reads the music, the opening and the finish" {
  parsed = read(sample)
  expect parsed.phrases == [8, 16] and parsed.idle_limit == 4
  expect parsed.floor == Floor { rows: 2, columns: 3 }
  expect parsed.dancers.map(dancer => dancer.name).join(" ") == "1M 2M 1W 2W"
  expect parsed.dancers[3].opening == Stance { spot: 5, facing: :up }
  expect parsed.finish.places == [
    Place { spot: 0, dancers: [1], facings: [:down] },
    Place { spot: 2, dancers: [0], facings: [:up, :right, :down, :left] },
    Place { spot: 3, dancers: [3], facings: [:up] },
    Place { spot: 5, dancers: [2], facings: [:right, :left] },
  ]
}

test "the idle limit is optional" { expect read(sample.replace("idle 4", "")).idle_limit is none }

test "a comment begins at its line's first #" {
  expect read(sample.replace("beats 8", "beats 8  # as in figure #2")) == read(sample)
}

test "a file from another editor reads the same" {
  expect read("\u{feff}" + sample.replace("\n", "\r\n").replace(" ", "\t")) == read(sample)
}

test "mistakes in the entries" {
  expect mistake_after("music 8 16", "") == "0: `music` is missing"
  expect mistake_after("idle 4", "music 4") == "3: `music` is given twice"
  expect mistake_after("music", " music") == "2: an indented line needs a heading above it"
  expect mistake_after("idle", " idle") == "3: `music` takes only one line"
  expect mistake_after("  1W^", "1W^").starts_with("6: `1W^` isn't one of music, idle, ")
  expect mistake_after("opening", "opening 1Mv") == "4: begin the drawing on the next line"
  expect mistake_after("8 16", "8\u{1b}") == "2: this line has a control character"
}

test "numbers are checked against their ranges" {
  word = each("0", "-8", "65536", "99999999999999999999", "eight")
  expect mistake_after("16", word) == "2: `{word}` should be a number of beats, from 1 to 65535"
  expect mistake_after("8 16", "").starts_with("2: give the beats")
  expect mistake_after("16", "65527") == "no mistake"
  expect mistake_after("16", "65528") == "2: the music can have at most 65535 beats"
  expect mistake_after("idle 4", "idle {each(0, 255)}") == "no mistake"
  expect mistake_after("idle 4", "idle {each(-1, 256)}").starts_with("3: `idle` takes 0 to 255")
}

test "mistakes in the opening and the finish" {
  name = each("M", "1", "M1", "1m")
  expect mistake_after("1Mv", "{name}v") == "5: `{name}` should be a couple and a role, such as 1M"
  expect mistake_after("1Mv", "2Mv") == "5: 2M is drawn twice"
  expect mistake_after("1Mv", each("1M", "1M<>")) == "5: 1M needs one arrow: ^ > v <"
  expect mistake_after("1W<>", "3W") == "10: `3W` isn't a dancer in the opening"
  expect mistake_after("1W<>", "2W") == "10: 2W is drawn twice"
  expect mistake_after("1W<>", ".") == "8: this shows 3 dancers, and the opening has 4"
}

test "a set has one to sixteen dancers" {
  size = each(0, 1, 16, 17)
  row = List.filled_by(size, i => "{i}M^").join(" ")
  text = "music 8\nopening\n  {row}\nfinish\n  {row}"
  if 1 <= size <= 16 {
    expect read(text).dancers.size == size
  } else {
    expect read(text) fails Mistake { line: 2, .. }
  }
}

test "a figure has a part for each dancer who isn't idle" {
  [figure] = read(sample).figures else panic("the sample has one figure")
  expect figure.name == "Men change places" and figure.beats == 8
  expect figure.parts
    == [Part { from: 2, to: 0, turns_to: :right }, Part { from: 0, to: 1, turns_to: none }]
  expect figure.meetings == [[0, 2]]
}

test "a formation picks dancers by role, couple or name, and a figure's arrows narrow it" {
  [proper, ones] = read(sample).figures[0].formations else panic("the figure has two formations")
  expect proper.places.map(place => place.dancers) == [[0, 1], [0, 1], [2, 3], [2, 3]]
  expect ones.places == [
    Place { spot: 0, dancers: [0, 2], facings: [:up, :right, :down, :left] },
    Place { spot: 2, dancers: [0, 1, 2, 3], facings: [:left] },
    Place { spot: 3, dancers: [2], facings: [:up] },
    Place { spot: 5, dancers: [0, 1, 2, 3], facings: [:up, :right, :down, :left] },
  ]
}

test "a figure with no `from` takes anyone who stands as it's drawn" {
  text = sample.replace("from proper lines, ones at the top", "")
  [only] = read(text).figures[0].formations else panic("the figure has one formation")
  expect only.places[1] == Place { spot: 2, dancers: [0, 1, 2, 3], facings: [:down, :left] }
}

test "couple 1 isn't couple 11" {
  parsed = read("""
    music 8
    opening
      1M^ 11M^
    finish
      1M 11M
    formation f
      1 *
    figure Clap
      beats 8
      from f
      A B => A B
    """)
  expect parsed.figures[0].formations[0].places[0].dancers == [0]
}

test "mistakes in a formation" {
  name = each("3", "X", "m", "1X")
  expect mistake_after("*<>", name) == "16: `{name}` isn't a dancer, a couple, a role or *"
  expect mistake_after("formation proper lines", "formation") == "12: give this formation a name"
  expect mistake_after("formation proper lines", "formation a, b")
    == "12: a formation's name can't have a comma"
  expect mistake_after("formation ones at the top", "formation proper lines")
    == "15: there's already a formation called `proper lines`"
}

// Tries each way to give these spots a different one of the dancers, who are couples and roles.
fn can_stand(spots: [Text], dancers: [(Text, Text)]) -> Bool {
  spot = spots.first() else return true
  dancers.any(((couple, role)) => {
    (spot == "*" or spot == couple or spot == role or spot == couple + role)
      and can_stand(spots[1..], dancers.filter(other => other != (couple, role)))
  })
}

// Returns up to eight dancers, whose couples needn't have every role, and a word for each spot.
fn random_spots(seed: Int) -> (List<(Text, Text)>, List<Text>) {
  var rng = random.new(seed)
  everyone = List.filled_by(12, n => ("{n / 3 + 1}", "{["M", "W", "X"][n % 3]}"))
  dancers = rng.sample(everyone, 1 + rng.below(8))
  spots = dancers.map(_ => {
    (couple, role) = dancers[rng.below(dancers.size)]
    copy ["*", couple, role, couple + role][rng.below(4)]
  })

  (dancers, spots)
}

test "a formation is refused just if no way to stand in it works" (seed: Int) {
  (dancers, spots) = random_spots(seed)
  names = dancers.map(((couple, role)) => "{couple}{role}^").join(" ")
  text = "music 8\nopening\n  {names}\nfinish\n  {names}\nformation f\n  {spots.join(" ")}"
  if can_stand(spots, dancers) {
    expect read(text).dancers.size == dancers.size
  } else {
    expect read(text) fails Mistake { line: 6, message: "nobody could stand in `f`" }
  }
}

// Without this, the test above could pass on formations that are all refused, or all fine.
test "the random formations can often be filled, and often not" {
  samples = List.filled_by(100, seed => random_spots(seed))
  expect 25 <= samples.count(((dancers, spots)) => can_stand(spots, dancers)) <= 75
}

test "mistakes in a figure's lines" {
  expect mistake_after("beats 8", "") == "19: this figure needs a line such as `beats 8`"
  expect mistake_after("meet A B", "beats 4") == "24: `beats` is given twice"
  expect mistake_after("meet A B", "meat A B").starts_with("24: expected beats, from, meet or ")
  expect mistake_after("from proper", "from improper")
    == "21: no formation is called `improper lines`"
  expect mistake_after("meet A B", each("meet A", "meet A A", "meet A B,", "meet"))
    == "24: a meeting needs two or more different dancers"
  expect mistake_after("meet A B", "meet A -") == "24: `-` has no part in this figure"
  expect mistake_after("  meet A B", "figure Men change places")
    == "24: there's already a figure called `Men change places`"
}

test "a figure can't lose a dancer, or have one twice" {
  expect mistake_after("B> A .", "B> . .") == "19: this shows 3 dancers, and the opening has 4"
  expect mistake_after("B> A .", "B> B .") == "22: B is drawn twice"
  expect mistake_after("A  . Bv<", "A . A") == "22: A is drawn twice"
  expect mistake_after("B> A .", "B> C .") == "22: `C` has no part in this figure"
  expect mistake_after("B> A .", "B<> A .") == "22: B can end facing only one way"
  expect mistake_after("A  . Bv<", "a . B").starts_with("22: `a` should be capitals or digits")
}

test "an idle dancer neither moves nor turns" {
  message = "an idle dancer is drawn as - on both sides, and can't move or turn"
  expect mistake_after("=>  -  . -", each("=> . - -", "=> -^ . -")) == "23: {message}"
  expect mistake_after("B> A .", "- A .") == "22: {message}"
}

test "a figure has to agree with its formations" {
  expect mistake_after("A  . Bv<", "A Bv< .")
    == "21: `proper lines` has dancers on other spots than this figure"
  expect mistake_after("Bv<", "B<")
    == "21: `proper lines` has dancers facing other ways than this figure"
}

const wishing = """
  wishes
    include Men change places
    omit  Men   change places  # a contradiction isn't a mistake
    at 24 Men change places
    meet 2W 1M
    no  repeats

  """

// Returns what's wrong with a wish on line 26.
fn mistake_in(wish: Str) -> Text { mistake_after("meet A B", "meet A B\nwishes\n  {wish}") }

test "wishes are read with their lines, wherever the entry is" {
  name = "Men change places"
  expect read(wishing + sample).wishes == [
    Wished { wish: :include(name), line: 2 },
    Wished { wish: :omit(name), line: 3 },
    Wished { wish: :at(24, name), line: 4 },
    Wished { wish: :meet(0, 3), line: 5 },
    Wished { wish: :no_repeats, line: 6 },
  ]

  expect read("{sample}\n{wishing}").wishes.map(own => own.line) == [26, 27, 28, 29, 30]
}

test "an empty entry, or a wish that's given again, changes nothing" {
  expect read("wishes\n" + sample) == read(sample)
  again = each("meet 1M 2W", "no repeats", "include Men  change places")
  expect read("{wishing}  {again}\n{sample}") == read(wishing + sample)
}

test "mistakes in a wish" {
  expect mistake_in(each("prefer Men change places", "no", "no repeats please", "No repeats"))
    == "26: expected include, omit, at, meet or `no repeats`"
  kind = each("include", "omit", "at 1")
  expect mistake_in(kind) == "26: this wish needs a figure's name"
  expect mistake_in("{kind} men change places") == "26: no figure is called `men change places`"
}

test "a placed figure begins on a beat of the music" {
  expect mistake_in(each("at", "at {each("0", "-1", "25", "65536", "one", "")} Men change places"))
    == "26: `at` takes a beat from 1 to 24, and then a figure's name"
}

test "a wish to meet names two different dancers" {
  expect mistake_in(each("meet", "meet 1M", "meet 1M 2M 2W")) == "26: `meet` takes two dancers"
  name = each("3M", "M", "1", "1Wv")
  expect mistake_in("meet 1M {name}") == "26: `{name}` isn't a dancer in the opening"
  expect mistake_in("meet 2W 2W") == "26: 2W can only meet someone else"
}

test "there's one entry, of up to 64 wishes" {
  expect mistake_in("no repeats\n  ".repeat(64)) == "no mistake"
  expect mistake_in("no repeats\n  ".repeat(65)) == "90: there can be at most 64 wishes"
  expect mistake_in("no repeats\nwishes") == "27: `wishes` is given twice"
  expect mistake_after("idle 4", "wishes no repeats") == "3: begin the wishes on the next line"
}

// Every failure that `read` can have is a Mistake, so this only looks for a panic.
test "a damaged file is read or refused" (position: u16, new_byte: u8?) {
  var bytes = concat([each("", wishing), sample])
  index = Int(position) % bytes.size
  if new_byte is some(byte) { bytes[index] = byte } else { bytes.truncate(index) }
  _ = read(bytes.utf8_lossy()) catch e {
    expect not e.message.is_empty()
    return
  }
}

fn arrows_of(facings: [Facing]) -> Text { facings.map(facing => facing.arrow).join("") }

// Returns a drawing's rows. It takes the word for each spot that isn't empty.
fn rows_of(floor: Floor, words: Map<Spot, Text>) -> List<Text> {
  List.filled_by(floor.rows, row => {
    List
      .filled_by(floor.columns, column => copy words.get(row * floor.columns + column) else ".")
      .join(" ")
  })
}

fn entry_text(heading: Str, lines: [Text]) -> Text {
  "{heading}\n{lines.map(line => "  {line}\n").join("")}"
}

// A file can't name just any set of dancers, so this gives each place a set that it can. Each set
// has a dancer of its own, so that the formation can be filled.
fn write_formation(edit formation: Formation, floor: Floor, edit rng: Rng) -> Text {
  everyone = List.filled_by(formation.places.size, id => DancerId(id))
  cast = rng.sample(everyone, everyone.size)
  var words = Map<Spot, Text>()
  for i, edit place in formation.places {
    one = cast[i]
    (couple, role) = ("{one / 2 + 1}", ["M", "W"][one % 2])
    (name, dancers) = match rng.below(4) {
      0 => ("{couple}{role}", everyone.filter(id => id == one))
      1 => (couple, everyone.filter(id => id / 2 == one / 2))
      2 => ("{role}", everyone.filter(id => id % 2 == one % 2))
      else => ("*", everyone)
    }

    place.dancers = dancers
    place.facings = Facing.all.filter(facing => place.facings.has(facing))
    words[place.spot] = name + arrows_of(place.facings)
  }

  entry_text("formation {formation.name}", rows_of(floor, words))
}

// Returns the entries for a figure and its formations. Each label is the spot that it starts on.
fn write_figure(edit figure: Figure, floor: Floor, edit rng: Rng) -> List<Text> {
  var entries = List<Text>()
  for i, edit formation in figure.formations {
    formation.name = "Start {i} of {figure.name}"
    entries.push(write_formation(edit formation, floor, edit rng))
  }

  var before: Map<Spot, Text> = Map.of(figure.formations[0].places, place => (place.spot, "-"))
  var after = copy before
  after.retain((spot, _) => figure.parts.all(part => part.from != spot))
  figure.parts.sort_by(part => part.to)
  for part in figure.parts {
    before[part.from] = "{part.from}"
    after[part.to] = "{part.from}{part.turns_to?.arrow else ""}"
  }

  (left, right) = (rows_of(floor, before), rows_of(floor, after))
  lines = ["beats {figure.beats}"].list()
    + figure.formations.map(formation => "from {formation.name}")
    + List.filled_by(floor.rows, row => "{left[row]} => {right[row]}")
    + figure.meetings.map(spots => "meet {spots.map(spot => "{spot}").join(" ")}")
  entries + [entry_text("figure {figure.name}", lines)]
}

test "a random book that's written out reads back the same" (seed: Int) {
  var expected = random_book(seed), rng = random.new(seed)
  Book { floor, dancers, finish, phrases, idle_limit, .. } = copy expected
  opening =
    Map.of(dancers, dancer => (dancer.opening.spot, dancer.name + dancer.opening.facing.arrow))
  ending = Map.of(
    finish.places,
    place => (place.spot, dancers[place.dancers[0]].name + arrows_of(place.facings)),
  )
  var entries = List<Text>()
  for edit figure in expected.figures {
    figure.edit_value(own => entries.append(write_figure(edit own, floor, edit rng)))
  }

  // These may come anywhere among the figures.
  for entry in [
    "music {phrases.map(beats => "{beats}").join(" ")}\n",
    if idle_limit is some(limit) { "idle {limit}\n" } else { "" },
    entry_text("opening", rows_of(floor, opening)),
    entry_text("finish", rows_of(floor, ending)),
  ] {
    entries.insert(rng.below(entries.size + 1), entry)
  }

  expect read(entries.join("")) == expected
}
