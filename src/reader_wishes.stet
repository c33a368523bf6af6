// Reads the wishes, which name the book's figures, dancers and beats.
part of reader

// A wish that's given again is left out.
fn read_wishes(entry: Entry, bare: Book) -> List<Wished> {
  claim if succeeds { result.size <= book.max_wishes }

  if not entry.value.is_empty() {
    fail entry.heading.mistake("begin the wishes on the next line")
  }

  var wishes = List<Wished>()
  for index, line in entry.body {
    if index == book.max_wishes {
      fail line.mistake("there can be at most {book.max_wishes} wishes")
    }

    wish = read_wish(line, bare)
    if not wishes.any(earlier => earlier.wish == wish) {
      wishes.push(Wished { wish, line: line.number })
    }
  }

  wishes
}

fn read_wish(line: Line, bare: Book) -> Wish {
  (kind, rest) = split_word(line.text)
  match kind {
    "include" => :include(wished_figure(line, rest, bare))
    "omit" => :omit(wished_figure(line, rest, bare))
    "at" => {
      (beat, name) = split_word(rest)
      :at(wished_beat(line, beat, bare), wished_figure(line, name, bare))
    }
    "meet" => read_meet_wish(line, rest, bare)
    "no" if rest == "repeats" => :no_repeats
    else => fail line.mistake("expected include, omit, at, meet or `no repeats`")
  }
}

fn wished_figure(line: Line, words: Str, bare: Book) -> Text {
  claim if succeeds { bare.figures.any(figure => figure.name == result) }

  name = single_spaced(words)
  if name.is_empty() { fail line.mistake("this wish needs a figure's name") }
  if not bare.figures.any(figure => figure.name == name) {
    fail line.mistake("no figure is called `{name}`")
  }

  name
}

fn wished_beat(line: Line, word: Str, bare: Book) -> Beats {
  claim if succeeds { word.to_int() == result and result <= bare.phrases.sum() }

  last = bare.phrases.sum()
  if word.to_int() is some(number) and Beats.of(number) is some(beat) and beat <= last {
    return beat
  }

  fail line.mistake("`at` takes a beat from 1 to {last}, and then a figure's name")
}

// The two are put in order, so that either way round is the same wish.
fn read_meet_wish(line: Line, names: Str, bare: Book) -> Wish {
  [one, other] = names.words().list() else fail line.mistake("`meet` takes two dancers")
  (a, b) = (wished_dancer(line, one, bare), wished_dancer(line, other, bare))
  if a == b { fail line.mistake("{one} can only meet someone else") }
  :meet(min(a, b), max(a, b))
}

fn wished_dancer(line: Line, name: Str, bare: Book) -> DancerId {
  claim if succeeds {
    result < bare.dancers.size and bare.dancers[result].name == name
  }

  bare.dancers.find_where(dancer => dancer.name == name)
    else fail line.mistake("`{name}` isn't a dancer in the opening")
}
