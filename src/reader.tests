const sample = """
  # Two couples change places.
  music 8 16
  idle 4  # a short wait
  opening
    1Mv . 2Mv
    1W^ . 2W^

  finish
    2Mv  .  1M
    2W^  .  1W<>
  """

// Returns what's wrong with the sample after an edit, as "LINE: MESSAGE".
fn mistake_after(from: Str, to: Str) -> Text {
  expect sample.contains(from)
  _ = read(sample.replace(from, to)) catch e { return "{e.line else 0}: {e.message}" }
  "no mistake"
}

test "it reads the music, the opening and the finish" {
  parsed = read(sample)
  expect parsed.phrases == [8, 16] and parsed.idle_limit == 4
  expect parsed.floor == Floor { rows: 2, columns: 3 }
  expect parsed.dancers.map(dancer => dancer.name).join(" ") == "1M 2M 1W 2W"
  expect parsed.dancers[3].opening == Stance { spot: 5, facing: :up }
  expect parsed.finish.places == [
    Place { spot: 0, dancers: [1], facings: [:down] },
    Place { spot: 2, dancers: [0], facings: [:up, :right, :down, :left] },
    Place { spot: 3, dancers: [3], facings: [:up] },
    Place { spot: 5, dancers: [2], facings: [:right, :left] },
  ]
}

test "the idle limit is optional" { expect read(sample.replace("idle 4", "")).idle_limit is none }

test "a file from another editor reads the same" {
  expect read("\u{feff}" + sample.replace("\n", "\r\n").replace(" ", "\t")) == read(sample)
}

test "mistakes in the entries" {
  expect mistake_after("music 8 16", "") == "0: `music` is missing"
  expect mistake_after("idle 4", "music 4") == "3: `music` is given twice"
  expect mistake_after("music", " music") == "2: an indented line needs a heading above it"
  expect mistake_after("idle", " idle") == "3: `music` takes only one line"
  expect mistake_after("  1W^", "1W^").starts_with("6: `1W^` isn't one of music, idle, ")
  expect mistake_after("opening", "opening 1Mv") == "4: begin the drawing on the next line"
  expect mistake_after("8 16", "8\u{1b}") == "2: this line has a control character"
}

test "numbers are checked against their ranges" {
  word = each("0", "-8", "65536", "99999999999999999999", "eight")
  expect mistake_after("16", word) == "2: `{word}` should be a number of beats, from 1 to 65535"
  expect mistake_after("8 16", "").starts_with("2: give the beats")
  expect mistake_after("16", "65527") == "no mistake"
  expect mistake_after("16", "65528") == "2: the music can have at most 65535 beats"
  expect mistake_after("idle 4", "idle {each(0, 255)}") == "no mistake"
  expect mistake_after("idle 4", "idle {each(-1, 256)}").starts_with("3: `idle` takes 0 to 255")
}

test "mistakes in the opening and the finish" {
  name = each("M", "1", "M1", "1m")
  expect mistake_after("1Mv", "{name}v") == "5: `{name}` should be a couple and a role, such as 1M"
  expect mistake_after("1Mv", "2Mv") == "5: 2M is drawn twice"
  expect mistake_after("1Mv", each("1M", "1M<>")) == "5: 1M needs one arrow: ^ > v <"
  expect mistake_after("1W<>", "3W") == "10: `3W` isn't a dancer in the opening"
  expect mistake_after("1W<>", "2W") == "10: 2W is drawn twice"
  expect mistake_after("1W<>", ".") == "8: this shows 3 dancers, and the opening has 4"
}

test "a set has one to sixteen dancers" {
  size = each(0, 1, 16, 17)
  row = List.filled_by(size, i => "{i}M^").join(" ")
  text = "music 8\nopening\n  {row}\nfinish\n  {row}"
  if 1 <= size <= 16 {
    expect read(text).dancers.size == size
  } else {
    expect read(text) fails Mistake { line: 2, .. }
  }
}
