import ./book { Book, Figure }
import ./model { Scene, all_dances, random_book, slowed }
import ./samples { book_of, dance_of, two_couples }

fn text_of(book_text: Str, figures: Str) -> Text {
  sample = book_of(book_text)
  card_text(Card.replay(sample, dance_of(sample, figures)))
}

test "a card has each figure's beats, diagram, meetings and waits" {
  text = two_couples.replace("music 8 8", "music 12 16").replace("idle 4", "idle 8")
  expect text_of(text, "Step in, Change and fall back, Men change, Men change, Cross, Cross") == """
    Phrase 1
      Beats 1-4: Step in
          1Mv  .  2Mv  =>   .  1M> 2Mv
          1W^  .  2W^  =>   .  1W> 2W^
          Idle: 2M 2W

      Beats 5-12: Change and fall back
           .  1M> 2Mv  =>  2Mv  .  1Mv
           .  1W> 2W^  =>  2W^  .  1W^
          Meet: 1M & 2M & 1W & 2W

    Phrase 2
      Beats 13-16: Men change (from proper)
          2Mv  .  1Mv  =>  1Mv  .  2Mv
          2W^  .  1W^  =>  2W^  .  1W^
          Meet: 2M & 1M
          Idle: 1W 2W

      Beats 17-20: Men change (from proper)
          1Mv  .  2Mv  =>  2Mv  .  1Mv
          2W^  .  1W^  =>  2W^  .  1W^
          Meet: 1M & 2M
          Idle: 1W 2W, making 8 beats on end

      Beats 21-24: Cross
          2Mv  .  1Mv  =>  2Wv  .  1Wv
          2W^  .  1W^  =>  2M^  .  1M^
          Meet: 2M & 2W, 1M & 1W

      Beats 25-28: Cross
          2Wv  .  1Wv  =>  2Mv  .  1Mv
          2M^  .  1M^  =>  2W^  .  1W^
          Meet: 2W & 2M, 1W & 1M

    Dancer  Ends in     Longest wait  Idle in all  Meets
    1M      2M's place             0            0  2M 1W 2W
    2M      1M's place             4            4  1M 1W 2W
    1W      2W's place             8            8  1M 2M 2W
    2W      1W's place             8           12  1M 2M 1W

    """
}

test "a dancer may end at home, or on a spot that began empty" {
  text =
    "music 1\nopening\n  1M^ 10W^ .\nfinish\n  1M . 10W\nfigure Slip\n  beats 1\n  - A . => - . A"
  expect text_of(text, "Slip") == """
    Phrase 1
      Beat 1: Slip
          1M^  10W^  .    =>  1M^   .   10W^
          Idle: 1M

    Dancer  Ends in        Longest wait  Idle in all  Meets
    1M      own place                 1            1  nobody
    10W     row 1, spot 3             0            0  nobody

    """
}

fn names_of(book: Book, ids: [Int]) -> List<Text> { ids.map(id => book.dancers[id].name) }

fn who_is_on(scene: Scene, spot: Int) -> Int? {
  scene.stances.find_where(stance => stance.spot == spot)
}

fn plain_row(book: Book, scene: Scene, row: Int) -> Text {
  List
    .filled_by(book.floor.columns, column => {
      id = who_is_on(scene, row * book.floor.columns + column) else return "."
      book.dancers[id].name + scene.stances[id].facing.arrow
    })
    .join(" ")
}

fn plain_groups(figure: Figure, scene: Scene) -> List<List<Int>> {
  figure.meetings.map(spots => spots.filter_map(spot => who_is_on(scene, spot)))
}

fn plain_figure(book: Book, figure: Figure, beat: Int, before: Scene, after: Scene) -> List<Text> {
  beats = if figure.beats == 1 {
    "Beat {beat + 1}"
  } else {
    "Beats {beat + 1}-{beat + figure.beats}"
  }

  start = figure.formations.filter(formation => before.is_in(formation))[0]
  var lines: List<Text> = ["{beats}: {figure.name} (from {start.name})"]
  for row in 0..book.floor.rows {
    lines.push("{plain_row(book, before, row)} => {plain_row(book, after, row)}")
  }

  groups = plain_groups(figure, before).map(group => names_of(book, group).join(" & "))
  if groups.size > 0 { lines.push("Meet: {groups.join(", ")}") }
  for wait in Set.of(after.waits.filter(wait => wait > 0)) {
    idle = List.filled_by(after.waits.size, id => id).filter(id => after.waits[id] == wait)
    length = if wait == figure.beats { "" } else { ", making {wait} beats on end" }
    lines.push("Idle: {names_of(book, idle).join(" ")}{length}")
  }

  lines
}

// Takes the scene before each figure, and after the last.
fn plain_dancer(book: Book, dance: [Frozen<Figure>], scenes: [Scene], id: Int) -> Text {
  spot = scenes[dance.size].stances[id].spot
  place = match who_is_on(scenes[0], spot) {
    some(owner) => if owner == id { "own place" } else { "{book.dancers[owner].name}'s place" }
    none => "row {1 + spot / book.floor.columns}, spot {1 + spot % book.floor.columns}"
  }

  var longest = 0, total = 0, met = Set<Int>()
  for n, figure in dance {
    longest = max(longest, scenes[n + 1].waits[id])
    total += max(scenes[n + 1].waits[id] - scenes[n].waits[id], 0)
    for group in plain_groups(figure.value, scenes[n]) {
      if group.has(id) { met.extend(group.filter(other => other != id)) }
    }
  }

  others = if met.is_empty() { "nobody" } else { names_of(book, met.keys()).join(" ") }
  "{book.dancers[id].name} {place} {longest} {total} {others}"
}

// Returns a card's lines, with single spaces, from the plain model of the floor.
fn plain_lines(book: Book, dance: [Frozen<Figure>]) -> List<Text> {
  var lines = List<Text>(), scenes: List<Scene> = [Scene.opening(book)], beat = 0
  for n, figure in dance {
    for p in 0..book.phrases.size {
      if book.phrases[..p].sum() == beat { lines.push("Phrase {p + 1}") }
    }

    scenes.push(scenes[n].after(figure.value, none) else panic("the dance fits"))
    lines.append(plain_figure(book, figure.value, beat, scenes[n], scenes[n + 1]))
    beat += figure.beats
  }

  lines.push("Dancer Ends in Longest wait Idle in all Meets")
  lines + List.filled_by(book.dancers.size, id => plain_dancer(book, dance, scenes, id))
}

// With no idle limit, slow music has waits that are too long for a byte.
test "a random dance's card says what happens on the floor" (seed: Int, is_slow: Bool) {
  var sample = random_book(seed)
  if is_slow { sample = slowed(Book { ..sample, idle_limit: none }, 100) }
  for edit figure in sample.figures {
    figure.edit_value(
      own => for i, edit formation in own.formations { formation.name = "start {i}" }
    )
  }

  fitting = all_dances(sample)
  for indexes in fitting.first_items(2) + fitting.last_items(2) {
    dance = indexes.map(index => sample.figures[index])
    lines = card_text(Card.replay(Frozen.of(sample), dance)).lines().filter(line => line != "")
    expect lines.map(line => line.words().list().join(" ")) == plain_lines(sample, dance)
  }
}
