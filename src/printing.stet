// Lays out a calling card as text.
import unicode
import ./book { DancerId, Figure }
import ./card { Card }
import ./swaps

const indent = "      "

pub fn card_text(card: Card, lists_swaps: Bool = false) -> Text {
  others: List<List<Frozen<Figure>>> = if lists_swaps {
    swaps.for_card(card)
  } else {
    List.filled(card.dance.size, [])
  }

  var out = "", n = 0, beat = 0
  for index, phrase in card.book.phrases {
    out.add("Phrase {index + 1}\n")
    phrase_end = beat + phrase
    while beat < phrase_end {
      out.add(figure_text(card, n, beat))
      for other in others[n] { out.add("{indent}Or: {other.name}\n") }
      out.add("\n")
      beat += card.dance[n].beats
      n += 1
    }
  }

  out + dancer_table(card)
}

// `beat` is how many have gone by.
fn figure_text(card: Card, n: Size, beat: Int) -> Text {
  figure = card.dance[n]
  formation = card.formation_before(n).name
  beats = if figure.beats == 1 {
    "Beat {beat + 1}"
  } else {
    "Beats {beat + 1}-{beat + figure.beats}"
  }

  var out = "  {beats}: {figure.name}{if formation == "" { "" } else { " (from {formation})" }}\n"
  for row in 0..card.book.floor.rows {
    line = "{indent}{floor_row(card, n, row)}  =>  {floor_row(card, n + 1, row)}"
    out.add("{line.trim_end()}\n")
  }

  meetings = card.meetings(n).map(group => names(card, group).join(" & "))
  if not meetings.is_empty() { out.add("{indent}Meet: {meetings.join(", ")}\n") }

  ids = List.filled_by(card.tracks.size, id => DancerId(id))
  for wait, waiting in ids.group_by(id => card.tracks[id].waits[n + 1]) {
    if wait == 0 { continue }
    length = if wait > figure.beats { ", making {wait} beats on end" } else { "" }
    out.add("{indent}Idle: {names(card, waiting).join(" ")}{length}\n")
  }

  out
}

// Draws one row of the floor as it is after n figures.
fn floor_row(card: Card, n: Size, row: Size) -> Text {
  columns = card.book.floor.columns
  width =
    1 + (card.book.dancers.map(dancer => dancer.name.size).max() else panic("a set has dancers"))
  cells = List.filled_by(columns, column => {
    id = card.dancer_on(n, row * columns + column) else return " .".pad_end(width)
    "{card.book.dancers[id].name}{card.tracks[id].stances[n].facing.arrow}".pad_end(width)
  })

  cells.join(" ")
}

fn dancer_table(card: Card) -> Text {
  var rows: List<List<Text>> = [["Dancer", "Ends in", "Longest wait", "Idle in all", "Meets"]]
  for id, met in card.acquaintances() {
    rows.push([
      card.book.dancers[id].name,
      finishing_place(card, id),
      "{card.longest_wait(id)}",
      "{card.idle_beats(id)}",
      if met.is_empty() { "nobody" } else { names(card, met).join(" ") },
    ])
  }

  unicode.format_table(rows, [:left, :left, :right, :right])
}

// A caller names a place by who opened there.
fn finishing_place(card: Card, id: DancerId) -> Text {
  spot = card.tracks[id].stances[card.dance.size].spot
  columns = card.book.floor.columns
  match card.dancer_on(0, spot) {
    some(owner) if owner == id => "own place"
    some(owner) => "{card.book.dancers[owner].name}'s place"
    none => "row {spot / columns + 1}, spot {spot % columns + 1}"
  }
}

fn names(card: Card, ids: [DancerId]) -> List<Text> { ids.map(id => card.book.dancers[id].name) }
