import ./repertoire { Repertoire }
import ./samples { book_of }

test "figures are one move only if they take as long, start alike and end alike" {
  figures = [
    "beats 4\n  A B => B A",
    "beats 8\n  A B => B A",
    "beats 4\n  A^ B => B A",
    "beats 4\n  A B => Bv A",
    "beats 4\n  C D => D C\n  meet C D",
  ]

  var text = "music 8\nopening\n  1M^ 1W^\nfinish\n  1W 1M\n"
  for n, figure in figures { text.add("figure Number {n}\n  {figure}\n") }
  found = families(Repertoire.of(book_of(text).value).shuffles)
  expect found.keys() == [4, 8] and found[4].figure_count == 4
  expect found[4].groups[0].moves.map(move => move.figures) == [[0, 4], [2], [3]]
}

test "moves are twins if they take everyone to the same spots, however they face or rest" {
  var text = "music 8\nopening\n  1M^ 1W^\nfinish\n  1W 1M\n"
  for n, rows in ["A B => B A", "A B => A B", "A B => Bv Av", "A - => A -"] {
    text.add("figure Number {n}\n  beats 4\n  {rows}\n")
  }

  found = families(Repertoire.of(book_of(text + "idle 4").value).shuffles)
  expect found[4].groups[0].twins == [0b0101, 0b1010]
}
