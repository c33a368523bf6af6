import ./repertoire { Repertoire }
import ./samples { book_of }

// Returns who may stand in each of four lanes, before and after a figure that moves them along.
// The dancers' bits are 1M, 1W, 2M and 2W, from the lowest.
fn welcomed(formations: [Str]) -> (List<u16>, List<u16>) {
  var text = "music 1\nopening\n  1M^ 1W^ 2M^ 2W^\nfinish\n  1M 1W 2M 2W\n"
  for n, row in formations { text.add("formation {n}\n  {row}\n") }
  names = List.filled_by(formations.size, n => "{n}").join(", ")
  text.add("figure Move along\n  beats 1\n  from {names}\n  A B C D => D A B C")
  made = Repertoire.of(book_of(text).value).shuffles[0]
  (copy before(made, 4)[..4], copy after(made, 4)[..4])
}

test "dancers who are needed for some lanes aren't welcome in the others" {
  expect welcomed(["2 2 * *"]).0 == [0b1100, 0b1100, 0b0011, 0b0011]
  expect welcomed(["* 1W * *"]).0 == [0b1101, 0b0010, 0b1101, 0b1101]
  expect welcomed(["2 * * *"]).0 == [0b1100, 0b1111, 0b1111, 0b1111]
}

test "each of a figure's formations may welcome a dancer" {
  expect welcomed(["1M * * *", "* 1M * *"]).0 == [0b1111, 0b1111, 0b1110, 0b1110]
}

test "dancers are welcome to end where the figure takes them" {
  expect welcomed(["1M * * *"]).1 == [0b1110, 0b0001, 0b1110, 0b1110]
}
