import ./model { all_dances, random_book }
import ./samples { book_of, two_couples }

test "it draws different dances that fit, and all of them if it's asked for enough" (
  seed: Int,
  few: u8?,
) {
  sample = random_book(seed)
  found = Search.run(sample) catch _ { return }
  expected = Set.of(all_dances(sample))
  wanted = if few is some(n) { Size(n % 8) } else { expected.size + 1 }
  var rng = random.new(seed)
  drawn = dances(found, wanted, edit rng)
  expect drawn.size == min(wanted, expected.size)
  expect Set.of(drawn).size == drawn.size
  expect expected.has_all(Set.of(drawn))
}

test "each dance is about as likely as any other" {
  found = Search.run(book_of(two_couples).value)
  total = Int(found.dance_count())
  var rng = random.new(1), times = Map<List<Size>, Int>()
  for _ in 0..100 * total {
    for dance in dances(found, 2, edit rng) { times.increment(dance) }
  }

  expect total > 10 and times.size == total
  expect times.all((_, count) => 150 <= count <= 250)
}

test "dances still vary at both ends when there are too many to count" {
  figures = "figure Clap\n  beats 1\n  A => A\nfigure Stamp\n  beats 1\n  A => A"
  found = Search.run(book_of("music 200\nopening\n  1W^\nfinish\n  1W\n{figures}").value)
  var rng = random.new(1)
  drawn = dances(found, 100, edit rng)
  beat = each(0, 199)
  expect 30 <= drawn.count(dance => dance[beat] == 0) <= 70
}

test "with little room it draws only dances that fit, and says if it may have missed some" (
  seed: Int,
  room: u8,
) {
  sample = random_book(seed)
  found = Search.run(sample, room, seed) catch _ { return }
  expected = Set.of(all_dances(sample))
  var rng = random.new(seed)
  drawn = dances(found, expected.size + 1, edit rng)
  expect Set.of(drawn).size == drawn.size and drawn.size == found.dance_count()
  expect expected.has_all(Set.of(drawn))
  expect found.is_cut_short or drawn.size == expected.size
}
