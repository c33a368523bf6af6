import ./model { granting_dances, random_wishing_book }
import ./samples { book_of, clap_and_stamp, hunt_of, solo, two_couples, with_wishes }
import ./search

test "it draws different dances that grant the wishes, and all that were counted if it's asked" (
  seed: Int,
  room: u8?,
  few: u8?,
) {
  sample = random_wishing_book(seed)
  found = hunt_of(sample, room else search.default_room) catch _ { return }
  expected = Set.of(granting_dances(sample, sample.wishes))
  wanted = if few is some(n) { Size(n % 8) } else { expected.size + 1 }
  var rng = random.new(seed)
  drawn = dances(found, wanted, edit rng)
  expect drawn.size == min(wanted, Int(found.dance_count())) and Set.of(drawn).size == drawn.size
  expect expected.has_all(Set.of(drawn))
}

test "each granting dance is about as likely as any other" {
  found = hunt_of(book_of(with_wishes(two_couples, "include Set")).value)
  total = Int(found.dance_count())
  var rng = random.new(1), times = Map<List<Size>, Int>()
  for _ in 0..100 * total {
    for dance in dances(found, 2, edit rng) { times.increment(dance) }
  }

  expect total > 10 and times.size == total
  expect times.all((_, count) => 150 <= count <= 250)
}

test "dances still vary at both ends when there are too many to count" {
  text = with_wishes(solo(200, clap_and_stamp), "include Clap")
  var rng = random.new(1)
  drawn = dances(hunt_of(book_of(text).value), 100, edit rng)
  beat = each(0, 199)
  expect 30 <= drawn.count(dance => dance[beat] == 0) <= 70
}
