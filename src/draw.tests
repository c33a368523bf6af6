import ./model { all_dances, random_book, random_figure }
import ./book { Book, Figure }
import ./compact { Compact }
import ./plan { Plan }
import ./wide { Wide }
import ./plain { PlainSearch }
import ./samples {
  book_of, clap_and_stamp, eight_couples, search_of, solo, three_couples, two_couples,
}

test "it draws different dances that fit, and all of them if it's asked for enough" (
  seed: Int,
  few: u8?,
) {
  sample = random_book(seed)
  found = search_of(sample) catch _ { return }
  expected = Set.of(all_dances(sample))
  wanted = if few is some(n) { Size(n % 8) } else { expected.size + 1 }
  var rng = random.new(seed)
  drawn = dances(found, wanted, edit rng)
  expect drawn.size == min(wanted, expected.size)
  expect Set.of(drawn).size == drawn.size
  expect expected.has_all(Set.of(drawn))
}

test "it draws each counted dance once, even if it can only hold a few ways in at a time" (
  seed: Int,
  room: u8?,
  size: u8,
) {
  sample = random_book(seed)
  found = search_of(sample, room else search.default_room, seed) catch _ { return }
  expected = Set.of(all_dances(sample))
  var rng = random.new(seed)
  drawn = dances(found, expected.size + 1, edit rng, 1 + size % 4)
  expect Set.of(drawn).size == drawn.size and drawn.size == found.dance_count()
  expect expected.has_all(Set.of(drawn))
}

test "each dance is about as likely as any other" {
  found = search_of(book_of(two_couples).value)
  portion_size = each<Size>(default_portion, 1)
  total = Int(found.dance_count())
  var rng = random.new(1), times = Map<List<Size>, Int>()
  for _ in 0..100 * total {
    for dance in dances(found, 2, edit rng, portion_size) { times.increment(dance) }
  }

  expect total > 10 and times.size == total
  expect times.all((_, count) => 150 <= count <= 250)
}

test "dances still vary at both ends when there are too many to count" {
  found = search_of(book_of(solo(200, clap_and_stamp)).value)
  var rng = random.new(1)
  drawn = dances(found, 100, edit rng)
  beat = each(0, 199)
  expect 30 <= drawn.count(dance => dance[beat] == 0) <= 70
}

test "with little room it draws only dances that fit, and says if it may have missed some" (
  seed: Int,
  room: u8,
) {
  sample = random_book(seed)
  found = search_of(sample, room, seed) catch _ { return }
  expected = Set.of(all_dances(sample))
  var rng = random.new(seed)
  drawn = dances(found, expected.size + 1, edit rng)
  expect Set.of(drawn).size == drawn.size and drawn.size == found.dance_count()
  expect expected.has_all(Set.of(drawn))
  expect found.is_cut_short or drawn.size == expected.size
}

data PlainTrail { node: Position, first: Size, count: Size }

// The plain version of the draw tries every figure from every position again, to find the ways in.
fn plain_dances(found: PlainSearch, wanted: Size, edit rng: Rng) -> List<List<Size>> {
  last = found.stops.size - 1
  endings = found.nodes_at(last)
  var total: u64 = 0
  for (_, ways) in endings { total = total.saturating_add(ways) }

  count = Size(min(total, u64(wanted)))
  var drawn = List.filled(count, List<Size>())
  var trails = List.filled(last + 1, List<PlainTrail>())
  var first: Size = 0
  for index, share in Lottery.of(endings.map(ending => F64(ending.1))).shares(count, edit rng) {
    trails[last].push(PlainTrail { node: endings[index].0, first, count: share })
    first += share
  }

  for stop in reverse 1..last + 1 {
    here = replace(edit trails[stop], [])
    var ways_in = Map.of(here, trail => (trail.node, List<(Size, Position, Size, u64)>()))
    for block in found.blocks_before(stop) {
      for (before, figure, after, ways) in found.steps_from(block) {
        if edit ways_in.get(after) is some(steps) {
          steps.push((block.link.stop, before, figure, ways))
        }
      }
    }

    for trail in here {
      steps = ways_in[trail.node]
      first = trail.first
      for index, share in Lottery.of(steps.map(step => F64(step.3))).shares(trail.count, edit rng) {
        (earlier, position, figure, _) = steps[index]
        for edit dance in drawn[first..first + share] { dance.insert(0, figure) }
        trails[earlier].push(PlainTrail { node: position, first, count: share })
        first += share
      }
    }
  }

  drawn
}

fn expect_same_as_plain(sample: Book, room: u32, seed: Int) {
  expected = PlainSearch.run(sample, room, seed) catch _ { return }
  plan = Plan.of(sample)
  expect_same(Search.run(plan, Wide.of(plan), room, seed), expected, seed)
  if Compact.of(plan) is some(compact) {
    expect_same(Search.run(plan, compact, room, seed), expected, seed)
  }
}

fn expect_same<C: Coding>(found: Search<C>, expected: PlainSearch, seed: Int) {
  expect found.is_cut_short == expected.is_cut_short
  for stop, layer in found.layers {
    expect layer.flatten().map(node => (found.coding.position(node), node.ways()))
      == expected.nodes_at(stop)
  }

  var rng = random.new(seed), plain_rng = random.new(seed)
  expect dances(found, 50, edit rng) == plain_dances(expected, 50, edit plain_rng)
}

test "random books give the plain version's layers and dances" (seed: Int, room: u8?) {
  expect_same_as_plain(random_book(seed), room else search.default_room, seed)
}

test "the examples give the plain version's layers and dances" {
  expect_same_as_plain(book_of(each(three_couples, eight_couples)).value, each(u32(300), 5000), 1)
}

test "searches that need several shards give the plain version's layers and dances" {
  set_time_limit(120s)
  expect_same_as_plain(book_of(eight_couples).value, each(u32(150_000), search.default_room), 2)
}

// Each length has over 32 moves, and many of them stand for several figures.
test "a book with many figures gives the plain version's layers and dances" (seed: Int) {
  var sample = random_book(seed), rng = random.new(seed)
  shapes = sample.figures.map(figure => figure.formations[0].places.map(place => place.spot))
  different = List.filled_by(80, n => Frozen.of(Figure {
    ..random_figure(edit rng, n, shapes),
    beats: 1 + n % 2,
  }))

  sample.figures = List.filled_by(200, _ => different[rng.below(different.size)]) + sample.figures
  expect_same_as_plain(sample, 200, seed)
}
