type Tickets = Int where 1 <= it <= 20

// Takes each portion's tickets, and returns how many of each choice's came up.
fn raffled(portions: [List<Tickets>], count: Size, edit rng: Rng) -> List<Int> {
  var drawn = Raffle<Int>.new(count), entered = 0
  for tickets in portions {
    choices = List.filled_by(tickets.size, i => entered + i)
    drawn.enter(choices, Lottery.of(tickets.map(held => F64(held))), edit rng)
    entered += tickets.size
  }

  var shares = List.filled(entered, 0)
  for winner in drawn.result() { shares[winner.choice] += winner.share }
  shares
}

test "a raffle draws as many tickets as were asked for, and none twice" (
  portions: List<List<Tickets>>,
  spare: u8,
  seed: Int,
) {
  tickets = portions.flatten()
  count = Size(max(tickets.sum() - spare, 0))
  var rng = random.new(seed)
  shares = raffled(portions, count, edit rng)
  expect shares.sum() == count
  for i, share in shares { expect share <= tickets[i] }
}

// Five tickets can be drawn two at a time in ten ways. Those make five results, as the first and
// last choices have two tickets each.
test "each set of tickets is about as likely as another, however they're portioned" {
  portions =
    each<List<List<Tickets>>>([[2, 1, 2]], [[2], [1, 2]], [[2, 1], [2]], [[], [2], [1], [], [2]])
  var rng = random.new(1), times = Map<List<Int>, Int>()
  for _ in 0..10_000 { times.increment(raffled(portions, 2, edit rng)) }

  expect times.size == 5
  for (shares, ways) in [
    ([2, 0, 0], 1),
    ([1, 1, 0], 2),
    ([1, 0, 1], 4),
    ([0, 1, 1], 2),
    ([0, 0, 2], 1),
  ] {
    expect (times[shares.list()] - 1000 * ways).abs() <= 150
  }
}
