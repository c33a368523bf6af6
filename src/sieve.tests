test "it offers every move that was added, however small it is" (
  added: List<(u64, u32)>,
  size: u8,
) {
  var sieve = Sieve.new(size)
  for (lineup, moves) in added { sieve.add(lineup, moves) }
  for (lineup, moves) in added { expect sieve.moves_from(lineup) & moves == moves }
}

test "it offers nothing from most other lineups" {
  var sieve = Sieve.new(1000)
  for lineup in 0..100 { sieve.add(u64(lineup), 1) }
  expect List.filled_by(1000, n => sieve.moves_from(u64(100 + n))).count(moves => moves != 0) < 200
}
