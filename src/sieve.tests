test "it offers every move that it was given" (routes: List<(u64, u32)>) {
  sieve = Sieve.of(routes)
  for (lineup, moves) in routes {
    expect sieve.may_have(lineup) and sieve.moves_from(lineup) & moves == moves
  }
}

test "it turns away most other lineups" {
  sieve = Sieve.of(List.filled_by(100, n => (Lineup(n), MoveSet(1))))
  expect List.filled_by(1000, n => Lineup(100 + n)).count(lineup => sieve.may_have(lineup)) < 100
}
