test "a lineup has the lanes' dancers, and nothing else" (lanes: Row) {
  dancers = unpacked(lineup_of(lanes))
  for k, lane in lanes { expect dancers[k] == lane & dancer_bits }
  expect packed(dancers) == lineup_of(lanes)
}
