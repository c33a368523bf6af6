// Why the groups and the moves are numbered in order.
part of moves

spec fn are_cut_from(groups: [Group], moves: [Move]) -> Bool {
  every i, group in groups {
    every bit, move in group.moves { moves.get(moves_in(groups[..i]) + bit) == move }
  }
}

proof fn numbers_go_on(earlier: [Group], added: [Group], moves: [Move]) {
  require are_numbered(earlier), are_cut_from(added, moves)
  require every i, group in added { group.id == earlier.size + i }
  require every i, move in moves { move.id == moves_in(earlier) + i }
  claim are_numbered(earlier + added)
}

proof fn one_more_family(
  earlier: Map<Beats, Family>,
  now: Map<Beats, Family>,
  beats: Beats,
  family: Family,
) {
  require now.entry_list() == earlier.entry_list() + [MapEntry { key: beats, value: family }]
  claim groups_in(now) == groups_in(earlier) + family.groups
}
