data Total { sum: Int }

Total is Merging {
  Id = u8
  Item = u8
  spec fn is_for(self, _key: u8) -> Bool { true }
  spec fn has(self, key: u8, item: u8) -> Bool { key == item }

  fn merge(edit self, other: Total) { @sum += other.sum }
}

// Each key is its own merit.
fn sums_after(keys: [u8], room: Size) -> (List<(u8, Total)>, Bool) {
  var beam = Beam<Total>.new(room)
  for key in keys {
    beam.add_all([[Candidate { key, value: Total { sum: 1 }, merit: F64(key) }]])
  }

  beam.finish()
}

test "it keeps the keys with the most merit, merged, and says if there were others" (
  keys: List<u8>,
  room: u8,
) {
  different = Set.of(keys).keys().sorted()
  best = different.last_items(room % 8)
  (kept, has_dropped) = sums_after(keys, room % 8)
  expect kept.sorted_by(entry => entry.0)
    == best.map(key => (key, Total { sum: keys.count(own => own == key) }))
  expect has_dropped == (best.size < different.size)
}
