test "a stop has to be reached from the start of its phrase, and lead to its end" {
  expect stops([16, 12], [8, 6]).map(stop => stop.beat) == [0, 8, 16, 22, 28]
}

test "no link crosses the end of a phrase" {
  found = stops([8, 8], [4, 8])
  expect found.map(stop => stop.beat) == [0, 4, 8, 12, 16]
  expect found[1].later == [Link { stop: 2, beats: 4 }]
  expect found[2].earlier == [Link { stop: 1, beats: 4 }, Link { stop: 0, beats: 8 }]
  expect found[3].earlier == [Link { stop: 2, beats: 4 }]
}

test "a phrase that no figures add up to is named" {
  expect stops([8, 10], [4, 8]) fails UnfillablePhrase { number: 2, beats: 10 }
  expect stops([8], []) fails UnfillablePhrase { number: 1, beats: 8 }
}
