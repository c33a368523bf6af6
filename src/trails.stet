// Walks drawn dances back from the finish together. Neither search keeps how it reached a place, as
// that would take most of its memory. So each has its own way to draw the steps into a stop, and
// this keeps track of which dances take them.
import ./raffle { Raffle, Winner }

// Some of the dances being drawn, which have the same figures from this place on. There are never
// more of them than ways to reach it. They're next to each other in the list, from `first`.
pub type Trail<P> { pub readonly place: P, pub readonly count: Size, first: Size }

// A figure, and the stop and the place that it's danced from.
pub data Origin<P> { figure: Size, stop: Size, place: P }

// Returns `count` dances, which the endings at the last stop share. Each is a list of positions in
// the book's figures. `draw_steps` takes a stop and its trails, and raffles each one's steps.
pub fn walk_back<P: Plain, S: Plain>(
  count: Size,
  last: Size,
  endings: [Winner<P>],
  draw_steps: fn(Size, [Trail<P>]) -> List<Raffle<S>>,
  origin_of: fn(S) -> Origin<P>,
) -> List<List<Size>> {
  claim result.size == count

  var drawn = List.filled(count, List<Size>())
  var by_stop = List.filled(last + 1, List<Trail<P>>())

  var first: Size = 0
  for ending in endings {
    by_stop[last].push(Trail { place: ending.choice, count: ending.share, first })
    first += ending.share
  }

  for stop in reverse 1..last + 1 {
    here = replace(edit by_stop[stop], [])
    if here.is_empty() { continue }

    for i, steps in draw_steps(stop, here) {
      first = here[i].first
      for winner in steps.result() {
        origin = origin_of(winner.choice)
        for edit dance in drawn[first..first + winner.share] { dance.push(origin.figure) }
        by_stop[origin.stop].push(Trail { place: origin.place, count: winner.share, first })
        first += winner.share
      }
    }
  }

  for edit dance in drawn { dance.reverse() }
  drawn
}
