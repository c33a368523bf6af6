// Works out where in the music one figure can end and the next begin. Each such beat is a stop, and
// the search only ever goes from one stop to another, so whatever it finds fills the phrases.
import ./book { Beats }

// A figure of `beats` leads to or from this other stop, within one phrase.
pub data Link { stop: Size, beats: Beats }

pub data Stop { beat: Int, earlier: List<Link> = [], later: List<Link> = [] }

// No figures add up to this phrase. They're counted from 1.
pub data UnfillablePhrase { number: Int, beats: Beats }

// Returns the stops in order, from the opening to the finish. `lengths` has each length of figure
// once.
pub fn stops(phrases: [Beats], lengths: [Beats]) -> List<Stop> {
  can_fill = fillable(phrases.max() else 0, lengths)
  var found: List<Stop> = [Stop { beat: 0 }]
  for index, phrase in phrases {
    if not can_fill[phrase] { fail UnfillablePhrase { number: index + 1, beats: phrase } }

    start = found[found.size - 1].beat
    var stop_at = List<Size?>.filled(phrase + 1, none)
    stop_at[0] = found.size - 1
    for offset in 1..=phrase {
      if not can_fill[offset] or not can_fill[phrase - offset] { continue }
      here = found.size
      stop_at[offset] = here
      found.push(Stop { beat: start + offset })
      for beats in lengths {
        if beats <= offset and stop_at[offset - beats] is some(stop) {
          found[here].earlier.push(Link { stop, beats })
          found[stop].later.push(Link { stop: here, beats })
        }
      }
    }
  }

  found
}

// Item n says whether some figures add up to n beats.
fn fillable(longest: Size, lengths: [Beats]) -> List<Bool> {
  var can_fill: List<Bool> = [true]
  for total in 1..=longest {
    can_fill.push(lengths.any(beats => beats <= total and can_fill[total - beats]))
  }

  can_fill
}
