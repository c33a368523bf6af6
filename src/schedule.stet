// Works out where in the music one figure can end and the next begin. Each such beat is a stop, and
// the search only ever goes from one stop to another, so whatever it finds fills the phrases.
import ./book { Beats }

// A figure of `beats` leads to or from this other stop, within one phrase.
pub data Link { stop: Size, beats: Beats }

pub data Stop { beat: Int, earlier: List<Link> = [], later: List<Link> = [] }

// No figures add up to this phrase. They're counted from 1.
pub data UnfillablePhrase { number: Int, beats: Beats }

// Some figures of these lengths, each used any number of times, add up to the total.
pub spec fn add_up_to(lengths: [Beats], total: Int) -> Bool {
  decreases total

  total == 0 or any beats in lengths { beats <= total and add_up_to(lengths, total - beats) }
}

// Both stops have a link to the other, for figures of this length.
pub spec fn are_linked(stops: [Stop], from: Int, to: Int, beats: Int) -> Bool {
  0 <= from < to < stops.size
    and (any link in stops[from].later { link.stop == to and link.beats == beats })
    and any link in stops[to].earlier { link.stop == from and link.beats == beats }
}

// A figure of this length can begin on this beat.
pub spec fn has_slot(stops: [Stop], beat: Int, beats: Int) -> Bool {
  any from in 0..stops.size {
    any to in 0..stops.size {
      stops[from].beat == beat
        and stops[to].beat == beat + beats
        and are_linked(stops, from, to, beats)
    }
  }
}

// Wherever other figures could fill the phrase around a figure, there's a slot for it.
pub spec fn has_every_slot(stops: [Stop], start: Int, phrase: Beats, lengths: [Beats]) -> Bool {
  every offset in 0..phrase {
    every beats in lengths {
      if add_up_to(lengths, offset) and add_up_to(lengths, phrase - offset - beats) {
        has_slot(stops, start + offset, beats)
      }
    }
  }
}

// The stops are in order, from the first beat to this one.
pub spec fn run_up_to(stops: [Stop], end: Int) -> Bool {
  stops.size > 0
    and stops[0].beat == 0
    and stops[stops.size - 1].beat == end
    and every j in 0..stops.size {
      every i in 0..j { stops[i].beat < stops[j].beat }
    }
}

// Returns the stops in order, from the opening to the finish. `lengths` has each length of figure
// once.
pub fn stops(phrases: [Beats], lengths: [Beats]) -> List<Stop> {
  claim fails == any phrase in phrases { not add_up_to(lengths, phrase) }
  claim if fails UnfillablePhrase { number, beats } {
    1 <= number <= phrases.size and phrases[number - 1] == beats and not add_up_to(lengths, beats)
  }

  claim if succeeds { run_up_to(result, phrases.sum()) }
  claim if succeeds {
    every p, phrase in phrases { has_every_slot(result, phrases[..p].sum(), phrase, lengths) }
  }

  can_fill = fillable(phrases.max() else 0, lengths)
  var found: List<Stop> = [Stop { beat: 0 }]
  for index, phrase in phrases {
    if not can_fill[phrase] { fail UnfillablePhrase { number: index + 1, beats: phrase } }
    start = found[found.size - 1].beat
    add_phrase(edit found, start, phrase, lengths, can_fill)
  }

  found
}

fn add_phrase(
  edit found: List<Stop>,
  start: Int,
  phrase: Beats,
  lengths: [Beats],
  can_fill: [Bool],
) {
  proved require run_up_to(found, start) and add_up_to(lengths, phrase)
  proved require every total, answer in can_fill { answer == add_up_to(lengths, total) }
  claim run_up_to(found, start + phrase) and has_every_slot(found, start, phrase, lengths)
  claim keeps_slots(old found, found)

  var stop_at = List<Size?>.filled(phrase + 1, none)
  stop_at[0] = found.size - 1
  for offset in 1..phrase + 1 {
    invariant stop_at.size == phrase + 1 and keeps_slots(old found, found)
    invariant found.size > 0
      and run_up_to(found, found[found.size - 1].beat)
      and found[found.size - 1].beat < start + offset
    invariant every at in 0..offset {
      if add_up_to(lengths, at) and add_up_to(lengths, phrase - at) { stop_at[at] is not none }
    }

    invariant every at in 0..phrase + 1 {
      if stop_at[at] is some(stop) {
        at < offset and stop < found.size and found[stop].beat == start + at
      }
    }

    invariant every at in 0..phrase {
      every beats in lengths {
        if at + beats < offset
            and add_up_to(lengths, at)
            and add_up_to(lengths, phrase - at - beats) {
          has_slot(found, start + at, beats)
        }
      }
    }

    if not can_fill[offset] or not can_fill[phrase - offset] { continue }
    here = found.size
    stop_at[offset] = here
    found.push(Stop { beat: start + offset })
    spec pushed = found
    for done, beats in lengths {
      invariant found.size == pushed.size and keeps_slots(pushed, found)
      invariant every own in lengths[..done] {
        if own <= offset and stop_at[offset - own] is not none {
          has_slot(found, start + offset - own, own)
        }
      }

      if beats <= offset and stop_at[offset - beats] is some(stop) {
        link(edit found, stop, here, beats)
      }
    }
  }
}

fn link(edit stops: List<Stop>, from: Size, to: Size, beats: Beats) {
  proved require from < to < stops.size
  claim stops.size == (old stops).size
    and every i in 0..stops.size { stops[i].beat == (old stops)[i].beat }
  claim are_linked(stops, from, to, beats) and keeps_slots(old stops, stops)

  stops[to].earlier.push(Link { stop: from, beats })
  stops[from].later.push(Link { stop: to, beats })
}

spec fn keeps_slots(before: [Stop], after: [Stop]) -> Bool {
  every beat: Int {
    every beats: Beats {
      if has_slot(before, beat, beats) { has_slot(after, beat, beats) }
    }
  }
}

// Item n says whether some figures add up to n beats.
fn fillable(longest: Size, lengths: [Beats]) -> List<Bool> {
  claim every total, answer in result { answer == add_up_to(lengths, total) }

  var can_fill: List<Bool> = [true]
  for total in 1..longest + 1 {
    can_fill.push(lengths.any(beats => beats <= total and can_fill[total - beats]))
  }

  can_fill
}
