// The figures that may be danced on the way to one end of the dance, as a forecast sees them. They
// only move dancers between lanes, whatever their facings and waits.
import ./agenda { Agenda, Call }
import ./position { Row, dancer_bits, lane_count }
import ./welcome { Welcome }

// Music with up to this many stops, as any 64 beats have, is foreseen in full.
const max_foreseen = 65

// In longer music, only this many stops are. That keeps the set within reach of home, which guesses
// from much further away wouldn't.
pub const horizon = 32

pub type End = opening | finish

// A figure that takes the set toward the end.
pub data Leg {
  call: read Call,
  index: Size,       // its position in the agenda's calls
  welcome: Welcome,  // who may set out from each lane
  lanes: Row,        // where each lane's dancer then is
  left: Size,        // how many stops from the end that is
}

pub data Course {
  end: End,
  start: Row,             // who stands in each lane at the other end
  home_lanes: Row,        // each dancer's lane at this end
  legs: List<List<Leg>>,  // by how many stops from the end they set out
}

pub fn Course.toward(end: End, agenda: Agenda) -> Course {
  foreseen = if agenda.stops.size <= max_foreseen { agenda.stops.size } else { horizon }
  (first, last) = (agenda.opening.position.lanes, agenda.finish.lanes)
  (start, home) = if end is :finish { (first, last) } else { (last, first) }
  legs = List.filled_by(foreseen, left => legs_from(left, end, agenda))
  Course { end, start, home_lanes: lanes_of(home), legs }
}

// Returns each dancer's lane.
pub inline fn lanes_of(lanes: Row) -> Row {
  var found: Row = [0; lane_count]
  for k in 0..lane_count { found[lanes[k] & dancer_bits] = u8(k) }
  found
}

fn legs_from(left: Size, end: End, agenda: Agenda) -> List<Leg> {
  stop = if end is :finish { agenda.stops.size - 1 - left } else { left }
  var legs = List<Leg>()
  for link in if end is :finish { agenda.stops[stop].later } else { agenda.stops[stop].earlier } {
    for index in agenda.calls_from(min(stop, link.stop), link.beats) {
      call = agenda.calls[index]
      lanes = if end is :finish { call.shuffle.target } else { call.shuffle.source }
      legs.push(Leg {
        call,
        index,
        welcome: welcome_for(call, end, agenda),
        lanes,
        left: left - (stop - link.stop).abs(),
      })
    }
  }

  legs
}

// Only a figure that has to be danced is taken to care who stands where. Otherwise a set in proper
// lines would be credited with their figures once for each couple, and so far too often.
pub fn welcome_for(call: Call, end: End, agenda: Agenda) -> Welcome {
  is_placed = agenda.placings.any(placing => placing.figure == call.shuffle.figure)
  if call.grants == 0 and not is_placed { return welcome.anyone }
  match end {
    :finish => welcome.before(call.shuffle, agenda.dancer_count)
    :opening => welcome.after(call.shuffle, agenda.dancer_count)
  }
}
