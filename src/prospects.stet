// The backward half of a hunt. At each late stop it keeps prospects, which between them have every
// state from which the finish can be reached with no wish owed. They know nothing of repeats, and
// are merged as goals are, so they let in some states that lead nowhere.
import parallel
import ./agenda { Agenda, WishSet }
import ./beam { Beam, Candidate, Merging }
import ./goals { Goal }
import ./odds { Odds }
import ./position { Lineup, Position, ShapeId, lineup_of }
import ./table { mix }

// A lookup tries at most this many prospects.
const max_per_lineup = 64

// The rest of a dance may lead from the goal to the finish, and grant these wishes on its way.
pub data Prospect { goal: Goal, grants: WishSet, ways: u64 }

pub Prospect is Merging {
  fn merge(edit self, other: Prospect) {
    @goal.merge(other.goal)
    @grants |= other.grants
    @ways = @ways.saturating_add(other.ways)
  }
}

type ProspectKey = (Lineup, ShapeId, WishSet)

pub fn at_finish(agenda: Agenda) -> List<Prospect> {
  [Prospect { goal: agenda.finish, grants: 0, ways: 1 }]
}

// Takes the prospects of some stops, from the finish back. Returns those of the stop before them,
// and whether any were dropped for lack of room.
pub fn before(
  agenda: Agenda,
  later: [List<Prospect>],
  odds: Odds,
  room: Size,
  seed: u64,
) -> (List<Prospect>, Bool) {
  last = agenda.stops.size - 1
  stop = last - later.size
  var found = Beam<ProspectKey, Prospect>.new(room)
  for link in agenda.stops[stop].later {
    calls = agenda.calls_from(stop, link.beats)
    for batch in later[last - link.stop].chunks(beam.batch_size(calls.size)) {
      by_prospect =
        parallel.map(batch, own => predecessors(agenda, own, calls, odds, found.bar, seed))
      for candidates in take by_prospect { found.add_all(candidates) }
    }
  }

  (kept, has_dropped) = found.finish()
  (kept.map(entry => entry.1), has_dropped)
}

simd fn predecessors(
  agenda: Agenda,
  after: Prospect,
  calls: [Size],
  odds: Odds,
  bar: F64?,
  seed: u64,
) -> List<Candidate<ProspectKey, Prospect>> {
  var found = List<Candidate<ProspectKey, Prospect>>()
  luck = mix(after.goal.key_hash(), seed ^ after.grants)
  for index in calls {
    call = agenda.calls[index]
    goal = call.shuffle.before(after.goal) else continue
    grants = after.grants | agenda.granted_by(call, goal.lanes)
    merit = beam.merit_of(after.ways, odds.guess(goal.lanes, ~grants), mix(luck, u64(index)))
    if bar is some(least) and merit <= least { continue }
    found.push(Candidate {
      key: (lineup_of(goal.lanes), goal.shape, grants),
      value: Prospect { goal, grants, ways: after.ways },
      merit,
    })
  }

  found
}

// One stop's prospects, for looking up. A lineup that has more than `room` has the rest merged.
pub type Outlook { by_lineup: Map<(Lineup, ShapeId), List<Prospect>>, room: Size }

pub fn Outlook.new(room: Size) -> Outlook {
  Outlook { by_lineup: Map(), room: room.clamp(1, max_per_lineup) }
}

pub fn Outlook.of(prospects: [Prospect]) -> Outlook {
  var outlook = Outlook.new(max_per_lineup)
  for own in prospects { outlook.add(own) }
  outlook
}

pub fn Outlook.add(edit self, own: Prospect) {
  edit alike = @by_lineup.get_or_insert((lineup_of(own.goal.lanes), own.goal.shape), [])
  match alike.find_where(other => other.grants == own.grants) {
    some(index) => alike[index].merge(own)
    none if alike.size >= @room => alike[alike.size - 1].merge(own)
    none => alike.push(own)
  }
}

pub fn Outlook.prospects(self) -> List<Prospect> { @by_lineup.values().flatten() }

pub inline fn Outlook.admits(self, position: Position, owed: WishSet) -> Bool {
  alike = @by_lineup.get((lineup_of(position.lanes), position.shape)) else return false
  alike.any(own => owed & ~own.grants == 0 and own.goal.admits(position))
}
