// The backward half of a hunt. At each late stop it keeps prospects, which between them have every
// state from which the finish can be reached with no wish owed. Repeats don't rule one out, and
// they are merged as goals are, so they let in some states that lead nowhere.
import parallel
import ./agenda { Agenda, Call, State, WishSet, met_by, same_dancers_meet }
import ./beam { Beam, Candidate, Merging }
import ./goals { Goal }
import ./odds { Odds }
import ./position { Lineup, Position, ShapeId, have_same_dancers, lineup_of }
import ./table { mix }
import ./tally { Tally }

// A lookup tries at most this many prospects.
const max_per_lineup = 64

// The rest of a dance may lead from the goal to the finish, and grant these wishes on its way.
pub data Prospect { goal: Goal, grants: WishSet, tally: Tally }

pub spec fn Prospect.serves(self, state: State) -> Bool {
  @goal.has(state.position) and state.owed & ~@grants == 0
}

pub spec fn any_serves(prospects: [Prospect], state: State) -> Bool {
  any own in prospects { own.serves(state) }
}

spec fn Prospect.place(self) -> (Lineup, ShapeId) { (lineup_of(@goal.lanes), @goal.shape) }

pub Prospect is Merging {
  Id = (Lineup, ShapeId, WishSet)
  Item = State

  spec fn is_for(self, key: (Lineup, ShapeId, WishSet)) -> Bool { @place() == (key.0, key.1) }
  spec fn has(self, _key: (Lineup, ShapeId, WishSet), state: State) -> Bool { @serves(state) }

  fn merge(edit self, other: Prospect) { @absorb(other) }
}

inline fn Prospect.absorb(edit self, other: Prospect) {
  claim if (old self).place() == other.place() {
    @place() == other.place() and every state: State {
      if (old self).serves(state) or other.serves(state) { @serves(state) }
    }
  }

  @goal.merge(other.goal)
  @grants |= other.grants
  @tally.merge(other.tally)
}

// The prospects have every state from which the dance can be completed at this stop.
pub spec fn are_whole(prospects: [Prospect], agenda: Agenda, stop: Int) -> Bool {
  every state: State {
    if agenda.completes(stop, state) { any_serves(prospects, state) }
  }
}

// The last of these is for the earliest stop that has any.
pub spec fn are_all_whole(later: [List<Prospect>], agenda: Agenda) -> Bool {
  every i, own in later { are_whole(own, agenda, agenda.stops.size - 1 - i) }
}

// One of the calls leads from the state to one that's served.
spec fn leads_into(agenda: Agenda, calls: [Size], state: State, served: [Prospect]) -> Bool {
  any after: State {
    agenda.any_leads(calls, state, after) and any_serves(served, after)
  }
}

pub fn at_finish(agenda: Agenda) -> List<Prospect> {
  claim are_whole(result, agenda, agenda.stops.size - 1)

  [Prospect { goal: agenda.finish, grants: 0, tally: Tally.at_finish() }]
}

// Takes the prospects of some stops, from the finish back. Returns those of the stop before them,
// and whether any were dropped for lack of room.
pub fn before(
  agenda: Agenda,
  later: [List<Prospect>],
  odds: Odds,
  room: Size,
  seed: u64,
) -> (List<Prospect>, Bool) {
  proved require agenda.is_well_formed() and 1 <= later.size < agenda.stops.size
  claim if are_all_whole(later, agenda) and not result.1 {
    are_whole(result.0, agenda, agenda.stops.size - 1 - later.size)
  }

  last = agenda.stops.size - 1
  stop = last - later.size
  var found = Beam<Prospect>.new(room)
  for done, link in agenda.stops[stop].later {
    invariant every own in agenda.stops[stop].later[..done] {
      every state: State {
        every after: State {
          if are_all_whole(later, agenda)
              and stop < own.stop <= last
              and agenda.leads_from(stop, own.beats, state, after)
              and agenda.completes(own.stop, after) {
            found.covers(state)
          }
        }
      }
    }

    calls = agenda.calls_from(stop, link.beats)
    add_predecessors(agenda, later[last - link.stop], calls, odds, seed, edit found)
  }

  (kept, has_dropped) = found.finish()
  (kept.map(entry => entry.1), has_dropped)
}

fn add_predecessors(
  agenda: Agenda,
  later: [Prospect],
  calls: [Size],
  odds: Odds,
  seed: u64,
  edit found: Beam<Prospect>,
) {
  proved require agenda.is_well_formed()
  claim found.extends(old found) and every state: State {
    if leads_into(agenda, calls, state, later) { found.covers(state) }
  }

  size = beam.batch_size(calls.size)
  for start in 0..later.size by size {
    invariant found.extends(old found) and every i, own in later {
      every state: State {
        if i < start and leads_into(agenda, calls, state, [own]) { found.covers(state) }
      }
    }

    batch = later[start..].first_items(size)
    bar = found.bar
    found.add_all(parallel.map(batch, own => predecessors(agenda, own, calls, odds, bar, seed)))
  }
}

simd fn predecessors(
  agenda: Agenda,
  after: Prospect,
  calls: [Size],
  odds: Odds,
  bar: F64?,
  seed: u64,
) -> List<Candidate<Prospect>> {
  proved require agenda.is_well_formed()
  claim beam.are_sound(result) and every state: State {
    if bar is none and leads_into(agenda, calls, state, [after]) { beam.any_has(result, state) }
  }

  var found = List<Candidate<Prospect>>()
  luck = mix(after.goal.key_hash(), seed ^ after.grants)
  for done, index in calls {
    invariant beam.are_sound(found) and every state: State {
      if bar is none and leads_into(agenda, calls[..done], state, [after]) {
        beam.any_has(found, state)
      }
    }

    call = agenda.calls[index]
    var earlier = after.before(agenda, call) else continue
    earlier.tally = after.tally.before(call, odds.keys)
    Prospect { goal, grants, tally } = earlier
    chance = odds.guess(goal.lanes, ~grants, tally.danced)
    merit = beam.merit_of(tally.fresh_ways, chance, mix(luck, u64(index)))
    if bar is some(least) and merit <= least { continue }
    found.push(Candidate {
      key: (lineup_of(goal.lanes), goal.shape, grants),
      value: earlier,
      merit,
    })
  }

  found
}

// This is all that going back needs of a step. It leaves out repeats, and more may be owed after
// it.
pub spec fn may_lead(agenda: Agenda, call: Call, before: State, after: State) -> Bool {
  granted = call.grants | met_by(agenda.meetings, call.pairs, before.position.lanes)
  call.shuffle.leads(before.position, after.position) and before.owed & ~(granted | after.owed) == 0
}

// Returns the prospect from which the figure leads into this one, if there is one.
pub inline fn Prospect.before(self, agenda: Agenda, call: Call) -> Prospect? {
  claim every state: State {
    every after: State {
      if call.shuffle.is_well_formed() and may_lead(agenda, call, state, after) and @serves(after) {
        result is some(earlier) and earlier.serves(state)
      }
    }
  }

  goal = try call.shuffle.before(@goal)
  prove every state: State {
    if goal.has(state.position) {
      met_by(agenda.meetings, call.pairs, goal.lanes)
        == met_by(agenda.meetings, call.pairs, state.position.lanes)
    }
  } by {
    same_dancers_meet(agenda.meetings, call.pairs, goal.lanes, state.position.lanes)
  }

  Prospect { ..self, goal, grants: @grants | agenda.granted_by(call, goal.lanes) }
}

// One stop's prospects, for looking up. A lineup that has more than `room` has the rest merged.
pub type Outlook { by_lineup: Map<(Lineup, ShapeId), List<Prospect>>, room: Size }
  claim every place, alike in @by_lineup {
    every own in alike { own.place() == place }
  }

pub spec fn Outlook.serves(self, state: State) -> Bool {
  @by_lineup.get((lineup_of(state.position.lanes), state.position.shape)) is some(alike)
    and any_serves(alike, state)
}

pub fn Outlook.new(room: Size) -> Outlook {
  Outlook { by_lineup: Map(), room: room.clamp(1, max_per_lineup) }
}

pub fn Outlook.of(prospects: [Prospect]) -> Outlook {
  claim every state: State {
    if any_serves(prospects, state) { result.serves(state) }
  }

  var outlook = Outlook.new(max_per_lineup)
  for own in prospects { outlook.add(own) }
  outlook
}

pub fn Outlook.add(edit self, own: Prospect) {
  claim every state: State {
    if (old self).serves(state) or own.serves(state) { @serves(state) }
  }

  edit alike = @by_lineup.get_or_insert((lineup_of(own.goal.lanes), own.goal.shape), [])
  match alike.find_where(other => other.grants == own.grants) {
    some(index) => alike[index].absorb(own)
    none if alike.size >= @room => alike[alike.size - 1].absorb(own)
    none => alike.push(own)
  }
}

pub fn Outlook.prospects(self) -> List<Prospect> {
  claim every state: State {
    if @serves(state) { any_serves(result, state) }
  }

  @by_lineup.values().flatten()
}

pub inline fn Outlook.admits(self, position: Position, owed: WishSet) -> Bool {
  claim every state: State {
    if state.position == position and state.owed == owed and @serves(state) { result }
  }

  alike = @by_lineup.get((lineup_of(position.lanes), position.shape)) else return false
  alike.any(own => owed & ~own.grants == 0 and own.goal.admits(position))
}
