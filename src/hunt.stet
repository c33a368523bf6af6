// Counts the dances that grant the wishes. Like the search without wishes, it has a layer for each
// stop in the music, with the number of ways to reach each state there.
//
// It too works from both ends until they meet, and from there on keeps only the states that are in
// their stop's prospects.
//
// The dances that are wished for may be very rare. So if room runs out it doesn't keep just any
// states, but favors those that look likely to lead to one.
part proofs/hunt

import parallel
import ./agenda { Agenda, State }
import ./beam { Beam, Candidate, Merging }
import ./odds { Forecast }
import ./prospects { Outlook, Prospect, are_all_whole }
import ./schedule { Link }
import ./table { mix }

// A state or a prospect takes the room of this many of the positions that a search without wishes
// keeps, and of one more for every few figures, each of which takes memory and time.
const positions_per_state = 4
const figures_per_position = 8

pub data Ways { count: u64 }

pub Ways is Merging {
  Id = State
  Item = State
  spec fn is_for(self, _key: State) -> Bool { @count > 0 }
  spec fn has(self, key: State, state: State) -> Bool { key == state }

  fn merge(edit self, other: Ways) { @count = @count.saturating_add(other.count) }
}

pub type Hunt {
  pub readonly agenda: Agenda,

  // The last has only the states at the finish that owe no wish.
  pub readonly layers: List<List<(State, Ways)>>,
  pub readonly is_cut_short: Bool,  // If so, there may be more dances than were counted.
  room: Int,                        // how many more states and prospects it may keep
  seed: u64,
  ahead: Forecast,
  behind: Forecast,
}
  claim every layer in @layers { are_counted(layer) }

// Returns how many states and prospects take the room of this many positions.
pub fn room_for(agenda: Agenda, positions: u32) -> Size {
  Int(positions) / (positions_per_state + agenda.figure_count / figures_per_position)
}

// Takes how many states and prospects it may keep.
pub fn Hunt.run(take agenda: Agenda, room: Size, seed: Int) -> Hunt {
  proved require agenda.is_well_formed()
  claim if agenda.has_dance() { result.is_cut_short or result.has_ending() }

  spec given = agenda
  var hunt = Hunt {
    layers: [[(agenda.opening, Ways { count: 1 })]],
    ahead: Forecast.toward(:finish, agenda, room),
    behind: Forecast.toward(:opening, agenda, room),
    agenda,
    is_cut_short: false,
    room,
    seed: u64.wrap(seed),
  }

  // The layers that are kept within prospects need some room saved for them.
  saved = room / 4
  hunt.room -= saved

  // The last of these is for the earliest stop that has any.
  var later: List<List<Prospect>> = [prospects.at_finish(hunt.agenda)]
  for gap in reverse 1..hunt.agenda.stops.size - 1 {
    invariant hunt.layers.size + later.size + gap == given.stops.size + 1
    invariant hunt.is_cut_short or (hunt.has_all_layers() and are_all_whole(later, given))

    if hunt.work_forward() <= hunt.work_backward(later) {
      hunt.advance(none, hunt.share_of_room(gap))
    } else {
      later.push(hunt.retreat(later, hunt.share_of_room(gap)))
    }
  }

  hunt.room += saved
  while later.pop() is some(next) {
    invariant hunt.layers.size + later.size == given.stops.size
    invariant hunt.is_cut_short or (hunt.has_all_layers() and are_all_whole(later, given))

    hunt.advance(Outlook.of(next), hunt.share_of_room(later.size + 1))
    hunt.room += next.size
  }

  hunt
}

// Some dance was counted.
pub spec fn Hunt.has_ending(self) -> Bool {
  @layers.last() is some(layer) and any (_, ways) in layer { ways.count > 0 }
}

pub fn Hunt.endings(self) -> [(State, Ways)] { @layers[@layers.size - 1] }

pub fn Hunt.dance_count(self) -> u64 {
  claim if @has_ending() { result > 0 }

  var total: u64 = 0
  for (_, ways) in @endings() { total = total.saturating_add(ways.count) }
  total
}

// What a small layer doesn't use is left for the larger ones after it. Every layer gets some room.
fn Hunt.share_of_room(self, layers_left: Size) -> Size { max(@room / layers_left, 1) }

// Returns how many pairs of a state and a figure the next layer would come from.
fn Hunt.work_forward(self) -> Int {
  @agenda.stops[@layers.size].earlier.sum(link => {
    @layers[link.stop].size * @agenda.calls_from(link.stop, link.beats).size
  })
}

fn Hunt.work_backward(self, later: [List<Prospect>]) -> Int {
  last = @agenda.stops.size - 1
  stop = last - later.size
  @agenda.stops[stop].later.sum(link => {
    later[last - link.stop].size * @agenda.calls_from(stop, link.beats).size
  })
}

// Returns the prospects for one stop further from the finish.
fn Hunt.retreat(edit self, later: [List<Prospect>], room: Size) -> List<Prospect> {
  proved require @agenda.is_well_formed() and 1 <= later.size < @agenda.stops.size
  claim @goes_on_from(old self) and identical(@layers, old @layers)
  claim if not @is_cut_short and are_all_whole(later, @agenda) {
    prospects.are_whole(result, @agenda, @agenda.stops.size - 1 - later.size)
  }

  odds = @behind.at(@agenda.stops.size - 1 - later.size)
  (earlier, has_dropped) = prospects.before(@agenda, later, odds, room, @seed)
  @room -= earlier.size
  @is_cut_short |= has_dropped
  earlier
}

// Adds the next stop's layer. With an outlook, its states have to be in that.
fn Hunt.advance(edit self, outlook: Outlook?, room: Size) {
  spec here = (old @layers).size
  proved require 1 <= here < @agenda.stops.size
  claim @goes_on_from(old self) and @layers.size == here + 1
  claim if not @is_cut_short and (old self).has_all_layers() and is_whole(outlook, @agenda, here) {
    @has_all_layers()
  }

  var found = Beam<Ways>.new(room)
  for link in @agenda.stops[@layers.size].earlier {
    calls = @agenda.calls_from(link.stop, link.beats)
    @add_successors(@layers[link.stop], calls, outlook, edit found)
  }

  proof covers_the_layer(self, outlook, found)
  (layer, has_dropped) = found.finish()
  @room -= layer.size
  @is_cut_short |= has_dropped
  @layers.push(layer)
}

fn Hunt.add_successors(
  self,
  layer: [(State, Ways)],
  calls: [Size],
  outlook: Outlook?,
  edit found: Beam<Ways>,
) {
  proved require are_counted(layer)
  claim found.extends(old found) and every (state, _) in layer {
    every after: State {
      if @agenda.any_leads(calls, state, after) and is_in_outlook(outlook, after) {
        found.covers(after)
      }
    }
  }

  size = beam.batch_size(calls.size)
  for start in 0..layer.size by size {
    invariant found.extends(old found) and every i, entry in layer {
      every after: State {
        if i < start
            and @agenda.any_leads(calls, entry.0, after)
            and is_in_outlook(outlook, after) {
          found.covers(after)
        }
      }
    }

    batch = layer[start..].first_items(size)
    bar = found.bar
    found.add_all(parallel.map(batch, own => @successors(own.0, own.1, calls, outlook, bar)))
  }
}

simd fn Hunt.successors(
  self,
  state: State,
  ways: Ways,
  calls: [Size],
  outlook: Outlook?,
  bar: F64?,
) -> List<Candidate<Ways>> {
  proved require ways.count > 0
  claim beam.are_sound(result) and every after: State {
    if bar is none and @agenda.any_leads(calls, state, after) and is_in_outlook(outlook, after) {
      beam.any_has(result, after)
    }
  }

  var found = List<Candidate<Ways>>()
  luck = state.used.mixed_into(mix(state.position.hash(), @seed ^ state.owed))
  odds = @ahead.at(@agenda.stops.size - 1 - @layers.size)
  danced = odds.keys.danced_in(state)
  for done, index in calls {
    invariant beam.are_sound(found) and every after: State {
      if bar is none
          and @agenda.any_leads(calls[..done], state, after)
          and is_in_outlook(outlook, after) {
        beam.any_has(found, after)
      }
    }

    call = @agenda.calls[index]
    if not state.allows(call) { continue }
    position = call.shuffle.apply(state.position)
    owed = state.owed & ~@agenda.granted_by(call, state.position.lanes)
    if outlook is some(own) and not own.admits(position, owed) { continue }
    then = odds.keys.after(danced, call) else panic("the state allows no repeat")
    chance = odds.guess(position.lanes, owed, then)
    merit = beam.merit_of(ways.count, chance, mix(luck, u64(index)))
    if bar is some(least) and merit <= least { continue }
    key = State { position, owed, used: state.used.after(call.shuffle.figure) }
    found.push(Candidate { key, value: ways, merit })
  }

  found
}
