// Finds wishes that can only be granted by dancing some figure twice. It works from the opening,
// with all dancers taken to be alike. For each sketch of a state that the set can be in, it keeps
// the figures that every way there has danced, since none of those can come again.
part of clash

// This is done on one core, so a sketch takes the room of this many states.
const states_per_sketch = 16

const no_waits: Row = [0; lane_count]

// A state without its dancers, its waits, its wishes to meet or the figures that it has used.
data Sketch { facings: Row, shape: ShapeId, owed: WishSet }

// One stop's sketches, each with the figures that can't be avoided on the way to it.
type Sketches { used: Map<Sketch, UsedFigures> = Map() }

// With no repeats, every run of figures that grants the wishes would have one. It gives up if the
// sketches need more than the room of this many states.
fn force_a_repeat(agenda: Agenda, room: Size) -> Bool {
  proved require agenda.is_well_formed()
  claim if result { not agenda.has_dance() }

  if agenda.may_repeat { return false }
  any_meeting = wishes_in(agenda.meetings)
  var first = Sketches {}, left: Int = room / states_per_sketch
  first.add(sketch_of(agenda.opening, any_meeting), agenda.opening.used)
  var by_stop: List<Sketches> = [first]
  for stop in 1..agenda.stops.size {
    invariant by_stop.size == stop and are_all_reached(by_stop, agenda, any_meeting)

    sketches = sketches_after(agenda, by_stop, any_meeting, left) else return false
    left -= sketches.used.size
    by_stop.push(sketches)
  }

  proof dances_end_in_a_finish(agenda, by_stop[by_stop.size - 1], any_meeting)
  not by_stop[by_stop.size - 1].used.any((sketch, _) => sketch.is_finish(agenda.finish))
}

fn sketch_of(state: State, any_meeting: WishSet) -> Sketch {
  Sketch {
    facings: facings_of(state.position.lanes),
    shape: state.position.shape,
    owed: state.owed & ~any_meeting,
  }
}

fn Sketch.position(self) -> Position {
  Position { lanes: @facings, waits: no_waits, shape: @shape }
}

fn Sketch.is_finish(self, finish: Goal) -> Bool {
  @owed == 0 and Goal { ..finish, lanes: facings_of(finish.lanes) }.admits(@position())
}

// Takes the sketches of the first stops. Returns those of the next, or none if there are too many.
fn sketches_after(
  agenda: Agenda,
  by_stop: [Sketches],
  any_meeting: WishSet,
  room: Int,
) -> Sketches? {
  proved require agenda.is_well_formed() and are_within(agenda.meetings, any_meeting)
  proved require 1 <= by_stop.size < agenda.stops.size
  proved require are_all_reached(by_stop, agenda, any_meeting)
  claim if result is some(sketches) { sketches.has_all_at(by_stop.size, agenda, any_meeting) }

  var sketches = Sketches {}
  for done, link in agenda.stops[by_stop.size].earlier {
    invariant every own in agenda.stops[by_stop.size].earlier[..done] {
      every before: State {
        every after: State {
          if own.stop < by_stop.size
              and agenda.reaches(own.stop, before)
              and agenda.leads_from(own.stop, own.beats, before, after) {
            sketches.has(after, any_meeting)
          }
        }
      }
    }

    earlier = by_stop[link.stop]
    calls = agenda.calls_from(link.stop, link.beats)
    spec at_first = sketches
    for i, index in calls {
      invariant sketches.extends(at_first, any_meeting) and every before: State {
        every after: State {
          if earlier.has(before, any_meeting) and agenda.any_leads(calls[..i], before, after) {
            sketches.has(after, any_meeting)
          }
        }
      }

      spec (was, call) = (sketches, agenda.calls[index])
      sketches.follow(earlier, agenda.calls[index])
      proof follows_each_state(agenda, call, earlier, was, sketches, any_meeting)
      if sketches.used.size > room { return none }
    }
  }

  sketches
}

// Adds each sketch that the figure leads to from those.
fn Sketches.follow(edit self, earlier: Sketches, call: Call) {
  claim @keeps(old self) and every sketch, used in earlier.used { @has_step(sketch, used, call) }

  figure = call.shuffle.figure
  for sketch, used in earlier.used {
    invariant @keeps(old self)
      and every own, own_used in earlier.used { _rest.has(own) or @has_step(own, own_used, call) }

    if used.has(figure) or not call.shuffle.suits(sketch.position()) { continue }
    @add(sketch.after(call), used.after(figure))
  }
}

fn Sketch.after(self, call: Call) -> Sketch {
  position = call.shuffle.apply(@position())
  Sketch { facings: position.lanes, shape: position.shape, owed: @owed & ~call.grants }
}

fn Sketches.add(edit self, sketch: Sketch, used: UsedFigures) {
  claim @keeps(old self) and @covers(sketch, used)

  @used.get_or_insert_by(sketch, () => copy used).keep_only(used)
}
