// Why the sketches have every state that can be reached, with no figure that it hasn't used.
part of clash

spec fn Sketches.covers(self, sketch: Sketch, used: UsedFigures) -> Bool {
  @used.get(sketch) is some(kept) and is_among(kept, used)
}

spec fn Sketches.keeps(self, earlier: Sketches) -> Bool {
  every sketch: Sketch {
    every used: UsedFigures {
      if earlier.covers(sketch, used) { @covers(sketch, used) }
    }
  }
}

spec fn Sketches.has(self, state: State, any_meeting: WishSet) -> Bool {
  @covers(sketch_of(state, any_meeting), state.used)
}

spec fn Sketches.extends(self, earlier: Sketches, any_meeting: WishSet) -> Bool {
  every state: State {
    if earlier.has(state, any_meeting) { @has(state, any_meeting) }
  }
}

spec fn Sketches.has_step(self, sketch: Sketch, used: UsedFigures, call: Call) -> Bool {
  has_figure(used, call.shuffle.figure)
    or not call.shuffle.takes_pose(sketch.position())
    or @covers(sketch.after(call), with_figure(used, call.shuffle.figure))
}

spec fn Sketches.has_all_at(self, stop: Int, agenda: Agenda, any_meeting: WishSet) -> Bool {
  every state: State {
    if agenda.reaches(stop, state) { @has(state, any_meeting) }
  }
}

spec fn are_all_reached(by_stop: [Sketches], agenda: Agenda, any_meeting: WishSet) -> Bool {
  every stop, sketches in by_stop { sketches.has_all_at(stop, agenda, any_meeting) }
}

proof fn steps_keep_to_sketches(
  agenda: Agenda,
  call: Call,
  before: State,
  after: State,
  any_meeting: WishSet,
) {
  require call.shuffle.is_well_formed(), are_within(agenda.meetings, any_meeting)
  require agenda.leads(call, before, after)
  claim call.shuffle.takes_pose(sketch_of(before, any_meeting).position())
  claim sketch_of(before, any_meeting).after(call) == sketch_of(after, any_meeting)

  meetings_are_within(agenda.meetings, call.pairs, before.position.lanes, any_meeting)
}

proof fn follows_each_state(
  agenda: Agenda,
  call: Call,
  earlier: Sketches,
  was: Sketches,
  sketches: Sketches,
  any_meeting: WishSet,
) {
  require call.shuffle.is_well_formed(), are_within(agenda.meetings, any_meeting)
  require sketches.keeps(was),
    every sketch, used in earlier.used { sketches.has_step(sketch, used, call) }
  claim sketches.extends(was, any_meeting)
  claim every before: State {
    every after: State {
      if earlier.has(before, any_meeting) and agenda.leads(call, before, after) {
        sketches.has(after, any_meeting)
      }
    }
  } by {
    follows_one_state(agenda, call, earlier, sketches, before, after, any_meeting)
  }
}

proof fn follows_one_state(
  agenda: Agenda,
  call: Call,
  earlier: Sketches,
  sketches: Sketches,
  before: State,
  after: State,
  any_meeting: WishSet,
) {
  require call.shuffle.is_well_formed(), are_within(agenda.meetings, any_meeting)
  require every sketch, used in earlier.used { sketches.has_step(sketch, used, call) }
  require earlier.has(before, any_meeting), agenda.leads(call, before, after)
  claim sketches.has(after, any_meeting)

  steps_keep_to_sketches(agenda, call, before, after, any_meeting)
  if earlier.used.get(sketch_of(before, any_meeting)) is some(used) {
    stays_among(used, before.used, call.shuffle.figure)
  }
}

proof fn dances_end_in_a_finish(agenda: Agenda, sketches: Sketches, any_meeting: WishSet) {
  require agenda.stops.size >= 1, sketches.has_all_at(agenda.stops.size - 1, agenda, any_meeting)
  claim if agenda.has_dance() {
    any sketch, _ in sketches.used { sketch.is_finish(agenda.finish) }
  }

  prove every end: State {
    if end.owed == 0 and agenda.finish.has(end.position) {
      sketch_of(end, any_meeting).is_finish(agenda.finish)
    }
  }
}
