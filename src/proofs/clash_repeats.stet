// Why the poses have every state that can be reached, with no figure that it hasn't used.
part of clash

spec fn Poses.covers(self, pose: Pose, used: UsedFigures) -> Bool {
  @used.get(pose) is some(kept) and is_among(kept, used)
}

spec fn Poses.keeps(self, earlier: Poses) -> Bool {
  every pose: Pose {
    every used: UsedFigures {
      if earlier.covers(pose, used) { @covers(pose, used) }
    }
  }
}

spec fn Poses.has(self, state: State, any_meeting: WishSet) -> Bool {
  @covers(pose_of(state, any_meeting), state.used)
}

spec fn Poses.extends(self, earlier: Poses, any_meeting: WishSet) -> Bool {
  every state: State {
    if earlier.has(state, any_meeting) { @has(state, any_meeting) }
  }
}

spec fn Poses.has_step(self, pose: Pose, used: UsedFigures, call: Call) -> Bool {
  has_figure(used, call.shuffle.figure)
    or not call.shuffle.takes_pose(pose.position())
    or @covers(pose.after(call), with_figure(used, call.shuffle.figure))
}

spec fn Poses.has_all_at(self, stop: Int, agenda: Agenda, any_meeting: WishSet) -> Bool {
  every state: State {
    if agenda.reaches(stop, state) { @has(state, any_meeting) }
  }
}

spec fn are_all_reached(by_stop: [Poses], agenda: Agenda, any_meeting: WishSet) -> Bool {
  every stop, poses in by_stop { poses.has_all_at(stop, agenda, any_meeting) }
}

proof fn steps_keep_to_poses(
  agenda: Agenda,
  call: Call,
  before: State,
  after: State,
  any_meeting: WishSet,
) {
  require call.shuffle.is_well_formed(), are_within(agenda.meetings, any_meeting)
  require agenda.leads(call, before, after)
  claim call.shuffle.takes_pose(pose_of(before, any_meeting).position())
  claim pose_of(before, any_meeting).after(call) == pose_of(after, any_meeting)

  meetings_are_within(agenda.meetings, call.pairs, before.position.lanes, any_meeting)
}

proof fn follows_each_state(
  agenda: Agenda,
  call: Call,
  earlier: Poses,
  was: Poses,
  poses: Poses,
  any_meeting: WishSet,
) {
  require call.shuffle.is_well_formed(), are_within(agenda.meetings, any_meeting)
  require poses.keeps(was), every pose, used in earlier.used { poses.has_step(pose, used, call) }
  claim poses.extends(was, any_meeting)
  claim every before: State {
    every after: State {
      if earlier.has(before, any_meeting) and agenda.leads(call, before, after) {
        poses.has(after, any_meeting)
      }
    }
  } by {
    follows_one_state(agenda, call, earlier, poses, before, after, any_meeting)
  }
}

proof fn follows_one_state(
  agenda: Agenda,
  call: Call,
  earlier: Poses,
  poses: Poses,
  before: State,
  after: State,
  any_meeting: WishSet,
) {
  require call.shuffle.is_well_formed(), are_within(agenda.meetings, any_meeting)
  require every pose, used in earlier.used { poses.has_step(pose, used, call) }
  require earlier.has(before, any_meeting), agenda.leads(call, before, after)
  claim poses.has(after, any_meeting)

  steps_keep_to_poses(agenda, call, before, after, any_meeting)
  if earlier.used.get(pose_of(before, any_meeting)) is some(used) {
    stays_among(used, before.used, call.shuffle.figure)
  }
}

proof fn dances_end_in_a_finish(agenda: Agenda, poses: Poses, any_meeting: WishSet) {
  require agenda.stops.size >= 1, poses.has_all_at(agenda.stops.size - 1, agenda, any_meeting)
  claim if agenda.has_dance() {
    any pose, _ in poses.used { pose.is_finish(agenda.finish) }
  }

  prove every end: State {
    if end.owed == 0 and agenda.finish.has(end.position) {
      pose_of(end, any_meeting).is_finish(agenda.finish)
    }
  }
}
