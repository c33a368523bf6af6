// Why the compact coding loses no position. Only the facings and the ticks of a goal matter here,
// so nothing depends on a tick being the most beats that it could be.
part of compact

spec fn wholes_in(poses: Table<WideNode>) -> [Position] {
  poses.entries.map(entry => entry.position)
}

spec fn is_pose_of(whole: Position, position: Position) -> Bool {
  whole.shape == position.shape
    and whole.waits == position.waits
    and every k in 0..lane_count { whole.lanes[k] == position.lanes[k] & facing_bits }
}

// The wait is this many whole ticks, or fewer.
spec fn is_up_to(wait: Int, ticks: Int, tick: Int) -> Bool { wait < (ticks + 1) * tick }

spec fn is_pose(whole: Position, tick: u8, most_ticks: u8) -> Bool {
  every k in 0..lane_count {
    whole.lanes[k] & dancer_bits == 0 and is_up_to(whole.waits[k], most_ticks, tick)
  }
}

spec fn are_poses(wholes: [Position], tick: u8, most_ticks: u8) -> Bool {
  every whole in wholes { is_pose(whole, tick, most_ticks) }
}

spec fn is_in_ticks(made: Shuffle, tick: u8, most_ticks: u8) -> Bool {
  tick > 0 and made.is_well_formed() and every k in 0..lane_count {
    made.idle[k] == 0 or is_up_to(made.patience[k] + made.beats, most_ticks, tick)
  }
}

spec fn are_in_ticks(groups: [Group], tick: u8, most_ticks: u8) -> Bool {
  every group in groups {
    every move in group.moves { is_in_ticks(move.shuffle, tick, most_ticks) }
  }
}

spec fn Pose.is_for(self, whole: Position, tick: u8) -> Bool {
  tick > 0
    and @shape == whole.shape
    and every k in 0..lane_count { @marks[k] == whole.lanes[k] | (whole.waits[k] / tick) }
}

spec fn Compact.is_well_formed(self) -> Bool {
  @tick > 0
    and @most_ticks <= tick_bits
    and are_poses(@wholes, @tick, @most_ticks)
    and @poses.size == @wholes.size
    and every id, pose in @poses { pose.is_for(@wholes[id], @tick) }
}

// A limit of the most ticks takes any wait, since no move leaves a longer one.
spec fn Compact.is_within(self, limit: u8, lane: u8, wait: u8) -> Bool {
  lane & facing_bits & ~limit == 0
    and (limit & tick_bits >= @most_ticks or is_up_to(wait, limit & tick_bits, @tick))
}

spec fn Compact.are_within(self, limits: Row, position: Position) -> Bool {
  every k in 0..lane_count { @is_within(limits[k], position.lanes[k], position.waits[k]) }
}

// The tables of moves

// The row that begins at `start` has the group's moves that suit this pose.
spec fn has_suited(suited_moves: [MoveSet], start: Int, whole: Position, group: Group) -> Bool {
  suited_moves.get(start + group.id) is some(set) and every bit, move in group.moves {
    if move.shuffle.takes_pose(whole) { has_bit32(set, bit) }
  }
}

// The row that begins at `start` has the pose that the move leads to from this one.
spec fn has_next(
  wholes: [Position],
  next_poses: [PoseId],
  start: Int,
  whole: Position,
  move: Move,
) -> Bool {
  not move.shuffle.takes_pose(whole)
    or (next_poses.get(start + move.id) is some(id)
      and wholes.get(id) is some(next)
      and move.shuffle.gives(whole, next))
}

spec fn has_row(
  wholes: [Position],
  suited_moves: [MoveSet],
  next_poses: [PoseId],
  groups: [Group],
  id: Int,
) -> Bool {
  wholes.get(id) is some(whole) and every group in groups {
    has_suited(suited_moves, id * groups.size, whole, group) and every move in group.moves {
      has_next(wholes, next_poses, id * moves_in(groups), whole, move)
    }
  }
}

spec fn has_rows(
  wholes: [Position],
  suited_moves: [MoveSet],
  next_poses: [PoseId],
  groups: [Group],
  count: Int,
) -> Bool {
  0 <= count <= wholes.size
    and suited_moves.size == count * groups.size
    and next_poses.size == count * moves_in(groups)
    and every id in 0..count { has_row(wholes, suited_moves, next_poses, groups, id) }
}

// Some move leads from this pose to each of those from `start` on.
spec fn follow_from(pose: Position, groups: [Group], wholes: [Position], start: Int) -> Bool {
  every i, whole in wholes {
    i < start or any group in groups {
      any move in group.moves {
        move.shuffle.takes_pose(pose) and move.shuffle.gives(pose, whole)
      }
    }
  }
}

proof fn poses_stay_poses(
  pose: Position,
  groups: [Group],
  earlier: [Position],
  wholes: [Position],
) {
  require earlier.has(pose),
    earlier.is_prefix_of(wholes),
    follow_from(pose, groups, wholes, earlier.size)
  claim every tick: u8 {
    every most: u8 {
      if are_in_ticks(groups, tick, most) and are_poses(earlier, tick, most) {
        are_poses(wholes, tick, most)
      }
    }
  }
}

proof fn one_more_row(
  old_wholes: [Position],
  old_suited: [MoveSet],
  old_next: [PoseId],
  wholes: [Position],
  suited_moves: [MoveSet],
  next_poses: [PoseId],
  groups: [Group],
  id: Int,
) {
  require 0 <= id < old_wholes.size, old_wholes.is_prefix_of(wholes)
  require old_suited.is_prefix_of(suited_moves), suited_moves.size == old_suited.size + groups.size
  require old_next.is_prefix_of(next_poses), next_poses.size == old_next.size + moves_in(groups)
  require every group in groups {
    has_suited(suited_moves, old_suited.size, old_wholes[id], group) and every move in group.moves {
      has_next(wholes, next_poses, old_next.size, old_wholes[id], move)
    }
  }

  claim if has_rows(old_wholes, old_suited, old_next, groups, id) {
    has_rows(wholes, suited_moves, next_poses, groups, id + 1)
  }
}

spec fn shuffles_in(groups: [Group]) -> [Shuffle] {
  groups.flat_map(group => group.moves.map(move => move.shuffle))
}

proof fn shuffles_are_in_order(groups: [Group], shuffles: [Shuffle]) {
  require shuffles == shuffles_in(groups)
  claim shuffles.size == moves_in(groups)
  claim every i, group in groups {
    every bit, move in group.moves { shuffles.get(moves_in(groups[..i]) + bit) == move.shuffle }
  }

  decreases groups.size

  if groups.last() is some(last) {
    earlier = groups[..groups.size - 1]
    shuffles_are_in_order(earlier, shuffles_in(earlier))
  }
}

proof fn laws_hold(coding: Compact) {
  claim is_lawful(coding)

  prove every a: Row {
    every b: Row {
      every own: Position {
        if allows_all(a, b) and coding.are_within(b, own) { coding.are_within(a, own) }
      }
    }
  }
}

proof fn is_made_for(coding: Compact, plan: Plan, rows: Int) {
  spec groups = plan.groups()

  require plan.is_well_formed(), coding.is_well_formed()
  require coding.group_count == groups.size, coding.move_count == moves_in(groups)
  require has_rows(coding.wholes, coding.suited_moves, coding.next_poses, groups, rows)
  require every group in groups {
    every move in group.moves { coding.can_undo(move) }
  }

  require coding.is_at(coding.first, plan.opening)
  require coding.last.lineup() == lineup_of(plan.finish.lanes),
    coding.last.shape == plan.finish.shape
  require every k in 0..lane_count {
    coding.last.limits[k] == (plan.finish.lanes[k] & facing_bits) | coding.most_ticks
  }

  claim is_coding_for(coding, plan)

  laws_hold(coding)
  prove every end: Position {
    if plan.finish.has(end) { coding.has(coding.last, end) }
  } by {
    prove every k in 0..lane_count {
      coding.last.limits[k] & tick_bits == coding.most_ticks
        and end.lanes[k] & facing_bits & ~coding.last.limits[k] == 0
    }
  }
}

// Going forward

proof fn marks_split(coding: Compact, id: Int) {
  require coding.is_well_formed(), 0 <= id < coding.wholes.size

  spec (marks, whole) = (coding.poses[id].marks, coding.wholes[id])
  claim every k in 0..lane_count {
    marks[k] & facing_bits == whole.lanes[k]
      and marks[k] & tick_bits == whole.waits[k] / coding.tick
      and marks[k] & tick_bits <= coding.most_ticks
  }

  prove is_pose(whole, coding.tick, coding.most_ticks)
}

proof fn lanes_match(coding: Compact, node: CompactNode, dancers: Row, lanes: Row) {
  require node.pose < coding.poses.size,
    position.has_only_dancers(dancers),
    lineup_of(dancers) == node.lineup()
  require every k in 0..lane_count {
    lanes[k] == dancers[k] | (coding.poses[node.pose].marks[k] & facing_bits)
  }

  claim every own: Position {
    if coding.is_at(node, own) { lanes == own.lanes }
  } by {
    marks_split(coding, node.pose)
    position.lineups_match(dancers, own.lanes)
    prove every k in 0..lane_count { lanes[k] == own.lanes[k] }
  }
}

proof fn takes_whole(made: Shuffle, whole: Position, own: Position) {
  require is_pose_of(whole, own), made.takes_pose(own)
  claim made.takes_pose(whole)
}

proof fn pose_suits(coding: Compact, node: CompactNode, group: Group) {
  claim every own: Position {
    every move in group.moves {
      if coding.is_at(node, own) and move.shuffle.takes_pose(own) {
        move.shuffle.takes_pose(coding.wholes[node.pose])
      }
    }
  } by {
    takes_whole(move.shuffle, coding.wholes[node.pose], own)
  }
}

proof fn pose_follows(
  coding: Compact,
  node: CompactNode,
  move: Move,
  dancers: Row,
  moved: Row,
  id: PoseId,
) {
  require coding.next_poses.get(node.pose * coding.move_count + move.id) == id
  require every k in 0..lane_count { moved[k] == dancers[move.shuffle.source[k] & 15] }
  claim every step: Step {
    if coding.knows_move(move)
        and step.is_by(move)
        and coding.is_at(node, step.before)
        and are_dancers_of(dancers, step.before) {
      are_dancers_of(moved, step.after)
        and coding.wholes.get(id) is some(whole)
        and is_pose_of(whole, step.after)
    }
  } by {
    takes_whole(move.shuffle, coding.wholes[node.pose], step.before)
    dancers_follow(move.shuffle, step, dancers, moved)
    wholes_follow(move.shuffle, step, coding.wholes[node.pose], coding.wholes[id])
  }
}

proof fn wholes_follow(made: Shuffle, step: Step, whole: Position, next: Position) {
  require made.is_well_formed(),
    made.gives(step.before, step.after),
    made.gives(whole, next),
    is_pose_of(whole, step.before)
  claim is_pose_of(next, step.after)
}

proof fn marks_are_least(coding: Compact, node: CompactNode) {
  claim every own: Position {
    every limits: Row {
      if coding.is_at(node, own) and coding.are_within(limits, own) {
        allows_all(limits, coding.poses[node.pose].marks)
      }
    }
  } by {
    marks_split(coding, node.pose)
    prove every k in 0..lane_count {
      coding.is_within(limits[k], own.lanes[k], own.waits[k])
        and coding.poses[node.pose].marks[k] & tick_bits <= limits[k] & tick_bits
    }

    prove every k in 0..lane_count {
      coding.poses[node.pose].marks[k] & ~limits[k] & facing_bits == 0
    }
  }
}

// Going back

// The row has each facing that one of the gates allows, in the order of the lanes after the move.
spec fn are_allowed(allowed: Row, made: Shuffle, gates: [shuffle.Gate]) -> Bool {
  every k in 0..lane_count {
    allowed[k] & tick_bits == 0 and every gate in gates {
      ~gate.facings[made.source[k] & 15] & facing_bits & ~allowed[k] == 0
    }
  }
}

spec fn Undo.is_for(self, made: Shuffle, tick: u8, most_ticks: u8) -> Bool {
  tick > 0 and any allowed: Row {
    are_allowed(allowed, made, made.gates)
      and every k in 0..lane_count { @is_lane_for(k, allowed[k], made, tick, most_ticks) }
  }
}

spec fn Undo.is_lane_for(
  self,
  k: Int,
  allowed: u8,
  made: Shuffle,
  tick: u8,
  most_ticks: u8,
) -> Bool {
  0 <= k < lane_count
    and tick > 0
    and @facings[k] == (allowed & made.kept[k]) | made.turn[k]
    and @waited[k] == made.added_wait[k] / tick
    and @kept[k] == allowed | (made.idle[k] & tick_bits)
    and @opened[k] == (allowed & ~made.kept[k]) | (~made.idle[k] & most_ticks)
}

spec fn Compact.can_undo(self, move: Move) -> Bool {
  @most_ticks <= tick_bits
    and is_in_ticks(move.shuffle, @tick, @most_ticks)
    and @undos.get(move.id) is some(undo)
    and undo.is_for(move.shuffle, @tick, @most_ticks)
}

// One lane's limit, going back. It has room for the ticks, and takes what stood there before.
spec fn Compact.undoes_lane(self, undo: Undo, k: Int, limit: u8, lane: u8, wait: u8) -> Bool {
  0 <= k < lane_count
    and limit & undo.facings[k] != 0
    and undo.waited[k] <= limit & tick_bits
    and @is_within(((limit -% undo.waited[k]) & undo.kept[k]) | undo.opened[k], lane, wait)
}

proof fn lane_goes_back(
  coding: Compact,
  undo: Undo,
  made: Shuffle,
  k: Int,
  allowed: u8,
  limit: u8,
  lane: u8,
  wait: u8,
) {
  require coding.most_ticks <= tick_bits,
    is_in_ticks(made, coding.tick, coding.most_ticks),
    undo.is_lane_for(k, allowed, made, coding.tick, coding.most_ticks)
  require allowed & tick_bits == 0,
    lane & facing_bits != 0,
    lane & facing_bits & ~allowed == 0,
    wait <= made.patience[k]
  require coding.is_within(
    limit,
    (lane & made.kept[k]) | made.turn[k],
    (wait & made.idle[k]) +% made.added_wait[k],
  )
  claim coding.undoes_lane(undo, k, limit, lane, wait)

  bits_go_back(
    lane,
    limit,
    allowed,
    made.kept[k],
    made.turn[k],
    made.idle[k],
    undo.waited[k],
    coding.most_ticks,
  )
}

proof fn bits_go_back(
  lane: u8,
  limit: u8,
  allowed: u8,
  kept: u8,
  turn: u8,
  idle: u8,
  waited: u8,
  most_ticks: u8,
) {
  spec earlier = ((limit -% waited) & (allowed | (idle & tick_bits)))
    | ((allowed & ~kept) | (~idle & most_ticks))

  require if turn == 0 { kept == 0xff } else { kept == dancer_bits and turn & dancer_bits == 0 }
  require allowed & tick_bits == 0, lane & facing_bits != 0, lane & facing_bits & ~allowed == 0
  require ((lane & kept) | turn) & facing_bits & ~limit == 0
  require idle == 0 or idle == 0xff, waited <= limit & tick_bits, most_ticks <= tick_bits

  claim limit & ((allowed & kept) | turn) != 0 and lane & facing_bits & ~earlier == 0
  claim earlier & tick_bits == if idle == 0 { most_ticks } else { (limit & tick_bits) - waited }
}

proof fn lanes_go_back(coding: Compact, goal: CompactGoal, move: Move, step: Step) {
  spec source = move.shuffle.source

  require coding.can_undo(move), step.is_by(move), coding.has(goal, step.after)

  claim every k in 0..lane_count {
    coding.undoes_lane(
      coding.undos[move.id],
      k,
      goal.limits[k],
      step.before.lanes[source[k] & 15],
      step.before.waits[source[k] & 15],
    )
  }

  (made, undo) = (move.shuffle, coding.undos[move.id])
  prove every allowed: Row {
    every k in 0..lane_count {
      if are_allowed(allowed, made, made.gates)
          and undo.is_lane_for(k, allowed[k], made, coding.tick, coding.most_ticks) {
        coding.undoes_lane(
          undo,
          k,
          goal.limits[k],
          step.before.lanes[source[k] & 15],
          step.before.waits[source[k] & 15],
        )
      }
    }
  } by {
    lane_goes_back(
      coding,
      undo,
      made,
      k,
      allowed[k],
      goal.limits[k],
      step.before.lanes[source[k] & 15],
      step.before.waits[source[k] & 15],
    )
  }
}

proof fn has_no_faults(coding: Compact, goal: CompactGoal, move: Move, faults: Row) {
  require move.id < coding.undos.size

  spec undo = coding.undos[move.id]

  require every k in 0..lane_count {
    faults[k]
      == u8(1).saturating_sub(goal.limits[k] & undo.facings[k])
        | undo.waited[k].saturating_sub(goal.limits[k] & tick_bits)
  }

  claim every step: Step {
    if coding.can_undo(move) and step.is_by(move) and coding.has(goal, step.after) {
      every k in 0..lane_count { faults[k] == 0 }
    }
  } by {
    lanes_go_back(coding, goal, move, step)
  }
}

proof fn dancers_go_back(made: Shuffle, step: Step, moved: Row, dancers: Row) {
  require made.is_well_formed(),
    made.gives(step.before, step.after),
    are_dancers_of(moved, step.after)
  require every k in 0..lane_count { dancers[k] == moved[made.target[k] & 15] }
  claim are_dancers_of(dancers, step.before)

  prove every k in 0..lane_count {
    step.after.lanes[k] & dancer_bits == step.before.lanes[made.source[k]] & dancer_bits
  }
}

proof fn goes_back(
  coding: Compact,
  goal: CompactGoal,
  move: Move,
  undone: Row,
  moved: Row,
  dancers: Row,
  limits: Row,
) {
  require move.id < coding.undos.size,
    position.has_only_dancers(moved),
    lineup_of(moved) == goal.lineup()

  spec (made, undo) = (move.shuffle, coding.undos[move.id])

  require every k in 0..lane_count {
    undone[k] == ((goal.limits[k] -% undo.waited[k]) & undo.kept[k]) | undo.opened[k]
  }

  require every k in 0..lane_count {
    dancers[k] == moved[made.target[k] & 15] and limits[k] == undone[made.target[k] & 15]
  }

  claim every step: Step {
    if coding.can_undo(move) and step.is_by(move) and coding.has(goal, step.after) {
      are_dancers_of(dancers, step.before) and coding.are_within(limits, step.before)
    }
  } by {
    lanes_go_back(coding, goal, move, step)
    dancers_go_back(made, step, moved, dancers)
    prove every k in 0..lane_count {
      coding.is_within(
        undone[k],
        step.before.lanes[made.source[k]],
        step.before.waits[made.source[k]],
      )
    }
  }
}

proof fn narrowing_keeps(coding: Compact, made: Shuffle, dancers: Row, limits: Row, merged: Row) {
  require shuffle.is_merge_of(merged, made.gates, dancers, limits)
  claim every step: Step {
    if made.is_well_formed()
        and made.leads(step.before, step.after)
        and are_dancers_of(dancers, step.before)
        and coding.are_within(limits, step.before) {
      merged[0] != 0 and coding.are_within(merged, step.before)
    }
  } by {
    prove every gate in made.gates {
      if gate.takes_facings(step.before.lanes) and gate.takes_dancers(step.before.lanes) {
        shuffle.fits(step.before.lanes, gate, dancers, limits)
      }
    }

    prove shuffle.keeps(merged, step.before.lanes, limits)
    prove every k in 0..lane_count {
      merged[k] & tick_bits == limits[k] & tick_bits
        and step.before.lanes[k] & facing_bits & ~merged[k] == 0
    }
  }
}
