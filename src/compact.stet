// The coding for most books. A pose is a position without its dancers: the set's shape, facings and
// waits. Real figures turn and rest whole groups, so millions of positions have a few thousand
// poses between them. Each has a number, and tables say which moves suit it and where they lead.
//
// Waits are counted in ticks, which are the most beats that every wait is a multiple of. A lane's
// facings and its ticks then fit in one byte, laid out like a lane of a position.
part proofs/compact

import ./coding {
  Coding, Counted, Placed, Step, are_dancers_of, dancers_follow, is_coding_for, is_lawful,
}
import ./moves { Group, Move, MoveSet, moves_in }
import ./plan { Plan }
import ./position {
  Lineup, Position, Row, ShapeId, dancer_bits, facing_bits, is_zero, lane_count, lineup_hash,
  lineup_of, packed, position_hash, row_hash, shuffled, unpacked,
}
import ./shuffle { Shuffle }
import ./table { Entry, Table, holds, mix }
import ./wide { WideNode }

const tick_bits: u8 = 0x0f

// A book that needs a larger table of poses and moves gets the wide coding.
const max_transitions = 1 << 22

type PoseId = u16

// A u64 that's kept as bytes, so that records with one need no padding.
type Word = [u8; 8]

pub data CompactNode { dancers: Word, count: Word, pose: PoseId }

// A lane of `limits` has each facing that will do, and the longest wait.
pub data CompactGoal { dancers: Word, limits: Row, shape: u8 }

// `marks` has each lane's facing and ticks, and `facings` has just the first, in two words.
type Pose { facings: [u64; 2], waits_hash: u64, marks: Row, shape: u8 }

// What going back through a move does to a goal's limits. A goal can follow the move only if each
// lane has one of the `facings`, and has `waited` ticks to take off. Then the limits that the move
// makes irrelevant are opened. These rows are in the order of the lanes after the move.
type Undo {
  facings: Row,
  waited: Row,
  kept: Row,
  opened: Row,
  is_exact: Bool,  // whether that's all that its gates ask for
}

pub type Compact {
  tick: u8,
  first: CompactNode,
  last: CompactGoal,
  poses: List<Pose>,
  undos: List<Undo>,  // by move
  widest: List<Row>,  // by move: the limits that allow every pose that it leads to
  move_count: u32,
  group_count: u32,
  suited_moves: List<MoveSet>,  // by pose, and then by group
  next_poses: List<PoseId>,     // by pose, and then by move
  most_ticks: ProofOnly<u8>,
  wholes: ProofOnly<List<Position>>,  // each pose, as a position whose lanes have no dancers
}

pub CompactNode is Placed {
  fn lineup(self) -> Lineup { @dancers.load_le64(0) }
}

pub CompactNode is Counted {
  fn ways(self) -> u64 { @count.load_le64(0) }
}

pub CompactNode is Entry {
  Key = (Lineup, PoseId)
  spec fn key(self) -> (Lineup, PoseId) { (@lineup(), @pose) }
  spec fn hash_of(key: (Lineup, PoseId)) -> u64 { mix(key.0, key.1) }
  spec fn includes(self, other: CompactNode) -> Bool { @ways() >= other.ways() }

  fn key_hash(self) -> u64 { mix(@lineup(), @pose) }

  fn has_same_key(self, other: CompactNode) -> Bool {
    @lineup() == other.lineup() and @pose == other.pose
  }

  fn merge(edit self, other: CompactNode) {
    @count.store_le64(0, @ways().saturating_add(other.ways()))
  }
}

pub CompactGoal is Placed {
  fn lineup(self) -> Lineup { @dancers.load_le64(0) }
}

pub CompactGoal is Entry {
  Key = (Lineup, u8)
  spec fn key(self) -> (Lineup, u8) { (@lineup(), @shape) }
  spec fn hash_of(key: (Lineup, u8)) -> u64 { lineup_hash(key.0, key.1) }
  spec fn includes(self, other: CompactGoal) -> Bool { allows_all(@limits, other.limits) }

  fn key_hash(self) -> u64 { lineup_hash(@lineup(), @shape) }

  fn has_same_key(self, other: CompactGoal) -> Bool {
    @lineup() == other.lineup() and @shape == other.shape
  }

  inline fn merge(edit self, other: CompactGoal) { @limits = either(@limits, other.limits) }
}

spec fn allows_all(limits: Row, others: Row) -> Bool {
  every k in 0..lane_count {
    others[k] & ~limits[k] & facing_bits == 0 and others[k] & tick_bits <= limits[k] & tick_bits
  }
}

// Returns the limits that allow whatever either of these does.
inline fn either(limits: Row, others: Row) -> Row {
  claim allows_all(result, limits) and allows_all(result, others)
  claim every part: Row {
    if allows_all(limits, part) or allows_all(others, part) { allows_all(result, part) }
  }

  var merged: Row = [0; lane_count]
  for k in 0..lane_count {
    merged[k] =
      ((limits[k] | others[k]) & facing_bits) | max(limits[k] & tick_bits, others[k] & tick_bits)
  }

  merged
}

// Returns none if the book has too many shapes, ticks or poses.
pub fn Compact.of(plan: Plan) -> Compact? {
  proved require plan.is_well_formed()
  claim if result is some(coding) { is_coding_for(coding, plan) }

  groups = plan.families.values().flat_map(family => family.groups)
  shuffles = groups.flat_map(group => group.moves.map(move => move.shuffle))
  (tick, most_ticks) = ticks_of(shuffles, plan.idle_limit else 0)
  if most_ticks > tick_bits { return none }

  proof shuffles_are_in_order(groups, shuffles)
  prove are_in_ticks(groups, tick, most_ticks)
  var opening = copy plan.opening
  for edit lane in opening.lanes { lane &= facing_bits }
  var poses = Table<WideNode>.new(PoseId.max_value())
  _ = number_of(opening, edit poses)

  // Each pass finds the poses that are one more figure from the opening.
  var suited_moves = List<MoveSet>(), next_poses = List<PoseId>(), done = 0
  for _ in 1..plan.stops.size {
    invariant has_rows(wholes_in(poses), suited_moves, next_poses, groups, done)
      and not poses.has_overflowed
    invariant are_poses(wholes_in(poses), tick, most_ticks) and wholes_in(poses).first() == opening

    end = poses.entries.size
    if end * shuffles.size > max_transitions { return none }
    for id in done..end {
      invariant has_rows(wholes_in(poses), suited_moves, next_poses, groups, id)
        and not poses.has_overflowed
      invariant are_poses(wholes_in(poses), tick, most_ticks)
        and wholes_in(poses).first() == opening

      add_transitions(id, groups, edit poses, edit suited_moves, edit next_poses)
      if poses.has_overflowed { return none }
    }

    done = end
  }

  var limits = copy plan.finish.lanes, listed = List<Pose>()
  for edit lane in limits { lane = (lane & facing_bits) | most_ticks }
  for id, entry in poses.entries {
    invariant listed.size == id
      and every i, pose in listed { pose.is_for(poses.entries[i].position, tick) }

    listed.push(try Pose.of(entry.position, tick))
  }

  if shuffles.any(made => made.from_shape > u8.max_value()) { return none }
  coding = Compact {
    tick,
    first: CompactNode {
      dancers: lineup_of(plan.opening.lanes).le_bytes(),
      count: u64(1).le_bytes(),
      pose: 0,
    },
    last: CompactGoal {
      dancers: lineup_of(plan.finish.lanes).le_bytes(),
      limits,
      shape: u8(plan.finish.shape),
    },
    widest: widest_limits(groups, listed, suited_moves, next_poses),
    poses: listed,
    undos: shuffles.map(made => Undo.of(made, tick, most_ticks)),
    move_count: u32(shuffles.size),
    group_count: u32(groups.size),
    suited_moves,
    next_poses,
    most_ticks: proof_only(most_ticks),
    wholes: proof_only(wholes_in(poses)),
  }

  proof is_made_for(coding, plan, done)
  coding
}

// Returns the beats in a tick, and the most ticks that anyone may wait.
fn ticks_of(shuffles: [Shuffle], idle_limit: Int) -> (u8, u8) {
  claim result.0 > 0
  claim every made in shuffles {
    if made.is_well_formed() and made.has_limit(idle_limit) {
      is_in_ticks(made, result.0, result.1)
    }
  }

  var tick = 0
  for done, made in shuffles {
    invariant tick >= 0 and every earlier in shuffles[..done] {
      tick > 0 or every k in 0..lane_count { earlier.added_wait[k] == 0 }
    }

    if not is_zero(made.added_wait) { tick = tick.gcd(made.beats) }
  }

  if tick == 0 { (1, 0) } else { (u8(tick), u8(idle_limit / tick)) }
}

// Adds one pose's row to both tables, and numbers the new poses that it leads to.
simd fn add_transitions(
  id: Size,
  groups: [Group],
  edit poses: Table<WideNode>,
  edit suited_moves: List<MoveSet>,
  edit next_poses: List<PoseId>,
) {
  spec earlier = wholes_in(old poses)
  proved require moves.are_numbered(groups)
  claim poses.has_overflowed
    or (earlier.is_prefix_of(wholes_in(poses)) and not (old poses).has_overflowed)
  claim if has_rows(earlier, old suited_moves, old next_poses, groups, id)
      and not poses.has_overflowed {
    has_rows(wholes_in(poses), suited_moves, next_poses, groups, id + 1)
  }

  claim every tick: u8 {
    every most: u8 {
      if are_in_ticks(groups, tick, most) and are_poses(earlier, tick, most) {
        are_poses(wholes_in(poses), tick, most)
      }
    }
  }

  pose = copy poses.entries[id].position
  for g, group in groups {
    invariant (old suited_moves).is_prefix_of(suited_moves)
      and suited_moves.size == (old suited_moves).size + g
    invariant (old next_poses).is_prefix_of(next_poses)
      and next_poses.size == (old next_poses).size + moves_in(groups[..g])
    invariant every own in groups[..g] {
      has_suited(suited_moves, (old suited_moves).size, pose, own)
    }

    invariant poses.has_overflowed or every own in groups[..g] {
      every move in own.moves {
        has_next(wholes_in(poses), next_poses, (old next_poses).size, pose, move)
      }
    }

    suited = group.suited(pose)
    suited_moves.push(suited)
    for bit, move in group.moves {
      invariant earlier.is_prefix_of(wholes_in(poses))
        and (poses.has_overflowed or not (old poses).has_overflowed)
      invariant follow_from(pose, groups, wholes_in(poses), earlier.size)
      invariant (old next_poses).is_prefix_of(next_poses)
        and next_poses.size == (old next_poses).size + moves_in(groups[..g]) + bit
      invariant poses.has_overflowed or every own in groups[..g] {
        every other in own.moves {
          has_next(wholes_in(poses), next_poses, (old next_poses).size, pose, other)
        }
      }

      invariant poses.has_overflowed or every other in group.moves[..bit] {
        has_next(wholes_in(poses), next_poses, (old next_poses).size, pose, other)
      }

      // A move that doesn't suit is never looked up.
      next = if (suited >> bit) & 1 == 1 {
        number_of(move.shuffle.apply(pose), edit poses)
      } else {
        0
      }

      next_poses.push(PoseId(next))
    }
  }

  proof poses_stay_poses(pose, groups, earlier, wholes_in(poses))
  proof if not poses.has_overflowed {
    one_more_row(
      earlier,
      old suited_moves,
      old next_poses,
      wholes_in(poses),
      suited_moves,
      next_poses,
      groups,
      id,
    )
  }
}

// A pose that's new gets the next number.
inline fn number_of(pose: Position, edit poses: Table<WideNode>) -> Size {
  spec earlier = wholes_in(old poses)
  claim earlier.is_prefix_of(wholes_in(poses))
    and every i in earlier.size..poses.entries.size { wholes_in(poses)[i] == pose }
  claim if earlier.is_empty() and (old poses).room > 1 {
    poses.has_overflowed == (old poses).has_overflowed
  }

  claim poses.has_overflowed
    or (wholes_in(poses).get(result) == pose and not (old poses).has_overflowed)

  node = WideNode { position: pose, count: 0 }
  if poses.find(node) is some(id) { return id }
  next = poses.entries.size
  poses.add_all([node])
  prove table.any_holds([node], node)
  next
}

simd fn widest_limits(
  groups: [Group],
  poses: [Pose],
  suited_moves: [MoveSet],
  next_poses: [PoseId],
) -> List<Row> {
  var widest = List<Row>.filled(groups.sum(group => group.moves.size), [0; lane_count])
  for row in 0..suited_moves.size / groups.size {
    for group in groups {
      for bit, move in group.moves {
        if (suited_moves[row * groups.size + group.id] >> bit) & 1 == 1 {
          widest[move.id] =
            either(widest[move.id], poses[next_poses[row * widest.size + move.id]].marks)
        }
      }
    }
  }

  widest
}

fn Pose.of(pose: Position, tick: u8) -> Pose? {
  claim if result is some(made) { made.is_for(pose, tick) }

  var marks = copy pose.lanes
  for k in 0..lane_count { marks[k] |= pose.waits[k] / tick }
  Pose {
    facings: [pose.lanes.load_le64(0), pose.lanes.load_le64(8)],
    marks,
    waits_hash: row_hash(pose.waits),
    shape: try u8.of(pose.shape),
  }
}

fn Undo.of(made: Shuffle, tick: u8, most_ticks: u8) -> Undo {
  proved require tick > 0
  claim result.is_for(made, tick, most_ticks)

  var allowed: Row = [0; lane_count]
  for done, gate in made.gates {
    invariant are_allowed(allowed, made, made.gates[..done])

    for k in 0..lane_count { allowed[k] |= ~gate.facings[made.source[k]] & facing_bits }
  }

  is_exact = made.gates is [gate] and not gate.is_choosy()
  var undo = Undo {
    facings: allowed,
    waited: made.added_wait,
    kept: allowed,
    opened: allowed,
    is_exact,
  }

  for k in 0..lane_count {
    undo.facings[k] = (allowed[k] & made.kept[k]) | made.turn[k]
    undo.waited[k] /= tick
    undo.kept[k] |= made.idle[k] & tick_bits
    undo.opened[k] = (allowed[k] & ~made.kept[k]) | (~made.idle[k] & most_ticks)
  }

  undo
}

pub Compact is Coding {
  spec fn is_at(self, node: CompactNode, position: Position) -> Bool {
    @is_well_formed()
      and node.ways() > 0
      and node.lineup() == lineup_of(position.lanes)
      and @wholes.get(node.pose) is some(whole)
      and is_pose_of(whole, position)
  }

  spec fn has(self, goal: CompactGoal, position: Position) -> Bool {
    goal.lineup() == lineup_of(position.lanes)
      and goal.shape == position.shape
      and @are_within(goal.limits, position)
  }

  spec fn knows_group(self, group: Group) -> Bool {
    every id, whole in @wholes {
      id * @group_count + group.id >= @suited_moves.size
        or has_suited(@suited_moves, id * @group_count, whole, group)
    }
  }

  spec fn knows_move(self, move: Move) -> Bool {
    move.figures.size > 0 and @can_undo(move) and every id, whole in @wholes {
      id * @move_count + move.id >= @next_poses.size
        or has_next(@wholes, @next_poses, id * @move_count, whole, move)
    }
  }

  fn opening(self) -> CompactNode { @first }
  fn finish(self) -> CompactGoal { @last }

  inline fn position(self, node: CompactNode) -> Position {
    pose = @poses[node.pose]
    var lanes = unpacked(node.lineup()), waits: Row = [0; lane_count]
    for k in 0..lane_count { lanes[k] |= pose.marks[k] & facing_bits }
    for k in 0..lane_count { waits[k] = (pose.marks[k] & tick_bits) * @tick }
    proof lanes_match(self, node, unpacked(node.lineup()), lanes)
    Position { lanes, waits, shape: pose.shape }
  }

  inline fn suited(self, node: CompactNode, group: Group) -> MoveSet {
    proof pose_suits(self, node, group)
    @suited_moves[Int(node.pose) * @group_count + group.id]
  }

  inline fn after(self, node: CompactNode, dancers: Row, move: Move) -> (CompactNode, u64) {
    moved = shuffled(dancers, move.shuffle.source)
    id = @next_poses[Int(node.pose) * @move_count + move.id]
    pose = @poses[id]
    lanes_hash = mix(moved.load_le64(0) | pose.facings[0], moved.load_le64(8) | pose.facings[1])
    count = move.ways_after(node.ways()).le_bytes()
    proof pose_follows(self, node, move, dancers, moved, id)
    (
      CompactNode { dancers: packed(moved).le_bytes(), count, pose: id },
      position_hash(lanes_hash, move.shuffle.to_shape, pose.waits_hash),
    )
  }

  inline fn may_follow(self, goal: CompactGoal, move: Move) -> Bool {
    undo = @undos[move.id]
    var faults: Row = [0; lane_count]
    for k in 0..lane_count {
      faults[k] = u8(1).saturating_sub(goal.limits[k] & undo.facings[k])
        | undo.waited[k].saturating_sub(goal.limits[k] & tick_bits)
    }

    proof has_no_faults(self, goal, move, faults)
    is_zero(faults) & (move.shuffle.to_shape == goal.shape)
  }

  inline fn before(self, goal: CompactGoal, move: Move) -> CompactGoal? {
    made = move.shuffle
    undo = @undos[move.id]
    var limits = goal.limits
    for k in 0..lane_count {
      limits[k] = ((limits[k] - undo.waited[k]) & undo.kept[k]) | undo.opened[k]
    }

    dancers = shuffled(unpacked(goal.lineup()), made.target)
    proof goes_back(
      self,
      goal,
      move,
      limits,
      unpacked(goal.lineup()),
      dancers,
      shuffled(limits, made.target),
    )
    limits = shuffled(limits, made.target)
    if not undo.is_exact {
      proof narrowing_keeps(self, made, dancers, limits, made.admitted(dancers, limits))
      limits = made.admitted(dancers, limits)
      if is_zero(limits) { return none }
    }

    CompactGoal { dancers: packed(dancers).le_bytes(), limits, shape: u8(made.from_shape) }
  }

  inline fn key_for(self, dancers: Row, shape: ShapeId) -> CompactGoal {
    CompactGoal { ..@last, dancers: packed(dancers).le_bytes(), shape: u8(shape) }
  }

  inline fn goal_at(self, node: CompactNode) -> CompactGoal {
    pose = @poses[node.pose]
    proof marks_are_least(self, node)
    CompactGoal { dancers: node.dancers, limits: pose.marks, shape: pose.shape }
  }

  fn widest_after(self, move: Move) -> CompactGoal {
    CompactGoal { ..@last, limits: @widest[move.id] }
  }

  inline fn covers(self, goal: CompactGoal, other: CompactGoal) -> Bool {
    var faults: Row = [0; lane_count]
    for k in 0..lane_count {
      faults[k] = (other.limits[k] & ~goal.limits[k] & facing_bits)
        | (other.limits[k] & tick_bits).saturating_sub(goal.limits[k] & tick_bits)
    }

    is_zero(faults)
  }
}
