// How the search stores its positions and goals. Every coding gives the same dances.
import ./moves { Group, Move, MoveSet }
import ./plan { Plan }
import ./position {
  Lineup, Position, Row, ShapeId, has_only_dancers, have_same_dancers, lane_count, lineup_hash,
  lineup_of,
}
import ./shuffle { Shuffle }
import ./table { Entry, holds }

// A node or a goal, each of which has one lineup.
pub trait Placed { lineup(self) -> Lineup }

// A node is a position, and the number of ways to reach it. Merging two nodes adds their ways.
pub trait Counted { ways(self) -> u64 }

pub trait Coding {
  type Node: Placed + Counted + Entry + Plain

  // Its hash is `position.lineup_hash`.
  type Goal: Placed + Entry + Plain

  // What a node and a goal stand for.
  spec is_at(self, node: Self.Node, position: Position) -> Bool
  spec has(self, goal: Self.Goal, position: Position) -> Bool

  // The coding was made for this group, or this move.
  spec knows_group(self, group: Group) -> Bool
  spec knows_move(self, move: Move) -> Bool

  opening(self) -> Self.Node
  finish(self) -> Self.Goal

  position(self, node: Self.Node) -> Position
    claim every own: Position {
      if @is_at(node, own) { result.lanes == own.lanes }
    }

  // Returns the group's moves that suit the node's shape, facings and waits.
  suited(self, node: Self.Node, group: Group) -> MoveSet
    claim every own: Position {
      if @knows_group(group) and @is_at(node, own) {
        every bit, move in group.moves {
          if move.shuffle.takes_pose(own) { has_bit32(result, bit) }
        }
      }
    }

  // Takes a node, its unpacked dancers and a move that suits it. Returns where that leads, with the
  // ways by all of the move's figures, and the hash of that position.
  after(self, node: Self.Node, dancers: Row, move: Move) -> (Self.Node, u64)
    claim every step: Step {
      if @knows_move(move)
          and step.is_by(move)
          and @is_at(node, step.before)
          and are_dancers_of(dancers, step.before) {
        @is_at(result.0, step.after)
      }
    }

  // A quick test, which is false only if the move can't lead into this goal.
  may_follow(self, goal: Self.Goal, move: Move) -> Bool
    claim every step: Step {
      if @knows_move(move) and step.is_by(move) and @has(goal, step.after) { result }
    }

  // Takes a goal that may follow the move. Returns the goal before it, if there is one.
  before(self, goal: Self.Goal, move: Move) -> Self.Goal?
    claim every step: Step {
      if @knows_move(move) and step.is_by(move) and @has(goal, step.after) {
        result is some(earlier) and @has(earlier, step.before)
      }
    }

  // Returns a key for looking up the goal that has these dancers, in this shape.
  key_for(self, dancers: Row, shape: ShapeId) -> Self.Goal
    claim every own: Position {
      every goal: Self.Goal {
        if are_dancers_of(dancers, own) and own.shape == shape and @has(goal, own) {
          identical(goal.key(), result.key())
        }
      }
    }

  // Returns the smallest goal that has the node's position.
  goal_at(self, node: Self.Node) -> Self.Goal
    claim every own: Position {
      every goal: Self.Goal {
        if @is_at(node, own) and @has(goal, own) { goal.includes(result) }
      }
    }

  // Returns a goal with every facing and wait that the move can leave. Its key means nothing.
  widest_after(self, move: Move) -> Self.Goal

  // Returns whether the first goal allows each facing and wait that the second does.
  covers(self, goal: Self.Goal, other: Self.Goal) -> Bool
    claim if goal.includes(other) { result }
}

// How the set stands on each side of a figure.
pub spec data Step { before: Position, after: Position }

pub spec fn Step.is_by(self, move: Move) -> Bool { move.shuffle.leads(@before, @after) }

pub spec fn are_dancers_of(dancers: Row, position: Position) -> Bool {
  has_only_dancers(dancers) and have_same_dancers(dancers, position.lanes)
}

// A node or a goal has the lineup of what it stands for, and still stands for that after a merge.
pub spec fn is_lawful<C: Coding>(coding: C) -> Bool {
  (every node: C.Node {
    every own: Position {
      if coding.is_at(node, own) {
        node.lineup() == lineup_of(own.lanes) and node.ways() > 0 and every whole: C.Node {
          if holds(whole, node) { coding.is_at(whole, own) }
        }
      }
    }
  })
    and every goal: C.Goal {
      every own: Position {
        if coding.has(goal, own) {
          goal.lineup() == lineup_of(own.lanes)
            and C.Goal.hash_of(goal.key()) == goal_hash(own)
            and every whole: C.Goal {
              if holds(whole, goal) { coding.has(whole, own) }
            }
        }
      }
    }
}

pub spec fn goal_hash(position: Position) -> u64 {
  lineup_hash(lineup_of(position.lanes), position.shape)
}

pub spec fn knows<C: Coding>(coding: C, group: Group) -> Bool {
  group.is_well_formed()
    and coding.knows_group(group)
    and every move in group.moves { coding.knows_move(move) and move.shuffle.is_well_formed() }
}

// This is all that the search needs of its coding.
pub spec fn is_coding_for<C: Coding>(coding: C, plan: Plan) -> Bool {
  is_lawful(coding)
    and coding.is_at(coding.opening(), plan.opening)
    and (every end: Position {
      if plan.finish.has(end) { coding.has(coding.finish(), end) }
    })
    and every group in plan.groups() { knows(coding, group) }
}

// Shuffling just the dancers puts them where the figure does.
pub proof fn dancers_follow(made: Shuffle, step: Step, dancers: Row, moved: Row) {
  require made.is_well_formed(),
    made.gives(step.before, step.after),
    are_dancers_of(dancers, step.before)
  require every k in 0..lane_count { moved[k] == dancers[made.source[k] & 15] }
  claim are_dancers_of(moved, step.after)

  prove every k in 0..lane_count {
    step.after.lanes[k] & 15 == step.before.lanes[made.source[k] & 15] & 15
  }

  prove every k in 0..lane_count { moved[k] & 15 == step.after.lanes[k] & 15 }
}
