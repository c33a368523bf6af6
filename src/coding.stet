// How the search stores its positions and goals. Every coding gives the same dances.
import ./moves { Group, Move, MoveSet }
import ./position { Lineup, Position, Row }
import ./table { Entry }

// A node or a goal, each of which has one lineup.
pub trait Placed { lineup(self) -> Lineup }

// A node is a position, and the number of ways to reach it. Merging two nodes adds their ways.
pub trait Counted { ways(self) -> u64 }

pub trait Coding {
  type Node: Placed + Counted + Entry + Plain

  // Its hash is `position.lineup_hash`.
  type Goal: Placed + Entry + Plain

  opening(self) -> Self.Node
  finish(self) -> Self.Goal
  position(self, node: Self.Node) -> Position

  // Returns the group's moves that suit the node's shape, facings and waits.
  suited(self, node: Self.Node, group: Group) -> MoveSet

  // Takes a node, its unpacked dancers and a move that suits it. Returns where that leads, with the
  // ways by all of the move's figures, and the hash of that position.
  after(self, node: Self.Node, dancers: Row, move: Move) -> (Self.Node, u64)

  // A quick test, which is false only if the move can't lead into this goal.
  may_follow(self, goal: Self.Goal, move: Move) -> Bool

  // Takes a goal that may follow the move. Returns the goal before it, if there is one.
  before(self, goal: Self.Goal, move: Move) -> Self.Goal?

  // Returns the smallest goal that has the node's position.
  key_of(self, node: Self.Node) -> Self.Goal

  // Returns a goal with every facing and wait that the move can leave. Its key means nothing.
  widest_after(self, move: Move) -> Self.Goal

  // Returns whether the first goal allows each facing and wait that the second does.
  covers(self, goal: Self.Goal, other: Self.Goal) -> Bool
}
