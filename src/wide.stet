// The coding that suits any book. It keeps each position and goal whole.
import ./coding { Coding, Counted, Placed, is_coding_for }
import ./goals
import ./moves { Group, Move, MoveSet }
import ./plan { Plan }
import ./position { Lineup, Position, Row, ShapeId, facing_bits, is_zero, lane_count, lineup_of }
import ./table { Entry }

pub data WideNode { position: Position, count: u64 }

pub WideNode is Placed {
  fn lineup(self) -> Lineup { lineup_of(@position.lanes) }
}

pub WideNode is Counted {
  fn ways(self) -> u64 { @count }
}

pub WideNode is Entry {
  Key = Position
  spec fn key(self) -> Position { @position }
  spec fn hash_of(key: Position) -> u64 { key.hash() }
  spec fn includes(self, other: WideNode) -> Bool { @count >= other.count }

  fn key_hash(self) -> u64 { @position.hash() }
  fn has_same_key(self, other: WideNode) -> Bool { @position == other.position }
  fn merge(edit self, other: WideNode) { @count = @count.saturating_add(other.count) }
}

pub type Wide { first: Position, last: goals.Goal }

pub fn Wide.of(plan: Plan) -> Wide {
  claim if plan.is_well_formed() { is_coding_for(result, plan) }

  Wide { first: plan.opening, last: plan.finish }
}

pub Wide is Coding {
  spec fn is_at(self, node: WideNode, position: Position) -> Bool {
    node.position == position and node.count > 0
  }

  spec fn has(self, goal: goals.Goal, position: Position) -> Bool { goal.has(position) }
  spec fn knows_group(self, _group: Group) -> Bool { true }

  spec fn knows_move(self, move: Move) -> Bool {
    move.figures.size > 0 and move.shuffle.is_well_formed()
  }

  fn opening(self) -> WideNode { WideNode { position: @first, count: 1 } }
  fn finish(self) -> goals.Goal { @last }
  fn position(self, node: WideNode) -> Position { node.position }
  inline fn suited(self, node: WideNode, group: Group) -> MoveSet { group.suited(node.position) }

  inline fn after(self, node: WideNode, _dancers: Row, move: Move) -> (WideNode, u64) {
    position = move.shuffle.apply(node.position)
    (WideNode { position, count: move.ways_after(node.count) }, position.hash())
  }

  fn may_follow(self, goal: goals.Goal, move: Move) -> Bool { goal.shape == move.shuffle.to_shape }
  inline fn before(self, goal: goals.Goal, move: Move) -> goals.Goal? { move.shuffle.before(goal) }

  fn key_for(self, dancers: Row, shape: ShapeId) -> goals.Goal {
    goals.Goal { ..@last, lanes: dancers, shape }
  }

  fn goal_at(self, node: WideNode) -> goals.Goal { goals.only(node.position) }

  fn widest_after(self, move: Move) -> goals.Goal {
    made = move.shuffle
    var widest = goals.Goal { lanes: made.kept, patience: made.patience, shape: made.to_shape }
    for k in 0..lane_count {
      widest.lanes[k] |= made.turn[k]
      widest.patience[k] = (made.patience[k] & made.idle[k]) + made.added_wait[k]
    }

    widest
  }

  inline fn covers(self, goal: goals.Goal, other: goals.Goal) -> Bool {
    var faults: Row = [0; lane_count]
    for k in 0..lane_count {
      faults[k] = (other.lanes[k] & ~goal.lanes[k] & facing_bits)
        | other.patience[k].saturating_sub(goal.patience[k])
    }

    is_zero(faults)
  }
}
