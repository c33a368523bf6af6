// Finds which moves can be danced from which of a block's nodes. It works out a set of moves for
// each node, and then turns those into a list of nodes for each move. So the loops that apply the
// shuffles only see those that are allowed, and have no branch to mispredict.
import ./coding { Coding, Placed }
import ./moves { Family, Move, MoveSet }
import ./position { Row }
import ./sieve { Sieve }

// Nodes are tested this many at a time.
const stride = 8

// Item n has the positions of n's set bits.
const set_bits: List<[u16; stride]> = List.filled_by(1 << stride, n => {
  var positions = [u16(0); stride], count = 0
  for k in 0..stride {
    if (n >> k) & 1 == 1 {
      positions[count] = u16(k)
      count += 1
    }
  }

  positions
})

// A node that got through the sieve, with the moves that it offered.
pub data Start<N> { lanes: Row, node: N, offered: MoveSet }

// Scratch space, which can be used for one block after another.
pub type Stepper<C: Coding> {
  pub readonly starts: List<Start<C.Node>>,
  allowed: List<MoveSet>,
  chosen: List<u16>,
}

pub fn Stepper.new<C: Coding>() -> Stepper<C> { Stepper { starts: [], allowed: [], chosen: [] } }

// Calls `visit` for each move in order, with some of the nodes and the indexes among those of the
// ones that it can start from. With a sieve, it leaves out the steps that the sieve doesn't offer.
pub inline fn Stepper.each_move(
  edit self,
  coding: C,
  nodes: [C.Node],
  family: Family,
  sieve: read Sieve?,
  visit: fn(Move, [Start<C.Node>], [u16]),
) {
  require nodes.size <= u16.max_value()

  @chosen.grow_to(nodes.size + stride, 0)
  @allowed.grow_to(nodes.size + stride, 0)
  @starts.clear()
  if sieve is some(own) {
    var count = 0
    for i, node in nodes {
      offered = own.moves_from(node.lineup())
      @chosen[count] = u16(i)
      @allowed[count] = offered
      count += Int(offered != 0)
    }

    for k in 0..count {
      node = nodes[@chosen[k]]
      @starts.push(Start { lanes: coding.lanes(node), node, offered: @allowed[k] })
    }
  } else {
    for node in nodes {
      @starts.push(Start { lanes: coding.lanes(node), node, offered: MoveSet.max_value() })
    }
  }

  padded = @starts.size.round_up(stride)
  @allowed[@starts.size..padded].fill(0)
  for group in family.groups {
    var wanted: MoveSet = 0
    for i, start in @starts {
      @allowed[i] = group.allowed(coding.suited(start.node, group) & start.offered, start.lanes)
      wanted |= @allowed[i]
    }

    while wanted != 0 {
      bit = wanted.trailing_zeros()
      wanted &= wanted - 1
      count = choose(@allowed[..padded], MoveSet(1) << bit, edit @chosen)
      visit(group.moves[bit], @starts, @chosen[..count])
    }
  }
}

// Lists the indexes of the sets that have this move, and returns how many there are.
inline fn choose(sets: [MoveSet], move: MoveSet, edit chosen: [u16]) -> Size {
  var count: Size = 0, first = [u16(0); stride]
  for at in 0..sets.size by stride {
    some_sets = sets[at..at + stride]
    var found: u32 = 0
    for k in 0..stride {
      found |= if some_sets[k] & move == move { u32(1) << k } else { 0 }
    }

    var indexes = copy set_bits[found]
    for k in 0..stride { indexes[k] +%= first[k] }
    for k in 0..stride { first[k] +%= stride }
    chosen[count..count + stride].copy_from(indexes)
    count += found.count_ones()
  }

  count
}
