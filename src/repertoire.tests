import ./model { Scene, random_book }
import ./plain { is_within, position_after }
import ./samples { book_of, two_couples }

fn Shapes.position_in(edit self, scene: Scene, counts_waits: Bool) -> Position {
  var found = @position_of(scene.stances)
  if counts_waits {
    spots = scene.stances.map(stance => stance.spot).sorted()
    for id, stance in scene.stances {
      found.waits[lane_of(spots, stance.spot)] = u8(scene.waits[id])
    }
  }

  found
}

test "a shuffle does what its figure does, dancer by dancer" (seed: Int, choices: List<u8>) {
  sample = random_book(seed)
  counts_waits = sample.idle_limit is not none
  var shapes = Shapes {}, scene = Scene.opening(sample)
  finish = shapes.goal_of(sample.finish)
  for choice in choices {
    figure = sample.figures[Int(choice) % sample.figures.size].value
    before = shapes.position_in(scene, counts_waits)
    expect is_within(before, finish) == scene.is_in(sample.finish)

    after = if shapes.shuffle_of(0, figure, sample.idle_limit) is some(made) {
      position_after(made, before)
    } else {
      none
    }

    if scene.after(figure, sample.idle_limit) is some(next) {
      expect after == shapes.position_in(next, counts_waits)
      scene = next
    } else {
      expect after is none
    }
  }
}

test "a wait can reach the largest limit, and doesn't wrap past it" {
  text = two_couples.replace("idle 4", "idle 255").replace("beats 4", "beats 85")
  Repertoire { opening, shuffles, .. } = Repertoire.of(book_of(text).value)
  men_change = shuffles[2]
  var now = opening
  for _ in 0..3 {
    now = position_after(men_change, now) else panic("255 beats are allowed")
  }

  expect now.waits[..4] == [0, 0, 255, 255]
  expect position_after(men_change, now) is none
}

test "a figure that's longer than the limit is left out, unless everybody dances it" {
  kept = Repertoire.of(book_of(two_couples.replace("idle 4", "idle 3")).value).shuffles
  expect kept.map(made => made.figure) == [0, 1, 5]
}

// This is what lets the search drop a position that's in no goal.
test "going back from a goal loses no position that leads to it" (seed: Int, choices: List<u8>) {
  Repertoire { opening, shuffles, .. } = Repertoire.of(random_book(seed))
  var positions: List<Position> = [opening], path = List<Shuffle>()
  for choice in choices {
    made = shuffles.get(Int(choice) % 6) else continue
    positions.push(position_after(made, positions[path.size]) else continue)
    path.push(made)
  }

  end = positions[path.size]
  var goal = Goal { lanes: end.lanes, patience: end.waits, shape: end.shape }
  for n, made in reverse path {
    goal = made.before(goal) else panic("the way back is blocked")
    expect is_within(positions[n], goal)
  }
}

test "going back rules out the wrong facings, the wrong dancers and too long a wait" {
  Repertoire { opening, finish, shuffles } = Repertoire.of(book_of(two_couples).value)
  [_, cross, men_change, _, step_in, _] = shuffles else panic("the sample has six figures")
  expect step_in.before(finish) is none

  crossed = cross.before(finish) else panic("a dance can end with a cross")
  expect men_change.before(crossed) is none

  changed = men_change.before(finish) else panic("a dance can end with the men changing")
  expect changed.patience[..4] == [255, 255, 0, 0]
  expect men_change.before(changed) is none

  var turned = copy finish
  turned.lanes[0] ^= facing_bit(:down) | facing_bit(:left)
  expect cross.before(turned) is none
  expect not is_within(opening, changed)
}
