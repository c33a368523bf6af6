import ./model { Scene, random_book }
import ./samples { book_of, two_couples }

fn Shapes.position_in(edit self, scene: Scene, counts_waits: Bool) -> Position {
  var found = @position_of(scene.stances)
  if counts_waits {
    spots = scene.stances.map(stance => stance.spot).sorted()
    for id, stance in scene.stances {
      found.waits[lane_of(spots, stance.spot)] = u8(scene.waits[id])
    }
  }

  found
}

test "a shuffle does what its figure does, dancer by dancer" (seed: Int, choices: List<u8>) {
  sample = random_book(seed)
  counts_waits = sample.idle_limit is not none
  var shapes = Shapes {}, scene = Scene.opening(sample)
  finish = shapes.goal_of(sample.finish)
  for choice in choices {
    figure = sample.figures[Int(choice) % sample.figures.size].value
    before = shapes.position_in(scene, counts_waits)
    expect finish.has(before) == scene.is_in(sample.finish)

    after = if shapes.shuffle_of(0, figure, sample.idle_limit) is some(made) {
      made.after(before)
    } else {
      none
    }

    if scene.after(figure, sample.idle_limit) is some(next) {
      expect after == shapes.position_in(next, counts_waits)
      scene = next
    } else {
      expect after is none
    }
  }
}

test "a wait can reach the largest limit, and doesn't wrap past it" {
  text = two_couples.replace("idle 4", "idle 255").replace("beats 4", "beats 85")
  Repertoire { opening, shuffles, .. } = Repertoire.of(book_of(text).value)
  men_change = shuffles[2]
  var now = opening
  for _ in 0..3 {
    now = men_change.after(now) else panic("255 beats are allowed")
  }

  expect now.waits[..4] == [0, 0, 255, 255]
  expect men_change.after(now) is none
}

test "a figure that's longer than the limit is left out, unless everybody dances it" {
  kept = Repertoire.of(book_of(two_couples.replace("idle 4", "idle 3")).value).shuffles
  expect kept.map(made => made.figure) == [0, 1, 5]
}
