// Why each dance that fits can be danced with a book's shuffles.
part of repertoire

spec fn Shapes.extends(self, earlier: Shapes) -> Bool {
  every spots, id in earlier.ids { @ids.get(spots) == id }
}

spec fn is_padded(lanes: Row, size: Int) -> Bool {
  every k in 0..lane_count { k < size or lanes[k] == u8(k) | 0x10 }
}

spec fn is_goal_for(goal: Goal, finish: Formation) -> Bool {
  goal.patience == ones
    and finish.places.size <= lane_count
    and is_padded(goal.lanes, finish.places.size)
    and every k, place in finish.places {
      place.dancers.size == 1
        and goal.lanes[k] & dancer_bits == place.dancers[0]
        and every facing in place.facings { goal.lanes[k] & facing_bit(facing) != 0 }
    }
}

// Each lane bans just the dancers and the facings that its place doesn't list.
spec fn is_gate_for(gate: Gate, formation: Formation) -> Bool {
  every k in 0..lane_count {
    if formation.places.get(k) is some(place) {
      is_gate_lane_for(gate, k, place, formation.places.size)
    } else {
      gate.low_dancers[k] == 0 and gate.high_dancers[k] == 0 and gate.facings[k] == 0
    }
  }
}

spec fn is_gate_lane_for(gate: Gate, k: Int, place: Place, size: Int) -> Bool {
  require 0 <= k < lane_count

  gate.facings[k] & dancer_bits == 0
    and (every facing: Facing {
      (gate.facings[k] & facing_bit(facing) == 0) == place.facings.has(facing)
    })
    and every id in 0..lane_count {
      gate.bans(k, u8(id)) == (id < size and not place.dancers.any(own => own == id))
    }
}

spec fn is_end(parts: [Part], before: [Spot], spot: Spot) -> Bool {
  parts.any(part => part.to == spot) or (before.has(spot) and not book.has_part(parts, spot))
}

spec fn is_too_long(figure: Figure, idle_limit: IdleLimit?) -> Bool {
  idle_limit is some(limit)
    and figure.beats > limit
    and any spot in figure.spots() { not book.has_part(figure.parts, spot) }
}

spec fn is_order(row: Row) -> Bool {
  every k in 0..lane_count {
    row[k] < lane_count and every i in 0..k { row[i] != row[k] }
  }
}

spec fn is_unturned(made: Shuffle, k: Int) -> Bool {
  require 0 <= k < lane_count

  made.kept[k] == 0xff and made.turn[k] == 0
}

spec fn counts_no_wait(made: Shuffle, k: Int) -> Bool {
  require 0 <= k < lane_count

  made.idle[k] == 0 and made.added_wait[k] == 0 and made.patience[k] == 0xff
}

spec fn is_untouched(made: Shuffle, k: Int) -> Bool {
  0 <= k < lane_count and made.source[k] == k and is_unturned(made, k) and counts_no_wait(made, k)
}

// Lane k is for whoever ends the figure on this spot.
spec fn is_lane_for(
  made: Shuffle,
  k: Int,
  figure: Figure,
  spot: Spot,
  idle_limit: IdleLimit?,
) -> Bool {
  if not (0 <= k < lane_count) { return false }
  from = figure.spots().get(made.source[k]) else return false
  if book.has_part(figure.parts, from) {
    return counts_no_wait(made, k) and any part in figure.parts {
      part.from == from
        and part.to == spot
        and if part.turns_to is some(facing) {
          made.kept[k] == dancer_bits and made.turn[k] == facing_bit(facing)
        } else {
          is_unturned(made, k)
        }
    }
  }

  from == spot
    and is_unturned(made, k)
    and if idle_limit is some(limit) {
      made.idle[k] == 0xff
        and made.added_wait[k] == figure.beats
        and made.patience[k] + figure.beats == limit
    } else {
      counts_no_wait(made, k)
    }
}

spec fn has_lanes_for(
  made: Shuffle,
  figure: Figure,
  after: [Spot],
  idle_limit: IdleLimit?,
) -> Bool {
  after.size == figure.spots().size
    and after.size <= lane_count
    and are_rising(after)
    and (every k, spot in after { is_lane_for(made, k, figure, spot, idle_limit) })
    and every k in after.size..lane_count { is_untouched(made, k) }
}

spec fn has_gates_for(made: Shuffle, figure: Figure) -> Bool {
  made.gates.size == figure.formations.size
    and every i, formation in figure.formations { is_gate_for(made.gates[i], formation) }
}

spec fn is_shuffle_for(
  made: Shuffle,
  shapes: Shapes,
  figure: Figure,
  idle_limit: IdleLimit?,
) -> Bool {
  made.beats == figure.beats
    and has_gates_for(made, figure)
    and shapes.ids.get(figure.spots()) == made.from_shape
    and any after: List<Spot> {
      shapes.ids.get(after) == made.to_shape and has_lanes_for(made, figure, after, idle_limit)
    }
}

spec fn has_shuffle(
  shuffles: [Shuffle],
  shapes: Shapes,
  index: Int,
  figure: Figure,
  idle_limit: IdleLimit?,
) -> Bool {
  is_too_long(figure, idle_limit) or any made in shuffles {
    made.figure == index and is_shuffle_for(made, shapes, figure, idle_limit)
  }
}

proof fn shuffles_stay(
  earlier: [Shuffle],
  earlier_shapes: Shapes,
  shuffles: [Shuffle],
  shapes: Shapes,
  figures: [Frozen<Figure>],
  idle_limit: IdleLimit?,
) {
  require earlier.is_prefix_of(shuffles), shapes.extends(earlier_shapes)
  require every i, figure in figures {
    has_shuffle(earlier, earlier_shapes, i, figure.value, idle_limit)
  }

  claim every i, figure in figures { has_shuffle(shuffles, shapes, i, figure.value, idle_limit) }
}

spec fn end_of(parts: [Part], spot: Spot) -> Spot {
  parts.first_where(part => part.from == spot)?.to else spot
}

spec fn start_of(parts: [Part], spot: Spot) -> Spot {
  parts.first_where(part => part.to == spot)?.from else spot
}

proof fn ends_match(parts: [Part], before: [Spot], standing: [Spot]) {
  spec ends = standing + parts.map(part => part.to)
  spec after = ends.sorted()

  require are_rising(before), book.keep_apart(parts, before)
  require standing == before.filter(spot => not parts.any(part => part.from == spot))

  claim after.size == before.size and are_rising(after)
  claim every spot in after { is_end(parts, before, spot) }

  pigeonhole(before, spot => end_of(parts, spot), ends)
  pigeonhole(ends, spot => start_of(parts, spot), before)
}

proof fn sources_differ(made: Shuffle, figure: Figure, after: [Spot], idle_limit: IdleLimit?) {
  require figure.is_for(after.size), has_lanes_for(made, figure, after, idle_limit)
  claim is_order(made.source)
}

proof fn is_made(
  made: Shuffle,
  shapes: Shapes,
  figure: Figure,
  after: List<Spot>,
  idle_limit: IdleLimit?,
) {
  require made.beats == figure.beats,
    has_gates_for(made, figure),
    has_lanes_for(made, figure, after, idle_limit)
  require shapes.ids.get(figure.spots()) == made.from_shape, shapes.ids.get(after) == made.to_shape
  require every k in 0..lane_count {
    made.source[k] < lane_count and made.target[made.source[k]] == k
  }

  require every k in 0..lane_count {
    made.target[k] < lane_count and made.source[made.target[k]] == k
  }

  claim is_shuffle_for(made, shapes, figure, idle_limit)
    and made.is_well_formed()
    and made.has_limit(idle_limit else 0)
}

// The position is how the set stands, on these spots, once the figures have been danced.
spec fn shows(position: Position, spots: [Spot], book: Book, dance: [Frozen<Figure>]) -> Bool {
  spots.size == book.dancers.size
    and are_rising(spots)
    and is_padded(position.lanes, spots.size)
    and (every k in spots.size..lane_count { position.waits[k] == 0 })
    and every k, spot in spots {
      shows_dancer(position.lanes[k], position.waits[k], spot, book, dance)
    }
}

spec fn shows_dancer(lane: u8, wait: u8, spot: Spot, book: Book, dance: [Frozen<Figure>]) -> Bool {
  dancer = book.dancers.get(lane & dancer_bits) else return false
  stance = rules.stance_after(dancer.opening, dance)
  stance.spot == spot
    and lane & facing_bits == facing_bit(stance.facing)
    and wait == if book.idle_limit is none { 0 } else { rules.wait_after(dancer.opening, dance) }
}

// A set that's in a formation stands on all of its spots, each in that spot's place.
proof fn stands_in(
  position: Position,
  spots: [Spot],
  book: Book,
  dance: [Frozen<Figure>],
  formation: Formation,
) {
  require shows(position, spots, book, dance), rules.ends_in(book, dance, formation)
  require formation.places.size == spots.size, are_rising(formation.spots())
  claim spots == formation.spots()
  claim every k, place in formation.places { takes(place, position.lanes[k]) }

  pigeonhole(spots, spot => spot, formation.spots())
  same_members_sorted(spots, formation.spots(), (a, b) => a < b)
}

spec fn takes(place: Place, lane: u8) -> Bool {
  place.dancers.any(id => id == lane & dancer_bits)
    and any facing in place.facings { lane & facing_bits == facing_bit(facing) }
}

proof fn gate_opens(gate: Gate, formation: Formation, lanes: Row) {
  require is_gate_for(gate, formation), formation.places.size <= lane_count
  require every k, place in formation.places { takes(place, lanes[k]) }
  claim gate.takes_dancers(lanes) and gate.takes_facings(lanes)
}

proof fn goal_is_met(goal: Goal, finish: Formation, position: Position) {
  require is_goal_for(goal, finish),
    is_padded(position.lanes, finish.places.size),
    goal.shape == position.shape
  require every k, place in finish.places { takes(place, position.lanes[k]) }
  claim goal.has(position)
}

proof fn lane_follows(
  made: Shuffle,
  k: Int,
  spot: Spot,
  book: Book,
  dance: [Frozen<Figure>],
  lane: u8,
  wait: u8,
) {
  require dance.size > 0, 0 <= k < lane_count

  spec figure = dance[dance.size - 1].value

  require figure.parts.all_distinct(part => part.from),
    is_lane_for(made, k, figure, spot, book.idle_limit)
  require shows_dancer(lane, wait, figure.spots()[made.source[k]], book, dance[..dance.size - 1])
  require if book.idle_limit is some(limit) {
    every dancer in book.dancers { rules.wait_after(dancer.opening, dance) <= limit }
  }

  claim wait <= made.patience[k]
  claim shows_dancer(
    (lane & made.kept[k]) | made.turn[k],
    (wait & made.idle[k]) +% made.added_wait[k],
    spot,
    book,
    dance,
  )

  prove ((lane & made.kept[k]) | made.turn[k]) & dancer_bits == lane & dancer_bits
}

proof fn shuffle_follows(
  made: Shuffle,
  after: [Spot],
  book: Book,
  dance: [Frozen<Figure>],
  from: Position,
  to: Position,
) {
  require dance.size > 0

  spec figure = dance[dance.size - 1].value

  require figure.is_for(book.dancers.size), has_lanes_for(made, figure, after, book.idle_limit)
  require shows(from, figure.spots(), book, dance[..dance.size - 1]), made.gives(from, to)
  require if book.idle_limit is some(limit) {
    every dancer in book.dancers { rules.wait_after(dancer.opening, dance) <= limit }
  }

  claim from.has_facings()
    and every k in 0..lane_count { from.waits[made.source[k] & 15] <= made.patience[k] }
  claim shows(to, after, book, dance)

  prove every k, spot in after {
    from.waits[made.source[k] & 15] <= made.patience[k]
      and shows_dancer(to.lanes[k], to.waits[k], spot, book, dance)
  } by {
    lane_follows(made, k, spot, book, dance, from.lanes[made.source[k]], from.waits[made.source[k]])
  }
}

spec fn is_shown(made: Repertoire, shapes: Shapes, book: Book, dance: [Frozen<Figure>]) -> Bool {
  any position: Position {
    any spots: List<Spot> {
      made.reaches(book, dance, position)
        and shapes.ids.get(spots) == position.shape
        and shows(position, spots, book, dance)
    }
  }
}

spec fn is_repertoire_for(made: Repertoire, shapes: Shapes, book: Book) -> Bool {
  book.is_well_formed()
    and shapes.ids.get(book.dancers.map(dancer => dancer.opening.spot)) == made.opening.shape
    and made.opening.waits == zeros
    and is_padded(made.opening.lanes, book.dancers.size)
    and (every k, dancer in book.dancers {
      made.opening.lanes[k] == u8(k) | facing_bit(dancer.opening.facing)
    })
    and shapes.ids.get(book.finish.spots()) == made.finish.shape
    and is_goal_for(made.finish, book.finish)
    and every i, figure in book.figures {
      has_shuffle(made.shuffles, shapes, i, figure.value, book.idle_limit)
    }
}

proof fn one_more_figure(
  made: Repertoire,
  shapes: Shapes,
  book: Book,
  dance: [Frozen<Figure>],
  from: Position,
  spots: List<Spot>,
  formation: Formation,
) {
  require dance.size > 0

  spec figure = dance[dance.size - 1].value
  spec earlier = dance[..dance.size - 1]

  require figure.is_for(book.dancers.size),
    any i, own in book.figures {
      own == dance[dance.size - 1]
        and has_shuffle(made.shuffles, shapes, i, figure, book.idle_limit)
    }

  require made.reaches(book, earlier, from),
    shapes.ids.get(spots) == from.shape,
    shows(from, spots, book, earlier)
  require figure.formations.has(formation), rules.ends_in(book, earlier, formation)
  require if book.idle_limit is some(limit) {
    every dancer in book.dancers { rules.wait_after(dancer.opening, dance) <= limit }
  }

  claim is_shown(made, shapes, book, dance)

  stands_in(from, spots, book, earlier, formation)
  prove spots == figure.spots()
  prove every own in made.shuffles {
    every after: List<Spot> {
      if book.figures.get(own.figure) == dance[dance.size - 1]
          and is_shuffle_for(own, shapes, figure, book.idle_limit)
          and shapes.ids.get(after) == own.to_shape
          and has_lanes_for(own, figure, after, book.idle_limit) {
        is_shown(made, shapes, book, dance)
      }
    }
  } by {
    to = own.apply(from)
    shuffle_follows(own, after, book, dance, from, to)
    prove every i, allowed in figure.formations {
      if allowed == formation {
        own.gates[i].takes_dancers(from.lanes) and own.gates[i].takes_facings(from.lanes)
      }
    } by {
      gate_opens(own.gates[i], formation, from.lanes)
    }

    prove own.leads(from, to) and ends_with(book, dance, own, from)
  }
}

proof fn start_is_shown(
  made: Repertoire,
  shapes: Shapes,
  book: Book,
  dance: [Frozen<Figure>],
  n: Int,
) {
  require is_repertoire_for(made, shapes, book), rules.fits(book, dance), 0 <= n <= dance.size
  claim is_shown(made, shapes, book, dance[..n])
  decreases n

  if n == 0 {
    prove shows(made.opening, book.dancers.map(dancer => dancer.opening.spot), book, dance[..0])
  } else {
    start_is_shown(made, shapes, book, dance, n - 1)
    prove every from: Position {
      every spots: List<Spot> {
        every formation in dance[n - 1].formations {
          if made.reaches(book, dance[..n - 1], from)
              and shapes.ids.get(spots) == from.shape
              and shows(from, spots, book, dance[..n - 1])
              and rules.ends_in(book, dance[..n - 1], formation) {
            is_shown(made, shapes, book, dance[..n])
          }
        }
      }
    } by {
      one_more_figure(made, shapes, book, dance[..n], from, spots, formation)
    }
  }
}

proof fn every_dance_is_reached(book: Book, made: Repertoire, shapes: Shapes) {
  require is_repertoire_for(made, shapes, book)
  claim every dance: List<Frozen<Figure>> {
    if rules.fits(book, dance) {
      any end: Position { made.reaches(book, dance, end) and made.finish.has(end) }
    }
  } by {
    start_is_shown(made, shapes, book, dance, dance.size)
    prove every end: Position {
      every spots: List<Spot> {
        if shapes.ids.get(spots) == end.shape and shows(end, spots, book, dance) {
          made.finish.has(end)
        }
      }
    } by {
      stands_in(end, spots, book, dance, book.finish)
      goal_is_met(made.finish, book.finish, end)
    }
  }
}

proof fn bans_by_bit(gate: Gate, k: Int, banned: u16) {
  require 0 <= k < lane_count, [gate.low_dancers[k], gate.high_dancers[k]] == banned.le_bytes()
  claim every id in 0..lane_count { gate.bans(k, u8(id)) == has_bit32(banned, id) }
}
