// Works out whether the dancers can fill a formation. It casts one place at a time, and if everyone
// whom a place allows is taken, it moves some of them to other places to make room.
import ./book { DancerId, Formation, Place, is_cast_for }

pub fn can_fill(formation: Formation) -> Bool {
  claim result == formation.can_be_filled()

  places = formation.places
  var cast = List<DancerId>()
  for done, place in places {
    // The places so far stay filled, though who fills them may change.
    invariant cast.size == done and is_cast_for(cast, places)

    var asked = List<DancerId>()
    id = free_one(place, places, edit cast, edit asked) else {
      proof too_few_to_go_round(places, cast, asked)
      return false
    }

    cast.push(id)
  }

  true
}

// Returns a dancer whom this place allows, and who by then has no other. Those who have already
// been asked to move aren't asked again.
fn free_one(
  place: Place,
  places: [Place],
  edit cast: List<DancerId>,
  edit asked: List<DancerId>,
) -> DancerId? {
  proved require is_cast_for(cast, places) and asked.all_distinct(id => id)
  claim cast.size == (old cast).size and is_cast_for(cast, places) and asked.all_distinct(id => id)
  claim every id in old asked { asked.has(id) }
  claim every i, id in old cast {
    if result is none or (old asked).has(id) { cast[i] == id }
  }

  claim if result is some(id) {
    place.dancers.has(id) and not cast.has(id)
  } else {
    are_all_asked(place, asked)
      and every id in asked { (old asked).has(id) or is_stuck(id, places, cast, asked) }
  }

  for id in place.dancers {
    if asked.has(id) { continue }
    asked.push(id)
    held = cast.find(id) else return id
    if free_one(places[held], places, edit cast, edit asked) is some(stand_in) {
      cast[held] = stand_in
      return id
    }
  }

  none
}

spec fn are_all_asked(place: Place, asked: [DancerId]) -> Bool {
  every id in place.dancers { asked.has(id) }
}

// This dancer has a place, and everyone who could take it has been asked.
spec fn is_stuck(id: DancerId, places: [Place], cast: [DancerId], asked: [DancerId]) -> Bool {
  any i, own in cast {
    own == id and i < places.size and are_all_asked(places[i], asked)
  }
}

// The stuck dancers' own places take all of them, however those are cast. That leaves nobody for
// the next place.
proof fn too_few_to_go_round(places: [Place], cast: [DancerId], asked: [DancerId]) {
  require is_cast_for(cast, places), cast.size < places.size, asked.all_distinct(id => id)
  require are_all_asked(places[cast.size], asked)
  require every id in asked { is_stuck(id, places, cast, asked) }
  claim every whole: List<DancerId> {
    not (whole.size == places.size and is_cast_for(whole, places))
  } by {
    if whole.size == places.size and is_cast_for(whole, places) {
      pigeonhole(asked, id => whole.get(cast.find(id) else 0) else 0, asked)
    }
  }
}
