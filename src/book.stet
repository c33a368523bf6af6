// What the caller asks for: her dancers, her music, her figures, and where the dance has to end.
import ./floor { Facing, Floor, Spot, Stance, max_dancers }

// This is about nine hours of music.
pub const max_beats = 65_535

// The search counts each dancer's wait in one byte.
pub const max_idle_limit = 255

pub const max_wishes = 64

pub type Beats = Int where 1 <= it <= max_beats
pub type IdleLimit = Int where 0 <= it <= max_idle_limit

// A dancer's position in the book's list of them.
pub type DancerId = Int where 0 <= it < max_dancers

// The name is a couple's number and a role, as in 1M.
pub data Dancer { name: Text, opening: Stance }

// One spot of a formation: who may stand there, and which ways they may face.
pub data Place { spot: Spot, dancers: List<DancerId>, facings: List<Facing> }

// It has a place for each dancer, in reading order.
pub data Formation { name: Text, places: List<Place> }

// What one dancer does in a figure. One who isn't turned keeps the facing that they had.
pub data Part { from: Spot, to: Spot, turns_to: Facing? }

// A dancer who has no part stands idle for the whole figure.
pub data Figure {
  name: Text,
  beats: Beats,
  formations: List<Formation>,  // It may start from any of these. They all have the same spots.
  parts: List<Part>,
  meetings: List<List<Spot>>,  // Each is a group who all meet, by the spots that they start on.
}

// Figures are given by name, and beats are numbered from 1.
pub type Wish = include(Text) | omit(Text) | at(Beats, Text) | meet(DancerId, DancerId) | no_repeats

// A wish, and the line of the caller's file that first gives it.
pub data Wished { wish: Wish, line: Int }

pub data Book {
  floor: Floor,
  dancers: List<Dancer>,  // These are in reading order too.
  finish: Formation,      // Each place names one dancer.
  phrases: List<Beats>,
  idle_limit: IdleLimit?,
  figures: List<Frozen<Figure>>,
  wishes: List<Wished> = [],
} where 1 <= dancers.size <= max_dancers and wishes.size <= max_wishes

// The reader only returns such books, and the search relies on that.
pub spec fn Book.is_well_formed(self) -> Bool {
  are_rising(@dancers.map(dancer => dancer.opening.spot))
    and @dancers.all_distinct(dancer => dancer.name)
    and @finish.is_finish_for(@dancers.size)
    and @phrases.size > 0
    and @figures.all_distinct(figure => figure.name)
    and every figure in @figures { figure.is_for(@dancers.size) }
}

// These are different spots, in reading order.
pub spec fn are_rising(spots: [Spot]) -> Bool {
  every j in 0..spots.size {
    every i in 0..j { spots[i] < spots[j] }
  }
}

pub spec fn Formation.spots(self) -> [Spot] { @places.map(place => place.spot) }

// Each place can be given a different dancer, whom it allows.
pub spec fn Formation.can_be_filled(self) -> Bool {
  any cast: List<DancerId> { cast.size == @places.size and is_cast_for(cast, @places) }
}

// These are different dancers for the first places, each of whom may stand there.
pub spec fn is_cast_for(cast: [DancerId], places: [Place]) -> Bool {
  cast.size <= places.size
    and cast.all_distinct(id => id)
    and every i, id in cast { places[i].dancers.has(id) }
}

// Each of that many dancers has one place, and nobody shares it.
pub spec fn Formation.is_finish_for(self, size: Int) -> Bool {
  @places.size == size
    and are_rising(@spots())
    and (every place in @places { place.dancers.size == 1 and place.dancers[0] < size })
    and @places.all_distinct(place => place.dancers)
}

pub spec fn Figure.spots(self) -> [Spot] {
  if @formations.first() is some(formation) { formation.spots() } else { [] }
}

// It starts from that many spots, and only those who have a part in it meet.
pub spec fn Figure.is_for(self, size: Int) -> Bool {
  @spots().size == size
    and are_rising(@spots())
    and (every formation in @formations { formation.spots() == @spots() })
    and keep_apart(@parts, @spots())
    and every spots in @meetings { is_meeting(spots, @parts) }
}

// Each part starts on its own one of the spots, and ends where nobody else ends or stands idle.
pub spec fn keep_apart(parts: [Part], spots: [Spot]) -> Bool {
  parts.all_distinct(part => part.from)
    and parts.all_distinct(part => part.to)
    and every part in parts {
      spots.has(part.from) and (not spots.has(part.to) or has_part(parts, part.to))
    }
}

pub spec fn has_part(parts: [Part], spot: Spot) -> Bool {
  any part in parts { part.from == spot }
}

pub spec fn is_meeting(spots: [Spot], parts: [Part]) -> Bool {
  spots.size >= 2
    and spots.all_distinct(spot => spot)
    and every spot in spots { has_part(parts, spot) }
}
