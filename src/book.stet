// What the caller asks for: her dancers, her music, her figures, and where the dance has to end.
import ./floor { Facing, Floor, Spot, Stance, max_dancers }

// This is about nine hours of music.
pub const max_beats = 65_535

// The search counts each dancer's wait in one byte.
pub const max_idle_limit = 255

pub type Beats = Int where 1 <= it <= max_beats
pub type IdleLimit = Int where 0 <= it <= max_idle_limit

// A dancer's position in the book's list of them.
pub type DancerId = Int where 0 <= it < max_dancers

// The name is a couple's number and a role, as in 1M.
pub data Dancer { name: Text, opening: Stance }

// One spot of a formation: who may stand there, and which ways they may face.
pub data Place { spot: Spot, dancers: List<DancerId>, facings: List<Facing> }

// It has a place for each dancer, in reading order.
pub data Formation { name: Text, places: List<Place> }

// What one dancer does in a figure. One who isn't turned keeps the facing that they had.
pub data Part { from: Spot, to: Spot, turns_to: Facing? }

// A dancer who has no part stands idle for the whole figure.
pub data Figure {
  name: Text,
  beats: Beats,
  formations: List<Formation>,  // It may start from any of these. They all have the same spots.
  parts: List<Part>,
  meetings: List<List<Spot>>,  // Each is a group who all meet, by the spots that they start on.
}

pub data Book {
  floor: Floor,
  dancers: List<Dancer>,  // These are in reading order too.
  finish: Formation,      // Each place names one dancer.
  phrases: List<Beats>,
  idle_limit: IdleLimit?,
  figures: List<Frozen<Figure>>,
} where 1 <= dancers.size <= max_dancers
