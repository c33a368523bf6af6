// What the caller asks for: her dancers, her music, and where the dance has to end.
import ./floor { Facing, Floor, Spot, Stance, max_dancers }

// This is about nine hours of music.
pub const max_beats = 65_535

// The search counts each dancer's wait in one byte.
pub const max_idle_limit = 255

pub type Beats = Int where 1 <= it <= max_beats
pub type IdleLimit = Int where 0 <= it <= max_idle_limit

// A dancer's position in the book's list of them.
pub type DancerId = Int where 0 <= it < max_dancers

// The name is a couple's number and a role, as in 1M.
pub data Dancer { name: Text, opening: Stance }

// One spot of a formation: who may stand there, and which ways they may face.
pub data Place { spot: Spot, dancers: List<DancerId>, facings: List<Facing> }

// It has a place for each dancer, in reading order.
pub data Formation { name: Text, places: List<Place> }

pub data Book {
  floor: Floor,
  dancers: List<Dancer>,  // These are in reading order too.
  finish: Formation,      // Each place names one dancer.
  phrases: List<Beats>,
  idle_limit: IdleLimit?,
} where 1 <= dancers.size <= max_dancers
