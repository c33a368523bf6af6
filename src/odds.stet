// Guesses how well placed a set is to reach one end of the dance, and to grant the wishes on its
// way. It follows two dancers at a time through every run of figures that fills the music,
// leaving aside facings, waits, and repeats of all but a few key figures. The guesses only choose
// what's kept when room runs out, so a bad one can't make an answer wrong.
import ./agenda { Agenda, WishSet }
import ./course { Course, End, lanes_of }
import ./granting { Granting }
import ./homing { Homing }
import ./key_figures { KeySet, Keys }
import ./position { Row }

pub type Forecast {
  keys: Keys,

  // These are by how many stops there are to the end.
  homings: List<Homing>,
  grantings: List<Granting>,
}

// A forecast's guesses for one stop.
pub type Odds { pub readonly keys: read Keys, homing: read Homing, granting: read Granting }

// Takes how many states the hunt has room for.
pub fn Forecast.toward(end: End, agenda: Agenda, room: Size) -> Forecast {
  course = Course.toward(end, agenda)
  (keys, homings) = key_figures.choose(agenda, course, room)

  // A run only gets home if it has each key figure that's wished for, so those are counted already.
  grantings = granting.along(course, agenda, keys.owed_after(0))
  Forecast { keys, homings, grantings }
}

// Takes how many stops there are from here to the end. Beyond the horizon, the guesses stay the
// same.
pub fn Forecast.at(self, left: Size) -> Odds {
  foreseen = min(left, @homings.size - 1)
  Odds { keys: @keys, homing: @homings[foreseen], granting: @grantings[foreseen] }
}

// Only compare guesses for the same stop.
pub inline fn Odds.guess(self, lanes: Row, owed: WishSet, danced: KeySet) -> F64 {
  lane_of = lanes_of(lanes)
  @granting.lower(@homing.chance(lane_of, danced), lane_of, owed)
}
