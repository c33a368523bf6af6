// Guesses how well placed a set is to reach one end of the dance, and to grant the wishes on its
// way. It follows two dancers at a time through every run of figures that fills the music,
// leaving aside facings, waits, and repeats of all but a few key figures. The guesses only choose
// what's kept when room runs out, so a bad one can't make an answer wrong.
import parallel
import ./agenda { Agenda, Call, WishSet }
import ./course { Course, End, lanes_of }
import ./grid { Grid, chance_of, zeros }
import ./homing { Homing }
import ./key_figures { KeySet, Keys }
import ./position { Row, lane_count }

// A wish, and the dancers whom it depends on. One to include a figure follows just any dancer.
type Aim { wishes: WishSet, a: Size, b: Size }

// The chance of granting it, by the lanes of its two dancers.
type Chances { aim: Aim, by_lanes: Grid }

// The guesses for one stop. `wishes` has those that no key figure grants.
pub type Odds { pub readonly keys: Keys, homing: Homing, wishes: List<Chances> }

pub type Forecast { by_distance: List<Odds> }

// Takes how many states the hunt has room for.
pub fn Forecast.toward(end: End, agenda: Agenda, room: Size) -> Forecast {
  course = Course.toward(end, agenda)
  (keys, homings) = key_figures.choose(agenda, course, room)
  aims = aims_of(agenda).filter(aim => aim.wishes & keys.owed_after(0) == 0)
  by_aim = parallel.map(aims, aim => chances_of(aim, course))
  var by_distance = List<Odds>()
  for left, own in take homings {
    by_distance.push(Odds { keys, homing: own, wishes: by_aim.map(chances => chances[left]) })
  }

  Forecast { by_distance }
}

// Takes how many stops there are from here to the end. Beyond the horizon, the guesses stay the
// same.
pub fn Forecast.at(self, left: Size) -> read Odds { @by_distance[min(left, @by_distance.size - 1)] }

// Only compare guesses for the same stop.
pub inline fn Odds.guess(self, lanes: Row, owed: WishSet, danced: KeySet) -> F64 {
  lane_of = lanes_of(lanes)
  var chance = @homing.chance(lane_of, danced)
  for own in @wishes {
    if own.aim.wishes & owed != 0 {
      chance *= own.by_lanes[lane_of[own.aim.a]][lane_of[own.aim.b]]
    }
  }

  chance
}

fn aims_of(agenda: Agenda) -> List<Aim> {
  var aims = agenda.calls.map(call => Aim { wishes: call.grants, a: 0, b: 0 })
  for b in 0..lane_count {
    for a in 0..b { aims.push(Aim { wishes: agenda.meetings[a][b], a, b }) }
  }

  aims.filter(aim => aim.wishes != 0)
}

// Of the runs that take the aim's dancers home, it works out how many grant it.
fn chances_of(aim: Aim, course: Course) -> List<Chances> {
  Course { end, home_lanes, legs, .. } = course
  var runs = List.filled(legs.size, zeros), granting = List.filled(legs.size, zeros)
  runs[0][home_lanes[aim.a]][home_lanes[aim.b]] = 1.0
  for left, own in legs {
    for leg in own {
      grants = where_granted(aim, leg.call)
      for i in 0..lane_count {
        for j in 0..lane_count {
          (p, q) = (leg.lanes[i], leg.lanes[j])
          is_granted = if end is :finish { grants[i][j] } else { grants[p][q] }
          count = runs[leg.left][p][q]
          runs[left][i][j] += count
          granting[left][i][j] += if is_granted { count } else { granting[leg.left][p][q] }
        }
      }
    }
  }

  List.filled_by(legs.size, left => {
    var by_lanes = zeros
    for i in 0..lane_count {
      for j in 0..lane_count {
        by_lanes[i][j] = chance_of(granting[left][i][j], runs[left][i][j])
      }
    }

    Chances { aim, by_lanes }
  })
}

// Says whether the figure grants the aim, by the lanes that its dancers begin it in.
fn where_granted(aim: Aim, call: Call) -> [[Bool; lane_count]; lane_count] {
  var grants = [[call.grants & aim.wishes != 0; lane_count]; lane_count]
  if aim.a == aim.b { return grants }
  for (i, j) in call.pairs {
    grants[i][j] = true
    grants[j][i] = true
  }

  grants
}
