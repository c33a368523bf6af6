// Guesses a set's chance of granting the wishes that it still owes, on its way to the end of a
// course.
import parallel
import ./agenda { Agenda, Call, WishSet }
import ./course { Course }
import ./grid { Grid, chance_of, zeros }
import ./position { Row, lane_count }

// A wish, and the dancers whom it depends on. One to include a figure follows just any dancer.
type Aim { wishes: WishSet, a: Size, b: Size }

// The chance of granting it, by the lanes of its two dancers.
type AimChances { aim: Aim, by_lanes: Grid }

// The guesses for one stop.
pub type Granting { by_aim: List<AimChances> }

// Returns the guesses for each stop, by how far it is from the end. They leave out these wishes.
pub fn along(course: Course, agenda: Agenda, left_out: WishSet) -> List<Granting> {
  aims = aims_of(agenda).filter(aim => aim.wishes & left_out == 0)
  by_aim = parallel.map(aims, aim => chances_of(aim, course))
  List.filled_by(course.legs.size, left => Granting { by_aim: by_aim.map(own => own[left]) })
}

// Lowers a chance by that of granting each wish that's owed. Takes each dancer's lane.
pub inline fn Granting.lower(self, chance: F64, lane_of: Row, owed: WishSet) -> F64 {
  var lowered = chance
  for own in @by_aim {
    if own.aim.wishes & owed != 0 {
      lowered *= own.by_lanes[lane_of[own.aim.a]][lane_of[own.aim.b]]
    }
  }

  lowered
}

fn aims_of(agenda: Agenda) -> List<Aim> {
  var aims = agenda.calls.map(call => Aim { wishes: call.grants, a: 0, b: 0 })
  for b in 0..lane_count {
    for a in 0..b { aims.push(Aim { wishes: agenda.meetings[a][b], a, b }) }
  }

  aims.filter(aim => aim.wishes != 0)
}

// Of the runs that take the aim's dancers home, it works out how many grant it.
fn chances_of(aim: Aim, course: Course) -> List<AimChances> {
  Course { end, home_lanes, legs, .. } = course
  var runs = List.filled(legs.size, zeros), granting = List.filled(legs.size, zeros)
  runs[0][home_lanes[aim.a]][home_lanes[aim.b]] = 1.0
  for left, own in legs {
    for leg in own {
      grants = where_granted(aim, leg.call)
      for i in 0..lane_count {
        for j in 0..lane_count {
          (p, q) = (leg.lanes[i], leg.lanes[j])
          is_granted = if end is :finish { grants[i][j] } else { grants[p][q] }
          count = runs[leg.left][p][q]
          runs[left][i][j] += count
          granting[left][i][j] += if is_granted { count } else { granting[leg.left][p][q] }
        }
      }
    }
  }

  List.filled_by(legs.size, left => {
    var by_lanes = zeros
    for i in 0..lane_count {
      for j in 0..lane_count {
        by_lanes[i][j] = chance_of(granting[left][i][j], runs[left][i][j])
      }
    }

    AimChances { aim, by_lanes }
  })
}

// Says whether the figure grants the aim, by the lanes that its dancers begin it in.
fn where_granted(aim: Aim, call: Call) -> [[Bool; lane_count]; lane_count] {
  var grants = [[call.grants & aim.wishes != 0; lane_count]; lane_count]
  if aim.a == aim.b { return grants }
  for (i, j) in call.pairs {
    grants[i][j] = true
    grants[j][i] = true
  }

  grants
}
