// Guesses a set's chance of getting home, which is to the end of a course. It follows each couple
// through the runs of figures that have each key figure as often as the wishes allow.
import parallel
import ./agenda { Couple }
import ./course { Course, Leg }
import ./grid { Grid, chance_of, zeros }
import ./key_figures { KeySet, Keys }
import ./position { Row, lane_count }

// Couples travel together, so eight of their chances of getting home count as five separate ones.
const couple_weight = 5.0 / 8.0

// How many runs lead from one stop to the end, and how many of them take each couple home, by the
// two lanes that it sets out from.
type Runs { count: F64, by_couple: List<(Couple, Grid)> }

// Those runs' share of all from their stop, and each couple's weighted chance of getting home.
pub data HomeChances { share: F64, by_couple: List<(Couple, Grid)> }

// The guesses for one stop, by the key figures that have been danced.
pub type Homing { pub readonly by_danced: List<HomeChances> }

// Returns the guesses for each stop, by how far it is from the end.
pub fn along(course: Course, couples: [Couple], keys: Keys) -> List<Homing> {
  var by_distance = List<Homing>()
  for by_danced in take count_runs(course, couples, keys) {
    all_runs = by_danced.sum(runs => runs.count)
    var chances = List<HomeChances>()
    for runs in take by_danced { chances.push(runs.into_chances(all_runs)) }
    by_distance.push(Homing { by_danced: chances })
  }

  by_distance
}

// Takes each dancer's lane.
pub inline fn Homing.chance(self, lane_of: Row, danced: KeySet) -> F64 {
  own = @by_danced[danced]
  var chance = own.share
  for ((a, b), grid) in own.by_couple { chance *= grid[lane_of[a]][lane_of[b]] }
  chance
}

// Returns the runs by their distance from the end, and then by the key figures danced before them.
fn count_runs(course: Course, couples: [Couple], keys: Keys) -> List<List<Runs>> {
  key_sets = List.filled_by(1 << keys.count(), danced => KeySet(danced))
  var by_distance = List<List<Runs>>()
  for left, legs in course.legs {
    by_danced = parallel.map(key_sets, danced => {
      var runs = Runs { count: 0.0, by_couple: couples.map(couple => (couple, zeros)) }
      if left == 0 and keys.owed_after(danced) == 0 { runs.add_empty_run(course.home_lanes) }
      for leg in legs {
        then = keys.after(danced, leg.call) else continue
        runs.add(leg, by_distance[leg.left][then])
      }

      runs
    })

    by_distance.push(by_danced)
  }

  by_distance
}

// The run with no figures takes home just those who are there already.
fn Runs.add_empty_run(edit self, home_lanes: Row) {
  @count += 1.0
  for edit ((a, b), grid) in @by_couple { grid[home_lanes[a]][home_lanes[b]] += 1.0 }
}

// Counts the runs that begin with this leg, and go on as one of the rest.
fn Runs.add(edit self, leg: Leg, rest: Runs) {
  @count += rest.count
  for n, ((a, b), later) in rest.by_couple {
    edit grid = @by_couple[n].1
    for i in 0..lane_count {
      if (leg.welcome[i] >> a) & 1 == 0 { continue }
      for j in 0..lane_count {
        if (leg.welcome[j] >> b) & 1 == 1 { grid[i][j] += later[leg.lanes[i]][leg.lanes[j]] }
      }
    }
  }
}

// It reuses the grids, which are most of a forecast's memory.
fn Runs.into_chances(take self, all_runs: F64) -> HomeChances {
  var by_couple = take @by_couple
  for edit (_, grid) in by_couple {
    for edit row in grid {
      for edit number in row { number = chance_of(number, @count).pow(couple_weight) }
    }
  }

  HomeChances { share: chance_of(@count, all_runs), by_couple }
}
