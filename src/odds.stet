// Guesses how well placed a set is to reach one end of the dance, and to grant the wishes on its
// way. It follows two dancers at a time through every run of figures that fills the music,
// leaving aside facings, waits, and repeats of all but a few key figures. The guesses only choose
// what's kept when room runs out, so a bad one can't make an answer wrong.
import parallel
import random
import ./agenda { Agenda, Call, Couple, WishSet }
import ./course { Course, End, Leg, lanes_of, welcome_for }
import ./key_figures { KeySet, Keys, max_keys }
import ./position { Row, lane_count, shuffled }

// A forecast may hold this many numbers for each state that its hunt has room for.
const numbers_per_state = 2

// Couples travel together, so eight of their chances of getting home count as five separate ones.
const couple_weight = 5.0 / 8.0

// This many runs are drawn, to see which figure the guesses count on repeating.
const trial_runs = 100

// No chance is taken to be lower, so that what looks hopeless can still be ranked.
const least_chance = 1e-12

type Grid = [[F64; lane_count]; lane_count]

const zeros: Grid = [[0.0; lane_count]; lane_count]

// A wish, and the dancers whom it depends on. One to include a figure follows just any dancer.
type Aim { wishes: WishSet, a: Size, b: Size }

// The chance of granting it, by the lanes of its two dancers.
type Chances { aim: Aim, by_lanes: Grid }

// The runs from one stop to the end, and those that take each couple home, by its two lanes.
// They're first counted, and then turned into chances.
type Homes { runs: F64, by_couple: List<(Couple, Grid)> }

// The guesses for one stop. `homes` is by the key figures that have been danced, and `wishes` has
// those that no key figure grants.
pub type Odds { pub readonly keys: Keys, homes: List<Homes>, wishes: List<Chances> = [] }

pub type Forecast { by_distance: List<Odds> }

// Takes how many states the hunt has room for.
pub fn Forecast.toward(end: End, agenda: Agenda, room: Size) -> Forecast {
  course = Course.toward(end, agenda)
  numbers = course.legs.size * agenda.couples.size * lane_count * lane_count
  key_limit = keys_that_fit(numbers, room)
  var keys = wished_keys(agenda, key_limit)
  var by_distance = odds_of_homes(course, agenda.couples, keys)
  while not keys.may_repeat and keys.count() < key_limit {
    index = most_repeated(course, by_distance) else break
    keys.add(agenda.calls[index])
    by_distance = odds_of_homes(course, agenda.couples, keys)
  }

  aims = aims_of(agenda).filter(aim => aim.wishes & keys.owed_after(0) == 0)
  by_aim = parallel.map(aims, aim => chances_of(aim, course))
  for left, edit odds in by_distance { odds.wishes = by_aim.map(own => own[left]) }
  Forecast { by_distance }
}

// Takes how many numbers a forecast holds if it has no key figures.
fn keys_that_fit(numbers: Size, room: Size) -> Size {
  var count: Size = 0
  while count < max_keys and numbers << (count + 1) <= room * numbers_per_state { count += 1 }
  count
}

// The figures that are wished for are key, as far as there's room. The choosiest come first. With
// no repeats, a third of the room is left for others.
fn wished_keys(agenda: Agenda, limit: Size) -> Keys {
  var keys = Keys.new(agenda.opening.used.is_empty())
  var wished = agenda.calls.filter(call => call.grants != 0)
  wished.sort_by(call => welcome_for(call, :finish, agenda).sum(dancers => dancers.count_ones()))
  spare = if keys.may_repeat { 0 } else { limit / 3 }
  for call in wished.first_items(limit - spare) { keys.add(call) }
  keys
}

// Draws runs from the start of the course, each as often as the guesses favor it. Returns
// the call that they repeat most, if any.
fn most_repeated(course: Course, by_distance: [Odds]) -> Size? {
  var rng = random.new(1), repeats = Map<Size, Int>()
  for _ in 0..trial_runs {
    var left = course.legs.size - 1
    var lanes = copy course.start
    var danced: KeySet = 0
    var seen = Set<Size>()
    while left > 0 {
      steps = course.legs[left].filter_map(leg => {
        then = try by_distance[left].keys.after(danced, leg.call)
        (leg, shuffled(lanes, lanes_of(leg.lanes)), then)
      })

      weights = steps.map(((leg, after, then)) => by_distance[leg.left].guess(after, 0, then))
      (leg, after, then) = steps[rng.weighted(weights) else break]
      if not seen.add(leg.index) { repeats.increment(leg.index) }
      (left, lanes, danced) = (leg.left, after, then)
    }
  }

  repeats.entry_list().max_by(entry => entry.value)?.key
}

// Takes how many stops there are from here to the end. Beyond the horizon, the guesses stay the
// same.
pub fn Forecast.at(self, left: Size) -> read Odds { @by_distance[min(left, @by_distance.size - 1)] }

// Only compare guesses for the same stop.
pub inline fn Odds.guess(self, lanes: Row, owed: WishSet, danced: KeySet) -> F64 {
  lane_of = lanes_of(lanes)
  homes = @homes[danced]
  var chance = homes.runs
  for ((a, b), grid) in homes.by_couple { chance *= grid[lane_of[a]][lane_of[b]] }
  for own in @wishes {
    if own.aim.wishes & owed != 0 {
      chance *= own.by_lanes[lane_of[own.aim.a]][lane_of[own.aim.b]]
    }
  }

  chance
}

fn aims_of(agenda: Agenda) -> List<Aim> {
  var aims = agenda.calls.map(call => Aim { wishes: call.grants, a: 0, b: 0 })
  for b in 0..lane_count {
    for a in 0..b { aims.push(Aim { wishes: agenda.meetings[a][b], a, b }) }
  }

  aims.filter(aim => aim.wishes != 0)
}

// It counts only the runs that have each key figure as often as the wishes allow.
fn odds_of_homes(course: Course, couples: [Couple], keys: Keys) -> List<Odds> {
  key_sets = List.filled_by(1 << keys.count(), danced => KeySet(danced))
  var by_distance = List<Odds>()
  for left, own in course.legs {
    counts = parallel.map(key_sets, danced => {
      var sum = Homes { runs: 0.0, by_couple: couples.map(couple => (couple, zeros)) }
      if left == 0 and keys.owed_after(danced) == 0 {
        sum.runs = 1.0
        for edit ((a, b), grid) in sum.by_couple {
          grid[course.home_lanes[a]][course.home_lanes[b]] = 1.0
        }
      }

      for leg in own {
        then = keys.after(danced, leg.call) else continue
        sum.add(leg, by_distance[leg.left].homes[then])
      }

      sum
    })

    by_distance.push(Odds { keys, homes: counts })
  }

  for edit odds in by_distance {
    all_runs = odds.homes.sum(own => own.runs)
    for edit own in odds.homes { own.turn_into_chances(all_runs) }
  }

  by_distance
}

// Counts the runs that begin with this leg, and go on as one of the rest.
fn Homes.add(edit self, leg: Leg, rest: Homes) {
  @runs += rest.runs
  for n, ((a, b), later) in rest.by_couple {
    edit grid = @by_couple[n].1
    for i in 0..lane_count {
      if (leg.welcome[i] >> a) & 1 == 0 { continue }
      for j in 0..lane_count {
        if (leg.welcome[j] >> b) & 1 == 1 { grid[i][j] += later[leg.lanes[i]][leg.lanes[j]] }
      }
    }
  }
}

fn Homes.turn_into_chances(edit self, all_runs: F64) {
  runs = @runs
  @runs = chance_of(runs, all_runs)
  for edit (_, grid) in @by_couple {
    for edit row in grid {
      for edit count in row { count = chance_of(count, runs).pow(couple_weight) }
    }
  }
}

// Of the runs that take the aim's dancers home, it works out how many grant it.
fn chances_of(aim: Aim, course: Course) -> List<Chances> {
  Course { end, home_lanes, legs, .. } = course
  var runs = List.filled(legs.size, zeros), granting = List.filled(legs.size, zeros)
  runs[0][home_lanes[aim.a]][home_lanes[aim.b]] = 1.0
  for left, own in legs {
    for leg in own {
      grants = where_granted(aim, leg.call)
      for i in 0..lane_count {
        for j in 0..lane_count {
          (p, q) = (leg.lanes[i], leg.lanes[j])
          is_granted = if end is :finish { grants[i][j] } else { grants[p][q] }
          count = runs[leg.left][p][q]
          runs[left][i][j] += count
          granting[left][i][j] += if is_granted { count } else { granting[leg.left][p][q] }
        }
      }
    }
  }

  List.filled_by(legs.size, left => {
    var by_lanes = zeros
    for i in 0..lane_count {
      for j in 0..lane_count {
        by_lanes[i][j] = chance_of(granting[left][i][j], runs[left][i][j])
      }
    }

    Chances { aim, by_lanes }
  })
}

// Says whether the figure grants the aim, by the lanes that its dancers begin it in.
fn where_granted(aim: Aim, call: Call) -> [[Bool; lane_count]; lane_count] {
  var grants = [[call.grants & aim.wishes != 0; lane_count]; lane_count]
  if aim.a == aim.b { return grants }
  for (i, j) in call.pairs {
    grants[i][j] = true
    grants[j][i] = true
  }

  grants
}

fn chance_of(count: F64, total: F64) -> F64 {
  if count == 0.0 { least_chance } else { max(count / total, least_chance) }
}
