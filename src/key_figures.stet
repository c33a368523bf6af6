// The few figures that a forecast keeps track of, because its guesses depend on whether they've
// been danced.
import random
import ./agenda { Agenda, Call, State, WishSet }
import ./course { Course, lanes_of, welcome_for }
import ./homing { Homing }
import ./position { lane_count, shuffled }

// Each one doubles the time and the memory that a forecast takes.
const max_keys = 5

// A forecast may hold this many numbers for each state that its hunt has room for.
pub const numbers_per_state = 2

// This many runs are drawn, to see which figure the guesses count on repeating.
const trial_runs = 100

// It has a bit for each key figure, by its position in the list of them.
pub type KeySet = u8

// `grants` has the wishes to include it.
data Key { figure: Size, grants: WishSet }

pub type Keys { all: List<Key>, may_repeat: Bool } where all.size <= max_keys

// Chooses the key figures for a hunt that has room for this many states. That takes guessing at the
// chances of getting home, so it also returns those for the keys that it chose.
pub fn choose(agenda: Agenda, course: Course, room: Size) -> (Keys, List<Homing>) {
  limit = keys_that_fit(agenda, course, room)
  var keys = wished_keys(agenda, limit)
  loop {
    homings = homing.along(course, agenda.couples, keys)
    if keys.may_repeat or keys.count() == limit { return (keys, homings) }
    index = most_repeated(course, keys, homings) else return (keys, homings)
    keys.add(agenda.calls[index])
  }
}

fn keys_that_fit(agenda: Agenda, course: Course, room: Size) -> Size {
  numbers = course.legs.size * agenda.couples.size * lane_count * lane_count  // with no keys
  var count: Size = 0
  while count < max_keys and numbers << (count + 1) <= room * numbers_per_state { count += 1 }
  count
}

// The figures that are wished for are key, as far as there's room. The choosiest come first.
//
// The guesses may count on any other figure twice. With no repeats that leads them astray, often by
// a figure that nobody wished for, such as the one that a double progression is easiest with. So
// some room is spared for `most_repeated`. A third spares one key out of three to five, and none if
// there's only room for one or two.
fn wished_keys(agenda: Agenda, limit: Size) -> Keys {
  var keys = Keys { all: [], may_repeat: agenda.may_repeat }
  var wished = agenda.calls.filter(call => call.grants != 0)
  wished.sort_by(call => welcome_for(call, :finish, agenda).sum(dancers => dancers.count_ones()))
  spare = if keys.may_repeat { 0 } else { limit / 3 }
  for call in wished.first_items(limit - spare) { keys.add(call) }
  keys
}

// Draws runs from the start of the course, each as often as the guesses favor it. Returns the call
// that they repeat most, if any.
fn most_repeated(course: Course, keys: Keys, homings: [Homing]) -> Size? {
  var rng = random.new(1), repeats = Map<Size, Int>()
  for _ in 0..trial_runs {
    var left = course.legs.size - 1
    var lanes = copy course.start
    var danced: KeySet = 0
    var seen = Set<Size>()
    while left > 0 {
      steps = course.legs[left].filter_map(leg => {
        then = try keys.after(danced, leg.call)
        (leg, shuffled(lanes, lanes_of(leg.lanes)), then)
      })

      weights = steps.map(((leg, after, then)) => homings[leg.left].chance(lanes_of(after), then))
      (leg, after, then) = steps[rng.weighted(weights) else break]
      if not seen.add(leg.index) { repeats.increment(leg.index) }
      (left, lanes, danced) = (leg.left, after, then)
    }
  }

  repeats.entry_list().max_by(entry => entry.value)?.key
}

fn Keys.add(edit self, call: Call) {
  @all.push(Key { figure: call.shuffle.figure, grants: call.grants })
}

pub fn Keys.count(self) -> Size { @all.size }

// Returns the wishes to include a key figure that isn't among these.
pub fn Keys.owed_after(self, danced: KeySet) -> WishSet {
  var owed: WishSet = 0
  for bit, key in @all {
    if (danced >> bit) & 1 == 0 { owed |= key.grants }
  }

  owed
}

pub inline fn Keys.danced_in(self, state: State) -> KeySet {
  var danced: KeySet = 0
  for bit, key in @all {
    if state.used.has(key.figure) or key.grants & ~state.owed != 0 { danced |= KeySet(1) << bit }
  }

  danced
}

// Returns those that have been danced after this call, or none if it repeats one and may not.
pub inline fn Keys.after(self, danced: KeySet, call: Call) -> KeySet? {
  bit = @all.find_where(key => key.figure == call.shuffle.figure) else return danced
  if (danced >> bit) & 1 == 1 and not @may_repeat { return none }
  danced | (KeySet(1) << bit)
}
