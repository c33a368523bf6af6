// The few figures that a forecast keeps track of, because its guesses depend on whether they've
// been danced.
import ./agenda { Call, State, WishSet }

// Each one doubles the time and the memory that a forecast takes.
pub const max_keys = 5

// It has a bit for each key figure, by its position in the list of them.
pub type KeySet = u8

// `grants` has the wishes to include it.
data Key { figure: Size, grants: WishSet }

pub type Keys { all: List<Key>, pub readonly may_repeat: Bool } where all.size <= max_keys

pub fn Keys.new(may_repeat: Bool) -> Keys { Keys { all: [], may_repeat } }

pub fn Keys.add(edit self, call: Call) {
  @all.push(Key { figure: call.shuffle.figure, grants: call.grants })
}

pub fn Keys.count(self) -> Size { @all.size }

// Returns the wishes to include a key figure that isn't among these.
pub fn Keys.owed_after(self, danced: KeySet) -> WishSet {
  var owed: WishSet = 0
  for bit, key in @all {
    if (danced >> bit) & 1 == 0 { owed |= key.grants }
  }

  owed
}

pub inline fn Keys.danced_in(self, state: State) -> KeySet {
  var danced: KeySet = 0
  for bit, key in @all {
    if state.has_used(key.figure) or key.grants & ~state.owed != 0 { danced |= KeySet(1) << bit }
  }

  danced
}

// Returns those that have been danced after this call, or none if it repeats one and may not.
pub inline fn Keys.after(self, danced: KeySet, call: Call) -> KeySet? {
  bit = @all.find_where(key => key.figure == call.shuffle.figure) else return danced
  if (danced >> bit) & 1 == 1 and not @may_repeat { return none }
  danced | (KeySet(1) << bit)
}
