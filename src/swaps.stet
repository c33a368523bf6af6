// Finds the figures that the caller can call in place of one on a card, with the rest of the card
// as it stands. Replaying the card for each would take too long with long music, so this looks only
// at what a swap can change.
import ./book { DancerId, Figure, Wish }
import ./card { Card, Track }
import ./floor { Stance }

// A wish, and the positions on the card of the figures that would each be enough to grant it.
data Granted { wish: Wish, by: List<Size> }

// Returns the swaps for each of the card's figures, in the book's order.
pub fn for_card(card: Card) -> List<List<Frozen<Figure>>> {
  names = Set.of(card.dance.map(figure => figure.name))
  wishes = card.book.wishes.map(own => Granted.of(card, own.wish))
  List.filled_by(card.dance.size, n => {
    card.book.figures.filter(other => {
      stands_in(card, n, other.value)
        and keeps_idle_limit(card, n, other.value)
        and wishes.all(granted => keeps_wish(card, n, other.value, granted, names))
    })
  })
}

// Returns whether this is another figure with the same beats, start and end as figure n.
fn stands_in(card: Card, n: Size, other: Figure) -> Bool {
  require n < card.dance.size

  other.beats == card.dance[n].beats
    and other.name != card.dance[n].name
    and card.tracks.all(track => moved(track.stances[n], other) == track.stances[n + 1])
    and other.formations.any(formation => card.is_in(n, formation))
}

fn moved(stance: Stance, figure: Figure) -> Stance {
  part = figure.parts.first_where(part => part.from == stance.spot) else return stance
  Stance { spot: part.to, facing: part.turns_to else stance.facing }
}

// Standing through figure n joins a dancer's waits before and after it into one.
fn keeps_idle_limit(card: Card, n: Size, other: Figure) -> Bool {
  require n < card.dance.size

  limit = card.book.idle_limit else return true
  card.tracks.all(track => {
    other.parts.any(part => part.from == track.stances[n].spot)
      or track.waits[n] + other.beats + wait_from(track, n + 1) <= limit
  })
}

// Returns how long this dancer goes on standing after n figures.
fn wait_from(track: Track, n: Size) -> Int {
  var end: Int = n
  while end + 1 < track.waits.size and track.waits[end + 1] > 0 { end += 1 }
  track.waits[end] - track.waits[n]
}

fn Granted.of(card: Card, wish: Wish) -> Granted {
  var by = List<Size>(), danced = 0
  for n, figure in card.dance {
    is_enough = match wish {
      :include(name) => figure.name == name
      :at(beat, name) => figure.name == name and danced + 1 == beat
      :meet(a, b) => would_meet(card, n, figure.value, a, b)
      :omit(_) | :no_repeats => false
    }

    if is_enough { by.push(n) }
    danced += figure.beats
  }

  Granted { wish, by }
}

// `names` are those of the card's own figures.
fn keeps_wish(card: Card, n: Size, other: Figure, granted: Granted, names: Set<Text>) -> Bool {
  is_granted_elsewhere = granted.by.any(m => m != n)
  match granted.wish {
    :include(_) | :at(_, _) => is_granted_elsewhere
    :meet(a, b) => is_granted_elsewhere or would_meet(card, n, other, a, b)
    :omit(name) => other.name != name
    :no_repeats => not names.has(other.name)
  }
}

// Returns whether these two would meet in this figure, if it were called as figure n.
fn would_meet(card: Card, n: Size, figure: Figure, a: DancerId, b: DancerId) -> Bool {
  a != b and figure.meetings.any(spots => {
    spots.has(card.tracks[a].stances[n].spot) and spots.has(card.tracks[b].stances[n].spot)
  })
}
