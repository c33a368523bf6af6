// Finds the figures that the caller can call in place of one on a card, with the rest of the card
// as it stands. Replaying the card for each would take too long with long music, so this looks only
// at what a swap can change.
part proofs/swaps

import ./book { Book, DancerId, Figure, Wish }
import ./card { Card, Track }
import ./floor { Stance }
import ./rules { beats_of, ends_alike, stance_after, swapped, wait_after }

// A wish, and the positions on the card of the figures that would each be enough to grant it.
data Granted { wish: Wish, by: List<Size> }

// Returns the swaps for each of the card's figures, in the book's order.
pub fn for_card(card: Card) -> List<List<Frozen<Figure>>> {
  claim result.size == card.dance.size
  claim if is_offered(card) {
    every n, swaps in result { swaps == all_swaps(card, n, card.book.figures) }
  }

  // Whichever one she calls, the dance keeps every rule and grants every wish.
  claim if is_offered(card) {
    every n, swaps in result {
      every other in swaps { is_harmless(card, n, other) }
    }
  }

  names = Set.of(card.dance.map(figure => figure.name))
  wishes = card.book.wishes.map(own => Granted.of(card, own.wish))
  List.filled_by(card.dance.size, n => for_figure(card, n, wishes, names))
}

spec fn is_offered(card: Card) -> Bool {
  rules.satisfies(card.book.value, card.dance, card.book.wishes)
}

spec fn all_swaps(card: Card, n: Int, figures: [Frozen<Figure>]) -> [Frozen<Figure>] {
  figures.filter(other => rules.is_swap(card.book.value, card.dance, n, other))
}

spec fn is_harmless(card: Card, n: Int, other: Frozen<Figure>) -> Bool {
  rules.satisfies(card.book.value, swapped(card.dance, n, other), card.book.wishes)
    and rules.keeps_dancers_apart(card.book.value, swapped(card.dance, n, other))
}

// `names` are those of the card's own figures.
fn for_figure(card: Card, n: Size, wishes: [Granted], names: Set<Text>) -> List<Frozen<Figure>> {
  require n < card.dance.size
  proved require are_for(wishes, card) and are_names_of(names, card.dance)
  claim if is_offered(card) {
    result == all_swaps(card, n, card.book.figures)
      and every other in result { is_harmless(card, n, other) }
  }

  var found = List<Frozen<Figure>>()
  for other in card.book.figures {
    if is_swap(card, n, other, wishes, names) { found.push(other) }
  }

  found
}

fn is_swap(
  card: Card,
  n: Size,
  other: Frozen<Figure>,
  wishes: [Granted],
  names: Set<Text>,
) -> Bool {
  require n < card.dance.size
  proved require are_for(wishes, card) and are_names_of(names, card.dance)
  claim if is_offered(card) and card.book.figures.has(other) {
    result == rules.is_swap(card.book.value, card.dance, n, other)
      and (not result or is_harmless(card, n, other))
  }

  if other.name == card.dance[n].name or not ends_as_shown(card, n, other) { return false }
  proof swap_fits(card.book.value, card.dance, n, other)
  other.formations.any(formation => card.is_in(n, formation))
    and keeps_idle_limit(card, n, other)
    and wishes.all(granted => keeps_wish(card, n, other, granted, names))
}

fn ends_as_shown(card: Card, n: Size, other: Frozen<Figure>) -> Bool {
  require n < card.dance.size
  claim result == ends_alike(card.book.value, card.dance, n, other)

  other.beats == card.dance[n].beats
    and card.tracks.all(track => moved(track.stances[n], other.value) == track.stances[n + 1])
}

fn moved(stance: Stance, figure: Figure) -> Stance {
  part = figure.parts.first_where(part => part.from == stance.spot) else return stance
  Stance { spot: part.to, facing: part.turns_to else stance.facing }
}

// Standing through figure n joins a dancer's waits before and after it into one.
fn keeps_idle_limit(card: Card, n: Size, other: Frozen<Figure>) -> Bool {
  proved require ends_alike(card.book.value, card.dance, n, other)
  claim result == rules.keeps_idle_limit(card.book.value, swapped(card.dance, n, other))

  limit = card.book.idle_limit else return true
  for id, track in card.tracks {
    invariant every done in 0..id {
      waits_within(card.book.dancers[done].opening, swapped(card.dance, n, other), limit)
    }

    end = end_of_wait(track, n + 1)
    proof swap_waits(card.book.dancers[id].opening, card.dance, n, other, end, limit)
    if other.parts.any(part => part.from == track.stances[n].spot) { continue }
    if track.waits[n] + other.beats + track.waits[end] - track.waits[n + 1] > limit { return false }
  }

  true
}

// Returns how many figures have gone by when this dancer next has a part, after the first n.
fn end_of_wait(track: Track, n: Size) -> Size {
  require n < track.waits.size
  claim n <= result < track.waits.size
  claim every m in n..result { track.waits[m + 1] > 0 }
  claim result + 1 == track.waits.size or track.waits[result + 1] <= 0

  var end = n
  while end + 1 < track.waits.size and track.waits[end + 1] > 0 { end += 1 }
  end
}

fn Granted.of(card: Card, wish: Wish) -> Granted {
  claim result.wish == wish and result.is_for(card)

  var by = List<Size>(), danced = 0
  for n, figure in card.dance {
    invariant danced == beats_of(card.dance[..n])

    grants = match wish {
      :include(name) => figure.name == name
      :at(beat, name) => figure.name == name and danced + 1 == beat
      :meet(a, b) => would_meet(card, n, figure.value, a, b)
      :omit(_) | :no_repeats => false
    }

    if grants { by.push(n) }
    danced += figure.beats
  }

  Granted { wish, by }
}

fn keeps_wish(
  card: Card,
  n: Size,
  other: Frozen<Figure>,
  granted: Granted,
  names: Set<Text>,
) -> Bool {
  proved require ends_alike(card.book.value, card.dance, n, other)
  proved require other.name != card.dance[n].name
  proved require granted.is_for(card) and are_names_of(names, card.dance)
  claim if rules.grants(card.book.value, card.dance, granted.wish) {
    result == rules.grants(card.book.value, swapped(card.dance, n, other), granted.wish)
  }

  proof swap_grants(card.book.value, card.dance, n, other, granted.wish)
  is_granted_elsewhere = granted.by.any(m => m != n)
  match granted.wish {
    :include(_) | :at(_, _) => is_granted_elsewhere
    :meet(a, b) => is_granted_elsewhere or would_meet(card, n, other.value, a, b)
    :omit(name) => other.name != name
    :no_repeats => not names.has(other.name)
  }
}

// Returns whether these two would meet in this figure, if it were called as figure n.
fn would_meet(card: Card, n: Size, figure: Figure, a: DancerId, b: DancerId) -> Bool {
  require n < card.dance.size
  claim result == meet_after(card.book.value, card.dance[..n], figure, a, b)

  a != b and figure.meetings.any(spots => {
    spots.has(card.tracks[a].stances[n].spot) and spots.has(card.tracks[b].stances[n].spot)
  })
}
