// The rules that a dance has to keep, as plainly as they can be put. Only claims use these. A dance
// is a list of figures, and `dance[..n]` is how far it has got after n of them.
import ./book { Book, Figure, Formation, Wish, Wished }
import ./floor { Spot, Stance }

// Where a dancer who opened at `opening` stands once these figures have been danced.
pub spec fn stance_after(opening: Stance, dance: [Frozen<Figure>]) -> Stance {
  figure = dance.last() else return opening
  before = stance_after(opening, dance[..dance.size - 1])
  part = figure.parts.first_where(part => part.from == before.spot) else return before
  Stance { spot: part.to, facing: part.turns_to else before.facing }
}

// How many beats it has then been since that dancer last had a part.
pub spec fn wait_after(opening: Stance, dance: [Frozen<Figure>]) -> Int {
  claim result >= 0

  figure = dance.last() else return 0
  earlier = dance[..dance.size - 1]
  if figure.parts.any(part => part.from == stance_after(opening, earlier).spot) { return 0 }
  wait_after(opening, earlier) + figure.beats
}

// How many beats that dancer has then spent without a part, in all.
pub spec fn idle_beats_after(opening: Stance, dance: [Frozen<Figure>]) -> Int {
  figure = dance.last() else return 0
  earlier = dance[..dance.size - 1]
  has_part = figure.parts.any(part => part.from == stance_after(opening, earlier).spot)
  idle_beats_after(opening, earlier) + if has_part { 0 } else { figure.beats }
}

// That spot is where this dancer then stands.
pub spec fn stands_on(book: Book, dance: [Frozen<Figure>], id: Int, spot: Spot) -> Bool {
  0 <= id < book.dancers.size and stance_after(book.dancers[id].opening, dance).spot == spot
}

// As figure n begins, these two stand on spots of one of its meetings.
pub spec fn meet_in(book: Book, dance: [Frozen<Figure>], n: Int, a: Int, b: Int) -> Bool {
  0 <= n < dance.size and a != b and any spots in dance[n].meetings {
    spots.any(spot => stands_on(book, dance[..n], a, spot))
      and spots.any(spot => stands_on(book, dance[..n], b, spot))
  }
}

// Everybody then stands on a spot of the formation that's open to them, facing a way it allows.
pub spec fn ends_in(book: Book, dance: [Frozen<Figure>], formation: Formation) -> Bool {
  every id in 0..book.dancers.size {
    any place in formation.places {
      place.spot == stance_after(book.dancers[id].opening, dance).spot
        and place.facings.has(stance_after(book.dancers[id].opening, dance).facing)
        and place.dancers.any(allowed => allowed == id)
    }
  }
}

pub spec fn starts_each_figure_as_allowed(book: Book, dance: [Frozen<Figure>]) -> Bool {
  every n in 0..dance.size {
    any formation in dance[n].formations { ends_in(book, dance[..n], formation) }
  }
}

pub spec fn beats_of(dance: [Frozen<Figure>]) -> Int { dance.sum(figure => figure.beats) }

// The dance is as long as the music, and a figure ends wherever a phrase does.
pub spec fn fills_each_phrase(book: Book, dance: [Frozen<Figure>]) -> Bool {
  beats_of(dance) == book.phrases.sum() and every p in 0..book.phrases.size {
    any n in 0..dance.size + 1 { beats_of(dance[..n]) == book.phrases[..p].sum() }
  }
}

pub spec fn keeps_idle_limit(book: Book, dance: [Frozen<Figure>]) -> Bool {
  limit = book.idle_limit else return true
  every id in 0..book.dancers.size {
    every n in 0..dance.size + 1 { wait_after(book.dancers[id].opening, dance[..n]) <= limit }
  }
}

// No two dancers are ever on one spot, between one figure and the next.
pub spec fn keeps_dancers_apart(book: Book, dance: [Frozen<Figure>]) -> Bool {
  every n in 0..dance.size + 1 {
    every a in 0..book.dancers.size {
      every b in 0..a {
        stance_after(book.dancers[a].opening, dance[..n]).spot
          != stance_after(book.dancers[b].opening, dance[..n]).spot
      }
    }
  }
}

// This is a dance that the caller could be offered, if she has no wishes.
pub spec fn fits(book: Book, dance: [Frozen<Figure>]) -> Bool {
  (every figure in dance { book.figures.has(figure) })
    and starts_each_figure_as_allowed(book, dance)
    and fills_each_phrase(book, dance)
    and ends_in(book, dance, book.finish)
    and keeps_idle_limit(book, dance)
}

pub spec fn grants(book: Book, dance: [Frozen<Figure>], wish: Wish) -> Bool {
  match wish {
    :include(name) => any figure in dance { figure.name == name }
    :omit(name) => every figure in dance { figure.name != name }
    :at(beat, name) => any n, figure in dance {
      figure.name == name and beats_of(dance[..n]) + 1 == beat
    }
    :meet(a, b) => any n in 0..dance.size { meet_in(book, dance, n, a, b) }
    :no_repeats => every n in 0..dance.size {
      every earlier in 0..n { dance[earlier].name != dance[n].name }
    }
  }
}

// The dance fits, and grants each of these wishes.
pub spec fn satisfies(book: Book, dance: [Frozen<Figure>], wishes: [Wished]) -> Bool {
  fits(book, dance) and every own in wishes { grants(book, dance, own.wish) }
}

pub spec fn can_satisfy(book: Book, wishes: [Wished]) -> Bool {
  any dance: List<Frozen<Figure>> { satisfies(book, dance, wishes) }
}

// The dance with `other` called in place of figure n, and the rest as it stands.
pub spec fn swapped(dance: [Frozen<Figure>], n: Int, other: Frozen<Figure>) -> [Frozen<Figure>] {
  if 0 <= n < dance.size { dance[..n] + [other] + dance[n + 1..] } else { dance }
}

// It takes the same beats as figure n, and leaves every dancer just as that does.
pub spec fn ends_alike(book: Book, dance: [Frozen<Figure>], n: Int, other: Frozen<Figure>) -> Bool {
  0 <= n < dance.size and other.beats == dance[n].beats and every dancer in book.dancers {
    stance_after(dancer.opening, dance[..n] + [other])
      == stance_after(dancer.opening, dance[..n + 1])
  }
}

// With it, the dance still has to be one that the caller could be offered.
pub spec fn is_swap(book: Book, dance: [Frozen<Figure>], n: Int, other: Frozen<Figure>) -> Bool {
  ends_alike(book, dance, n, other)
    and other.name != dance[n].name
    and satisfies(book, swapped(dance, n, other), book.wishes)
}
