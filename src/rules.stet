// The rules that a dance has to keep, as plainly as they can be put. Only claims use these. A dance
// is a list of figures, and `dance[..n]` is how far it has got after n of them.
import ./book { Book, Figure, Formation }
import ./floor { Stance }

// Where a dancer who opened at `opening` stands once these figures have been danced.
pub spec fn stance_after(opening: Stance, dance: [Frozen<Figure>]) -> Stance {
  figure = dance.last() else return opening
  before = stance_after(opening, dance[..dance.size - 1])
  part = figure.parts.first_where(part => part.from == before.spot) else return before
  Stance { spot: part.to, facing: part.turns_to else before.facing }
}

// How many beats it has then been since that dancer last had a part.
pub spec fn wait_after(opening: Stance, dance: [Frozen<Figure>]) -> Int {
  figure = dance.last() else return 0
  earlier = dance[..dance.size - 1]
  if figure.parts.any(part => part.from == stance_after(opening, earlier).spot) { return 0 }
  wait_after(opening, earlier) + figure.beats
}

// Everybody then stands on a spot of the formation that's open to them, facing a way it allows.
pub spec fn ends_in(book: Book, dance: [Frozen<Figure>], formation: Formation) -> Bool {
  every id in 0..book.dancers.size {
    any place in formation.places {
      place.spot == stance_after(book.dancers[id].opening, dance).spot
        and place.facings.has(stance_after(book.dancers[id].opening, dance).facing)
        and place.dancers.any(allowed => allowed == id)
    }
  }
}

pub spec fn starts_each_figure_as_allowed(book: Book, dance: [Frozen<Figure>]) -> Bool {
  every n in 0..dance.size {
    any formation in dance[n].formations { ends_in(book, dance[..n], formation) }
  }
}

pub spec fn beats_of(dance: [Frozen<Figure>]) -> Int { dance.sum(figure => figure.beats) }

// The dance is as long as the music, and a figure ends wherever a phrase does.
pub spec fn fills_each_phrase(book: Book, dance: [Frozen<Figure>]) -> Bool {
  beats_of(dance) == book.phrases.sum() and every p in 0..book.phrases.size {
    any n in 0..dance.size + 1 { beats_of(dance[..n]) == book.phrases[..p].sum() }
  }
}

pub spec fn keeps_idle_limit(book: Book, dance: [Frozen<Figure>]) -> Bool {
  limit = book.idle_limit else return true
  every id in 0..book.dancers.size {
    every n in 0..dance.size + 1 { wait_after(book.dancers[id].opening, dance[..n]) <= limit }
  }
}

// No two dancers are ever on one spot, between one figure and the next.
pub spec fn keeps_dancers_apart(book: Book, dance: [Frozen<Figure>]) -> Bool {
  every n in 0..dance.size + 1 {
    every a in 0..book.dancers.size {
      every b in 0..a {
        stance_after(book.dancers[a].opening, dance[..n]).spot
          != stance_after(book.dancers[b].opening, dance[..n]).spot
      }
    }
  }
}
