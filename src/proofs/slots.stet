// Why each dance that fits begins and ends each of its figures on a stop.
part of slots

spec fn are_lengths_of(lengths: [Beats], made: Repertoire) -> Bool {
  every own in made.shuffles { lengths.has(own.beats) }
}

spec fn has_lengths(dance: [Frozen<Figure>], lengths: [Beats]) -> Bool {
  every figure in dance { lengths.has(figure.beats) }
}

proof fn lengths_are_known(
  book: Book,
  made: Repertoire,
  lengths: [Beats],
  dance: [Frozen<Figure>],
  end: Position,
) {
  require are_lengths_of(lengths, made), made.reaches(book, dance, end)
  claim has_lengths(dance, lengths)
  decreases dance.size

  if dance.size > 0 {
    prove every before: Position {
      if made.reaches(book, dance[..dance.size - 1], before) {
        has_lengths(dance[..dance.size - 1], lengths)
      }
    } by {
      lengths_are_known(book, made, lengths, dance[..dance.size - 1], before)
    }
  }
}

// A figure ends wherever a phrase begins or ends.
proof fn phrase_has_ends(book: Book, dance: [Frozen<Figure>], p: Int) {
  require rules.fills_each_phrase(book, dance), 0 <= p < book.phrases.size
  claim any n in 0..dance.size + 1 { beats_of(dance[..n]) == book.phrases[..p].sum() }
  claim any n in 0..dance.size + 1 {
    beats_of(dance[..n]) == book.phrases[..p].sum() + book.phrases[p]
  }

  prove book.phrases[..p + 1].sum() == book.phrases[..p].sum() + book.phrases[p]
}

proof fn runs_add_up(dance: [Frozen<Figure>], lengths: [Beats]) {
  require has_lengths(dance, lengths)
  claim every to in 0..dance.size + 1 {
    every from in 0..to + 1 {
      add_up_to(lengths, beats_of(dance[..to]) - beats_of(dance[..from]))
        and beats_of(dance[..to]) - beats_of(dance[..from]) >= to - from
    }
  }
}

proof fn phrases_add_up(book: Book, made: Repertoire, lengths: [Beats]) {
  require are_lengths_of(lengths, made)
  claim every dance: List<Frozen<Figure>> {
    every end: Position {
      if rules.fits(book, dance) and made.reaches(book, dance, end) {
        every phrase in book.phrases { add_up_to(lengths, phrase) }
      }
    }
  } by {
    lengths_are_known(book, made, lengths, dance, end)
    runs_add_up(dance, lengths)
    prove every p, phrase in book.phrases { add_up_to(lengths, phrase) } by {
      phrase_has_ends(book, dance, p)
    }
  }
}

spec fn is_schedule_for(stops: [Stop], book: Book, lengths: [Beats]) -> Bool {
  schedule.run_up_to(stops, book.phrases.sum()) and every p, phrase in book.phrases {
    schedule.has_every_slot(stops, book.phrases[..p].sum(), phrase, lengths)
  }
}

proof fn beat_has_phrase(phrases: [Beats], beat: Int, count: Int) {
  require 0 <= count <= phrases.size, 0 <= beat < phrases[..count].sum()
  claim any p in 0..count { phrases[..p].sum() <= beat < phrases[..p].sum() + phrases[p] }
  decreases count

  if count > 0 and beat < phrases[..count - 1].sum() { beat_has_phrase(phrases, beat, count - 1) }
}

proof fn figure_has_slot(
  book: Book,
  lengths: [Beats],
  stops: [Stop],
  dance: [Frozen<Figure>],
  n: Int,
) {
  require is_schedule_for(stops, book, lengths),
    rules.fills_each_phrase(book, dance),
    has_lengths(dance, lengths),
    0 <= n < dance.size
  claim schedule.has_slot(stops, beats_of(dance[..n]), dance[n].beats)

  runs_add_up(dance, lengths)
  beat_has_phrase(book.phrases, beats_of(dance[..n]), book.phrases.size)
  prove every p, phrase in book.phrases {
    if 0 <= beats_of(dance[..n]) - book.phrases[..p].sum() < phrase {
      schedule.has_slot(stops, beats_of(dance[..n]), dance[n].beats)
    }
  } by {
    phrase_has_ends(book, dance, p)
  }
}

proof fn every_dance_has_slots(book: Book, made: Repertoire, lengths: [Beats], stops: [Stop]) {
  require is_schedule_for(stops, book, lengths), are_lengths_of(lengths, made)
  claim every dance: List<Frozen<Figure>> {
    every end: Position {
      if rules.fits(book, dance) and made.reaches(book, dance, end) { has_slots(stops, dance) }
    }
  } by {
    lengths_are_known(book, made, lengths, dance, end)
    prove every n in 0..dance.size {
      schedule.has_slot(stops, beats_of(dance[..n]), dance[n].beats)
    } by {
      figure_has_slot(book, lengths, stops, dance, n)
    }
  }
}
