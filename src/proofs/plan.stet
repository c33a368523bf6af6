// Why each dance that fits is a run of steps from the first stop to the last.
part of plan

spec fn have_moves(families: Map<Beats, Family>, made: Repertoire) -> Bool {
  every own in made.shuffles {
    families.get(own.beats) is some(family)
      and any group in family.groups { moves.has_move_for(group.moves, own) }
  }
}

spec fn has_lengths(dance: [Frozen<Figure>], lengths: [Beats]) -> Bool {
  every figure in dance { lengths.has(figure.beats) }
}

proof fn lengths_are_known(
  book: Book,
  made: Repertoire,
  families: Map<Beats, Family>,
  dance: [Frozen<Figure>],
  end: Position,
) {
  require have_moves(families, made), made.reaches(book, dance, end)
  claim has_lengths(dance, families.keys())
  decreases dance.size

  if dance.size > 0 {
    prove every before: Position {
      if made.reaches(book, dance[..dance.size - 1], before) {
        has_lengths(dance[..dance.size - 1], families.keys())
      }
    } by {
      lengths_are_known(book, made, families, dance[..dance.size - 1], before)
    }
  }
}

// A figure ends wherever a phrase begins or ends.
proof fn phrase_has_ends(book: Book, dance: [Frozen<Figure>], p: Int) {
  require rules.fills_each_phrase(book, dance), 0 <= p < book.phrases.size
  claim any n in 0..dance.size + 1 { beats_of(dance[..n]) == book.phrases[..p].sum() }
  claim any n in 0..dance.size + 1 {
    beats_of(dance[..n]) == book.phrases[..p].sum() + book.phrases[p]
  }

  prove book.phrases[..p + 1].sum() == book.phrases[..p].sum() + book.phrases[p]
}

proof fn runs_add_up(dance: [Frozen<Figure>], lengths: [Beats]) {
  require has_lengths(dance, lengths)
  claim every to in 0..dance.size + 1 {
    every from in 0..to + 1 {
      add_up_to(lengths, beats_of(dance[..to]) - beats_of(dance[..from]))
        and beats_of(dance[..to]) - beats_of(dance[..from]) >= to - from
    }
  }
}

proof fn phrases_add_up(book: Book, made: Repertoire, families: Map<Beats, Family>) {
  require have_moves(families, made)
  require every dance: List<Frozen<Figure>> {
    if rules.fits(book, dance) {
      any end: Position { made.reaches(book, dance, end) }
    }
  }

  claim every dance: List<Frozen<Figure>> {
    if rules.fits(book, dance) {
      every phrase in book.phrases { add_up_to(families.keys(), phrase) }
    }
  } by {
    prove every end: Position {
      if made.reaches(book, dance, end) { has_lengths(dance, families.keys()) }
    } by {
      lengths_are_known(book, made, families, dance, end)
    }

    runs_add_up(dance, families.keys())
    prove every p, phrase in book.phrases { add_up_to(families.keys(), phrase) } by {
      phrase_has_ends(book, dance, p)
    }
  }
}

spec fn is_schedule_for(plan: Plan, book: Book) -> Bool {
  schedule.run_up_to(plan.stops, book.phrases.sum()) and every p, phrase in book.phrases {
    schedule.has_every_slot(plan.stops, book.phrases[..p].sum(), phrase, plan.families.keys())
  }
}

proof fn beat_has_phrase(phrases: [Beats], beat: Int, count: Int) {
  require 0 <= count <= phrases.size, 0 <= beat < phrases[..count].sum()
  claim any p in 0..count { phrases[..p].sum() <= beat < phrases[..p].sum() + phrases[p] }
  decreases count

  if count > 0 and beat < phrases[..count - 1].sum() { beat_has_phrase(phrases, beat, count - 1) }
}

proof fn figure_has_slot(book: Book, plan: Plan, dance: [Frozen<Figure>], n: Int) {
  require is_schedule_for(plan, book),
    rules.fills_each_phrase(book, dance),
    has_lengths(dance, plan.families.keys()),
    0 <= n < dance.size
  claim schedule.has_slot(plan.stops, beats_of(dance[..n]), dance[n].beats)

  runs_add_up(dance, plan.families.keys())
  beat_has_phrase(book.phrases, beats_of(dance[..n]), book.phrases.size)
  prove every p, phrase in book.phrases {
    if 0 <= beats_of(dance[..n]) - book.phrases[..p].sum() < phrase {
      schedule.has_slot(plan.stops, beats_of(dance[..n]), dance[n].beats)
    }
  } by {
    phrase_has_ends(book, dance, p)
  }
}

spec fn reaches_beat(plan: Plan, beat: Int, position: Position) -> Bool {
  any i, stop in plan.stops { stop.beat == beat and plan.reaches(i, position) }
}

proof fn one_more_step(
  book: Book,
  made: Repertoire,
  plan: Plan,
  beat: Int,
  own: Shuffle,
  before: Position,
  after: Position,
) {
  require is_schedule_for(plan, book), have_moves(plan.families, made), made.shuffles.has(own)
  require reaches_beat(plan, beat, before),
    own.leads(before, after),
    schedule.has_slot(plan.stops, beat, own.beats)
  claim reaches_beat(plan, beat + own.beats, after)

  prove plan.families[own.beats].leads(before, after)
}

proof fn start_has_steps(
  book: Book,
  made: Repertoire,
  plan: Plan,
  dance: [Frozen<Figure>],
  n: Int,
  position: Position,
) {
  require is_schedule_for(plan, book), have_moves(plan.families, made), plan.opening == made.opening
  require rules.fills_each_phrase(book, dance), has_lengths(dance, plan.families.keys())
  require 0 <= n <= dance.size, made.reaches(book, dance[..n], position)
  claim reaches_beat(plan, beats_of(dance[..n]), position)
  decreases n

  if n == 0 {} else {
    figure_has_slot(book, plan, dance, n - 1)
    prove every before: Position {
      every own in made.shuffles {
        if made.reaches(book, dance[..n - 1], before)
            and own.beats == dance[n - 1].beats
            and own.leads(before, position) {
          reaches_beat(plan, beats_of(dance[..n]), position)
        }
      }
    } by {
      start_has_steps(book, made, plan, dance, n - 1, before)
      one_more_step(book, made, plan, beats_of(dance[..n - 1]), own, before, position)
    }
  }
}

proof fn every_dance_has_steps(book: Book, made: Repertoire, plan: Plan) {
  require is_schedule_for(plan, book), have_moves(plan.families, made), plan.opening == made.opening
  claim every dance: List<Frozen<Figure>> {
    every end: Position {
      if rules.fits(book, dance) and made.reaches(book, dance, end) {
        plan.reaches(plan.stops.size - 1, end)
      }
    }
  } by {
    lengths_are_known(book, made, plan.families, dance, end)
    start_has_steps(book, made, plan, dance, dance.size, end)
  }
}

proof fn every_dance_has_slots(book: Book, made: Repertoire, plan: Plan) {
  require is_schedule_for(plan, book), have_moves(plan.families, made)
  claim every dance: List<Frozen<Figure>> {
    every end: Position {
      if rules.fits(book, dance) and made.reaches(book, dance, end) { has_slots(plan.stops, dance) }
    }
  } by {
    lengths_are_known(book, made, plan.families, dance, end)
    prove every n in 0..dance.size {
      schedule.has_slot(plan.stops, beats_of(dance[..n]), dance[n].beats)
    } by {
      figure_has_slot(book, plan, dance, n)
    }
  }
}
