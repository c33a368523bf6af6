// Why each dance that fits is a run of steps from the first stop to the last.
part of plan

spec fn have_moves(families: Map<Beats, Family>, made: Repertoire) -> Bool {
  every own in made.shuffles {
    families.get(own.beats) is some(family)
      and any group in family.groups { moves.has_move_for(group.moves, own) }
  }
}

spec fn reaches_beat(plan: Plan, beat: Int, position: Position) -> Bool {
  any i, stop in plan.stops { stop.beat == beat and plan.reaches(i, position) }
}

proof fn one_more_step(
  book: Book,
  made: Repertoire,
  plan: Plan,
  beat: Int,
  own: Shuffle,
  before: Position,
  after: Position,
) {
  require schedule.run_up_to(plan.stops, book.phrases.sum()),
    have_moves(plan.families, made),
    made.shuffles.has(own)
  require reaches_beat(plan, beat, before),
    own.leads(before, after),
    schedule.has_slot(plan.stops, beat, own.beats)
  claim reaches_beat(plan, beat + own.beats, after)

  prove plan.families[own.beats].leads(before, after)
}

proof fn start_has_steps(
  book: Book,
  made: Repertoire,
  plan: Plan,
  dance: [Frozen<Figure>],
  n: Int,
  position: Position,
) {
  require schedule.run_up_to(plan.stops, book.phrases.sum()),
    have_moves(plan.families, made),
    plan.opening == made.opening
  require has_slots(plan.stops, dance)
  require 0 <= n <= dance.size, made.reaches(book, dance[..n], position)
  claim reaches_beat(plan, beats_of(dance[..n]), position)
  decreases n

  if n == 0 {} else {
    prove every before: Position {
      every own in made.shuffles {
        if made.reaches(book, dance[..n - 1], before)
            and own.beats == dance[n - 1].beats
            and own.leads(before, position) {
          reaches_beat(plan, beats_of(dance[..n]), position)
        }
      }
    } by {
      start_has_steps(book, made, plan, dance, n - 1, before)
      one_more_step(book, made, plan, beats_of(dance[..n - 1]), own, before, position)
    }
  }
}

proof fn every_dance_has_steps(book: Book, made: Repertoire, plan: Plan) {
  require schedule.run_up_to(plan.stops, book.phrases.sum()),
    have_moves(plan.families, made),
    plan.opening == made.opening
  claim every dance: List<Frozen<Figure>> {
    every end: Position {
      if rules.fits(book, dance)
          and has_slots(plan.stops, dance)
          and made.reaches(book, dance, end) {
        plan.reaches(plan.stops.size - 1, end)
      }
    }
  } by {
    start_has_steps(book, made, plan, dance, dance.size, end)
  }
}
