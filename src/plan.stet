// All that the search needs from a book.
part proofs/plan

import ./book { Beats, Book, Figure, IdleLimit }
import ./goals { Goal }
import ./moves { Family, Group, Move }
import ./position { Position }
import ./repertoire { Repertoire }
import ./rules { beats_of }
import ./schedule { Stop }
import ./shuffle { Shuffle }
import ./slots { has_slots }

pub data Plan {
  opening: Position,
  finish: Goal,
  families: Map<Beats, Family>,
  stops: List<Stop>,
  idle_limit: IdleLimit?,
}

pub spec fn Plan.groups(self) -> [Group] { moves.groups_in(@families) }

pub spec fn Plan.is_well_formed(self) -> Bool {
  @stops.size >= 2
    and (every wait in @opening.waits { wait == 0 })
    and moves.are_numbered(@groups())
    and every group in @groups() {
      group.is_well_formed() and every move in group.moves {
        move.figures.size > 0
          and move.shuffle.is_well_formed()
          and move.shuffle.has_limit(@idle_limit else 0)
      }
    }
}

// One figure takes the set from a position at one stop to a position at another.
pub spec fn Plan.has_step(self, start: Int, before: Position, end: Int, after: Position) -> Bool {
  any beats, family in @families {
    schedule.are_linked(@stops, start, end, beats) and family.leads(before, after)
  }
}

// Some steps lead from the opening to this position at this stop.
pub spec fn Plan.reaches(self, stop: Int, position: Position) -> Bool {
  decreases stop

  if stop == 0 { return position == @opening }
  any start in 0..stop {
    any before: Position {
      @reaches(start, before) and @has_step(start, before, stop, position)
    }
  }
}

pub spec fn Plan.has_dance(self) -> Bool {
  any end: Position { @reaches(@stops.size - 1, end) and @finish.has(end) }
}

pub fn Plan.of(book: Book) -> Plan {
  proved require book.is_well_formed()
  claim if succeeds {
    result.is_well_formed() and schedule.run_up_to(result.stops, book.phrases.sum())
  }

  // No dance is lost, or is said to have a phrase that can't be filled.
  claim every dance: List<Frozen<Figure>> {
    if rules.fits(book, dance) {
      succeeds and result.has_dance() and has_slots(result.stops, dance)
    }
  }

  made = Repertoire.of(book)
  plan = Plan {
    opening: made.opening,
    finish: made.finish,
    stops: slots.stops_for(book, made),
    families: moves.families(made.shuffles),
    idle_limit: book.idle_limit,
  }

  proof every_dance_has_steps(book, made, plan)
  plan
}
