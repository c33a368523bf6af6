// All that the search needs from a book.
import ./book { Beats, Book, IdleLimit }
import ./goals { Goal }
import ./moves { Family }
import ./position { Position }
import ./repertoire { Repertoire }
import ./schedule { Stop }

pub data Plan {
  opening: Position,
  finish: Goal,
  families: Map<Beats, Family>,
  stops: List<Stop>,
  idle_limit: IdleLimit?,
}

pub fn Plan.of(book: Book) -> Plan {
  proved require book.is_well_formed()

  Repertoire { opening, finish, shuffles } = Repertoire.of(book)
  families = moves.families(shuffles)
  Plan {
    opening,
    finish,
    stops: schedule.stops(book.phrases, families.keys()),
    families,
    idle_limit: book.idle_limit,
  }
}
