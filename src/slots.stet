// Finds the stops for a book's own figures, which both searches go by.
part proofs/slots

import ./book { Beats, Book, Figure }
import ./position { Position }
import ./repertoire { Repertoire }
import ./rules { beats_of }
import ./schedule { Stop, add_up_to }

// Each of the dance's figures begins and ends on stops that are linked.
pub spec fn has_slots(stops: [Stop], dance: [Frozen<Figure>]) -> Bool {
  every n in 0..dance.size {
    schedule.has_slot(stops, beats_of(dance[..n]), dance[n].beats)
  }
}

// Takes the book's repertoire, which has only the figures that are usable.
pub fn stops_for(book: Book, made: Repertoire) -> List<Stop> {
  proved require book.is_well_formed()
  claim if succeeds {
    result.size >= 2 and schedule.run_up_to(result, book.phrases.sum())
  }

  // No dance is lost, or is said to have a phrase that can't be filled.
  claim every dance: List<Frozen<Figure>> {
    every end: Position {
      if rules.fits(book, dance) and made.reaches(book, dance, end) {
        succeeds and has_slots(result, dance)
      }
    }
  }

  // Their order is that of each stop's links, and so decides the cards that a seed gives.
  lengths = Set.of(made.shuffles.map(own => own.beats)).keys()
  proof phrases_add_up(book, made, lengths)
  stops = schedule.stops(book.phrases, lengths)
  proof every_dance_has_slots(book, made, lengths, stops)
  stops
}
