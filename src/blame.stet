// Works out which wish to give up, when no dance was found for them all. That takes a dance that
// grants the wishes above it, and a whole search that finds none once it's added.
import ./book { Book }
import ./composer { Request }
import ./rules { can_satisfy }

// Most searches are easily settled, so each is first tried with this small a part of the room.
const quick_share = 64

pub type Verdict =
  | wish(Size)  // its position in the book's wishes
  | no_dance    // either none fits at all, or there wasn't room to tell which wish is to blame
  | cut_short   // there wasn't room to tell whether any dance grants them all

// Some dance grants the first `granted` wishes, and none grants the first `refused`. While nothing
// is known, these are -1 and one more than there are.
data Bounds { granted: Int, refused: Int }

spec fn Bounds.hold_for(self, book: Book) -> Bool {
  -1 <= @granted <= book.wishes.size
    and 0 <= @refused <= book.wishes.size + 1
    and (@granted < 0 or can_satisfy(book, book.wishes[..@granted]))
    and (@refused > book.wishes.size or not can_satisfy(book, book.wishes[..@refused]))
}

// `is_ruled_out` says that the search for all of the wishes wasn't cut short.
pub fn verdict(book: Frozen<Book>, request: Request, is_ruled_out: Bool) -> Verdict {
  proved require book.is_well_formed()
  proved require if is_ruled_out { not can_satisfy(book.value, book.wishes) }
  claim if result is :wish(index) {
    index < book.wishes.size
      and can_satisfy(book.value, book.wishes[..index])
      and not can_satisfy(book.value, book.wishes[..index + 1])
  }

  claim if result is :cut_short {
    not is_ruled_out
  } else {
    not can_satisfy(book.value, book.wishes)
  }

  all = book.wishes.size
  var known = Bounds { granted: -1, refused: if is_ruled_out { all } else { all + 1 } }
  quick = Request { ..request, room: request.room / quick_share }
  for count in 0..all { _ = known.narrow(book, count, quick) }

  // More wishes may make a search harder, or easier. So it closes in from both sides.
  while known.granted + 2 < known.refused and known.narrow(book, known.granted + 1, request) {}
  if known.refused > all { return :cut_short }
  while known.narrow(book, known.refused - 1, request) {}
  if 0 <= known.granted and known.granted + 1 == known.refused {
    :wish(known.granted)
  } else {
    :no_dance
  }
}

// Searches with the first `count` wishes, unless the answer is known. Returns whether that told it
// anything.
fn Bounds.narrow(edit self, book: Frozen<Book>, count: Int, request: Request) -> Bool {
  proved require book.is_well_formed() and @hold_for(book.value)
  claim @hold_for(book.value) and @refused <= old @refused

  if not (@granted < count < @refused) { return false }
  match composer.find_one(book, book.wishes[..count], request) {
    :found(card) => {
      @granted = book.wishes.find_where(own => not card.grants(own.wish)) else book.wishes.size
    }
    :no_dance => @refused = count
    :cut_short => return false
  }

  true
}
