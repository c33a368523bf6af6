// Books that several modules' tests share.
import ./agenda { Agenda }
import ./book { Book, Figure }
import ./hunt { Hunt }
import ./plan { Plan }
import ./reader
import ./search { Search }
import ./wide { Wide }

pub const three_couples: Str = embed "../examples/three-couples.dance"
pub const eight_couples: Str = embed "../examples/eight-couples.dance"

pub const two_couples = """
  music 8 8
  idle 4
  opening
    1Mv . 2Mv
    1W^ . 2W^
  finish
    2Mv . 1Mv
    2W^ . 1W^
  formation proper
    M . M
    W . W
  formation improper
    W . W
    M . M
  figure Set
    beats 4
    from proper, improper
    A . B => A . B
    C . D => C . D
  figure Cross
    beats 4
    Av . Bv => Cv . Dv
    C^ . D^ => A^ . B^
    meet A C, B D
  figure Men change
    beats 4
    from proper
    A . B => B . A
    - . - => - . -
    meet A B
  figure Women change
    beats 4
    from proper
    - . - => - . -
    C . D => D . C
    meet C D
  figure Step in
    beats 4
    A . - => . A> -
    C . - => . C> -
  figure Change and fall back
    beats 8
    . A> B => Bv . Av
    . C> D => D^ . C^
    meet A B C D
  """

// Returns the book of one dancer, who may end facing any way, with one phrase and these figures.
pub fn solo(beats: Int, figures: Str) -> Text {
  "music {beats}\nopening\n  1W^\nfinish\n  1W\n{figures}"
}

pub fn solo_figure(name: Str, beats: Int = 1, drawing: Str = "A => A") -> Text {
  "figure {name}\n  beats {beats}\n  {drawing}\n"
}

// These fill n beats in 2 ** n ways.
pub const clap_and_stamp: Text = solo_figure("Clap") + solo_figure("Stamp")

// These fill 48 beats in 299,426 ways, of which one is 16 rests.
pub const rest_and_clap: Text = solo_figure("Rest", 3, "- => -") + solo_figure("Clap", 2)

pub fn book_of(text: Str) -> Frozen<Book> {
  Frozen.of(reader.read(text) catch e { panic("line {e.line else 0}: {e.message}") })
}

// Takes the figures' names, with commas between them.
pub fn dance_of(book: Frozen<Book>, names: Str) -> List<Frozen<Figure>> {
  names.split(',').map(name => {
    book.figures.first_where(figure => figure.name == name.trim()) else panic("no figure {name}")
  })
}

pub fn search_of(book: Book, room: u32 = search.default_room, seed: Int = 1) -> Search<Wide> {
  plan = Plan.of(book)
  Search.run(plan, Wide.of(plan), room, seed)
}

// Returns the book's text with these wishes, which have semicolons between them. The first is on
// line 2.
pub fn with_wishes(text: Str, wishes: Str) -> Text {
  "wishes\n  {wishes.replace(";", "\n ")}\n{text}"
}

// Takes wishes as `with_wishes` does.
pub fn agenda_of(text: Str, wishes: Str = "") -> Agenda {
  sample = book_of(with_wishes(text, wishes))
  Agenda.of(sample.value, sample.wishes)
}

pub fn hunt_of(book: Book, room: u32 = search.default_room) -> Hunt {
  made = Agenda.of(book, book.wishes)
  Hunt.run(made, hunt.room_for(made, room), 1)
}
