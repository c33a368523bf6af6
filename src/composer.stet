// Searches, draws a pool of the dances that were found, and offers the liveliest of those.
import parallel
import random
import ./agenda { Agenda }
import ./book { Book, Wished, max_wishes }
import ./card { Card }
import ./clash
import ./coding { Coding, is_coding_for }
import ./compact { Compact }
import ./draw
import ./hunt { Hunt }
import ./hunt_draw
import ./plan { Plan }
import ./rules
import ./search { Search }
import ./wide { Wide }

const pool_size = 1000

pub data Request { count: Size, seed: Int, room: u32 }

// `found` is how many dances the search counted.
pub data Offer { cards: List<Card>, found: u64, is_cut_short: Bool }

pub type Finding = found(Card) | no_dance | cut_short

// Some of the dances that were found, each as its figures' positions in the book.
type Pool { dances: List<List<Size>>, found: u64, is_cut_short: Bool }

pub fn compose(book: Frozen<Book>, request: Request) -> Offer {
  proved require book.is_well_formed()

  // So each card keeps the caller's own rules, and not some other book's.
  claim if succeeds {
    every card in result.cards { card.book == book }
  }

  // If a dance fits and grants the wishes, some were counted, or else the caller is told that the
  // search was cut short.
  claim if rules.can_satisfy(book.value, book.wishes) {
    succeeds and (result.found > 0 or result.is_cut_short)
  }

  // She gets as many cards as she asked for, or all that were counted.
  claim if succeeds { result.cards.size == min(request.count, result.found) }

  // Each card is a dance that fits, made of her own figures, and grants each of her wishes.
  claim if succeeds {
    every card in result.cards { rules.satisfies(book.value, card.dance, book.wishes) }
  }

  size = max(request.count, pool_size)
  Pool { dances: pool, found, is_cut_short } = Pool.of(book.value, book.wishes, size, request)
  scores = parallel.map(pool, dance => dullness(card_of(book, book.wishes, dance)))
  order = List.filled_by(pool.size, i => i).sorted_by(i => scores[i])
  cards = order.first_items(request.count).map(i => card_of(book, book.wishes, pool[i]))
  Offer { cards, found, is_cut_short }
}

// Looks for any one dance that grants these wishes, in place of the book's own.
pub fn find_one(book: Frozen<Book>, wishes: [Wished], request: Request) -> Finding {
  proved require book.is_well_formed() and wishes.size <= max_wishes
  claim if result is :found(card) {
    card.book == book and rules.satisfies(book.value, card.dance, wishes)
  }

  claim if result is :no_dance { not rules.can_satisfy(book.value, wishes) }

  pool = Pool.of(book.value, wishes, 1, request) catch _ { return :no_dance }
  if pool.dances.first() is some(dance) { return :found(card_of(book, wishes, dance)) }
  if pool.is_cut_short { :cut_short } else { :no_dance }
}

fn Pool.of(book: Book, wishes: [Wished], size: Size, request: Request) -> Pool {
  proved require book.is_well_formed() and wishes.size <= max_wishes
  claim if rules.can_satisfy(book, wishes) {
    succeeds and (result.found > 0 or result.is_cut_short)
  }

  claim if succeeds { result.dances.size == min(size, result.found) }

  if not wishes.is_empty() { return Pool.hunt(book, wishes, size, request) }
  plan = Plan.of(book)
  match Compact.of(plan) {
    some(compact) => Pool.draw(plan, compact, size, request)
    none => Pool.draw(plan, Wide.of(plan), size, request)
  }
}

fn Pool.hunt(book: Book, wishes: [Wished], size: Size, request: Request) -> Pool {
  proved require book.is_well_formed() and wishes.size <= max_wishes
  claim if rules.can_satisfy(book, wishes) {
    succeeds and (result.found > 0 or result.is_cut_short)
  }

  claim if succeeds { result.dances.size == min(size, result.found) }

  agenda = Agenda.of(book, wishes)
  room = hunt.room_for(agenda, request.room)
  if clash.rules_out(book, wishes, agenda, room) {
    return Pool { dances: [], found: 0, is_cut_short: false }
  }

  var rng = random.new(request.seed)
  found = Hunt.run(agenda, room, request.seed)
  Pool {
    dances: hunt_draw.dances(found, size, edit rng),
    found: found.dance_count(),
    is_cut_short: found.is_cut_short,
  }
}

fn Pool.draw<C: Coding>(plan: Plan, take coding: C, size: Size, request: Request) -> Pool {
  proved require plan.is_well_formed() and is_coding_for(coding, plan)
  claim if plan.has_dance() { result.found > 0 or result.is_cut_short }
  claim result.dances.size == min(size, result.found)

  var rng = random.new(request.seed)
  found = Search.run(plan, coding, request.room, request.seed)
  Pool {
    dances: draw.dances(found, size, edit rng),
    found: found.dance_count(),
    is_cut_short: found.is_cut_short,
  }
}

fn card_of(book: Frozen<Book>, wishes: [Wished], dance: [Size]) -> Card {
  claim result.book == book and rules.satisfies(book.value, result.dance, wishes)

  card = Card.replay(book, dance.map(index => book.figures[index])) catch rule {
    panic("the search found a dance that breaks a rule: {rule}")
  }

  if not wishes.all(own => card.grants(own.wish)) {
    panic("the search found a dance that doesn't grant a wish")
  }

  card
}

// A dance is better if it repeats fewer figures, then if more people meet, and then if there's less
// standing about.
fn dullness(card: Card) -> (Int, Int, Int) {
  repeats = card.dance.size - Set.of(card.dance.map(figure => figure.name)).size
  var idle_beats = 0
  for id in 0..card.tracks.size { idle_beats += card.idle_beats(id) }
  (repeats, -card.acquaintances().sum(met => met.size), idle_beats)
}
