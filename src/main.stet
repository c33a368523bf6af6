// setdance FILE [-n COUNT] [--seed N] [--positions N] [--swaps]
//
// Reads the caller's file, and prints calling cards for dances that fit it.
import cli
import cores
import io
import system
import ./blame
import ./book { Book, Wished }
import ./composer { Offer, Request }
import ./printing
import ./reader
import ./rules
import ./search

type Positive = u32 where it >= 1

// Composes set dances from the figures in FILE.
data Options {
  file: cli.FileOrDash,
  count: Positive = 3,                        // how many cards to print
  seed: Int = 1,                              // another seed draws other dances
  positions: Positive = search.default_room,  // the most that the search keeps in memory
  swaps: Bool,                                // list what else can be called in each figure's place
}

Options is cli.Cli { file as "FILE", count as "-n --count" }

table Exit    | code: u8 {
  no_dance    | 1
  bad_input   | 2
  cut_short   | 3
  output_lost | 4
}

fn stop(exit: Exit, message: Str) -> u8 {
  io.report(exit.code, "setdance: {system.unquoted_line(message)}")
}

fn give_up(file: Str, wished: Wished) -> u8 {
  stop(:no_dance, "{file}:{wished.line}: no dance fits this wish and those above it")
}

fn headline(offer: Offer) -> Text {
  if offer.found == search.too_many { return "Found more dances than can be counted." }
  "Found {"{offer.found}".with_commas()} {if offer.found == 1 { "dance" } else { "dances" }}."
}

fn print_offer(offer: Offer, lists_swaps: Bool) {
  claim if succeeds { printing.card_text.calls.size == offer.cards.size }

  io.with_stdout(add => {
    add("{headline(offer)}\n")
    if offer.is_cut_short { add("The search ran out of room, so there may be others.\n") }
    for index, card in offer.cards {
      add("\n=== Dance {index + 1} ===\n{printing.card_text(card, lists_swaps)}")
    }
  })
}

spec fn has_no_dance(book: Book) -> Bool { not rules.can_satisfy(book, book.wishes) }

fn main() -> u8 {
  // The caller is only told that no dance fits if none does.
  claim before stop(exit, _) {
    exit is not :no_dance or any reader.read(_) returned book { has_no_dance(book) }
  }

  claim if result == Exit.no_dance.code {
    any reader.read(_) returned book { has_no_dance(book) }
  }

  // A wish is only blamed if some dance grants all those above it, and none grants it as well.
  claim before give_up(_, wished) {
    any reader.read(_) returned book {
      any index, own in book.wishes {
        own == wished
          and rules.can_satisfy(book, book.wishes[..index])
          and not rules.can_satisfy(book, book.wishes[..index + 1])
      }
    }
  }

  // Each card that's printed is a dance that fits the book that was read, and grants its wishes.
  claim before printing.card_text(card, _) {
    any reader.read(_) returned book {
      card.book.value == book and rules.satisfies(book, card.dance, book.wishes)
    }
  }

  // Swaps are listed just if she asked for them.
  claim before printing.card_text(_, lists_swaps) {
    any cli.read<Options>(_) returned options { lists_swaps == options.swaps }
  }

  // The search is asked for what she asked for, which is the same with or without swaps.
  claim before composer.compose(_, request) {
    any cli.read<Options>(_) returned options {
      request == Request { count: options.count, seed: options.seed, room: options.positions }
    }
  }

  // If there are cards, the whole offer is printed, or else she's told that output was lost.
  claim before print_offer(printed, _) {
    any composer.compose(_, _) returned offer { printed == offer }
  }

  claim (result == 0 and print_offer returned _)
    or (result == Exit.output_lost.code and print_offer failed _)
    or every composer.compose(_, _) returned offer { offer.cards.is_empty() and result != 0 }

  cores.use_huge_pages()  // The search's tables are read at random.
  options = cli.read<Options>("setdance") catch e { return cli.report(e) }
  bytes = io.reader_or_stdin(options.file.path()).read_all() catch e {
    return stop(:bad_input, "{e}")
  }

  text = bytes.utf8() else return stop(:bad_input, "{options.file.text()}: this isn't UTF-8 text")
  book = Frozen.of(reader.read(text) catch mistake {
    line = if mistake.line is some(number) { ":{number}" } else { "" }
    return stop(:bad_input, "{options.file.text()}{line}: {mistake.message}")
  })

  request = Request { count: options.count, seed: options.seed, room: options.positions }
  offer = composer.compose(book, request) catch phrase {
    beats = phrase.beats.with_noun("beat", "beats")
    return stop(
      :no_dance,
      "no dance fits: no usable figures add up to the {beats} of phrase {phrase.number}",
    )
  }

  if offer.cards.is_empty() {
    return match blame.verdict(book, request, not offer.is_cut_short) {
      :wish(index) => give_up(options.file.text(), book.wishes[index])
      :no_dance => stop(:no_dance, "no dance fits")
      :cut_short => stop(
        :cut_short,
        "the search ran out of room before it found a dance; try more --positions or another --seed",
      )
    }
  }

  print_offer(offer, options.swaps) catch e {
    return stop(:output_lost, "the output is incomplete: {e}")
  }

  0
}
