// Why looking at what a swap changes gives the same answer as dancing the whole card with it.
part of swaps

spec fn are_names_of(names: Set<Text>, dance: [Frozen<Figure>]) -> Bool {
  every name: Text {
    names.has(name) == any figure in dance { figure.name == name }
  }
}

spec fn meet_after(book: Book, earlier: [Frozen<Figure>], figure: Figure, a: Int, b: Int) -> Bool {
  a != b and any spots in figure.meetings {
    spots.any(spot => rules.stands_on(book, earlier, a, spot))
      and spots.any(spot => rules.stands_on(book, earlier, b, spot))
  }
}

// Figure n grants the wish, whatever the others are.
spec fn is_enough(book: Book, dance: [Frozen<Figure>], n: Int, wish: Wish) -> Bool {
  0 <= n < dance.size and match wish {
    :include(name) => dance[n].name == name
    :at(beat, name) => dance[n].name == name and beats_of(dance[..n]) + 1 == beat
    :meet(a, b) => rules.meet_in(book, dance, n, a, b)
    :omit(_) | :no_repeats => false
  }
}

spec fn Granted.is_for(self, card: Card) -> Bool {
  every n: Size {
    @by.has(n) == is_enough(card.book.value, card.dance, n, @wish)
  }
}

spec fn are_for(wishes: [Granted], card: Card) -> Bool {
  wishes.size == card.book.wishes.size and every i, granted in wishes {
    granted.wish == card.book.wishes[i].wish and granted.is_for(card)
  }
}

spec fn waits_within(opening: Stance, dance: [Frozen<Figure>], limit: Int) -> Bool {
  every n in 0..dance.size + 1 { wait_after(opening, dance[..n]) <= limit }
}

spec fn moves_alike(
  opening: Stance,
  dance: [Frozen<Figure>],
  n: Int,
  other: Frozen<Figure>,
) -> Bool {
  0 <= n < dance.size
    and stance_after(opening, dance[..n] + [other]) == stance_after(opening, dance[..n + 1])
}

proof fn same_stance(
  opening: Stance,
  dance: [Frozen<Figure>],
  n: Int,
  other: Frozen<Figure>,
  m: Int,
) {
  require moves_alike(opening, dance, n, other), 0 <= m <= dance.size
  claim stance_after(opening, swapped(dance, n, other)[..m]) == stance_after(opening, dance[..m])
  decreases m

  if m > n + 1 { same_stance(opening, dance, n, other, m - 1) }
}

// Between any two figures, the beat and the floor are as they were.
proof fn nothing_shifts(book: Book, dance: [Frozen<Figure>], n: Int, other: Frozen<Figure>) {
  require ends_alike(book, dance, n, other)
  claim every m in 0..dance.size + 1 {
    beats_of(swapped(dance, n, other)[..m]) == beats_of(dance[..m])
  }

  claim every m in 0..dance.size + 1 {
    every id in 0..book.dancers.size {
      stance_after(book.dancers[id].opening, swapped(dance, n, other)[..m])
        == stance_after(book.dancers[id].opening, dance[..m])
    }
  }
}

proof fn swap_fits(book: Book, dance: [Frozen<Figure>], n: Int, other: Frozen<Figure>) {
  require ends_alike(book, dance, n, other)
  claim if rules.fits(book, dance) and book.figures.has(other) {
    rules.fits(book, swapped(dance, n, other))
      == (rules.keeps_idle_limit(book, swapped(dance, n, other))
        and any formation in other.formations { rules.ends_in(book, dance[..n], formation) })
  }

  claim if rules.keeps_dancers_apart(book, dance) {
    rules.keeps_dancers_apart(book, swapped(dance, n, other))
  }

  nothing_shifts(book, dance, n, other)
  spec new = swapped(dance, n, other)
  prove new[..dance.size] == new and dance[..dance.size] == dance
}

spec fn is_idle_in(opening: Stance, earlier: [Frozen<Figure>], figure: Frozen<Figure>) -> Bool {
  not figure.parts.any(part => part.from == stance_after(opening, earlier).spot)
}

// After figure n, the dancer goes on standing until `end` figures have gone by.
spec fn stands_until(opening: Stance, dance: [Frozen<Figure>], n: Int, end: Int) -> Bool {
  0 <= n < end <= dance.size
    and (every m in n + 1..end { wait_after(opening, dance[..m + 1]) > 0 })
    and (end == dance.size or wait_after(opening, dance[..end + 1]) == 0)
}

// Only the wait that figure n is in, or that follows it, can differ.
proof fn wait_with_swap(
  opening: Stance,
  dance: [Frozen<Figure>],
  n: Int,
  other: Frozen<Figure>,
  end: Int,
  m: Int,
) {
  require moves_alike(opening, dance, n, other), stands_until(opening, dance, n, end)
  require 0 <= m <= dance.size
  claim wait_after(opening, swapped(dance, n, other)[..m])
    == if n < m <= end {
      wait_after(opening, swapped(dance, n, other)[..n + 1])
        + wait_after(opening, dance[..m])
        - wait_after(opening, dance[..n + 1])
    } else {
      wait_after(opening, dance[..m])
    }

  decreases m

  if m > n + 1 {
    wait_with_swap(opening, dance, n, other, end, m - 1)
    same_stance(opening, dance, n, other, m - 1)
  }
}

proof fn wait_grows(opening: Stance, dance: [Frozen<Figure>], n: Int, end: Int, m: Int) {
  require stands_until(opening, dance, n, end), n < m <= end
  claim wait_after(opening, dance[..m]) <= wait_after(opening, dance[..end])
  decreases end - m

  if m < end { wait_grows(opening, dance, n, end, m + 1) }
}

proof fn swap_waits(
  opening: Stance,
  dance: [Frozen<Figure>],
  n: Int,
  other: Frozen<Figure>,
  end: Int,
  limit: Int,
) {
  require moves_alike(opening, dance, n, other), stands_until(opening, dance, n, end)
  require waits_within(opening, dance, limit)
  claim waits_within(opening, swapped(dance, n, other), limit)
    == (not is_idle_in(opening, dance[..n], other)
      or wait_after(opening, dance[..n])
          + other.beats
          + wait_after(opening, dance[..end])
          - wait_after(opening, dance[..n + 1])
        <= limit)

  spec new = swapped(dance, n, other)
  wait_with_swap(opening, dance, n, other, end, end)
  prove every m in 0..dance.size + 1 {
    wait_after(opening, new[..m]) <= max(limit, wait_after(opening, new[..end]))
  } by {
    wait_with_swap(opening, dance, n, other, end, m)
    if n < m <= end { wait_grows(opening, dance, n, end, m) }
  }
}

proof fn swap_grants(
  book: Book,
  dance: [Frozen<Figure>],
  n: Int,
  other: Frozen<Figure>,
  wish: Wish,
) {
  require ends_alike(book, dance, n, other), other.name != dance[n].name
  claim if rules.grants(book, dance, wish) {
    rules.grants(book, swapped(dance, n, other), wish) == match wish {
      :include(_) | :at(_, _) => any m in 0..dance.size {
        m != n and is_enough(book, dance, m, wish)
      }
      :meet(a, b) => meet_after(book, dance[..n], other.value, a, b)
        or any m in 0..dance.size { m != n and is_enough(book, dance, m, wish) }
      :omit(name) => other.name != name
      :no_repeats => every figure in dance { figure.name != other.name }
    }
  }

  nothing_shifts(book, dance, n, other)
  spec new = swapped(dance, n, other)
  prove new.size == dance.size and new[n] == other and new[..n] == dance[..n]
  prove every m in 0..dance.size {
    m == n or is_enough(book, new, m, wish) == is_enough(book, dance, m, wish)
  }
}
