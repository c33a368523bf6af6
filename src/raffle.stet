// Draws tickets without putting them back. Each choice has some tickets, and each ticket is as
// likely to come up as any other. Tickets are counted in floats, since their sum may not fit a u64.
import random { Rng }

// `totals` adds up the choices' tickets as it goes, so a draw is a binary search.
pub type Lottery { tickets: List<F64>, totals: List<F64> }

pub fn Lottery.of(take tickets: List<F64>) -> Lottery {
  var totals = List<F64>(), total = 0.0
  for held in tickets {
    total += held
    totals.push(total)
  }

  Lottery { tickets, totals }
}

fn Lottery.total(self) -> F64 { @totals.last() else 0.0 }

// Returns how many of each choice's tickets came up.
pub fn Lottery.shares(self, count: Size, edit rng: Rng) -> Map<Size, Size> {
  total = @total()
  if total < F64(count) { panic("a lottery has at least as many tickets as are drawn") }

  var shares = Map<Size, Size>(), left = count
  while left > 0 {
    point = rng.float() * total
    choice = @totals[..@totals.size - 1].partition_point(sum => sum <= point)
    taken = shares.get(choice) else 0

    // If it's a ticket that has already come up, draw again.
    if rng.float() * @tickets[choice] >= F64(taken) {
      shares[choice] = taken + 1
      left -= 1
    }
  }

  shares
}

// A choice, and how many of its tickets came up.
pub data Winner<T> { choice: T, share: Size }

// A draw among more choices than fit in memory. They're entered a portion at a time, and it keeps
// only a fair draw from those so far. With one portion, it gives just what that lottery would.
pub type Raffle<T: Plain> { count: Size, tickets: F64, winners: List<Winner<T>> }

pub fn Raffle.new<T: Plain>(count: Size) -> Raffle<T> {
  Raffle { count, tickets: 0.0, winners: [] }
}

// The lottery has these choices' tickets.
pub fn Raffle.enter(edit self, choices: [T], lottery: Lottery, edit rng: Rng) {
  if choices.is_empty() { return }

  // Some of the tickets are drawn from the earlier portions, whose winners stand in for them.
  old_and_new = Lottery.of([@tickets, lottery.total()])
  drawn = min(old_and_new.total(), F64(@count)).to_int() else panic("it's at most the count")
  kept = if @winners.is_empty() { 0 } else { old_and_new.shares(drawn, edit rng).get(0) else 0 }

  var winners = List<Winner<T>>()
  for i, share in Lottery.of(@winners.map(winner => F64(winner.share))).shares(kept, edit rng) {
    winners.push(Winner { choice: @winners[i].choice, share })
  }

  for i, share in lottery.shares(drawn - kept, edit rng) {
    winners.push(Winner { choice: choices[i], share })
  }

  @winners = winners
  @tickets = old_and_new.total()
}

// Call this once every choice has been entered.
pub fn Raffle.result(self) -> [Winner<T>] {
  if @tickets < F64(@count) { panic("a raffle has at least as many tickets as are drawn") }
  @winners
}
