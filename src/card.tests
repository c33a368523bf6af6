import ./book { Beats, Part }
import ./model { all_dances, random_wishing_book }
import ./samples { book_of, dance_of, two_couples }

fn replay(names: Str, text: Str = two_couples) -> Card {
  sample = book_of(text)
  Card.replay(sample, dance_of(sample, names))
}

test "a card follows each dancer" {
  card = replay("Cross, Cross, Men change, Women change")
  first_man = card.tracks[0]
  expect first_man.stances.map(stance => "{stance.spot}{stance.facing.arrow}").join(" ")
    == "0v 3^ 0v 2v 2v"
  expect first_man.waits == [0, 0, 0, 0, 4]
  expect card.tracks[2].waits == [0, 0, 0, 4, 0]
}

test "a figure may start from any formation that it allows, and no other" {
  expect replay(
    "Cross, Set, Cross, Set",
    two_couples.replace("2Mv . 1Mv\n  2W^ . 1W^", "1M . 2M\n  1W . 2W"),
  ).formation_before(1).name == "improper"
  expect replay("Cross, Men change, Cross, Women change") fails :formation
  expect replay("Change and fall back, Set, Set") fails :formation
}

test "if the set is in several of a figure's formations, the card names the first listed" {
  (first, second) = each(("proper", "anyhow"), ("anyhow", "proper"))
  text = two_couples.replace("from proper, improper", "from improper, {first}, {second}")
    + "\nformation anyhow\n  * . *\n  * . *"
  expect replay("Set, Set, Men change, Women change", text).formation_before(0).name == first
}

test "the figures have to fill each phrase" {
  dance = "Step in, Change and fall back, Set"
  expect replay(dance) fails :phrasing
  expect replay(dance, two_couples.replace("music 8 8", "music 12 4")).dance.size == 3
  expect replay("Men change, Women change") fails :phrasing
  expect replay("Men change, Women change, Set, Set, Set") fails :phrasing
}

test "the finish needs both the places and the facings" {
  expect replay("Set, Set, Set, Men change") fails :finish
  expect replay(
    "Set, Set, Men change, Women change",
    two_couples.replace(". 1W^", ". 1W<"),
  ) fails :finish
}

test "a wait goes on across figures and phrases" {
  dance = "Women change, Men change, Men change, Men change"
  expect replay(dance, two_couples.replace("idle 4", "idle 11")) fails :idle_limit
  expect replay(dance, two_couples.replace("idle 4", each("idle 12", ""))).tracks[2].waits[4] == 12
}

// The reader refuses such a figure, so this one is built by hand.
test "nobody is sent to a spot that's taken" {
  sample = book_of(two_couples.replace("idle 4", "").replace("music 8 8", "music 4"))
  barge = Figure { ..sample.figures[0].value, parts: [Part { from: 0, to: 2, turns_to: none }] }
  var crowded = copy sample.value
  crowded.finish = barge.formations[0]
  expect Card.replay(Frozen.of(crowded), [Frozen.of(barge)]) fails :collision
}

test "a card says which wishes it grants" {
  card = replay("Cross, Cross, Men change, Women change")
  expect card.grants(each<Wish>(:include("Cross"), :omit("Set"), :at(5, "Cross"), :meet(3, 2)))
  expect not card.grants(each<Wish>(:include("Set"), :omit("Cross"), :no_repeats, :meet(0, 3)))
  expect not card.grants(:at(each<Beats>(4, 6, 9), "Cross"))
  expect replay("Set, Step in, Change and fall back").grants(:no_repeats)
}

test "a card grants the wishes that the plain model says it does" (seed: Int) {
  sample = Frozen.of(random_wishing_book(seed))
  for dance in all_dances(sample.value).first_items(10) {
    card = Card.replay(sample, dance.map(index => sample.figures[index]))
    for own in sample.wishes {
      expect card.grants(own.wish) == model.grants(sample.value, dance, own.wish)
    }
  }
}
