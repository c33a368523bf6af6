import ./model { granting_dances, random_wishing_book }
import ./samples { agenda_of, book_of, three_couples, with_wishes }

fn has_no_run(agenda: Agenda, room_per_stop: Size = 64) -> Bool {
  leave_no_run(agenda, room_per_stop * agenda.stops.size)
}

test "wishes that contradict each other leave no run, even with no room" {
  (cross, round) = ("Set and cross over", "Six hands round and back")
  wishes = each(
    "include {cross}; omit {cross}",
    "omit {cross}; at 25 {cross}",
    "at 25 {round}",
    "at 26 {cross}",
    "at 64 {cross}",
    "at 17 {round}; at 25 {cross}",
    "at 25 {cross}; at 33 {cross}; no repeats",
    "at 25 Ones turn to face their corners; at 33 {round}",
    "include Turn corners and partner; omit Ones turn to face their corners",
    "at 17 Poussette at the bottom; at 33 Poussette at the bottom",
  )
  expect has_no_run(agenda_of(three_couples, wishes), each<Size>(0, 64))
}

test "figures that fit the music, but not its phrases, leave no run" {
  halves = "at 9 Set and cross over; at 25 Set and cross over; at 41 Set and cross over"
  one = "{halves}; include Six hands round and back"
  expect has_no_run(agenda_of(three_couples, "{one}; include Poussette at the bottom"))
    and not has_no_run(agenda_of(three_couples, one))
}

test "a wish to meet leaves no run, if no figure that's left has a meeting" {
  figures = book_of(three_couples).figures.filter(figure => not figure.meetings.is_empty())
  omissions = figures.map(figure => "omit {figure.name}").join(";")
  text = three_couples.replace("idle 16", "")
  expect has_no_run(agenda_of(text, "{omissions}; meet 1M 1W"))
  expect not has_no_run(agenda_of(text, omissions))
}

test "wanted figures overrun the music only if they're longer, counting each once" {
  wishes = "include Set and cross over; at 1 Set and cross over; at 9 Poussette at the bottom"
  (beats, is_overrun) = each((23, true), (24, false))
  sample = book_of(with_wishes(three_couples.replace("16 16 16 16", "{beats}"), wishes))
  expect overrun_music(sample.value, sample.wishes) == is_overrun
}

test "wishes that a dance grants never clash" (seed: Int, room: u8) {
  sample = random_wishing_book(seed)
  if granting_dances(sample, sample.wishes).is_empty() { return }
  expect not overrun_music(sample, sample.wishes)
  expect not has_no_run(Agenda.of(sample, sample.wishes), room % 4)
  expect not force_a_repeat(Agenda.of(sample, sample.wishes), plenty_of_room)
}

const plenty_of_room = 1_000_000

// The dancer has to step aside before each bow, and the bow brings her back.
fn bowing(lead_ins: Int) -> Text {
  var text = "music 6\nopening\n  1W^ .\nfinish\n  1W .\n"
  for n in 0..6 { text.add("figure Clap {n}\n  beats 1\n  A . => A .\n") }
  for n in 0..3 { text.add("figure Bow {n}\n  beats 1\n  . A => A .\n") }
  for n in 0..lead_ins { text.add("figure Step aside {n}\n  beats 1\n  A . => . A\n") }
  text
}

test "two figures force a repeat only if they have one lead-in, and there's room to tell" {
  wishes = "include Bow 0; include Bow 1"
  expect force_a_repeat(agenda_of(bowing(1), "{wishes}; no repeats"), plenty_of_room)
  expect not force_a_repeat(agenda_of(bowing(2), "{wishes}; no repeats"), plenty_of_room)
  expect not force_a_repeat(agenda_of(bowing(1), wishes), plenty_of_room)
  expect not force_a_repeat(agenda_of(bowing(1), "{wishes}; no repeats"), 0)
}

test "no repeat is forced if some dance does without" (seed: Int) {
  var sample = random_wishing_book(seed)
  sample.wishes = sample.wishes.first_items(1) + [Wished { wish: :no_repeats, line: 2 }]
  if granting_dances(sample, sample.wishes).is_empty() { return }
  expect not force_a_repeat(Agenda.of(sample, sample.wishes), plenty_of_room)
}
