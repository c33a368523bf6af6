// These tests run the real main on a simulated machine.
import server/scenarios { CommandResult, run_command, start_command, write_file }
import ./samples { book_of, eight_couples, three_couples, two_couples, with_wishes }

fn with_tool(scene: fn()) {
  scenarios.run(main, autostart: false, files: [("two.dance", two_couples)], scene)
}

fn refusal(message: Str) -> CommandResult {
  CommandResult { exit_code: 2, stderr: "setdance: {message}\n" }
}

test "a file that can't be used is refused, with the reason" with scenarios {
  with_tool(() => {
    expect run_command("x") == refusal("\"x\": no such file or folder")
    expect run_command("-", input: "") == refusal("-: `opening` is missing")

    write_file("bad", two_couples.replace("idle 4", "music 4"))
    expect run_command("bad") == refusal("bad:2: `music` is given twice")

    write_file("bad", [u8(0xff)])
    expect run_command("bad") == refusal("bad: this isn't UTF-8 text")
    expect run_command("--help").stdout.contains("usage")
  })
}

// The men and the women each change once: in 12 orders with two sets, and in 6 with a cross and a
// cross back. The last dance sets, steps in, and changes and falls back.
test "it prints cards for the dances that fit" with scenarios {
  with_tool(() => {
    three = run_command("two.dance")
    expect three.exit_code == 0 and three.stderr == ""
    expect three.stdout.starts_with("Found 19 dances.\n\n=== Dance 1 ===\nPhrase 1\n")
    expect three.stdout.count("=== Dance") == 3
    expect run_command("-", input: two_couples) == three
    expect run_command("two.dance -n 99").stdout.count("=== Dance") == 19
    expect run_command("two.dance -n 0").exit_code == 2
  })
}

test "the count is given for one dance, for a wide book, and for too many to count" with scenarios {
  figures = "figure Rest\n  beats 3\n  - => -\nfigure Clap\n  beats 2\n  A => A"
  solo = "opening\n  1W^\nfinish\n  1W\n{figures}\n"
  (music, found) = each(
    ("music 2", "1 dance"),
    ("music 48\nidle 48", "299,426 dances"),
    ("music 200", "more dances than can be counted"),
  )

  with_tool(() => {
    expect run_command("-", input: solo + music).stdout.starts_with("Found {found}.\n\n=== Dance 1")
  })
}

test "a seed chooses among the dances" with scenarios {
  with_tool(() => {
    write_file("long", two_couples.replace("music 8 8", "music 16 16 16"))
    first = run_command("long --seed 1")
    expect run_command("long --seed 1") == first and run_command("long --seed 2") != first
  })
}

test "it says so when no dance fits" with scenarios {
  with_tool(() => {
    expect run_command("-", input: two_couples.replace(". 1W^", ". 1W<"))
      == CommandResult { exit_code: 1, stderr: "setdance: no dance fits\n" }
    reason = "no usable figures add up to the 6 beats of phrase 2"
    expect run_command("-", input: two_couples.replace("music 8 8", "music 8 6"))
      == CommandResult { exit_code: 1, stderr: "setdance: no dance fits: {reason}\n" }
  })
}

test "a search that ran out of room doesn't say that no dance fits" with scenarios {
  with_tool(() => {
    write_file("eight", eight_couples)
    some_room = run_command("eight --positions 20000")
    expect some_room.exit_code == 0
    expect some_room.stdout.lines()[1] == "The search ran out of room, so there may be others."

    no_room = run_command("eight --positions 1")
    expect no_room.exit_code == 3 and no_room.stdout == ""
    expect no_room.stderr.starts_with(
      "setdance: the search ran out of room before it found a dance"
    )
  })
}

test "however little room there is, a count that's too low says so" with scenarios {
  room = each(1..40)
  with_tool(() => {
    run = run_command("two.dance --positions {room}")
    if run.exit_code == 0 {
      lines = run.stdout.lines()
      expect lines[0] == "Found 19 dances." or lines[1].starts_with("The search ran out of room")
    } else {
      expect run.exit_code == 3 and run.stdout == ""
    }
  })
}

test "cards are numbered from 1" with scenarios {
  with_tool(() => {
    write_file("long", two_couples.replace("music 8 8", "music 16 8"))
    headings = run_command("long -n 120").stdout.lines().filter(line => line.starts_with("==="))
    expect headings.map(line => "{line}") == List.filled_by(120, i => "=== Dance {i + 1} ===")
  })
}

test "a reader that goes away ends the tool with 141" with scenarios {
  with_tool(() => {
    process = start_command("two.dance")
    process.close_output()
    expect process.wait_for_exit(1m) == 141
  })
}

// Returns the count, and then the figures of each card.
fn outline(run: CommandResult) -> List<Text> {
  expect run.exit_code == 0 and run.stderr == ""
  run.stdout.split_text("\n=== Dance").map(part => {
    figures = part.lines().filter(line => line.starts_with("  Beats"))
    if figures.is_empty() { return "{part.trim()}" }
    figures.map(line => "{(line.cut(':').1 else "").cut('(').0.trim()}").join(", ")
  })
}

fn wishing(wishes: Str, count: Int = 3) -> CommandResult {
  run_command("- -n {count}", input: with_wishes(three_couples, wishes))
}

test "only the dances that grant every wish are counted and offered" with scenarios {
  (round, corners) = ("Six hands round and back", "Turn corners and partner")
  (poussette, back) = ("Poussette at the bottom", "Back to back with partner")
  (hands, rights) = ("Half right hands across at the top", "Half rights and lefts at the bottom")
  (cast, turn) = ("Ones cross and cast off", "Ones turn to face their corners")
  with_tool(() => {
    expect outline(wishing("include {corners}; omit {back}; at 1 {round}; no repeats")) == [
      "Found 2 dances.",
      "{round}, {hands}, {turn}, {corners}, Set and cross over, {rights}",
      "{round}, {cast}, {turn}, {corners}, {poussette}",
    ]

    expect outline(wishing("meet 2W 1W; meet 3W 2W; at 33 {back}", 1))
      == ["Found 23 dances.", "{round}, {poussette}, {back}, {hands}, {rights}, {hands}"]

    twice = "include {round}  # said twice; include   Six  hands round and back"
    expect outline(wishing("{twice}; omit Set and cross over; no repeats", 1))
      == ["Found 3 dances.", "{cast}, {turn}, {corners}, {poussette}, {round}"]
  })
}

test "an empty entry of wishes changes nothing" with scenarios {
  with_tool(() => { expect wishing("") == run_command("-", input: three_couples) })
}

test "a mistake in a wish is refused, with its line" with scenarios {
  with_tool(() => {
    expect wishing("no repeats; include Hey for three")
      == refusal("-:3: no figure is called `Hey for three`")
    expect wishing("at 64 Set and cross over; at 65 Set and cross over")
      == refusal("-:3: `at` takes a beat from 1 to 64, and then a figure's name")
  })
}

fn blaming(line: Int) -> CommandResult {
  stderr = "setdance: -:{line}: no dance fits this wish and those above it\n"
  CommandResult { exit_code: 1, stderr }
}

test "the first wish that leaves no dance is blamed, by its line" with scenarios {
  (cross, round) = ("Set and cross over", "Six hands round and back")
  with_tool(() => {
    expect wishing("meet 2M 3W; meet 3M 2W; no repeats; omit Ones cast off one place") == blaming(4)
    expect wishing("include {cross}; at 9 {round}; no repeats") == blaming(3)
    expect wishing("at 64 {cross}") == blaming(2)
    expect wishing("omit {cross}; omit {cross}; # Or?; include {cross}; include {cross}")
      == blaming(5)
  })
}

test "no wish is blamed if nothing fits even without them" with scenarios {
  text = each(two_couples.replace(". 1W^", ". 1W<"), two_couples.replace("music 8 8", "music 8 6"))
  with_tool(() => {
    expect run_command("-", input: with_wishes(text, "include Set; omit Set"))
      == run_command("-", input: text)
  })
}

test "no wish is blamed if there isn't room to tell" with scenarios {
  with_tool(() => {
    write_file("eight", with_wishes(eight_couples, "no repeats"))
    expect run_command("eight --positions 1").exit_code == 3

    // This wish plainly leaves no dance, but none is found without it either.
    name = book_of(eight_couples).figures[0].name
    write_file("eight", with_wishes(eight_couples, "at 64 {name}"))
    expect run_command("eight --positions 1")
      == CommandResult { exit_code: 1, stderr: "setdance: no dance fits\n" }
  })
}
