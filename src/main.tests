// These tests run the real main on a simulated machine.
import server/scenarios { CommandResult, run_command, start_command, write_file }
import ./samples {
  book_of, eight_couples, rest_and_clap, solo, three_couples, two_couples, with_wishes,
}

fn with_tool(scene: fn()) {
  scenarios.run(main, autostart: false, files: [("two.dance", two_couples)], scene)
}

fn refusal(message: Str) -> CommandResult {
  CommandResult { exit_code: 2, stderr: "setdance: {message}\n" }
}

test "a file that can't be used is refused, with the reason" with scenarios {
  with_tool(() => {
    expect run_command("x") == refusal("\"x\": no such file or folder")
    expect run_command("-", input: "") == refusal("-: `opening` is missing")

    write_file("bad", two_couples.replace("idle 4", "music 4"))
    expect run_command("bad") == refusal("bad:2: `music` is given twice")

    write_file("bad", [u8(0xff)])
    expect run_command("bad") == refusal("bad: this isn't UTF-8 text")
    expect run_command("--help").stdout.contains("usage")
  })
}

test "a formation that nobody could stand in is refused, used or not" with scenarios {
  (text, line, name) = each<(Text, Int, Str)>(
    (three_couples.replace("1v *v *v", "1v 1v *v"), 22, "ones at the top"),
    (
      "{three_couples}\nformation ones below the men\n  Mv Mv Mv\n  . . .\n  1^ 1^ *^\n",
      114,
      "ones below the men",
    ),
  )

  with_tool(() => {
    expect run_command("-", input: text) == refusal("-:{line}: nobody could stand in `{name}`")
  })
}

test "a formation that the dancers could fill is fine, even if no dance reaches it" with scenarios {
  crossed = "formation ones crossed over\n  1v Mv 3v\n  . . .\n  1M^ W^ 3W^\n"
  with_tool(() => {
    run = run_command("-", input: three_couples + crossed)
    expect run.exit_code == 0 and run == run_command("-", input: three_couples)
  })
}

// The men and the women each change once: in 12 orders with two sets, and in 6 with a cross and a
// cross back. The last dance sets, steps in, and changes and falls back.
test "it prints cards for the dances that fit" with scenarios {
  with_tool(() => {
    three = run_command("two.dance")
    expect three.exit_code == 0 and three.stderr == ""
    expect three.stdout.starts_with("Found 19 dances.\n\n=== Dance 1 ===\nPhrase 1\n")
    expect three.stdout.count("=== Dance") == 3
    expect run_command("-", input: two_couples) == three
    expect run_command("two.dance -n 99").stdout.count("=== Dance") == 19
    expect run_command("two.dance -n 0").exit_code == 2
  })
}

test "the count is given for one dance, for a wide book, and for too many to count" with scenarios {
  (text, found) = each<(Text, Str)>(
    (solo(2, rest_and_clap), "1 dance"),
    (solo(48, rest_and_clap) + "idle 48", "299,426 dances"),
    (solo(200, rest_and_clap), "more dances than can be counted"),
  )

  with_tool(() => {
    expect run_command("-", input: text).stdout.starts_with("Found {found}.\n\n=== Dance 1")
  })
}

test "a seed chooses among the dances" with scenarios {
  with_tool(() => {
    write_file("long", two_couples.replace("music 8 8", "music 16 16 16"))
    first = run_command("long --seed 1")
    expect run_command("long --seed 1") == first and run_command("long --seed 2") != first
  })
}

test "it says so when no dance fits" with scenarios {
  with_tool(() => {
    expect run_command("-", input: two_couples.replace(". 1W^", ". 1W<"))
      == CommandResult { exit_code: 1, stderr: "setdance: no dance fits\n" }
    reason = "no usable figures add up to the 6 beats of phrase 2"
    expect run_command("-", input: two_couples.replace("music 8 8", "music 8 6"))
      == CommandResult { exit_code: 1, stderr: "setdance: no dance fits: {reason}\n" }
  })
}

test "a phrase that can't be filled is named, though those around it can be" with scenarios {
  reason = "no usable figures add up to the 6 beats of phrase 3"
  with_tool(() => {
    expect run_command("-", input: three_couples.replace("16 16 16 16", "16 16 6 16"))
      == CommandResult { exit_code: 1, stderr: "setdance: no dance fits: {reason}\n" }
  })
}

test "a search that ran out of room doesn't say that no dance fits" with scenarios {
  with_tool(() => {
    write_file("eight", eight_couples)
    some_room = run_command("eight --positions 20000")
    expect some_room.exit_code == 0
    expect some_room.stdout.lines()[1] == "The search ran out of room, so there may be others."

    no_room = run_command("eight --positions 1")
    expect no_room.exit_code == 3 and no_room.stdout == ""
    expect no_room.stderr.starts_with(
      "setdance: the search ran out of room before it found a dance"
    )
  })
}

test "however little room there is, a count that's too low says so" with scenarios {
  room = each(1..40)
  with_tool(() => {
    run = run_command("two.dance --positions {room}")
    if run.exit_code == 0 {
      lines = run.stdout.lines()
      expect lines[0] == "Found 19 dances." or lines[1].starts_with("The search ran out of room")
    } else {
      expect run.exit_code == 3 and run.stdout == ""
    }
  })
}

test "cards are numbered from 1" with scenarios {
  with_tool(() => {
    write_file("long", two_couples.replace("music 8 8", "music 16 8"))
    headings = run_command("long -n 120").stdout.lines().filter(line => line.starts_with("==="))
    expect headings.map(line => "{line}") == List.filled_by(120, i => "=== Dance {i + 1} ===")
  })
}

test "a reader that goes away ends the tool with 141" with scenarios {
  with_tool(() => {
    process = start_command("two.dance")
    process.close_output()
    expect process.wait_for_exit(1m) == 141
  })
}

// Returns the figure's name, if the line is the heading of one.
fn figure_in(line: Str) -> Text? {
  heading = try line.strip_prefix("  Beats")
  "{(try heading.cut(':').1).cut('(').0.trim()}"
}

// Returns the count, and then the figures of each card.
fn outline(run: CommandResult) -> List<Text> {
  expect run.exit_code == 0 and run.stderr == ""
  run.stdout.split_text("\n=== Dance").map(part => {
    figures = part.lines().filter_map(line => figure_in(line))
    if figures.is_empty() { "{part.trim()}" } else { figures.join(", ") }
  })
}

fn wishing(wishes: Str, count: Int = 3) -> CommandResult {
  run_command("- -n {count}", input: with_wishes(three_couples, wishes))
}

test "only the dances that grant every wish are counted and offered" with scenarios {
  (round, corners) = ("Six hands round and back", "Turn corners and partner")
  (poussette, back) = ("Poussette at the bottom", "Back to back with partner")
  (hands, rights) = ("Half right hands across at the top", "Half rights and lefts at the bottom")
  (cast, turn) = ("Ones cross and cast off", "Ones turn to face their corners")
  with_tool(() => {
    expect outline(wishing("include {corners}; omit {back}; at 1 {round}; no repeats")) == [
      "Found 2 dances.",
      "{round}, {hands}, {turn}, {corners}, Set and cross over, {rights}",
      "{round}, {cast}, {turn}, {corners}, {poussette}",
    ]

    expect outline(wishing("meet 2W 1W; meet 3W 2W; at 33 {back}", 1))
      == ["Found 23 dances.", "{round}, {poussette}, {back}, {hands}, {rights}, {hands}"]

    twice = "include {round}  # said twice; include   Six  hands round and back"
    expect outline(wishing("{twice}; omit Set and cross over; no repeats", 1))
      == ["Found 3 dances.", "{cast}, {turn}, {corners}, {poussette}, {round}"]
  })
}

test "an empty entry of wishes changes nothing" with scenarios {
  with_tool(() => { expect wishing("") == run_command("-", input: three_couples) })
}

test "a mistake in a wish is refused, with its line" with scenarios {
  with_tool(() => {
    expect wishing("no repeats; include Hey for three")
      == refusal("-:3: no figure is called `Hey for three`")
    expect wishing("at 64 Set and cross over; at 65 Set and cross over")
      == refusal("-:3: `at` takes a beat from 1 to 64, and then a figure's name")
  })
}

fn blaming(line: Int) -> CommandResult {
  stderr = "setdance: -:{line}: no dance fits this wish and those above it\n"
  CommandResult { exit_code: 1, stderr }
}

test "the first wish that leaves no dance is blamed, by its line" with scenarios {
  (cross, round) = ("Set and cross over", "Six hands round and back")
  with_tool(() => {
    expect wishing("meet 2M 3W; meet 3M 2W; no repeats; omit Ones cast off one place") == blaming(4)
    expect wishing("include {cross}; at 9 {round}; no repeats") == blaming(3)
    expect wishing("at 64 {cross}") == blaming(2)
    expect wishing("omit {cross}; omit {cross}; # Or?; include {cross}; include {cross}")
      == blaming(5)
  })
}

test "no wish is blamed if nothing fits even without them" with scenarios {
  text = each(two_couples.replace(". 1W^", ". 1W<"), two_couples.replace("music 8 8", "music 8 6"))
  with_tool(() => {
    expect run_command("-", input: with_wishes(text, "include Set; omit Set"))
      == run_command("-", input: text)
  })
}

test "no wish is blamed if there isn't room to tell" with scenarios {
  with_tool(() => {
    write_file("eight", with_wishes(eight_couples, "no repeats"))
    expect run_command("eight --positions 1").exit_code == 3

    // This wish plainly leaves no dance, but none is found without it either.
    name = book_of(eight_couples).figures[0].name
    write_file("eight", with_wishes(eight_couples, "at 64 {name}"))
    expect run_command("eight --positions 1")
      == CommandResult { exit_code: 1, stderr: "setdance: no dance fits\n" }
  })
}

const three_ways_down = """
  music 8 8
  idle 8
  opening
    1Mv 2Mv 3Mv
    1W^ 2W^ 3W^
  finish
    2Mv 3Mv 1Mv
    2W^ 3W^ 1W^
  formation proper lines
    Mv Mv Mv
    W^ W^ W^
  figure Poussette at the top
    beats 8
    from proper lines
    A B -  =>  Bv Av -
    C D -  =>  D^ C^ -
    meet A C, B D
  figure Cast off one place
    beats 8
    from proper lines
    A B -  =>  Bv Av -
    C D -  =>  D^ C^ -
  figure Poussette at the bottom
    beats 8
    from proper lines
    - A B  =>  - Bv Av
    - C D  =>  - D^ C^
    meet A C, B D
  figure Change on the sides, at the top
    beats 8
    A B -  =>  Bv Av -
    C D -  =>  D^ C^ -
    meet A B, C D
  """

test "with --swaps, each figure's block ends with what can be called in its place" with scenarios {
  with_tool(() => {
    expect run_command("- -n 1 --swaps", input: three_ways_down).stdout == """
      Found 3 dances.

      === Dance 1 ===
      Phrase 1
        Beats 1-8: Change on the sides, at the top
            1Mv 2Mv 3Mv  =>  2Mv 1Mv 3Mv
            1W^ 2W^ 3W^  =>  2W^ 1W^ 3W^
            Meet: 1M & 2M, 1W & 2W
            Idle: 3M 3W
            Or: Poussette at the top
            Or: Cast off one place

      Phrase 2
        Beats 9-16: Poussette at the bottom (from proper lines)
            2Mv 1Mv 3Mv  =>  2Mv 3Mv 1Mv
            2W^ 1W^ 3W^  =>  2W^ 3W^ 1W^
            Meet: 1M & 1W, 3M & 3W
            Idle: 2M 2W

      Dancer  Ends in     Longest wait  Idle in all  Meets
      1M      3M's place             0            0  2M 1W
      2M      1M's place             8            8  1M
      3M      2M's place             8            8  3W
      1W      3W's place             0            0  2W 1M
      2W      1W's place             8            8  1W
      3W      2W's place             8            8  3M

      """

    expect run_command("--help").stdout.contains("--swaps")
  })
}

// Returns each figure of each card, followed by its swaps. All else has to be as without --swaps.
fn swaps_in(text: Str, options: Str) -> List<Text> {
  run = run_command("- {options} --swaps", input: text)
  rest = run.stdout.split('\n').filter(line => not line.starts_with("      Or: ")).join("\n")
  expect run_command("- {options}", input: text) == CommandResult { ..run, stdout: rest }

  var figures = List<Text>()
  for line in run.stdout.lines() {
    if figure_in(line) is some(name) { figures.push(name) }
    if line.strip_prefix("      Or: ") is some(name) { figures[figures.size - 1].add(" / {name}") }
  }

  figures
}

test "swaps come in the order of the file, on every card" with scenarios {
  with_tool(() => {
    expect swaps_in(three_ways_down, "-n 3") == [
      "Change on the sides, at the top / Poussette at the top / Cast off one place",
      "Poussette at the bottom",
      "Poussette at the top / Cast off one place / Change on the sides, at the top",
      "Poussette at the bottom",
      "Cast off one place / Poussette at the top / Change on the sides, at the top",
      "Poussette at the bottom",
    ]
  })
}

test "figures that only look alike aren't swaps" with scenarios {
  text = """
    music 8 8
    opening
      1Mv 2Mv 3Mv
      1W^ 2W^ 3W^
    finish
      2Mv 3Mv 1Mv
      2W^ 3W^ 1W^
    formation proper lines
      Mv Mv Mv
      W^ W^ W^
    formation ones at the top
      1v *v *v
      1^ *^ *^
    formation ones in the middle
      *v 1v *v
      *^ 1^ *^
    figure Cast off one place
      beats 8
      from proper lines
      A B -  =>  Bv Av -
      C D -  =>  D^ C^ -
    figure Poussette at the bottom
      beats 8
      from proper lines
      - A B  =>  - Bv Av
      - C D  =>  - D^ C^
      meet A C, B D
    figure Slow cast
      beats 16
      from proper lines
      A B -  =>  Bv Av -
      C D -  =>  D^ C^ -
    figure Quick cast
      beats 6
      from proper lines
      A B -  =>  Bv Av -
      C D -  =>  D^ C^ -
    figure Cast off and face down
      beats 8
      from proper lines
      A B -  =>  Bv A> -
      C D -  =>  D^ C^ -
    figure Cross and cast off
      beats 8
      from proper lines
      A B -  =>  Bv Cv -
      C D -  =>  D^ A^ -
      meet A C
    figure Lead down from facing down
      beats 8
      A> B -  =>  Bv Av -
      C> D -  =>  D^ C^ -
    figure Ones cast up
      beats 8
      from ones in the middle
      A B -  =>  Bv Av -
      C D -  =>  D^ C^ -
    figure Ones lead to the bottom
      beats 8
      from ones at the top, ones in the middle
      - A B  =>  - Bv Av
      - C D  =>  - D^ C^
    """

  with_tool(() => {
    expect swaps_in(text, "-n 1")
      == ["Cast off one place", "Poussette at the bottom / Ones lead to the bottom"]
  })
}

test "whether a figure is a swap depends on how the dancers face just then" with scenarios {
  text = """
    music 4 4 4 4
    opening
      1M> 2M<
      1W> 2W<
    finish
      2Mv 1Mv
      2W^ 1W^
    formation as we began
      1> 2<
      1> 2<
    figure Set
      beats 4
      A B  =>  A B
      C D  =>  C D
    figure Turn single to face across
      beats 4
      A B  =>  Av Bv
      C D  =>  C^ D^
    figure Pass through and face across
      beats 4
      from as we began
      A> B<  =>  Bv Av
      C> D<  =>  D^ C^
      meet A B, C D
    figure Men bow
      beats 4
      A B  =>  A B
      - -  =>  - -
      meet A B
    """

  with_tool(() => {
    expect swaps_in(text, "-n 3") == [
      "Pass through and face across",
      "Turn single to face across / Set / Men bow",
      "Men bow / Set / Turn single to face across",
      "Set / Turn single to face across / Men bow",
      "Pass through and face across",
      "Men bow / Set / Turn single to face across",
      "Turn single to face across / Set / Men bow",
      "Set / Turn single to face across / Men bow",
      "Men bow / Set",
      "Pass through and face across",
      "Turn single to face across / Set / Men bow",
      "Set / Turn single to face across / Men bow",
    ]
  })
}

test "a swap is only listed where its formation allows it" with scenarios {
  more = """
    figure Reels of three across
      beats 16
      from ones facing corners
      A . C  =>  Av Gv Cv
      G . H  =>  .  .  .
      D . F  =>  D^ H^ F^
      meet G A D, H C F
    figure Turn partner by the right
      beats 8
      A B C  =>  A B C
      . . .  =>  . . .
      D E F  =>  D E F
      meet A D, B E, C F
    """

  with_tool(() => {
    expect swaps_in(three_couples + more, "-n 2") == [
      "Half right hands across at the top",
      "Ones turn to face their corners",
      "Reels of three across / Turn corners and partner",
      "Set and cross over",
      "Half rights and lefts at the bottom",
      "Six hands round and back",
      "Six hands round and back",
      "Ones cross and cast off",
      "Half right hands across at the top",
      "Set and cross over",
      "Ones cast off one place",
      "Turn partner by the right",
      "Half rights and lefts at the bottom",
    ]

    expect swaps_in(three_couples, "-n 1") == [
      "Half right hands across at the top",
      "Ones turn to face their corners",
      "Turn corners and partner",
      "Set and cross over",
      "Half rights and lefts at the bottom",
      "Six hands round and back",
    ]
  })
}

test "--swaps changes no message or exit code" with scenarios {
  (text, options) = each<(Text, Str)>(
    (three_ways_down.replace("music 8 8", "music 8"), "-n 3"),
    (with_wishes(three_couples, "at 64 Set and cross over"), "-n 3"),
    (three_couples.replace("idle 16", "idle"), "-n 3"),
    (three_couples, "-n 0"),
    (eight_couples, "--positions 1"),
  )

  with_tool(() => { expect swaps_in(text, options).is_empty() })
}

test "a card names a dancer's spot if it began empty, and adds up a wait that goes on"
    with scenarios {
  text = """
    music 1 4
    opening
      1M>  1W<  .
      10M> 10W< .
    finish
      1W  1M .
      10M .  10W
    formation improper
      W M .
      W M .
    formation tens below
      *  *  .
      10 10 .
    formation proper
      M W .
      M W .
    figure Ones pass by
      beats 1
      from improper, tens below, proper
      A B .  =>  B A .
      - - .  =>  - - .
      meet A B
    figure Tenth woman falls back
      beats 4
      - - .  =>  - - .
      - A .  =>  - . A^
    """

  stdout = """
    Found 1 dance.

    === Dance 1 ===
    Phrase 1
      Beat 1: Ones pass by (from tens below)
          1M>  1W<   .    =>  1W<  1M>   .
          10M> 10W<  .    =>  10M> 10W<  .
          Meet: 1M & 1W
          Idle: 10M 10W

    Phrase 2
      Beats 2-5: Tenth woman falls back
          1W<  1M>   .    =>  1W<  1M>   .
          10M> 10W<  .    =>  10M>  .   10W^
          Idle: 1M 1W
          Idle: 10M, making 5 beats on end

    Dancer  Ends in        Longest wait  Idle in all  Meets
    1M      1W's place                4            4  1W
    1W      1M's place                4            4  1M
    10M     own place                 5            5  nobody
    10W     row 2, spot 3             1            1  nobody

    """

  with_tool(() => {
    expect run_command("- -n 3", input: text) == CommandResult { stdout }
  })
}

test "a placed figure has no swaps, and nor is one listed that would make a wait too long"
    with scenarios {
  text = """
    music 4 4
    idle 7
    opening
      1M> 1W<
    finish
      1M 1W
    figure Set
      beats 4
      A B => A B
    figure Turn
      beats 4
      A B => A B
      meet A B
    figure Bow
      beats 4
      A - => A -
    figure Curtsy
      beats 4
      - B => - B
    wishes
      at 1 Bow
    """

  stdout = """
    Found 3 dances.

    === Dance 1 ===
    Phrase 1
      Beats 1-4: Bow
          1M> 1W<  =>  1M> 1W<
          Idle: 1W

    Phrase 2
      Beats 5-8: Turn
          1M> 1W<  =>  1M> 1W<
          Meet: 1M & 1W
          Or: Set
          Or: Curtsy

    Dancer  Ends in    Longest wait  Idle in all  Meets
    1M      own place             0            0  1W
    1W      own place             4            4  1M

    """

  with_tool(() => {
    expect run_command("- -n 1 --swaps", input: text) == CommandResult { stdout }
  })
}

test "no swap is listed that's omitted, would be a repeat or would lose a meeting" with scenarios {
  text = """
    music 4 8
    opening
      1M> 1W<
    finish
      1M 1W
    figure Set
      beats 4
      A B => A B
    figure Turn
      beats 4
      A B => A B
      meet A B
    figure His solo
      beats 8
      A - => A -
    figure Long step
      beats 8
      A B => A B
    figure Gypsy
      beats 4
      A B => A B
      meet A B
    figure Promenade
      beats 8
      A B => A B
    wishes
      meet 1W 1M
      omit Gypsy
      omit Promenade
      no repeats
    """

  stdout = """
    Found 2 dances.

    === Dance 1 ===
    Phrase 1
      Beats 1-4: Turn
          1M> 1W<  =>  1M> 1W<
          Meet: 1M & 1W

    Phrase 2
      Beats 5-12: Long step
          1M> 1W<  =>  1M> 1W<
          Or: His solo

    Dancer  Ends in    Longest wait  Idle in all  Meets
    1M      own place             0            0  1W
    1W      own place             0            0  1M

    === Dance 2 ===
    Phrase 1
      Beats 1-4: Turn
          1M> 1W<  =>  1M> 1W<
          Meet: 1M & 1W

    Phrase 2
      Beats 5-12: His solo
          1M> 1W<  =>  1M> 1W<
          Idle: 1W
          Or: Long step

    Dancer  Ends in    Longest wait  Idle in all  Meets
    1M      own place             0            0  1W
    1W      own place             8            8  1M

    """

  with_tool(() => {
    expect run_command("- -n 2 --swaps", input: text) == CommandResult { stdout }
  })
}

test "a wait is counted across long phrases, in a book that needs the wide coding" with scenarios {
  text = """
    music 15 16 15
    idle 30
    opening
      1M> 1W<
    finish
      1W 1M
    figure Left-hand solo
      beats 15
      A - => A -
    figure Long solo on the left
      beats 16
      A - => A -
    figure Swing and change
      beats 15
      A> B< => Bv Av
      meet A B
    figure Slow change
      beats 16
      A B => B> A<
    """

  stdout = """
    Found 2 dances.

    === Dance 1 ===
    Phrase 1
      Beats 1-15: Swing and change
          1M> 1W<  =>  1Wv 1Mv
          Meet: 1M & 1W

    Phrase 2
      Beats 16-31: Slow change
          1Wv 1Mv  =>  1M> 1W<

    Phrase 3
      Beats 32-46: Swing and change
          1M> 1W<  =>  1Wv 1Mv
          Meet: 1M & 1W

    Dancer  Ends in     Longest wait  Idle in all  Meets
    1M      1W's place             0            0  1W
    1W      1M's place             0            0  1M

    === Dance 2 ===
    Phrase 1
      Beats 1-15: Left-hand solo
          1M> 1W<  =>  1M> 1W<
          Idle: 1W

    Phrase 2
      Beats 16-31: Slow change
          1M> 1W<  =>  1W> 1M<

    Phrase 3
      Beats 32-46: Left-hand solo
          1W> 1M<  =>  1W> 1M<
          Idle: 1M

    Dancer  Ends in     Longest wait  Idle in all  Meets
    1M      1W's place            15           15  nobody
    1W      1M's place            15           15  nobody

    """

  with_tool(() => {
    expect run_command("- -n 2", input: text) == CommandResult { stdout }
  })
}
