// These tests run the real main on a simulated machine.
import server/scenarios { CommandResult, run_command, write_file }
import ./samples { two_couples }

fn with_tool(scene: fn()) {
  scenarios.run(main, autostart: false, files: [("two.dance", two_couples)], scene)
}

fn refusal(message: Str) -> CommandResult {
  CommandResult { exit_code: 2, stderr: "setdance: {message}\n" }
}

test "a file that can't be used is refused, with the reason" with scenarios {
  with_tool(() => {
    expect run_command("x") == refusal("\"x\": no such file or folder")
    expect run_command("-", input: "") == refusal("-: `opening` is missing")

    write_file("bad", two_couples.replace("idle 4", "music 4"))
    expect run_command("bad") == refusal("bad:2: `music` is given twice")

    write_file("bad", [u8(0xff)])
    expect run_command("bad") == refusal("bad: this isn't UTF-8 text")
    expect run_command("--help").stdout.contains("usage")
  })
}
