// setdance FILE
//
// Reads the caller's file, and reports any mistake in it.
import cli
import io
import system
import ./reader

// Composes set dances from the figures in FILE.
data Options { file: cli.FileOrDash }

Options is cli.Cli { file as "FILE" }

table Exit  | code: u8 {
  bad_input | 2
}

fn stop(exit: Exit, message: Str) -> u8 {
  io.report(exit.code, "setdance: {system.unquoted_line(message)}")
}

fn main() -> u8 {
  options = cli.read<Options>("setdance") catch e { return cli.report(e) }
  bytes = io.reader_or_stdin(options.file.path()).read_all() catch e {
    return stop(:bad_input, "{e}")
  }

  text = bytes.utf8() else return stop(:bad_input, "{options.file.text()}: this isn't UTF-8 text")
  _ = reader.read(text) catch mistake {
    line = if mistake.line is some(number) { ":{number}" } else { "" }
    return stop(:bad_input, "{options.file.text()}{line}: {mistake.message}")
  }

  0
}
