import cli
import io
import system
import ./c_header
import ./description
import ./formulas

type Name = Text where description.is_name(it), "must be a letter, and then letters, digits or _"

// Reads a robot's description from FILE or standard input, and prints its formulas in C.
data Options {
  file: cli.FileOrDash?,
  name: Name = "arm",  // what the C function's and structs' names start with
}

Options is cli.Cli { file as "FILE", name as "--name NAME" }

// A byte that isn't UTF-8 is harmless in a comment, and is refused anywhere else.
fn read_description(file: cli.FileOrDash?) -> Text {
  io.reader_or_stdin(file?.path()).read_all().utf8_lossy()
}

fn run(options: Options) {
  robot = description.parse(read_description(options.file))
  io.write_stdout(c_header.print(robot, formulas.derive(robot), options.name))
}

fn report(exit_code: u8, message: Str) -> u8 {
  io.report(exit_code, "jointgen: {system.unquoted_line(message)}")
}

fn main() -> u8 {
  options = cli.read<Options>("jointgen") catch e { return cli.report(e) }
  run(options) catch failure {
    return match failure {
      description.Mistake(mistake) => report(1, "{mistake}")
      io.Error(error) => report(2, "{error}")
    }
  }

  0
}
