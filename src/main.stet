import cli
import io
import printf
import system
import ./c_header
import ./c_reader
import ./check
import ./description
import ./formulas

type Name = Text where description.is_name(it), "must be a letter, and then letters, digits or _"

// Reads a robot's description from FILE or standard input, and prints its formulas in C.
data Options {
  file: cli.FileOrDash?,
  name: Name = "arm",                // what the C function's and structs' names start with
  samples: check.SampleCount = 100,  // how many poses to check the formulas at
  comments: Bool,                    // copy the comments on joints and tools into the header
}

Options is cli.Cli {
  file as "FILE", name as "--name NAME", samples as "--samples N"
}

// A byte that isn't UTF-8 is harmless in a comment, and is refused anywhere else.
fn read_description(file: cli.FileOrDash?) -> Text {
  decode(io.reader_or_stdin(file?.path()).read_all())
}

// Each byte that isn't UTF-8 becomes U+FFFD, where `utf8_lossy` may give one for up to three.
fn decode(bytes: [u8]) -> Text {
  if bytes.utf8() is some(valid) { return valid }
  var text = "", at = 0
  while at < bytes.size {
    (character, size) = bytes.decode_char(at) else ('\u{fffd}', 1)
    text.push_char(character)
    at += size
  }

  text
}

fn run(options: Options) {
  // All that's printed is the C for formulas that have passed the check, at as many poses as were
  // asked for. `check.passes` says what that means.
  claim before c_header.print(checked_robot, checked, _) {
    check.verify(checked_robot, checked, options.samples) returned _
  }

  // They're for the robot that was described, which is read with its comments just if that was
  // asked.
  claim before c_header.print(printed_robot, _, _) {
    any description.parse(text, keeps_comments) returned parsed {
      parsed == printed_robot
        and keeps_comments == options.comments
        and read_description returned text
    }
  }

  claim before io.write_stdout(bytes) {
    any c_header.print returned text { bytes == text.bytes }
  }

  // And that very text has been read back as those formulas.
  claim before io.write_stdout(bytes) {
    any c_reader.confirm(header, name, read_robot, confirmed) returned _ {
      bytes == header.bytes
        and name == options.name
        and check.verify(read_robot, confirmed, options.samples) returned _
    }
  }

  claim if succeeds { io.write_stdout.calls.size == 1 }
  claim never uses Stdout except [io.write_stdout]

  robot = description.parse(read_description(options.file), keeps_comments: options.comments)
  derived = formulas.derive(robot)
  worst_error = check.verify(robot, derived, options.samples)
  header = c_header.print(robot, derived, options.name)
  c_reader.confirm(header, options.name, robot, derived)
  io.write_stdout(header)
  io.print_error(summary(options.samples, worst_error))
}

fn summary(sample_count: Int, worst_error: F64) -> Text {
  poses = sample_count.with_noun("sample pose", "sample poses")
  error = printf.format_double(worst_error, 'g', 2)
  "jointgen: matches plain matrix multiplication at {poses} (largest relative error {error})"
}

fn report(exit_code: u8, message: Str) -> u8 {
  io.report(exit_code, "jointgen: {system.unquoted_line(message)}")
}

fn main() -> u8 {
  options = cli.read<Options>("jointgen") catch e { return cli.report(e) }
  run(options) catch failure {
    return match failure {
      description.Mistake(mistake) => report(1, "{mistake}")
      check.Refusal(refusal) => report(3, "no code was printed: {refusal}")
      c_reader.Misprint(misprint) => report(3, "no code was printed: {misprint}")
      io.Error(error) => report(2, "{error}")
    }
  }

  0
}
