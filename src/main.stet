// oilshare FILE
//
// Reads a pressing file, divides the tank and prints the statement.
import cli
import io
import system
import ./pressing
import ./pressing_file
import ./settlement
import ./statement
import ./warnings

// Divides the oil from a shared pressing by tested oil content, and prints a statement.
//
// The file has one line for the tank, and one for each delivery, in any order:
//
//     tank, 184.35 kg
//     Maria Rossi, 412.5 kg, 18.2%
//
// To be told what to pour for whom, add the mill's toll, a grower's own toll, or oil already taken:
//
//     mill toll, 10%
//     Luca Bianchi, toll, 0%
//     Maria Rossi, took, 4.58 kg
//     Luca Bianchi, took, 5 L
//
// The tank's line is all the oil, including any that was already taken.
data Options {
  file: cli.FileOrDash,  // the pressing file, or - for standard input
}

Options is cli.Cli { file as "FILE" }

table Exit       | code: u8 {
  divided        | 0
  bad_pressing   | 1
  cannot_read    | 2
  output_is_lost | 3
}

fn report(message: Str) { Log.line("oilshare: {system.unquoted_line(message)}") }

fn refuse(problems: [Text]) -> Exit {
  claim result is :bad_pressing

  for problem in problems { report(problem) }
  report("nothing was divided")
  :bad_pressing
}

fn warn(file: pressing_file.Pressing) {
  for warning in warnings.list(file.doubtful_lines, file.tank, file.deliveries) {
    report("warning: {warning.message()}")
  }
}

fn run(options: Options) -> Exit {
  // All that's printed is one statement, of the division of the file that was read.
  claim never uses Stdout except [io.write_stdout]
  claim io.write_stdout.calls.size <= 1
  claim before io.write_stdout(printed) {
    any io.Reader.read_all(_, _) returned input {
      any pressing_file.parse(parsed) returned read {
        parsed.bytes == input
          and pressing.divide(read.tank, read.deliveries) returns divided
          and settlement.settle_if_needed(read.tank, divided, read.terms) returns settled
          and printed
            == statement.write(read.tank, read.deliveries, read.terms, divided, settled).bytes
      }
    }
  }

  // It only reports success if that statement was written out.
  claim (result is :divided) == (io.write_stdout returned _)

  // The file's warnings follow its statement, so a file that's refused gets none.
  claim (warn called) == (result is :divided)
  claim before warn(_) { io.write_stdout returned _ }
  claim before warn(warned) {
    any pressing_file.parse(_) returned read { warned == read }
  }

  // It only gives up on a file that can't be read, divided or settled.
  claim io.reader_or_stdin failed _ or io.Reader.read_all called
  claim if io.write_stdout never called {
    every io.Reader.read_all(_, _) returned input {
      not (input.utf8() is some(text)
        and pressing_file.parse(text) returns read
        and pressing.divide(read.tank, read.deliveries) returns divided
        and settlement.settle_if_needed(read.tank, divided, read.terms) returns _)
    }
  }

  bytes = io.reader_or_stdin(options.file.path()).read_all() catch e {
    report("{e}")
    return :cannot_read
  }

  text = bytes.utf8() else return refuse(["the file isn't UTF-8 text: save it again as UTF-8"])
  file = pressing_file.parse(text) catch e { return refuse(e.problems) }
  division = pressing.divide(file.tank, file.deliveries) catch e { return refuse([e.message()]) }
  outcome = settlement.settle_if_needed(file.tank, division, file.terms) catch e {
    return refuse([e.message()])
  }

  written = statement.write(file.tank, file.deliveries, file.terms, division, outcome)
  io.write_stdout(written) catch e {
    report("the statement is incomplete: {e}")
    return :output_is_lost
  }

  // This comes last, so that a long statement doesn't scroll the warnings off the screen.
  warn(file)
  :divided
}

fn main() -> u8 {
  // Given a file, it prints only what one run does, and exits with 0 just if that's a statement.
  claim never uses Stdout except [run, cli.read, cli.report]
  claim run.calls.size <= 1
  claim (cli.read returned _) == (run called)
  claim (cli.read returned _) == (cli.report never called)
  claim cli.report called or (result == 0) == (run returned :divided)

  options = cli.read<Options>("oilshare") catch e { return cli.report(e) }
  run(options).code
}
