// A batch is a list of commands, one on each line, that are carried out together or not at all.
import cli
import ./commands { Command }

// `line` is none for the one command on the command line.
pub data Step { command: Command, line: Int? = none }

pub data BadLine { line: Int, problem: Text }

// Spreadsheets put this at the start of a file.
const byte_order_mark = "\u{feff}"

// Blank lines, and those that begin with #, are skipped.
pub fn parse(input: [u8]) -> List<Step> {
  // No command comes from a line whose end didn't arrive.
  claim if succeeds and not result.is_empty() { input.last() == '\n' }

  unmarked = input.strip_prefix(byte_order_mark) else input
  lines = unmarked.lines()
  if not unmarked.is_empty() and unmarked.last() != '\n' {
    problem = "it has no newline, so the batch may have been cut short"
    fail BadLine { line: lines.size, problem }
  }

  var steps = List<Step>()
  for index, bytes in lines {
    line = index + 1
    text = bytes.utf8() else fail BadLine { line, problem: "it isn't UTF-8" }
    if text.is_blank() or text.trim_start().starts_with("#") { continue }

    command = cli.parse<Command>("floorspace", text.words().list()) catch e {
      fail BadLine { line, problem: "{e}" }
    }

    if command is :create | :batch { fail BadLine { line, problem: "that can't be in a batch" } }
    steps.push(Step { command, line })
  }

  steps
}

expect parse("# all of them\r\n\r\n  floors\r\ncheck\n")
  == [Step { command: :floors, line: 3 }, Step { command: :check, line: 4 }]

expect parse("floors\nbatch\n") fails BadLine { line: 2, problem: "that can't be in a batch" }
expect parse("tiles\n") fails BadLine { line: 1, .. }
expect parse([0xff, '\n']) fails BadLine { line: 1, problem: "it isn't UTF-8" }
