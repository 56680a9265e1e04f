// A batch is a list of commands, one on each line, that are carried out together or not at all.
import cli
import ./commands { Command }
import ./names { Name }
import ./rect { Coordinate, Length }

// `line` is none for the one command on the command line.
pub data Step { command: Command, line: Int? = none }

pub data BadLine { line: Int, problem: Text }

// Spreadsheets put this at the start of a file.
const byte_order_mark = "\u{feff}"

// Blank lines, and those that begin with #, are skipped.
pub fn parse(input: [u8]) -> List<Step> {
  // No command comes from a line whose end didn't arrive.
  claim if succeeds and not result.is_empty() { input.last() == '\n' }

  unmarked = input.strip_prefix(byte_order_mark) else input
  lines = unmarked.lines()
  if not unmarked.is_empty() and unmarked.last() != '\n' {
    problem = "it has no newline, so the batch may have been cut short"
    fail BadLine { line: lines.size, problem }
  }

  var steps = List<Step>()
  for index, bytes in lines {
    line = index + 1
    text = bytes.utf8() else fail BadLine { line, problem: "it isn't UTF-8" }
    if text.is_blank() or text.trim_start().starts_with("#") { continue }

    words = text.words().list()
    command = parse_plain(words) else (cli.parse<Command>("floorspace", words) catch e {
      fail BadLine { line, problem: "{e}" }
    })

    if command is :create | :batch { fail BadLine { line, problem: "that can't be in a batch" } }
    steps.push(Step { command, line })
  }

  steps
}

// `cli.parse` sets up every command for each line, which takes about as long as a small edit does.
// So this reads the commands that come in bulk, and returns none for anything unusual or wrong.
fn parse_plain(words: [Str]) -> Command? {
  if words.any(word => word.starts_with("-")) { return none }
  match words {
    [verb, floor, name, x, y, width, height] if verb == "add" or verb == "redraw" => {
      (on, named) = (try Name.of(floor), try Name.of(name))
      (left, bottom) = (try coordinate(x), try coordinate(y))
      (across, up) = (try Length.of(try coordinate(width)), try Length.of(try coordinate(height)))
      if verb == "add" {
        :add(on, named, left, bottom, across, up)
      } else {
        :redraw(on, named, left, bottom, across, up)
      }
    }
    ["remove", floor, name] => :remove(try Name.of(floor), try Name.of(name))
    ["neighbors", floor, name] => :neighbors(try Name.of(floor), try Name.of(name))
    ["at", floor, x, y] => :at(try Name.of(floor), try coordinate(x), try coordinate(y))
    else => none
  }
}

fn coordinate(digits: Str) -> Coordinate? { Coordinate.of(try digits.parse_digits(10)) }

expect parse("# all of them\r\n\r\n  floors\r\ncheck\n")
  == [Step { command: :floors, line: 3 }, Step { command: :check, line: 4 }]

expect parse("floors\nbatch\n") fails BadLine { line: 2, problem: "that can't be in a batch" }
expect parse("tiles\n") fails BadLine { line: 1, .. }
expect parse([0xff, '\n']) fails BadLine { line: 1, problem: "it isn't UTF-8" }

test "a plain line is read just as the command line would be, whatever one word of it is" {
  line = each("add f a 1 2 3 4", "redraw f a 1 2 3 4", "remove f a", "neighbors f a", "at f 1 2")
  var words = line.words().list()
  expect parse_plain(words) == cli.parse<Command>("test", words)

  words[each(0..words.size)] = each(
    "0",
    "007",
    "+7",
    "-7",
    "1_0",
    "0x10",
    "1.0",
    "2147483647",
    "2147483648",
    "18446744073709551617",
    "é",
    "a=b",
    "@a",
    "\u{7}",
    "\u{a0}",
    "-",
    "--",
    "-h",
    "help",
    "add",
    "remove",
    "at",
  )

  if parse_plain(words) is some(command) { expect cli.parse<Command>("test", words) == command }
}
