// A batch is a list of commands, one on each line, that are carried out together or not at all. One
// that keeps going leaves out the lines that are wrong or refused.
import cli
import ./commands { Command }
import ./names { Name }
import ./pager { Access }
import ./plan { Plan }
import ./rect { Coordinate, Length }
import ./records { Store }
import ./refusal { Refusal }

// What a line asks for, or what's wrong with it.
pub type Reading = command(Command) | wrong(Text)

// `line` is none for the one command on the command line.
pub data Step { reading: Reading, line: Int? = none }

// A wrong line can't be read as a command. A refused one can, but the plan doesn't allow it.
pub type Fault = wrong | refused

pub data BadLine { line: Int?, fault: Fault, problem: Text }

pub fn BadLine.message(self) -> Text {
  if @line is some(line) { "line {line}: {@problem}" } else { @problem }
}

// What a run does about its bad lines.
pub type Policy = stop | keep_going

// Fails with the bad line, unless the run goes on past it.
pub fn Policy.tolerate(self, bad: BadLine) {
  if self is :stop { fail bad }
}

pub fn Step.access(self) -> Access {
  if @reading is :command(command) { command.access() } else { :query }
}

// Returns none if the step went through.
pub fn Step.attempt(self, edit store: Store, edit plan: Plan, edit out: Text) -> BadLine? {
  claim if succeeds { (result is none) == (Command.run returned _) }
  claim if succeeds and result is some(bad) { bad.line == @line }

  // Damage and disk failures are never skipped.
  claim if succeeds and Command.run failed { Command.run failed Refusal }

  match @reading {
    :wrong(problem) => BadLine { line: @line, fault: :wrong, problem }
    :command(command) => {
      command.run(edit store, edit plan, edit out) catch Refusal(refusal) {
        return BadLine { line: @line, fault: :refused, problem: refusal.message() }
      }

      none
    }
  }
}

// Spreadsheets put this at the start of a file.
const byte_order_mark = "\u{feff}"

// The policy hears of each wrong line here, so one that stops does so before the plan is opened. A
// batch that's been cut always fails.
pub fn parse(input: [u8], policy: Policy = :stop) -> List<Step> {
  // No command comes from a line whose end didn't arrive.
  claim if succeeds and not result.is_empty() { input.last() == '\n' }

  // The steps are in order, and no two have the same number.
  claim if succeeds { are_in_order(result) }

  unmarked = input.strip_prefix(byte_order_mark) else input
  lines = unmarked.lines()
  if not unmarked.is_empty() and unmarked.last() != '\n' {
    problem = "it has no newline, so the batch may have been cut short"
    fail BadLine { line: lines.size, fault: :wrong, problem }
  }

  var steps = List<Step>()
  for index, bytes in lines {
    line = index + 1
    reading = read_line(bytes) else continue
    if reading is :wrong(problem) { policy.tolerate(BadLine { line, fault: :wrong, problem }) }
    steps.push(Step { reading, line })
  }

  steps
}

pub spec fn are_in_order(steps: [Step]) -> Bool {
  every j in 0..steps.size {
    every i in 0..j {
      steps[i].line is some(earlier) and steps[j].line is some(later) and earlier < later
    }
  }
}

// Returns none for a line that's blank or begins with #.
fn read_line(bytes: [u8]) -> Reading? {
  text = bytes.utf8() else return :wrong("it isn't UTF-8")
  if text.is_blank() or text.trim_start().starts_with("#") { return none }

  words = text.words().list()
  command = parse_plain(words)
    else (cli.parse<Command>("floorspace", words) catch e { return :wrong("{e}") })

  if command is :create | :batch { :wrong("that can't be in a batch") } else { :command(command) }
}

// `cli.parse` sets up every command for each line, which takes about as long as a small edit does.
// So this reads the commands that come in bulk, and returns none for anything unusual or wrong.
fn parse_plain(words: [Str]) -> Command? {
  if words.any(word => word.starts_with("-")) { return none }
  match words {
    [verb, floor, name, x, y, width, height] if verb == "add" or verb == "redraw" => {
      (on, named) = (try Name.of(floor), try Name.of(name))
      (left, bottom) = (try coordinate(x), try coordinate(y))
      (across, up) = (try Length.of(try coordinate(width)), try Length.of(try coordinate(height)))
      if verb == "add" {
        :add(on, named, left, bottom, across, up)
      } else {
        :redraw(on, named, left, bottom, across, up)
      }
    }
    ["remove", floor, name] => :remove(try Name.of(floor), try Name.of(name))
    ["neighbors", floor, name] => :neighbors(try Name.of(floor), try Name.of(name))
    ["at", floor, x, y] => :at(try Name.of(floor), try coordinate(x), try coordinate(y))
    else => none
  }
}

fn coordinate(digits: Str) -> Coordinate? { Coordinate.of(try digits.parse_digits(10)) }

expect parse("# all of them\r\n\r\n  floors\r\ncheck\n")
  == [Step { reading: :command(:floors), line: 3 }, Step { reading: :command(:check), line: 4 }]

expect parse("floors\nbatch\n") fails BadLine {
  line: 2,
  fault: :wrong,
  problem: "that can't be in a batch",
}

expect parse("tiles\n") fails BadLine { line: 1, fault: :wrong, .. }
expect parse([0xff, '\n']) fails BadLine { line: 1, fault: :wrong, problem: "it isn't UTF-8" }

test "a plain line is read just as the command line would be, whatever one word of it is" {
  line = each("add f a 1 2 3 4", "redraw f a 1 2 3 4", "remove f a", "neighbors f a", "at f 1 2")
  var words = line.words().list()
  expect parse_plain(words) == cli.parse<Command>("test", words)

  words[each(0..words.size)] = each(
    "0",
    "007",
    "+7",
    "-7",
    "1_0",
    "0x10",
    "1.0",
    "2147483647",
    "2147483648",
    "18446744073709551617",
    "é",
    "a=b",
    "@a",
    "\u{7}",
    "\u{a0}",
    "-",
    "--",
    "-h",
    "help",
    "add",
    "remove",
    "at",
  )

  if parse_plain(words) is some(command) { expect cli.parse<Command>("test", words) == command }
}
