// Long sessions against the model. Each run saves the plan and the next opens it again.
import random
import server/scenarios { CommandResult }
import ../session { Session, Turn }
import ./runs { ask, expect_refusal, keep_going, run_batch, skipping, with_plan }

fn run_alone(edit session: Session) {
  turn = session.next()
  match turn.answer {
    :prints(text) => expect ask(turn.line) == text
    :refused(message) => expect_refusal(turn.line, message)
  }
}

// Runs some commands as a batch. If `may_refuse` is false, those that would be refused are left
// out.
fn run_together(edit session: Session, count: Int, may_refuse: Bool) {
  before = copy session.floors
  var lines = List<Text>(), expected = CommandResult {}
  for _ in 0..count {
    turn = session.next()
    match turn.answer {
      :prints(text) => {
        lines.push(turn.line)
        expected.stdout.add(text)
      }
      :refused(message) => if may_refuse {
        lines.push(turn.line)
        expected = CommandResult {
          exit_code: 1,
          stderr: "floorspace: line {lines.size}: {message}\n",
        }

        session.floors = before
        break
      }
    }
  }

  expect run_batch(lines) == expected
}

// Runs some commands as a batch that keeps going, with other kinds of line among them.
fn run_past_bad_lines(edit session: Session, count: Int) {
  var input = "", printed = "", reasons = List<Text>()
  for line in 1..=count {
    turn = match session.rng.below(12) {
      0 => Turn { line: "", answer: :prints("") }
      1 => Turn { line: "# remove-floor 1", answer: :prints("") }
      2 => Turn { line: "add 1 s1 0 0 l 1", answer: :refused("WIDTH has to be an integer") }
      else => session.next()
    }

    input.add("{turn.line}\n")
    match turn.answer {
      :prints(text) => printed.add(text)
      :refused(message) => reasons.push("line {line}: {message}")
    }
  }

  expect keep_going(input)
    == if reasons.is_empty() {
      CommandResult { stdout: printed }
    } else {
      skipping(reasons, printed)
    }
}

test "a long session on several floors agrees with the model" (seed: u64) with scenarios {
  set_time_limit(120s)
  with_plan(() => {
    var session = Session { rng: random.new(seed) }
    for _ in 0..3 {
      run_together(edit session, 150, may_refuse: false)
      for _ in 0..10 { run_alone(edit session) }
      for _ in 0..2 { run_together(edit session, 5, may_refuse: true) }

      (queries, printed) = session.survey()
      expect run_batch(queries) == CommandResult { stdout: printed }
      if session.rng.below(2) == 0 { expect run_batch(session.clear_floor()) == CommandResult {} }
    }
  })
}

test "batches that keep going agree with the model" (seed: u64) with scenarios {
  set_time_limit(120s)
  with_plan(() => {
    var session = Session { rng: random.new(seed) }
    for count in [200, 1, 3, 3, 200] {
      run_past_bad_lines(edit session, count)
      (queries, printed) = session.survey()
      expect run_batch(queries) == CommandResult { stdout: printed }
      if session.rng.below(4) == 0 { expect run_batch(session.clear_floor()) == CommandResult {} }
    }
  })
}
