// Plain batches, and how any batch's input is read.
import random
import server/scenarios { CommandResult, read_file_bytes, run_command, write_file }
import ../session { Session }
import ./runs { ask, cut_short, mark, plan_file, run_batch, tell, with_floor }

// Draws a batch that would succeed, with every kind of line, and both kinds of line ending.
fn random_batch(seed: u64) -> Text {
  var session = Session { rng: random.new(seed) }, input = ""
  for _ in 0..5 {
    turn = session.next()
    if turn.answer is :prints(_) { input.add("{turn.line}\n") }
    input.add(["", "\n", "  \r\n", "# café\n", "floors\r\n"][session.rng.below(5)])
  }

  input
}

test "a batch is done whole or not at all" with scenarios {
  with_floor(() => {
    expect run_command("plan batch", input: "add f a 0 0 5 10\nfit f 5 5\nadd f b 5 0 15 10\n")
      == CommandResult { stdout: "5 0 5 5\n" }
    expect run_command("plan batch", input: "remove f a\ntiles f\n\nadd f c 0 0 6 1\n")
      == CommandResult {
        exit_code: 1,
        stderr: "floorspace: line 4: that would overlap suite b 5 0 15 10\n",
      }

    expect run_command("plan batch", input: "remove f a\ncreate\n")
      == CommandResult { exit_code: 2, stderr: "floorspace: line 2: that can't be in a batch\n" }
    expect ask("tiles f") == "suite a 0 0 5 10\nsuite b 5 0 15 10\n"
  })
}

test "a batch with no final newline is refused, ahead of any other problem" with scenarios {
  with_floor(() => {
    tell("add f a 0 0 5 10")
    expect run_command("plan batch", input: "tiles f\nremove f a\nadd f b 5 0 4 1") == cut_short(3)
    expect run_command("plan batch", input: "add f c 7 4 1 1\n# the suites on the") == cut_short(2)
    expect run_command("plan batch", input: "tiles nowhere\nbogus\nadd f b 20") == cut_short(3)
    expect run_command("plan batch", input: concat([[u8(0xff)], "\nfloors"])) == cut_short(2)
    expect run_command("nowhere batch", input: "floors") == cut_short(1)
    expect run_command("plan batch", input: "") == CommandResult {}
    expect ask("tiles f") == "suite a 0 0 5 10\nvacant 5 0 15 10\n"

    // The plan is ready for the whole batch.
    expect run_command("plan batch", input: concat([mark, "add f b 5 0 4 10\r\ntiles f\r\n"]))
      == CommandResult { stdout: "suite a 0 0 5 10\nsuite b 5 0 4 10\nvacant 9 0 11 10\n" }
    expect ask("check") == "ok: floors 1, suites 2, strips 1\n"
  })
}

test "one byte-order mark at the very start of a batch is ignored" with scenarios {
  with_floor(() => {
    expect run_command("plan batch", input: concat([mark, "add f b 0 0 5 10\r\ntiles f\r\n"]))
      == CommandResult { stdout: "suite b 0 0 5 10\nvacant 5 0 15 10\n" }
    expect run_command("plan batch", input: mark) == CommandResult {}
    expect run_command("plan batch", input: mark[..2]) == cut_short(1)
    for start in [concat([mark, mark]), concat(["\n", mark]), concat([" ", mark])] {
      expect run_command("plan batch", input: concat([start, "floors\n"])).exit_code == 2
    }
  })
}

test "a batch that's cut in the middle of any line changes nothing" (seed: u64) with scenarios {
  set_time_limit(120s)
  with_floor(() => {
    (input, before) = (random_batch(seed), plan_file("pages"))
    var line = 1
    for index, byte in input.bytes {
      if byte == '\n' {
        line += 1
      } else {
        expect run_command("plan batch", input: input.bytes[..index + 1]) == cut_short(line)
      }
    }

    expect plan_file("pages") == before and read_file_bytes("plan/journal") is none
    expect run_command("plan batch", input: input).exit_code == 0
  })
}

test "a byte-order mark makes no difference to any batch, whole or cut" (seed: u64, cut: u8)
    with scenarios {
  with_floor(() => {
    (whole, before) = (random_batch(seed), plan_file("pages"))
    input = each(whole.bytes, whole.bytes.first_items(cut), concat(["# notes\n", whole, "bogus\n"]))
    plain = (run_command("plan batch", input: input), ask("floors"), ask("check"))

    write_file("plan/pages", before)
    marked = run_command("plan batch", input: concat([mark, input]))
    expect (marked, ask("floors"), ask("check")) == plain
  })
}
