// Scenes in which single files are edited, taken away or replaced by old copies.
import random
import sim
import server/scenarios { CommandResult, remove_file, run_command, write_file }
import ../main { with_tool }
import ../random_scripts
import ./chat { fill_den, move_to_den, move_to_hall }
import ./disk { back_up, contents, counter_path, den_path, restore, room_and_user_paths, tamper }
import ./playing { answer_in, failure, lost_version, number_between, play }

test "a read gives no answer if one side's file was deleted" with scenarios {
  with_tool(() => {
    _ = play("join ann general")
    remove_file("chat/users/ann.json")
    outcome = run_command("chat", input: "read room:general user:ann")
    expect outcome.exit_code == 1 and not outcome.stdout.contains("=")
    expect outcome.stderr
      == "membership: the store is damaged: user:ann/general has lost its version t1\n"
  })
}

test "a read gives no answer if one side's value was changed" with scenarios {
  // The changed value is fetched in round 2, or seen in round 1.
  (steps, ending) = each(
    (3, "reads user:ann: nothing committed\nread: round 2 repairs user:ann: den@t1"),
    (4, "reads user:ann: den@t1"),
  )
  with_tool(() => {
    _ = play("start w join ann den\nstep w {steps}")
    tamper("chat/users/ann.json", `"den":true`, `"den":false`)
    outcome = run_command("chat", input: "read room:den user:ann")
    expect outcome.exit_code == 1
    expect outcome.stdout == "read: round 1 reads room:den: ann@t1\nread: round 1 {ending}\n"
    expect outcome.stderr
      == "membership: the store is damaged: room:den/ann and user:ann/den disagree\n"
  })
}

test "a read gives no answer if a file was changed to be closed with a member" with scenarios {
  with_tool(() => {
    _ = play("join ann den")
    tamper("chat/rooms/den.json", `"ann":true`, `"*":true,"ann":true`)
    expect run_command("chat", input: "read room:den") == CommandResult {
      ..failure(1, "the store is damaged: room:den is closed, but its list isn't empty"),
      stdout: "read: round 1 reads room:den: *@t1 ann@t1\n",
    }
  })
}

test "a read gives no answer if a list has lost the side that is behind" with scenarios {
  earlier = each("", "leave ann den")
  with_tool(() => {
    _ = play("{earlier}\nstart w join ann den\nstep w 3")
    tamper("chat/rooms/den.json", `,"user:ann/den"`, "")
    outcome = run_command("chat", input: "read room:den user:ann")
    expect outcome.exit_code == 1 and not outcome.stdout.contains("=")
    expect outcome.stderr
      == "membership: the store is damaged: room:den/ann and user:ann/den disagree\n"
  })
}

test "a read is right or gives no answer, if a folder is taken away at any point" with scenarios {
  folder: Path = each("chat", "chat/rooms", "chat/users")
  (files, answer) = each(
    ("room:hall room:den", "room:hall = []  room:den = [ann]"),
    ("user:ann room:den", "user:ann = [den]  room:den = [ann]"),
    ("user:ann", "user:ann = [den]"),
  )
  operation = each(1..=20)
  with_tool(() => {
    _ = play(move_to_den)
    (outcome, removal) = sim.pause_at_file_operation(
      operation,
      1h,
      () => run_command("chat", input: "read {files}"),
      _ => scenarios.main_host().edit_disk(disk => {
        with Fs = edit disk { expect Fs.rename(:path(folder), :path("elsewhere")) == :done }
      }),
    )

    if outcome.exit_code == 0 {
      expect answer_in(outcome.stdout) == answer
    } else {
      expect removal is not none and outcome.exit_code == 1 and answer_in(outcome.stdout) == ""
      expect outcome.stderr == "membership: there is no store in chat\n"
    }

    if operation == 20 { expect removal is none }
  })
}

test "a write is refused once the counter has no number left" with scenarios {
  with_tool(() => {
    _ = play("join ann den")
    write_file(counter_path, `{"next_txn":9223372036854775806}`)
    _ = play("join bob den")
    expect run_command("chat", input: "join cy den")
      == failure(1, "the store is damaged: counter.json has no number left")
    expect play("cleanup\nread room:den").ends_with("room:den = [ann, bob]")
  })
}

test "settling reports damage, and doesn't undo a committed transaction" with scenarios {
  with_tool(() => {
    _ = play("start w join ann den, join bob den\nstep w 4")
    write_file("chat/users/bob.json", "\{")
    expect run_command("chat -e settle")
      == failure(1, "the store is damaged: chat/users/bob.json: must be JSON, but ends too soon")

    remove_file("chat/users/bob.json")
    expect run_command("chat -e settle")
      == failure(1, "the store is damaged: t1 is committed in one file and missing from another")
    expect play("read room:den user:ann").ends_with("user:ann = [den]")
  })
}

test "a transaction is settled in a file that its own list leaves out" with scenarios {
  with_tool(() => {
    _ = play("start w join ann den\nstep w 3")
    tamper("chat/users/ann.json", `,"user:ann/den"`, "")
    expect play("settle\nsettle") == "settle: finishes t1 in user:ann\nsettle: finds nothing to do"
  })
}

test "settling reports a missing file that a writer has visited, until it's back" with scenarios {
  (changes, steps, away, file, settled) = each(
    ("join ann den", 3, den_path, "room:den", "finishes t1 in user:ann"),
    (fill_den, 5, "chat/users/ann.json", "user:ann", "finishes t1 in user:bob"),
    (fill_den, 2, den_path, "room:den", "undoes t1 in room:den user:ann"),
  )
  with_tool(() => {
    _ = play("start w {changes}\nstep w {steps}")
    backup = back_up()
    remove_file(away)
    damaged = back_up()
    for line in ["join bob hall", "join bob den", "settle", "cleanup"] {
      expect run_command("chat", input: line)
        == failure(1, "the store is damaged: {file} has no file, but t1 was placed there")
    }

    expect back_up() == damaged
    restore(backup, [away])
    expect play("join bob hall").starts_with("settle: {settled}\nwrite: places t2")
  })
}

test "whichever files are away for a while, settling keeps a write that was seen" (seed: u64)
    with scenarios {
  read_all = "read room:den room:hall user:ann user:bob"
  meanwhile = ["settle", "cleanup", "join cy pub", "close room:pub"]
  with_tool(() => {
    var rng = random.new(seed)
    for _ in 0..6 {
      _ = run_command("chat", input: random_scripts.killed_writers(edit rng, 1).join("\n"))
      (backup, seen) = (back_up(), play(read_all))
      newest = number_between(contents(counter_path), ":", "}") - 1

      var away = List<Text>()
      for _ in 0..=rng.below(3) { away.push(room_and_user_paths[rng.below(4)]) }
      for path in away { remove_file(path) }
      _ = run_command("chat", input: meanwhile[rng.below(4)])
      restore(backup, away)

      settled = play("settle\n{read_all}")
      if seen.words().any(word => word.ends_with("@t{newest}")) {
        expect answer_in(settled) == answer_in(seen)
      }
    }
  })
}

test "cleanup reports an old copy of a file, until its record is written anew" with scenarios {
  with_tool(() => {
    _ = play("join ann den")
    backup = back_up()
    _ = play(move_to_hall)
    restore(backup, [den_path])

    damaged = back_up()
    expect run_command("chat -e cleanup") == lost_version("room:den/ann", 2)
    expect back_up() == damaged
    expect play("leave ann den\ncleanup\nread room:den room:hall") == """
      write: places t3 in room:den
      write: places t3 in user:ann
      write: commits t3 in room:den
      write: commits t3 in user:ann
      write: t3 is done
      cleanup: removes 1 version from room:den
      cleanup: removes 2 versions from user:ann
      cleanup: drops the sibling lists of 2 transactions
      read: round 1 reads room:den: ann@t3
      read: round 1 reads room:hall: ann@t2
      read: answers in 1 round with 0 repairs
        room:den = []
        room:hall = [ann]
      """
  })
}

test "cleanup reports a file that is away with an uncommitted version, until it's back"
    with scenarios {
  with_tool(() => {
    _ = play("start w {fill_den}\nstep w 5")
    backup = back_up()
    remove_file("chat/users/bob.json")
    expect run_command("chat -e cleanup") == lost_version("user:bob/den", 1)

    restore(backup, ["chat/users/bob.json"])
    expect answer_in(play("read user:ann user:bob")) == "user:ann = [den]  user:bob = [den]"
    expect play("cleanup")
      == "settle: finishes t1 in user:bob\ncleanup: drops the sibling lists of 1 transaction"
  })
}

test "a slow read restarts if a lost version is written anew, and cleanup drops its lists"
    with scenarios {
  with_tool(() => {
    _ = play("join ann den, join ann hall")
    remove_file(den_path)
    printed = play("start r read room:den room:hall\nstep r\njoin ann den\ncleanup\nfinish r")
    expect printed.ends_with("after 1 restart\n  room:den = [ann]\n  room:hall = [ann]")
  })
}

test "cleanup drops no unchecked list, if a file comes back at any point in it" with scenarios {
  operation = each(1..=100)
  with_tool(() => {
    _ = play("join bob attic\njoin ann den, join ann hall")
    backup = back_up()
    for path in [den_path, "chat/rooms/hall.json", "chat/users/ann.json"] { remove_file(path) }
    (_, restored) = sim.pause_at_file_operation(
      operation,
      1h,
      () => run_command("chat -e cleanup"),
      _ => restore(backup, [den_path]),
    )

    if restored is not none { expect contents(den_path) == backup[den_path] }
    if operation == 100 { expect restored is none }
  })
}

test "cleanup reports a file that is put back just after it was settled" with scenarios {
  with_tool(() => {
    _ = play("start w join ann den\nstep w 3")
    backup = back_up()
    report = "membership: the store is damaged: a file was put back while it was being settled\n"
    var was_reported = false
    for operation in 1..=100 {
      restore(backup)
      _ = play("settle")
      restore(backup)
      (outcome, _) = sim.pause_at_file_operation(
        operation,
        1h,
        () => run_command("chat -e cleanup"),
        _ => restore(backup),
      )

      if outcome.stderr != report { continue }
      expect outcome.exit_code == 1 and back_up() == backup
      was_reported = true
    }

    expect was_reported
  })
}

// Returns the versions that a dump's lists name, and that it shows no file to have reached.
fn lost_in(dump: Str) -> List<(Text, Int)> {
  var newest = Map<Text, Int>(), listed = List<(Text, Int)>()
  for line in dump.lines() {
    (versions, siblings) = line.trim_suffix(")").cut_text(" (siblings: ")
    (words, txn) = (versions.words().list(), number_between(line, " t", " "))
    expect words[2] == "committed"
    for value in words[3..] { newest["{words[0]}/{value[1..]}"] = txn }
    for sibling in (siblings else "").words() { listed.push(("{sibling}", txn)) }
  }

  listed.filter(((record, txn)) => (newest.get(record) else 0) < txn)
}

// Neither read has two sides, whose check could catch half of a transaction.
fn one_sided_answers() -> List<Text> {
  ["room:den room:hall", "user:ann user:bob"].map(files => {
    outcome = run_command("chat", input: "read {files}")
    "{answer_in(outcome.stdout)}{outcome.stderr}"
  })
}

test "whichever files are old or away, cleanup reports a lost version, and changes no answer" (
  seed: u64,
) with scenarios {
  with_tool(() => {
    var rng = random.new(seed), backups: List<Map<Text, Text>> = [Map()]
    for _ in 0..3 {
      _ = run_command("chat", input: random_scripts.generate(edit rng, 10, true).join("\n"))
      _ = play("settle")
      backups.push(back_up())
    }

    for _ in 0..=rng.below(2) {
      restore(backups[rng.below(3)], [room_and_user_paths[rng.below(4)]])
    }

    (damaged, answers, lost) = (back_up(), one_sided_answers(), lost_in(play("dump")))
    outcome = run_command("chat -e cleanup")
    expect one_sided_answers() == answers
    if lost.is_empty() {
      expect outcome.exit_code == 0 and not play("dump").contains("siblings")
    } else {
      expect lost.any(((record, txn)) => outcome == lost_version(record, txn))
      expect back_up() == damaged
    }
  })
}
