// Scenes in which whole processes overlap.
import sim
import tasks
import server/scenarios { run_command }
import ../main { with_tool }
import ./chat { fill_den, find_ann, is_den_closed, move_to_den, move_to_hall }
import ./playing { answer_in, play, play_in_turn }

// Has a process hang at each file operation of a script in turn, and times a read meanwhile.
fn expect_no_wait(earlier: Str, stuck: Str, check_read: fn()) {
  operation = each(1..=200)
  with_tool(() => {
    _ = play(earlier)
    (_, waited) = sim.pause_at_file_operation(
      operation,
      1h,
      () => play(stuck),
      _ => {
        began = Clock.monotonic()
        check_read()
        Clock.monotonic() - began
      },
    )

    if waited is some(time) { expect time < 1s }
    if operation == 1 { expect waited is not none }
    if operation == 200 { expect waited is none }  // So no operation was left out.
  })
}

test "a read doesn't wait for a process that is stuck at any point" with scenarios {
  expect_no_wait(earlier: move_to_den, stuck: move_to_hall, () => { _ = find_ann() })
}

test "a read doesn't wait for a close that is stuck at any point" with scenarios {
  expect_no_wait(earlier: fill_den, stuck: "close room:den", () => { _ = is_den_closed() })
}

test "a read is whole if another process writes and cleans up at any point in it" with scenarios {
  operation = each(1..=40)
  with_tool(() => {
    _ = play("{move_to_den}\nstart w {move_to_hall}\nstep w 4")
    (_, other) = sim.pause_at_file_operation(
      operation,
      1h,
      () => find_ann(),
      _ => play("{move_to_den}\ncleanup"),
    )
    if operation == 40 { expect other is none }
  })
}

// With no user's file in the read, there are no two sides whose check could catch half a move.
fn expect_ann_in_one_room() {
  expect answer_in(play("read room:den room:hall")) is "room:den = [ann]  room:hall = []"
    | "room:den = []  room:hall = [ann]"
}

test "a read is whole if another process drops a write's lists at any point in it" with scenarios {
  later = each("", "leave ann den")
  operation = each(1..=30)
  with_tool(() => {
    _ = play("{move_to_den}\ncleanup")
    (_, other) = sim.pause_at_file_operation(
      operation,
      1h,
      () => expect_ann_in_one_room(),
      _ => play("{move_to_hall}\n{later}\ncleanup"),
    )
    if operation == 1 { expect other is not none }
    if operation == 30 { expect other is none }
  })
}

test "reads are whole while other processes move Ann and clean up" with scenarios {
  set_time_limit(120s)
  moves: List<Text> = [move_to_hall, move_to_den]
  with_tool(() => {
    _ = play(move_to_den)
    _ = simulate(only: [], () => tasks.map_index(4, i => {
      if i < moves.size {
        _ = play_in_turn("{moves[i]}\ncleanup")
      } else {
        for _ in 0..3 { expect_ann_in_one_room() }
        _ = find_ann()
      }
    }))
  })
}

test "processes that write at once lose nothing, while others read" with scenarios {
  scripts: List<Text> = ["join bob yard", "join cy yard\n{move_to_hall}\ncleanup", "join di yard"]
  with_tool(() => {
    _ = play(move_to_den)
    _ = simulate(only: [], () => tasks.map_index(5, i => {
      if i < scripts.size { play_in_turn(scripts[i]) } else { find_ann() }
    }))

    expect answer_in(play("read room:yard")) == "room:yard = [bob, cy, di]"
    expect find_ann() == "hall"
  })
}

test "no join from another process outlasts a close" with scenarios {
  scripts: List<Text> = ["join cy den", "close room:den\ncleanup", "join di den"]
  with_tool(() => {
    _ = play(fill_den)
    outcomes =
      simulate(only: [], () => tasks.map(scripts, script => { run_command("chat", input: script) }))

    for outcome in outcomes {
      expect outcome.exit_code == if outcome.stdout.contains("is refused") { 3 } else { 0 }
    }

    expect is_den_closed()
    expect answer_in(play("read user:cy user:di")) == "user:cy = []  user:di = []"
  })
}
