// These tests kill the real main, cut its power, break its disk and run it beside itself.
import tasks
import server/scenarios { check_all_or_nothing, check_concurrent, power_loss, run_command }
import ./main

with scenarios

fn output(arguments: Str, input: Str = "") -> Text {
  result = run_command(arguments, input: input)
  expect result.exit_code == 0
  result.stdout
}

// `ep` has a tree of three levels with 160 samples. Its free space has single pages, and a branch
// that was cut and is still unopened.
fn with_episode(scene: fn(), keep: Int = 0) {
  scenarios.run(main.main, autostart: false, () => {
    _ = output("create ep --fanout 4 --keep {keep}")
    _ = output("apply ep", List.filled_by(26, n => "insert {n * 10} {n} 0 10\n").join(""))
    _ = output("cut ep 35 100")
    scene()
  })
}

// The same timeline, with as many steps as it can keep. The last of them may have been undone.
fn with_history(is_undone: Bool, scene: fn()) {
  with_episode(() => {
    _ = output("apply ep", "insert 0 97 0 1\ncut 150 1\n")
    if is_undone { _ = output("undo ep") }
    scene()
  }, keep: 2)
}

// `check` compares every page of every step with its checksum.
const reads: List<Text> = ["list ep", "info ep", "history ep", "check ep"]

table Change  | arguments: Str | input: Str = "" {
  split_clip  | "insert ep 155 99 0 5"
  cut_in_clip | "cut ep 3 4"
  cut_most    | "cut ep 5 150"
  cut_all     | "cut ep 0 160"
  move_most   | "move ep 5 100 155"
  batch       | "apply ep"     | "cut 20 30\ninsert 1 98 0 1\ninsert 77 99 0 1\n"
}

test "whatever fails, an edit is wholly present or absent" {
  set_time_limit(120s)
  change = each(Change.all)
  with_episode(() => check_all_or_nothing(change.arguments, input: change.input, reads: reads))
}

test "whatever fails, the timeline and its history change together" {
  set_time_limit(120s)
  command = each("undo ep", "redo ep", "forget ep", "cut ep 5 150")
  with_history(true, () => check_all_or_nothing(command, reads: reads))
}

test "whatever fails, the oldest step is kept until the edit that drops it is saved" {
  set_time_limit(120s)
  with_history(false, () => check_all_or_nothing("cut ep 5 150", reads: reads))
}

test "whatever fails, a new file is whole or absent" {
  scenarios.run(main.main, autostart: false, () => check_all_or_nothing("create ep", reads: [
    "check ep",
  ]))
}

test "whatever fails, acknowledged edits are kept, and those said to have failed are absent" {
  scenarios.run(main.main, autostart: false, () => {
    var acknowledged = List<Int>(), not_made = List<Int>()
    simulate(() => {
      _ = run_command("create ep --fanout 4")
      for recording in 0..6 {
        exit_code = run_command("insert ep 0 {recording} 0 1").exit_code
        if exit_code == 0 { acknowledged.push(recording) }
        if exit_code is 1..=3 { not_made.push(recording) }
      }
    })

    power_loss()
    if run_command("info ep").exit_code == 2 and acknowledged.is_empty() { return }

    // Each insert went to the front, so the recordings that were saved are in falling order.
    saved =
      output("list ep").lines().map(line => line.words().get(1)?.to_int() else panic("a number"))
    expect acknowledged.all(recording => saved.has(recording))
    expect not not_made.any(recording => saved.has(recording))
    expect every i in 1..saved.size { saved[i - 1] > saved[i] }
    expect output("info ep") == "samples {saved.size} edits {saved.size}\n"
    expect output("check ep").starts_with("ok ")
  })
}

table Command | arguments: Str {
  insert      | "insert ep 7 99 0 5"
  cut         | "cut ep 5 100"
  move        | "move ep 55 100 5"
  list        | "list ep"
  check       | "check ep"
}

test "two commands at once act as if one ran after the other" {
  first = each(Command.all)
  second = each(Command.insert, Command.cut, Command.list)
  with_episode(() => check_concurrent(first.arguments, second.arguments, reads: reads))
}

test "an undo and another command at once act as if one ran after the other" {
  other = each("undo ep", "redo ep", "forget ep", "cut ep 5 100", "history ep", "check ep")
  with_history(true, () => check_concurrent("undo ep", other, reads: reads))
}

test "of several cuts at once, only as many succeed as there's room for" {
  with_episode(() => {
    codes = simulate(only: [], () => tasks.map_index(4, _ => run_command("cut ep 0 50").exit_code))
    expect codes.sorted() == [0, 0, 0, 1]
    expect output("list ep") == "0 25 0 10\n"
    expect output("check ep").starts_with("ok ")
  })
}
