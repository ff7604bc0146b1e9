// A batch's file that changes while it's read.
import file_details
import io
import sim
import tasks
import server/scenarios { CommandResult, main_host, run_command, write_file }
import ../main { after, blocks, comment, long_batch, output, refusal, with_table }

fn file_changed() -> CommandResult { refusal(2, `"daily": it has changed since it was read`) }

test "a batch whose file is emptied while it's read isn't applied in part" with scenarios {
  operation = each(1..=12)
  with_table(() => {
    write_file("daily", long_batch("A"))
    _ = sim.pause_at_file_operation(
      operation,
      1m,
      () => run_command("apply t daily"),
      _ => write_file("daily", ""),
    )

    listed = output("list t")
    expect listed.contains("700000000") == listed.contains("800000000")
  })
}

// Applies the file `daily`, which has `first` until `overwrite` gives it `second`. That's tried at
// each moment of the read. `option` is for both `apply` and `list`.
fn expect_one_version_or_refusal(first: Str, second: Str, option: Str, overwrite: fn(Str)) {
  operation = each(1..=20)
  with_table(() => {
    before = output("list t {option}")
    write_file("daily", first)
    (outcome, _) = sim.pause_at_file_operation(
      operation,
      1m,
      () => run_command("apply t daily {option}"),
      _ => overwrite(second),
    )

    listed = output("list t {option}")
    if outcome.exit_code == 0 {
      expect [first, second].any(version => listed == blocks + version.replace(comment, ""))
    } else {
      expect outcome == file_changed() and listed == before
      expect operation < 20  // By then it has all been read, so no moment was left out.
    }
  })
}

test "whatever its file becomes while it's read, a batch is all of one version, or is refused"
    with scenarios {
  first = long_batch("A")
  second = each(first[..16], first[..150_000], long_batch("B"), long_batch("B") + "add 9 B\n")
  expect_one_version_or_refusal(first, second, "", contents => write_file("daily", contents))
}

fn copy_keeping_time(contents: Str) {
  main_host().run_function(() => {
    before = file_details.metadata("daily", follow: true) else panic("the file is missing")
    file = io.open_to_write("daily")
    file.resize(0)
    file.add(contents)
    file_details.set_times("daily", before.modified, before.accessed)
  })
}

test "a file that's overwritten isn't blamed for a bad line, even if it keeps its time"
    with scenarios {
  second = each(long_batch("B"), long_batch("Longer")) + "end\n"
  expect_one_version_or_refusal(long_batch("A") + "end\n", second, "--end", copy_keeping_time)
}

test "wherever a copy has paused for a moment, its file is refused as changed" with scenarios {
  whole = "add 2 A\nadd 3 A\nend\n"
  size = each(0..whole.size)
  command = each("apply t daily", "apply t daily --end")
  with_table(() => {
    (_, outcome) = tasks.all(
      () => main_host().run_function(() => {
        file = io.open_to_write("daily")
        file.add(whole[..size])
        _ = tasks.sleep(200ms)
        file.add(whole[size..])
      }),
      () => after(20ms, () => run_command(command)),
    )

    expect outcome == file_changed()
    expect output("list t") == blocks
  })
}
