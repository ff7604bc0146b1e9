// What the commands say of a changed byte, a lost write or a journal from another time.
import server/scenarios {
  CommandResult, becomes_true, main_host, run_command, start_command, write_file,
}
import ../main { many, on_machine, output, refusal, saved_pages, with_serial, with_table }

test "a damaged byte is reported, or else changes no answer" with scenarios {
  with_table(() => {
    good = saved_pages()
    question = "lookup t 14155550100 1415 1 2"
    answers = output(question)

    // The header's padding is left out.
    for at in 0..good.size {
      if 128 <= at < 4096 { continue }

      var damaged = copy good
      damaged[at] ^= u8(1 << (at % 8))
      write_file("t/pages", damaged)

      outcome = run_command(question)
      if run_command("check t").exit_code == 3 {
        expect outcome.exit_code == 3 and outcome.stdout == ""
      } else {
        expect outcome == CommandResult { stdout: answers }
      }
    }
  })
}

test "a write that the disk lost is reported" with scenarios {
  on_machine(() => {
    _ = output("create t")
    _ = output("apply t", "add 1415 A\nadd 2 B\n")
    before = saved_pages()
    _ = output("apply t", "add 1415 B\n")
    write_file("t/pages", concat([saved_pages()[..4096], before[4096..]]))

    expect run_command(each("lookup t 1415", "check t", "list t", "pages t", "apply t")) == refusal(
      3,
      "the table is damaged: the record at byte 4096 isn't the version that's expected",
    )
  })
}

test "a running lookup reports a header that the disk lost" with scenarios {
  count = each(1, many)
  with_table(() => {
    process = start_command("lookup t")
    process.type_text("1212\n".repeat(count))
    rows = "1212\tCountry\t1\t1\n".repeat(count)
    expect becomes_true(1s, () => process.stdout() == rows)

    before = saved_pages()
    _ = output("apply t", "add 1 Area\n")
    write_file("t/pages", concat([before[..4096], saved_pages()[4096..]]))
    process.type_text("1212\n")
    process.close_input()
    expect process.wait_for_exit(1s) == 3 and process.stdout() == rows
  })
}

test "a journal that's left beside a restored backup doesn't ruin it" with scenarios {
  with_table(() => {
    backup = saved_pages()
    _ = output("apply t", "add 14155550100 Area\n")
    main_host().edit_disk(disk => disk.syncs_before_failure = 2)
    expect run_command("apply t", "add 1 Area\n").exit_code == 4
    main_host().edit_disk(disk => disk.syncs_before_failure = none)

    write_file("t/pages", backup)
    expect run_command("apply t").exit_code == 3 and saved_pages() == backup
  })
}

test "damage in what's remembered stops only what needs it, until its batch is forgotten"
    with scenarios {
  with_serial(0, () => {
    _ = output("apply t", "serial 1\nadd 3 C0\n")

    // This is the entry that says that the prefix 3 had no carrier, after its record's length.
    var damaged = saved_pages()
    at = damaged.find_bytes([8, 0, 0, 0, 0, 4, 0, 0, 0, 0, 0, 0]) else panic("it's remembered")
    damaged[at + 8] = 1
    write_file("t/pages", damaged)

    report = refusal(3, "the table is damaged: the record at byte {at - 4} has a wrong checksum")
    expect run_command("check t") == report and run_command("undo t 1") == report
    expect run_command("move t C0 New") == report
    expect run_command("apply t", "remove 3\n") == report and saved_pages() == damaged
    expect output("lookup t 3") == "3\tC0\t3\t1\n"
    expect output("status t") == "serial 1, 1 can be undone\n"

    for serial in 2..=11 { _ = output("apply t", "serial {serial}\n") }
    expect output("check t").starts_with("ok: 5 prefixes")
  })
}
