// Numbered batches, and undoing them.
import server/scenarios { CommandResult, run_command, write_file }
import ../main {
  blocks, comment, long_batch, missing_end, no_change, on_machine, output, refusal, saved_pages,
  with_table,
}

test "after its first serial, a table takes only the next, or the same batch again" with scenarios {
  first = each(0, 41, 999_999_999_999_999_998)
  next = first + 1
  with_table(() => {
    expect output("apply t", "serial {first}\n") == no_change
    day = "# Tuesday\nserial 00{next}\nadd 2 A\n"
    expect output("apply t", day) == "1 added, 0 moved, 0 removed, 0 unchanged\n"
    expect output("apply t", "add 2 B\n") == "0 added, 1 moved, 0 removed, 0 unchanged\n"

    before = saved_pages()
    expected = "serial {next + 1} is expected next"
    expect output("apply t", day) == "serial {next} is already applied\n"
    for other in [day + "\n", day.replace("Tues", "Thurs"), day.replace(" 00", " ")] {
      expect run_command("apply t", other)
        == refusal(1, "serial {next} was applied with other text, and {expected}")
    }

    for wrong in [first, 44] {
      expect run_command("apply t", "serial {wrong}\n")
        == refusal(1, "serial {wrong} is out of order, since {expected}")
    }

    expect saved_pages() == before and output("check t").starts_with("ok: 4 prefixes")
  })
}

test "a bad line or a missing `end` is reported before anything about the serial" with scenarios {
  with_table(() => {
    _ = output("apply t", "serial 5\n")
    expect run_command("apply t --end", each("serial 5\n", "serial 9\n")) == missing_end()
    expect run_command("apply t", "serial 9\nremove x\n")
      == refusal(1, "line 2: a prefix is one or more digits")
    expect run_command("apply t", "remove 1\nserial 6\n")
      == refusal(1, "line 2: only blank lines and comments may come before `serial`")
    expect run_command("apply t", "serial 1000000000000000000\n")
      == refusal(1, "line 1: expected `serial N`, where N is 1 to 18 digits")
  })
}

test "a long batch is known by all of its bytes, from a file or standard input" with scenarios {
  text = comment.repeat(10_000) + "serial 1\n" + long_batch("A") + "# the end\n"
  with_table(() => {
    write_file("daily", text)
    _ = output("apply t daily")
    expect output("apply t", text) == "serial 1 is already applied\n"
    for other in ["\n" + text, text.replace("8000", "8001"), text.replace("the end", "THE END")] {
      expect run_command("apply t", other).exit_code == 1
    }
  })
}

test "status and `list --serial` show the serial, and a copy takes the next day's batch"
    with scenarios {
  with_table(() => {
    expect output("status t") == "no serial\n" and output("list t --serial") == blocks
    _ = output("apply t", "serial 007\n")
    _ = output("apply t", "serial 8\n")
    expect output("list t") == blocks
    listed = output("list t --serial --end")
    expect listed == "serial 8\n{blocks}end\n"

    _ = output("create u")
    _ = output("apply u --end", listed)
    expect output("status u") == "serial 8, 0 can be undone\n"
    expect run_command("apply u", "serial 10\n").exit_code == 1
    expect output("apply u", "serial 9\n") == no_change
  })
}

test "a table remembers ten batches after its first, and reuses the room of older ones"
    with scenarios {
  with_table(() => {
    var sizes = List<Int>()
    for day in 0..30 {
      lines = List.filled_by(100, n => "add 5{n.zero_pad(2)} {["Area", "Ported"][day % 2]}\n")
      _ = output("apply t", "serial {100 + day}\n" + lines.join(""))
      expect output("status t") == "serial {100 + day}, {min(day, 10)} can be undone\n"
      expect output("check t").starts_with("ok: 103 prefixes")
      sizes.push(saved_pages().size)
    }

    expect sizes[9] < sizes[10] and sizes[10] == sizes[29]
  })
}

test "an undo takes a batch back, and keeps the corrections since" with scenarios {
  tuesday = "# Tuesday\nserial 0042\nremove 1415\nadd 14155550100 Wrong\nadd 1212 Wrong\n"
    + "add 44 Wrong\nadd 33 Gaul\nadd 1212 Metro\nend\n"
  monday = "serial 41\nadd 1 National\nadd 1415 Bay\nadd 14155550100 Zed\nadd 44 Albion\n"
  on_machine(() => {
    _ = output("create t --threshold 2")
    expect output("apply t", monday) == "4 added, 0 moved, 0 removed, 0 unchanged\n"
    expect output("apply t --end", tuesday) == "2 added, 3 moved, 1 removed, 0 unchanged\n"
    expect output("apply t", "add 44 Thames\nadd 33 Gaul\n")
      == "0 added, 1 moved, 0 removed, 1 unchanged\n"
    expect output("apply t --end", tuesday) == "serial 42 is already applied\n"
    expect run_command("apply t", "serial 44\nremove 1\n")
      == refusal(1, "serial 44 is out of order, since serial 43 is expected next")

    expect output("undo t 42") == "1 added, 1 moved, 1 removed, 0 unchanged\n"
    expect output("list t --serial --end")
      == "serial 41\nadd 1 National\nadd 1415 Bay\n"
        + "add 14155550100 Zed\nadd 33 Gaul\nadd 44 Thames\nend\n"
    expect output("apply t", monday) == "serial 41 is already applied\n"
    expect output("apply t", "serial 42\n") == no_change
  })
}

test "an undo that's refused says why, and changes nothing" with scenarios {
  forgotten = "can't be undone: it was the table's first, or has been forgotten"
  with_table(() => {
    expect run_command("undo t 0")
      == refusal(1, "the table has no serial, so nothing can be undone")
    _ = output("apply t", "serial 0\nadd 2 A\n")
    expect run_command("undo t 0") == refusal(1, "serial 0 {forgotten}")

    for serial in 1..=11 { _ = output("apply t", "serial {serial}\nadd 2 C{serial}\n") }
    before = saved_pages()
    for wrong in [10, 12] {
      expect run_command("undo t {wrong}")
        == refusal(1, "{wrong} isn't the table's serial, which is 11")
    }

    for malformed in ["", "''", "x", "+11", "-1", "11.0", "' 11'", "11 11", "1000000000000000000"] {
      expect run_command("undo t {malformed}").exit_code == 2
    }

    expect saved_pages() == before
    for serial in reverse 2..12 { _ = output("undo t 0{serial}") }
    expect run_command("undo t 1") == refusal(1, "serial 1 {forgotten}")
    expect output("list t --serial") == "serial 1\n{blocks}add 2 C1\n"
  })
}

test "a first serial outlasts corrections, and can't be undone, however prefixes are written"
    with scenarios {
  day = "serial 007\r\nadd +1 National\r\nadd 01 Zero\r\nadd 14155550100 Zed\r\nadd 1415 Bay\r\n"
    + "add 44 Albion\r\n"
  on_machine(() => {
    write_file("day.txt", day)
    expect output("create t --threshold 3") == ""
    expect output("apply t day.txt") == "5 added, 0 moved, 0 removed, 0 unchanged\n"
    expect run_command("apply t", "remove 1\nadd 33 Gau")
      == refusal(1, "line 2: it has no newline, so the batch may have been cut short")
    expect output("apply t", "remove +14155550100\nremove 44\nremove 001\n")
      == "0 added, 0 moved, 2 removed, 1 unchanged\n"
    expect output("pages t") == "*\tlist\t3\n141*\tlist\t1\n"
    expect run_command("undo t 7")
      == refusal(1, "serial 7 can't be undone: it was the table's first, or has been forgotten")

    expect run_command("lookup t", "+14155550100\r\n1-415\n0114\n001\n1212\n4420")
      == CommandResult {
        exit_code: 1,
        stdout: "14155550100\tBay\t1415\t2\n-\t-\t-\t0\n0114\tZero\t01\t1\n001\t-\t-\t1\n"
          + "1212\tNational\t1\t1\n4420\t-\t-\t1\n",
        stderr: "prefixes: input 2 isn't a number\n",
      }

    expect output("status t") == "serial 7, 0 can be undone\n"
  })
}
