// Bad lines, and the `end` that shows a batch to be whole.
import server/scenarios { main_host, read_file_bytes, run_command, write_file }
import ../main { blocks, missing_end, on_machine, output, refusal, with_table }

test "a batch with a bad line changes nothing" with scenarios {
  with_table(() => {
    expect run_command("apply t", "remove 1\nadd x A\n")
      == refusal(1, "line 2: a prefix is one or more digits")
    expect output("lookup t 1") == "1\tCountry\t1\t1\n"
  })
}

test "a batch can show that it's whole, by closing with `end`" with scenarios {
  day = "add 1 National\nadd 1415 Bay\n end \r\n\n# sent\n"
  on_machine(() => {
    write_file("day.txt", day)
    _ = output("create t --threshold 2")
    expect run_command("apply t --end", "") == missing_end()
    expect output("list t --end") == "end\n"
    expect output("apply t day.txt --end") == "2 added, 0 moved, 0 removed, 0 unchanged\n"

    expect run_command("apply t --end", "remove 1415\n# end\nadd 33 end\n") == missing_end()
    expect run_command("apply t --end", "remove 1\nremove x\n")
      == refusal(1, "line 2: a prefix is one or more digits")
    expect run_command("apply t", "remove 1\nend\nadd 49 Rhein\n")
      == refusal(1, "line 3: only blank lines and comments may follow `end`")

    expect output("apply t", "add 44 end\nend\n") == "1 added, 0 moved, 0 removed, 0 unchanged\n"
    expect output("list t --end") == "add 1 National\nadd 1415 Bay\nadd 44 end\nend\n"
    expect output("list t") == "add 1 National\nadd 1415 Bay\nadd 44 end\n"
  })
}

test "wherever `list --end` is cut short, `apply --end` refuses it and changes nothing"
    with scenarios {
  with_table(() => {
    _ = output("apply t", "add 2 end\nadd 3 endless\nadd 4 #end\nadd 5 Télé\n")
    listed = output("list t --end")
    _ = output("create u")
    empty = read_file_bytes("u/pages")
    for size in 0..listed.size {
      outcome = run_command("apply u --end", listed.bytes[..size])
      expect outcome.exit_code == 1 and outcome.stdout == ""
      expect read_file_bytes("u/pages") == empty and read_file_bytes("u/journal") is none
    }

    _ = output("apply u --end", listed)
    expect output("list u --end") == listed
  })
}

test "whichever disk call fails, `list --end` prints `end` only after every prefix" with scenarios {
  earlier_calls = each(0..=40)
  with_table(() => {
    main_host().edit_disk(disk => disk.failing_calls = [earlier_calls])
    outcome = run_command("list t --end")
    if outcome.exit_code == 0 {
      expect outcome.stdout == "{blocks}end\n"
    } else {
      expect outcome.exit_code == 2 and blocks.starts_with(outcome.stdout)
      expect earlier_calls < 40  // So no call was left out.
    }
  })
}
