// Tables that earlier versions wrote.
import server/scenarios { main_host, run_command, write_file }
import ../fixtures { OldTable, second_pages }
import ../main { expect_to_match, moved, on_machine, output, refusal, saved_pages }
import ../model { Model }

test "a table and a journal in an earlier format can be read and changed" with scenarios {
  begins_with_move = each(false, true)
  carriers = Map<Text, Text>.of_pairs([
    ("1", "Country"),
    ("1415", "Area"),
    ("14155550100", "Ported"),
    ("44", "Britain"),
    ("4420", "Area"),
    ("4421234", "Cardiff"),
  ])
  var plain = Model { threshold: 2, carriers }
  numbers: List<Text> = ["14155550100", "14155550199", "1415", "44212345", "44201", "449", "5"]
  old_table = each(OldTable.all)
  on_machine(() => {
    main_host().run_function(() => old_table.save())
    expect_to_match(plain, numbers)
    if begins_with_move {
      expect output("move t Area Cardiff") == moved(2)
      for prefix in ["1415", "4420"] { plain.carriers[prefix] = "Cardiff" }
      expect_to_match(plain, numbers)
    }

    for prefix in ["14155550199", "4421", "5", "44212345"] {
      _ = output("apply t", "add {prefix} New\n")
      plain.carriers[prefix] = "New"
      expect_to_match(plain, numbers)
    }
  })
}

test "a lost write is reported in a table of the second format, from its next batch on"
    with scenarios {
  on_machine(() => {
    write_file("t/pages", second_pages)
    _ = output("apply t", "add 14155550100 Area\n")

    // The deepest page comes second in the file.
    var stale = saved_pages()
    stale[4128..4160].copy_from(second_pages[4128..4160])
    write_file("t/pages", stale)
    expect run_command("lookup t 14155550100") == refusal(
      3,
      "the table is damaged: the record at byte 4128 isn't the version that's expected",
    )
  })
}
