// Giving all of one carrier's prefixes to another.
import server/scenarios { run_command }
import ../main { blocks, moved, no_change, on_machine, output, refusal, saved_pages, with_table }

test "a move gives all of one carrier's prefixes to another, and no others" with scenarios {
  day = "serial 7\nadd 1 National\nadd 1415 Bay\nadd 14155550100 Zed\nadd 1415556 bay\n"
    + "add 1415557 Bayside\nadd 12125550199 Bay\nadd 44 Bay\nadd 4420 Coast\n"
  dialed = "14155550101 14155550100 14155560000 14155570000 12125550199 12125550198 441632 442079"
  on_machine(() => {
    expect output("create t --threshold 2") == ""
    expect output("apply t", day) == "8 added, 0 moved, 0 removed, 0 unchanged\n"
    described = (output("pages t"), output("status t"))

    expect output("move t Bay Coast") == "0 added, 3 moved, 0 removed, 0 unchanged\n"
    expect output("lookup t {dialed}")
      == "14155550101\tCoast\t1415\t4\n14155550100\tZed\t14155550100\t4\n"
        + "14155560000\tbay\t1415556\t3\n14155570000\tBayside\t1415557\t3\n"
        + "12125550199\tCoast\t12125550199\t4\n12125550198\tNational\t1\t4\n"
        + "441632\tCoast\t44\t1\n442079\tCoast\t4420\t2\n"

    expect output("move t Bay Coast") == no_change
    refused = run_command("move t Coast Coast")
    expect refused.exit_code == 2 and refused.stdout == ""
    expect output("move t Zed Bay") == moved(1)
    expect output("list t --serial")
      == "serial 7\nadd 1 National\nadd 12125550199 Coast\nadd 1415 Coast\nadd 14155550100 Bay\n"
        + "add 1415556 bay\nadd 1415557 Bayside\nadd 44 Coast\nadd 4420 Coast\n"

    expect (output("pages t"), output("status t")) == described
    expect output("apply t", day) == "serial 7 is already applied\n"
  })
}

test "a move sets up no alias" with scenarios {
  with_table(() => {
    expect output("move t Area New") == moved(1)
    expect output("apply t", "add 1415 New\nadd 2 Area\n")
      == "1 added, 0 moved, 0 removed, 1 unchanged\n"
    expect output("list t") == blocks.replace("Area", "New") + "add 2 Area\n"
  })
}

test "a move takes any name that a batch does" with scenarios {
  name = each("Télé", "end", "#1", "-1", "--end", "--", "no\u{a0}break")
  with_table(() => {
    expect output("move t -- Area '{name}'") == moved(1)
    expect output("apply t", "add 1415 {name}\n") == "0 added, 0 moved, 0 removed, 1 unchanged\n"
    expect output("move t -- '{name}' Area") == moved(1) and output("list t") == blocks
  })
}

test "a name that a batch would refuse, or the same name twice, changes nothing" with scenarios {
  with_table(() => {
    before = saved_pages()
    var refused: List<Text> = ["Area Area", "New New", "Area", "Area A B", "Area --end"]
    for name in ["", "-", "A B", " A", "A\t", "A\nremove 1", "A\u{1b}", "A\u{202e}", "\u{10feff}"] {
      refused.append(["Area '{name}'", "'{name}' Area"])
    }

    for operands in refused {
      outcome = run_command("move t {operands}")
      expect outcome.exit_code == 2 and outcome.stdout == "" and saved_pages() == before
    }

    expect run_command("move u A B") == refusal(2, `"u/pages": no such file or folder`)
  })
}

test "after a move, an undo leaves the table as if its batch had never been sent" with scenarios {
  with_table(() => {
    _ = output("apply t", "serial 1\nadd 2 Area\nadd 3 Area\n")
    _ = output("apply t", "serial 2\nadd 1 Area\nremove 1415\nadd 2 Wrong\nadd 4 Area\n")
    _ = output("apply t", "add 5 Area\n")
    expect output("move t Area New") == moved(4)
    expect output("status t") == "serial 2, 1 can be undone\n"

    expect output("undo t 2") == "1 added, 2 moved, 1 removed, 0 unchanged\n"
    expect output("list t") == blocks.replace("Area", "New") + "add 2 New\nadd 3 New\nadd 5 New\n"
  })
}

test "a move that counts no prefixes still takes those that an undo brings back" with scenarios {
  with_table(() => {
    _ = output("apply t", "serial 1\n")
    _ = output("apply t", "serial 2\nremove 1415\n")
    expect output("move t Area New") == no_change
    _ = output("undo t 2")
    expect output("list t") == blocks.replace("Area", "New")
  })
}
