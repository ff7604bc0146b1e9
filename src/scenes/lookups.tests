// What `lookup` prints, when it loads the table, and what a running one sees.
import server/scenarios { CommandResult, becomes_true, run_command, start_command, write_file }
import ../main {
  ends_before_kill, many, on_machine, output, refusal, saved_pages, with_serial, with_table,
}

test "a lookup reports its carrier, prefix and page reads" with scenarios {
  with_table(() => {
    rows = "14155550100\tPorted\t14155550100\t4\n1212\tCountry\t1\t1\n44\t-\t-\t1\n"
    expect output("lookup t +14155550100 1212 44") == rows
    expect output("lookup t", "+14155550100\r\n1212\n44") == rows
    expect output("lookup t") == ""
  })
}

test "what isn't a number gets an empty row, and the rest are answered" with scenarios {
  with_table(() => {
    expect run_command("lookup t", "1x\n\n1\n") == CommandResult {
      exit_code: 1,
      stdout: "-\t-\t-\t0\n-\t-\t-\t0\n1\tCountry\t1\t1\n",
      stderr: "prefixes: input 1 isn't a number\nprefixes: input 2 isn't a number\n",
    }

    expect run_command("lookup t '1\n2' ' 1\n'").stdout == "-\t-\t-\t0\n1\tCountry\t1\t1\n"
  })
}

test "a lookup that stays running holds no batch up, and sees each one" with scenarios {
  with_table(() => {
    process = start_command("lookup t")
    process.type_text("1212\n12")
    before = "1212\tCountry\t1\t1\n"
    expect becomes_true(1s, () => process.stdout() == before)

    _ = output("apply t", "add 1 New\n")
    process.type_text("12\n")
    process.close_input()
    expect process.wait_for_exit(1s) == 0
    expect process.stdout() == "{before}1212\tNew\t1\t1\n"
  })
}

test "a lookup that has loaded the table sees a batch, and goes on counting inputs" with scenarios {
  with_table(() => {
    process = start_command("lookup t")
    var expected = ""
    for carrier in ["A", "B", "C"] {
      _ = output("apply t", "add 1 {carrier}\n")
      for count in [1, many, 1] {
        process.type_text("1212\n".repeat(count))
        expected.add("1212\t{carrier}\t1\t1\n".repeat(count))
        expect becomes_true(1s, () => process.stdout() == expected)
      }
    }

    process.type_text("x")
    process.close_input()
    expect process.wait_for_exit(1s) == 1
    expect process.stderr() == "prefixes: input {3 * (many + 2) + 1} isn't a number\n"
  })
}

test "a running lookup sees an undo or a move" with scenarios {
  (command, carrier) = each(("undo t 1", "C0"), ("move t C1 New", "New"))
  count = each(1, many)
  with_serial(1, () => {
    process = start_command("lookup t")
    process.type_text("1212\n".repeat(count))
    rows = "1212\tC1\t1\t1\n".repeat(count)
    expect becomes_true(1s, () => process.stdout() == rows)

    _ = output(command)
    process.type_text("1212\n")
    process.close_input()
    expect process.wait_for_exit(1s) == 0 and process.stdout() == "{rows}1212\t{carrier}\t1\t1\n"
  })
}

// How a file comes to have about 20 MB that no lookup needs.
type Waste = removed | undone | between_pages

fn Waste.make(self) {
  // At a threshold of 0, each of these has a direct table of 2,560 bytes to itself.
  var prefixes = List.filled_by(8000, n => "{200_000 + n}999")
  _ = output("apply t", "serial 2\n" + prefixes.map(prefix => "add {prefix} A\n").join(""))
  if self is :undone {
    _ = output("undo t 2")
    return
  }

  if self is :between_pages { prefixes.retain(prefix => not prefix.ends_with("000999")) }
  _ = output("apply t", "serial 3\n" + prefixes.map(prefix => "remove {prefix}\n").join(""))
}

test "whatever else is in its file, a table is loaded for as short an input as its copy"
    with scenarios {
  set_time_limit(120s)
  waste = each(Waste.all)
  numbers = List.filled_by(4200, n => "{100_000 + n % 1000}1")
  dialed = numbers.join("\n") + "\n"
  on_machine(() => {
    _ = output("create t --threshold 0")
    _ = output("apply t", "serial 1\n" + numbers.map(number => "add {number} A\n").join(""))
    waste.make()

    _ = output("create u --threshold 0")
    _ = output("apply u", output("list t"))
    expect output("lookup t", dialed) == output("lookup u", dialed)

    // Reading the pages one by one would take a thousand operations.
    expect ends_before_kill(100, dialed, "lookup u")
    expect ends_before_kill(100, dialed, "lookup t")
  })
}

test "however long its input, a lookup fails only for damage in a page that it visits"
    with scenarios {
  with_table(() => {
    // The deepest page comes first in the file.
    var damaged = saved_pages()
    damaged[4096] ^= 1
    write_file("t/pages", damaged)

    expect output("lookup t", "1212\n".repeat(many)) == "1212\tCountry\t1\t1\n".repeat(many)
    expect run_command("lookup t", "1415555\n".repeat(many))
      == refusal(3, "the table is damaged: the record at byte 4096 has a wrong checksum")
  })
}

test "in a table with much free room too, a long lookup fails only for damage that it visits"
    with scenarios {
  on_machine(() => {
    _ = output("create t --threshold 0")
    _ = output("apply t", "serial 1\nadd 1 A\nadd 3333333 B\n")
    Waste.undone.make()

    // The page for 333333 comes first in the file, and then the one that links to it.
    var damaged = saved_pages()
    expect damaged.size > 512 * 5 * many
    at = 4096 + 32 * ((Int(damaged.load_le32(4100)) + 8).ceil_div(32))
    damaged[at] ^= 1
    write_file("t/pages", damaged)

    expect output("lookup t", "1212\n".repeat(many)) == "1212\tA\t1\t1\n".repeat(many)
    expect run_command("lookup t", "3333\n".repeat(many))
      == refusal(3, "the table is damaged: the record at byte {at} has a wrong checksum")
  })
}
