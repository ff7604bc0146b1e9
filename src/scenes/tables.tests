// Making a table and describing it, and its pages against a flat map as it changes.
import random
import server/scenarios { run_command }
import ../main { expect_to_match, moved, on_machine, output, refusal, with_table }
import ../model { Model }

test "a table has to be created, and only once" with scenarios {
  with_table(() => {
    missing = refusal(2, `"u/pages": no such file or folder`)
    expect run_command("lookup u") == missing and run_command("apply u blocks") == missing
    expect run_command("create t") == refusal(2, `"t/pages": it already exists`)
    expect run_command("create u --threshold 2111").exit_code == 2
    expect output("lookup t 1") == "1\tCountry\t1\t1\n"
  })
}

test "every command takes a table's path that ends in `/.`" with scenarios {
  on_machine(() => {
    expect output("create t/. --threshold 2") == ""
    expect output("apply t/.", "serial 1\nadd 1 National\nadd 1415 Bay\nadd 44 Albion\n")
      == "3 added, 0 moved, 0 removed, 0 unchanged\n"
    expect output("apply t", "serial 2\nadd 1415 Coast\nadd 33 Bay\n")
      == "1 added, 1 moved, 0 removed, 0 unchanged\n"
    expect output("move ./t/. Bay Gulf") == moved(1)
    expect output("undo t/./. 2") == "0 added, 1 moved, 1 removed, 0 unchanged\n"
    expect output("list t/. --serial --end")
      == "serial 1\nadd 1 National\nadd 1415 Gulf\nadd 44 Albion\nend\n"
    expect output("pages t/.") == "*\tdirect\t3\n141*\tlist\t1\n"
    expect output("lookup t 14155550100 33123 44207")
      == "14155550100\tGulf\t1415\t2\n33123\t-\t-\t1\n44207\tAlbion\t44\t1\n"

    for command in ["check", "status"] { expect output("{command} t/.") == output("{command} t") }
  })
}

test "list prints a batch, in dictionary order" with scenarios {
  with_table(() => {
    _ = output("apply t", "add 2 B\nadd 141 C\nadd 007 A\n")
    expect output("list t")
      == "add 007 A\nadd 1 Country\nadd 141 C\nadd 1415 Area\nadd 14155550100 Ported\nadd 2 B\n"
  })
}

test "pages and check show a page crossing the threshold" with scenarios {
  with_table(() => {
    below = "141*\tlist\t2\n141555*\tlist\t1\n141555501*\tlist\t1\n"
    expect output("pages t") == "*\tlist\t2\n{below}"

    _ = output("apply t", "add 44 Britain\n")
    expect output("pages t") == "*\tdirect\t3\n{below}"
    expect output("check t")
      == "ok: 4 prefixes in 3 short lists and 1 direct table, 4736 bytes (32 free)\n"

    _ = output("apply t", "remove 1\n")
    expect output("pages t") == "*\tlist\t2\n{below}"
  })
}

fn random_digits(edit rng: random.Rng, alphabet: Str, max_length: Int) -> Text {
  List.filled_by(1 + rng.below(max_length), _ => alphabet[rng.below(alphabet.size)]).utf8_lossy()
}

// Makes the changes in the model, and returns their text.
fn random_batch(edit rng: random.Rng, edit plain: Model, alphabet: Str, add_percent: Int) -> Text {
  var text = ""
  for _ in 0..1 + rng.below(40) {
    fresh = random_digits(edit rng, alphabet, 8)
    if rng.below(100) < add_percent {
      carrier = "C{rng.below(12)}"
      text.add("add {fresh} {carrier}\n")
      plain.carriers[fresh] = carrier
    } else {
      choices = plain.carriers.keys() + [fresh]
      prefix = choices[rng.below(choices.size)]
      text.add("remove {prefix}\n")
      _ = plain.carriers.swap_remove(prefix)
    }
  }

  text
}

// With few digits, prefixes often nest. With all ten, pages get crowded.
table Alphabet | digits: Str {
  ends         | "09"
  three        | "145"
  all_ten      | "0123456789"
}

type LowThreshold = Int where 0 <= it <= 12

test "as a table fills and empties, it agrees with a flat map" (
  seed: u32,
  alphabet: Alphabet,
  threshold: LowThreshold,
) with scenarios {
  var rng = random.new(seed), plain = Model { threshold }
  on_machine(() => {
    _ = output("create t --threshold {threshold}")
    for add_percent in [100, 80, 50, 10, 0, 70] {
      _ = output("apply t", random_batch(edit rng, edit plain, alphabet.digits, add_percent))

      var numbers = List.filled_by(30, _ => random_digits(edit rng, alphabet.digits, 10))
      for prefix, _ in plain.carriers {
        numbers.push(prefix)
        numbers.push(prefix + random_digits(edit rng, alphabet.digits, 3))
      }

      expect_to_match(plain, numbers)
    }
  })
}

test "a leaf gets a record when it outgrows its parent's, and gives it back" with scenarios {
  threshold = each(63, 64, 65, 2110)
  var plain = Model { threshold }
  numbers = List.filled_by(67, n => "141{(n * 7).zero_pad(3)}")
  on_machine(() => {
    _ = output("create t --threshold {threshold}")
    for count in [63, 64, 65, 66, 64, 1, 0] {
      var text = ""
      plain.carriers.clear()
      for at, number in numbers {
        if at < count { plain.carriers[number] = "C{count}" }
        text.add(if at < count { "add {number} C{count}\n" } else { "remove {number}\n" })
      }

      _ = output("apply t", text)
      expect_to_match(plain, numbers)
    }
  })
}
