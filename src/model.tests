// What the commands should print, worked out from a flat map. It uses none of the program's code.
pub data Model { threshold: Int, carriers: Map<Text, Text> = Map() }

pub fn Model.list(self) -> Text {
  @carriers.keys().sorted().map(prefix => "add {prefix} {@carriers[prefix]}\n").join("")
}

// Gives each page's entries, by the digits that lead to the page.
fn Model.entries(self) -> Map<Text, Set<Text>> {
  var pages = Map<Text, Set<Text>>()
  for prefix, _ in @carriers {
    for start in 0..prefix.size by 3 {
      rest = prefix[start..]
      entry = if rest.size > 3 { "link {rest[..3]}" } else { "prefix {rest}" }
      pages.get_or_insert(prefix[..start], Set()).add(entry)
    }
  }

  pages
}

pub fn Model.pages(self) -> Text {
  pages = @entries()
  var rows = ""
  for digits in pages.keys().sorted() {
    count = pages[digits].size
    rows.add("{digits}*\t{if count > @threshold { "direct" } else { "list" }}\t{count}\n")
  }

  rows
}

pub fn Model.lookup(self, numbers: [Text]) -> Text {
  pages = @entries().keys()
  prefixes = @carriers.keys()
  var rows = ""
  for number in numbers {
    reads = pages.count(digits => digits.size < number.size and number.starts_with(digits))
    matches = prefixes.filter(prefix => number.starts_with(prefix))
    route = matches.max_by(prefix => prefix.size).map(prefix => "{@carriers[prefix]}\t{prefix}")
    rows.add("{number}\t{route else "-\t-"}\t{reads}\n")
  }

  rows
}

// A change with no carrier is a removal, and a batch with no serial is a correction. A move has
// just the names that it's from and to.
pub data Sent { serial: Int?, changes: List<(Text, Text?)>, move: (Text, Text)? = none }

pub fn Sent.text(self) -> Text {
  var text = @serial.map(number => "serial {number}\n") else ""
  for (prefix, carrier) in @changes {
    text.add(carrier.map(name => "add {prefix} {name}\n") else "remove {prefix}\n")
  }

  text
}

// Every batch and move so far. An undo strikes a batch out, so that it was never sent.
pub data Ledger { batches: List<Sent> = [], undo_count: Int = 0 }

pub fn Ledger.latest(self) -> read Sent? { @batches.last_where(sent => sent.serial is not none) }

pub fn Ledger.send(edit self, take sent: Sent) {
  if sent.serial is not none and @latest() is not none { @undo_count = min(@undo_count + 1, 10) }
  @batches.push(sent)
}

pub fn Ledger.undo(edit self, serial: Int) {
  @batches.retain(sent => sent.serial != serial)
  @undo_count -= 1
}

pub fn Ledger.carriers(self) -> Map<Text, Text> {
  var carriers = Map<Text, Text>()
  for sent in @batches {
    if sent.move is some((from, to)) {
      for prefix in carriers.keys() {
        if carriers[prefix] == from { carriers[prefix] = to }
      }
    }

    for (prefix, carrier) in sent.changes {
      if carrier is some(name) { carriers[prefix] = name } else { _ = carriers.swap_remove(prefix) }
    }
  }

  carriers
}
