// What the commands should print, worked out from a flat map. It uses none of the program's code.
pub data Model { threshold: Int, carriers: Map<Text, Text> = Map() }

pub fn Model.list(self) -> Text {
  @carriers.keys().sorted().map(prefix => "add {prefix} {@carriers[prefix]}\n").join("")
}

// Gives each page's entries, by the digits that lead to the page.
fn Model.entries(self) -> Map<Text, Set<Text>> {
  var pages = Map<Text, Set<Text>>()
  for prefix, _ in @carriers {
    for start in 0..prefix.size by 3 {
      rest = prefix[start..]
      entry = if rest.size > 3 { "link {rest[..3]}" } else { "prefix {rest}" }
      pages.get_or_insert(prefix[..start], Set()).add(entry)
    }
  }

  pages
}

pub fn Model.pages(self) -> Text {
  pages = @entries()
  var rows = ""
  for digits in pages.keys().sorted() {
    count = pages[digits].size
    rows.add("{digits}*\t{if count > @threshold { "direct" } else { "list" }}\t{count}\n")
  }

  rows
}

pub fn Model.lookup(self, numbers: [Text]) -> Text {
  pages = @entries().keys()
  prefixes = @carriers.keys()
  var rows = ""
  for number in numbers {
    reads = pages.count(digits => digits.size < number.size and number.starts_with(digits))
    matches = prefixes.filter(prefix => number.starts_with(prefix))
    route = matches.max_by(prefix => prefix.size).map(prefix => "{@carriers[prefix]}\t{prefix}")
    rows.add("{number}\t{route else "-\t-"}\t{reads}\n")
  }

  rows
}
