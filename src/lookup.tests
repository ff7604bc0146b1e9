import system { FakeDisk }
import ./fixtures { change }

with Fs, Disk, FileInfo, FileControl = FakeDisk.new()

fn Finder.ask(edit self, text: Str) -> Text {
  row = @rows(Records.open("t", :reading), text).text.utf8_lossy()
  [_, carrier, prefix, page_reads] = row.words().list() else panic("a row has four columns")
  if carrier == "-" { "nobody in {page_reads}" } else { "{carrier} by {prefix} in {page_reads}" }
}

test "an exception outlives the blocks around it, and each removal uncovers the next" {
  records.create("t", each(0, 1, 64))
  var finder = Finder(each(0, 64, default_cache_bytes))
  expect finder.ask("14155550100") == "nobody in 0"

  change("add 14155550100 Ported\n")
  change("add 1 Country\nadd 1415 Area\nadd 14155 Town\n")
  expect finder.ask("14155550100") == "Ported by 14155550100 in 4"
  expect finder.ask("141555501009999") == "Ported by 14155550100 in 4"
  expect finder.ask("14155550101") == "Town by 14155 in 4"
  expect finder.ask("1415") == "Area by 1415 in 2"
  expect finder.ask("141") == "Country by 1 in 1"
  expect finder.ask("01415") == "nobody in 1"

  change("remove 14155550100\n")
  expect finder.ask("14155550100") == "Town by 14155 in 2"
  change("remove 14155\n")
  expect finder.ask("14155550100") == "Area by 1415 in 2"
  change("remove 1415\n")
  expect finder.ask("14155550100") == "Country by 1 in 1"
}
