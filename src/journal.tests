type Offset = Int where 0 <= it < 40

test "where writes overlap the later one wins, in memory and once saved" (
  ranges: List<(Offset, Offset)>,
  read_from: Offset,
) {
  var writes = Writes(40), plain = List.filled(44, u8(0))
  writes.append([0, 0])
  writes.append([0, 0])
  writes.write(41, [7, 8])
  plain[41..43].copy_from([7, 8])
  for index, (a, b) in ranges {
    data = List.filled_by((a - b).abs() + 1, at => u8.wrap(41 * index + at + 1))
    plain[min(a, b)..max(a, b) + 1].copy_from(data)
    writes.write(min(a, b), data)
  }

  var encoded = List<u8>()
  writes.encode(piece => encoded.extend(piece))
  decoded = Writes.decode(encoded) else panic("it should read back")
  for version in [writes, decoded] {
    var seen = List.filled(44 - read_from, u8(0))
    version.overlay(read_from, edit seen)
    expect seen == plain[read_from..]
  }
}
