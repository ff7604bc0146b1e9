part of batch

// Some of a batch's lines. Its changes are in the order of their first codes, and `group_ends` says
// where each code's end. If it has a problem, that's in the last line that it counts.
// `leading_remarks` counts the blank lines and comments that it begins with, and `serial` is from
// the line after those.
data Piece {
  text: List<u8> = [],
  changes: List<Change> = [],
  group_ends: List<Int> = [],
  spill: Spill = Spill(),
  names: Names = Names {},
  line_count: Int = 0,
  leading_remarks: Int = 0,
  serial: Serial? = none,
  has_end: Bool = false,
  problem: Problem? = none,
}

simd fn parse_piece(take text: List<u8>) -> Piece {
  var piece = Piece {}, unsorted = List<Change>(), known = KnownNames(text.size), at: Size = 0
  while at < text.size {
    piece.line_count += 1
    if not piece.has_end
        and at + window_bytes <= text.size
        and parse_common_line(text[at..at + window_bytes], known) is some((change, size)) {
      unsorted.push(change)
      at += size
      continue
    }

    (line, rest) = text[at..].cut('\n')
    parsed = piece.parse_line(line.trim(), has_newline: rest is not none) catch problem {
      return Piece { ..piece, problem }
    }

    if parsed is some((change, name)) {
      unsorted.push(change)
      known.remember(name, piece.spill.carrier(change))
    }

    at += line.size + 1
  }

  var grouped = copy unsorted
  group_ends = changes.distribute(unsorted, edit grouped, change => piece.spill.code(change, 0))
  Piece { ..piece, text, changes: grouped, group_ends }
}

// Returns the change and its carrier's name, if any, or none if the line isn't a change.
fn Piece.parse_line(edit self, line: [u8], has_newline: Bool) -> (Change, Str)? {
  from line

  is_remark = line.is_empty() or line.starts_with("#")
  if is_remark and @leading_remarks == @line_count - 1 { @leading_remarks += 1 }
  if @has_end and not is_remark { fail Problem.after_end }
  if not has_newline { fail Problem.no_newline }
  if line == "end".bytes { @has_end = true }
  if is_remark or @has_end { return none }

  text = line.utf8() else fail Problem.not_utf8
  var words = text.words()
  (prefix, name) = match (words.next(), words.next(), words.next(), words.next()) {
    (some("add"), some(word), some(carrier), none) => (parse_prefix(word), parse_carrier(carrier))
    (some("remove"), some(word), none, none) => (parse_prefix(word), text[..0])
    (some("serial"), some(word), none, none) => {
      serial = Serial.read(word) else fail Problem.bad_serial
      if @leading_remarks < @line_count - 1 { fail Problem.late_serial }
      @serial = serial
      return none
    }
    (some("serial"), _, _, _) => fail Problem.bad_serial
    else => fail Problem.not_a_change
  }

  number = if name.is_empty() { 0 } else { @names.number_of(name) }
  (@spill.change(prefix.last_depth() + 1, number, depth => prefix.stem_at(depth)), name)
}

fn parse_prefix(word: Str) -> Digits { Digits.parse(word) else fail Problem.bad_prefix }

fn parse_carrier(word: Str) -> Str {
  if not is_carrier_name(word) { fail Problem.bad_carrier }
  word
}

pub fn is_carrier_name(text: Str) -> Bool {
  text != "" and text != no_carrier and not text.chars.any(c => c == ' ' or c.is_unsafe_to_print())
}

// The rest is a shortcut for most lines: those with single spaces, a prefix that fits in a word,
// and a short name that `parse_line` has accepted before.

const window_bytes = 64
const max_known_name_bytes = 23

// Returns the change and the line's size, or none if it isn't such a line.
inline fn parse_common_line(window: [u8], known: KnownNames) -> (Change, Int)? {
  require window.size == window_bytes

  is_add = window.starts_with("add ")
  if not is_add and not window.starts_with("remove ") { return none }

  var start = if is_add { "add ".size } else { "remove ".size }
  if window[start] == '+' { start += 1 }
  length = digits.count_leading(window[start..start + 16])
  newline = masks.first_set_bit(masks.bitmask_x64(k => window[k] == '\n'))
  end = start + length
  if not (0 < length <= packed_depths * stride and end <= newline < window_bytes) { return none }

  line_end = newline - Int(window[newline - 1] == '\r')
  var carrier: u32 = 0
  if is_add {
    name_size = line_end - end - 1
    if window[end] != ' ' or not (0 < name_size <= max_known_name_bytes) { return none }
    carrier = try known.number_of(NameKey.of(window[end + 1..], name_size))
  } else if end != line_end {
    return none
  }

  prefix = window[start..end]
  (
    Change.packed(length.ceil_div(stride), carrier, depth => digits.stem_at(prefix, depth)),
    newline + 1,
  )
}

// A name's bytes, padded with zeros, and its size in the last byte.
data NameKey { low: u64 = 0, middle: u64 = 0, high: u64 = 0 }

const name_masks = List.filled(24, u8(0xff)) + List.filled(24, u8(0))

// The name is the first `size` bytes of the text.
inline fn NameKey.of(text: [u8], size: Size) -> NameKey {
  require text.size >= 24, size <= max_known_name_bytes

  mask = name_masks[24 - size..]
  NameKey {
    low: text.load_le64(0) & mask.load_le64(0),
    middle: text.load_le64(8) & mask.load_le64(8),
    high: (text.load_le64(16) & mask.load_le64(16)) | (u64(size) << 56),
  }
}

// A cache of a piece's `Names`, in which a name has just one place.
type KnownNames { places: List<(NameKey, u32)> } where places.size > 0

fn KnownNames.new(text_size: Size) -> KnownNames {
  KnownNames { places: List.filled((text_size / 32).clamp(1, 8192), (NameKey {}, u32(0))) }
}

inline fn KnownNames.place_of(self, key: NameKey) -> Int {
  hash = (key.low *% 0x9e37_79b9_7f4a_7c15)
    +% (key.middle *% 0xc2b2_ae3d_27d4_eb4f)
    +% (key.high *% 0x1656_67b1_9e37_79f9)
  Int(hash.mul_high(u64(@places.size)))
}

inline fn KnownNames.number_of(self, key: NameKey) -> u32? {
  (known, number) = @places[@place_of(key)]
  if known == key { number } else { none }
}

fn KnownNames.remember(edit self, name: Str, number: u32) {
  if name.size > max_known_name_bytes or not (0 < number <= max_packed_carrier) { return }

  var padded = [u8(0); 24]
  padded[..name.size].copy_from(name)
  key = NameKey.of(padded, name.size)
  @places[@place_of(key)] = (key, number)
}
