// Turns lines of dialed numbers into the rows that `lookup` prints.
import ./batch { no_carrier }
import ./carriers
import ./digits
import ./lookup { Answer }
import ./records { Records }
import ./stems { are_digits }

// Lines are read, looked up and printed this many at a time.
pub const group_size = 256

// Where a line's digits are in its text. A line that isn't a number has none.
pub data Number { at: Size = 0, size: Size = 0 }

pub inline fn Number.within(self, text: [u8]) -> [u8] { text[@at..@at + @size] }

// The same for a claim, which needs a value for any text.
pub spec fn Number.digits(self, text: [u8]) -> [u8] {
  if @at + @size <= text.size { text[@at..@at + @size] } else { [] }
}

// What goes between a row's number and its prefix, for each carrier. Label `id` is
// `starts[id]..starts[id + 1]` of `text`, and label 0 is for no carrier.
pub type Labels { text: List<u8>, starts: List<Size> }

// Short texts are copied in blocks of these sizes, and what follows then overwrites the excess.
const number_block = 16
const label_block = 32
const max_short_row = 2 * number_block + label_block + 4

pub fn Labels.of(names: [Text]) -> Labels {
  var text = "\t{no_carrier}\t-", starts: List<Size> = [0, text.size]
  for name in names {
    text.add("\t{name}\t")
    starts.push(text.size)
  }

  Labels { text: concat([text, [u8(0); label_block]]), starts }
}

pub fn Labels.read(file: Records) -> Labels { Labels.of(carriers.read_names(file).0) }

// `bad_lines` has the indexes of the lines that weren't numbers.
pub data Rows { text: List<u8> = [], line_count: Int = 0, bad_lines: List<Int> = [] }

// `find_all` answers a group of numbers. Its answer for one with no digits isn't used.
pub inline fn rows_for<E>(
  text: [u8],
  labels: Labels,
  find_all: fn([Number], edit [Answer]) fails E,
) -> Rows {
  var rows = Rows {}, at: Size = 0
  var numbers = [Number {}; group_size], answers = [Answer {}; group_size]
  var scratch = [u8(0); group_size * max_short_row]
  rows.text.reserve(4 * text.size)
  while at < text.size {
    count = read_numbers(text, edit at, edit numbers)
    find_all(numbers[..count], edit answers[..count])
    rows.add(text, labels, numbers[..count], answers[..count], edit scratch)
  }

  rows
}

// Returns how many lines it read.
simd fn read_numbers(text: [u8], edit position: Size, edit numbers: [Number]) -> Size {
  var at = position, count = 0
  while count < numbers.size and at < text.size {
    (number, next) = read_short_number(text, at) else read_any_line(text, at)
    numbers[count] = number
    at = next
    count += 1

    // Guessing that the next lines are as long lets the processor read several at once.
    size = number.size
    while size < number_block and count < numbers.size and is_line_of_digits(text, at, size) {
      numbers[count] = Number { at, size }
      at += size + 1
      count += 1
    }
  }

  position = at
  count
}

inline fn is_line_of_digits(text: [u8], at: Size, size: Size) -> Bool {
  require size < number_block

  block = text.slice(at, at + number_block) else return false
  digits.count_leading(block) == size and block[size] == '\n'
}

// This and the next return the line's number, and where the next line begins.
inline fn read_short_number(text: [u8], at: Size) -> (Number, Size)? {
  window = try text.slice(at, at + number_block + 3)
  var start = 0
  if window[0] == '+' { start = 1 }
  size = digits.count_leading(window[start..start + number_block])
  number = Number { at: at + start, size }
  end = start + size
  if window[end] == '\n' { return (number, at + end + 1) }
  if window[end] == '\r' and window[end + 1] == '\n' { (number, at + end + 2) } else { none }
}

fn read_any_line(text: [u8], at: Size) -> (Number, Size) {
  end = at + text[at..].find_or_end('\n')
  word = text[at..end].trim_start()
  unsigned = word.strip_prefix("+") else word
  written = unsigned.trim_end()
  (
    Number { at: end - unsigned.size, size: if are_digits(written) { written.size } else { 0 } },
    end + 1,
  )
}

simd fn Rows.add(
  edit self,
  text: [u8],
  labels: Labels,
  numbers: [Number],
  answers: [Answer],
  edit scratch: [u8],
) {
  require numbers.size == answers.size

  label_text = labels.text[..]
  starts = labels.starts[..]
  var used: Size = 0
  for index, number in numbers {
    answer = answers[index]
    id = Int(answer.carrier)
    if id + 1 >= starts.size { fail carriers.unnamed(id) }

    label_size = starts[id + 1] - starts[id]
    if 0 < number.size <= number_block
        and number.at + number_block <= text.size
        and label_size <= label_block {
      used += write_short_row(
        text[number.at..][..number_block],
        number.size,
        label_text[starts[id]..][..label_block],
        label_size,
        answer,
        edit scratch[used..][..max_short_row],
      )
      continue
    }

    @text.extend(scratch[..used])
    used = 0
    @add_any_row(index, number.within(text), label_text[starts[id]..starts[id + 1]], answer)
  }

  @text.extend(scratch[..used])
  @line_count += numbers.size
}

// Returns the row's size. A short number has fewer than ten page reads.
inline fn write_short_row(
  number: [u8],
  number_size: Size,
  label: [u8],
  label_size: Size,
  answer: Answer,
  edit row: [u8],
) -> Size {
  require number_size <= number.size == number_block, label_size <= label.size == label_block
  require row.size == max_short_row, answer.length <= number_block, answer.page_reads < 10

  prefix_at = number_size + label_size
  end = prefix_at + answer.length
  row[..number_block].copy_from(number)
  row[number_size..][..label_block].copy_from(label)
  row[prefix_at..][..number_block].copy_from(number)
  row.store_le32(end, "\t0\n ".bytes.load_le32(0) + (u32(answer.page_reads) << 8))
  end + 3
}

fn Rows.add_any_row(edit self, index: Int, number: [u8], label: [u8], answer: Answer) {
  if number.is_empty() {
    @bad_lines.push(@line_count + index)
    @text.extend("-\t{no_carrier}\t-\t0\n")
    return
  }

  @text.extend(number)
  @text.extend(label)
  @text.extend(number[..answer.length])
  @text.push('\t')
  @text.extend_number(answer.page_reads, 10)
  @text.push('\n')
}
