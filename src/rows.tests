import ./damage { Damaged }
import ./digits { Digits }

fn rows_with(carrier: u32, text: [u8]) -> Rows {
  answer = Answer { carrier, length: 1, page_reads: 2 }
  rows_for(text, Labels.of(["A"]), (_, edit answers) => answers.fill(answer))
}

// This reads a line as the program did before it was tuned.
fn plain_row(line: [u8]) -> Text {
  number = Digits.parse(line.utf8_lossy().trim()) else return "-\t-\t-\t0\n"
  "{number.text}\tA\t{number.text[..1]}\t2\n"
}

test "a line is read the plain way, whichever of its bytes is changed" {
  line = each("+1415\r\n", "1234567890123456\n", "+12345678901234567\n")
  for at in 0..line.size {
    for byte in concat(["\u{0}\t\n\u{b}\u{c}\r +-/09:A", [0x80, 0xb0, 0xff]]) {
      var text = concat([line, "1\n".repeat(10), "2"])
      text[at] = byte
      expect rows_with(1, text).text.utf8_lossy() == text.split('\n').map(plain_row).join("")
    }
  }
}

test "a carrier with no name is damage" {
  expect rows_with(2, "1\n") fails Damaged { what: "carrier 2 has no name" }
}
