// The number of a daily batch.

const max_serial = 999_999_999_999_999_999

pub data Serial { number: Int } where 0 <= number <= max_serial

pub Serial is Shown, FromText {
  misfit = "must be 1 to 18 digits"

  fn text(self) -> Text { "{@number}" }

  fn read(text: Str) -> Serial? {
    number = try text.parse_digits(10)
    if number <= max_serial { Serial { number } } else { none }
  }
}

// The SHA-256 of a batch's text.
pub type Digest = [u8; 32]

// Tells a numbered batch from any other.
pub data Stamp { serial: Serial, digest: Digest }

fn number_in(text: Str) -> Int? { Serial.read(text)?.number }

test number_in {
  "0"                       => 0
  "0042"                    => 42
  "999999999999999999"      => max_serial
  "00000999999999999999999" => max_serial
  "1000000000000000000"     => none
  "18446744073709551617"    => none
  ""                        => none
  "+1"                      => none
  "-0"                      => none
  "1_0"                     => none
}
