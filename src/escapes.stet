// Reads the escapes in a percent-encoded address, such as %2F.

const bad_escape = "\u{fffd}"  // As utf8_lossy writes the bytes that aren't UTF-8.

// percent_decode would refuse the whole address for one bad escape.
pub fn decode(address: Str) -> Text {
  pieces = address.bytes.split('%').list()
  var decoded = copy pieces[0]
  for piece in pieces[1..] {
    if escaped_byte(piece) is some(byte) {
      decoded.push(byte)
      decoded.extend(piece[2..])
    } else {
      decoded.extend(bad_escape)
      decoded.extend(piece)
    }
  }

  decoded.utf8_lossy()
}

pub fn escaped_byte(after_percent: [u8]) -> u8? {
  digits = try after_percent.slice(0, 2)
  u8(try digits.parse_digits(16))
}

test "decoding undoes any encoding" (text: Text) { expect decode(text.percent_encode()) == text }
