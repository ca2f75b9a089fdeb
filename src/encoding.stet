// Models come from many programs, so a reduced one is written the way its original was.

pub type Encoding { is_utf8: Bool, has_byte_order_mark: Bool, line_ending: Text }

const byte_order_mark = "\u{feff}"

// A file that isn't UTF-8 is read as Latin-1, which brings back the same bytes whatever they mean.
pub fn decode(bytes: [u8]) -> (Text, Encoding) {
  body = bytes.strip_prefix(byte_order_mark) else bytes
  utf8 = body.utf8()
  (first_line, _) = body.cut('\n')
  encoding = Encoding {
    is_utf8: utf8 is not none,
    has_byte_order_mark: body.size < bytes.size,
    line_ending: if first_line.ends_with("\r") { "\r\n" } else { "\n" },
  }

  text: Text = if utf8 is some(valid) { valid } else { Text.from_latin1(body) }
  (text, encoding)
}

// The lines may only hold ASCII, and characters that `decode` returned.
pub fn Encoding.encode(self, lines: [Text]) -> List<u8> {
  var bytes = List<u8>()
  if @has_byte_order_mark { bytes.extend(byte_order_mark) }
  for line in lines {
    if @is_utf8 {
      bytes.extend(line)
    } else {
      for char in line.chars { bytes.push(u8(Int(char))) }
    }

    bytes.extend(@line_ending)
  }

  bytes
}

// Reads back what `encode` wrote. `decode` won't do, since a Latin-1 file that has lost some lines
// may have become valid UTF-8.
pub fn Encoding.text_of(self, bytes: [u8]) -> Text? {
  body = if @has_byte_order_mark { try bytes.strip_prefix(byte_order_mark) } else { bytes }
  if @is_utf8 { "{try body.utf8()}" } else { Text.from_latin1(body) }
}

test "a file is written back as it was" {
  name: List<u8> = each(copy "Vo\u{eb}lklip".bytes, [0x56, 0xeb, 0x92])
  ending = each("\n", "\r\n")
  bytes = concat([each("", byte_order_mark), "[TITLE]", ending, name, ending])
  (text, encoding) = decode(bytes)
  expect encoding.encode(text.lines().map(line => "{line}")) == bytes
  expect encoding.text_of(bytes) == text
}
