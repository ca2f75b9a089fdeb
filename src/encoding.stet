// Models come from many programs, so a reduced one is written the way its original was.

// `mark` is what the three bytes of a byte-order mark are decoded to.
pub table Charset | mark: Str {
  utf8            | "\u{feff}"
  windows_1252    | "\u{ef}\u{bb}\u{bf}"
}

pub type Encoding { pub readonly charset: Charset, has_byte_order_mark: Bool, line_ending: Text }

const byte_order_mark = "\u{feff}"

// Windows-1252's bytes from 0x80 to 0x9f. The five that it doesn't assign, like all of its others,
// stand for the character of the same number.
const windows_chars: [Char; 32] = [
  '\u{20ac}', '\u{0081}', '\u{201a}', '\u{0192}', '\u{201e}', '\u{2026}', '\u{2020}', '\u{2021}',
  '\u{02c6}', '\u{2030}', '\u{0160}', '\u{2039}', '\u{0152}', '\u{008d}', '\u{017d}', '\u{008f}',
  '\u{0090}', '\u{2018}', '\u{2019}', '\u{201c}', '\u{201d}', '\u{2022}', '\u{2013}', '\u{2014}',
  '\u{02dc}', '\u{2122}', '\u{0161}', '\u{203a}', '\u{0153}', '\u{009d}', '\u{017e}', '\u{0178}',
]

// A file that isn't UTF-8 is read as Windows-1252, which brings back the same bytes whatever they
// mean.
pub fn decode(bytes: [u8]) -> (Text, Encoding) {
  body = bytes.strip_prefix(byte_order_mark) else bytes
  utf8 = body.utf8()
  (first_line, _) = body.cut('\n')
  encoding = Encoding {
    charset: if utf8 is none { :windows_1252 } else { :utf8 },
    has_byte_order_mark: body.size < bytes.size,
    line_ending: if first_line.ends_with("\r") { "\r\n" } else { "\n" },
  }

  text: Text = if utf8 is some(valid) { valid } else { from_windows(body) }
  (text, encoding)
}

fn from_windows(bytes: [u8]) -> Text {
  var text = ""
  for byte in bytes {
    text.push_char(if byte is 0x80..=0x9f { windows_chars[byte - 0x80] } else { Char(byte) })
  }

  text
}

fn windows_byte(char: Char) -> u8 {
  u8.of(Int(char)) else u8(0x80 + (windows_chars.find(char) else panic("it was decoded")))
}

// Compares two names as EPANET does, by their bytes in the file.
pub fn Charset.is_in_order(self, first: Str, second: Str) -> Bool {
  if self == :utf8 { return first <= second }
  var others = second.chars
  for char in first.chars {
    other = others.next() else return false
    if char != other { return windows_byte(char) < windows_byte(other) }
  }

  true
}

// The lines may only hold ASCII, and characters that `decode` returned.
pub fn Encoding.encode(self, lines: [Text]) -> List<u8> {
  var bytes = List<u8>()
  if @has_byte_order_mark { bytes.extend(byte_order_mark) }
  for line in lines {
    if @charset == :utf8 {
      bytes.extend(line)
    } else {
      for char in line.chars { bytes.push(windows_byte(char)) }
    }

    bytes.extend(@line_ending)
  }

  bytes
}

// Reads back what `encode` wrote. `decode` won't do, since a Windows file that has lost some lines
// may have become valid UTF-8.
pub fn Encoding.text_of(self, bytes: [u8]) -> Text? {
  body = if @has_byte_order_mark { try bytes.strip_prefix(byte_order_mark) } else { bytes }
  if @charset == :utf8 { "{try body.utf8()}" } else { from_windows(body) }
}

test "a file is written back as it was" {
  name: List<u8> = each(copy "Vo\u{eb}lklip".bytes, [0x56, 0xeb, 0x92])
  ending = each("\n", "\r\n")
  bytes = concat([each("", byte_order_mark), "[TITLE]", ending, name, ending])
  (text, encoding) = decode(bytes)
  expect encoding.encode(text.lines().map(line => "{line}")) == bytes
  expect encoding.text_of(bytes) == text
}

test "a Windows file's names sort as their bytes do" (start: List<u8>, ends: [List<u8>; 2]) {
  (first, second) = (start + ends[0], start + ends[1])
  expect Charset.windows_1252.is_in_order(from_windows(first), from_windows(second))
    == (first <= second)
}
