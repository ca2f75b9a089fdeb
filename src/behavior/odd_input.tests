// Odd names and damaged files are simplified or refused, and never fail a read-back.
import ../helpers/sketch
import ../inp { Section }
import ../simplify { Refusal, Settings }

// Each of these means something to a model, to CSV or to a spreadsheet.
const signs: List<Text> = [
  "'",
  "=",
  "+",
  "-",
  "@",
  ",",
  "\t",
  "\r",
  " ",
  "[",
  "1",
  "\u{eb}",
  "\u{feff}",
]

fn odd_name(picks: [u8]) -> Text { picks.map(pick => signs[pick % signs.size]).join("") }

test "any name, pattern or category survives both read-backs" (picks: [List<u8>; 4]) {
  (tip, home) = (odd_name(picks[0]), odd_name(picks[1]) + "x")
  text = """
    [JUNCTIONS]
    "{tip}"
    "{home}"
    [TANKS]
    T
    [PIPES]
    1 T "{home}" 9 2 140
    2 "{home}" "{tip}" 9 2 140
    [DEMANDS]
    "{tip}" 1.5 "{odd_name(picks[2])}" ;{odd_name(picks[3])}
    "{tip}" 0 "{odd_name(picks[3])}" ;{odd_name(picks[2])}
    """
  for inline_demands in [false, true] {
    expect simplify.simplify(text, Settings { inline_demands }).summary
      .starts_with("junctions: 2 -> 1")
  }
}

fn expect_no_failed_read_back(input: [u8]) {
  for inline_demands in [false, true] {
    _ = simplify.simplify(input, Settings { inline_demands }) catch e {
      expect e is not Refusal(:invalid_output(_))
      continue
    }
  }
}

const scraps: List<Text> = [
  "a ", "b ", "x ", "ab ", "bc ", "bx ", "1 ", "0 ", "NODE ", "LINK ", "Bulk ", "Open ",
  "MULTIPLY ", "\"", "\r", "\n", ";", "[", "b",
]

// The run a-b-c is joined, and x is trimmed.
test "no line in any section makes a read-back fail" (more: [(Section, List<u8>); 2]) {
  var text = sketch.model_text("a-b/200 b-c/200 b-x")
  for (section, picks) in more {
    text.add("\n[{section.name}]\n{picks.map(pick => scraps[pick % scraps.size]).join("")}")
  }

  expect_no_failed_read_back(text)
}

test "an unclosed quote before a last CR doesn't stop the run" {
  expect simplify.simplify(sketch.model_text("R-a a-b", "[BACKDROP]\n\"\r"), Settings {}) succeeds
}

const example: [u8] = embed "../../examples/village.inp"

test "a damaged model is simplified or refused" (damage: [(u16, u8?); 3]) {
  var input = copy example
  for (position, new_byte) in damage {
    at = Int(position) % input.size
    if new_byte is some(byte) { input[at] = byte } else { _ = input.remove(at) }
  }

  expect_no_failed_read_back(input)
}
