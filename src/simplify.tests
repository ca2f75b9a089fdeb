// Checks the spec's rules on generated towns. The outputs are read here by splitting at blanks and
// commas, and judged against the town itself, with none of the program's own code.
import csv
import ./helpers/listing { Listing }
import ./helpers/outcomes { outcome_for }
import ./helpers/routes { direct_routes }
import ./helpers/sketch
import ./helpers/towns { Town }
import ./inp { Section }
import ./limits { Written }

test "with limits, a junction goes to the nearest end, and is within them" (
  town: Town,
  most_demand: u16,
  most_distance: u8,
) {
  given = Limits {
    demand: Written.read("{most_demand}e-3"),
    distance: Written.read("{most_distance}"),
  }

  outcome = outcome_for(town, Settings { limits: given })
  original = Listing.of(town.text())
  for at in 0..12 {
    if outcome.remains[at] { continue }
    routes = direct_routes(town, original, at, outcome.remains)
    route = routes.min_by(route => (route.length, route.to)) else panic("it has a home")
    demand = town.demands().filter(demand => demand.at == at).sum(demand => demand.thousandths)
    expect route.to == outcome.home[at] and demand <= most_demand
    expect demand == 0 or route.length <= 1000 * Int(most_distance)
  }
}

// What Windows shows for each byte from 0x80 to 0x9f. It agrees with Unicode's numbers after that.
const shown_by_windows = "€\u{81}‚ƒ„…†‡ˆ‰Š‹Œ\u{8d}Ž\u{8f}\u{90}‘’“”•–—˜™š›œ\u{9d}žŸ"

test "any character is the same in the model, in --keep and in the map" {
  byte = each(0x80..=0xff)
  shown = if byte < 0xa0 { shown_by_windows.char_list()[byte - 0x80] } else { Char(u8(byte)) }
  written: List<u8> = each([u8(byte)], copy "{shown}".bytes)
  pipes = "[TANKS]\nT\n[PIPES]\n1 T a? 9 2 140\n"
  text = "[JUNCTIONS]\na?\nb?\n{pipes}2 a? b? 9 2 140\n[DEMANDS]\nb? 1 day? ;shop?\n"
  input = text.bytes.replace("?", written)

  output = simplify(input, Settings {})
  rows = csv.rows(output.map, ',').map(row => row.join("|"))
  expect rows[1..] == ["b{shown}|a{shown}|1|day{shown}|shop{shown}"]
  demand = inp.format_line(["a?", "1", "day?"], "shop?")
  expect output.model == "[JUNCTIONS]\na?\n{pipes}[DEMANDS]\n{demand}\n".bytes.replace("?", written)
  expect simplify(input, Settings { keep: ["b{shown}"] }).model == input
}

// EPANET compares bytes. As characters, Windows' dash and S-caron are both above its e-acute.
test "a range in [STATUS] goes by the file's own bytes" {
  (first, id, last, is_inside): (List<u8>, List<u8>, List<u8>, Bool) = each(
    (['a'], [0x96], [0xe9], true),
    ([0x8a], [0xe9], [0xff], true),
    (['a'], [0xe9], [0x8a], false),
    (['a'], copy "\u{2013}".bytes, copy "\u{e9}".bytes, false),
    (['a'], copy "\u{e9}".bytes, copy "\u{160}".bytes, true),
  )
  nodes = "[JUNCTIONS]\na\nb\n[TANKS]\nT\n[PIPES]\n1 T a 9 2 140\n"
  input = concat([nodes, id, " a b 9 2 140\n[STATUS]\n", first, " ", last, " Closed\n"])
  expect (simplify(input, Settings {}).model == input) == is_inside
}

test "a Windows model that becomes valid UTF-8 is read back as Windows-1252" {
  nodes = "[JUNCTIONS]\nVo\u{eb}l\n[TANKS]\nT\n"
  pipes = "[PIPES]\n1 T Vo\u{eb}l 9 2 140\n"
  input = concat([nodes, pipes, "2 Vo\u{eb}l tip 9 2 140\n[JUNCTIONS]\ntip ;", [u8(0xeb)]])
  expect simplify(input, Settings {}).model == concat([nodes, "[JUNCTIONS]\n", pipes])
}

// Each of these means something to a model, to CSV or to a spreadsheet.
const signs: List<Text> = [
  "'",
  "=",
  "+",
  "-",
  "@",
  ",",
  "\t",
  "\r",
  " ",
  "[",
  "1",
  "\u{eb}",
  "\u{feff}",
]

fn odd_name(picks: [u8]) -> Text { picks.map(pick => signs[pick % signs.size]).join("") }

test "any name, pattern or category survives both read-backs" (picks: [List<u8>; 4]) {
  (tip, home) = (odd_name(picks[0]), odd_name(picks[1]) + "x")
  text = """
    [JUNCTIONS]
    "{tip}"
    "{home}"
    [TANKS]
    T
    [PIPES]
    1 T "{home}" 9 2 140
    2 "{home}" "{tip}" 9 2 140
    [DEMANDS]
    "{tip}" 1.5 "{odd_name(picks[2])}" ;{odd_name(picks[3])}
    "{tip}" 0 "{odd_name(picks[3])}" ;{odd_name(picks[2])}
    """
  for inline_demands in [false, true] {
    expect simplify(text, Settings { inline_demands }).summary.starts_with("junctions: 2 -> 1")
  }
}

fn expect_no_failed_read_back(input: [u8]) {
  for inline_demands in [false, true] {
    _ = simplify(input, Settings { inline_demands }) catch e {
      expect e is not Refusal(:invalid_output(_))
      continue
    }
  }
}

const scraps: List<Text> = [
  "a ", "b ", "x ", "ab ", "bc ", "bx ", "1 ", "0 ", "NODE ", "LINK ", "Bulk ", "Open ",
  "MULTIPLY ", "\"", "\r", "\n", ";", "[", "b",
]

// The run a-b-c is joined, and x is trimmed.
test "no line in any section makes a read-back fail" (more: [(Section, List<u8>); 2]) {
  var text = sketch.model_text("a-b/200 b-c/200 b-x")
  for (section, picks) in more {
    text.add("\n[{section.name}]\n{picks.map(pick => scraps[pick % scraps.size]).join("")}")
  }

  expect_no_failed_read_back(text)
}

test "an unclosed quote before a last CR doesn't stop the run" {
  expect simplify(sketch.model_text("R-a a-b", "[BACKDROP]\n\"\r"), Settings {}) succeeds
}

const example: [u8] = embed "../examples/village.inp"

test "a damaged model is simplified or refused" (damage: [(u16, u8?); 3]) {
  var input = copy example
  for (position, new_byte) in damage {
    at = Int(position) % input.size
    if new_byte is some(byte) { input[at] = byte } else { _ = input.remove(at) }
  }

  expect_no_failed_read_back(input)
}

// The model is Windows-1252 if its title isn't valid UTF-8.
fn titled(start: Str, title: [u8], ending: Str) -> List<u8> {
  concat([start, "[TITLE]\n", title, "\n", sketch.model_text("R-a a-b", ending)])
}

test "a byte-order mark is refused at the start of any line before [END], but the first" {
  title: List<u8> = each(copy "\u{eb}".bytes, [0xeb])
  mark = "\u{feff}"
  for ending in [mark, "{mark};note", "  {mark}Trials 9", "{mark}[END]"] {
    expect simplify(titled(mark, title, ending), Settings {}) fails inp.Invalid { line: 16, .. }
  }

  for start in [" {mark}", "{mark}{mark}"] {
    expect simplify(titled(start, title, ""), Settings {}) fails inp.Invalid { line: 1, .. }
  }

  for ending in ["[END]\n{mark}[CONTROLS]", ";{mark}", "Map {mark}", "\u{ef}\u{bb}\u{bf}"] {
    expect simplify(titled(mark, title, ending), Settings {}) succeeds
  }
}

test "a quoted name that begins with a byte-order mark is still quoted on a new line" {
  title: List<u8> = each(copy "\u{eb}".bytes, [0xeb])
  name = "\"\u{feff}c\""
  more = "[JUNCTIONS]\n{name}\nd 0 1\n[PIPES]\n1 T {name} 9 50 140\n2 {name} d 9 50 140"
  expect simplify(titled("", title, more), Settings {}).model.contains("[DEMANDS]\n {name} ")
}
