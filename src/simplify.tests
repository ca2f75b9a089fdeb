// Checks the spec's rules on generated towns. The outputs are read here by splitting at blanks and
// commas, and judged against the town itself, with none of the program's own code.
import csv
import random
import ./helpers/dam
import ./helpers/listing { Listing, Row, whole }
import ./helpers/outcomes { outcome_for }
import ./helpers/routes { direct_routes }
import ./helpers/sketch
import ./helpers/towns { Town }
import ./inp { Section }
import ./limits { Written }

test "each section loses the lines of what was removed, and no others" (town: Town) {
  outcome = outcome_for(town)
  original = Listing.of(town.text())
  links = outcome.model.under(["PIPES", "PUMPS", "VALVES"]).map(row => row[0])
  for section in ["COORDINATES", "QUALITY", "EMITTERS", "STATUS", "LEAKAGE", "TAGS", "REACTIONS"] {
    expect outcome.model.under([section]) == original.under([section]).filter(row => {
      match (section, row[0][..]) {
        ("COORDINATES" | "QUALITY" | "EMITTERS", id) => outcome.remains[whole(id)]
        ("STATUS" | "LEAKAGE", _) => links.has(row[0])
        (_, "NODE") => outcome.remains[whole(row[1])]
        (_, "LINK" | "Bulk" | "Wall") => links.has(row[1])
        else => true
      }
    })
  }

  expect outcome.model.under(["VERTICES"]).all(row => links.has(row[0]))

  labels = outcome.model.under(["LABELS"]).map(row => row.join(" ").replace("\"", ""))
  for at, home in outcome.home {
    expect labels[2 * at] == "{at} 0 3 {home}" and labels[2 * at + 1] == "{at} 1 4"
  }

  expect labels.size == 24
}

test "each link is drawn through the bends and junctions of those that it replaces" (town: Town) {
  outcome = outcome_for(town)
  links = town.links()
  vertices = outcome.model.under(["VERTICES"])
  for row in outcome.model.under(["PIPES", "PUMPS", "VALVES"]) {
    points = vertices.filter(vertex => vertex[0] == row[0]).map(vertex => vertex[1..].join(" "))
    var node = whole(row[1]), expected = List<Text>(), followed = List<Int>()
    for at in 0..points.size by 3 {
      if at > 0 { expected.push("{node} 0") }
      id = whole(points[at].cut(' ').0)
      is_forward = links[id].from == node
      expect is_forward or links[id].to == node
      expected.append(if is_forward { ["{id} 1", "{id} 2"] } else { ["{id} 2", "{id} 1"] })
      node = if is_forward { links[id].to } else { links[id].from }
      followed.push(id)
    }

    expect points == expected and node == whole(row[2]) and followed.has(whole(row[0]))
  }
}

test "with limits, a junction goes to the nearest end, and is within them" (
  town: Town,
  most_demand: u16,
  most_distance: u8,
) {
  given = Limits {
    demand: Written.read("{most_demand}e-3"),
    distance: Written.read("{most_distance}"),
  }

  outcome = outcome_for(town, Settings { limits: given })
  original = Listing.of(town.text())
  for at in 0..12 {
    if outcome.remains[at] { continue }
    routes = direct_routes(town, original, at, outcome.remains)
    route = routes.min_by(route => (route.length, route.to)) else panic("it has a home")
    demand = town.demands().filter(demand => demand.at == at).sum(demand => demand.thousandths)
    expect route.to == outcome.home[at] and demand <= most_demand
    expect demand == 0 or route.length <= 1000 * Int(most_distance)
  }
}

fn Row.defines(self) -> Text? {
  match @heading[..] {
    "[JUNCTIONS]" | "[TANKS]" | "[RESERVOIRS]" => "node {@words[0]}"
    "[PIPES]" | "[PUMPS]" | "[VALVES]" => "link {@words[0]}"
    else => none
  }
}

fn Row.names(self) -> List<Text> {
  words = @words.map(word => word[..])
  match (@heading[..], words[..]) {
    ("[PIPES]" | "[PUMPS]" | "[VALVES]", [_, from, to, ..]) => ["node {from}", "node {to}"]
    ("[DEMANDS]" | "[COORDINATES]" | "[QUALITY]" | "[EMITTERS]", [id, ..]) => ["node {id}"]
    ("[VERTICES]" | "[STATUS]" | "[LEAKAGE]", [id, ..]) => ["link {id}"]
    ("[LABELS]", [_, _, _, id]) => ["node {id}"]
    (_, ["NODE", id, ..] | [_, "NODE", id, ..]) => ["node {id}"]
    (_, ["LINK" | "Bulk" | "Wall", id, ..] | [_, "PIPE", id, ..]) => ["link {id}"]
    else => []
  }
}

// Sorts a model's rows by their places, but keeps each one below the definitions of what it names.
fn arranged(rows: [Row], places: [Int]) -> Text {
  var defined_at = Map<Text, Int>(), placed = List<(Int, Row)>()
  for at, row in rows {
    var place = places[at]
    for name in row.names() {
      place = max(place, defined_at.get(name) else panic("no {name}"))
    }

    if row.defines() is some(name) { defined_at[name] = place }
    placed.push((place, row))
  }

  placed.sort_by(entry => entry.0)
  placed.map(((_, row)) => "{row.heading}\n{row.words.join(" ")}\n").join("")
}

fn expect_definitions_first(input: Str) {
  var defined = Set<Text>()
  for row in Listing.of(simplify(input, Settings {}).model).rows {
    for name in row.names() { expect defined.has(name) }
    if row.defines() is some(name) { _ = defined.add(name) }
  }
}

test "in any order that EPANET accepts, nothing is named before it's defined" (
  town: Town,
  seed: u64,
) {
  rows = Listing.of(town.text()).rows
  var rng = random.new(seed), places = List<Int>()
  for _ in rows { places.push(rng.below(100)) }
  expect_definitions_first(arranged(rows, places))
}

// A shuffled model is out of order in many ways, so it doesn't show whether each one is noticed.
test "with just one section out of order, nothing is named before it's defined" (town: Town) {
  rows = Listing.of(town.text()).rows
  for early in Set.of(rows.map(row => row.heading)) {
    places: List<Int> = List.filled_by(rows.size, at => {
      if rows[at].defines() is not none {
        at
      } else if rows[at].heading == early {
        0
      } else {
        rows.size
      }
    })

    expect_definitions_first(arranged(rows, places))
  }
}

test "a label isn't anchored to a junction that's defined below it" {
  hub = "[JUNCTIONS]\nHub 10"
  model = dam.model("Tip 10\n[LABELS]\n5 5 \"Clinic\" Tip\n{hub}", dam.to_tip)
  label = " 5               5               Clinic          Hub"
  expect simplify(model, Settings {}).model.utf8_lossy()
    == dam.model(hub, dam.to_hub, "[LABELS]\n{label}")
}

// Every link of a town has bends, so there the last [VERTICES] is always below the last link.
test "a joined pipe isn't given a bend before it's defined" {
  first = "[JUNCTIONS]\na\nb\nc\n[PIPES]\n1 a b 5 200 140\n[VERTICES]\n1 3 4\n"
  expect_definitions_first("{first}[PIPES]\n2 b c 50 200 140\n")
}

type Letters = Int where 4 <= it <= 11

test "shortening every heading changes nothing else" (town: Town, letters: Letters) {
  short = town.text().lines().map(line => {
    if line.starts_with("[") {
      line.trim_suffix("]").first_bytes(1 + letters) + "]"
    } else {
      "{line}"
    }
  })

  (expected, actual) = (simplify(town.text(), Settings {}), simplify(short.join("\n"), Settings {}))
  expect actual.map == expected.map
  expect Listing.of(actual.model).rows.map(row => row.words)
    == Listing.of(expected.model).rows.map(row => row.words)
}

// What Windows shows for each byte from 0x80 to 0x9f. It agrees with Unicode's numbers after that.
const shown_by_windows = "€\u{81}‚ƒ„…†‡ˆ‰Š‹Œ\u{8d}Ž\u{8f}\u{90}‘’“”•–—˜™š›œ\u{9d}žŸ"

test "any character is the same in the model, in --keep and in the map" {
  byte = each(0x80..=0xff)
  shown = if byte < 0xa0 { shown_by_windows.char_list()[byte - 0x80] } else { Char(u8(byte)) }
  written: List<u8> = each([u8(byte)], copy "{shown}".bytes)
  pipes = "[TANKS]\nT\n[PIPES]\n1 T a? 9 2 140\n"
  text = "[JUNCTIONS]\na?\nb?\n{pipes}2 a? b? 9 2 140\n[DEMANDS]\nb? 1 day? ;shop?\n"
  input = text.bytes.replace("?", written)

  output = simplify(input, Settings {})
  rows = csv.rows(output.map, ',').map(row => row.join("|"))
  expect rows[1..] == ["b{shown}|a{shown}|1|day{shown}|shop{shown}"]
  demand = inp.format_line(["a?", "1", "day?"], "shop?")
  expect output.model == "[JUNCTIONS]\na?\n{pipes}[DEMANDS]\n{demand}\n".bytes.replace("?", written)
  expect simplify(input, Settings { keep: ["b{shown}"] }).model == input
}

// EPANET compares bytes. As characters, Windows' dash and S-caron are both above its e-acute.
test "a range in [STATUS] goes by the file's own bytes" {
  (first, id, last, is_inside): (List<u8>, List<u8>, List<u8>, Bool) = each(
    (['a'], [0x96], [0xe9], true),
    ([0x8a], [0xe9], [0xff], true),
    (['a'], [0xe9], [0x8a], false),
    (['a'], copy "\u{2013}".bytes, copy "\u{e9}".bytes, false),
    (['a'], copy "\u{e9}".bytes, copy "\u{160}".bytes, true),
  )
  nodes = "[JUNCTIONS]\na\nb\n[TANKS]\nT\n[PIPES]\n1 T a 9 2 140\n"
  input = concat([nodes, id, " a b 9 2 140\n[STATUS]\n", first, " ", last, " Closed\n"])
  expect (simplify(input, Settings {}).model == input) == is_inside
}

test "a Windows model that becomes valid UTF-8 is read back as Windows-1252" {
  nodes = "[JUNCTIONS]\nVo\u{eb}l\n[TANKS]\nT\n"
  pipes = "[PIPES]\n1 T Vo\u{eb}l 9 2 140\n"
  input = concat([nodes, pipes, "2 Vo\u{eb}l tip 9 2 140\n[JUNCTIONS]\ntip ;", [u8(0xeb)]])
  expect simplify(input, Settings {}).model == concat([nodes, "[JUNCTIONS]\n", pipes])
}

// Each of these means something to a model, to CSV or to a spreadsheet.
const signs: List<Text> = [
  "'",
  "=",
  "+",
  "-",
  "@",
  ",",
  "\t",
  "\r",
  " ",
  "[",
  "1",
  "\u{eb}",
  "\u{feff}",
]

fn odd_name(picks: [u8]) -> Text { picks.map(pick => signs[pick % signs.size]).join("") }

test "any name, pattern or category survives both read-backs" (picks: [List<u8>; 4]) {
  (tip, home) = (odd_name(picks[0]), odd_name(picks[1]) + "x")
  text = """
    [JUNCTIONS]
    "{tip}"
    "{home}"
    [TANKS]
    T
    [PIPES]
    1 T "{home}" 9 2 140
    2 "{home}" "{tip}" 9 2 140
    [DEMANDS]
    "{tip}" 1.5 "{odd_name(picks[2])}" ;{odd_name(picks[3])}
    "{tip}" 0 "{odd_name(picks[3])}" ;{odd_name(picks[2])}
    """
  for inline_demands in [false, true] {
    expect simplify(text, Settings { inline_demands }).summary.starts_with("junctions: 2 -> 1")
  }
}

fn expect_no_failed_read_back(input: [u8]) {
  for inline_demands in [false, true] {
    _ = simplify(input, Settings { inline_demands }) catch e {
      expect e is not Refusal(:invalid_output(_))
      continue
    }
  }
}

const scraps: List<Text> = [
  "a ", "b ", "x ", "ab ", "bc ", "bx ", "1 ", "0 ", "NODE ", "LINK ", "Bulk ", "Open ",
  "MULTIPLY ", "\"", "\r", "\n", ";", "[", "b",
]

// The run a-b-c is joined, and x is trimmed.
test "no line in any section makes a read-back fail" (more: [(Section, List<u8>); 2]) {
  var text = sketch.model_text("a-b/200 b-c/200 b-x")
  for (section, picks) in more {
    text.add("\n[{section.name}]\n{picks.map(pick => scraps[pick % scraps.size]).join("")}")
  }

  expect_no_failed_read_back(text)
}

test "an unclosed quote before a last CR doesn't stop the run" {
  expect simplify(sketch.model_text("R-a a-b", "[BACKDROP]\n\"\r"), Settings {}) succeeds
}

const example: [u8] = embed "../examples/village.inp"

test "a damaged model is simplified or refused" (damage: [(u16, u8?); 3]) {
  var input = copy example
  for (position, new_byte) in damage {
    at = Int(position) % input.size
    if new_byte is some(byte) { input[at] = byte } else { _ = input.remove(at) }
  }

  expect_no_failed_read_back(input)
}

// The model is Windows-1252 if its title isn't valid UTF-8.
fn titled(start: Str, title: [u8], ending: Str) -> List<u8> {
  concat([start, "[TITLE]\n", title, "\n", sketch.model_text("R-a a-b", ending)])
}

test "a byte-order mark is refused at the start of any line before [END], but the first" {
  title: List<u8> = each(copy "\u{eb}".bytes, [0xeb])
  mark = "\u{feff}"
  for ending in [mark, "{mark};note", "  {mark}Trials 9", "{mark}[END]"] {
    expect simplify(titled(mark, title, ending), Settings {}) fails inp.Invalid { line: 16, .. }
  }

  for start in [" {mark}", "{mark}{mark}"] {
    expect simplify(titled(start, title, ""), Settings {}) fails inp.Invalid { line: 1, .. }
  }

  for ending in ["[END]\n{mark}[CONTROLS]", ";{mark}", "Map {mark}", "\u{ef}\u{bb}\u{bf}"] {
    expect simplify(titled(mark, title, ending), Settings {}) succeeds
  }
}

test "a quoted name that begins with a byte-order mark is still quoted on a new line" {
  title: List<u8> = each(copy "\u{eb}".bytes, [0xeb])
  name = "\"\u{feff}c\""
  more = "[JUNCTIONS]\n{name}\nd 0 1\n[PIPES]\n1 T {name} 9 50 140\n2 {name} d 9 50 140"
  expect simplify(titled("", title, more), Settings {}).model.contains("[DEMANDS]\n {name} ")
}
