// Checks the spec's rules on generated towns. The outputs are read here by splitting at blanks and
// commas, and judged against the town itself, with none of the program's own code.
import csv
import random
import ./helpers/dam
import ./helpers/listing { Listing, Row, real, whole }
import ./helpers/outcomes { moves_in, outcome_for }
import ./helpers/routes { Route, direct_routes, route_of, routes_onward }
import ./helpers/sketch
import ./helpers/towns { Town, is_ordinary }
import ./inp { Section }
import ./limits { Written }

test "tanks, their neighbours, pumps, valves and whatever a control names stay" (town: Town) {
  outcome = outcome_for(town)
  original = Listing.of(town.text())
  for section in [
    "TANKS", "RESERVOIRS", "PUMPS", "VALVES", "CONTROLS", "RULES", "PATTERNS", "OPTIONS",
  ] {
    expect outcome.model.under([section]) == original.under([section])
  }

  if town.watched is some(at) { expect outcome.remains[at] }
  links = town.links()
  for link in links {
    if town.can_take_demand(link.from) and town.can_take_demand(link.to) { continue }
    expect outcome.remains[link.from] and outcome.remains[link.to]
  }

  for row in original.under(["PIPES"]) {
    if not is_ordinary(links[whole(row[0])].kind) { expect outcome.model.under(["PIPES"]).has(row) }
  }
}

test "each section loses the lines of what was removed, and no others" (town: Town) {
  outcome = outcome_for(town)
  original = Listing.of(town.text())
  links = outcome.model.under(["PIPES", "PUMPS", "VALVES"]).map(row => row[0])
  for section in ["COORDINATES", "QUALITY", "EMITTERS", "STATUS", "LEAKAGE", "TAGS", "REACTIONS"] {
    expect outcome.model.under([section]) == original.under([section]).filter(row => {
      match (section, row[0][..]) {
        ("COORDINATES" | "QUALITY" | "EMITTERS", id) => outcome.remains[whole(id)]
        ("STATUS" | "LEAKAGE", _) => links.has(row[0])
        (_, "NODE") => outcome.remains[whole(row[1])]
        (_, "LINK" | "Bulk" | "Wall") => links.has(row[1])
        else => true
      }
    })
  }

  expect outcome.model.under(["VERTICES"]).all(row => links.has(row[0]))

  labels = outcome.model.under(["LABELS"]).map(row => row.join(" ").replace("\"", ""))
  for at, home in outcome.home {
    expect labels[2 * at] == "{at} 0 3 {home}" and labels[2 * at + 1] == "{at} 1 4"
  }

  expect labels.size == 24
}

test "each link is drawn through the bends and junctions of those that it replaces" (town: Town) {
  outcome = outcome_for(town)
  links = town.links()
  vertices = outcome.model.under(["VERTICES"])
  for row in outcome.model.under(["PIPES", "PUMPS", "VALVES"]) {
    points = vertices.filter(vertex => vertex[0] == row[0]).map(vertex => vertex[1..].join(" "))
    var node = whole(row[1]), expected = List<Text>(), followed = List<Int>()
    for at in 0..points.size by 3 {
      if at > 0 { expected.push("{node} 0") }
      id = whole(points[at].cut(' ').0)
      is_forward = links[id].from == node
      expect is_forward or links[id].to == node
      expected.append(if is_forward { ["{id} 1", "{id} 2"] } else { ["{id} 2", "{id} 1"] })
      node = if is_forward { links[id].to } else { links[id].from }
      followed.push(id)
    }

    expect points == expected and node == whole(row[2]) and followed.has(whole(row[0]))
  }
}

test "each flow unit gives a model its unit of diameter, and the default for a small pipe" {
  (unit, is_metric) = each(
    ("LPS", true),
    ("LPM", true),
    ("MLD", true),
    ("CMH", true),
    ("CMD", true),
    ("CMS", true),
    ("SI", true),
    ("CFS", false),
    ("GPM", false),
    ("MGD", false),
    ("IMGD", false),
    ("AFD", false),
  )
  pipes = "{dam.to_hub}\nP2 Hub Tip 30 75 140"
  spelling: Text = each(unit, unit.lower_ascii())
  model = dam.model("Hub 10 0.2\nTip 10 0.01", pipes, options: "Units {spelling}")
  output = simplify(model, Settings {})
  expect output.summary.contains(if is_metric { "up to 100 mm" } else { "up to 4 in" })
  expect output.map.lines()[1..].join("|") == if is_metric { "Tip,Hub,0.01,," } else { "" }
}

test "demand beside a reservoir stays there" {
  pipes = "P1 Dam Works 10 160 140\nP2 Works Farm 1000 160 140\nP3 Farm Town 2000 160 140"
  expect moves_in(dam.model("Works 10 20\nFarm 10 0.5\nTown 10 1", pipes)) == ["Farm,Works,0.5,,"]
}

test "a main from a reservoir to a tank keeps the junction beside each" {
  pipes = """
    P1 Dam A 10 160 140
    P2 A B 100 160 140
    P3 B C 100 160 140
    P4 C D 300 160 140
    P5 D E 100 160 140
    P6 E Tower 10 160 140
    """
  expect moves_in(
    dam.model("A 10 1\nB 10 2\nC 10 3\nD 10 4\nE 10 5", pipes, "[TANKS]\nTower 50 3 0 5 8 0")
  ) == ["B,A,2,,", "C,A,3,,", "D,E,4,,"]
}

test "the junction beside a supply stays, and its dead end is trimmed" {
  junctions = "Hub 10 1\nB 10 2\nC 10 3\nLane 10 0.25\nBore 10 -3"
  pipes = "P1 Hub B 400 160 140\nP2 B C 100 160 140\nP3 C Bore 10 160 140\nP4 C Lane 30 50 140"
  expect moves_in(dam.model(junctions, pipes, "[PUMPS]\nPump Dam Hub POWER 5"))
    == ["B,C,2,,", "Lane,C,0.25,,"]
}

const borehole_pipes = """
  P1 Dam Hub 100 160 140
  P2 Hub A 30 75 140
  P3 A Bore 30 75 140
  P4 A Lane 30 50 140
  P5 Hub Idle 30 50 140
  """

test "a demand whose pattern goes below 0 is a supply, unless it's 0" {
  junctions = "Hub 10 1\nA 10 0.5\nBore 10 2 METER\nLane 10 0.25\nIdle 10 0 METER"
  expect moves_in(dam.model(junctions, borehole_pipes, "[PATTERNS]\nMETER 0.5 0\nMETER -1 -1"))
    == ["Lane,A,0.25,,", "Idle,Hub,0,,"]
}

test "a demand with no pattern is a supply if the default pattern goes below 0" {
  junctions = "Hub 10 1 HOMES\nA 10 0.5 HOMES\nBore 10 2\nLane 10 0.25 HOMES\nIdle 10 0.1 1"
  more = "[PATTERNS]\n1 1\nHOMES 0 2\nMETER -1\n[OPTIONS]\nPattern METER"
  expect moves_in(dam.model(junctions, borehole_pipes, more))
    == ["Lane,A,0.25,HOMES,", "Idle,Hub,0.1,1,"]
}

test "a loop through a reservoir keeps the junctions beside it, and not its middle one" {
  pipes = "P1 Dam A 50 160 140\nP2 A B 300 160 140\nP3 B C 100 160 140\nP4 C Dam 50 160 140"
  expect moves_in(dam.model("A 10 1\nB 10 2\nC 10 3", pipes)) == ["B,C,2,,"]
}

test "with limits, a junction goes to the nearest end, and is within them" (
  town: Town,
  most_demand: u16,
  most_distance: u8,
) {
  given = Limits {
    demand: Written.read("{most_demand}e-3"),
    distance: Written.read("{most_distance}"),
  }

  outcome = outcome_for(town, Settings { limits: given })
  original = Listing.of(town.text())
  for at in 0..12 {
    if outcome.remains[at] { continue }
    routes = direct_routes(town, original, at, outcome.remains)
    route = routes.min_by(route => (route.length, route.to)) else panic("it has a home")
    demand = town.demands().filter(demand => demand.at == at).sum(demand => demand.thousandths)
    expect route.to == outcome.home[at] and demand <= most_demand
    expect demand == 0 or route.length <= 1000 * Int(most_distance)
  }
}

test "only small pipes are trimmed, and nothing is left that should have gone" (town: Town) {
  outcome = outcome_for(town)
  links = town.links()
  remaining = outcome.model.under(["PIPES", "PUMPS", "VALVES"])

  // A removed pipe is a dead end, and not part of a run, unless it leads two ways to what remains.
  pipes = Listing.of(town.text()).under(["PIPES"])
  for row in pipes {
    if real(row[4]) <= town.widest_small_pipe() { continue }
    others = pipes.filter(other => other != row).map(other => route_of(town, other))
    for end in [whole(row[1]), whole(row[2])] {
      start = Route { from: end, to: end }
      expect outcome.remains[end] or not routes_onward(start, others, outcome.remains).is_empty()
    }
  }

  for at in 0..12 {
    if not outcome.remains[at] or not town.can_take_demand(at) or town.watched == at { continue }
    attached = remaining.filter(row => row[1] == "{at}" or row[2] == "{at}")
    expect attached.is_empty() == not links.any(link => link.from == at or link.to == at)
    if not attached.all(row => is_ordinary(links[whole(row[0])].kind)) { continue }

    neighbours = attached.map(row => whole(row[1]) + whole(row[2]) - at)
    if not neighbours.all(neighbour => town.can_take_demand(neighbour)) { continue }
    if neighbours is [one, other] { expect one == other }
    if neighbours is [only] {
      is_island = remaining.count(row => row[1] == "{only}" or row[2] == "{only}") == 1
      is_joined = not pipes.has(attached[0])
      expect is_island or is_joined or real(attached[0][4]) > town.widest_small_pipe()
    }
  }
}

fn Row.defines(self) -> Text? {
  match @heading[..] {
    "[JUNCTIONS]" | "[TANKS]" | "[RESERVOIRS]" => "node {@words[0]}"
    "[PIPES]" | "[PUMPS]" | "[VALVES]" => "link {@words[0]}"
    else => none
  }
}

fn Row.names(self) -> List<Text> {
  words = @words.map(word => word[..])
  match (@heading[..], words[..]) {
    ("[PIPES]" | "[PUMPS]" | "[VALVES]", [_, from, to, ..]) => ["node {from}", "node {to}"]
    ("[DEMANDS]" | "[COORDINATES]" | "[QUALITY]" | "[EMITTERS]", [id, ..]) => ["node {id}"]
    ("[VERTICES]" | "[STATUS]" | "[LEAKAGE]", [id, ..]) => ["link {id}"]
    ("[LABELS]", [_, _, _, id]) => ["node {id}"]
    (_, ["NODE", id, ..] | [_, "NODE", id, ..]) => ["node {id}"]
    (_, ["LINK" | "Bulk" | "Wall", id, ..] | [_, "PIPE", id, ..]) => ["link {id}"]
    else => []
  }
}

// Sorts a model's rows by their places, but keeps each one below the definitions of what it names.
fn arranged(rows: [Row], places: [Int]) -> Text {
  var defined_at = Map<Text, Int>(), placed = List<(Int, Row)>()
  for at, row in rows {
    var place = places[at]
    for name in row.names() {
      place = max(place, defined_at.get(name) else panic("no {name}"))
    }

    if row.defines() is some(name) { defined_at[name] = place }
    placed.push((place, row))
  }

  placed.sort_by(entry => entry.0)
  placed.map(((_, row)) => "{row.heading}\n{row.words.join(" ")}\n").join("")
}

fn expect_definitions_first(input: Str) {
  var defined = Set<Text>()
  for row in Listing.of(simplify(input, Settings {}).model).rows {
    for name in row.names() { expect defined.has(name) }
    if row.defines() is some(name) { _ = defined.add(name) }
  }
}

test "in any order that EPANET accepts, nothing is named before it's defined" (
  town: Town,
  seed: u64,
) {
  rows = Listing.of(town.text()).rows
  var rng = random.new(seed), places = List<Int>()
  for _ in rows { places.push(rng.below(100)) }
  expect_definitions_first(arranged(rows, places))
}

// A shuffled model is out of order in many ways, so it doesn't show whether each one is noticed.
test "with just one section out of order, nothing is named before it's defined" (town: Town) {
  rows = Listing.of(town.text()).rows
  for early in Set.of(rows.map(row => row.heading)) {
    places: List<Int> = List.filled_by(rows.size, at => {
      if rows[at].defines() is not none {
        at
      } else if rows[at].heading == early {
        0
      } else {
        rows.size
      }
    })

    expect_definitions_first(arranged(rows, places))
  }
}

test "a label isn't anchored to a junction that's defined below it" {
  hub = "[JUNCTIONS]\nHub 10"
  model = dam.model("Tip 10\n[LABELS]\n5 5 \"Clinic\" Tip\n{hub}", dam.to_tip)
  label = " 5               5               Clinic          Hub"
  expect simplify(model, Settings {}).model.utf8_lossy()
    == dam.model(hub, dam.to_hub, "[LABELS]\n{label}")
}

// Every link of a town has bends, so there the last [VERTICES] is always below the last link.
test "a joined pipe isn't given a bend before it's defined" {
  first = "[JUNCTIONS]\na\nb\nc\n[PIPES]\n1 a b 5 200 140\n[VERTICES]\n1 3 4\n"
  expect_definitions_first("{first}[PIPES]\n2 b c 50 200 140\n")
}

type Letters = Int where 4 <= it <= 11

test "shortening every heading changes nothing else" (town: Town, letters: Letters) {
  short = town.text().lines().map(line => {
    if line.starts_with("[") {
      line.trim_suffix("]").first_bytes(1 + letters) + "]"
    } else {
      "{line}"
    }
  })

  (expected, actual) = (simplify(town.text(), Settings {}), simplify(short.join("\n"), Settings {}))
  expect actual.map == expected.map
  expect Listing.of(actual.model).rows.map(row => row.words)
    == Listing.of(expected.model).rows.map(row => row.words)
}

// What Windows shows for each byte from 0x80 to 0x9f. It agrees with Unicode's numbers after that.
const shown_by_windows = "€\u{81}‚ƒ„…†‡ˆ‰Š‹Œ\u{8d}Ž\u{8f}\u{90}‘’“”•–—˜™š›œ\u{9d}žŸ"

test "any character is the same in the model, in --keep and in the map" {
  byte = each(0x80..=0xff)
  shown = if byte < 0xa0 { shown_by_windows.char_list()[byte - 0x80] } else { Char(u8(byte)) }
  written: List<u8> = each([u8(byte)], copy "{shown}".bytes)
  pipes = "[TANKS]\nT\n[PIPES]\n1 T a? 9 2 140\n"
  text = "[JUNCTIONS]\na?\nb?\n{pipes}2 a? b? 9 2 140\n[DEMANDS]\nb? 1 day? ;shop?\n"
  input = text.bytes.replace("?", written)

  output = simplify(input, Settings {})
  rows = csv.rows(output.map, ',').map(row => row.join("|"))
  expect rows[1..] == ["b{shown}|a{shown}|1|day{shown}|shop{shown}"]
  demand = inp.format_line(["a?", "1", "day?"], "shop?")
  expect output.model == "[JUNCTIONS]\na?\n{pipes}[DEMANDS]\n{demand}\n".bytes.replace("?", written)
  expect simplify(input, Settings { keep: ["b{shown}"] }).model == input
}

// EPANET compares bytes. As characters, Windows' dash and S-caron are both above its e-acute.
test "a range in [STATUS] goes by the file's own bytes" {
  (first, id, last, is_inside): (List<u8>, List<u8>, List<u8>, Bool) = each(
    (['a'], [0x96], [0xe9], true),
    ([0x8a], [0xe9], [0xff], true),
    (['a'], [0xe9], [0x8a], false),
    (['a'], copy "\u{2013}".bytes, copy "\u{e9}".bytes, false),
    (['a'], copy "\u{e9}".bytes, copy "\u{160}".bytes, true),
  )
  nodes = "[JUNCTIONS]\na\nb\n[TANKS]\nT\n[PIPES]\n1 T a 9 2 140\n"
  input = concat([nodes, id, " a b 9 2 140\n[STATUS]\n", first, " ", last, " Closed\n"])
  expect (simplify(input, Settings {}).model == input) == is_inside
}

test "a Windows model that becomes valid UTF-8 is read back as Windows-1252" {
  nodes = "[JUNCTIONS]\nVo\u{eb}l\n[TANKS]\nT\n"
  pipes = "[PIPES]\n1 T Vo\u{eb}l 9 2 140\n"
  input = concat([nodes, pipes, "2 Vo\u{eb}l tip 9 2 140\n[JUNCTIONS]\ntip ;", [u8(0xeb)]])
  expect simplify(input, Settings {}).model == concat([nodes, "[JUNCTIONS]\n", pipes])
}

// Each of these means something to a model, to CSV or to a spreadsheet.
const signs: List<Text> = [
  "'",
  "=",
  "+",
  "-",
  "@",
  ",",
  "\t",
  "\r",
  " ",
  "[",
  "1",
  "\u{eb}",
  "\u{feff}",
]

fn odd_name(picks: [u8]) -> Text { picks.map(pick => signs[pick % signs.size]).join("") }

test "any name, pattern or category survives both read-backs" (picks: [List<u8>; 4]) {
  (tip, home) = (odd_name(picks[0]), odd_name(picks[1]) + "x")
  text = """
    [JUNCTIONS]
    "{tip}"
    "{home}"
    [TANKS]
    T
    [PIPES]
    1 T "{home}" 9 2 140
    2 "{home}" "{tip}" 9 2 140
    [DEMANDS]
    "{tip}" 1.5 "{odd_name(picks[2])}" ;{odd_name(picks[3])}
    "{tip}" 0 "{odd_name(picks[3])}" ;{odd_name(picks[2])}
    """
  for inline_demands in [false, true] {
    expect simplify(text, Settings { inline_demands }).summary.starts_with("junctions: 2 -> 1")
  }
}

fn expect_no_failed_read_back(input: [u8]) {
  for inline_demands in [false, true] {
    _ = simplify(input, Settings { inline_demands }) catch e {
      expect e is not Refusal(:invalid_output(_))
      continue
    }
  }
}

const scraps: List<Text> = [
  "a ", "b ", "x ", "ab ", "bc ", "bx ", "1 ", "0 ", "NODE ", "LINK ", "Bulk ", "Open ",
  "MULTIPLY ", "\"", "\r", "\n", ";", "[", "b",
]

// The run a-b-c is joined, and x is trimmed.
test "no line in any section makes a read-back fail" (more: [(Section, List<u8>); 2]) {
  var text = sketch.model_text("a-b/200 b-c/200 b-x")
  for (section, picks) in more {
    text.add("\n[{section.name}]\n{picks.map(pick => scraps[pick % scraps.size]).join("")}")
  }

  expect_no_failed_read_back(text)
}

test "an unclosed quote before a last CR doesn't stop the run" {
  expect simplify(sketch.model_text("R-a a-b", "[BACKDROP]\n\"\r"), Settings {}) succeeds
}

const example: [u8] = embed "../examples/village.inp"

test "a damaged model is simplified or refused" (damage: [(u16, u8?); 3]) {
  var input = copy example
  for (position, new_byte) in damage {
    at = Int(position) % input.size
    if new_byte is some(byte) { input[at] = byte } else { _ = input.remove(at) }
  }

  expect_no_failed_read_back(input)
}

// Each of these keeps the dead end from a to b.
const protections: List<Text> = [
  "[CONTROLS]\nLINK ab CLOSED IF NODE b BELOW 3",
  "[RULES]\nRULE 1\nIF SYSTEM TIME > 3\nTHEN PIPE ab STATUS IS CLOSED",
  "[STATUS]\nab Closed",
  "[STATUS]\nab active",
  "[STATUS]\naa az Closed",
  "[EMITTERS]\nb 1",
  "[LEAKAGE]\nab 1 1",
  "[SOURCES]\nb MASS 2",
  "[REPORT]\nLinks ab",
]

// What may stray in front of a line, and after it.
const slips: List<(Text, Text)> = [
  ("", ""),
  ("\u{feff}", ""),
  (" \t\u{feff}", ""),
  ("\u{feff} ", ""),
  ("", " 2024"),
  ("", " for repair"),
]

// A heading that isn't seen leaves its lines in the section above, so every section has a turn.
test "a slip in a line that protects a pipe is refused at that line, or the pipe still stays" {
  lines = protections[each(0..protections.size)].lines()
  (front, back) = slips[each(0..slips.size)]
  last_letter: List<u8> = each(copy "\u{eb}".bytes, [0xeb])
  for above in Section.all.filter(section => section != :end) {
    for at, line in lines {
      start = sketch.model_text("R-a a-b", "[{above.name}]\n{lines[..at].join("\n")}\n")
      rest = "{front}{line}{back}\n{lines[at + 1..].join("\n")}"
      output = simplify(concat([start, rest, "\n;", last_letter]), Settings {}) catch e {
        expect e is inp.Invalid(problem) and problem.line == start.count("\n") + 1
        continue
      }

      expect output.summary.contains("pipes: 2 -> 2")
    }
  }
}

test "a link that's named like a status stays, even if the range that it ends is empty" {
  text = sketch.model_text("R-a a-b", "[STATUS]\nab Closed Open\n").replace("ab a b", "Closed a b")
  expect simplify(text, Settings {}).model.utf8_lossy() == text
}

// The model is Windows-1252 if its title isn't valid UTF-8.
fn titled(start: Str, title: [u8], ending: Str) -> List<u8> {
  concat([start, "[TITLE]\n", title, "\n", sketch.model_text("R-a a-b", ending)])
}

test "a byte-order mark is refused at the start of any line before [END], but the first" {
  title: List<u8> = each(copy "\u{eb}".bytes, [0xeb])
  mark = "\u{feff}"
  for ending in [mark, "{mark};note", "  {mark}Trials 9", "{mark}[END]"] {
    expect simplify(titled(mark, title, ending), Settings {}) fails inp.Invalid { line: 16, .. }
  }

  for start in [" {mark}", "{mark}{mark}"] {
    expect simplify(titled(start, title, ""), Settings {}) fails inp.Invalid { line: 1, .. }
  }

  for ending in ["[END]\n{mark}[CONTROLS]", ";{mark}", "Map {mark}", "\u{ef}\u{bb}\u{bf}"] {
    expect simplify(titled(mark, title, ending), Settings {}) succeeds
  }
}

test "a quoted name that begins with a byte-order mark is still quoted on a new line" {
  title: List<u8> = each(copy "\u{eb}".bytes, [0xeb])
  name = "\"\u{feff}c\""
  more = "[JUNCTIONS]\n{name}\nd 0 1\n[PIPES]\n1 T {name} 9 50 140\n2 {name} d 9 50 140"
  expect simplify(titled("", title, more), Settings {}).model.contains("[DEMANDS]\n {name} ")
}
