// Each section is brought up to date, and nothing is named before it's defined.
import random
import ../helpers/dam
import ../helpers/listing { Listing, Row, whole }
import ../helpers/outcomes { outcome_for }
import ../helpers/towns { Town }
import ../simplify { Settings }

test "each section loses the lines of what was removed, and no others" (town: Town) {
  outcome = outcome_for(town)
  original = Listing.of(town.text())
  links = outcome.model.under(["PIPES", "PUMPS", "VALVES"]).map(row => row[0])
  for section in ["COORDINATES", "QUALITY", "EMITTERS", "STATUS", "LEAKAGE", "TAGS", "REACTIONS"] {
    expect outcome.model.under([section]) == original.under([section]).filter(row => {
      match (section, row[0][..]) {
        ("COORDINATES" | "QUALITY" | "EMITTERS", id) => outcome.remains[whole(id)]
        ("STATUS" | "LEAKAGE", _) => links.has(row[0])
        (_, "NODE") => outcome.remains[whole(row[1])]
        (_, "LINK" | "Bulk" | "Wall") => links.has(row[1])
        else => true
      }
    })
  }

  expect outcome.model.under(["VERTICES"]).all(row => links.has(row[0]))

  labels = outcome.model.under(["LABELS"]).map(row => row.join(" ").replace("\"", ""))
  for at, home in outcome.home {
    expect labels[2 * at] == "{at} 0 3 {home}" and labels[2 * at + 1] == "{at} 1 4"
  }

  expect labels.size == 24
}

test "each link is drawn through the bends and junctions of those that it replaces" (town: Town) {
  outcome = outcome_for(town)
  links = town.links()
  vertices = outcome.model.under(["VERTICES"])
  for row in outcome.model.under(["PIPES", "PUMPS", "VALVES"]) {
    points = vertices.filter(vertex => vertex[0] == row[0]).map(vertex => vertex[1..].join(" "))
    var node = whole(row[1]), expected = List<Text>(), followed = List<Int>()
    for at in 0..points.size by 3 {
      if at > 0 { expected.push("{node} 0") }
      id = whole(points[at].cut(' ').0)
      is_forward = links[id].from == node
      expect is_forward or links[id].to == node
      expected.append(if is_forward { ["{id} 1", "{id} 2"] } else { ["{id} 2", "{id} 1"] })
      node = if is_forward { links[id].to } else { links[id].from }
      followed.push(id)
    }

    expect points == expected and node == whole(row[2]) and followed.has(whole(row[0]))
  }
}

// This is one of README.md's known limits.
test "a label with a semicolon in its text is copied, though its anchor is removed" {
  label = "[LABELS]\n1 2 \"School; east\" Tip"
  output = simplify.simplify(dam.model("Hub 10\nTip 10", dam.to_tip, label), Settings {})
  expect output.model.utf8_lossy() == dam.model("Hub 10", dam.to_hub, label)
}

type Letters = Int where 4 <= it <= 11

test "shortening every heading changes nothing else" (town: Town, letters: Letters) {
  short = town.text().lines().map(line => {
    if line.starts_with("[") {
      line.trim_suffix("]").first_bytes(1 + letters) + "]"
    } else {
      "{line}"
    }
  })

  (expected, actual) =
    (simplify.simplify(town.text(), Settings {}), simplify.simplify(short.join("\n"), Settings {}))
  expect actual.map == expected.map
  expect Listing.of(actual.model).rows.map(row => row.words)
    == Listing.of(expected.model).rows.map(row => row.words)
}

fn Row.defines(self) -> Text? {
  match @heading[..] {
    "[JUNCTIONS]" | "[TANKS]" | "[RESERVOIRS]" => "node {@words[0]}"
    "[PIPES]" | "[PUMPS]" | "[VALVES]" => "link {@words[0]}"
    else => none
  }
}

fn Row.names(self) -> List<Text> {
  words = @words.map(word => word[..])
  match (@heading[..], words[..]) {
    ("[PIPES]" | "[PUMPS]" | "[VALVES]", [_, from, to, ..]) => ["node {from}", "node {to}"]
    ("[DEMANDS]" | "[COORDINATES]" | "[QUALITY]" | "[EMITTERS]", [id, ..]) => ["node {id}"]
    ("[VERTICES]" | "[STATUS]" | "[LEAKAGE]", [id, ..]) => ["link {id}"]
    ("[LABELS]", [_, _, _, id]) => ["node {id}"]
    (_, ["NODE", id, ..] | [_, "NODE", id, ..]) => ["node {id}"]
    (_, ["LINK" | "Bulk" | "Wall", id, ..] | [_, "PIPE", id, ..]) => ["link {id}"]
    else => []
  }
}

// Sorts a model's rows by their places, but keeps each one below the definitions of what it names.
fn arranged(rows: [Row], places: [Int]) -> Text {
  var defined_at = Map<Text, Int>(), placed = List<(Int, Row)>()
  for at, row in rows {
    var place = places[at]
    for name in row.names() {
      place = max(place, defined_at.get(name) else panic("no {name}"))
    }

    if row.defines() is some(name) { defined_at[name] = place }
    placed.push((place, row))
  }

  placed.sort_by(entry => entry.0)
  placed.map(((_, row)) => "{row.heading}\n{row.words.join(" ")}\n").join("")
}

fn expect_definitions_first(input: Str) {
  var defined = Set<Text>()
  for row in Listing.of(simplify.simplify(input, Settings {}).model).rows {
    for name in row.names() { expect defined.has(name) }
    if row.defines() is some(name) { _ = defined.add(name) }
  }
}

test "in any order that EPANET accepts, nothing is named before it's defined" (
  town: Town,
  seed: u64,
) {
  rows = Listing.of(town.text()).rows
  var rng = random.new(seed), places = List<Int>()
  for _ in rows { places.push(rng.below(100)) }
  expect_definitions_first(arranged(rows, places))
}

// A shuffled model is out of order in many ways, so it doesn't show whether each one is noticed.
test "with just one section out of order, nothing is named before it's defined" (town: Town) {
  rows = Listing.of(town.text()).rows
  for early in Set.of(rows.map(row => row.heading)) {
    places: List<Int> = List.filled_by(rows.size, at => {
      if rows[at].defines() is not none {
        at
      } else if rows[at].heading == early {
        0
      } else {
        rows.size
      }
    })

    expect_definitions_first(arranged(rows, places))
  }
}

test "a label isn't anchored to a junction that's defined below it" {
  hub = "[JUNCTIONS]\nHub 10"
  model = dam.model("Tip 10\n[LABELS]\n5 5 \"Clinic\" Tip\n{hub}", dam.to_tip)
  label = " 5               5               Clinic          Hub"
  expect simplify.simplify(model, Settings {}).model.utf8_lossy()
    == dam.model(hub, dam.to_hub, "[LABELS]\n{label}")
}

// Every link of a town has bends, so there the last [VERTICES] is always below the last link.
test "a joined pipe isn't given a bend before it's defined" {
  first = "[JUNCTIONS]\na\nb\nc\n[PIPES]\n1 a b 5 200 140\n[VERTICES]\n1 3 4\n"
  expect_definitions_first("{first}[PIPES]\n2 b c 50 200 140\n")
}
