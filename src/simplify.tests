// Checks the spec's rules on generated towns. The outputs are read here by splitting at blanks and
// commas, and judged against the town itself, with none of the program's own code.

type Position = Int where 0 <= it <= 11
type Kind = thin | small | wide | main | pump | valve | check_valve | controlled

data Connection { from: Position, to: Position, kind: Kind, metres: u8 }
data Use { at: Position, pattern: Bool?, thousandths: u16 }

// Each place hangs from one of the three before it, which makes long branches and runs. `loops`
// adds more links, and a place with no link back starts an island.
data Place { back: u8, kind: Kind, is_plain: Bool, metres: u8, is_reversed: Bool }

data Town {
  places: [Place; 12],
  loops: [Connection?; 3],
  tanks: [Position?; 2],
  watched: Position?,
  uses: List<Use>,
}

table diameter_of(kind: Kind) -> Int {
  :thin => 50
  :wide => 160
  :main => 400
  else  => 100
}

fn is_ordinary(kind: Kind) -> Bool { kind is :thin | :small | :wide | :main }

fn Town.links(self) -> List<Connection> {
  var links = List<Connection>()
  for at, place in @places {
    if at == 0 or place.back % 16 == 15 { continue }
    parent = max(at - 1 - place.back % 3, 0)
    (from, to) = if place.is_reversed { (at, parent) } else { (parent, at) }
    kind: Kind = if place.is_plain { :thin } else { place.kind }
    links.push(Connection { from, to, kind, metres: place.metres })
  }

  links + @loops.filter_map(link => link).filter(link => link.from != link.to)
}

fn Town.is_tank(self, at: Int) -> Bool { @tanks.any(tank => tank is some(place) and place == at) }

fn pattern_name(pattern: Bool?) -> Str {
  match pattern {
    none => ""
    some(is_day) => if is_day { "day" } else { "night" }
  }
}

// A node's name is its position, and so is a link's.
fn Town.text(self) -> Text {
  var text = "[OPTIONS]\nUnits LPS\n"
  for at in 0..12 {
    text.add(if @is_tank(at) { "[TANKS]\n{at}\n" } else { "[JUNCTIONS]\n{at} 5\n" })
  }

  for id, link in @links() {
    pipe = "[PIPES]\n{id} {link.from} {link.to} {Int(link.metres) + 1} {diameter_of(link.kind)} {100 + id}"
    text.add(match link.kind {
      :pump => "[PUMPS]\n{id} {link.from} {link.to} POWER 1\n"
      :valve => "[VALVES]\n{id} {link.from} {link.to} 100 PRV 30\n"
      :check_valve => "{pipe} 0 CV\n"
      :controlled => "{pipe}\n[CONTROLS]\nLINK {id} CLOSED AT TIME 3\n"
      else => "{pipe}\n"
    })
  }

  if @watched is some(at) { text.add("[RULES]\nRULE 1\nIF NODE {at} HEAD > 2\n") }
  text.add("[DEMANDS]\n")
  for use in @uses {
    if not @is_tank(use.at) {
      text.add("{use.at} {use.thousandths}e-3 {pattern_name(use.pattern)}\n")
    }
  }

  text
}

fn rows_in(model: Str, sections: [Str]) -> List<List<Text>> {
  var rows = List<List<Text>>(), is_inside = false
  for line in model.lines() {
    if line.starts_with("[") {
      is_inside = sections.any(section => line == "[{section}]")
    } else if is_inside and not line.is_blank() {
      rows.push(line.words().map(word => "{word}"))
    }
  }

  rows
}

fn whole(text: Str) -> Int { text.to_int() else panic("{text} isn't a whole number") }
fn real(text: Str) -> F64 { text.to_float() else panic("{text} isn't a number") }

fn thousandths(text: Str) -> Int {
  (units, fraction) = text.trim_suffix("e-3").cut('.')
  if text.ends_with("e-3") {
    whole(units)
  } else {
    whole("{units}{(fraction else "").pad_end(3, '0')}")
  }
}

data Outcome { model: Text, map: List<List<Text>>, remains: List<Bool>, home: List<Int> }

fn Town.simplified(self) -> Outcome {
  output = simplify(@text(), Settings {})
  model = output.model.utf8_lossy()
  var remains = List.filled(12, false), home: List<Int> = List.filled_by(12, at => at)
  for row in rows_in(model, ["JUNCTIONS", "TANKS"]) { remains[whole(row[0])] = true }
  map = output.map.lines()[1..].map(line => line.split(',').map(cell => "{cell}"))
  for row in map { home[whole(row[0])] = whole(row[1]) }
  Outcome { model, map, remains, home }
}

test "each demand goes whole to where the map says, by ordinary pipes alone" (town: Town) {
  outcome = town.simplified()
  var zone: List<Int> = List.filled_by(12, at => at)
  for link in town.links() {
    (old_zone, new_zone) = (zone[link.from], zone[link.to])
    if is_ordinary(link.kind) {
      zone = zone.map(each => if each == old_zone { new_zone } else { each })
    }
  }

  for at, home in outcome.home {
    expect outcome.remains[at] == (home == at) and outcome.remains[home]
    expect zone[home] == zone[at] and (home == at or not town.is_tank(home))
  }

  written = rows_in(outcome.model, ["DEMANDS"])
  uses = town.uses.filter(use => not town.is_tank(use.at))
  for at in 0..12 {
    for pattern in ["", "day", "night"] {
      matching = uses.filter(use => pattern_name(use.pattern) == pattern)
      here = written.filter(row => whole(row[0]) == at and (row.get(2) else "") == pattern)
      expect here.sum(row => thousandths(row[1]))
        == matching.filter(use => outcome.home[use.at] == at).sum(use => Int(use.thousandths))

      if outcome.remains[at] { continue }
      mapped = outcome.map.filter(row => whole(row[0]) == at and row[3] == pattern)
      expect mapped.sum(row => thousandths(row[2]))
        == matching.filter(use => use.at == at).sum(use => Int(use.thousandths))
    }
  }
}

test "tanks, pumps, valves and whatever a control names are untouched" (town: Town) {
  outcome = town.simplified()
  text = town.text()
  for section in ["TANKS", "PUMPS", "VALVES", "CONTROLS", "RULES"] {
    expect rows_in(outcome.model, [section]) == rows_in(text, [section])
  }

  if town.watched is some(at) { expect outcome.remains[at] }
  links = town.links()
  for row in rows_in(text, ["PIPES"]) {
    if not is_ordinary(links[whole(row[0])].kind) {
      expect rows_in(outcome.model, ["PIPES"]).has(row)
    }
  }
}

data Route { from: Int, to: Int, length: F64, resistance: F64 }

fn route_of(row: [Text]) -> Route {
  resistance = real(row[3]) / real(row[5]).pow(1.852) / real(row[4]).pow(4.871)
  Route { from: whole(row[1]), to: whole(row[2]), length: real(row[3]), resistance }
}

// Extends a route through removed junctions in every way, up to the nodes that remain.
fn routes_onward(route: Route, unused: [Route], remains: [Bool]) -> List<Route> {
  var routes = List<Route>()
  for at, pipe in unused {
    if pipe.from != route.to and pipe.to != route.to { continue }
    longer = Route {
      from: route.from,
      to: if pipe.from == route.to { pipe.to } else { pipe.from },
      length: route.length + pipe.length,
      resistance: route.resistance + pipe.resistance,
    }

    if remains[longer.to] {
      routes.push(longer)
    } else {
      routes.append(routes_onward(longer, unused[..at] + unused[at + 1..], remains))
    }
  }

  routes
}

fn direct_routes(model: Str, from: Int, remains: [Bool]) -> List<Route> {
  pipes = rows_in(model, ["PIPES"]).map(row => route_of(row))
  start = Route { from, to: from, length: 0.0, resistance: 0.0 }
  routes_onward(start, pipes, remains)
    .sorted_by(route => (route.to, route.length, route.resistance))
}

test "the remaining nodes have the same routes between them, with the same resistance" (
  town: Town,
) {
  outcome = town.simplified()
  for at in 0..12 {
    if not outcome.remains[at] { continue }
    before = direct_routes(town.text(), at, outcome.remains)
    after = direct_routes(outcome.model, at, outcome.remains)
    expect after.map(route => (route.to, route.length))
      == before.map(route => (route.to, route.length))
    for index, route in after {
      expect (route.resistance / before[index].resistance - 1.0).abs() <= 1.001e-5
    }
  }
}

test "only small pipes are trimmed, and nothing is left that should have gone" (town: Town) {
  outcome = town.simplified()
  links = town.links()
  remaining = rows_in(outcome.model, ["PIPES", "PUMPS", "VALVES"])

  // A removed pipe is a dead end, and not part of a run, unless it leads two ways to what remains.
  pipes = rows_in(town.text(), ["PIPES"])
  for row in pipes {
    if real(row[4]) <= 100.0 { continue }
    others = pipes.filter(other => other != row).map(other => route_of(other))
    for end in [whole(row[1]), whole(row[2])] {
      start = Route { from: end, to: end, length: 0.0, resistance: 0.0 }
      expect outcome.remains[end] or not routes_onward(start, others, outcome.remains).is_empty()
    }
  }

  for at in 0..12 {
    if not outcome.remains[at] or town.is_tank(at) or town.watched == at { continue }
    attached = remaining.filter(row => row[1] == "{at}" or row[2] == "{at}")
    expect attached.is_empty() == not links.any(link => link.from == at or link.to == at)
    if not attached.all(row => is_ordinary(links[whole(row[0])].kind)) { continue }

    neighbours = attached.map(row => whole(row[1]) + whole(row[2]) - at)
    if neighbours is [one, other] {
      expect one == other or (town.is_tank(one) and town.is_tank(other))
    }

    if neighbours is [only] and not town.is_tank(only) {
      is_island = remaining.count(row => row[1] == "{only}" or row[2] == "{only}") == 1
      is_joined = not pipes.has(attached[0])
      expect is_island or is_joined or real(attached[0][4]) > 100.0
    }
  }
}

const example: [u8] = embed "../examples/village.inp"

test "a damaged model is simplified or refused" (damage: [(u16, u8?); 3]) {
  var input = copy example
  for (position, new_byte) in damage {
    at = Int(position) % input.size
    if new_byte is some(byte) { input[at] = byte } else { _ = input.remove(at) }
  }

  _ = simplify(input, Settings {}) catch e {
    expect e is not Refusal(:invalid_output(_))
    return
  }
}
