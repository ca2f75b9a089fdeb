// Compares the program with a slow model of the rounds, which reduces the original afresh each time
// by way of --keep, and reads the homes from the map.
import random
import ./limits { Limit, Limits, ExactNumber }
import ./simplify { Settings, Simplified }

// Every number is in tenths, so that many tie, and few are exact as floats.
data Place { elevation: Int, demands: List<Int> }
data Street { from: Int, to: Int, length: Int, is_wide: Bool, is_pump: Bool }
data Suburb { places: List<Place>, streets: List<Street> }
data Bounds { demand: Int? = none, height: Int? = none, distance: Int? = none }

// Each place hangs from one shortly before it, or else starts an island. A few more streets make
// loops. The places are then listed in any order.
fn Suburb.draw(edit rng: random.Rng, size: Int) -> Suburb {
  (relief, reach, wide_share) = (1 + rng.below(40), 1 + rng.below(3), rng.below(5))
  longest = if rng.below(2) == 0 { 2 } else { 30 }
  var places = List<Place>(), pairs = List<(Int, Int)>()
  for at in 0..size {
    var demands = List<Int>()
    for _ in 0..rng.below(3) { demands.push(rng.below(8)) }
    places.push(Place { elevation: rng.below(relief) - 5, demands })
    if at > 0 and rng.below(20) > 0 { pairs.push((max(at - 1 - rng.below(reach), 0), at)) }
  }

  for _ in 0..rng.below(3) { pairs.push((rng.below(size), rng.below(size))) }

  var order: List<Int> = List.filled_by(size, at => at), streets = List<Street>()
  rng.shuffle(edit order)
  for (one, other) in pairs {
    if one == other { continue }
    streets.push(Street {
      from: order[one],
      to: order[other],
      length: 1 + rng.below(longest),
      is_wide: rng.below(4) < wide_share,
      is_pump: rng.below(40) == 0,
    })
  }

  Suburb { places, streets }
}

fn Bounds.draw(edit rng: random.Rng) -> Bounds {
  Bounds {
    demand: if rng.below(2) == 0 { rng.below(15) } else { none },
    height: if rng.below(3) > 0 { rng.below(1 + rng.below(30)) } else { none },
    distance: if rng.below(2) == 0 { rng.below(1 + rng.below(100)) } else { none },
  }
}

fn Suburb.text(self) -> Text {
  var text = "[OPTIONS]\nUnits LPS\n[JUNCTIONS]\n"
  for at, place in @places { text.add("{at} {place.elevation}e-1\n") }
  for at, street in @streets {
    start = "S{at} {street.from} {street.to}"
    sizes = "{street.length}e-1 {if street.is_wide { 160 } else { 50 }} 140"
    text.add(
      if street.is_pump { "[PUMPS]\n{start} POWER 1\n" } else { "[PIPES]\n{start} {sizes}\n" }
    )
  }

  text.add("[DEMANDS]\n")
  for at, place in @places {
    for pattern, demand in place.demands { text.add("{at} {demand}e-1 P{pattern}\n") }
  }

  text
}

fn limit_of(tenths: Int?) -> Limit? { try ExactNumber.read("{try tenths}e-1") }

fn Suburb.reduced(self, bounds: Bounds) -> Simplified {
  limits = Limits {
    demand: limit_of(bounds.demand),
    height: limit_of(bounds.height),
    distance: limit_of(bounds.distance),
  }

  simplify.simplify(@text(), Settings { limits })
}

// A removed junction, and how far it is from its home.
data Removed { at: Int, demand: Int, height: Int, distance: Int }

fn Suburb.removed(self, map: Str) -> List<Removed> {
  var home = Map<Int, Int>()
  for row in map.lines()[1..] {
    cells = row.split(',').list()[..2].map(cell => cell.to_int() else panic("it's a place"))
    home[cells[0]] = cells[1]
  }

  home.map((at, to) => Removed {
    at,
    demand: @places[at].demands.sum(),
    height: (@places[at].elevation - @places[to].elevation).abs(),
    distance: @distances_from(at, _ => true).get(to) else panic("pipes lead to its home"),
  })
}

// The shortest way to each place that pipes lead to, by way of places that may be entered.
fn Suburb.distances_from(self, start: Int, may_enter: fn(Int) -> Bool) -> Map<Int, Int> {
  var distances = Map.of_pairs([(start, 0)]), waiting: List<(Int, Int)> = [(start, 0)]
  while waiting.pop() is some((at, distance)) {
    for street in @streets {
      if street.is_pump or (street.from != at and street.to != at) { continue }
      (next, longer) = (street.from + street.to - at, distance + street.length)
      if not may_enter(next) or (distances.get(next) is some(known) and known <= longer) {
        continue
      }

      distances[next] = longer
      waiting.push((next, longer))
    }
  }

  distances
}

fn Suburb.groups(self, removed: [Removed]) -> List<List<Removed>> {
  is_removed = Set.of(removed.map(each => each.at))
  var groups = List<List<Removed>>()
  for first in removed {
    if groups.any(group => group.has(first)) { continue }
    linked = @distances_from(first.at, at => is_removed.has(at))
    groups.push(removed.filter(each => linked.has(each.at)))
  }

  groups
}

fn is_over(amount: Int, bound: Int?) -> Bool { bound is some(most) and amount > most }

// Returns the first of the three steps that applies, and what it keeps.
fn step_in(group: [Removed], bounds: Bounds) -> (Int, List<Removed>) {
  big = group.filter(each => is_over(each.demand, bounds.demand))
  if not big.is_empty() { return (0, big) }

  steep = group.filter(each => is_over(each.height, bounds.height))
  if steep.max_by(each => (each.height, each.distance, -each.at)) is some(worst) {
    return (1, [worst])
  }

  far = group.filter(each => each.demand > 0 and is_over(each.distance, bounds.distance))
  if far.max_by(each => (each.distance, -each.at)) is some(worst) { (2, [worst]) } else { (2, []) }
}

fn Suburb.reduced_slowly(self, bounds: Bounds) -> Simplified {
  var keep = List<Text>(), counts = [0, 0, 0]
  loop {
    var output = simplify.simplify(@text(), Settings { keep })
    steps = @groups(@removed(output.map)).map(group => step_in(group, bounds))
    for (step, kept) in steps {
      counts[step] += kept.size
      for each in kept { keep.push("{each.at}") }
    }

    if steps.any(((_, kept)) => not kept.is_empty()) { continue }

    tally = "{counts[0]} for demand, {counts[1]} for height, {counts[2]} for distance"
    if bounds != Bounds {} { output.summary.add("\nkept by limits: {tally}") }
    return output
  }
}

fn expect_as_in_rounds(seed: u64, size: Int) {
  var rng = random.new(seed)
  suburb = Suburb.draw(edit rng, size)
  bounds = Bounds.draw(edit rng)
  expect suburb.reduced(bounds) == suburb.reduced_slowly(bounds)
}

type SuburbSize = Int where 2 <= it <= 40

test "the outputs are those that the rounds give" (seed: u64, size: SuburbSize) {
  expect_as_in_rounds(seed, size)
}

test "limits that the reduction only just meets change nothing" (seed: u64, size: SuburbSize) {
  var rng = random.new(seed)
  suburb = Suburb.draw(edit rng, size)
  plain = suburb.reduced(Bounds {})
  removed = suburb.removed(plain.map)
  limited = suburb.reduced(Bounds {
    demand: removed.map(each => each.demand).max() else 0,
    height: removed.map(each => each.height).max() else 0,
    distance: removed.filter(each => each.demand > 0).map(each => each.distance).max() else 0,
  })

  expect limited.model == plain.model and limited.map == plain.map
}

// Small suburbs are often a ring or an island, whose groups merge in the first rounds.
test "so are those of many small suburbs" {
  set_time_limit(120s)
  for seed in 0..2000 { expect_as_in_rounds(u64(seed), 5 + seed % 8) }
}

test "so are those of large ones, whose groups are split many times" {
  set_time_limit(120s)
  for seed in 0..40 { expect_as_in_rounds(u64(seed), 150) }
}
