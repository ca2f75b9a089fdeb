// Compares the program with a slow model of the rounds, which reduces the original afresh each time
// by way of --keep, and reads the homes from the map.
import random
import ./limits { Limit, Limits, Written }
import ./simplify { Settings, Simplified }

// Every number is in tenths, so that many tie, and few are exact as floats.
data Place { elevation: Int, demands: List<Int> }
data Street { from: Int, to: Int, length: Int, is_wide: Bool, is_pump: Bool }
data Suburb { places: List<Place>, streets: List<Street> }
data Bounds { demand: Int? = none }

// Each place hangs from one shortly before it, or else starts an island. A few more streets make
// loops. The places are then listed in any order.
fn Suburb.draw(edit rng: random.Rng, size: Int) -> Suburb {
  (relief, reach, wide_share) = (1 + rng.below(40), 1 + rng.below(3), rng.below(5))
  longest = if rng.below(2) == 0 { 2 } else { 30 }
  var places = List<Place>(), pairs = List<(Int, Int)>()
  for at in 0..size {
    var demands = List<Int>()
    for _ in 0..rng.below(3) { demands.push(rng.below(8)) }
    places.push(Place { elevation: rng.below(relief) - 5, demands })
    if at > 0 and rng.below(20) > 0 { pairs.push((max(at - 1 - rng.below(reach), 0), at)) }
  }

  for _ in 0..rng.below(3) { pairs.push((rng.below(size), rng.below(size))) }

  var order: List<Int> = List.filled_by(size, at => at), streets = List<Street>()
  rng.shuffle(edit order)
  for (one, other) in pairs {
    if one == other { continue }
    streets.push(Street {
      from: order[one],
      to: order[other],
      length: 1 + rng.below(longest),
      is_wide: rng.below(4) < wide_share,
      is_pump: rng.below(40) == 0,
    })
  }

  Suburb { places, streets }
}

fn Bounds.draw(edit rng: random.Rng) -> Bounds {
  Bounds { demand: if rng.below(2) == 0 { rng.below(15) } else { none } }
}

fn Suburb.text(self) -> Text {
  var text = "[OPTIONS]\nUnits LPS\n[JUNCTIONS]\n"
  for at, place in @places { text.add("{at} {place.elevation}e-1\n") }
  for at, street in @streets {
    start = "S{at} {street.from} {street.to}"
    sizes = "{street.length}e-1 {if street.is_wide { 160 } else { 50 }} 140"
    text.add(
      if street.is_pump { "[PUMPS]\n{start} POWER 1\n" } else { "[PIPES]\n{start} {sizes}\n" }
    )
  }

  text.add("[DEMANDS]\n")
  for at, place in @places {
    for pattern, demand in place.demands { text.add("{at} {demand}e-1 P{pattern}\n") }
  }

  text
}

fn limit_of(tenths: Int?) -> Limit? { try Written.read("{try tenths}e-1") }

fn Suburb.reduced(self, bounds: Bounds) -> Simplified {
  simplify.simplify(@text(), Settings { limits: Limits { demand: limit_of(bounds.demand) } })
}

// A removed junction, and how far it is from its home.
data Removed { at: Int, demand: Int }

fn Suburb.removed(self, map: Str) -> List<Removed> {
  var home = Map<Int, Int>()
  for row in map.lines()[1..] {
    cells = row.split(',').list()[..2].map(cell => cell.to_int() else panic("it's a place"))
    home[cells[0]] = cells[1]
  }

  home.map((at, _) => Removed { at, demand: @places[at].demands.sum() })
}

fn is_over(amount: Int, bound: Int?) -> Bool { bound is some(most) and amount > most }

fn Suburb.reduced_slowly(self, bounds: Bounds) -> Simplified {
  var keep = List<Text>(), for_demand = 0
  loop {
    var output = simplify.simplify(@text(), Settings { keep })
    big = @removed(output.map).filter(each => is_over(each.demand, bounds.demand))
    for each in big { keep.push("{each.at}") }
    for_demand += big.size
    if not big.is_empty() { continue }

    if bounds != Bounds {} {
      output.summary.add("\nkept by limits: {for_demand} for demand, 0 for height, 0 for distance")
    }

    return output
  }
}

type SuburbSize = Int where 2 <= it <= 40

test "the outputs are those that the rounds give" (seed: u64, size: SuburbSize) {
  var rng = random.new(seed)
  suburb = Suburb.draw(edit rng, size)
  bounds = Bounds.draw(edit rng)
  expect suburb.reduced(bounds) == suburb.reduced_slowly(bounds)
}
