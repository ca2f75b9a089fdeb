// The user's limits on what may be removed, and the numbers in the model that they're about.
import big
import decimal
import ./demands { Demand }
import ./exact
import ./inp { Line }
import ./model { Model }

// An option's number, exactly as it's written.
pub data ExactNumber { number: decimal.Unbounded }

pub ExactNumber is Shown {
  fn text(self) -> Text { @number.text() }
}

pub ExactNumber is FromText {
  misfit = "has to be a number, such as 0.5 or 1e-8"

  fn read(text: Str) -> ExactNumber? {
    _ = try text.to_float()
    ExactNumber { number: try decimal.Unbounded.read(text) }
  }
}

pub type Limit = ExactNumber where not it.number.is_negative, "can't be negative"

pub data Limits { demand: Limit? = none, height: Limit? = none, distance: Limit? = none }

pub fn Limits.are_given(self) -> Bool { self != Limits {} }

pub type Reason = demand | height | distance

// A junction that stays because it broke a limit.
pub data Kept { junction: Size, reason: Reason }

// One kind of number in the model, and the limit on it, in the same units.
pub data Measure { amounts: List<big.Integer>, limit: big.Integer? }

pub fn Measure.allows(self, amount: big.Integer) -> Bool {
  not (@limit is some(most) and amount.compare(most) > 0)
}

// Elevations and lengths are only read if a limit needs them, and are otherwise 0.
pub data Survey {
  demands: Measure,     // by node
  elevations: Measure,  // by node
  lengths: Measure,     // by link
}

pub fn Survey.of(model: Model, limits: Limits) -> Survey {
  network = model.network
  zero = decimal.Unbounded.of_int(0)
  var elevations = List.filled(network.nodes.size, zero)
  var lengths = List.filled(network.links.size, zero)
  for line in model.lines {
    if line.section == :junctions and line.fields.size > 1 and limits.height is not none {
      elevations[network.node_in(line, 0)] = finite_number_in(line, 1, "elevation")
    }

    // Distance also breaks a tie in height.
    if line.section == :pipes
        and not line.fields.is_empty()
        and (limits.distance is not none or limits.height is not none) {
      lengths[network.link_in(line, 0)] = finite_number_in(line, 3, "length")
    }
  }

  Survey {
    demands: Measure {
      amounts: total_demands(model.demands.entries, network.nodes.size),
      limit: in_units(limits.demand, model.demands.places),
    },
    elevations: measure(elevations, limits.height),
    lengths: measure(lengths, limits.distance),
  }
}

pub fn Survey.is_big_consumer(self, junction: Size) -> Bool {
  not @demands.allows(@demands.amounts[junction])
}

// No junction that may be removed has a negative demand, so its demands can't cancel out.
pub fn Survey.has_demand(self, junction: Size) -> Bool { not @demands.amounts[junction].is_zero() }

fn finite_number_in(line: Line, at: Int, what: Str) -> decimal.Unbounded {
  _ = line.float(at, what)
  exact.number_in(line, at, what)
}

fn measure(numbers: [decimal.Unbounded], limit: Limit?) -> Measure {
  places = numbers.map(number => number.size().1).max() else 0
  Measure {
    amounts: numbers.map(number => exact.in_units(number, places)),
    limit: in_units(limit, places),
  }
}

// A whole number of units is over a limit exactly when it's over the limit's whole units.
fn in_units(limit: Limit?, places: Int) -> big.Integer? {
  limit.map(given => exact.in_units(given.number, places))
}

// Adds up each node's demands, over all patterns and categories.
fn total_demands(entries: [Demand], node_count: Size) -> List<big.Integer> {
  claim result.size == node_count
  claim every node, total in result {
    total.value()
      == entries.sum(demand => if demand.junction == node { demand.amount.value() } else { 0 })
  }

  var totals = List.filled(node_count, big.Integer.from_int(0))
  for demand in entries {
    totals[demand.junction] = totals[demand.junction].add(demand.amount)
  }

  totals
}
