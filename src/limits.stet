// The user's limits on what may be removed, and the numbers in the model that they're about.
import big
import decimal
import ./demands { Demand }
import ./exact
import ./model { Model }

// An option's number, exactly as it's written.
pub data Written { number: decimal.Unbounded }

pub Written is Shown {
  fn text(self) -> Text { @number.text() }
}

pub Written is FromText {
  misfit = "has to be a number, such as 0.5 or 1e-8"

  fn read(text: Str) -> Written? {
    _ = try text.to_float()
    Written { number: try decimal.Unbounded.read(text) }
  }
}

pub type Limit = Written where not it.number.is_negative, "can't be negative"

pub data Limits { demand: Limit? = none }

pub fn Limits.are_given(self) -> Bool { @demand is not none }

// One kind of number in the model, and the limit on it, in the same units.
pub data Measure { amounts: List<big.Integer>, limit: big.Integer? }

pub fn Measure.allows(self, amount: big.Integer) -> Bool {
  not (@limit is some(most) and amount.compare(most) > 0)
}

pub data Survey {
  demands: Measure,  // by node
}

pub fn Survey.of(model: Model, limits: Limits) -> Survey {
  Survey {
    demands: Measure {
      amounts: own_demands(model.demands.entries, model.network.nodes.size),
      limit: in_units(limits.demand, model.demands.places),
    },
  }
}

pub fn Survey.is_big_consumer(self, junction: Size) -> Bool {
  not @demands.allows(@demands.amounts[junction])
}

// A whole number of units is over a limit exactly when it's over the limit's whole units.
fn in_units(limit: Limit?, places: Int) -> big.Integer? {
  limit.map(given => exact.in_units(given.number, places))
}

fn own_demands(entries: [Demand], node_count: Size) -> List<big.Integer> {
  var totals = List.filled(node_count, big.Integer.from_int(0))
  for demand in entries {
    totals[demand.junction] = totals[demand.junction].add(demand.amount)
  }

  totals
}
