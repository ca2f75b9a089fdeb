// A junction's own line has room for one number and one pattern. This works out what it could show
// in place of the junction's lines in [DEMANDS].
import big
import ./demands { Demand }

pub type OwnDemand =
  | zero
  | single(pattern: Text, amount: big.Integer)
  | mixed  // No one line can show it, without changing some pattern's total.

// Adds up each junction's demands over their categories. A pattern whose total is 0 doesn't count.
pub fn at_nodes(entries: [Demand], node_count: Size) -> List<OwnDemand> {
  require every demand in entries { demand.junction < node_count }

  var own = List.filled(node_count, OwnDemand.zero)
  for (junction, pattern), amount in sums_by_pattern(entries) {
    if amount.is_zero() { continue }
    own[junction] = if own[junction] is :zero { :single(pattern, amount) } else { :mixed }
  }

  own
}

fn sums_by_pattern(entries: [Demand]) -> Map<(Size, Text), big.Integer> {
  var sums = Map<(Size, Text), big.Integer>()
  for demand in entries {
    edit sum = sums.get_or_insert((demand.junction, demand.pattern), big.Integer.from_int(0))
    sum = sum.add(demand.amount)
  }

  sums
}
