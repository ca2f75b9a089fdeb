// A junction's own line has room for one number and one pattern. For --inline-demands, this works
// out what it could show in place of the junction's lines in [DEMANDS].
import big
import ./demands { Demand }

pub type Inlined =
  | zero
  | single(pattern: Text, amount: big.Integer)
  | mixed  // No one line can show it, without changing some pattern's total.

// Adds up each junction's demands over their categories. A pattern whose total is 0 doesn't count.
pub fn at_nodes(entries: [Demand], node_count: Size) -> List<Inlined> {
  require every demand in entries { demand.junction < node_count }

  claim result.size == node_count

  // What a line would show is the junction's total under every pattern.
  claim every node, inlined in result {
    inlined is :mixed
      or every pattern: Text { shown(inlined, pattern) == total_at(entries, node, pattern) }
  }

  // It only gives up on a junction that has demand under two patterns.
  claim every node, inlined in result {
    if inlined is :mixed { has_two_patterns(entries, node) }
  }

  // A sum of 0 has no pattern.
  claim every inlined in result {
    if inlined is :single(_, amount) { amount.value() != 0 }
  }

  sums = sums_by_pattern(entries)
  var inlined = List.filled(node_count, Inlined.zero)
  for key, amount in sums {
    invariant every node, so_far in inlined {
      so_far is :mixed or every other: Text {
        shown(so_far, other)
          == if _rest.has((node, other)) { 0 } else { total_at(entries, node, other) }
      }
    }

    (junction, pattern) = key
    if amount.is_zero() { continue }
    prove if inlined[junction] is :single(earlier, _) {
      earlier != pattern and total_at(entries, junction, earlier) != 0
    }

    inlined[junction] = if inlined[junction] is :zero { :single(pattern, amount) } else { :mixed }
  }

  inlined
}

fn sums_by_pattern(entries: [Demand]) -> Map<(Size, Text), big.Integer> {
  claim every key, _ in result {
    any demand in entries { demand.junction == key.0 }
  }

  claim every node: Size, pattern: Text {
    total_at(entries, node, pattern)
      == if result.get((node, pattern)) is some(sum) { sum.value() } else { 0 }
  }

  var sums = Map<(Size, Text), big.Integer>()
  for demand in entries {
    edit sum = sums.get_or_insert((demand.junction, demand.pattern), big.Integer.from_int(0))
    sum = sum.add(demand.amount)
  }

  sums
}

spec fn total_at(entries: [Demand], node: Int, pattern: Str) -> Int {
  entries.sum(demand => {
    if demand.junction == node and demand.pattern == pattern { demand.amount.value() } else { 0 }
  })
}

spec fn shown(inlined: Inlined, pattern: Str) -> Int {
  if inlined is :single(its_pattern, amount) and its_pattern == pattern {
    amount.value()
  } else {
    0
  }
}

spec fn has_two_patterns(entries: [Demand], node: Int) -> Bool {
  any first: Text, second: Text {
    first != second and total_at(entries, node, first) != 0 and total_at(entries, node, second) != 0
  }
}
