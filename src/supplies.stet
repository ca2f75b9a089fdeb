// A supply, such as a borehole, shouldn't be moved or mixed with use. It's written as a negative
// demand, or as one whose pattern goes below 0.
import decimal
import ./demands { Demand }
import ./inp { Line }
import ./network { Network }
import ./options
import ./protect

pub fn mark(edit network: Network, entries: [Demand], lines: [Line]) {
  claim protect.only_gains_marks(old network, network)
  claim are_marked(network, entries, lines)

  supply_patterns = patterns_below_zero(lines)
  default = options.default_pattern_in(lines)
  for demand in entries {
    pattern = if demand.pattern.is_empty() { default } else { demand.pattern[..] }
    if demand.amount.negative or (not demand.amount.is_zero() and supply_patterns.has(pattern)) {
      network.nodes[demand.junction].refuses_demand = true
    }
  }
}

fn patterns_below_zero(lines: [Line]) -> Set<Text> {
  claim every pattern: Text { result.has(pattern) == goes_below_zero(pattern, lines) }

  var patterns = Set<Text>()
  for line in lines {
    if line.section != :patterns or line.fields.is_empty() { continue }
    if line.fields[1..].any(field => is_negative(field)) { _ = patterns.add(line.fields[0]) }
  }

  patterns
}

// This goes by the number as it's written, so -1e-999 is negative and -0 isn't.
fn is_negative(field: Str) -> Bool {
  field.starts_with("-") and decimal.Unbounded.read(field) is some(number) and number.is_negative
}

// Wherever water may enter the network by way of a demand, the junction stays and takes no other.
pub spec fn are_marked(network: Network, entries: [Demand], lines: [Line]) -> Bool {
  every demand in entries {
    if is_supply(demand, lines) {
      network.nodes.get(demand.junction) is some(node) and node.refuses_demand
    }
  }
}

spec fn is_supply(demand: Demand, lines: [Line]) -> Bool {
  pattern = if demand.pattern.is_empty() {
    options.default_pattern_in(lines)
  } else {
    demand.pattern[..]
  }

  demand.amount.value() < 0 or (demand.amount.value() != 0 and goes_below_zero(pattern, lines))
}

spec fn goes_below_zero(pattern: Str, lines: [Line]) -> Bool {
  any line in lines {
    line.section == :patterns
      and line.fields.first() == pattern
      and any at in 1..line.fields.size { is_negative(line.fields[at]) }
  }
}
