// Customer demands. They're never floats, so adding them up loses no digit.
import big
import decimal
import ./exact { in_units, max_digits }
import ./inp { Line }
import ./network { Network }

pub data Demand {
  junction: Size,
  pattern: Text,        // empty for the model's default pattern
  category: Text,       // empty for none
  amount: big.Integer,  // in units of the last of the model's decimal places
}

pub data Demands {
  entries: List<Demand>,        // A demand of zero has none, unless it's a placeholder.
  places: Size,                 // the most decimal places that any demand is given to
  has_demand_line: List<Bool>,  // whether each node has a line in [DEMANDS], even one of zero
}

// A demand as its line gives it, before the model's decimal places are known.
data ParsedDemand { junction: Size, pattern: Text, category: Text, number: decimal.Unbounded }

pub fn Demands.from_lines(lines: [Line], network: Network) -> Demands {
  zero = decimal.Unbounded.of_int(0)
  var parsed = List<ParsedDemand>(), has_demand_line = List.filled(network.nodes.size, false)
  for line in lines {
    if not is_demand_line(line) { continue }
    demand = read_demand(line, network, at: 1)
    has_demand_line[demand.junction] = true

    // A zero with a pattern or a category is a placeholder, as for a fire flow.
    is_labelled = not demand.pattern.is_empty() or not demand.category.is_empty()
    if demand.number != zero or is_labelled { parsed.push(demand) }
  }

  // As in EPANET, a junction's lines in [DEMANDS] replace the demand on its own line.
  for line in lines {
    if line.section != :junctions or line.fields.size < 3 { continue }
    demand = read_demand(line, network, at: 2)
    if demand.number != zero and not has_demand_line[demand.junction] { parsed.push(demand) }
  }

  places = parsed.map(demand => demand.number.size().1).max() else 0
  entries = parsed.map(demand => Demand {
    junction: demand.junction,
    pattern: demand.pattern,
    category: demand.category,
    amount: in_units(demand.number, places),
  })

  Demands { entries, places, has_demand_line }
}

pub fn is_demand_line(line: Line) -> Bool {
  line.section == :demands and not line.fields.is_empty() and not names_multiplier(line)
}

// [DEMANDS] may also hold a multiplier for the whole model.
pub fn names_multiplier(line: Line) -> Bool { line.has_keyword(0, "MULTIPLY") }

// The junction comes first, the amount is at `at`, and the pattern follows it.
fn read_demand(line: Line, network: Network, at: Int) -> ParsedDemand {
  junction = network.node_in(line, 0)
  if network.nodes[junction].kind != :junction {
    fail line.invalid("{line.fields[0]} has a demand, but isn't a junction")
  }

  number = exact.number_in(line, at, "demand")

  // The category is the comment, or in some programs' files a fourth field.
  category = if line.section != :demands {
    ""
  } else if line.fields.size > 3 {
    "{line.fields[3..].join(" ")} {line.comment}".trim()
  } else {
    line.comment
  }

  ParsedDemand { junction, pattern: line.fields.get(at + 1) else "", category, number }
}

// Moves each demand to its junction's home, and adds up those that then share a junction, a
// pattern and a category.
pub fn gather(entries: [Demand], home: [Size]) -> List<Demand> {
  require every demand in entries { demand.junction < home.size }

  // Any set of junctions ends up with just what was sent to it. That includes a single junction.
  claim every pattern: Text, is_inside: [Bool] {
    total(result, pattern, is_inside)
      == entries.sum(demand => share(demand, home[demand.junction], pattern, is_inside))
  }

  claim every demand in result { home.has(demand.junction) }
  claim every demand in entries { has_entry_like(result, demand, home[demand.junction]) }

  var gathered = List<Demand>(), position = Map<(Size, Text, Text), Size>()
  for demand in entries {
    invariant every key, at in position {
      at < gathered.size
        and gathered[at].junction == key.0
        and gathered[at].pattern == key.1
        and gathered[at].category == key.2
    }

    junction = home[demand.junction]
    key = (junction, demand.pattern, demand.category)
    if position.get(key) is some(at) {
      gathered[at].amount = gathered[at].amount.add(demand.amount)
    } else {
      position[key] = gathered.size
      gathered.push(Demand { ..demand, junction })
    }
  }

  gathered
}

// This junction has an entry with the demand's pattern and category, even if its amount is 0.
pub spec fn has_entry_like(entries: [Demand], demand: Demand, junction: Int) -> Bool {
  any other in entries {
    other.junction == junction
      and other.pattern == demand.pattern
      and other.category == demand.category
  }
}

// The demand under one pattern at a set of junctions.
pub spec fn total(entries: [Demand], pattern: Str, is_inside: [Bool]) -> Int {
  entries.sum(demand => share(demand, demand.junction, pattern, is_inside))
}

// What a demand adds to that total if it's at this junction.
pub spec fn share(demand: Demand, junction: Int, pattern: Str, is_inside: [Bool]) -> Int {
  if demand.pattern == pattern and is_inside.get(junction) == true {
    demand.amount.value()
  } else {
    0
  }
}

// Reads an amount that has no more decimal places than the model's demands.
pub fn Demands.parse_amount(self, text: Str) -> big.Integer? {
  number = try decimal.Unbounded.read(text)
  (whole_digits, places) = number.size()
  if whole_digits > max_digits or places > @places { none } else { in_units(number, @places) }
}

// Writes an amount in full, with no exponent and no zeros at the end of its fraction.
pub fn Demands.format(self, amount: big.Integer) -> Text {
  digits = amount.abs().decimal().pad_start(@places + 1, '0')
  point = digits.size - @places
  sign = if amount.negative { "-" } else { "" }
  fraction = digits[point..].trim_end_chars("0")
  if fraction.is_empty() { "{sign}{digits[..point]}" } else { "{sign}{digits[..point]}.{fraction}" }
}
