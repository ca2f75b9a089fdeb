import ./inp { Invalid }

fn demands_of(text: Str) -> List<Text> {
  lines = inp.split_lines(text)
  network = Network.from_lines(lines)
  demands = Demands.from_lines(lines, network)
  demands.entries.map(demand => {
    id = network.nodes[demand.junction].id
    "{id}|{demands.format(demand.amount)}|{demand.pattern}|{demand.category}"
  })
}

test "[DEMANDS] replaces the demand on a junction's own line" {
  model = """
    [JUNCTIONS]
    A 10 1.5 day ;a description, not a category
    B 10 7 day
    C 10 7
    D 10
    [DEMANDS]
    MULTIPLY 1.2
    B 2 night ;school
    B 0.25
    B 3 day clinic
    C 0
    """
  expect demands_of(model) == ["B|2|night|school", "B|0.25||", "B|3|day|clinic", "A|1.5|day|"]
}

test "a zero only counts if it's in [DEMANDS], and has a pattern or a category" {
  listed = "B 0\nB 0 \"\" ;\nB -0.0 fire\nB 0e-999 ;hydrant\nB 0 \"\" school"
  expect demands_of("[JUNCTIONS]\nA 10 0 fire ;corner\nB 10 7\n[DEMANDS]\n{listed}")
    == ["B|0|fire|", "B|0||hydrant", "B|0||school"]
}

test "an amount keeps every digit" {
  (written, expected) = each(
    ("1.2345678901234567e-25", "0.00000000000000000000000012345678901234567"),
    ("-.50", "-0.5"),
    ("+12e30", "12000000000000000000000000000000"),
    ("100.", "100"),
    (
      "0.1000000000000000000000000000000000000000001",
      "0.1000000000000000000000000000000000000000001",
    ),
  )
  expect demands_of("[JUNCTIONS]\nA 0 {written}\nB 0 0.001") == ["A|{expected}||", "B|0.001||"]
}

test "an amount reads back as the same number" (digits: Int, exponent: i8) {
  written = "{digits}e{exponent}"
  entries = demands_of("[JUNCTIONS]\nA 0 {written}")
  amount = if digits == 0 { "0" } else { entries[0].trim_prefix("A|").trim_suffix("||") }
  expect decimal.Unbounded.read(amount) == decimal.Unbounded.read(written)
}

test "a bad demand is refused" {
  (line, message) = each(
    ("X 1", "there's no node X"),
    ("T 1", "T has a demand, but isn't a junction"),
    ("A", "the demand is missing"),
    ("A 1,5", "the demand isn't a number: 1,5"),
    ("A 1e-999999999", "the demand has over 400 digits before or after its point"),
    ("A 1e400", "the demand has over 400 digits before or after its point"),
  )
  expect demands_of("[JUNCTIONS]\nA\n[TANKS]\nT\n[DEMANDS]\n{line}") fails Invalid(problem)
    and problem == Invalid { line: 6, message }
}

fn demand(junction: Size, pattern: Str, category: Str, amount: Int) -> Demand {
  Demand { junction, pattern, category, amount: big.Integer.from_int(amount) }
}

test "demands are added up only if they share a home, a pattern and a category" {
  entries = [
    demand(0, "day", "", 1),
    demand(1, "day", "", 2),
    demand(1, "night", "", 4),
    demand(1, "day", "school", 8),
    demand(2, "day", "", 16),
  ]
  expect gather(entries, [0, 0, 2]) == [
    demand(0, "day", "", 3),
    demand(0, "night", "", 4),
    demand(0, "day", "school", 8),
    demand(2, "day", "", 16),
  ]
}
