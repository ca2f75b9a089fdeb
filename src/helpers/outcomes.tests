// Simplifies a model, and reads both outputs with none of the program's own code.
import ./listing { Listing, thousandths, whole }
import ./towns { Demand, Town }
import ../simplify { Settings }

pub data Outcome { model: Listing, map: List<List<Text>>, remains: List<Bool>, home: List<Int> }

pub fn outcome_for(town: Town, settings: Settings = Settings {}) -> Outcome {
  output = simplify.simplify(town.text(), settings)
  model = Listing.of(output.model)
  var remains = List.filled(12, false), home: List<Int> = List.filled_by(12, at => at)
  for row in model.under(["JUNCTIONS", "TANKS", "RESERVOIRS"]) { remains[whole(row[0])] = true }
  map = output.map.lines()[1..].map(line => line.split(',').map(cell => "{cell}"))
  for row in map { home[whole(row[0])] = whole(row[1]) }
  Outcome { model, map, remains, home }
}

pub fn Outcome.mapped(self) -> List<Demand> {
  @map.map(row => Demand {
    at: whole(row[0]),
    pattern: row[3],
    category: row[4],
    thousandths: thousandths(row[2]),
  })
}

// Returns the map's rows, without its heading.
pub fn moves_in(model: Str) -> List<Text> {
  simplify.simplify(model, Settings {}).map.lines()[1..].map(row => "{row}")
}

// Reads an amount, and then perhaps a pattern, and a category after a semicolon.
pub fn demand_from(at: Str, words: [Text]) -> Demand {
  Demand {
    at: whole(at),
    pattern: words[1..].filter(word => not word.starts_with(";")).join(" "),
    category: words.filter(word => word.starts_with(";")).join(" ").trim_prefix(";"),
    thousandths: thousandths(words[0]),
  }
}

pub fn demands_in(model: Listing) -> List<Demand> {
  listed = model.under(["DEMANDS"])
  own = model.under(["JUNCTIONS"])
    .filter(row => row.size > 2 and not listed.any(other => other[0] == row[0]))
  listed.map(row => demand_from(row[0], row[1..])) + own.map(row => demand_from(row[0], row[2..]))
}

// Adds up the demands at each junction, by pattern and category.
pub fn totals(demands: [Demand]) -> Map<(Int, Text, Text), Int> {
  var sums = Map<(Int, Text, Text), Int>()
  for demand in demands {
    sums.get_or_insert((demand.at, demand.pattern, demand.category), 0) += demand.thousandths
  }

  sums.retain((_, sum) => sum != 0)
  sums
}
