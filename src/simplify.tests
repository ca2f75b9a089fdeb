// Checks the spec's rules on generated towns. The outputs are read here by splitting at blanks and
// commas, and judged against the town itself, with none of the program's own code.
import ./helpers/listing { Listing }
import ./helpers/outcomes { outcome_for }
import ./helpers/routes { direct_routes }
import ./helpers/towns { Town }
import ./limits { Written }

test "with limits, a junction goes to the nearest end, and is within them" (
  town: Town,
  most_demand: u16,
  most_distance: u8,
) {
  given = Limits {
    demand: Written.read("{most_demand}e-3"),
    distance: Written.read("{most_distance}"),
  }

  outcome = outcome_for(town, Settings { limits: given })
  original = Listing.of(town.text())
  for at in 0..12 {
    if outcome.remains[at] { continue }
    routes = direct_routes(town, original, at, outcome.remains)
    route = routes.min_by(route => (route.length, route.to)) else panic("it has a home")
    demand = town.demands().filter(demand => demand.at == at).sum(demand => demand.thousandths)
    expect route.to == outcome.home[at] and demand <= most_demand
    expect demand == 0 or route.length <= 1000 * Int(most_distance)
  }
}
