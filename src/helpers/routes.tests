// Follows a town's pipes from a node to each of the next ones that remain.
import ./listing { Listing, real, thousandths, whole }
import ./towns { Town }

// In metres, apart from a roughness that has no unit.
pub data Stretch { length: F64, diameter: F64, roughness: F64 }

// The length is in thousandths. The minor loss is in proportion to the head that's lost.
pub data Route {
  from: Int,
  to: Int,
  length: Int = 0,
  pipes: List<Stretch> = [],
  minor_loss: F64 = 0.0,
}

pub fn route_of(town: Town, row: [Text]) -> Route {
  (length_unit, diameter_unit) = if town.is_metric { (1.0, 0.001) } else { (0.3048, 0.0254) }
  roughness_unit = if town.head_loss == :darcy_weisbach { length_unit / 1000.0 } else { 1.0 }
  pipe = Stretch {
    length: real(row[3]) * length_unit,
    diameter: real(row[4]) * diameter_unit,
    roughness: real(row[5]) * roughness_unit,
  }

  coefficient = if row.size == 6 or row[6] == "Closed" { 0.0 } else { real(row[6]) }
  Route {
    from: whole(row[1]),
    to: whole(row[2]),
    length: thousandths(row[3]),
    pipes: [pipe],
    minor_loss: coefficient / pipe.diameter.powi(4),
  }
}

// Extends a route through removed junctions in every way, up to the nodes that remain.
pub fn routes_onward(route: Route, unused: [Route], remains: [Bool]) -> List<Route> {
  var routes = List<Route>()
  for at, pipe in unused {
    if pipe.from != route.to and pipe.to != route.to { continue }
    longer = Route {
      from: route.from,
      to: if pipe.from == route.to { pipe.to } else { pipe.from },
      length: route.length + pipe.length,
      pipes: route.pipes + pipe.pipes,
      minor_loss: route.minor_loss + pipe.minor_loss,
    }

    if remains[longer.to] {
      routes.push(longer)
    } else {
      routes.append(routes_onward(longer, unused[..at] + unused[at + 1..], remains))
    }
  }

  routes
}

pub fn direct_routes(town: Town, model: Listing, from: Int, remains: [Bool]) -> List<Route> {
  pipes = model.under(["PIPES"]).map(row => route_of(town, row))
  routes_onward(Route { from, to: from }, pipes, remains)
}
