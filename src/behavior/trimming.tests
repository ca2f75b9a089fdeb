// Small dead ends go, and the model's units say what's small.
import server/scenarios
import ../helpers/command { junctions_left, with_model }
import ../helpers/dam
import ../helpers/listing { Listing, real, whole }
import ../helpers/outcomes { outcome_for }
import ../helpers/routes { Route, route_of, routes_onward }
import ../helpers/sketch
import ../helpers/towns { Town, is_ordinary }
import ../simplify { Settings }

test "only small pipes are trimmed, and nothing is left that should have gone" (town: Town) {
  outcome = outcome_for(town)
  links = town.links()
  remaining = outcome.model.under(["PIPES", "PUMPS", "VALVES"])

  // A removed pipe is a dead end, and not part of a run, unless it leads two ways to what remains.
  pipes = Listing.of(town.text()).under(["PIPES"])
  for row in pipes {
    if real(row[4]) <= town.widest_small_pipe() { continue }
    others = pipes.filter(other => other != row).map(other => route_of(town, other))
    for end in [whole(row[1]), whole(row[2])] {
      start = Route { from: end, to: end }
      expect outcome.remains[end] or not routes_onward(start, others, outcome.remains).is_empty()
    }
  }

  for at in 0..12 {
    if not outcome.remains[at] or not town.can_take_demand(at) or town.watched == at { continue }
    attached = remaining.filter(row => row[1] == "{at}" or row[2] == "{at}")
    expect attached.is_empty() == not links.any(link => link.from == at or link.to == at)
    if not attached.all(row => is_ordinary(links[whole(row[0])].kind)) { continue }

    neighbours = attached.map(row => whole(row[1]) + whole(row[2]) - at)
    if not neighbours.all(neighbour => town.can_take_demand(neighbour)) { continue }
    if neighbours is [one, other] { expect one == other }
    if neighbours is [only] {
      is_island = remaining.count(row => row[1] == "{only}" or row[2] == "{only}") == 1
      is_joined = not pipes.has(attached[0])
      expect is_island or is_joined or real(attached[0][4]) > town.widest_small_pipe()
    }
  }
}

test "each flow unit gives a model its unit of diameter, and the default for a small pipe" {
  (unit, is_metric) = each(
    ("LPS", true),
    ("LPM", true),
    ("MLD", true),
    ("CMH", true),
    ("CMD", true),
    ("CMS", true),
    ("SI", true),
    ("CFS", false),
    ("GPM", false),
    ("MGD", false),
    ("IMGD", false),
    ("AFD", false),
  )
  pipes = "{dam.to_hub}\nP2 Hub Tip 30 75 140"
  spelling: Text = each(unit, unit.lower_ascii())
  model = dam.model("Hub 10 0.2\nTip 10 0.01", pipes, options: "Units {spelling}")
  output = simplify.simplify(model, Settings {})
  expect output.summary.contains(if is_metric { "up to 100 mm" } else { "up to 4 in" })
  expect output.map.lines()[1..].join("|") == if is_metric { "Tip,Hub,0.01,," } else { "" }
}

test "a US model's default is 4 inches" with scenarios {
  with_model(sketch.model_text("R>a a-b/4 a-c/6", "Units GPM"), () => {
    expect junctions_left("") == "a c"
  })
}

test "a model that names no flow unit is a US one" {
  pipes = "P1 Dam Hub 100 12 140\nP2 Hub Thin 30 4 140\nP3 Hub Wide 30 6 140"
  model = dam.model("Hub 10 1\nThin 10 2\nWide 10 3", pipes, options: "")
  output = simplify.simplify(model, Settings {})
  expect output.map.lines()[1..] == ["Thin,Hub,2,,"] and output.summary.contains("up to 4 in")
}
