// Demand goes whole to the nearest junction that remains, and the map says where.
import csv
import server/scenarios { read_file, run_command }
import ../helpers/command { refusal, with_model }
import ../helpers/dam
import ../helpers/listing { Listing, whole }
import ../helpers/outcomes { demand_from, demands_in, moves_in, outcome_for, totals }
import ../helpers/routes { direct_routes }
import ../helpers/sketch
import ../helpers/towns { Demand, Town, is_ordinary }

test "each demand goes whole to where the map says, by ordinary pipes alone" (town: Town) {
  outcome = outcome_for(town)
  var zone: List<Int> = List.filled_by(12, at => at)
  for link in town.links() {
    (old_zone, new_zone) = (zone[link.from], zone[link.to])
    if is_ordinary(link.kind) {
      zone = zone.map(each => if each == old_zone { new_zone } else { each })
    }
  }

  for at, home in outcome.home {
    expect outcome.remains[at] == (home == at) and outcome.remains[home]
    expect zone[home] == zone[at] and (home == at or town.can_take_demand(home))
    expect home == at or town.can_take_demand(at)
  }

  demands = town.demands()
  moved = demands.map(demand => Demand { ..demand, at: outcome.home[demand.at] })
  expect totals(demands_in(outcome.model)) == totals(moved)

  expect totals(outcome.mapped())
    == totals(demands.filter(demand => not outcome.remains[demand.at]))
  expect outcome.map.all(row => whole(row[1]) == outcome.home[whole(row[0])])

  // A program that adds a junction's own line to [DEMANDS] wouldn't count a moved demand twice.
  for row in outcome.model.under(["JUNCTIONS"]) {
    at = whole(row[0])
    has_gained = demands.any(demand => {
      demand.at != at and outcome.home[demand.at] == at and demand.thousandths != 0
    })

    if has_gained { expect row[1..] == ["5"] or row[1..] == ["5", "0"] }
  }
}

// A dead end's routes all lead through the junction that it hung from, so this covers it too.
test "a junction goes to the nearest end, whatever that is, and a tie to the first" (town: Town) {
  outcome = outcome_for(town)
  original = Listing.of(town.text())
  for at in 0..12 {
    if outcome.remains[at] { continue }
    routes = direct_routes(town, original, at, outcome.remains)
    expect routes.min_by(route => (route.length, route.to))?.to == outcome.home[at]
  }
}

test "the map has every removed junction, and where its demand ended up" with scenarios {
  demands = "[DEMANDS]\na 9\nc 0.50 day ;Smit, J\nc 2 ;=cmd"
  with_model(sketch.model_text("R-a a-b b-c", demands), () => {
    expect run_command("in -o out -m map").exit_code == 0
    expect csv.rows(read_file("map") else "", ',').map(row => row.join("|")) == [
      "removed_junction|moved_to|demand|pattern|category",
      "b|a|0||",
      "c|a|0.5|day|Smit, J",
      "c|a|2||'=cmd",
    ]
  })
}

test "the map's cells are quoted for a spreadsheet" {
  more = "[DEMANDS]\nTip 0.50 DAY ;Smit, J\nTip 2e-3 DAY ;=A1\n[PATTERNS]\nDAY 1"
  expect moves_in(dam.model("Hub 10 1\nTip 10 9", dam.to_tip, more))
    == [`Tip,Hub,0.5,DAY,"Smit, J"`, `"Tip","Hub","0.002","DAY","'=A1"`]
}

// Totals don't show these, since a line of 0 adds nothing to them.
test "each pattern and category in [DEMANDS] is still at its junction or its home" (town: Town) {
  outcome = outcome_for(town)
  listed = outcome.model.under(["DEMANDS"]).map(row => demand_from(row[0], row[1..]))
  for demand in town.listed_demands() {
    if demand.pattern.is_empty() and demand.category.is_empty() { continue }
    expect listed.any(other => {
      other.at == outcome.home[demand.at]
        and other.pattern == demand.pattern
        and other.category == demand.category
    })

    if outcome.remains[demand.at] { continue }
    expect outcome.mapped().count(row => row == demand)
      == town.listed_demands().count(line => line == demand)
  }
}

test "a fire-flow placeholder stays or moves like any demand" with scenarios {
  demands = "Hub 0 FIRE ;hydrant\nHub 1 DAY\nTip 2 DAY\nTip 0 FIRE ;school\nTip 0\n"
  with_model(dam.model("Hub 10\nTip 10", dam.to_tip, "[DEMANDS]\n{demands}{dam.homes}"), () => {
    expect run_command("in -o out -m map").exit_code == 0
    listed = """
       Hub             0               FIRE            ;hydrant
       Hub             3               DAY
       Hub             0               FIRE            ;school
      """
    expect read_file("out") == dam.model("Hub 10", dam.to_hub, "[DEMANDS]\n{listed}\n{dam.homes}")
    expect (read_file("map") else "").lines()[1..] == ["Tip,Hub,2,DAY,", "Tip,Hub,0,FIRE,school"]
  })
}

test "a placeholder has its row in the map, and isn't demand for --max-distance" with scenarios {
  demands = "[DEMANDS]\nTip 0 FIRE ;school\n"
  with_model(dam.model("Hub 10 1\nTip 10 2", dam.to_tip, "{demands}{dam.homes}"), () => {
    expect run_command("in -o out -m map --max-distance 10").stderr
      .contains("0 for demand, 0 for height, 0 for distance")
    expect (read_file("map") else "").lines()[1..] == ["Tip,Hub,0,FIRE,school"]
  })
}

test "a model that couldn't be read back isn't saved" with scenarios {
  with_model(sketch.model_text("R-a a-b", "[DEMANDS]\na 9e399\nb 9e399"), () => {
    reason = "the demand has over 400 digits before or after its point"
    expect run_command("in -o out -m map")
      == refusal(1, "the reduced model wouldn't be valid: {reason}")
    expect read_file("out") is none and read_file("map") is none
  })
}
