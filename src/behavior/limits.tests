// --max-demand, --max-height and --max-distance. ../rounds.tests has a slow model of their rounds.
import server/scenarios { CommandResult, read_file, run_command }
import ../helpers/command { junctions_left, refusal, with_model }
import ../helpers/dam
import ../helpers/listing { Listing }
import ../helpers/outcomes { outcome_for }
import ../helpers/routes { direct_routes }
import ../helpers/sketch
import ../helpers/towns { Town }
import ../limits { Limits, ExactNumber }
import ../simplify { Settings }

// `counts` is how many are kept for demand, for height and for distance.
fn expect_map(model: Str, options: Str, rows: [Str], counts: (Int, Int, Int)) {
  with_model(model, () => {
    result = run_command("in -o out -m map {options}")
    tally = "{counts.0} for demand, {counts.1} for height, {counts.2} for distance"
    expect result.exit_code == 0 and result.stderr.ends_with("\nkept by limits: {tally}\n")
    expect (read_file("map") else "").lines()[1..] == rows
  })
}

const patterns = "[PATTERNS]\nDAY 1\nNIGHT 1"

test "a high point is kept, and the pipe that shares its name isn't" with scenarios {
  model = dam.model(
    "1 1400 1\n2 1403 0.2\n3 1409 0.3\n4 1407 0.4\n5 1402 0.5",
    "1 Dam 1 100 160 140\n2 1 2 40 50 140\n3 2 3 60 50 140\n4 3 4 30 50 140\n5 2 5 20 50 140",
  )
  expect_map(model, "--max-height 5", ["2,1,0.2,,", "4,3,0.4,,", "5,1,0.5,,"], (0, 1, 0))
}

test "a tie in height goes to the farthest, whose new neighbours may break the limit"
    with scenarios {
  junctions = "West 1400 1\nA 1392 0.1\nB 1392 0.2\nC 1398 0.3\nD 1399 0.4\nEast 1400 1"
  pipes = """
    P1 Dam West 100 160 140
    P2 West A 150 160 140
    P3 A B 100 160 140
    P4 B C 200 160 140
    P5 C D 450 160 140
    P6 D East 100 160 140
    """
  expect_map(
    dam.model(junctions, pipes),
    "--max-height 5",
    ["A,B,0.1,,", "D,East,0.4,,"],
    (0, 2, 0),
  )
}

test "a far village is kept, but not a far junction with no demand" with scenarios {
  junctions = "Hub 1400 1\nA 1400 1\nB 1400 2\nC 1400\nVillage 1400 18"
  pipes = """
    {dam.to_hub}
    P2 Hub A 500 100 140
    P3 A B 2000 100 140
    P4 B C 1500 100 140
    P5 C Village 2000 100 140
    """
  expect_map(
    dam.model(junctions, pipes),
    "--max-distance 1000",
    ["A,Hub,1,,", "C,B,0,,"],
    (0, 0, 2),
  )
}

test "a big consumer is kept before any high point in its group" with scenarios {
  model = dam.model(
    "Hub 1400 9\nSchool 1406 0.1\nHill 1408 0.2\nShop 1401 7",
    "{dam.to_hub}\nP2 Hub School 80 75 140\nP3 School Hill 40 50 140\nP4 Hub Shop 30 50 140",
    "[DEMANDS]\nSchool 0.7 DAY\nSchool 0.6 NIGHT\nShop 0.5 DAY\n{patterns}",
  )
  rows: List<Str> = ["Hill,School,0.2,,", "Shop,Hub,0.5,DAY,"]
  expect_map(model, "--max-demand 1 --max-height 5", rows, (1, 0, 0))
}

test "exactly at a limit is within it, and any more isn't" with scenarios {
  model = dam.model(
    "Hub 1019.4 1\nA 1020 0.1\nTip 1024.4",
    "{dam.to_hub}\nP2 Hub A 100.4 50 140\nP3 A Tip 200.3 50 140",
    "[DEMANDS]\nTip 0.1 DAY\nTip 0.2 NIGHT\n{patterns}",
  )
  rows: List<Str> = ["A,Hub,0.1,,", "Tip,Hub,0.1,DAY,", "Tip,Hub,0.2,NIGHT,"]
  expect_map(model, "--max-demand 0.3 --max-height 5 --max-distance 300.7", rows, (0, 0, 0))
  expect_map(model, "--max-height 4.99999999999999999999", rows[..1], (0, 1, 0))
  expect_map(model, "--max-distance 300.69999999999999999999", rows[..1], (0, 0, 1))
}

test "a loop that has a kept junction doesn't need its middle one" with scenarios {
  pipes = """
    {dam.to_hub}
    P2 Hub A 100 110 140
    P3 A B 150 110 140
    P4 B C 150 110 140
    P5 C Hub 100 110 140
    """
  model = dam.model("Hub 1400 1\nA 1408 0.1\nB 1404 0.2\nC 1401 0.3", pipes)
  expect_map(model, "--max-height 5", ["B,A,0.2,,", "C,Hub,0.3,,"], (0, 1, 0))
}

test "a wide pipe's tip may go once what's beyond it is kept, unless it's big" with scenarios {
  pipes = "{dam.to_hub}\nP2 Hub End 10 160 140\nP3 End Hill 90 50 140"
  model = dam.model("Hub 0 1\nEnd 0 3\nHill 9 1", pipes)
  expect_map(model, "--max-height 5", ["End,Hub,3,,"], (0, 1, 0))
  expect_map(model, "--max-height 5 --max-demand 2", [], (1, 1, 0))
}

test "a junction with no elevation is at 0" with scenarios {
  model = dam.model("Hub -3\nTip", dam.to_tip)
  expect_map(model, "--max-height 3", ["Tip,Hub,0,,"], (0, 0, 0))
  expect_map(model, "--max-height 2.9", [], (0, 1, 0))
}

test "a bad elevation is refused, but only with --max-height" with scenarios {
  (elevation, message) = each(
    ("high", "isn't a number: high"),
    ("nan", "isn't a number: nan"),
    ("-inf", "isn't a number: -inf"),
    ("1e309", "isn't a number: 1e309"),
    ("1e-999999999", "has over 400 digits before or after its point"),
  )
  model = dam.model("Hub 1400 1\nTip {elevation} 0.5", dam.to_tip)
  expect_map(model, "--max-demand 1 --max-distance 30", ["Tip,Hub,0.5,,"], (0, 0, 0))
  with_model(model, () => {
    expect run_command("in -o out -m map --max-height 5")
      == refusal(1, "in:3: the elevation {message}")
    expect read_file("out") is none and read_file("map") is none
  })
}

test "the limits work with --keep, --max-diameter and --formula" with scenarios {
  pipes =
    "{dam.to_hub}\nP2 Hub A 10 200 140\nP3 A B 10 300 140\nP4 B C 10 300 140\nP5 B D 10 300 140"
  model = dam.model("Hub 0 1\nA 1 1\nB 8 1\nC 9 1\nD 9 1", pipes)
  expect_map(model, "--max-height 5 -d 300 -k B", ["A,Hub,1,,", "C,B,1,,", "D,B,1,,"], (0, 0, 0))
  with_model(model, () => {
    expect run_command("in -o out -m map --max-height 5 -d 300 -f L/D").exit_code == 0
    expect sketch.squeezed(read_file("out") else "").contains("Hub C 30 257.1429 140")
  })
}

test "--max-demand keeps a junction whose demands add up to more" with scenarios {
  demands = "Demand Multiplier 9\n[DEMANDS]\nb 0.1 day\nb 0.2 night ;school\nc 0.2"
  with_model(sketch.model_text("R>a a-b a-c a-d", demands), () => {
    expect junctions_left("--max-demand 0.3") == "a"
    expect junctions_left("--max-demand 0.29999999999999999999") == "a b"
    expect junctions_left("--max-demand 0") == "a b c"
    expect junctions_left("--max-demand 1e-999999999") == "a b c"
    expect junctions_left("--max-demand 1e308") == "a"
    expect run_command("in -o out -m map --max-demand 0 -k b").stderr
      .ends_with("runs joined: 0\nkept by limits: 1 for demand, 0 for height, 0 for distance\n")
  })
}

test "a bad limit is refused as a bad --max-diameter is" with scenarios {
  option = each("--max-demand", "--max-height", "--max-distance")
  with_model(sketch.model_text("R-a a-b"), () => {
    for bad in ["-1", "five", "nan", "inf", "1e999", "1,5"] {
      stderr = run_command("in -o out -m map --max-diameter {bad}").stderr
      expect run_command("in -o out -m map {option} {bad}")
        == CommandResult { exit_code: 2, stderr: stderr.replace("--max-diameter", option) }
    }

    expect run_command("in -o out -m map {option} -1e-999").exit_code == 2
    expect run_command("in -o out -m map {option} -0").exit_code == 0
  })
}

test "with limits, a junction goes to the nearest end, and is within them" (
  town: Town,
  most_demand: u16,
  most_distance: u8,
) {
  given = Limits {
    demand: ExactNumber.read("{most_demand}e-3"),
    distance: ExactNumber.read("{most_distance}"),
  }

  outcome = outcome_for(town, Settings { limits: given })
  original = Listing.of(town.text())
  for at in 0..12 {
    if outcome.remains[at] { continue }
    routes = direct_routes(town, original, at, outcome.remains)
    route = routes.min_by(route => (route.length, route.to)) else panic("it has a home")
    demand = town.demands().filter(demand => demand.at == at).sum(demand => demand.thousandths)
    expect route.to == outcome.home[at] and demand <= most_demand
    expect demand == 0 or route.length <= 1000 * Int(most_distance)
  }
}
