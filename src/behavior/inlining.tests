// --inline-demands shows a junction's demand on its own line, and changes nothing else.
import server/scenarios { read_file, run_command, write_file }
import ../helpers/command { refusal, with_model }
import ../helpers/dam
import ../helpers/listing { Listing }
import ../helpers/outcomes { demand_from, demands_in, outcome_for, totals }
import ../helpers/sketch
import ../helpers/towns { Demand, Town }
import ../limits { Limits, ExactNumber }
import ../simplify { Settings }

// Returns the model that --inline-demands writes. The map and the summary have to be as without it.
fn inlined(options: Str = "") -> Text {
  plain = run_command("in -o plain -m plain_map {options}")
  expect plain.exit_code == 0
  expect run_command("in -o out -m map --inline-demands {options}") == plain
  expect read_file("map") == read_file("plain_map")
  read_file("out") else panic("it succeeded")
}

test "--inline-demands shows gained demand on the junction's line, and adds no section"
    with scenarios {
  junctions = "Hub 1400.50 0.1 HOMES ;corner\nTip 1402 0.2 HOMES"
  with_model(dam.model(junctions, dam.to_tip, dam.homes), () => {
    hub = " Hub             1400.50         0.3             HOMES           ;corner"
    expect inlined() == dam.model(hub, dam.to_hub, dam.homes)
  })
}

test "--inline-demands adds up the categories, which the map still shows" with scenarios {
  junctions = "Hub 1400 9 HOMES\nTip 1402"
  heading = "[DEMANDS]\n;Junction Demand Pattern Category\nMULTIPLY 1.2\n"
  demands = "Hub 0.25 HOMES ;flats\nTip 1.5 HOMES ;houses\nTip 2.5e-1 HOMES ;flats\n"
  with_model(dam.model(junctions, dam.to_tip, "{heading}{demands}{dam.homes}"), () => {
    hub = " Hub             1400            2               HOMES"
    expect inlined() == dam.model(hub, dam.to_hub, "{heading}{dam.homes}")
    rows = "Tip,Hub,1.5,HOMES,houses\nTip,Hub,0.25,HOMES,flats\n"
    expect read_file("map") == "removed_junction,moved_to,demand,pattern,category\n{rows}"
  })
}

test "--inline-demands writes 0 for a missing elevation, and nothing for a missing pattern"
    with scenarios {
  with_model(dam.model("Hub\nTip 3 0.75", dam.to_tip), () => {
    expect inlined() == dam.model(" Hub             0               0.75", dam.to_hub)
  })
}

test "--inline-demands shows a supply and a zero, and leaves other junctions alone" with scenarios {
  hub = "Hub   1400  0.40  HOMES"
  pipes = "{dam.to_hub}\nP2 Hub Bore 30 160 140\nP3 Hub Idle 30 160 140"
  demands = "[DEMANDS]\nBore -2 HOMES ;borehole\nBore 0.5 HOMES ;site\nIdle 0 HOMES\n"
  with_model(
    dam.model("{hub}\nBore 1390\nIdle 1395 7 HOMES", pipes, "{demands}{dam.homes}"),
    () => {
      bore = " Bore            1390            -1.5            HOMES"
      idle = " Idle            1395            0"
      expect inlined() == dam.model("{hub}\n{bore}\n{idle}", pipes, "[DEMANDS]\n{dam.homes}")
    },
  )
}

test "--inline-demands works with a limit" with scenarios {
  hub = "Hub 1400 1 HOMES"
  pipes = "{dam.to_hub}\nP2 Hub Hill 30 50 140"
  others = "Hill 1420 0.2 HOMES\nTip 1418 0.05 HOMES"
  with_model(dam.model("{hub}\n{others}", "{pipes}\nP3 Hill Tip 30 50 140", dam.homes), () => {
    hill = " Hill            1420            0.25            HOMES"
    expect inlined("--max-height 5") == dam.model("{hub}\n{hill}", pipes, dam.homes)
    expect run_command("in -o out -m map --inline-demands --max-height 5").stderr
      .contains("0 for demand, 1 for height, 0 for distance")
  })
}

test "--inline-demands leaves a junction with two patterns as it is without it" with scenarios {
  lines = each(
    "Hub 1400 1 HOMES\nTip 1402 2 SHOPS",
    "Hub 1400 1 HOMES\nTip 1402 2",
    "Hub 1400 9 HOMES\nTip 1402\n[DEMANDS]\nHub 1.0 HOMES ;flats\nHub 0 FARMS\nHub 2 SHOPS",
    "Hub 1400\nTip 1402\n[DEMANDS]\nHub 1 HOMES\nHub -1 SHOPS",
  )
  with_model(dam.model(lines, dam.to_tip, dam.homes), () => {
    expect inlined() == read_file("plain")
  })
}

test "--inline-demands drops a placeholder only with its junction's other lines" with scenarios {
  junctions = "Hub 10\nTip 10"
  demands = "[DEMANDS]\nHub 1 DAY\nTip 0 FIRE ;school\n"
  with_model(dam.model(junctions, dam.to_tip, "{demands}{dam.homes}"), () => {
    hub = " Hub             10              1               DAY"
    expect inlined() == dam.model(hub, dam.to_hub, "[DEMANDS]\n{dam.homes}")

    write_file("in", dam.model(junctions, dam.to_tip, "{demands}Tip 2 NIGHT\n{dam.homes}"))
    output = inlined()
    expect output == read_file("plain") and output.contains("FIRE")
  })
}

test "--inline-demands saves no sum that couldn't be read back" with scenarios {
  with_model(sketch.model_text("R-a", "[DEMANDS]\na 9e399 ;flats\na 9e399 ;shops"), () => {
    reason = "the demand has over 400 digits before or after its point"
    expect run_command("in -o out -m map --inline-demands")
      == refusal(1, "the reduced model wouldn't be valid: {reason}")
    expect read_file("out") is none and read_file("map") is none
  })
}

// What a junction's own line shows for its demands, or none if one pattern can't stand for them.
fn own_fields(demands: [Demand]) -> List<Text>? {
  sums = totals(demands.map(demand => Demand { ..demand, category: "" })).entry_list()
  if sums.is_empty() { return ["0"] }
  [only] = sums else return none
  size = only.value.abs()
  digits = "{size / 1000}.{(size % 1000).zero_pad(3)}".trim_end_chars("0").trim_suffix(".")
  "{if only.value < 0 { "-" } else { "" }}{digits} {only.key.1}".words().map(word => "{word}")
}

// A slow model of --inline-demands, which edits the model that was written without it.
fn inlined_by_hand(plain: Str) -> Text {
  listed = Listing.of(plain).under(["DEMANDS"]).map(row => demand_from(row[0], row[1..]))
  var text = "", heading = ""
  for line in plain.lines() {
    if line.starts_with("[") { heading = line }
    words: List<Text> = line.words().map(word => "{word}")
    demands = listed.filter(demand => words.first() == "{demand.at}")
    if not demands.is_empty() and own_fields(demands) is some(fields) {
      if heading == "[DEMANDS]" { continue }
      if heading == "[JUNCTIONS]" {
        text.add(" {(words[..2] + fields).map(field => field.pad_end(15)).join(" ").trim_end()}\n")
        continue
      }
    }

    text.add("{line}\n")
  }

  text
}

test "--inline-demands edits the plain model as its rules say, and changes nothing else" (
  town: Town,
  most_demand: u16?,
  kept: towns.Position?,
) {
  settings = Settings {
    keep: if kept is some(at) { ["{at}"] } else { [] },
    limits: Limits {
      demand: if most_demand is some(most) { ExactNumber.read("{most}e-3") } else { none },
    },
  }

  plain = simplify.simplify(town.text(), settings)
  inlined = simplify.simplify(town.text(), Settings { ..settings, inline_demands: true })
  expect inlined.model.utf8_lossy() == inlined_by_hand(plain.model.utf8_lossy())
  expect inlined.map == plain.map and inlined.summary == plain.summary
}

test "with --inline-demands, no demand changes its pattern or leaves its home" (town: Town) {
  outcome = outcome_for(town, Settings { inline_demands: true })
  before =
    town.demands().map(demand => Demand { ..demand, at: outcome.home[demand.at], category: "" })
  after = demands_in(outcome.model).map(demand => Demand { ..demand, category: "" })
  expect totals(after) == totals(before)
}
