// A joined pipe loses the head that its run did. The formulas here are the textbook's, and share
// nothing with the program's on purpose.
import math { pi }
import server/scenarios { CommandResult, read_file, run_command, write_file }
import ../helpers/command { refusal, with_model }
import ../helpers/dam
import ../helpers/listing { Listing, real }
import ../helpers/outcomes { outcome_for }
import ../helpers/routes { Route, Stretch, direct_routes }
import ../helpers/sketch
import ../helpers/towns { Town }
import ../simplify { Settings }

// The cubic is drawn as a Bezier curve, with slopes that are measured and not derived.
fn friction_factor(reynolds: F64, roughness: F64) -> F64 {
  if reynolds <= 2000.0 { return 64.0 / reynolds }
  if reynolds >= 4000.0 { return swamee_jain(reynolds, roughness) }

  (start, end) = (64.0 / 2000.0, swamee_jain(4000.0, roughness))
  start_slope = 64.0 / 2000.5 - 64.0 / 1999.5
  end_slope = swamee_jain(4000.5, roughness) - swamee_jain(3999.5, roughness)
  var points = [start, start + start_slope * 2000.0 / 3.0, end - end_slope * 2000.0 / 3.0, end]
  for count in reverse 1..4 {
    for at in 0..count {
      points[at] += (points[at + 1] - points[at]) * (reynolds - 2000.0) / 2000.0
    }
  }

  points[0]
}

fn swamee_jain(reynolds: F64, roughness: F64) -> F64 {
  0.25 / (roughness / 3.7 + 5.74 / reynolds.pow(0.9)).log10().powi(2)
}

const water = 1.022e-6  // its viscosity at 20 degrees

// The textbook's head loss, in metres and seconds.
fn darcy_weisbach_loss(
  length: F64,
  diameter: F64,
  roughness: F64,
  flow: F64,
  viscosity: F64 = water,
) -> F64 {
  velocity = flow / (pi * diameter * diameter / 4.0)
  reynolds = velocity * diameter / viscosity
  friction = friction_factor(reynolds, roughness / diameter)
  friction * length / diameter * velocity * velocity / (2.0 * 9.81)
}

// The head that friction takes when the same flow passes through each of a route's pipes.
fn head_loss(town: Town, route: Route, flow: F64) -> F64 {
  route.pipes.sum(pipe => {
    (length, diameter, roughness) = (pipe.length, pipe.diameter, pipe.roughness)
    match town.head_loss {
      :hazen_williams => 10.67 * length * (flow / roughness).pow(1.852) / diameter.pow(4.871)
      :chezy_manning => 10.29 * length * (flow * roughness).powi(2) / diameter.pow(5.333)
      :darcy_weisbach => darcy_weisbach_loss(length, diameter, roughness, flow)
    }
  })
}

test "the remaining nodes have the same routes between them, which lose the same head" (
  town: Town,
) {
  outcome = outcome_for(town)
  original = Listing.of(town.text())
  for at in 0..12 {
    if not outcome.remains[at] { continue }
    var unmatched = direct_routes(town, outcome.model, at, outcome.remains)
    for before in direct_routes(town, original, at, outcome.remains) {
      // The water moves at 1 m/s in the narrowest pipe.
      narrowest = before.pipes.map(pipe => pipe.diameter).min() else panic("a route has a pipe")
      flow = pi * narrowest * narrowest / 4.0
      loss = head_loss(town, before, flow)
      errors = unmatched.map(after => {
        is_alike = (after.to, after.length) == (before.to, before.length)
          and (after.minor_loss - before.minor_loss).abs() <= before.minor_loss * 1e-6
        if is_alike { (head_loss(town, after, flow) / loss - 1.0).abs() } else { F64.infinity() }
      })

      best = errors.find_min_by(error => error) else panic("a route has been lost")
      expect errors[best] <= 1.001e-5
      _ = unmatched.remove(best)
    }

    expect unmatched.is_empty()
  }
}

test "a main with a short narrow part loses the same head once it's joined" {
  pipes = "1 a b 1000 315 0.0015\n2 b c 20 110 0.0015"
  text = "[JUNCTIONS]\na\nb\nc\n[PIPES]\n{pipes}\n[OPTIONS]\nUnits LPS\nHeadloss D-W"
  joined = Listing.of(simplify.simplify(text, Settings {}).model).under(["PIPES"])[0]
  flow = each(0.005, 0.01, 0.02)
  before =
    darcy_weisbach_loss(1000.0, 0.315, 1.5e-6, flow) + darcy_weisbach_loss(20.0, 0.11, 1.5e-6, flow)
  after = darcy_weisbach_loss(real(joined[3]), real(joined[4]) / 1000.0, 1.5e-6, flow)
  expect (after / before - 1.0).abs() <= 0.02
}

// From a service pipe to a trunk main, so that the flow may be laminar, turbulent or in between.
type Bore = Int where 0 <= it <= 40
data Piece { decimetres: u16, bore: Bore, roughness: u8 }

fn Piece.in_metres(self) -> Stretch {
  Stretch {
    length: (F64(@decimetres) + 1.0) / 10.0,
    diameter: 0.008 * 1.13.powi(@bore),
    roughness: F64(@roughness) * 2e-5,
  }
}

// A viscosity in tenths of water's, and whether the model gives it as a multiple of that.
data Fluid { tenths: Tenths, is_relative: Bool }
type Tenths = Int where 1 <= it <= 500

test "any Darcy-Weisbach run loses the same head once it's joined, at 1 m/s in its narrowest pipe" (
  pieces: [Piece; 3],
  fluid: Fluid?,
  is_metric: Bool,
) {
  run = pieces.map(piece => piece.in_metres())
  (unit, bore_unit) = if is_metric { (1.0, 0.001) } else { (0.3048, 0.0254) }
  var text = "[JUNCTIONS]\n0\n1\n2\n3\n[PIPES]\n"
  for at, pipe in run {
    sizes = "{pipe.length / unit} {pipe.diameter / bore_unit} {pipe.roughness * 1000.0 / unit}"
    text.add("{at} {at} {at + 1} {sizes}\n")
  }

  text.add("[OPTIONS]\nUnits {if is_metric { "LPS" } else { "GPM" }}\nHeadloss D-W\n")
  var viscosity = water
  if fluid is some(given) {
    ratio = F64(given.tenths) / 10.0
    viscosity *= ratio
    text.add("Viscosity {if given.is_relative { ratio } else { viscosity / (unit * unit) }}\n")
  }

  output = simplify.simplify(text, Settings { max_diameter: 0.0 })
  [row] = Listing.of(output.model).under(["PIPES"]) else panic("the run is joined")
  narrowest = run.map(pipe => pipe.diameter).min() else panic("it has pipes")
  flow = pi * narrowest * narrowest / 4.0
  before = run.sum(pipe => {
    darcy_weisbach_loss(pipe.length, pipe.diameter, pipe.roughness, flow, viscosity)
  })

  after = darcy_weisbach_loss(
    real(row[3]) * unit,
    real(row[4]) * bore_unit,
    real(row[5]) * unit / 1000.0,
    flow,
    viscosity,
  )
  expect (after / before - 1.0).abs() <= 1.001e-5
}

// Returns the diameter of the pipe that replaces two, each given as a length, a diameter and a
// roughness.
fn joined_diameter(first: Str, second: Str, options: Str = "") -> Text {
  pipes = "[PIPES]\n1 a b {first}\n2 b c {second}"
  text = "[JUNCTIONS]\na\nb\nc\n{pipes}\n[OPTIONS]\nUnits LPS\nHeadloss D-W\n{options}"
  output = simplify.simplify(text, Settings { max_diameter: 0.0 })
  Listing.of(output.model).under(["PIPES"])[0][4]
}

test "a main that's joined to a service pipe is sized for a flow that isn't turbulent" {
  expect real(joined_diameter("3000 315 3", "0.3 15 0.01")).to_fixed(1) == "95.4"
  expect joined_diameter("3000 315 3", "0.3 12 0.01") == "77.52653"
}

test "a Darcy-Weisbach run is sized for the model's viscosity" {
  expect joined_diameter("20 50 3", "1000 315 0.01") == "86.5369"
  expect joined_diameter("20 50 3", "1000 315 0.01", "Viscosity 1.5") == "88.21535"
}

test "a bad viscosity is refused, but only if the built-in Darcy-Weisbach formula applies"
    with scenarios {
  (value, message) = each(
    ("", "is missing"),
    ("thick", "isn't a number: thick"),
    ("nan", "isn't a number: nan"),
    ("1e999", "isn't a number: 1e999"),
    ("0", "has to be above 0"),
    ("-1", "has to be above 0"),
  )
  model = dam.model("Hub 10 1\nTip 10 2", dam.to_tip, options: "Viscosity 1\nViscosity {value}")
  with_model("{model}Headloss D-W", () => {
    expect run_command("in -o out -m map") == refusal(1, "in:11: the viscosity {message}")
    expect run_command("in -o out -m map -f L/D").exit_code == 0
    for other in ["", "Headloss H-W", "Headloss D-W\nHeadloss C-M"] {
      write_file("in", "{model}{other}")
      expect run_command("in -o out -m map").exit_code == 0
    }
  })
}

test "a supplied formula sizes the joined pipe" with scenarios {
  with_model(sketch.model_text("a-b/200/10 b-c/300/10"), () => {
    summary = """
      junctions: 3 -> 2
      pipes: 2 -> 1
      dead-end pipes trimmed (up to 100 mm): 0
      runs joined: 1

      """
    expect run_command("in -o out -m map -f L/D") == CommandResult { stderr: summary }
    expect sketch.squeezed(read_file("out") else "").contains("bc a c 20 240 140 0 Open")

    expect run_command("in -o out -m map -f L/Q")
      == refusal(2, "--formula, column 3: expected a number, L, D, C, sqrt, ln or log10")
    expect run_command("in -o out -m map -f D-250")
      == refusal(1, "the formula doesn't give pipe ab a positive resistance")
    expect run_command("in -o out -m map -f C")
      == refusal(1, "no diameter gives one pipe the resistance of the run through pipe bc")
  })
}

const short_run =
  "[JUNCTIONS]\nA 10\nB 10 0.5\nC 10\n[PIPES]\nP1 A B 10 200 0.1 2\nP2 B C 30 300 0.5\n"

// The viscosity isn't read with a supplied formula, even when the output is read back.
test "a run that a supplied formula joins is brought up to date in every section" with scenarios {
  tags = "[TAGS]\nNODE B corner\nLINK P1 AC\nLINK P2 uPVC\n"
  drawing = "[COORDINATES]\nA 0 0\nB 10 0\nC 10 30\n[VERTICES]\nP1 5 1\n"
  options = "[OPTIONS]\nUnits LPS\nHeadloss D-W\nViscosity thick\n"
  with_model("{short_run}{tags}{drawing}{options}", () => {
    result = run_command("in -o out -m map -f L/D")
    expect result.exit_code == 0 and result.stderr.ends_with("runs joined: 1\n")
    sizes = "40              266.6667        0.5             6.320991"
    expect read_file("out") == """
      [JUNCTIONS]
      A 10
      C 10
      [PIPES]
       P2              A               C               {sizes}        Open
      [TAGS]
      LINK P2 uPVC
      [COORDINATES]
      A 0 0
      C 10 30
      [VERTICES]
       P2              5               1
       P2              10              0
      {options}[DEMANDS]
       A               0.5


      """
  })
}

test "a formula's refusal names the pipe at fault, or else the run's survivor" with scenarios {
  with_model("{short_run}[OPTIONS]\nUnits LPS\n", () => {
    expect run_command("in -o out -m map -f D-250")
      == refusal(1, "the formula doesn't give pipe P1 a positive resistance")
    expect run_command("in -o out -m map -f 250-D")
      == refusal(1, "the formula doesn't give pipe P2 a positive resistance")
    expect run_command("in -o out -m map -f C")
      == refusal(1, "no diameter gives one pipe the resistance of the run through pipe P2")
  })
}

test "a bad Headloss option is refused even with a supplied formula" with scenarios {
  with_model("{short_run}[OPTIONS]\nUnits LPS\nHeadloss X\n", () => {
    expect run_command("in -o out -m map -f L/D")
      == refusal(1, "in:10: the head-loss formula has to be H-W, D-W or C-M")
  })
}
