// Sizes the one pipe that stands in for a run of them.
import ./formula { Formula }
import ./network { Link, Network, Pipe }
import ./plan { share_no_pipe }
import ./runs { Run }

// The formula doesn't give this pipe a positive resistance, or no diameter gives the run's.
pub type Unsolvable = bad_resistance(Size) | no_diameter

// `pipe` is the name of the pipe that's at fault, or else of the run's survivor.
pub data Unjoinable { pipe: Text, reason: Unsolvable }

// Returns the new sizes of each run's surviving pipe.
pub fn join(network: Network, pipe_runs: [Run], formula: Formula) -> Map<Size, Pipe> {
  proved require share_no_pipe(pipe_runs)

  claim if succeeds { has_joined_sizes(result, pipe_runs, network.links, formula) }

  var joined = Map<Size, Pipe>()
  for done, run in pipe_runs {
    invariant has_joined_sizes(joined, pipe_runs[..done], network.links, formula)

    survivor = run.pipes[run.survivor]
    pipes = run.pipes.map(link => network.pipe(link))
    prove identical(pipes, run.pipes.map(link => sizes_of(network.links, link)))
    joined[survivor] = pipe_for(pipes, formula) catch reason {
      blamed = if reason is :bad_resistance(at) { run.pipes[at] } else { survivor }
      fail Unjoinable { pipe: network.links[blamed].id, reason }
    }
  }

  joined
}

// Each run's survivor has the resistance of all of the run's pipes, and no other link is resized.
pub spec fn has_joined_sizes(
  joined: Map<Size, Pipe>,
  pipe_runs: [Run],
  links: [Link],
  formula: Formula,
) -> Bool {
  (every run in pipe_runs {
    joined.get(run.pipes[run.survivor]) is some(pipe)
      and stands_for(pipe, run.pipes.map(link => sizes_of(links, link)), formula)
  })
    and every link, _ in joined {
      any run in pipe_runs { run.pipes[run.survivor] == link }
    }
}

// To within 0.001%.
spec fn stands_for(joined: Pipe, run: [Pipe], formula: Formula) -> Bool {
  narrowest = narrowest_of(run)
  total = run.sum(pipe => formula.resistance(pipe, narrowest))
  (formula.resistance(joined, narrowest) / total - 1.0).abs() <= 1e-5
}

// A sound plan's runs hold only pipes.
spec fn sizes_of(links: [Link], at: Int) -> Pipe {
  if links.get(at) is some(link) and link.kind is :pipe(pipe) { return pipe }
  Pipe { length: 0.0, diameter: 0.0, roughness: 0.0 }
}

// The new pipe has the run's length and its longest pipe's roughness, and whatever diameter gives
// it the run's resistance.
pub fn pipe_for(run: [Pipe], formula: Formula) -> Pipe {
  require not run.is_empty()

  claim if succeeds { stands_for(result, run, formula) }

  narrowest = narrowest_of(run)
  if run.find_where(pipe => not is_positive(formula.resistance(pipe, narrowest))) is some(at) {
    fail Unsolvable.bad_resistance(at)
  }

  // Resistances in series add up.
  target = run.sum(pipe => formula.resistance(pipe, narrowest))
  longest = run.max_by(pipe => pipe.length) else panic("the run isn't empty")
  var joined = Pipe { ..longest, length: rounded(run.sum(pipe => pipe.length), digits: 12) }
  if not is_close(formula.resistance(joined, narrowest), target) {
    joined.diameter = rounded(solve_diameter(joined, formula, narrowest, target), digits: 7)
  }

  // A minor loss goes with the square of the velocity, so with the diameter to the power of -4.
  minor_loss = run.sum(pipe => pipe.minor_loss * (joined.diameter / pipe.diameter).powi(4))
  joined.minor_loss = rounded(minor_loss, digits: 7)

  is_writable = joined.length.is_finite() and joined.minor_loss.is_finite()
  if not is_writable or not is_close(formula.resistance(joined, narrowest), target) {
    fail Unsolvable.no_diameter
  }

  joined
}

fn narrowest_of(run: [Pipe]) -> F64 {
  var narrowest = F64.infinity()
  for pipe in run { narrowest = min(narrowest, pipe.diameter) }
  narrowest
}

// To within 0.001%.
fn is_close(resistance: F64, target: F64) -> Bool { (resistance / target - 1.0).abs() <= 1e-5 }

fn is_positive(x: F64) -> Bool { x > 0.0 and x.is_finite() }

// This assumes that a wider pipe has less resistance. If that's not so, the caller's check fails.
fn solve_diameter(pipe: Pipe, formula: Formula, narrowest: F64, target: F64) -> F64 {
  var low = pipe.diameter, high = pipe.diameter
  while low > 0.0 and formula.resistance(Pipe { ..pipe, diameter: low }, narrowest) < target {
    high = low
    low /= 2.0
  }

  while is_positive(high)
      and formula.resistance(Pipe { ..pipe, diameter: high }, narrowest) > target {
    low = high
    high *= 2.0
  }

  for _ in 0..40 {
    middle = (low + high) / 2.0
    if formula.resistance(Pipe { ..pipe, diameter: middle }, narrowest) > target {
      low = middle
    } else {
      high = middle
    }
  }

  high
}

// Rounds to significant digits here, so that the number that's checked is the one that's written.
fn rounded(x: F64, digits: Int) -> F64 {
  if not is_positive(x) { return x }
  magnitude = x.log10().floor().to_int() else panic("a float's logarithm is small")
  exponent = magnitude - digits + 1
  significand =
    (x / F64.from_decimal(1, magnitude) * F64.from_decimal(1, digits - 1)).round().to_int()
  if significand is some(whole) { F64.from_decimal(whole, exponent) } else { x }
}
