// A pipe's resistance by Darcy and Weisbach, in laminar, transitional and turbulent flow.
import ./network { Pipe }
import ./units { Units }

pub const water_viscosity = 1.022e-6  // at 20 degrees, in square metres a second

const velocity = 1.0  // in metres a second, which is usual for a main

// The friction factor depends on the flow, and pipes in series all carry the same one. It's taken
// to be what gives the narrowest of them the usual velocity. The viscosity is in square metres
// a second.
pub fn resistance(pipe: Pipe, narrowest: F64, units: Units, viscosity: F64) -> F64 {
  metres = units.in_metres()
  diameter = pipe.diameter * metres.diameter
  reynolds = velocity * (narrowest / pipe.diameter).powi(2) * diameter / viscosity
  relative_roughness = pipe.roughness * metres.roughness / diameter
  friction_factor(reynolds, relative_roughness) * pipe.length / diameter.powi(5)
}

// The Reynolds numbers at which laminar flow ends, and turbulent flow begins.
const laminar_limit = 2000.0
const turbulent_limit = 4000.0

// A friction factor, and how fast it changes with the Reynolds number.
data Friction { factor: F64, slope: F64 }

fn friction_factor(reynolds: F64, relative_roughness: F64) -> F64 {
  if reynolds <= laminar_limit { return laminar(reynolds).factor }
  if reynolds >= turbulent_limit { return swamee_jain(reynolds, relative_roughness).factor }

  // Hermite's cubic, which meets both in value and in slope.
  (start, end) = (laminar(laminar_limit), swamee_jain(turbulent_limit, relative_roughness))
  span = turbulent_limit - laminar_limit
  done = (reynolds - laminar_limit) / span
  left = 1.0 - done
  left * left * (start.factor * (1.0 + 2.0 * done) + start.slope * span * done)
    + done * done * (end.factor * (1.0 + 2.0 * left) - end.slope * span * left)
}

fn laminar(reynolds: F64) -> Friction {
  factor = 64.0 / reynolds
  Friction { factor, slope: -factor / reynolds }
}

fn swamee_jain(reynolds: F64, relative_roughness: F64) -> Friction {
  viscous = 5.74 / reynolds.pow(0.9)
  sum = relative_roughness / 3.7 + viscous
  factor = 0.25 / sum.log10().powi(2)
  Friction { factor, slope: 1.8 * factor * viscous / (reynolds * sum * sum.ln()) }
}
