// A formula for a pipe's resistance, in terms of its length L, diameter D and roughness C.
import scan { Scanner }
import ./inp { Line }
import ./network { Pipe }
import ./units { Units }

pub type Formula =
  | number(F64)
  | length
  | diameter
  | roughness
  | negative(Formula)
  | call(Function, Formula)
  | binary(Operator, Formula, Formula)
  | darcy_weisbach(units: Units, viscosity: F64)

pub type Function = sqrt | ln | log10
pub type Operator = add | subtract | multiply | divide | power

// Constant factors are left out of these, since they cancel.
const hazen_williams = "L / (C^1.852 * D^4.871)"
const chezy_manning = "L * C^2 / D^5.333"

// Returns the formula that was given, or else the one that the model's options name. EPANET's
// default is Hazen-Williams. The viscosity is only read if it's needed.
pub fn Formula.from_lines(lines: [Line], units: Units, given: Formula? = none) -> Formula {
  claim if succeeds and given is some(formula) { identical(result, formula) }

  line = lines.last_where(line => line.section == :options and line.has_keyword(0, "HEADL"))
    else return given else built_in(hazen_williams)
  if line.has_keyword(1, "H-W") { return given else built_in(hazen_williams) }
  if line.has_keyword(1, "C-M") { return given else built_in(chezy_manning) }
  if line.has_keyword(1, "D-W") {
    return given else Formula.darcy_weisbach(units, viscosity_in(lines, units))
  }

  fail line.invalid("the head-loss formula has to be H-W, D-W or C-M")
}

const water_viscosity = 1.022e-6  // at 20 degrees, in square metres a second
const foot = 0.3048               // in metres

// In square metres a second. As in EPANET, a value over 0.001 is a multiple of water's.
fn viscosity_in(lines: [Line], units: Units) -> F64 {
  line = lines.last_where(line => line.section == :options and line.has_keyword(0, "VISC"))
    else return water_viscosity
  value = line.float(1, "viscosity")
  if value <= 0.0 { fail line.invalid("the viscosity has to be above 0") }
  if value > 0.001 { return value * water_viscosity }
  match units {
    :metric => value
    :us => value * foot * foot
  }
}

fn built_in(text: Str) -> Formula {
  Formula.parse(text) catch _ { panic("a built-in formula is valid") }
}

// `narrowest` is the smallest diameter in the run that the pipe is part of, or stands for.
pub fn Formula.resistance(self, pipe: Pipe, narrowest: F64) -> F64 {
  match self {
    :number(value) => value
    :length => pipe.length
    :diameter => pipe.diameter
    :roughness => pipe.roughness
    :negative(operand) => -operand.resistance(pipe, narrowest)
    :call(function, argument) => function.apply(argument.resistance(pipe, narrowest))
    :binary(operator, left, right) =>
      operator.apply(left.resistance(pipe, narrowest), right.resistance(pipe, narrowest))
    :darcy_weisbach(units, viscosity) => darcy_weisbach(pipe, narrowest, units, viscosity)
  }
}

const velocity = 1.0  // in metres a second, which is usual for a main

// The units of diameter and of roughness. A US model's are inches, and thousandths of a foot.
table in_metres(units: Units) -> (F64, F64) {
  :metric => (0.001, 0.001)
  :us     => (0.0254, 0.0003048)
}

// The friction factor depends on the flow, and pipes in series all carry the same one. It's taken
// to be what gives the narrowest of them the usual velocity.
fn darcy_weisbach(pipe: Pipe, narrowest: F64, units: Units, viscosity: F64) -> F64 {
  (diameter_unit, roughness_unit) = in_metres(units)
  diameter = pipe.diameter * diameter_unit
  reynolds = velocity * (narrowest / pipe.diameter).powi(2) * diameter / viscosity
  relative_roughness = pipe.roughness * roughness_unit / diameter
  friction_factor(reynolds, relative_roughness) * pipe.length / diameter.powi(5)
}

// The Reynolds numbers at which laminar flow ends, and turbulent flow begins.
const laminar_limit = 2000.0
const turbulent_limit = 4000.0

// A friction factor, and how fast it changes with the Reynolds number.
data Friction { factor: F64, slope: F64 }

fn friction_factor(reynolds: F64, relative_roughness: F64) -> F64 {
  if reynolds <= laminar_limit { return laminar(reynolds).factor }
  if reynolds >= turbulent_limit { return swamee_jain(reynolds, relative_roughness).factor }

  // Hermite's cubic, which meets both in value and in slope.
  (start, end) = (laminar(laminar_limit), swamee_jain(turbulent_limit, relative_roughness))
  span = turbulent_limit - laminar_limit
  done = (reynolds - laminar_limit) / span
  left = 1.0 - done
  left * left * (start.factor * (1.0 + 2.0 * done) + start.slope * span * done)
    + done * done * (end.factor * (1.0 + 2.0 * left) - end.slope * span * left)
}

fn laminar(reynolds: F64) -> Friction {
  factor = 64.0 / reynolds
  Friction { factor, slope: -factor / reynolds }
}

fn swamee_jain(reynolds: F64, relative_roughness: F64) -> Friction {
  viscous = 5.74 / reynolds.pow(0.9)
  sum = relative_roughness / 3.7 + viscous
  factor = 0.25 / sum.log10().powi(2)
  Friction { factor, slope: 1.8 * factor * viscous / (reynolds * sum * sum.ln()) }
}

fn Function.apply(self, x: F64) -> F64 {
  match self {
    :sqrt => x.sqrt()
    :ln => x.ln()
    :log10 => x.log10()
  }
}

fn Operator.apply(self, x: F64, y: F64) -> F64 {
  match self {
    :add => x + y
    :subtract => x - y
    :multiply => x * y
    :divide => x / y
    :power => x.pow(y)
  }
}

pub fn Formula.parse(text: Str) -> Formula {
  var input = scan.new(text)
  formula = parse_sum(edit input) catch TooDeep(_) { fail input.error("it's nested too deeply") }
  if input.skip_to_token() is not none { fail input.error("expected +, -, *, / or ^") }
  formula
}

fn parse_sum(edit input: Scanner) -> Formula {
  var sum = parse_product(edit input)
  loop {
    operator: Operator = if input.eat_token("+") {
      :add
    } else if input.eat_token("-") {
      :subtract
    } else {
      return sum
    }

    sum = :binary(operator, sum, parse_product(edit input))
  }
}

fn parse_product(edit input: Scanner) -> Formula {
  var product = parse_factor(edit input)
  loop {
    operator: Operator = if input.eat_token("*") {
      :multiply
    } else if input.eat_token("/") {
      :divide
    } else {
      return product
    }

    product = :binary(operator, product, parse_factor(edit input))
  }
}

// As on paper, -D^2 is -(D^2), and 2^3^2 is 2^(3^2).
fn parse_factor(edit input: Scanner) -> Formula {
  max_depth 200

  if input.eat_token("-") { return :negative(parse_factor(edit input)) }
  base = parse_operand(edit input)
  if input.eat_token("^") { :binary(:power, base, parse_factor(edit input)) } else { base }
}

const digits = ascii_set("0123456789.")
const name_letters = ascii_set_where(c => c is 'a'..='z' | 'A'..='Z' | '0'..='9')

fn parse_operand(edit input: Scanner) -> Formula {
  if input.eat_token("(") { return parse_to_bracket(edit input) }

  start = input.offset()
  if not input.eat_while(digits).is_empty() {
    if input.eat("e") or input.eat("E") {
      _ = input.eat("-") or input.eat("+")
      input.skip_while(digits)
    }

    value =
      input.text_since(start).to_float() else fail input.error_at(start, "that isn't a number")
    return :number(value)
  }

  name = input.eat_while(name_letters).lower_ascii()
  if name == "l" { return :length }
  if name == "d" { return :diameter }
  if name == "c" { return :roughness }
  function = Function.from_name(name)
    else fail input.error_at(start, "expected a number, L, D, C, sqrt, ln or log10")
  input.expect_token("(")
  :call(function, parse_to_bracket(edit input))
}

fn parse_to_bracket(edit input: Scanner) -> Formula {
  inner = parse_sum(edit input)
  input.expect_token(")")
  inner
}
