// A formula for a pipe's resistance, in terms of its length L, diameter D and roughness C.
import scan { Scanner }
import ./darcy_weisbach
import ./network { Pipe }
import ./units { Units }

pub type Formula =
  | number(F64)
  | length
  | diameter
  | roughness
  | negative(Formula)
  | call(Function, Formula)
  | binary(Operator, Formula, Formula)
  | darcy_weisbach(units: Units, viscosity: F64)

pub type Function = sqrt | ln | log10
pub type Operator = add | subtract | multiply | divide | power

// Constant factors are left out of these, since they cancel.
pub fn Formula.hazen_williams() -> Formula { built_in("L / (C^1.852 * D^4.871)") }
pub fn Formula.chezy_manning() -> Formula { built_in("L * C^2 / D^5.333") }

fn built_in(text: Str) -> Formula {
  Formula.parse(text) catch _ { panic("a built-in formula is valid") }
}

// `narrowest` is the smallest diameter in the run that the pipe is part of, or stands for.
pub fn Formula.resistance(self, pipe: Pipe, narrowest: F64) -> F64 {
  match self {
    :number(value) => value
    :length => pipe.length
    :diameter => pipe.diameter
    :roughness => pipe.roughness
    :negative(operand) => -operand.resistance(pipe, narrowest)
    :call(function, argument) => function.apply(argument.resistance(pipe, narrowest))
    :binary(operator, left, right) =>
      operator.apply(left.resistance(pipe, narrowest), right.resistance(pipe, narrowest))
    :darcy_weisbach(units, viscosity) =>
      darcy_weisbach.resistance(pipe, narrowest, units, viscosity)
  }
}

fn Function.apply(self, x: F64) -> F64 {
  match self {
    :sqrt => x.sqrt()
    :ln => x.ln()
    :log10 => x.log10()
  }
}

fn Operator.apply(self, x: F64, y: F64) -> F64 {
  match self {
    :add => x + y
    :subtract => x - y
    :multiply => x * y
    :divide => x / y
    :power => x.pow(y)
  }
}

pub fn Formula.parse(text: Str) -> Formula {
  var input = scan.new(text)
  formula = parse_sum(edit input) catch TooDeep(_) { fail input.error("it's nested too deeply") }
  if input.skip_to_token() is not none { fail input.error("expected +, -, *, / or ^") }
  formula
}

fn parse_sum(edit input: Scanner) -> Formula {
  var sum = parse_product(edit input)
  loop {
    operator: Operator = if input.eat_token("+") {
      :add
    } else if input.eat_token("-") {
      :subtract
    } else {
      return sum
    }

    sum = :binary(operator, sum, parse_product(edit input))
  }
}

fn parse_product(edit input: Scanner) -> Formula {
  var product = parse_factor(edit input)
  loop {
    operator: Operator = if input.eat_token("*") {
      :multiply
    } else if input.eat_token("/") {
      :divide
    } else {
      return product
    }

    product = :binary(operator, product, parse_factor(edit input))
  }
}

// As on paper, -D^2 is -(D^2), and 2^3^2 is 2^(3^2).
fn parse_factor(edit input: Scanner) -> Formula {
  max_depth 200

  if input.eat_token("-") { return :negative(parse_factor(edit input)) }
  base = parse_operand(edit input)
  if input.eat_token("^") { :binary(:power, base, parse_factor(edit input)) } else { base }
}

const digits = ascii_set("0123456789.")
const name_letters = ascii_set_where(c => c is 'a'..='z' | 'A'..='Z' | '0'..='9')

fn parse_operand(edit input: Scanner) -> Formula {
  if input.eat_token("(") { return parse_to_bracket(edit input) }

  start = input.offset()
  if not input.eat_while(digits).is_empty() {
    if input.eat("e") or input.eat("E") {
      _ = input.eat("-") or input.eat("+")
      input.skip_while(digits)
    }

    value =
      input.text_since(start).to_float() else fail input.error_at(start, "that isn't a number")
    return :number(value)
  }

  name = input.eat_while(name_letters).lower_ascii()
  if name == "l" { return :length }
  if name == "d" { return :diameter }
  if name == "c" { return :roughness }
  function = Function.from_name(name)
    else fail input.error_at(start, "expected a number, L, D, C, sqrt, ln or log10")
  input.expect_token("(")
  :call(function, parse_to_bracket(edit input))
}

fn parse_to_bracket(edit input: Scanner) -> Formula {
  inner = parse_sum(edit input)
  input.expect_token(")")
  inner
}
