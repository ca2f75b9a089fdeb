// Reads a model's [OPTIONS]. Where one is missing, EPANET's default applies.
import ./darcy_weisbach { water_viscosity }
import ./formula { Formula }
import ./inp { Line }
import ./units { Units }

// An option's last line is the one that counts, leaving out any that has too few fields.
fn last_line(lines: [Line], keyword: Str, min_fields: Int = 1) -> read Line? {
  from lines

  lines.last_where(line => {
    line.section == :options and line.has_keyword(0, keyword) and line.fields.size >= min_fields
  })
}

pub fn units_in(lines: [Line]) -> Units {
  line = last_line(lines, "UNIT") else return :us
  if line.has_any_keyword(1, ["LPS", "LPM", "MLD", "CMH", "CMD", "CMS", "SI"]) { return :metric }
  if line.has_any_keyword(1, ["CFS", "GPM", "MGD", "IMGD", "AFD"]) { return :us }
  fail line.invalid("there's no flow unit {line.field(1, "flow unit")}")
}

// The pattern that a demand follows if it names none. A line that has no name is skipped.
pub fn default_pattern_in(lines: [Line]) -> Str {
  line = last_line(lines, "PATT", min_fields: 2) else return "1"
  line.fields[1]
}

// Returns the formula that was given, or else the one that the model names. That name has to be
// valid either way, but the viscosity is only read if it's needed.
pub fn formula_in(lines: [Line], units: Units, given: Formula? = none) -> Formula {
  claim if succeeds and given is some(formula) { identical(result, formula) }

  head_loss = head_loss_in(lines)
  given else match head_loss {
    :hazen_williams => Formula.hazen_williams()
    :chezy_manning => Formula.chezy_manning()
    :darcy_weisbach => Formula.darcy_weisbach(units, viscosity_in(lines, units))
  }
}

type HeadLoss = hazen_williams | chezy_manning | darcy_weisbach

fn head_loss_in(lines: [Line]) -> HeadLoss {
  line = last_line(lines, "HEADL") else return :hazen_williams
  if line.has_keyword(1, "H-W") { return :hazen_williams }
  if line.has_keyword(1, "C-M") { return :chezy_manning }
  if line.has_keyword(1, "D-W") { return :darcy_weisbach }
  fail line.invalid("the head-loss formula has to be H-W, D-W or C-M")
}

// In square metres a second. As in EPANET, a value over 0.001 is a multiple of water's.
fn viscosity_in(lines: [Line], units: Units) -> F64 {
  line = last_line(lines, "VISC") else return water_viscosity
  value = line.float(1, "viscosity")
  if value <= 0.0 { fail line.invalid("the viscosity has to be above 0") }
  if value > 0.001 { return value * water_viscosity }
  metres = units.in_metres().length
  value * metres * metres
}
