// Puts the stages together. It takes bytes and returns bytes.
import ./audit
import ./audit_limits
import ./demand_map
import ./encoding { Charset, Encoding }
import ./formula { Formula }
import ./inp
import ./limits { Limits, Survey }
import ./model { Model }
import ./plan { Plan }
import ./protect
import ./reduction { Reduction }
import ./rewrite
import ./rounds
import ./supplies

pub data Settings {
  max_diameter: F64? = none,
  formula: Formula? = none,
  keep: List<Text> = [],  // the names of more nodes and links to keep
  limits: Limits = Limits {},
  inline_demands: Bool = false,
}

pub data Simplified { model: List<u8>, map: Text, summary: Text }

pub type Refusal =
  | no_junctions
  | nothing_to_keep(id: Text)
  | invalid_output(message: Text)  // as when demands add up to more digits than can be read

pub fn simplify(input: [u8], settings: Settings) -> Simplified {
  claim if succeeds {
    audit.is_faithful(bytes: result.model, may_inline: settings.inline_demands) returned true
  }

  claim if succeeds { audit.is_true_map(text: result.map) returned true }
  claim before reduction.reduce(marked, _, _, _) {
    any Model.parse(_) returned parsed { protect.keeps_what_is_controlled(marked, parsed.lines) }
  }

  // The reduction neither removes a supply that's marked, nor moves demand to it.
  claim before reduction.reduce(marked, demands, _, _) {
    any Model.parse(_) returned parsed { supplies.are_marked(marked, demands, parsed.lines) }
  }

  // Nothing that may be removed is linked to a node that couldn't take its demand.
  claim before reduction.reduce(marked, _, _, _) { protect.has_takers_all_round(marked) }

  // The reduction's own claims take these as given, so they have to be the user's and the model's.
  claim before reduction.reduce(_, demands, proposed, chosen) {
    any Model.parse(_, _, given) returned parsed {
      identical(given, settings.formula)
        and identical(demands, parsed.demands.entries[..])
        and identical(proposed.max_diameter, settings.max_diameter else parsed.units.small_diameter)
        and identical(chosen, settings.formula else parsed.formula)
    }
  }

  // Each row of the map is within the limits that the user gave.
  claim before demand_map.to_csv(mapped, moves) {
    settings.limits == Limits {}
      or any Survey.of(_, given) returned surveyed {
        identical(given, settings.limits) and every move in moves {
          audit_limits.may_move(surveyed, mapped.network.links, move.demand.junction, move.to)
        }
      }
  }

  (text, style) = encoding.decode(input)
  var model = prepared_model(text, style.charset, settings)
  max_diameter = settings.max_diameter else model.units.small_diameter
  reduced = if settings.limits.are_given() {
    reduce_within(settings.limits, edit model, max_diameter)
  } else {
    reduce(model, max_diameter)
  }

  output = checked_model(model, reduced, style, settings.inline_demands)
  Simplified { model: output, map: checked_map(model, reduced.reduction), summary: reduced.summary }
}

// Reads the model, marks what the user wants kept, and puts its sections in the order for writing.
fn prepared_model(text: Str, charset: Charset, settings: Settings) -> Model {
  from text

  var model = Model.parse(text, charset, settings.formula)
  if not model.network.nodes.any(node => node.kind == :junction) { fail Refusal.no_junctions }
  for id in settings.keep {
    if not protect.keep_named(edit model.network, id) { fail Refusal.nothing_to_keep(id) }
  }

  inp.put_definitions_first(edit model.lines)
  model
}

data Reduced { plan: Plan, reduction: Reduction, summary: Text }

fn reduce(model: Model, max_diameter: F64) -> Reduced {
  plan = Plan.find(model.network, max_diameter)
  after = reduction.reduce(model.network, model.demands.entries, plan, model.formula)
  Reduced { summary: summary_of(model, plan, after), plan, reduction: after }
}

// First marks the junctions that the limits keep. The summary has one more line, which counts them.
fn reduce_within(given: Limits, edit model: Model, max_diameter: F64) -> Reduced {
  survey = Survey.of(model, given)
  kept = rounds.junctions_to_keep(model.network, max_diameter, survey)
  for each in kept { protect.keep_junction(edit model.network, each.junction) }

  var reduced = reduce(model, max_diameter)
  home = reduced.reduction.contraction.home
  if not audit_limits.are_met(survey, model.network.links, reduced.plan.steps(), home) {
    panic("the reduction isn't within the limits")
  }

  reduced.summary.add("\n{rounds.tally(kept)}")
  reduced
}

fn summary_of(model: Model, plan: Plan, after: Reduction) -> Text {
  junctions = model.network.nodes.count(node => node.kind == :junction)
  pipes = model.network.links.count(link => link.kind is :pipe(_))
  removed = after.contraction.is_link_removed.count(is_removed => is_removed)
  small = "{plan.max_diameter} {model.units.diameter_unit}"
  """
    junctions: {junctions} -> {junctions - removed}
    pipes: {pipes} -> {pipes - removed}
    dead-end pipes trimmed (up to {small}): {plan.trimmed.size}
    runs joined: {plan.runs.size}
    """
}

// Writes the reduced model, and reads it back.
fn checked_model(
  model: Model,
  reduced: Reduced,
  style: Encoding,
  inline_demands: Bool,
) -> List<u8> {
  after = reduced.reduction
  output = style.encode(rewrite.reduced_lines(model, after, reduced.plan.runs, inline_demands))
  is_faithful = audit.is_faithful(output, style, model, after, inline_demands) catch e {
    fail Refusal.invalid_output(e.message)
  }

  if not is_faithful { panic("the reduced model wasn't written as it was planned") }
  output
}

// Writes the map, and reads it back.
fn checked_map(model: Model, after: Reduction) -> Text {
  map = demand_map.to_csv(model, after.moves)
  if not audit.is_true_map(map, model, after) { panic("the map wasn't written as it was planned") }
  map
}
