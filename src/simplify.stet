// Puts the stages together. It takes bytes and returns bytes.
import ./audit
import ./audit_limits
import ./demand_map
import ./encoding
import ./formula { Formula }
import ./inp
import ./limits { Kept, Limits, Survey }
import ./model { Model }
import ./plan { Plan }
import ./protect
import ./reduction
import ./rewrite
import ./rounds

pub data Settings {
  max_diameter: F64? = none,
  formula: Formula? = none,
  keep: List<Text> = [],  // the names of more nodes and links to keep
  limits: Limits = Limits {},
  inline_demands: Bool = false,
}

pub data Simplified { model: List<u8>, map: Text, summary: Text }

pub type Refusal =
  | no_junctions
  | nothing_to_keep(id: Text)
  | invalid_output(message: Text)  // as when demands add up to more digits than can be read

pub fn simplify(input: [u8], settings: Settings) -> Simplified {
  claim if succeeds {
    audit.is_faithful(bytes: result.model, may_inline: settings.inline_demands) returned true
  }

  claim if succeeds { audit.is_true_map(text: result.map) returned true }
  claim before reduction.reduce(marked, _, _, _) {
    any Model.parse(_) returned parsed { protect.keeps_what_is_controlled(marked, parsed.lines) }
  }

  // The reduction neither removes a junction that's marked like this, nor moves demand to it.
  claim before reduction.reduce(marked, demands, _, _) {
    any Model.parse(_) returned parsed { protect.fixes_supplies(marked, demands, parsed.lines) }
  }

  // Nothing that may be removed is linked to a node that couldn't take its demand.
  claim before reduction.reduce(marked, _, _, _) { protect.has_takers_all_round(marked) }

  // The reduction's own claims take these as given, so they have to be the user's and the model's.
  claim before reduction.reduce(_, demands, proposed, chosen) {
    any Model.parse(_, _, given) returned parsed {
      identical(given, settings.formula)
        and identical(demands, parsed.demands.entries[..])
        and identical(proposed.max_diameter, settings.max_diameter else parsed.units.small_diameter)
        and identical(chosen, settings.formula else parsed.formula)
    }
  }

  // Each row of the map is within the limits that the user gave.
  claim before demand_map.to_csv(mapped, moves) {
    settings.limits == Limits {}
      or any Survey.of(_, given) returned surveyed {
        identical(given, settings.limits) and every move in moves {
          audit_limits.may_move(surveyed, mapped.network.links, move.demand.junction, move.to)
        }
      }
  }

  (text, style) = encoding.decode(input)
  var model = Model.parse(text, style.charset, settings.formula)
  if not model.network.nodes.any(node => node.kind == :junction) { fail Refusal.no_junctions }
  for id in settings.keep {
    if not protect.keep_named(edit model.network, id) { fail Refusal.nothing_to_keep(id) }
  }

  inp.put_definitions_first(edit model.lines)
  max_diameter = settings.max_diameter else model.units.small_diameter
  survey = if settings.limits.are_given() { Survey.of(model, settings.limits) } else { none }
  var kept = List<Kept>()
  if survey is some(surveyed) {
    kept = rounds.junctions_to_keep(model.network, max_diameter, surveyed)
    for each in kept { protect.keep_junction(edit model.network, each.junction) }
  }

  network = model.network
  plan = Plan.find(network, max_diameter)
  reduced = reduction.reduce(network, model.demands.entries, plan, model.formula)
  if survey is some(surveyed)
      and not audit_limits.are_met(
        surveyed,
        network.links,
        plan.steps(),
        reduced.contraction.home,
      ) {
    panic("the reduction isn't within the limits")
  }

  output = style.encode(rewrite.reduced_lines(model, reduced, plan.runs, settings.inline_demands))
  is_faithful = audit.is_faithful(output, style, model, reduced, settings.inline_demands) catch e {
    fail Refusal.invalid_output(e.message)
  }

  if not is_faithful { panic("the reduced model wasn't written as it was planned") }

  map = demand_map.to_csv(model, reduced.moves)
  if not audit.is_true_map(map, model, reduced) {
    panic("the map wasn't written as it was planned")
  }

  junctions = network.nodes.count(node => node.kind == :junction)
  pipes = network.links.count(link => link.kind is :pipe(_))
  removed = reduced.contraction.is_link_removed.count(is_removed => is_removed)
  var summary = """
    junctions: {junctions} -> {junctions - removed}
    pipes: {pipes} -> {pipes - removed}
    dead-end pipes trimmed (up to {max_diameter} {model.units.diameter_unit}): {plan.trimmed.size}
    runs joined: {plan.runs.size}
    """
  if survey is not none { summary.add("\n{rounds.tally(kept)}") }
  Simplified { model: output, map, summary }
}
