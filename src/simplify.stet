// Puts the stages together. It takes bytes and returns bytes.
import ./dead_ends
import ./demand_map
import ./encoding
import ./model { Model }
import ./protect
import ./reduction
import ./rewrite

pub data Settings {
  max_diameter: F64? = none,
  keep: List<Text> = [],  // the names of more nodes and links to keep
}

pub data Simplified { model: List<u8>, map: Text, summary: Text }

pub type Refusal = no_junctions | nothing_to_keep(Text)

pub fn simplify(input: [u8], settings: Settings) -> Simplified {
  (text, style) = encoding.decode(input)
  var model = Model.parse(text)
  if not model.network.nodes.any(node => node.kind == :junction) { fail Refusal.no_junctions }
  for id in settings.keep {
    if not protect.keep_named(edit model.network, id) { fail Refusal.nothing_to_keep(id) }
  }

  network = model.network
  max_diameter = settings.max_diameter else model.units.small_diameter
  steps = dead_ends.find(network, max_diameter)
  reduced = reduction.reduce(network.nodes, network.links, model.demands.entries, steps)

  junctions = network.nodes.count(node => node.kind == :junction)
  pipes = network.links.count(link => link.kind is :pipe(_))
  summary = """
    junctions: {junctions} -> {junctions - steps.size}
    pipes: {pipes} -> {pipes - steps.size}
    dead-end pipes trimmed (up to {max_diameter} {model.units.diameter_unit}): {steps.size}
    """
  Simplified {
    model: style.encode(rewrite.reduced_lines(model, reduced)),
    map: demand_map.to_csv(model, reduced.contraction),
    summary,
  }
}
