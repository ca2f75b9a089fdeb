// Puts the stages together.
import ./dead_ends
import ./model { Model }
import ./reduction
import ./rewrite

pub data Settings { max_diameter: F64 }

pub data Simplified { lines: List<Text> }

pub fn simplify(model: Model, settings: Settings) -> Simplified {
  network = model.network
  steps = dead_ends.find(network, settings.max_diameter)
  reduced = reduction.reduce(network.nodes, network.links, model.demands.entries, steps)
  Simplified { lines: rewrite.reduced_lines(model, reduced) }
}
