// Everything that's read from a model's text.
import ./demands { Demands }
import ./encoding { Charset }
import ./formula { Formula }
import ./inp { Line }
import ./network { Network }
import ./options
import ./protect
import ./supplies
import ./units { Units }

pub data Model {
  lines: List<Line>,
  network: Network,
  demands: Demands,
  units: Units,
  formula: Formula,
}

// `charset` is what the text was decoded from. A formula that's given replaces the model's own.
pub fn Model.parse(text: Str, charset: Charset = :utf8, given: Formula? = none) -> Model {
  from text

  claim if succeeds {
    protect.keeps_what_is_controlled(result.network, result.lines)
      and protect.has_takers_all_round(result.network)
  }

  claim if succeeds {
    supplies.are_marked(result.network, result.demands.entries, result.lines)
  }

  lines = inp.split_lines(text)
  inp.refuse_stray_marks(text, lines, charset)
  var network = Network.from_lines(lines)
  demands = Demands.from_lines(lines, network)
  protect.mark_dependencies(edit network, lines, charset)
  supplies.mark(edit network, demands.entries, lines)
  protect.mark_neighbours(edit network)
  units = options.units_in(lines)
  Model { lines, network, demands, units, formula: options.formula_in(lines, units, given) }
}
