// The command: its options, its files and its exit codes.
import cli
import io
import system
import ./formula { Formula }
import ./inp
import ./simplify { Refusal, Settings }

// Makes an EPANET water model smaller, by trimming small dead ends and joining runs of pipes.
data Options {
  model: cli.File,
  out: cli.File,            // where to write the reduced model
  map: cli.File,            // where to write the map of moved demand, as CSV
  max_diameter: Diameter?,  // the widest dead-end pipe to trim (default: 100 mm, or 4 in)
  formula: Text?,           // a pipe's resistance, from its L, D and C (default: the model's own)
  keep: List<Text>,         // a junction or a pipe to keep as it is
}

Options is cli.Cli {
  model as "MODEL",
  out as "-o --out FILE",
  map as "-m --map FILE",
  max_diameter as "-d --max-diameter DIAMETER",
  formula as "-f --formula FORMULA",
  keep as "-k --keep ID"
}

type Diameter = F64 where it >= 0.0, "can't be negative"

table Trouble | exit_code: u8 {
  bad_model   | 1
  bad_usage   | 2
  not_written | 3
}

data Failure { trouble: Trouble, message: Text }

const same_outputs = "--out and --map are the same file"

// Nothing is saved to a file until it's known not to be the one that was read.
claim before save(output, _) {
  any io.read(original, _) returned _ { io.is_same_file(original, output) returned false }
}

// Nothing but `save` changes a file.
claim never uses files except [files.read, save]

fn run(options: Options) {
  // Only the checked outputs are saved, each to its own file, and a run that succeeds saves both.
  claim before save(path, bytes) {
    any simplify.simplify(_, _) returned outputs {
      (identical(path, options.map.path()) and bytes == outputs.map.bytes)
        or (identical(path, options.out.path()) and bytes == outputs.model)
    }
  }

  claim if succeeds {
    save(options.map.path(), _) returned _ and save(options.out.path(), _) returned _
  }

  name = options.model.text()
  input = io.read(options.model.path()) catch e {
    fail Failure { trouble: :bad_usage, message: "{e}" }
  }

  require_different(options.model.path(), options.out.path(), "--out is the original model")
  require_different(options.model.path(), options.map.path(), "--map is the original model")
  if options.out.text() == options.map.text() {
    fail Failure { trouble: :bad_usage, message: same_outputs }
  }

  require_different(options.out.path(), options.map.path(), same_outputs)

  var settings = Settings { max_diameter: options.max_diameter, keep: options.keep }
  if options.formula is some(text) { settings.formula = parse_formula(text) }
  simplified = simplify.simplify(input, settings) catch e {
    fail match e {
      inp.Invalid(invalid) => Failure {
        trouble: :bad_model,
        message: "{name}:{invalid.line}: {invalid.message}",
      }
      Refusal(refusal) => explain(refusal, name)
    }
  }

  // The map goes first, so that there's never a new model without its map. Two names for a new file
  // can only be told to be the same once it exists.
  save(options.map.path(), simplified.map)
  require_different(options.out.path(), options.map.path(), same_outputs)
  save(options.out.path(), simplified.model)
  io.print_error(simplified.summary)
}

fn parse_formula(text: Str) -> Formula {
  Formula.parse(text) catch e {
    fail Failure { trouble: :bad_usage, message: "--formula, column {e.column}: {e.message}" }
  }
}

fn explain(refusal: Refusal, name: Str) -> Failure {
  (trouble, message): (Trouble, Text) = match refusal {
    :no_junctions => (:bad_model, "{name}: there are no junctions in it")
    :nothing_to_keep(id) => (:bad_usage, "--keep: there's no node or link {id}")
    :bad_resistance(id) => (:bad_model, "the formula doesn't give pipe {id} a positive resistance")
    :invalid_output(reason) => (:bad_model, "the reduced model wouldn't be valid: {reason}")
    :no_diameter(id) =>
      (:bad_model, "no diameter gives one pipe the resistance of the run through pipe {id}")
  }

  Failure { trouble, message }
}

fn require_different(first: Path, second: Path, message: Str) {
  is_same = io.is_same_file(first, second) catch e {
    fail Failure { trouble: :bad_usage, message: "{e}" }
  }

  if is_same { fail Failure { trouble: :bad_usage, message } }
}

fn save(path: Path, bytes: [u8]) {
  claim before io.save_or_print(out, _) { out is some(target) and identical(target, path) }
  claim never uses files except [io.save_or_print]

  io.save_or_print(path, add => add(bytes)) catch e {
    fail Failure { trouble: :not_written, message: "{e}" }
  }
}

fn main() -> u8 {
  options = cli.read<Options>("pipetrim") catch e { return cli.report(e) }
  run(options) catch e {
    return io.report(e.trouble.exit_code, "pipetrim: {system.unquoted_line(e.message)}")
  }

  0
}
