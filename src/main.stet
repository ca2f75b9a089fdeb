// The command: its options, its files and its exit codes.
import cli
import file_changes
import file_details
import io
import system
import ./equivalent { Unjoinable }
import ./formula { Formula }
import ./inp
import ./limits { Limit, Limits }
import ./simplify { Refusal, Settings }

// Makes an EPANET water model smaller, by trimming small dead ends and joining runs of pipes.
data Options {
  model: cli.File,
  out: cli.File,            // where to write the reduced model
  map: cli.File,            // where to write the map of moved demand, as CSV
  max_diameter: Diameter?,  // the widest dead-end pipe to trim (default: 100 mm, or 4 in)
  formula: Text?,           // a pipe's resistance, from its L, D and C (default: the model's own)
  keep: List<Text>,         // a junction or a pipe to keep as it is
  max_demand: Limit?,       // keep each junction whose own demand is over this
  max_height: Limit?,       // how far a removed junction may be above or below where it's mapped to
  max_distance: Limit?,     // how far demand may move, along the pipes
  inline_demands: Bool,     // show demand in [JUNCTIONS], where a junction has just one pattern
}

Options is cli.Cli {
  model as "MODEL",
  out as "-o --out FILE",
  map as "-m --map FILE",
  max_diameter as "-d --max-diameter DIAMETER",
  formula as "-f --formula FORMULA",
  keep as "-k --keep ID",
  max_demand as "--max-demand DEMAND",
  max_height as "--max-height HEIGHT",
  max_distance as "--max-distance DISTANCE",
  inline_demands as "--inline-demands"
}

type Diameter = F64 where it >= 0.0, "can't be negative"

table Trouble | exit_code: u8 {
  bad_model   | 1
  bad_usage   | 2
  not_written | 3
}

data Failure { trouble: Trouble, message: Text }

const same_outputs = "--out and --map are the same file"

// Nothing is saved to a file until it's known not to be the one that was read.
claim before save(out, _, map, _) {
  any io.read(original, _) returned _ {
    io.is_same_file(original, out) returned false and io.is_same_file(original, map) returned false
  }
}

// Nothing but `save` changes a file.
claim never uses files except [files.read, save]

fn run(options: Options) {
  // Only the checked outputs are saved, each to its own file, and a run that succeeds saves both.
  claim before save(out, model, map, rows) {
    identical(out, options.out.path())
      and identical(map, options.map.path())
      and any simplify.simplify(_, _) returned outputs {
        model == outputs.model and rows == outputs.map.bytes
      }
  }

  claim if succeeds { save returned _ }

  name = options.model.text()
  input = io.read(options.model.path()) catch e {
    fail Failure { trouble: :bad_usage, message: "{e}" }
  }

  require_different(options.model.path(), options.out.path(), "--out is the original model")
  require_different(options.model.path(), options.map.path(), "--map is the original model")
  if options.out.text() == options.map.text() {
    fail Failure { trouble: :bad_usage, message: same_outputs }
  }

  require_different(options.out.path(), options.map.path(), same_outputs)

  limits = Limits {
    demand: options.max_demand,
    height: options.max_height,
    distance: options.max_distance,
  }

  var settings = Settings {
    max_diameter: options.max_diameter,
    keep: options.keep,
    limits,
    inline_demands: options.inline_demands,
  }

  if options.formula is some(text) { settings.formula = parse_formula(text) }
  simplified = simplify.simplify(input, settings) catch e {
    fail match e {
      inp.Invalid(invalid) => Failure {
        trouble: :bad_model,
        message: "{name}:{invalid.line}: {invalid.message}",
      }
      Refusal(refusal) => explain(refusal, name)
      Unjoinable(unjoinable) => explain_unjoinable(unjoinable)
    }
  }

  save(options.out.path(), simplified.model, options.map.path(), simplified.map) catch io.Error(e) {
    fail Failure { trouble: :not_written, message: "{e}" }
  }

  io.print_error(simplified.summary)
}

fn parse_formula(text: Str) -> Formula {
  Formula.parse(text) catch e {
    fail Failure { trouble: :bad_usage, message: "--formula, column {e.column}: {e.message}" }
  }
}

fn explain(refusal: Refusal, name: Str) -> Failure {
  (trouble, message): (Trouble, Text) = match refusal {
    :no_junctions => (:bad_model, "{name}: there are no junctions in it")
    :nothing_to_keep(id) => (:bad_usage, "--keep: there's no node or link {id}")
    :invalid_output(reason) => (:bad_model, "the reduced model wouldn't be valid: {reason}")
  }

  Failure { trouble, message }
}

fn explain_unjoinable(unjoinable: Unjoinable) -> Failure {
  id = unjoinable.pipe
  message = match unjoinable.reason {
    :bad_resistance(_) => "the formula doesn't give pipe {id} a positive resistance"
    :no_diameter => "no diameter gives one pipe the resistance of the run through pipe {id}"
  }

  Failure { trouble: :bad_model, message }
}

fn require_different(first: Path, second: Path, message: Str) {
  is_same = io.is_same_file(first, second) catch e {
    fail Failure { trouble: :bad_usage, message: "{e}" }
  }

  if is_same { fail Failure { trouble: :bad_usage, message } }
}

// Neither file is replaced until both outputs have been written in full. Then the map goes first,
// so that there's never a new model without its map.
fn save(out: Path, model: [u8], map: Path, rows: [u8]) {
  claim before with_draft(path, bytes, _) {
    (identical(path, out) and bytes == model) or (identical(path, map) and bytes == rows)
  }

  claim before send(path, bytes) {
    (identical(path, out) and bytes == model) or (identical(path, map) and bytes == rows)
  }

  claim before io.remove(removed, _) {
    io.is_same_file(out, map) returned true and any file_details.resolve_link(link) returned file {
      identical(link, map) and identical(removed, file)
    }
  }

  claim if succeeds {
    with_draft(out, _, _) returned _ and with_draft(map, _, _) returned _
  }

  claim never uses files except [files.read, with_draft, send, io.remove]

  with_draft(out, model, has_model_draft => {
    with_draft(map, rows, has_map_draft => {
      if not has_map_draft { send(map, rows) }
      if not has_model_draft { send(out, model) }
    })

    // Two names for a new file can only be told to be the same once it exists.
    if io.is_same_file(out, map) {
      io.remove(file_details.resolve_link(map))
      fail Failure { trouble: :bad_usage, message: same_outputs }
    }
  })
}

// Writes the bytes to a temporary file, which takes the place of `path` if `then` succeeds. `then`
// is told whether there's such a draft, since a pipe, a device or a standard stream can't have one.
fn with_draft<E>(path: Path, bytes: [u8], then: fn(Bool) fails E | io.Error) {
  claim before file_changes.save_by_writer(target, _, _) { identical(target, path) } except [then]
  claim never uses files except [
    files.read,
    file_changes.save_by_writer,
    file_changes.Writer.add,
    file_changes.Writer.sync,
    then,
  ]

  // A save refuses a link to a standard stream too, but it would print a warning.
  _ = file_details.resolve_link(path) catch io.Error { reason: :denied, .. } { return then(false) }

  var has_draft = false
  file_changes.save_by_writer(path, draft => {
    has_draft = true
    draft.add(bytes)
    draft.sync()
    then(true)
  }) catch io.Error(e) {
    if has_draft or e.reason is not (:invalid | :not_file) { fail e }
    then(false)
  }
}

fn send(path: Path, bytes: [u8]) {
  claim before io.save_or_print(out, _) { out is some(target) and identical(target, path) }
  claim never uses files except [io.save_or_print]

  // If its reader left, a print would end the program at once, and leave the other output's draft.
  if path.display() is "/dev/stdout" | "/dev/fd/1" {
    io.write_stdout(bytes)
  } else {
    io.save_or_print(path, add => add(bytes))
  }
}

fn main() -> u8 {
  options = cli.read<Options>("pipetrim") catch e { return cli.report(e) }
  run(options) catch e {
    return io.report(e.trouble.exit_code, "pipetrim: {system.unquoted_line(e.message)}")
  }

  0
}
