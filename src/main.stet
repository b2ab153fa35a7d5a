// migdiff OLD NEW
//
// Opens the two files, cancels their records against each other, and reports on what's left.
import cli
import cores
import io
import system
import ./cancel
import ./comparison { Comparison }
import ./damage { BadInput }
import ./inputs { Inputs, SamePipe }
import ./leeway { Leeway }
import ./options { Options }
import ./report { Report }
import ./schema { Mismatch, Rules, Schema }

// Only one core at a time can read each file, and that can't keep more than this many busy.
const max_canceling_cores = 16

// These are the exit codes of diff and cmp.
const exit_same: u8 = 0
const exit_different: u8 = 1
const exit_trouble: u8 = 2

// Two exports that failed look like this, so it mustn't pass for a match.
data BothEmpty {}

fn read_schema(edit inputs: Inputs, has_header: Bool, rules: Rules) -> Schema {
  match (inputs.field_names(:old_file, has_header), inputs.field_names(:new_file, has_header)) {
    (some(old_names), some(new_names)) => Schema.new(old_names, new_names, rules)
    (some(names), none) | (none, some(names)) => Schema.new(names, names, rules)
    (none, none) => fail BothEmpty {}
  }
}

fn compare(given: Options) -> u8 {
  // Nothing is printed until both files have been counted without a failure.
  claim before io.write_stdout(_) { cancel.run returned _ and cancel.run never failed }
  claim if succeeds {
    any Comparison.new(_, _, _) returned found {
      result == if is_permutation(found.olds, found.news) { exit_same } else { exit_different }
    }
  }

  format = given.format()
  var inputs = Inputs.open(given.old_file, given.new_file, format.dialect, given.max_record_bytes())
  fields = read_schema(edit inputs, format.has_header, given.rules())
  core_count = cores.count().clamp(inputs.min_cores(), max_canceling_cores)
  totals = cancel.run(take inputs.sources, format, fields, core_count)
  leeway = Leeway {
    field_count: fields.names.size,
    max_fields: given.max_field_count(),
    anchors: fields.anchors,
  }

  found = Comparison.new(totals, leeway, given.examples)
  outcome = Report {
    names: fields.names,
    dialect: format.dialect,
    found,
    has_anchors: not fields.anchors.is_empty(),
    max_examples: given.examples,
    max_chars: given.max_chars(),
  }

  io.write_stdout(outcome.text())
  if found.is_same() { exit_same } else { exit_different }
}

fn main() -> u8 {
  claim every compare(_) returned code { result == code }
  claim if compare failed _ { result == exit_trouble }

  given = cli.read<Options>("migdiff") catch e { return cli.report(e) }
  compare(given) catch e {
    message = match e {
      BadInput(bad) => bad.message()
      Mismatch(mismatch) => mismatch.message()
      SamePipe(_) => "both files are the same pipe, which can be read only once"
      BothEmpty(_) => "both files are empty"
      io.Error(failure) => failure.unquoted()
    }

    io.report(exit_trouble, "migdiff: {system.unquoted_line(message)}")
  }
}
