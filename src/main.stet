// migdiff OLD NEW
//
// Opens the two files, cancels their records against each other, and reports on what's left.
import cli
import cores
import io
import system
import ./cancel
import ./comparison { Comparison }
import ./damage { BadInput }
import ./delimited { Format }
import ./leeway { Leeway }
import ./options { Options }
import ./pipes
import ./report { Report }
import ./schedule { Inputs }
import ./schema { Mismatch, Rules, Schema }
import ./side { Side }
import ./source { Source }

// A block and its keys fit in a core's own cache.
const block_bytes = 256 * 1024

// Only one core at a time can read each file, and that can't keep more than this many busy.
const max_canceling_cores = 16

// These are the exit codes of diff and cmp.
const exit_same: u8 = 0
const exit_different: u8 = 1
const exit_trouble: u8 = 2

data SamePipe {}

// Two exports that failed look like this, so it mustn't pass for a match.
data BothEmpty {}

// A pipe gives each byte to only one of its readers, whatever names they know it by.
fn are_same_pipe(first: cli.FileOrDash, second: cli.FileOrDash) -> Bool {
  (some(one), some(other)) = (stat_of(first), stat_of(second)) else return false
  one.kind is :pipe | :socket and one.is_same_file(other)
}

fn stat_of(file: cli.FileOrDash) -> io.Stat? { io.stat(file.path() else "/dev/stdin") }

// Anything but a regular file may have a writer that's waiting for it to be read.
fn may_be_pipe(file: cli.FileOrDash) -> Bool { stat_of(file)?.kind != :file }

fn open(file: cli.FileOrDash, given: Options, patience: Duration?) -> Source {
  Source.open(
    file.text(),
    file.path(),
    given.format().dialect,
    block_bytes,
    given.max_record_bytes(),
    patience,
  )
}

// Returns none only for an empty file that isn't meant to have a header.
fn field_names(edit inputs: Inputs, side: Side, format: Format) -> List<Text>? {
  first_row = pipes.peek_row(edit inputs, side)
  if not format.has_header {
    return List.filled_by((try first_row).size, index => "{index + 1}")
  }

  header = first_row
    else fail BadInput { file: inputs.sources[Int(side)].name, line: 1, flaw: :no_header }

  header.map(name => system.decode_file_name(name))  // This is the form that arguments come in.
}

fn read_schema(edit inputs: Inputs, format: Format, rules: Rules) -> Schema {
  match (field_names(edit inputs, :old_file, format), field_names(edit inputs, :new_file, format)) {
    (some(old_names), some(new_names)) => Schema.new(old_names, new_names, rules)
    (some(names), none) | (none, some(names)) => Schema.new(names, names, rules)
    (none, none) => fail BothEmpty {}
  }
}

fn compare(given: Options) -> u8 {
  // Nothing is printed until both files have been counted without a failure.
  claim before io.write_stdout(_) { cancel.run returned _ and cancel.run never failed }
  claim if succeeds {
    any Comparison.new(_, _, _) returned found {
      result == if is_permutation(found.olds, found.news) { exit_same } else { exit_different }
    }
  }

  if are_same_pipe(given.old_file, given.new_file) { fail SamePipe {} }
  format = given.format()
  are_pipes = may_be_pipe(given.old_file) and may_be_pipe(given.new_file)
  patience = if are_pipes { pipes.patience } else { none }
  var inputs =
    Inputs.new(open(given.old_file, given, patience), open(given.new_file, given, patience))

  fields = read_schema(edit inputs, format, given.rules())

  // While one core waits for a pipe, there has to be another to read the other pipe.
  core_count = cores.count().clamp(if are_pipes { 2 } else { 1 }, max_canceling_cores)
  totals = cancel.run(inputs, format, fields, core_count)
  leeway = Leeway {
    field_count: fields.names.size,
    max_fields: given.max_field_count(),
    anchors: fields.anchors,
  }

  found = Comparison.new(totals, leeway, given.examples)
  outcome = Report {
    names: fields.names,
    dialect: format.dialect,
    found,
    has_anchors: not fields.anchors.is_empty(),
    max_examples: given.examples,
    max_chars: given.max_chars(),
  }

  io.write_stdout(outcome.text())
  if found.is_same() { exit_same } else { exit_different }
}

fn main() -> u8 {
  claim every compare(_) returned code { result == code }
  claim if compare failed _ { result == exit_trouble }

  given = cli.read<Options>("migdiff") catch e { return cli.report(e) }
  compare(given) catch e {
    message = match e {
      BadInput(bad) => bad.message()
      Mismatch(mismatch) => mismatch.message()
      SamePipe(_) => "both files are the same pipe, which can be read only once"
      BothEmpty(_) => "both files are empty"
      io.Error(failure) => failure.unquoted()
    }

    io.report(exit_trouble, "migdiff: {system.unquoted_line(message)}")
  }
}
