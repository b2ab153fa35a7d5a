// Opens the two inputs, and finds the names of their fields.
import cli
import system
import ./damage { Malformed }
import ./delimited { Dialect }
import ./pipes
import ./side { Side }
import ./source { Source }

// A block and its keys fit in a core's own cache.
const block_bytes = 256 * 1024

pub data SamePipe {}

// `sources` is indexed by Side.
pub data Inputs { sources: List<Source>, are_pipes: Bool = false }

pub fn Inputs.open(
  old_file: cli.FileOrDash,
  new_file: cli.FileOrDash,
  dialect: Dialect,
  max_record_bytes: Size,
) -> Inputs {
  if pipes.are_same_pipe(old_file, new_file) { fail SamePipe {} }
  are_pipes = pipes.may_be_pipe(old_file) and pipes.may_be_pipe(new_file)
  patience = if are_pipes { pipes.patience } else { forever }
  sources = [old_file, new_file].map(file => {
    Source.open(file.text(), file.path(), dialect, block_bytes, max_record_bytes, patience)
  })

  Inputs { sources, are_pipes }
}

pub fn Inputs.min_cores(self) -> Size {
  if @are_pipes { pipes.min_cores } else { 1 }
}

// Returns none only for an empty file that isn't meant to have a header. No row is consumed.
pub fn Inputs.field_names(edit self, side: Side, has_header: Bool) -> List<Text>? {
  {
    if @are_pipes { pipes.wait_for_first_block(edit @sources, side) }
    first_row = @sources[Int(side)].peek_row()
    if not has_header {
      return List.filled_by((try first_row).size, index => "{index + 1}")
    }

    header = first_row else fail Malformed { line: 1, flaw: :no_header }
    header.map(name => system.decode_file_name(name))  // This is the form that arguments come in.
  } catch Malformed(found) {
    fail found.in_file(@sources[Int(side)].name, 0)
  }
}
