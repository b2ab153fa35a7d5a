// Finds the first rows of two pipes that one program may be feeding. It may write all of one input
// before any of the other, so while one is silent, the other is read further and further ahead.
// Once the fields are known, `schedule` sees to that.
import tasks
import ./damage { Malformed }
import ./full_rows
import ./lead { Ahead, Lead }
import ./schedule { Inputs }
import ./side { Side }
import ./source { Source }
import ./units { mebibyte }

// A pipe that sends nothing for this long is silent, and not just slow.
pub const patience = 250ms

// One pipe may be read this far ahead though the other hasn't been silent.
const lead_blocks = 8
const lead_bytes = 2 * mebibyte

// Returns the values of one input's first row without consuming it, or none if it's empty.
pub fn peek_row(edit inputs: Inputs, side: Side) -> List<List<u8>>? {
  if inputs.sources[Int(side)].patience is not none {
    silence = tasks.Notify.new()
    tasks.each(edit inputs.sources, (index, input) => {
      if index == Int(side) {
        _ = input.look_ahead(0, () => silence.wake_all()) catch Malformed(found) {
          fail found.in_file(input.name, 0)
        }

        tasks.cancel_siblings()
      } else {
        // Trouble is met again in its turn, but a silent pipe may never let that come.
        read_ahead(edit input, silence) catch e {
          if silence.wait() is :woke { fail e }
        }
      }
    })
  }

  first_row(edit inputs.sources[Int(side)])
}

fn first_row(edit input: Source) -> List<List<u8>>? {
  input.peek_row() catch Malformed(found) { fail found.in_file(input.name, 0) }
}

// Each block is checked, so that what follows a flaw doesn't fill the memory.
fn read_ahead(edit input: Source, silence: tasks.Notify) {
  row = first_row(edit input) else return
  var lead = Lead.new(lead_blocks, lead_bytes), ahead = Ahead {}, lines = 0
  dialect = copy input.dialect
  {
    while input.look_ahead(ahead.blocks, () => {}) is some(block) {
      lines += full_rows.check(block, dialect, row.size)
      ahead.blocks += 1
      ahead.bytes += block.all_read().size
      while lead.is_used_up(ahead) {
        if silence.wait() is not :woke { return }
        lead.note_silence(ahead)
      }
    }
  } catch Malformed(found) {
    fail found.in_file(input.name, lines)
  }
}
