// Two pipes need care, since one program may be feeding both. It may write all of one input before
// any of the other, so the comparison can never just wait for one of them.
//
// Instead, a read gives up after a short `patience`, and each such silence lets the other input
// have a longer `Lead`. This module does that until the first rows have come and the fields are
// known. After that, `schedule` does.
import cli
import io
import tasks
import ./damage { Malformed }
import ./full_rows
import ./lead { Ahead, Lead }
import ./side { Side }
import ./source { Source }
import ./units { mebibyte }

// A pipe that sends nothing for this long is silent, and not just slow.
pub const patience = 250ms

// While one core waits for a pipe, there has to be another to read the other pipe.
pub const min_cores = 2

// This is a pipe's usual lead, until the other has sent its first block.
const lead_blocks = 8
const lead_bytes = 2 * mebibyte

// A pipe gives each byte to only one of its readers, whatever names they know it by.
pub fn are_same_pipe(first: cli.FileOrDash, second: cli.FileOrDash) -> Bool {
  (some(one), some(other)) = (stat_of(first), stat_of(second)) else return false
  one.kind is :pipe | :socket and one.is_same_file(other)
}

// Anything but a regular file may have a writer that's waiting for it to be read.
pub fn may_be_pipe(file: cli.FileOrDash) -> Bool { stat_of(file)?.kind != :file }

fn stat_of(file: cli.FileOrDash) -> io.Stat? { io.stat(file.path() else "/dev/stdin") }

// Waits until one side has sent its first block or ended, and meanwhile reads the other ahead. A
// flaw in that first block fails as `Malformed`.
pub fn wait_for_first_block(edit sources: [Source], side: Side) {
  silence = tasks.Notify.new()
  tasks.each(edit sources, (index, input) => {
    if index == Int(side) {
      _ = input.look_ahead(0, () => silence.wake_all())
      tasks.cancel_siblings()
    } else {
      // Trouble is met again in its turn, but a silent pipe may never let that come.
      read_ahead(edit input, silence) catch e {
        if silence.wait() is :woke { fail e }
      }
    }
  })
}

// Each block is checked, so that what follows a flaw doesn't fill the memory.
fn read_ahead(edit input: Source, silence: tasks.Notify) {
  var lead = Lead.new(lead_blocks, lead_bytes), ahead = Ahead {}, lines = 0
  {
    (dialect, some(first_row)) = (input.dialect, input.peek_row()) else return
    while input.look_ahead(ahead.blocks, () => {}) is some(block) {
      lines += full_rows.check(block, dialect, first_row.size)
      ahead.blocks += 1
      ahead.bytes += block.all_read().size
      while lead.is_used_up(ahead) {
        if silence.wait() is not :woke { return }
        lead.note_silence(ahead)
      }
    }
  } catch Malformed(found) {
    fail found.in_file(input.name, lines)
  }
}
