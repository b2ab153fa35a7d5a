// Says how far one input may be read ahead of the other.
//
// What's read ahead takes memory, so a lead is usually short. But one program may be feeding both
// inputs, and be waiting for room in one pipe before it writes to the other. So a lead grows for as
// long as the other pipe stays silent.

// It takes a silence to find out that a lead is too short, so a few have to be enough for any.
const growth_per_silence = 4

// The blocks of one input that have been read and are waiting, after those that have `passed` on.
pub data Ahead { passed: Size = 0, blocks: Size = 0, bytes: Size = 0 }

// A block is large if it has a long record, or very many short ones, so there are two limits.
pub type Lead {
  usual_blocks: Size,
  usual_bytes: Size,
  stretch: Size = 1,  // how many times more than usual may wait
  passed_at_stretch: Size = 0,
}

pub fn Lead.new(usual_blocks: Size, usual_bytes: Size) -> Lead {
  Lead { usual_blocks, usual_bytes }
}

// Reading has to pause while this is true.
pub fn Lead.is_used_up(self, ahead: Ahead) -> Bool {
  ahead.blocks > @usual_blocks * @stretch or ahead.bytes >= @usual_bytes * @stretch
}

// Call this each time that the other input has been silent.
pub fn Lead.note_silence(edit self, ahead: Ahead) {
  if not @is_used_up(ahead) { return }

  // This starts over if the inputs have flowed since last time, or else a long run's pauses would
  // add up to a lead that had no bound.
  has_flowed = ahead.passed - @passed_at_stretch > ahead.blocks
  @stretch = growth_per_silence * if has_flowed { 1 } else { @stretch }
  @passed_at_stretch = ahead.passed
}

test "a silence lengthens a lead only if it's used up, in blocks or in bytes" {
  var lead = Lead.new(2, 100)
  lead.note_silence(Ahead { blocks: 2, bytes: 99 })
  ahead = each(Ahead { blocks: 3 }, Ahead { blocks: 1, bytes: 100 })
  expect lead.is_used_up(ahead)

  lead.note_silence(ahead)
  expect not lead.is_used_up(Ahead { blocks: 8, bytes: 399 })
  expect lead.is_used_up(Ahead { blocks: 9 }) and lead.is_used_up(Ahead { bytes: 400 })
}
