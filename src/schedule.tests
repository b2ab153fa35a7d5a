import random
import system { FakeDisk }
import ./delimited { Dialect }
import ./encode { Encoder }
import ./normalize { Normalization }
import ./padded
import ./schema { Layout }
import ./source { Block }

with Fs, Disk, FileInfo, FileControl = FakeDisk.new()

fn source_of(name: Str, lines: [Text]) -> Source {
  io.save("./{name}", lines.join("\n"))
  Source.open(name, "./{name}", Dialect {}, 64, system.no_limit)
}

// Each row of the new file is far larger than one of the old, which has four bytes.
fn uneven_schedule(shard_count: Size) -> Schedule {
  ids = List.filled_by(500, id => "{id.to_radix(32, 2)},")
  sources: List<Source> = [
    source_of("a", ids),
    source_of("b", ids.map(id => "{id}a remark which is ignored")),
  ]

  Schedule.new(sources, shard_count, tasks.Notify.new())
}

// The keys come from the first of two columns.
fn encode_block(block: Block, side: Side, shard_count: Size) -> Encoded {
  var encoder = Encoder.new(Dialect {}, Layout { width: 2, columns: [0] }, [Normalization {}])
  var batches = List.filled(shard_count, Batch.new())
  for index, edit batch in batches { batch.reset(side, Share { index, count: shard_count }) }
  progress = encoder.encode(block, false, edit batches)
  Encoded { progress, batches }
}

// Does the next job as core 0 would, or returns none if there isn't one. For a job of counting, it
// returns the most keys that the shard held, and otherwise zero.
fn Schedule.do_job(edit self) -> Size? {
  var most_unmatched = 0
  match take try @next_job(0) {
    :read_block(job) => {
      var input = take job.source, outcome = Outcome.end_of_input, block = Block.new()
      if input.next_block(edit block) {
        outcome = :encoded(encode_block(block, job.side, @shards.size))
        @return_source(job.side, input)
      }

      expect @deliver(job.side, job.block, outcome) is none
    }
    :count(job) => {
      var counting = copy job
      for batch in counting.batches {
        counting.tally.add_batch(batch)
        most_unmatched = max(most_unmatched, counting.tally.size())
      }

      @return_shard(counting)
    }
    :stop => return none
  }

  most_unmatched
}

fn Schedule.step(edit self) -> Bool { @do_job() is not none }

test "few records wait in the table if the order is the same, even if one file is far larger" {
  var schedule = uneven_schedule(each(1, 3))
  while schedule.step() {
    // This is one block of the old file.
    expect (schedule.lanes[0].progress.full_rows - schedule.lanes[1].progress.full_rows).abs() <= 16
  }

  expect schedule.lanes.all(lane => lane.has_ended and lane.progress.full_rows == 500)
}

test "a core that's stuck on one input doesn't let the other pile up" {
  var schedule = uneven_schedule(2)
  expect schedule.next_job(1) is some(:read_block(_))
  while schedule.step() {}
  expect schedule.lanes.map(lane => lane.waiting.size) == [1, 5]
}

test "a core that's stuck on one shard doesn't let its batches pile up" {
  var schedule = uneven_schedule(2)
  expect schedule.step()
  expect schedule.next_job(1) is some(:count(_))
  while schedule.step() {}
  expect schedule.shards.map(shard => shard.backlog.size) == [0, 2 * backlog_per_shard]
}

test "only a few large blocks may wait, however many cores there are" {
  var schedule = uneven_schedule(16)
  while schedule.start_block(:new_file) is some(:read_block(job)) {
    schedule.return_source(job.side, take job.source, 8 * mebibyte)
  }

  expect schedule.lanes[Int(Side.new_file)].waiting.size == 3
}

test "reading pauses until the shards have counted some large records" {
  var schedule = uneven_schedule(16), batches = List.filled(16, Batch.new())
  keys = List.filled(max_uncounted_bytes + padded.padding, u8('k'))
  batches[0].push(keys, 0, max_uncounted_bytes, padded.hash(keys, 0, max_uncounted_bytes), 1)
  some(:read_block(job)) = schedule.start_reading() else panic("nothing is waiting yet")
  expect schedule.deliver(job.side, 0, :encoded(Encoded {
    progress: Progress { full_rows: 1, lines: 1 },
    batches,
  })) is none

  some(:count(counting)) = schedule.next_job(0) else panic("the shard has a batch")
  expect schedule.start_reading() is none
  schedule.return_shard(counting)
  expect schedule.start_reading() is not none
}

// Holds up the old input while the new one is read as far as it may be, and then says that the old
// one was silent. Returns how many of the new one's blocks were waiting.
fn Schedule.fall_silent(edit self) -> Size {
  job = @start(:old_file)
  while @step() {}
  expect @return_silent(job) is none
  @lanes[Int(Side.new_file)].waiting.size
}

test "each silence lets the other input get further ahead, and no block is lost" {
  var schedule = uneven_schedule(1)
  expect List.filled_by(3, _ => schedule.fall_silent()) == [3, 9, 33]
  while schedule.step() {}
  expect schedule.lanes.all(lane => lane.has_ended and lane.progress.full_rows == 500)
}

test "silences don't add up if the inputs flow in between" {
  var schedule = uneven_schedule(1)
  for pause in 1..=10 {
    expect schedule.fall_silent() <= 9
    while schedule.lanes[Int(Side.old_file)].progress.full_rows < 48 * pause {
      expect schedule.step()
    }
  }
}

fn Schedule.start(edit self, side: Side) -> Reading {
  some(:read_block(job)) = @start_block(side) else panic("the input can be read")
  job
}

// Starts a block, and leaves it being encoded. Returns its number.
fn Schedule.start_encoding(edit self, side: Side) -> Size {
  job = @start(side)
  @return_source(side, job.source)
  job.block
}

const damaged = Outcome.malformed(Malformed { line: 1, flaw: :stray_quote })
const flaw_in_new = Trouble.bad_input(BadInput { file: "b", line: 1, flaw: :stray_quote })

test "trouble doesn't wait for its turn if the other input is silent" {
  var schedule = uneven_schedule(1)
  silent = schedule.start(:old_file)
  expect schedule.return_failed(schedule.start(:new_file), damaged) is none
  expect schedule.return_silent(silent) == flaw_in_new
}

test "two inputs that are both damaged and both silent aren't taken to have ended" {
  var schedule = uneven_schedule(2), silent = List<Reading>()
  for side in Side.all {
    _ = schedule.start_encoding(side)
    second = schedule.start_encoding(side)
    silent.push(schedule.start(side))
    expect schedule.deliver(side, second, damaged) is none
  }

  for job in take silent { expect schedule.return_silent(job) is none }
  expect schedule.next_job(0) is none

  // The first block of each was slow to encode.
  first = Outcome.encoded(Encoded { progress: Progress { full_rows: 1 }, batches: [] })
  expect schedule.deliver(:old_file, 0, first) is none
  expect schedule.deliver(:new_file, 0, first) == flaw_in_new
}

// Writes the ids up to `count` in order. How much else the file has is up to chance: blank lines,
// carriage returns, and remarks of many lines in a second column.
fn padded_ids(edit rng: random.Rng, count: Size) -> List<Text> {
  (blanks, remark_lines, ending) = (rng.below(4), rng.below(20), "\r".repeat(rng.below(2)))
  List.filled_by(count, id => {
    remark = "-\n".repeat(rng.below(remark_lines + 1))
    "{id.zero_pad(3)},\"{remark}\"{ending}" + "\n{ending}".repeat(rng.below(blanks + 1))
  })
}

test "the same records in the same order never fill the table, however they're written" (
  seed: u64,
) {
  var rng = random.new(seed)
  var sources: List<Source> = [
    source_of("a", padded_ids(edit rng, 600)),
    source_of("b", padded_ids(edit rng, 600)),
  ]

  // As main does, this looks at the first blocks. One file's rows there, at most 64, are the
  // other's head start. A file may be ahead by one block more, and a record has at least 7 bytes.
  for edit input in sources { _ = input.peek_row() }
  var schedule = Schedule.new(sources, 1, tasks.Notify.new()), most_unmatched = 0
  while schedule.do_job() is some(unmatched) { most_unmatched = max(most_unmatched, unmatched) }
  expect schedule.is_finished() and 0 < most_unmatched <= 64 + 64 / 7
}
