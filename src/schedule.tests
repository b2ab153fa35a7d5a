import system { FakeDisk }
import ./delimited { Dialect }
import ./source { Block }

with Fs, Disk, FileInfo, FileControl = FakeDisk.new()

fn source_of(name: Str, lines: [Text]) -> Source {
  io.save("./{name}", lines.join("\n"))
  Source.open(name, "./{name}", Dialect {}, 64)
}

// Each row of the new file is far larger than one of the old.
fn uneven_schedule(shard_count: Size) -> Schedule {
  ids = List.filled_by(500, id => id.zero_pad(3))
  inputs = Inputs {
    old_source: source_of("a", ids),
    new_source: source_of("b", ids.map(id => "{id},a remark that is ignored")),
  }

  Schedule.new(inputs, shard_count, tasks.Notify.new())
}

// Does the next job, with empty batches, and returns false if there's none.
fn Schedule.step(edit self) -> Bool {
  match @next_job(0) else return false {
    :read_block(job) => {
      var input = take job.source, outcome = Outcome.end_of_input, block = Block.new()
      if input.next_block(edit block) {
        rows = block.rows().count(byte => byte == '\n')
        batches = List.filled(@shards.size, Batch.new())
        outcome = :encoded(Encoded { rows, lines: rows, batches })
        @return_source(job.side, input)
      }

      expect @deliver(job.side, job.block, outcome) is none
    }
    :count(job) => @return_shard(job)
    :stop => return false
  }

  true
}

test "few records wait in the table if the order is the same, even if one file is far larger" {
  var schedule = uneven_schedule(each(1, 3))
  while schedule.step() {
    // This is one block of the old file.
    expect (schedule.lanes[0].rows - schedule.lanes[1].rows).abs() <= 16
  }

  expect schedule.lanes.all(lane => lane.has_ended and lane.rows == 500)
}

test "a core that's stuck on one input doesn't let the other pile up" {
  var schedule = uneven_schedule(2)
  expect schedule.next_job(1) is some(:read_block(_))
  while schedule.step() {}
  expect schedule.lanes.map(lane => lane.waiting.size) == [1, 5]
}

test "a core that's stuck on one shard doesn't let its batches pile up" {
  var schedule = uneven_schedule(2)
  expect schedule.step()
  expect schedule.next_job(1) is some(:count(_))
  while schedule.step() {}
  expect schedule.shards.map(shard => shard.backlog.size) == [0, 2 * backlog_per_shard]
}
