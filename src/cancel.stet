// Streams both inputs through the table, on all cores. The table is divided by hash into a shard
// for each core, so that counting is shared out as well as reading and encoding.
import cores
import io
import tasks
import ./delimited { Dialect }
import ./encode { Encoder }
import ./schedule { Encoded, Inputs, Outcome, Reading, Schedule, Totals, Trouble }
import ./schema { Schema }
import ./source { BadInput, Block }
import ./batch { Batch, Share, Side }

// Huge pages make a large table faster, but would double the memory of a small one.
const large_shard = 100_000

pub data Format { dialect: Dialect, has_header: Bool }

locked port Jobs = Schedule { next_job, return_source, deliver, return_shard, take_totals }

pub fn run(take inputs: Inputs, format: Format, schema: Schema, core_count: Size) -> Totals {
  encoders = Side.all.map(side => {
    name = if side is :old_file { inputs.old_source.name } else { inputs.new_source.name }
    Encoder.new(name, format.dialect, schema.layout(side), schema.normalizations)
  })

  changed = tasks.Notify.new()
  with Jobs = Schedule.new(inputs, core_count, changed) {
    cores.each(core_count, core => {
      var worker = Worker { format, shard_count: core_count, encoders, block: Block.new() }
      while changed.wait_for_item(() => Jobs.next_job(core)) is :ok(job) {
        match take job {
          :read_block(reading) => worker.read_block(reading)
          :count(counting) => count(counting)
          :stop => break
        }
      }
    })

    Jobs.take_totals()
  }
}

fn count(take job: schedule.Counting) {
  for batch in job.batches { job.tally.add_batch(batch) }
  if job.tally.size() > large_shard { cores.use_huge_pages() }
  Jobs.return_shard(job)
}

// What one core keeps from block to block.
type Worker { format: Format, shard_count: Size, encoders: List<Encoder>, block: Block }

fn Worker.read_block(edit self, take job: Reading) {
  (side, number) = (job.side, job.block)
  outcome = @read_and_encode(job) catch e {
    Outcome.trouble(match e {
      BadInput(bad) => Trouble.bad_input(bad)
      io.Error(failure) => Trouble.unreadable(failure)
    })
  }

  match Jobs.deliver(side, number, outcome) else return {
    :bad_input(bad) => fail bad
    :unreadable(failure) => fail failure
  }
}

fn Worker.read_and_encode(edit self, take job: Reading) -> Outcome {
  var input = take job.source, batches = take job.spare
  if not input.next_block(edit @block) { return :end_of_input }
  Jobs.return_source(job.side, input)

  batches.grow_to(@shard_count, Batch.new())
  shard_count = batches.size
  for index, edit batch in batches { batch.reset(job.side, Share { index, count: shard_count }) }
  has_header = @format.has_header and job.block == 0
  extent = @encoders[Int(job.side)].encode(@block, has_header, edit batches)
  :encoded(Encoded { rows: extent.rows, lines: extent.lines, batches })
}
