// Streams both inputs through the table, on all cores. The table is divided by hash into a shard
// for each core, so that counting is shared out as well as reading and encoding.
import cores
import io
import tasks
import ./batch { Batch, Share, long_bytes }
import ./damage { Malformed }
import ./delimited { Format }
import ./encode { Encoder }
import ./schedule { Encoded, Outcome, Reading, Schedule, Totals, Trouble }
import ./schema { Schema }
import ./side { Side }
import ./source { Block, Silent, Source }

// Huge pages make a large table faster, but would double the memory of a small one.
const large_shard = 100_000

locked port Jobs = Schedule {
  next_job,
  return_source,
  return_silent,
  return_failed,
  deliver,
  return_shard,
  take_totals,
}

// `sources` is indexed by Side.
pub fn run(take sources: List<Source>, format: Format, schema: Schema, core_count: Size) -> Totals {
  encoders =
    Side.all.map(side => Encoder.new(format.dialect, schema.layout(side), schema.normalizations))

  changed = tasks.Notify.new()
  with Jobs = Schedule.new(sources, core_count, changed) {
    cores.each(core_count, core => {
      var worker = Worker { format, shard_count: core_count, encoders, block: Block.new() }
      while changed.wait_for_item(() => Jobs.next_job(core)) is :ok(job) {
        match take job {
          :read_block(reading) => match worker.read_block(reading) {
            some(:bad_input(bad)) => fail bad
            some(:unreadable(failure)) => fail failure
            none => worker.drop_long_buffers()
          }
          :count(counting) => count(counting)
          :stop => break
        }
      }
    })

    Jobs.take_totals()
  }
}

fn count(take job: schedule.Counting) {
  for batch in job.batches { job.tally.add_batch(batch) }
  job.batches.retain(batch => batch.is_worth_reusing())
  if job.tally.size() > large_shard { cores.use_huge_pages() }
  Jobs.return_shard(job)
}

// What one core keeps from block to block.
type Worker { format: Format, shard_count: Size, encoders: List<Encoder>, block: Block }

fn Worker.drop_long_buffers(edit self) {
  if @block.buffer_size() <= long_bytes { return }
  @block = Block.new()
  for edit encoder in @encoders { encoder.drop_buffers() }
}

// Returns the trouble that stops the run, which may be another job's.
fn Worker.read_block(edit self, take job: Reading) -> Trouble? {
  has_block = job.source.next_block(edit @block) catch e {
    return match e {
      Silent(_) => Jobs.return_silent(job)
      Malformed(found) => Jobs.return_failed(job, :malformed(found))
      io.Error(failure) => Jobs.return_failed(job, :unreadable(failure))
    }
  }

  Reading { side, block, source: input, spare } = take job
  if not has_block { return Jobs.deliver(side, block, :end_of_input) }
  Jobs.return_source(side, input, @block.rows().size)
  outcome = @encode(side, block, spare) catch found { Outcome.malformed(found) }
  Jobs.deliver(side, block, outcome)
}

fn Worker.encode(edit self, side: Side, number: Size, take batches: List<Batch>) -> Outcome {
  batches.grow_to(@shard_count, Batch.new())
  shard_count = batches.size
  for index, edit batch in batches { batch.reset(side, Share { index, count: shard_count }) }
  has_header = @format.has_header and number == 0
  progress = @encoders[Int(side)].encode(@block, has_header, edit batches)
  :encoded(Encoded { progress, batches })
}
