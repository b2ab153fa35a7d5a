// Streams both inputs through the table, on all cores. The table is divided by hash into a shard
// for each core, so that counting is shared out as well as reading and encoding.
import cores
import io
import tasks
import ./delimited { Dialect }
import ./hashing
import ./schedule { Encoded, Inputs, Outcome, Reading, Schedule, Totals, Trouble }
import ./schema { Schema }
import ./source { BadInput, Block }
import ./tally { Batch, Side }

pub data Format { dialect: Dialect, has_header: Bool }

locked port Jobs = Schedule { next_job, return_source, deliver, return_shard, take_totals }

pub fn run(take inputs: Inputs, format: Format, schema: Schema, core_count: Size) -> Totals {
  changed = tasks.Notify.new()
  with Jobs = Schedule.new(inputs, core_count, changed) {
    cores.each(core_count, core => {
      var block = Block.new()
      while changed.wait_for_item(() => Jobs.next_job(core)) is :ok(job) {
        match take job {
          :read_block(reading) => read_block(reading, format, schema, core_count, edit block)
          :count(counting) => count(counting)
          :stop => break
        }
      }
    })

    Jobs.take_totals()
  }
}

fn count(take job: schedule.Counting) {
  for batch in job.batches { job.tally.add_batch(batch) }
  Jobs.return_shard(job)
}

fn read_block(
  take job: Reading,
  format: Format,
  schema: Schema,
  shard_count: Size,
  edit block: Block,
) {
  (side, number) = (job.side, job.block)
  outcome = read_and_encode(job, format, schema, shard_count, edit block) catch e {
    Outcome.trouble(match e {
      BadInput(bad) => Trouble.bad_input(bad)
      io.Error(failure) => Trouble.unreadable(failure)
    })
  }

  match Jobs.deliver(side, number, outcome) else return {
    :bad_input(bad) => fail bad
    :unreadable(failure) => fail failure
  }
}

fn read_and_encode(
  take job: Reading,
  format: Format,
  schema: Schema,
  shard_count: Size,
  edit block: Block,
) -> Outcome {
  var input = take job.source, batches = take job.spare
  if not input.next_block(edit block) { return :end_of_input }
  file = copy input.name
  Jobs.return_source(job.side, input)

  batches.grow_to(shard_count, Batch.new())
  for edit batch in batches { batch.reset(job.side) }
  extent = source.check(file, block.all_read(), format.dialect)
  block_format = Format { ..format, has_header: format.has_header and job.block == 0 }
  encode(block, file, job.side, block_format, schema, edit batches)
  :encoded(Encoded { rows: extent.rows, lines: extent.next_line - 1, batches })
}

fn encode(
  block: Block,
  file: Str,
  side: Side,
  format: Format,
  schema: Schema,
  edit batches: [Batch],
) {
  layout = schema.layout(side)
  var key = List<u8>(), scratch = List<u8>()
  delimited.each_row(block.rows(), format.dialect, 1, row => {
    if format.has_header and row.line == 1 { return }
    if row.width() != layout.width {
      if row.is_blank() { return }
      problem = "found {row.width().with_noun("field", "fields")}, but line 1 has {layout.width}"
      fail BadInput { file, line: row.line, problem }
    }

    key.clear()
    for field, rule in schema.normalizations {
      row.with_value(layout.columns[field], value => rule.append(edit key, value, edit scratch))
    }

    hash = hashing.hash(key)
    batches[Int(hash.mul_high(u64(batches.size)))].push(key, hash, row.line)
  })
}
