// Streams both inputs through the table. One core reads blocks, any number turn them into keys and
// hashes, and one at a time counts those, in the order in which they were read.
import cores
import ./delimited { Dialect }
import ./hashing
import ./schema { Schema }
import ./source { BadInput, Block, Source }
import ./tally { Side, Tally }

// How many records ahead the table's memory is prefetched.
const entry_lookahead = 16
const slot_lookahead = 2 * entry_lookahead

pub data Format { dialect: Dialect, has_header: Bool }
pub data Inputs { old_source: Source, new_source: Source }
pub data Totals { tally: Tally, old_records: Size = 0, new_records: Size = 0 }

data Job { side: Side, file: Text, block: Block }

// A block's keys, one after another.
data Batch { side: Side, keys: List<u8>, records: List<Record> }
data Record { key_end: Size, hash: u64, line: Size }

pub fn run(take inputs: Inputs, format: Format, schema: Schema) -> Totals {
  (totals, _) = cores.fold_stream(
    inputs,
    Inputs.next_job,
    :in_order,
    Totals { tally: Tally.new() },
    job => encode(job, format, schema),
    (edit sum, take batch) => sum.add(batch),
  )

  totals
}

// Reads from the side that's behind, so that records in a similar order meet soon.
fn Inputs.next_job(edit self) -> Job? {
  if @old_source.rows_read <= @new_source.rows_read {
    @job_from(:old_file) else @job_from(:new_file)
  } else {
    @job_from(:new_file) else @job_from(:old_file)
  }
}

fn Inputs.job_from(edit self, side: Side) -> Job? {
  edit input = if side is :old_file { @old_source } else { @new_source }
  block = try input.next_block()
  Job { side, file: input.name, block }
}

fn encode(job: Job, format: Format, schema: Schema) -> Batch {
  layout = schema.layout(job.side)
  var keys = List<u8>(), records = List<Record>(), scratch = List<u8>()
  keys.reserve(job.block.text.size)
  delimited.each_row(job.block.text, format.dialect, job.block.first_line, row => {
    if format.has_header and row.line == 1 { return }
    if row.width() != layout.width {
      if row.is_blank() { return }
      problem = "found {row.width().with_noun("field", "fields")}, but line 1 has {layout.width}"
      fail BadInput { file: job.file, line: row.line, problem }
    }

    start = keys.size
    for field, rule in schema.normalizations {
      row.with_value(layout.columns[field], value => rule.append(edit keys, value, edit scratch))
    }

    records.push(Record { key_end: keys.size, hash: hashing.hash(keys[start..]), line: row.line })
  })

  Batch { side: job.side, keys, records }
}

fn Totals.add(edit self, batch: Batch) {
  records = batch.records
  var start = 0
  for index, record in records {
    if records.get(index + slot_lookahead) is some(later) { @tally.prefetch_slot(later.hash) }
    if records.get(index + entry_lookahead) is some(later) { @tally.prefetch_entry(later.hash) }
    @tally.add(batch.side, batch.keys[start..record.key_end], record.hash, record.line)
    start = record.key_end
  }

  match batch.side {
    :old_file => @old_records += records.size
    :new_file => @new_records += records.size
  }
}
