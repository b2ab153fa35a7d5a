// Decides what each core does next: read and encode a block, or count records in a shard of the
// table. A job takes the source or the shard with it, so no lock is held while it runs.
//
// Blocks are encoded in whatever order the cores manage, but they're counted in one fixed order:
// next comes the file that has had fewer rows read, or the old one in a tie. Skipped lines don't
// count, except for a head start in the first block. That lets records in a similar order meet
// soon, and finds the same flaw first on any number of cores.
//
// There's one exception. If an input is known to have trouble and the other is a silent pipe, the
// trouble doesn't wait for a turn that may never come. So if both pipes are damaged, which flaw is
// reported can depend on their timing.
//
// Blocks wait for their turn, and an input's `Lead` says how many may.
import io
import tasks
import ./batch { Batch, Share }
import ./damage { BadInput, Malformed }
import ./full_rows { Progress }
import ./lead { Ahead, Lead }
import ./side { Side }
import ./source { Source }
import ./tally { Tally }
import ./units { mebibyte }

// This is an input's usual lead, in blocks for each shard that there is, and in bytes.
const lead_per_shard = 2
const lead_bytes = 20 * mebibyte

// Reading also pauses while a shard has this many batches to count, for each shard that there is,
// or while all of them together have this many bytes to count.
const backlog_per_shard = 2
const max_uncounted_bytes = 20 * mebibyte

pub data Totals { shards: List<Tally>, old_records: Size, new_records: Size }

// What stops a run.
pub type Trouble = bad_input(BadInput) | unreadable(io.Error)

// A block's records, with a batch for each shard. Their lines count from the start of the block.
pub data Encoded { progress: Progress, batches: List<Batch> }

pub type Outcome = encoded(Encoded) | end_of_input | malformed(Malformed) | unreadable(io.Error)

// `block` is how many blocks of that side come before this one. `spare` has batches to reuse.
pub data Reading { side: Side, block: Size, source: Source, spare: List<Batch> }
pub data Counting { shard: Size, tally: Tally, batches: List<Batch>, bytes: Size }
pub type Job = read_block(Reading) | count(Counting) | stop

// A block that's been started and isn't with the shards.
type Waiting = being_read | being_encoded(text_bytes: Size) | done(Outcome)

// The memory that it takes for now.
fn Waiting.bytes(self) -> Size {
  match self {
    :being_encoded(text_bytes) => text_bytes
    :done(:encoded(encoded)) => bytes_of(encoded.batches)
    :being_read | :done(_) => 0
  }
}

// One input.
type Lane {
  name: Text,
  source: Source?,  // none while a core has it, or after its last block
  lead: Lead,
  waiting: Deque<Waiting> = Deque(),
  waiting_bytes: Size = 0,
  blocks: Size = 0,
  peeked_rows: Size,
  progress: Progress = Progress {},  // of the blocks that have been passed on
  records: Size = 0,
  has_ended: Bool = false,
  has_trouble: Bool = false,  // in a block that's waiting
}

fn Lane.new(take source: Source, shard_count: Size) -> Lane {
  lead = Lead.new(lead_per_shard * shard_count, lead_bytes)
  Lane { name: source.name, peeked_rows: source.peeked_rows, source, lead }
}

// The first block was read to find the header, so its rows count from the start.
fn Lane.rows_read(self) -> Size { max(@progress.full_rows, @peeked_rows) }

fn Lane.ahead(self) -> Ahead {
  Ahead { passed: @blocks, blocks: @waiting.size, bytes: @waiting_bytes }
}

fn Lane.advance(edit self, index: Size, take state: Waiting) {
  @waiting_bytes += state.bytes() - @waiting[index].bytes()
  @waiting[index] = state
}

// Removes the first block that's waiting, if it's done.
fn Lane.take_done(edit self) -> Outcome? {
  if @waiting.first() is not some(:done(_)) { return none }
  @waiting_bytes -= @waiting[0].bytes()
  @blocks += 1
  some(:done(outcome)) = @waiting.pop_front() else panic("the first block is done")
  outcome
}

type Shard { tally: Tally?, backlog: List<Batch> = [] }

pub type Schedule {
  lanes: List<Lane>,  // indexed by Side
  shards: List<Shard>,
  spare: List<Batch> = [],
  uncounted_bytes: Size = 0,  // of the batches that the shards have been given
  hurried: Side? = none,      // has trouble, and no longer waits for the other's turns
  has_failed: Bool = false,
  changed: tasks.Notify,
}

// `sources` is indexed by Side. `changed` is woken whenever a core that was given no job should ask
// again.
pub fn Schedule.new(
  take sources: List<Source>,
  shard_count: Size,
  changed: tasks.Notify,
) -> Schedule {
  var lanes = List<Lane>()
  for input in take sources { lanes.push(Lane.new(input, shard_count)) }
  Schedule {
    lanes,
    shards: List.filled_by(shard_count, index => Shard {
      tally: Tally.new(Share { index, count: shard_count }),
    }),
    changed,
  }
}

// A core prefers the shard with its own number, which may still be in its cache.
pub fn Schedule.next_job(edit self, core: Size) -> Job? {
  if @has_failed or @is_finished() { return :stop }
  @start_counting(core) else @start_reading() else @start_counting(try @busiest_shard())
}

fn Schedule.is_finished(self) -> Bool {
  @lanes.all(lane => lane.has_ended) and @shards.all(shard => shard.backlog.is_empty())
}

fn Schedule.busiest_shard(self) -> Size? {
  @shards.find_max_by(shard => if shard.tally is none { 0 } else { shard.backlog.size })
}

fn Schedule.start_counting(edit self, index: Size) -> Job? {
  edit shard = @shards[index]
  if shard.backlog.is_empty() { return none }
  tally = try shard.tally.take()
  bytes = bytes_of(shard.backlog)
  :count(Counting { shard: index, tally, batches: shard.backlog.take(), bytes })
}

fn bytes_of(batches: [Batch]) -> Size { batches.sum(batch => batch.bytes()) }

// Blocks pile up in the lane that's ahead, so the other one is tried first.
fn Schedule.start_reading(edit self) -> Job? {
  if @shards.any(shard => shard.backlog.size >= backlog_per_shard * @shards.size) { return none }
  if @uncounted_bytes >= max_uncounted_bytes { return none }
  due = try @side_due()
  is_ahead = @lanes[Int(due)].waiting.size > @lanes[Int(due.other())].waiting.size
  first = if is_ahead { due.other() } else { due }
  @start_block(first) else @start_block(first.other())
}

fn Schedule.start_block(edit self, side: Side) -> Job? {
  edit lane = @lanes[Int(side)]
  if lane.has_trouble or lane.lead.is_used_up(lane.ahead()) { return none }
  source = try lane.source.take()
  block = lane.blocks + lane.waiting.size
  lane.waiting.push_back(:being_read)
  spare = @spare.split_off(max(@spare.size - @shards.size, 0))
  :read_block(Reading { side, block, source, spare })
}

// Returns the side whose block has to be counted next, or none if both have ended.
fn Schedule.side_due(self) -> Side? {
  if @hurried is not none { return @hurried }
  (olds, news) = (@lanes[Int(Side.old_file)], @lanes[Int(Side.new_file)])
  if olds.has_ended and news.has_ended { return none }
  is_old_due = news.has_ended or (not olds.has_ended and olds.rows_read() <= news.rows_read())
  if is_old_due { :old_file } else { :new_file }
}

// Lets another core read the next block while this one encodes the `bytes` that it has read.
pub fn Schedule.return_source(edit self, side: Side, take source: Source, bytes: Size = 0) {
  edit lane = @lanes[Int(side)]
  lane.source = source
  lane.advance(lane.waiting.size - 1, :being_encoded(bytes))
  @changed.wake_all()
}

// Takes back a job whose pipe is silent, to be tried again.
pub fn Schedule.return_silent(edit self, take job: Reading) -> Trouble? {
  @return_source(job.side, take job.source)
  _ = @lanes[Int(job.side)].waiting.pop_back()
  @spare.append(take job.spare)

  edit other = @lanes[Int(job.side.other())]
  if not other.has_trouble {
    other.lead.note_silence(other.ahead())
  } else if @hurried is none {
    @hurried = job.side.other()
  }

  @pass_on()
}

// The source is kept open. Closing a pipe could stop its writer, and so cut the other input short.
pub fn Schedule.return_failed(edit self, take job: Reading, take failure: Outcome) -> Trouble? {
  @return_source(job.side, take job.source)
  @deliver(job.side, job.block, failure)
}

pub fn Schedule.deliver(edit self, side: Side, block: Size, take outcome: Outcome) -> Trouble? {
  edit lane = @lanes[Int(side)]
  if outcome is :malformed(_) | :unreadable(_) { lane.has_trouble = true }
  lane.advance(block - lane.blocks, :done(outcome))
  @changed.wake_all()
  @pass_on()
}

// Passes on to the shards each block whose turn has come. It returns the trouble if such a block
// had any, and not before, so the order in which the cores find flaws doesn't matter.
fn Schedule.pass_on(edit self) -> Trouble? {
  while not @has_failed and @side_due() is some(due) {
    edit lane = @lanes[Int(due)]
    match lane.take_done() else break {
      :encoded(encoded) => {
        var batches = take encoded.batches
        for edit batch in batches { batch.lines_before = lane.progress.lines }
        lane.progress.add(encoded.progress)
        lane.records += batches.sum(batch => batch.size())
        @uncounted_bytes += bytes_of(batches)
        for index, batch in take batches { @shards[index].backlog.push(batch) }
      }
      :end_of_input => lane.has_ended = true
      :malformed(found) =>
        return @stop_for(:bad_input(found.in_file(lane.name, lane.progress.lines)))
      :unreadable(failure) => return @stop_for(:unreadable(failure))
    }
  }

  none
}

fn Schedule.stop_for(edit self, take trouble: Trouble) -> Trouble {
  @has_failed = true
  trouble
}

pub fn Schedule.return_shard(edit self, take done: Counting) {
  Counting { shard, tally, batches, bytes } = take done
  @uncounted_bytes -= bytes
  @shards[shard].tally = tally
  @spare.append(batches)
  @changed.wake_all()
}

// Call this once every core has stopped.
pub fn Schedule.take_totals(edit self) -> Totals {
  if not @is_finished() { panic("cores stop early only after a failure") }
  var shards = List<Tally>()
  for edit shard in @shards {
    shards.push(shard.tally.take() else panic("every job has ended"))
  }

  Totals {
    shards,
    old_records: @lanes[Int(Side.old_file)].records,
    new_records: @lanes[Int(Side.new_file)].records,
  }
}
