// Finds the old and new leftovers that become equal when one field is omitted.
import parallel
import ./hashing
import ./key
import ./pairing { Candidates, Member }
import ./tally { Leftover }

const leftovers_per_part = 1000
const lookahead = 16

// The hash of each of one side's leftovers with each field omitted. The leftovers are divided into
// parts, and within a part, the hashes for one field are next to each other.
pub type Hashes { field_count: Size where it > 0, parts: List<List<u32>> }

pub fn Hashes.new(leftovers: [Leftover], field_count: Size) -> Hashes {
  parts =
    parallel.map(leftovers.chunks(leftovers_per_part).list(), part => hash_part(part, field_count))
  Hashes { field_count, parts }
}

// A record's hash is the sum of its values' hashes, so omitting a field takes one subtraction, and
// each record is read only once.
fn hash_part(part: [Leftover], field_count: Size) -> List<u32> {
  var hashes = List.filled(part.size * field_count, u32(0))
  var terms = List.filled(field_count, u32(0))
  for index, leftover in part {
    if part.get(index + lookahead) is some(later) { later.prefetch() }

    var at = 0, sum = u32(0)
    for field in 0..field_count {
      terms[field] = u32.wrap(hashing.hash(key.next_value(leftover.key, edit at), seed: u64(field)))
      sum = sum +% terms[field]
    }

    for field, term in terms { hashes[field * part.size + index] = sum -% term }
  }

  hashes
}

pub fn Hashes.without(self, field: Size) -> List<u32> {
  var hashes = List<u32>()
  for part in @parts { hashes.extend(part.chunk(field, part.size / @field_count)) }
  hashes
}

// One side's leftovers, with their hashes for the field that's omitted.
pub data Hashed { leftovers: [Leftover], hashes: [u32] }

// A hash table that has the first old leftover of each group. An empty slot is zero. Any other has
// a leftover's index plus one under `index_mask`, and as much of its hash as fits above that.
type Groups { field: Size, leftovers: [Leftover], slots: List<u64>, index_mask: u64 }

fn Groups.new(field: Size, leftovers: [Leftover]) -> Groups {
  index_mask = (u64(1) << u64(leftovers.size).bit_width()) - 1
  Groups { field, leftovers, slots: List.filled(2 * leftovers.size + 1, u64(0)), index_mask }
}

fn Groups.home(self, hash: u32) -> Int { Int((u64(hash) << 32).mul_high(u64(@slots.size))) }

fn Groups.tag(self, hash: u32) -> u64 { (u64(hash) << 32) & ~@index_mask }

// A group is named by the index of its first old leftover.
type Lookup = group(Size) | empty_slot(Size)

// Returns the group in a slot, if the slot has one with this hash.
fn Groups.group_at(self, at: Size, hash: u32) -> Size? {
  slot = @slots[at]
  if (slot & ~@index_mask) == @tag(hash) and slot != 0 { Int(slot & @index_mask) - 1 } else { none }
}

// A lookup that matches reads a slot, then a leftover, and then two keys. Each of those is asked
// for one stage earlier than the next, for the lookups that come after `index`.
inline fn Groups.prefetch_after(self, side: Hashed, index: Size) {
  (near, middle, far) = (index + lookahead, index + 2 * lookahead, index + 3 * lookahead)
  hashes = side.hashes
  if far >= hashes.size { return }

  @slots.prefetch(@home(hashes[far]))
  if @group_at(@home(hashes[middle]), hashes[middle]) is some(first) { @leftovers.prefetch(first) }
  if @group_at(@home(hashes[near]), hashes[near]) is some(first) {
    @leftovers[first].prefetch()
    side.leftovers[near].prefetch()
  }
}

fn Groups.find(self, side: Hashed, index: Size) -> Lookup {
  @prefetch_after(side, index)

  hash = side.hashes[index]
  var at = @home(hash)
  while @slots[at] != 0 {
    if @group_at(at, hash) is some(first) {
      if key.agree_without(@leftovers[first].key, side.leftovers[index].key, @field) {
        return :group(first)
      }
    }

    at = if at + 1 == @slots.size { 0 } else { at + 1 }
  }

  :empty_slot(at)
}

// Returns the groups that have both old and new members. The result doesn't depend on the hashes,
// as long as they're equal for leftovers that agree.
pub fn candidates(field: Size, old_side: Hashed, new_side: Hashed) -> Candidates {
  var groups = Groups.new(field, old_side.leftovers), old_groups = List<Size>()
  for index, hash in old_side.hashes {
    match groups.find(old_side, index) {
      :group(group) => old_groups.push(group)
      :empty_slot(at) => {
        groups.slots[at] = groups.tag(hash) | u64(index + 1)
        old_groups.push(index)
      }
    }
  }

  var in_new = List<Member>(), has_new_member = List.filled(old_groups.size, false)
  for index in 0..new_side.hashes.size {
    if groups.find(new_side, index) is :group(group) {
      in_new.push(Member { group, index })
      has_new_member[group] = true
    }
  }

  var in_old = List<Member>()
  for index, group in old_groups {
    if has_new_member[group] { in_old.push(Member { group, index }) }
  }

  in_old.sort_by_int(member => member.group)
  in_new.sort_by_int(member => member.group)
  Candidates { field, in_old, in_new }
}
