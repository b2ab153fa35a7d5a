// Divides many sets of fields among a few branches of a search.
//
// If two records differ in four fields, and the fields are dealt into five blocks, they agree in
// some whole block. So each branch groups the records by one block, and looks only for the sets
// that avoid it and have a field of each earlier block. Every set is then in exactly one branch.
import ./key { Fields }

// The sets of `size` fields that have at least one from each of the `blocks`, and take any others
// from those or from `open`. No field is in two of these lists.
pub type Family { pub readonly size: Size, open: List<Size>, blocks: List<List<Size>> = [] }

// None of the family's sets has any of the `shared` fields.
pub data Branch { shared: List<Size>, family: Family }

pub fn Family.new(fields: [Size], size: Size) -> Family { Family { size, open: fields } }

pub fn Family.has(self, fields: [Size]) -> Bool {
  fields.size == @size
    and @blocks.all(block => fields.any(field => block.has(field)))
    and fields.all(field => @open.has(field) or @blocks.any(block => block.has(field)))
}

fn Family.field_count(self) -> Int { @open.size + @blocks.sum(block => block.size) }

// How many fields a set has, besides one from each block.
fn Family.spare(self) -> Int { @size - @blocks.size }

pub fn Family.is_empty(self) -> Bool { @spare() < 0 or @field_count() < @size }

// Returns the only set, if it takes all the fields that are left.
pub fn Family.only_set(self) -> Fields? {
  if @field_count() == @size { (@open + @blocks.flatten()).sorted() } else { none }
}

// A field's weight says how well it tells records apart. Any positive weights give a right answer.
pub fn Family.divide(self, weights: [F64]) -> List<Branch> {
  require @field_count() > @size

  var branches = List<Branch>(), rest = copy self
  while not rest.is_empty() {
    shared = rest.next_block(weights)
    family = rest.avoiding(shared)
    if not family.is_empty() { branches.push(Branch { shared, family }) }
    rest = rest.meeting(shared)
  }

  branches
}

// Returns some open fields, or a part of one block, whichever can be the heavier. It takes one more
// part than there are differences to be sure that a part has none.
fn Family.next_block(self, weights: [F64]) -> List<Size> {
  var best = List<Size>(), best_weight = 0.0
  if not @open.is_empty() {
    if @spare() == 0 { return @open }
    (best, best_weight) = (@open, total(@open, weights) / F64(@spare() + 1))
  }

  for block in @blocks {
    weight = total(block, weights) / F64(@spare() + 2)
    if block.size > 1 and weight > best_weight { (best, best_weight) = (block, weight) }
  }

  heaviest_within(best, weights, best_weight)
}

fn total(fields: [Size], weights: [F64]) -> F64 { fields.sum(field => weights[field]) }

// This takes the heaviest field even if it's over the limit.
fn heaviest_within(fields: [Size], weights: [F64], limit: F64) -> List<Size> {
  var chosen = List<Size>(), weight = 0.0
  for field in fields.sorted_by(at => -weights[at]) {
    if chosen.is_empty() or weight + weights[field] <= limit {
      chosen.push(field)
      weight += weights[field]
    }
  }

  chosen
}

// The sets that have none of these fields.
fn Family.avoiding(self, fields: [Size]) -> Family {
  Family {
    size: @size,
    open: without(@open, fields),
    blocks: @blocks.map(block => without(block, fields)),
  }
}

// The sets that have some of these fields, which are all open or all in one block.
fn Family.meeting(self, fields: [Size]) -> Family {
  var family = @avoiding(fields)
  if @blocks.find_where(block => block.has(fields[0])) is some(at) {
    family.open.append(family.blocks.remove(at))
  }

  family.blocks.push(fields)
  family
}

fn without(fields: [Size], dropped: [Size]) -> List<Size> {
  gone = Set.of(dropped)
  fields.filter(field => not gone.has(field))
}
