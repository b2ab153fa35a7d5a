// Chooses ranges of fields that can be ruled out together.
//
// Two leftovers that agree with one field omitted also agree with a whole range around it omitted.
// So one rehash without that range finds all the leftovers that any of its fields could pair. That
// pays if they're few, which a sample can predict. A wrong guess only costs time.
import ./key { Fields }
import ./leftovers { Leftovers, is_new }
import ./rehash

// Divides the fields into ranges, each as long as it can be while nothing in the sample agrees
// without it. A field that explains part of the sample gets a range of its own.
pub fn ranges(leftovers: Leftovers, field_count: Size) -> List<Fields> {
  singles = key.singles(key.all_fields(field_count))
  sample = rehash.hash_part(
    leftovers,
    :listed(leftovers.sample),
    leftovers.sample.size,
    field_count,
    singles,
  )
  var found = List<Fields>(), hashes = List<u64>(), can_extend = false
  for field, terms in sample.terms {
    if can_extend and omit(sample.places, edit hashes, terms) {
      found[found.size - 1].push(field)
    } else {
      hashes = copy sample.sums
      can_extend = omit(sample.places, edit hashes, terms)
      found.push(singles[field])
    }
  }

  found
}

// Takes a field's terms out of the hashes, and returns true if the two sides still share none.
fn omit(places: [leftovers.Place], edit hashes: [u64], terms: [u64]) -> Bool {
  var sides = [List<u64>(), List<u64>()]
  for index, edit hash in hashes {
    hash = hash -% terms[index]
    sides[Int(is_new(places[index]))].push(hash)
  }

  bits = hashes.size.bit_width() + 6
  rehash.sieve(edit sides[1], sides[0], bits)
  rehash.sieve(edit sides[0], sides[1], bits)
  olds = Set.of(sides[0])
  not sides[1].any(hash => olds.has(hash))
}
