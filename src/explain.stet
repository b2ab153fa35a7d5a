// Works out which fields are responsible for the leftovers.
import parallel
import ./pairing { Candidates, Pairing }
import ./rehash { Hashed, Hashes }
import ./tally { Leftovers }

// `pairs` is how many near matches the field was given. `alone` is how many it would have if no
// other field took any, which is how many more records would match if it were ignored.
pub data Blame { field: Size, pairs: Size, alone: Size }

// `ranking` has the fields that could explain anything, with the most pairs first.
pub data Explanation { ranking: List<Blame>, pairing: Pairing }

pub fn run(leftovers: Leftovers, field_count: Size) -> Explanation {
  // Each leftover is used in at most one near match, and the rest are left as unexplained.
  claim result.pairing.accounts_for(
    leftovers.in_old.map(leftover => leftover.copies),
    leftovers.in_new.map(leftover => leftover.copies),
  )

  old_copies = leftovers.in_old.map(leftover => leftover.copies)
  new_copies = leftovers.in_new.map(leftover => leftover.copies)
  var turns = candidates_by_field(leftovers, field_count)
  alone = parallel.map(turns, candidates => pairing.count_alone(old_copies, new_copies, candidates))

  // The strongest field chooses first. Otherwise a field such as an id would take the blame
  // whenever one record's wrong amount happened to be another's right one.
  turns.sort_by(candidates => -alone[candidates.field])
  assigned = pairing.assign(old_copies, new_copies, turns)

  var pairs = List.filled(field_count, 0)
  for near in assigned.matches { pairs[near.field] += near.pairs }
  ranking = turns
    .map(turn => Blame { field: turn.field, pairs: pairs[turn.field], alone: alone[turn.field] })
    .filter(blame => blame.alone > 0)
    .sorted_by(blame => -blame.pairs)
  Explanation { ranking, pairing: assigned }
}

fn candidates_by_field(leftovers: Leftovers, field_count: Size) -> List<Candidates> {
  // Two records that differ in their only field have nothing in common.
  if field_count < 2 or leftovers.in_old.is_empty() or leftovers.in_new.is_empty() { return [] }

  old_hashes = Hashes.new(leftovers.in_old, field_count)
  new_hashes = Hashes.new(leftovers.in_new, field_count)
  parallel.filled_by(
    field_count,
    field => rehash.candidates(
      field,
      Hashed { leftovers: leftovers.in_old, hashes: old_hashes.without(field) },
      Hashed { leftovers: leftovers.in_new, hashes: new_hashes.without(field) },
    ),
  )
}
