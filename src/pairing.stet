// Decides which leftovers of a group are paired as near matches, so that no copy is used twice.
import ./leftovers { Leftovers, NearMatch, Place, is_new, used }

// How many copies of the leftover at `place` are among these.
pub spec fn copies_among(leftovers: Leftovers, places: [Place], place: Place) -> Int {
  if places.count_of(place) > 0 { leftovers.copies(place) } else { 0 }
}

// Pairs the copies of a group's old leftovers with those of its new ones, in order, until one side
// runs out. The answer replaces `matches`, whose space is reused.
pub inline fn pair_group(leftovers: Leftovers, group: [Place], edit matches: List<NearMatch>) {
  proved require every place: Place { group.count_of(place) <= Int(leftovers.has(place)) }
  proved require every at in 1..group.size { is_new(group[at]) or not is_new(group[at - 1]) }

  // No record is explained more often than it occurs.
  claim every place: Place {
    used(matches, place) <= copies_among(leftovers, group, place)
  }

  // No fields are blamed for two records that they didn't put in one group.
  claim every near in matches { is_within(group, near) }

  proof places_differ(group)
  matches.clear()
  old_count = group.find_where(place => is_new(place)) else return

  // Each side has an index, and has given so many of the copies that are there.
  var old_at = 0, old_given = 0, new_at = old_count, new_given = 0
  while old_at < old_count and new_at < group.size {
    invariant 0 <= old_at <= old_count <= new_at <= group.size
    invariant new_at == group.size or is_new(group[new_at])
    invariant every place: Place {
      used(matches, place) <= copies_among(leftovers, group, place)
    }

    invariant every at in old_at..old_count {
      used(matches, group[at]) == if at == old_at { old_given } else { 0 }
    }

    invariant every at in new_at..group.size {
      used(matches, group[at]) == if at == new_at { new_given } else { 0 }
    }

    (old_place, new_place) = (group[old_at], group[new_at])
    (old_copies, new_copies) = (leftovers.get(old_place).copies, leftovers.get(new_place).copies)
    pairs = min(old_copies - old_given, new_copies - new_given)
    if pairs > 0 { matches.push(NearMatch { old_place, new_place, pairs }) }
    old_given += pairs
    new_given += pairs
    if old_given == old_copies { (old_at, old_given) = (old_at + 1, 0) }
    if new_given == new_copies { (new_at, new_given) = (new_at + 1, 0) }
  }
}

// It has some copies of an old leftover of the group, and of a new one.
pub spec fn is_within(group: [Place], near: NearMatch) -> Bool {
  near.pairs > 0
    and group.has(near.old_place)
    and group.has(near.new_place)
    and not is_new(near.old_place)
    and is_new(near.new_place)
}

proof fn places_differ(group: [Place]) {
  require every place: Place { group.count_of(place) <= 1 }
  claim every later in 0..group.size {
    every earlier in 0..later { group[earlier] != group[later] }
  }
}
