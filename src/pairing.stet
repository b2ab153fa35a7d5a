// Decides which leftovers are paired as near matches, so that no copy is used twice.

// A leftover, by its index on its side. Those in one group agree once a certain field is omitted.
pub data Member { group: Size, index: Size }

// The leftovers that one field could pair. Each list is sorted by group.
pub data Candidates { field: Size, in_old: List<Member>, in_new: List<Member> }

// Says that `pairs` copies of an old leftover go with as many copies of a new one.
pub data NearMatch { field: Size, old_index: Size, new_index: Size, pairs: Size }

// The near matches so far, and how many copies of each leftover are still unpaired.
pub data Pairing {
  old_unpaired: List<Size>,
  new_unpaired: List<Size>,
  matches: List<NearMatch> = [],
}

spec fn Pairing.old_used(self, index: Int) -> Int {
  @matches.sum(near => if near.old_index == index { near.pairs } else { 0 })
}

spec fn Pairing.new_used(self, index: Int) -> Int {
  @matches.sum(near => if near.new_index == index { near.pairs } else { 0 })
}

// Every copy of every leftover is either unpaired or in exactly one pair.
pub spec fn Pairing.accounts_for(self, old_copies: [Size], new_copies: [Size]) -> Bool {
  @old_unpaired.size == old_copies.size
    and @new_unpaired.size == new_copies.size
    and every index, copies in old_copies { @old_unpaired[index] + @old_used(index) == copies }
    and every index, copies in new_copies { @new_unpaired[index] + @new_used(index) == copies }
}

spec fn Candidates.offers(self, near: NearMatch) -> Bool {
  near.field == @field and any first in @in_old {
    first.index == near.old_index and any second in @in_new {
      second.index == near.new_index and second.group == first.group
    }
  }
}

// Lets each field in turn pair all that it can of what the earlier ones left.
pub fn assign(old_copies: [Size], new_copies: [Size], turns: [Candidates]) -> Pairing {
  claim result.accounts_for(old_copies, new_copies)

  // No record is explained more often than it occurs.
  claim every index, copies in old_copies { result.old_used(index) <= copies }
  claim every index, copies in new_copies { result.new_used(index) <= copies }

  // No field is blamed for two records that it didn't put in one group.
  claim every near in result.matches {
    any candidates in turns { candidates.offers(near) }
  }

  var pairing = Pairing { old_unpaired: old_copies, new_unpaired: new_copies }
  for candidates in turns { pairing.pair_groups(candidates) }

  pairing
}

// Returns how many pairs a field would make if it had the first turn.
pub fn count_alone(old_copies: [Size], new_copies: [Size], candidates: Candidates) -> Size {
  if candidates.in_new.is_empty() { return 0 }  // Most fields have none, so skip the copying.
  var pairing = Pairing { old_unpaired: old_copies, new_unpaired: new_copies }
  pairing.pair_groups(candidates)
  pairing.matches.sum(near => near.pairs)
}

spec fn Pairing.has_same_copies_as(self, earlier: Pairing) -> Bool {
  @old_unpaired.size == earlier.old_unpaired.size
    and @new_unpaired.size == earlier.new_unpaired.size
    and every index, unpaired in @old_unpaired {
      unpaired + @old_used(index) == earlier.old_unpaired[index] + earlier.old_used(index)
    }
    and every index, unpaired in @new_unpaired {
      unpaired + @new_used(index) == earlier.new_unpaired[index] + earlier.new_used(index)
    }
}

// Merges the two lists, and pairs members of the same group until one side of it runs out.
fn Pairing.pair_groups(edit self, candidates: Candidates) {
  claim @has_same_copies_as(old self)
  claim every near in @matches { (old @matches).has(near) or candidates.offers(near) }

  var old_at = 0, new_at = 0
  while old_at < candidates.in_old.size and new_at < candidates.in_new.size {
    (old_member, new_member) = (candidates.in_old[old_at], candidates.in_new[new_at])
    (old_index, new_index) = (old_member.index, new_member.index)
    if old_member.group < new_member.group or @old_unpaired[old_index] == 0 {
      old_at += 1
    } else if new_member.group < old_member.group or @new_unpaired[new_index] == 0 {
      new_at += 1
    } else {
      pairs = min(@old_unpaired[old_index], @new_unpaired[new_index])
      @old_unpaired[old_index] -= pairs
      @new_unpaired[new_index] -= pairs
      @matches.push(NearMatch { field: candidates.field, old_index, new_index, pairs })
    }
  }
}
