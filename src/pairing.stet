// Decides which leftovers are paired as near matches, so that no copy is used twice.

// A leftover. Those in one group agree once certain fields are omitted.
pub data Member { group: Size, copies: Size }

// Says that `pairs` copies of an old member go with as many copies of a new one.
pub data NearMatch { old_index: Size, new_index: Size, pairs: Size }

// The near matches, and how many copies of each member are still unpaired.
pub data Pairing {
  old_unpaired: List<Size>,
  new_unpaired: List<Size>,
  matches: List<NearMatch> = [],
}

pub spec fn Pairing.old_used(self, index: Int) -> Int {
  @matches.sum(near => if near.old_index == index { near.pairs } else { 0 })
}

pub spec fn Pairing.new_used(self, index: Int) -> Int {
  @matches.sum(near => if near.new_index == index { near.pairs } else { 0 })
}

// Every copy of every member is either unpaired or in exactly one pair.
spec fn Pairing.accounts_for(self, olds: [Member], news: [Member]) -> Bool {
  @old_unpaired.size == olds.size
    and @new_unpaired.size == news.size
    and every index, member in olds { @old_unpaired[index] + @old_used(index) == member.copies }
    and every index, member in news { @new_unpaired[index] + @new_used(index) == member.copies }
}

// Merges two lists that are sorted by group, and pairs members of the same group until one side of
// it runs out.
pub fn assign(olds: [Member], news: [Member]) -> Pairing {
  claim result.accounts_for(olds, news)

  // No record is explained more often than it occurs.
  claim every index, member in olds { result.old_used(index) <= member.copies }
  claim every index, member in news { result.new_used(index) <= member.copies }

  // No fields are blamed for two records that they didn't put in one group.
  claim every near in result.matches {
    near.pairs > 0
      and near.old_index < olds.size
      and near.new_index < news.size
      and olds[near.old_index].group == news[near.new_index].group
  }

  var pairing = Pairing {
    old_unpaired: olds.map(member => member.copies),
    new_unpaired: news.map(member => member.copies),
  }

  var old_index = 0, new_index = 0
  while old_index < olds.size and new_index < news.size {
    (old_group, new_group) = (olds[old_index].group, news[new_index].group)
    if old_group < new_group or pairing.old_unpaired[old_index] == 0 {
      old_index += 1
    } else if new_group < old_group or pairing.new_unpaired[new_index] == 0 {
      new_index += 1
    } else {
      pairs = min(pairing.old_unpaired[old_index], pairing.new_unpaired[new_index])
      pairing.old_unpaired[old_index] -= pairs
      pairing.new_unpaired[new_index] -= pairs
      pairing.matches.push(NearMatch { old_index, new_index, pairs })
    }
  }

  pairing
}
