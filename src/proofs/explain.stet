// Why the bins of a turn, and then the turns, never take the same copy twice.
part of explain

spec fn count_in(bins: [Groups], place: Place) -> Int {
  bins.sum(bin => bin.members.count_of(place))
}

// Each leftover is in at most one bin, and only once.
spec fn bins_fit_in(bins: [Groups], leftovers: Leftovers, fields: [Size]) -> Bool {
  (every place: Place { count_in(bins, place) <= Int(leftovers.has(place)) })
    and every bin in bins { are_grouped(leftovers, bin.members, fields) }
}

spec fn Turn.fits(self, leftovers: Leftovers) -> Bool { bins_fit_in(@bins, leftovers, @fields) }

proof fn joining_adds_counts(bins: [List<Place>]) {
  claim every place: Place {
    bins.flat_map(places => places).count_of(place) == bins.sum(places => places.count_of(place))
  }
}

proof fn bins_fit(leftovers: Leftovers, hashes: Rehashed, bins: [Groups]) {
  require every place: Place { hashes.count_of(place) <= Int(leftovers.copies(place) > 0) }
  require every index, bin in bins { hashes.has_in_bin(index, bin.members) }
  claim every place: Place { count_in(bins, place) <= Int(leftovers.has(place)) } by {
    rehash.bins_share_no_mark(hashes, bins.map(bin => bin.members))
  }
}

proof fn fields_are_kept(before: Leftovers, after: Leftovers, fields: [Size]) {
  require after.come_from(before)
  claim every place: Place {
    other_fields(after, place, fields) == other_fields(before, place, fields)
  }

  claim every near: NearMatch {
    differ_in_just(after, near, fields) == differ_in_just(before, near, fields)
  }
}

proof fn unequal_keys_differ(leftovers: Leftovers, near: NearMatch, fields: [Size]) {
  spec from = leftovers.key(near.old_place)
  spec to = leftovers.key(near.new_place)

  require is_near(leftovers, near, fields), from != to

  claim differ_in_just(leftovers, near, fields)

  if fields.size < 2 { key.only_field_differs(from, to, fields) }
}

proof fn no_pairs_use_nothing(matches: [NearMatch]) {
  claim if pairs_in(matches) == 0 {
    every place: Place { used(matches, place) == 0 }
  }
}

proof fn turn_still_fits(turn: Turn, before: Leftovers, after: Leftovers) {
  require turn.fits(before), after.come_from(before)
  claim turn.fits(after)
}

proof fn wave_fits(turn: Turn, before: Leftovers, after: Leftovers, first: Int, end: Int) {
  require turn.fits(before), after.come_from(before), 0 <= first <= end <= turn.bins.size
  claim bins_fit_in(turn.bins[first..end], after, turn.fields)
  claim every bin in turn.bins[first..end] {
    every place: Place { bin.members.count_of(place) <= Int(after.has(place)) }
  }
}

spec fn BinResult.is_consistent(self) -> Bool {
  @pairs == pairs_in(@changes.matches) and are_among(@examples.kept(), @changes.matches)
}

// The matches are among these members, and take no more copies than those have.
spec fn BinResult.is_from(self, leftovers: Leftovers, members: [Place], fields: [Size]) -> Bool {
  @is_consistent()
    and @changes.shard_count() == leftovers.shard_count()
    and (every near in @changes.matches { is_near(leftovers, near, fields) })
    and every place: Place {
      used(@changes.matches, place) <= copies_among(leftovers, members, place)
    }
}

proof fn bin_is_added(
  leftovers: Leftovers,
  wave: [Groups],
  done: Int,
  changes: [Changes],
  found: BinResult,
  fields: [Size],
) {
  require 0 <= done < wave.size,
    bins_fit_in(wave, leftovers, fields),
    found.is_from(leftovers, wave[done].members, fields)
  require every place: Place {
    used(matches_in(changes), place)
      <= if count_in(wave[..done], place) > 0 { leftovers.copies(place) } else { 0 }
  }

  claim matches_in(changes + [found.changes]) == matches_in(changes) + found.changes.matches
  claim every place: Place {
    used(matches_in(changes + [found.changes]), place)
      <= if count_in(wave[..done + 1], place) > 0 { leftovers.copies(place) } else { 0 }
  }

  prove every place: Place {
    count_in(wave[..done], place) + wave[done].members.count_of(place) <= 1
  }
}

// A group's matches agree in the other fields, and take none of the copies that earlier ones did.
proof fn group_is_paired(
  leftovers: Leftovers,
  members: [Place],
  fields: [Size],
  start: Int,
  end: Int,
  earlier: [NearMatch],
  matches: [NearMatch],
) {
  require 0 <= start < end <= members.size
  require every place: Place { members.count_of(place) <= Int(leftovers.has(place)) }
  require every index in start..end {
    other_fields(leftovers, members[index], fields)
      == other_fields(leftovers, members[start], fields)
  }

  require every near in matches { pairing.is_within(members[start..end], near) }
  require every place: Place {
    used(earlier, place) <= copies_among(leftovers, members[..start], place)
      and used(matches, place) <= copies_among(leftovers, members[start..end], place)
  }

  claim every near in matches {
    agree_elsewhere(leftovers, near, fields)
      and leftovers.has(near.old_place)
      and leftovers.has(near.new_place)
  }

  claim every place: Place {
    used(earlier + matches, place) <= copies_among(leftovers, members[..end], place)
  }
}
