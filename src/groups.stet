// Confirms by their bytes that leftovers agree once some fields are omitted.
import ./key
import ./leftovers { Leftover, Leftovers, Place, is_new }
import ./padded

// `members` has one group after another, each with its old leftovers and then its new ones, in the
// order of their lines. `alone` is how many pairs they'd make if no others took any.
pub data Groups { members: List<Place> = [], alone: Size = 0 }

// What a leftover has in common with the others of its group.
pub spec fn other_fields(leftovers: Leftovers, place: Place, fields: [Size]) -> List<List<u8>> {
  opaque
  key.other_values(leftovers.key(place), fields)
}

// A group or a run ends where an old leftover follows a new one.
spec fn continues(members: [Place], index: Int) -> Bool {
  0 < index < members.size and (is_new(members[index]) or not is_new(members[index - 1]))
}

pub spec fn has_whole_groups(members: [Place]) -> Bool {
  members.is_empty() or (not is_new(members[0]) and is_new(members[members.size - 1]))
}

pub spec fn are_grouped(leftovers: Leftovers, members: [Place], fields: [Size]) -> Bool {
  has_whole_groups(members) and every index in 1..members.size {
    if continues(members, index) {
      other_fields(leftovers, members[index], fields)
        == other_fields(leftovers, members[index - 1], fields)
    }
  }
}

pub proof fn group_agrees(
  leftovers: Leftovers,
  members: [Place],
  fields: [Size],
  start: Int,
  end: Int,
) {
  require are_grouped(leftovers, members, fields), 0 <= start < end <= members.size
  require every index in start + 1..end { continues(members, index) }
  claim every index in start..end {
    other_fields(leftovers, members[index], fields)
      == other_fields(leftovers, members[start], fields)
  }
}

// Returns where the group or run that starts at `start` ends.
pub inline fn end_of_group(members: [Place], start: Size) -> Size {
  claim if start < members.size {
    start < result <= members.size and not continues(members, result)
  }

  claim every index in start + 1..result { continues(members, index) }

  var end = start + 1
  while end < members.size and (is_new(members[end]) or not is_new(members[end - 1])) { end += 1 }
  end
}

// `runs` is laid out as `members` is. Leftovers that agree have to be in one run, but a run may
// have others too, so the result doesn't depend on how they were hashed.
pub simd fn confirm(leftovers: Leftovers, runs: [Place], fields: [Size]) -> Groups {
  proved require has_whole_groups(runs), every place in runs { leftovers.has(place) }

  // Whatever the hashes say, the members of a group have the same bytes in every other field.
  claim are_grouped(leftovers, result.members, fields)
  claim every place: Place { result.members.count_of(place) <= runs.count_of(place) }

  var groups = Groups {}, start = 0
  groups.members.reserve(runs.size)
  while start < runs.size {
    invariant 0 <= start <= runs.size and (start == runs.size or not is_new(runs[start]))
    invariant every place: Place {
      groups.members.count_of(place) <= runs[..start].count_of(place)
    }

    end = end_of_group(runs, start)
    prove is_new(runs[end - 1]) and runs[..end] == runs[..start] + runs[start..end]
    for index in start..end { leftovers.prefetch_after(runs, index, padded.padding) }
    if end - start > 2 {
      groups.add_run(leftovers, runs[start..end], fields)
    } else if agree(leftovers, runs[start], runs[start + 1], fields) {
      groups.members.push(runs[start])
      groups.members.push(runs[start + 1])
      groups.alone += min(leftovers.get(runs[start]).copies, leftovers.get(runs[start + 1]).copies)
    }

    start = end
  }

  groups
}

inline fn agree(leftovers: Leftovers, first: Place, second: Place, fields: [Size]) -> Bool {
  proved require leftovers.has(first), leftovers.has(second)
  claim if result {
    other_fields(leftovers, first, fields) == other_fields(leftovers, second, fields)
  }

  claim result or first != second

  // The claim is about the two keys' values.
  proof unfold other_fields(leftovers, first, fields)
  proof unfold other_fields(leftovers, second, fields)
  spec left = leftovers.key(first)
  spec right = leftovers.key(second)
  if fields is [only] {
    agrees = key.agree_without(leftovers.padded_key(first), leftovers.padded_key(second), only)
    proof if agrees { key.blanking_keeps_other_values(left, right, only) }
    return agrees
  }

  found = key.differences(leftovers.get(first).key, leftovers.get(second).key)
  found.all(field => fields.has(field))
}

data Lined { place: Place, line: Size }

// A line is a Size, so it's at most 1 << 56, and the bit above those is free for the side.
const side_bit = 57

// Old leftovers come before new ones, and then earlier lines before later.
inline fn Lined.order(self) -> Int { (Int(is_new(@place)) << side_bit) + @line }

// Takes out one group at a time. It's rare for a run to have more than one.
simd fn Groups.add_run(edit self, leftovers: Leftovers, run: [Place], fields: [Size]) {
  proved require are_grouped(leftovers, @members, fields),
    every place in run { leftovers.has(place) }
  claim are_grouped(leftovers, @members, fields)
  claim every place: Place {
    @members.count_of(place) <= (old @members).count_of(place) + run.count_of(place)
  }

  var rest = copy run, members = List<Lined>()
  while rest.first() is some(found) and not is_new(found) {
    invariant are_grouped(leftovers, @members, fields)
      and every place in rest { leftovers.has(place) }
    invariant every place: Place {
      @members.count_of(place) + rest.count_of(place)
        <= (old @members).count_of(place) + run.count_of(place)
    }

    first = copy found
    spec shared = other_fields(leftovers, first, fields)
    var others = List<Place>(), old_copies = 0, new_copies = 0
    members.clear()
    for index, place in rest {
      invariant every one: Place {
        members.count(member => member.place == one) + others.count_of(one)
          == rest[..index].count_of(one)
      }

      invariant every member in members { other_fields(leftovers, member.place, fields) == shared }
      invariant index == 0 or members.any(member => not is_new(member.place))
      invariant new_copies == 0 or members.any(member => is_new(member.place))

      leftovers.prefetch_after(rest, index, padded.padding)
      if not agree(leftovers, first, place, fields) {
        others.push(place)
        continue
      }

      Leftover { copies, line, .. } = leftovers.get(place)
      members.push(Lined { place, line })
      if is_new(place) { new_copies += copies } else { old_copies += copies }
    }

    if new_copies > 0 {
      members.sort_by_int(member => member.order())
      prove not is_new(members[0].place) and is_new(members[members.size - 1].place)
      spec before = @members
      for done, member in members {
        invariant @members == before + members[..done].map(earlier => earlier.place)

        @members.push(member.place)
      }

      @alone += min(old_copies, new_copies)
    }

    rest = others
  }
}
