// Confirms by their bytes that leftovers agree once a field is omitted.
import ./key
import ./leftovers { Leftovers, Place, is_new }
import ./padded

// `members` has one group after another, each with its old leftovers and then its new ones, in the
// order of their lines. `alone` is how many pairs they'd make if no other field took any.
pub data Groups { members: List<Place> = [], alone: Size = 0 }

// Returns where the group or run that starts at `start` ends.
pub inline fn end_of_group(members: [Place], start: Size) -> Size {
  var end = start + 1
  while end < members.size and (is_new(members[end]) or not is_new(members[end - 1])) { end += 1 }
  end
}

// `runs` is laid out as `members` is. Leftovers that agree have to be in one run, but a run may
// have others too, so the result doesn't depend on how they were hashed.
pub simd fn confirm(leftovers: Leftovers, runs: [Place], field: Size) -> Groups {
  var groups = Groups {}, start = 0
  groups.members.reserve(runs.size)
  while start < runs.size {
    end = end_of_group(runs, start)
    for index in start..end { leftovers.prefetch_after(runs, index, padded.padding) }
    if end - start > 2 {
      groups.add_run(leftovers, runs[start..end], field)
    } else if agree(leftovers, runs[start], runs[start + 1], field) {
      groups.members.push(runs[start])
      groups.members.push(runs[start + 1])
      groups.alone += min(leftovers.get(runs[start]).copies, leftovers.get(runs[start + 1]).copies)
    }

    start = end
  }

  groups
}

inline fn agree(leftovers: Leftovers, first: Place, second: Place, field: Size) -> Bool {
  key.agree_without(leftovers.padded_key(first), leftovers.padded_key(second), field)
}

// Takes out one group at a time. It's rare for a run to have more than one.
simd fn Groups.add_run(edit self, leftovers: Leftovers, run: [Place], field: Size) {
  var rest = copy run, members = List<Place>()
  while rest.first() is some(found) and not is_new(found) {
    first = copy found
    var others = List<Place>(), old_copies = 0, new_copies = 0
    members.clear()
    for index, place in rest {
      leftovers.prefetch_after(rest, index, padded.padding)
      if not agree(leftovers, first, place, field) {
        others.push(place)
        continue
      }

      members.push(place)
      copies = leftovers.get(place).copies
      if is_new(place) { new_copies += copies } else { old_copies += copies }
    }

    if new_copies > 0 {
      members.sort_by_int(place => (Int(is_new(place)) << 57) + leftovers.get(place).line)
      @members.extend(members)
      @alone += min(old_copies, new_copies)
    }

    rest = others
  }
}
