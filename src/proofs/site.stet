// Why a site's pins are those of its file.
part of site

// What a line does to the volumes.
spec fn takes_in(before: [Volume], after: [Volume], line: Statement?) -> Bool {
  if starts_with(line, "volume") {
    after.last() is some(added) and after == before + [added] and added.pins.is_empty()
  } else if starts_with(line, "pin") {
    line is some(given)
      and before.last() is some(was)
      and after.last() is some(now)
      and after == before.with_item_at(before.size - 1, now)
      and now.extents == was.extents
      and now.pins.last() is some(pin)
      and now.pins == was.pins + [pin]
      and pin.line == given.line
      and pin.is_named_by(given, now.extents)
  } else {
    after == before
  }
}

proof fn order_is_ignored(before: [Volume], after: [Volume], lines: [Statement?]) {
  require are_pinned_by(before, lines), after.size == before.size
  require every i, volume in after {
    volume.extents == before[i].extents and is_permutation(volume.pins, before[i].pins)
  }

  claim are_pinned_by(after, lines)
}
