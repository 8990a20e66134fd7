// Lemmas about edited lists.
part of changes

proof fn one_more_edit(dependencies: [Dependency], changes: [Change], next: Change) {
  require has_room(dependencies, changes + [next])

  claim has_room(edited(dependencies, changes), [next])
    and edited(edited(dependencies, changes), [next]) == edited(dependencies, changes + [next])

  if dependencies.size > 0 {
    one_more_edit(dependencies[..dependencies.size - 1], changes, next)
  }
}

proof fn edits_keep_it_valid(
  before: Network,
  changes: [Change],
  after: Network,
  added: Int,
  rounding: Int,
) {
  require before.is_within(added, rounding), has_room(before.dependencies, changes)
  require after.flights == before.flights,
    after.dependencies == edited(before.dependencies, changes)

  claim after.is_within(added + changes.size, rounding)

  edits_keep_the_lines(before.dependencies, changes)
  edited_totals(before.dependencies, changes)
}

proof fn edits_keep_the_lines(dependencies: [Dependency], changes: [Change]) {
  require has_room(dependencies, changes), is_in_line_order(dependencies)

  claim is_in_line_order(edited(dependencies, changes))
  claim every kept in edited(dependencies, changes) {
    any d in dependencies { d.line == kept.line and is_no_stricter(kept, d) }
  }

  if dependencies.size > 0 {
    edits_keep_the_lines(dependencies[..dependencies.size - 1], changes)
  }
}

proof fn edited_totals(dependencies: [Dependency], changes: [Change]) {
  require has_room(dependencies, changes), is_in_line_order(dependencies)

  spec last_line = if dependencies.last() is some(last) { Int(last.line) } else { -1 }
  claim edited(dependencies, changes).sum(d => d.minutes) <= dependencies.sum(d => d.minutes)
  claim edited(dependencies, changes).sum(d => d.back)
    <= dependencies.sum(d => d.back) + changes.count(change => change.line <= last_line)

  if dependencies.size > 0 {
    edited_totals(dependencies[..dependencies.size - 1], changes)
  }
}
