// Lemmas about edited lists.
part of changes

proof fn one_more_edit(dependencies: [Dependency], changes: [Change], next: Change) {
  require has_room(dependencies, changes + [next])

  claim has_room(edited(dependencies, changes), [next])
    and edited(edited(dependencies, changes), [next]) == edited(dependencies, changes + [next])

  if dependencies.size > 0 {
    one_more_edit(dependencies[..dependencies.size - 1], changes, next)
  }
}
