// Lemmas for the claims in changes.stet.
part of changes

// The change doesn't ask for a reported build to be moved or removed, or to gain or lose copies.
spec fn spares_reported_builds(before: Plan, change: Change) -> Bool {
  match change {
    :move_copies(copies, to) => not (copies.from is :build(source) and before.is_reported(source))
      and not (to is :build(target) and before.is_reported(target))
    :move_build(id, _) | :remove_build(id) => not before.is_reported(id)
    else => true
  }
}

proof fn spared_builds_keep_their_copies(before: Plan, change: Change, outcome: Outcome) {
  require spares_reported_builds(before, change)
  require changes_orders_as_asked(before, change, outcome)
  claim keeps_reported_builds(before, change, outcome.plan)
}
