// Asking first, when a change would alter what has already happened.
import widgets/dialog
import ./desk
import ./rules/changes { Change }
import ./rules/orders { BuildId }
import ./rules/plan { Refusal }
import ./sentences

// Returns whether the change was made. The clock and other tabs go on while the question is open.
// So a yes only counts if the change `is_still_meant`, and only for the builds that it was about.
pub fn try_change(change: Change, is_still_meant: fn() -> Bool) -> Bool fails Refusal {
  var altered = List<BuildId>()
  loop {
    if not altered.is_empty() {
      is_agreed = await agrees_to_alter(altered)
      if not (is_agreed and is_still_meant()) { return false }
    }

    _ = desk.try_change(change, agreed: altered) catch :alters_past(builds) {
      altered = builds
      continue
    }

    return true
  }
}

// This does the same, but tells the person why if the change is refused.
pub fn make(change: Change, is_still_meant: fn() -> Bool) -> ignorable Bool {
  await try_change(change, is_still_meant) catch refusal {
    desk.show_refusal(refusal)
    false
  }
}

fn agrees_to_alter(builds: [BuildId]) -> Bool {
  await dialog.confirm(
    "Change what has already happened?",
    detail: sentences.warn_of_altering(builds),
    accept: "Change it",
    is_destructive: true,
  )
}
