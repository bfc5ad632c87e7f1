// Asking first, when a change would alter what has already happened.
import widgets/dialog
import ./desk
import ./rules/changes { Change }
import ./rules/orders { BuildId }
import ./rules/past { Subject }
import ./rules/plan { Refusal }
import ./sentences

// Returns whether the change was made. The clock and other tabs go on while the question is open.
// So a yes only counts if the change `is_still_meant`, and only for the very things that it was
// about.
pub fn try_change(change: Change, is_still_meant: fn() -> Bool) -> Bool fails Refusal {
  var altered = List<BuildId>()
  loop {
    if not altered.is_empty() {
      subject = subject_of(change, altered)
      is_agreed = await agrees_to_alter(altered)
      if not (is_agreed and is_still_meant()) { return false }
      if subject_of(change, altered) != subject { fail Refusal.plan_changed }
    }

    _ = desk.try_change(change, agreed: altered) catch :alters_past(builds) {
      altered = builds
      continue
    }

    return true
  }
}

// This does the same, but tells the person why if the change is refused.
pub fn make(change: Change) -> ignorable Bool {
  await try_change(change, () => true) catch refusal {
    desk.show_refusal(refusal)
    false
  }
}

fn subject_of(change: Change, builds: [BuildId]) -> Subject {
  past.subject_of(desk.saved_plan, desk.saved_outlook.bookings, change, builds)
}

fn agrees_to_alter(builds: [BuildId]) -> Bool {
  await dialog.confirm(
    "Change what has already happened?",
    detail: sentences.warn_of_altering(builds),
    accept: "Change it",
    is_destructive: true,
  )
}
