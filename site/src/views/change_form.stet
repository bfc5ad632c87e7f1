// What the forms for an order and for a report share. Each brings in what another tab has saved,
// asks before it alters the past, and shows why a change was refused.
import ../asking
import ../rules/changes { Change }
import ../sentences

// Another tab has changed what the form had `shown` to what's now `saved`.
pub data Update<T> { shown: T, saved: T }

// A field takes what's saved, unless it has been typed in since it was shown.
pub fn newer<T: Equal + Copy>(entered: T, shown: T, saved: T) -> T {
  if entered == shown { saved } else { entered }
}

// The form opens with `first`. `saved` reads its subject from the plan, and is none if that isn't
// there. `notice` is what to say when another tab has changed it.
pub helper change_form<T: Equal + Copy + Owned>(
  first: T,
  saved: fn() -> T?,
  notice: Str,
  on.update: Update<T>,
  on.made,
) {
  var shown = first
  pub var problem: Text? = none

  pub fn show_problem(text: Str) { @problem = text }

  // Brings in any change that another tab has made, and returns whether there was one.
  pub fn catch_up() -> Bool {
    latest = saved() else return false
    if latest == @shown { return false }
    _ = on.update(Update { shown: @shown, saved: latest })
    @shown = latest
    @problem = notice
    true
  }

  // It does nothing if another tab has made a change, either before now or during a question.
  pub fn make(change: Change) {
    if catch_up() { return }

    @problem = none
    is_made = await asking.try_change(change, () => not catch_up()) catch refusal {
      @problem = sentences.explain(refusal)
      return
    }

    if is_made { await on.made() }
  }
}

pub view Problem(text: Text?) {
  if text is some(reason) { <p class="alert danger whole" role="alert">{reason}</p> }
}
