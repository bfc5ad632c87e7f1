// What the page says about a change.
import ./rules/plan { Refusal }
import ./words

pub fn explain(refusal: Refusal) -> Text {
  match refusal {
    :gone => "That's no longer in the plan."
    :other_alloy(holds) => "A build holds one alloy, and this one holds {holds.label}."
    :no_room(free) => "Not even one copy fits in the {free} cm² that's free."
    :overfills(build) => "Build {build} wouldn't fit on the plate."
    :already_placed(count) => "Builds already hold {words.copies(count)}. Take some out first."
    :started(build) => "Build {build} has already been loaded."
    :past => "That day has passed."
  }
}
