// Lemmas for the claims in settling.stet.
part of settling

// A round that calls for just the settings that it was given has every build's right.
proof fn settings_are_right(
  plan: Plan,
  given: Map<BuildId, Printer>,
  tried: Plan,
  after: Timetable,
  baseline: Baseline,
) {
  require plan.is_given(tried, given) and is_settled(tried, after, baseline)
  require are_called_for(given, after, baseline)
  claim have_right_settings(plan, after, baseline)

  prove every it in after.bookings { covered(it) == area_of(plan.orders, it.id) }
  prove every it in after.bookings {
    any at, build in after.plan.builds { build == it.build and plan.builds[at].id == it.id }
  }

  prove every build in after.plan.builds {
    any it in after.bookings { it.build == build }
  }
}
