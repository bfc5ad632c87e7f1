// Things that a person reads on the page, for any test to use. Some go to another screen first.
import test_tabs { BrowserTab, css }

pub const question = "Change what has already happened?"

// `builds` is as the question has it, such as "build 1" or "builds 1 and 2".
pub fn asks_about(tab: BrowserTab, builds: Str) -> Bool {
  tab.is_visible(question) and tab.screen().contains("This changes {builds}, which")
}

pub fn refusal(tab: BrowserTab) -> List<Text> { tab.texts(css("dialog .alert")) }

// A build's loading, printing time, finish, unloading and cost.
pub fn story(tab: BrowserTab, build: Int) -> Text {
  tab.click("Builds")
  tab.press_in("Build {build}", "enter")
  steps = tab.texts(css(".timeline strong"))
  times = tab.texts(css(".timeline li:not(:nth-child(2)) > strong + p"))
  cost = tab.texts(css(".total strong"))[0]
  "{steps[0]} {times[0]}. {steps[1]}, to {times[1]}. {steps[3]} {times[2]}. {cost}"
}

pub fn order_costs(tab: BrowserTab) -> List<Text> {
  tab.click("Orders")
  tab.texts(css(".order-book tbody tr > :nth-child(9)"))
}

pub fn statuses(tab: BrowserTab) -> List<Text> {
  tab.click("Orders")
  tab.texts(css(".order-book tbody .badge"))
}

pub fn style_of(tab: BrowserTab, selector: Str) -> Text {
  tab.attribute(css(selector), "style") else ""
}
