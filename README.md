# Metal Print Build Planner

A calendar for three people and two metal printers. Drag an ordered part over a build, and before you let go you see the build grow, what it costs, whether anyone will be there to unload it, and which orders it makes late.

It's a web page with no server, written in Stet. Stet's pages are experimental, and this one has only been tried in Chromium.

    stet run --watch    # serves the page, and needs Node 22.15 or later
    stet prove          # proves the claims
    stet test           # runs the tests, some of them in Chromium
    stet release        # writes the site to site/dist

## Using it

The first visit opens an example, with a late order and a wasted weekend to put right.

- **Drag waiting parts** onto a build to share it, or onto a free day to start one. As many copies go as will fit. Escape cancels. Without dragging, **Place** lists every build that can take them and some times for a new one, with the best first, and **Place all** takes the best for each order in turn.
- **Drag a build** to another day or printer, or use **Move**, which puts it ahead of the builds that are loaded on that day, but behind an earlier one that's unloaded on it.
- **Click a build** to see its plate, who loads and unloads it, and each part's share of its cost. From there, add or take out single copies, or drag a part elsewhere.
- **Click a day in someone's row** for a day off or an extra shift.
- **Orders** lists and edits the orders. If another tab changes one while its form is open, Save brings that change into the form first. **Workshop** has the usual hours and the printers' settings, and a change there applies from now on.
- If a change to an order or a day would alter what has already happened, the page asks first, and names the builds. If another build is drawn in while the question is open, it asks again.
- Any change can be undone, with the button or Ctrl+Z, until the page is reloaded or another tab changes the plan. The plan is saved in the browser. The folder button downloads it, opens one, or clears the example away, and asks before it replaces a plan. For as long as the browser holds any saves that couldn't be read, it also offers each of those, exactly as it was stored.

## Reporting how a build went

Each loaded build, and each printer's next one, has a **Report** button. A report says who loaded it and when, when printing stopped or will stop, and how many of each order's copies are scrap. It can be corrected or withdrawn. If another tab changes the build while the form is open, saving brings that change into the form first.

- **Times.** The build runs as reported, and its unloading is worked out as usual. Its loading has first call on its person, and other work fits around it. The loading must have begun before now, and the stop must be after its hour. It's refused if that person isn't in for the whole hour, is reported to be loading another build, or if the printer wouldn't have been unloaded by then. If it alters another build's past, the page asks first.
- **Scrap** goes back to waiting at once, and counts only there. It keeps its room on the plate. A build with only scrap is marked "Failed", and still has to be unloaded. Lowering the scrap takes copies back from waiting, and is refused if too few are there.
- **Cost** is the rate that the build was loaded with, for its real printing time and two hours. It's shared in the estimate's proportions, and scrap pays like good copies.
- **A report stands.** Its build can't be moved or removed, or gain or lose copies, and any other change that would make its loading impossible is refused. Editing or deleting one of its orders may alter its shares, but not its cost. It goes with its last order.
- **Withdrawing** gives the build its estimated length and all its copies again. It's then loaded as early as it can be from the reported minute.
- **An order is done** when no copies wait, and every build with good copies of it is reported and has been unloaded. It then sorts last, and doesn't count in Late orders.

## Changing a plate's usable area

A new usable area applies from now on, as a new rate does, and nothing is asked.

- **Only that printer's builds that aren't loaded have to fit,** and an exact fit will do. If some don't, it's refused, and the one that's first in the queue is named. Drops, Place, Place all and the best case go by the new area.
- **A loaded build keeps the plate that it was loaded on,** however often the area changes. Its picture, its "% full", its bar on the calendar and a change to the footprint of one of its orders all go by that plate.
- **A build that's moved or reopened goes on the present plate.** If it wouldn't fit there, the move or the change that would reopen it is refused, and names it.
- **A clock that's put back can't be refused.** So a build that then stops counting as loaded keeps its plate if it's reported, or if it doesn't fit the present one. An unreported one that doesn't fit can't get any fuller.

## The rules that it keeps

These are proved, for every plan. Each is about the calls that finish: that none panics, as by an overflow, is only tested.

**The plan and its calendar** (plan.stet, schedule.stet, forecast.stet and best_case.stet)

- A build holds one alloy, and its parts' footprints, scrap included, never add up to more than the usable area of its plate, which is its printer's or the one that it was loaded on. That holds through any edit to an order or a printer too. An edit to an order never takes a build beyond the plate that it has.
- Every ordered copy is counted exactly once, either as good in a build or as waiting. That's true of the saved plan, and of the lists that the calendar and the tray are drawn from. Only a reported build has scrap.
- Each build is on the calendar once, in its turn, with its own copies of its own orders' parts. It's timed and priced for those by its own printer's settings, or the ones that it was loaded with, or else by its report. It prints for just that long, without a break.
- Each load and unload falls wholly within the shift of the person who does it, on a day that they work. A printer takes nothing else until it has been unloaded, and nobody is at both printers at once. That holds whatever is reported.
- An order is ready when the last build with good copies of it is unloaded. It's late just if such a build is unloaded after its due day, or the best case of its waiting copies is after that day, and by the greater number of days. A build is flagged as late just if it's unloaded after the due day of an order with good copies in it.
- An order is done just if no copies wait, and every build with good copies of it is reported and has been unloaded. Late orders counts those that are late and not done.
- The best case is the soonest that one copy could be unloaded, alone in a new build on a printer whose plate takes it. That build goes ahead of every build that isn't loaded yet, gets the usual notice, and waits until the printer's loaded builds are unloaded. Its loading and unloading each need an hour that someone is in for, whatever the other printer needs. If neither plate takes the part, the best case is now.

**Every drop and edit** (changes.stet and past.stet)

- Moving copies takes them from where it says and puts them where it says, and moves no others. Removing a build sends just its own copies back to wait. Only editing or deleting an order changes its part or its quantity, and a person or a printer only changes when that's asked for.
- A build whose loading time has passed, on the calendar as it stood before the change, takes no more parts.
- Editing or deleting an order, or clicking a day in someone's row, waits for a yes if it would change a loaded build's copies, their sizes, or who loads it or when. So it does if it would change who unloads a build or when, and that unloading begins before now, with or without the change. Making, correcting or withdrawing a report does the same for every build but its own.
- New usual hours apply from now on. Who was at work in the past only changes when that very day is corrected.
- After any change, an unreported build that isn't loaded is timed and priced by its printer as it's set now, and one that stays loaded keeps the speeds, the rate and the plate that it had. Where a build is reopened, this rests on a check in every such call, which panics if its new length has changed which builds are loaded.
- A new usable area is accepted just if that printer's unreported builds that aren't loaded all fit it. It alters no build's copies, times or cost, and no loaded build's plate, or the settings that its shares are worked out from. That's for a plan with no empty build, no impossible report and no earlier settings still to be dropped. That the page's own plans have no empty build is only tested, and so is a build that outgrew its plate in an earlier version of the page.
- Copies only go where the present plate has room. No other change leaves an unreported build that isn't loaded too full for that plate, unless it was so already. That adding waiting copies to a build reopens no other is only tested.
- No unreported build is added or brought forward to less than an hour from now. One that's dropped goes on that printer, and isn't loaded before that day. The others stay on their printers. Apart from its own report, a change never sets a build's earliest loading time later than the start of the day it's dropped on, or than it was, except to at most two hours from now.
- Waiting copies of the right alloy go into an unreported build that has room and isn't loaded yet, as many as will fit. They're refused just if, on the calendar with those copies in and the present settings, some reported build wouldn't be loaded as its report says. That they don't upset a loading that has begun is only tested.
- A build from a save or a file that isn't loaded is given the present settings, unless giving them to that very build would leave a reported loading upset. It can only stay on another plate if it's reported or wouldn't fit. That the page asks for this is only tested.
- Working out a change always ends.
- Place all changes no order, and takes no copy out of a build.

**Reports** (reports.stet and changes.stet)

- A report that's accepted has the person, the times and the scrap that were asked for, and its loading began before now. Its rate is the one that the build had when it was first reported. No other change alters a report or its scrap, except that a deleted order takes its own scrap with it.
- After any change, and in any file that's opened, each reported build is loaded and finishes just as its report says.
- From such a plan, only a build's own report changes its loading, its finish or its cost. It isn't moved, and its plate only loses copies when their order is deleted.
- A withdrawal leaves the build with no report and no scrap, and doesn't let it be loaded before the reported minute.

The compiler checks that every handler saves by way of `desk.try_change`, apart from Place all, which is made of those changes, and Undo, Redo and the folder button, which put a whole plan back. The page itself only saves to take earlier settings off builds that aren't loaded. That `try_change` saves what those changes give is only tested. It's proved, by Stet's experimental model of a page, that the folder button only replaces the plan after a yes, and that `try_change` is only given leave to alter some builds' past after a yes to the question about them.

**Lengths and costs** (printing.stet and costs.stet)

- A build's layers are those of its tallest part, and its melting time is the sum of its parts', each rounded up to a second. Its cost is the hourly rate for that time, or for the reported one, and for two hours of handling.
- The parts' shares, scrap included, add up to the build's machine cost, to the cent, and none is negative. Each is within a cent of the proportion that's described below, with times counted in microseconds.
- A short part doesn't pay for a tall neighbor's layers. The time that it answers for doesn't depend on how far others rise above it, and in an unreported build its share is never more than its own layers, metal and handling would cost alone, plus a minute and two cents of rounding.

These are only tested:

- That no printer waits while someone is free to see to it, that other work fits around a reported loading, and the idle and blocked hours. All are compared with slow models.
- That a report which could be true is accepted, which reason or build a refusal names, which builds have a Report button, and which are marked "Failed".
- That a build is loaded as early as it can be, where in its queue a dropped build goes, that the others keep their turns, and that an emptied build goes.
- That changes to coming builds, coming days, usual hours or a printer's speeds and rate leave a loaded build's loading, finish and cost alone, and its unloading once that has begun.
- That dropping a save's earlier settings always ends, and that a reported build keeps its plate when the clock is put back.
- That any other fair change is accepted, such as a move, a new build or an edit.
- The totals of costs, the saving from a shared plate, and what a drag says it would change.
- The suggestions, and that Place all places anything, and keeps out of the past and of loaded builds.
- That the page asks about the past at no other time, which builds it names, that a no changes nothing, and that a loaded build that isn't named keeps its finish and its shares.
- Undo's warning, and that two tabs' edits to one order or one report are both kept.
- That the page makes the change that was meant, at the right time, and everything that it draws or says. Most figures are read back on a small plan that was worked out by hand, in views/small_shop.tests.

A saved plan or a file is checked as it's read, and refused if it breaks one of the first two rules. It's only tested that a file is also refused if an id or a time in it is so extreme that a change would overflow.

## What was decided where the brief is silent

- Loading and unloading each take one person an hour. A shift can't cross midnight, and everyone has at least one usual working day. Times are those of the wall clock, with no allowance for daylight saving.
- A build is loaded as early as it can be from the day that it was dropped on, and at least an hour from now, rounded up to a whole hour. That goes for one that moves up its queue too, though one that was already due sooner isn't put off for it.
- Once a build's loading time has passed it takes no more parts. Until it's reported, it can still be moved, removed or emptied with no question, in case it didn't really happen.
- Machine cost is the hourly rate for loading, printing and unloading. Time spent blocked is shown, but not charged. A part pays for melting its own metal, and shares the handling and each layer that it reaches by plate area, so a short part doesn't pay for a tall neighbor's layers. "Each" is a share divided by its copies, and rounded.
- A weekend hour is idle if that printer isn't printing or being worked on. The idle, blocked and cost totals are for both printers over the days shown, and a build's cost counts on the day that it's loaded.
- A drag says "No longer late" only of an order that would have no copies waiting. One that stops counting as late but has some is "Still to place", and then the fall in Late orders isn't shown in green.
- A due date, the calendar's heading, and a time of loading, finishing, unloading or being ready show their year when it isn't this year.
- Withdrawing a report asks about other builds' past as making one does, and is refused if the estimated length would upset another report. If a change would upset several, the refusal names the earliest.
- A reported build's "Each" counts scrap as copies. An order that's done late keeps the red flags on its build and its due day.
- Suggestions put lateness first, and then the printer time that each copy ties up, so the first isn't always the cheapest. Place all is greedy, and makes up to 40 placements at a press.

## What it doesn't do

- Parts fit by area alone. The plate's picture has true areas and heights, but it isn't a nesting, and a part's height isn't checked against the printer's.
- The best case looks at one copy, and at no other waiting order. So a card in the tray that doesn't say "Can't be on time" may still come out late.
- There's no time for cooling or for changing alloy. The four alloys' layers and melt rates are illustrative, and each printer's melt speed scales them.
- Apart from reports, it's a plan and not a log. An unloading can't be reported. Changing a past day's rota or a loaded build works out past builds again too. One whose loading then falls after now is open to parts again, and loses any earlier settings. So does one that stops counting as loaded because the computer's clock is put back, though that may keep its plate. Earlier usual hours and a loaded build's settings can't be corrected.
- Earlier rates are only kept for builds that the calendar had as loaded when the rate changed. So a build that's reported as loaded early, after a change of rate, goes by the new one. The same goes for the usable area.
- A report outlasts a clock that's put back, but until the clock catches up, a change that would upset it is refused. A build that isn't loaded only keeps earlier speeds if giving that very build the present ones would upset a reported loading. A change always gives it those, so while it keeps them even a change elsewhere is refused. With 600 builds, finding such builds takes some seconds. A save that was edited by hand to hold an impossible report is shown with that build at a possible time, and takes no change that leaves it impossible.
- Undo, Redo and files bring back a plan's own times, even if those have passed, and its own plates, even for a build that has been loaded since. Undo and Redo warn if that puts parts in an unreported build whose loading time has passed, and don't refuse. A file's past builds count as printed, with no warning.
- Finished builds are all kept, and with 600 of them Place takes some seconds to open.
- An earlier version of the page let a loaded build's parts be corrected to outgrow the plate that it was loaded on, if the printer's had grown. Such a build stays on the larger plate that it was shown with, and may go back to its own if its parts fit that again. The other way round, an earlier version can't open a plan with a build that's too full for its printer's present plate.
- A build that runs while the clocks change ends an hour from when it's shown.
- A reload loses a form that wasn't saved, and another tab's save of the same person or printer resets that form.
- A browser that's killed can lose its last minute of changes.

## The code

In site/src, rules/ has the rules and their claims, and drawing/ has the plate's geometry. Neither has any state or views. The lemmas that the claims need are in rules/proofs/. desk.stet is the page's state, asking.stet is the question about the past, hand.stet is the drag, and views/ is what's shown.

It uses Stet's look, data table, undo, dialog, tabs, menus, toasts, tooltips, shortcuts, file button and icons, and the drag helper of extra/sortable. It leaves out that package's lists, since a drop here picks a time or merges into a build, where they pick a place in an order. It also leaves out extra/zoomable, whose drag to pan would compete with dragging builds, and extra/panes, since the panels have to stack on a phone.
