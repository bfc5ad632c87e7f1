# Metal Print Build Planner

A calendar for three people and two metal printers. Drag an ordered part over a build, and before you let go you see the build grow, what it costs, whether anyone will be there to unload it, and which orders it makes late.

It's a web page with no server, written in Stet. Stet's pages are experimental, and this one has only been tried in Chromium.

    stet run --watch       # serves the page, and needs Node 22.15 or later
    stet prove             # proves the claims
    stet test              # runs the tests, some of them in Chromium
    stet test --scripts    # also times Place all in the built site, and needs Python 3
    stet release           # writes the site to site/dist

## Using it

The first visit opens an example, with a late order and a wasted weekend to put right.

- **Drag waiting parts** onto a build to share it, or onto a free day to start one. As many copies go as will fit. Escape cancels. Without dragging, **Place** lists every build that can take them and some times for a new one, with the best first, and **Place all** takes the best for each order in turn.
- **Drag a build** to another day or printer, or use **Move**, which puts it ahead of the builds that are loaded on that day, but behind an earlier one that's unloaded on it. A build that's let go within 10 pixels of the spot on the calendar where it was picked up is just opened.
- **Click a build** to see its plate, who loads and unloads it, and each part's share of its cost. From there, add or take out single copies, or drag a part elsewhere.
- **Click a day in someone's row** for a day off or an extra shift.
- **Orders** lists and edits the orders. If another tab changes one while its form is open, Save brings that change into the form first. **Workshop** has the usual hours and the printers' settings, and a change there applies from now on.
- If a change to an order or a day would alter what has already happened, the page asks first, and names the builds. If another build is drawn in while the question is open, it asks again.
- A yes only does what its question was about. If another tab has changed that order, that day, or the parts or the loading of a build that was named, nothing is done, and the page says so. The same goes for replacing a plan that has changed at all, and for clearing orders that have. Clearing keeps the people and printers as they are by then.
- Any change can be undone, with the button or Ctrl+Z, until the page is reloaded or another tab changes the plan. The plan is saved in the browser. The folder button downloads it, opens one, or clears the example away, and asks before it replaces a plan. For as long as the browser holds any saves that couldn't be read, it also offers each of those, exactly as it was stored.

## Reporting how a build went

Each loaded build, and each printer's next one, has a **Report** button. A report says who loaded it and when, when printing stopped or will stop, and how many of each order's copies are scrap. It can be corrected or withdrawn. If another tab changes the build while the form is open, saving brings that change into the form first.

- **Times.** The build runs as reported, and its unloading is worked out as usual. Its loading has first call on its person, and other work fits around it. The loading must have begun before now, and the stop must be after its hour. It's refused if that person isn't in for the whole hour, is reported to be loading another build, or if the printer wouldn't have been unloaded by then. If it alters another build's past, the page asks first.
- **Turns.** Whichever printer needs someone first is seen to first. But an unloading goes ahead of the other printer's unreported work if waiting would make the reported loading after it impossible.
- **Scrap** goes back to waiting at once, and counts only there. It keeps its room on the plate. A build with only scrap is marked "Failed", and still has to be unloaded. Lowering the scrap takes copies back from waiting, and is refused if too few are there.
- **Cost** is the rate that the build was loaded with, for its real printing time and two hours. It's shared in the estimate's proportions, and scrap pays like good copies.
- **A report stands.** Its build can't be moved or removed, or gain or lose copies, and any other change that would make its loading impossible is refused. Editing or deleting one of its orders may alter its shares, but not its cost. It goes with its last order.
- **Withdrawing** gives the build its estimated length and all its copies again. It's then loaded as early as it can be from the reported minute.
- **An order is done** when no copies wait, and every build with good copies of it is reported and has been unloaded. It then sorts last, and doesn't count in Late orders.

## Changing a plate's usable area

A new usable area applies from now on, as a new rate does, and nothing is asked.

- **Only that printer's builds that aren't loaded have to fit,** and an exact fit will do. If some don't, it's refused, and the one that's first in the queue is named. Drops, Place, Place all and the best case go by the new area.
- **A loaded build keeps the plate that it was loaded on,** however often the area changes. Its picture, its "% full", its bar on the calendar and a change to the footprint of one of its orders all go by that plate.
- **A build that's moved or reopened goes on the present plate.** If it wouldn't fit there, the move or the change that would reopen it is refused, and names it.
- **A waiting part that fits neither plate** is marked so, in the tray and in Orders. An edit is only refused for that reason if it raises the footprint or the quantity.
- **A clock that's put back can't be refused.** So a build that then stops counting as loaded keeps its plate if it's reported, or if it doesn't fit the present one. An unreported one that doesn't fit can't get any fuller, and is marked "Too full for the present plate" on the calendar and when it's opened.

## A loading that moves

The plan keeps a record of each printer's earlier settings, and of when they were replaced.

- **A build whose loading moves later goes by the speeds, the rate and the plate that its printer had at the new time,** whether its own report or any other change moves it, and however late that's entered. So does one whose report is corrected to an earlier time. New speeds change its length, and the builds behind it go by where they then end up.
- **If it wouldn't fit that plate,** the change is refused, names it, and says to take copies out first. That also goes for a build that's too full because the clock was put back, if a change would put it off to when its plate had shrunk.

## The rules that it keeps

The rules under the next five headings are proved, for every plan. Here a build is *loaded* once its loading time on the calendar has passed, and *open* if it's neither loaded nor reported. A printer's *settings* are its speeds, its rate and its plate.

The proofs share three limits. Of the bugs in REVIEWS.md, the only one that's left is the one about Place all in the second of these.

- They're about how the plan is worked out. That the page makes the change that was meant, at the right time, and shows the result correctly is only tested.
- The rules about a change don't cover Undo, Redo or the folder button, which put a whole plan back. Place all is made of ordinary changes, but goes by the minute that it's pressed, so it can add to a build that's loaded while it works.
- That no calculation stops with an error, such as an overflow, is only tested.

**The plan and its calendar** (plan.stet, schedule.stet, forecast.stet and best_case.stet)

- A build holds one alloy. Its parts, scrap included, never cover more than its plate, which is its printer's or the one that it was loaded on.
- Every ordered copy is counted exactly once, either as good in a build or as waiting. Only a reported build has scrap.
- Each build is on the calendar once, in its turn, with just its own copies. It's timed and priced by its report, or else by the settings that it was loaded with, or else by its printer's. It prints without a break.
- Each load and unload falls wholly within a shift of the person who does it, going by their hours when it begins.
- A printer takes nothing else until it has been unloaded, and nobody is at both printers at once, whatever is reported.
- An order is ready when the last build with good copies of it is unloaded.
- An order is late just if that unloading, or the best case of its waiting copies, is after its due day. The later of the two gives the days late. A build is flagged as late just if its own good copies come out after their due day.
- A build counts as too full just if it's open and covers more than its printer's present plate. An order counts as fitting neither plate just if copies wait and its part is larger than both.
- An order is done just if no copies wait, and every build with good copies of it is reported and has been unloaded. Late orders counts those that are late and not done.
- The best case is the soonest that one copy could be unloaded, alone in a new build on a printer whose plate takes it. That build gets the usual notice, waits only for that printer's loaded builds, and needs someone in to load and unload it. If neither plate takes the part, the best case is now.

**Every drop and edit** (changes.stet and past.stet)

- Copies that are moved go where they're sent, and no others move. Removing a build sends just its own copies back to wait.
- An order's part and quantity, a person and a printer only change when that's asked for.
- A loaded build takes no more parts.
- Waiting copies of the right alloy go into an open build that has room, as many as will fit. They're refused just if a reported build then couldn't be loaded as its report says, or a build would be put off to a plate that it doesn't fit. That they never upset a loading that has begun is only tested.
- A build that's dropped goes on that printer, and isn't loaded before that day. The others stay on their printers.
- No unreported build is added or brought forward to less than an hour from now. Unless a build is dropped on a later day or reported, its earliest loading time is never put off to more than two hours from now.
- Editing or deleting an order, or clicking a day in someone's row, waits for a yes if it would alter a build's past. That means a loaded build's copies or their sizes, who loads it or when, or an unloading that begins before now, with or without the change. Making, correcting or withdrawing a report does the same for every build but its own.
- New usual hours apply from now on. Who was at work in the past only changes when that very day is clicked.
- Place all changes no order, and takes no copy out of a build.
- Working out a change always ends. That the moved builds' settings and times have come to agree by then is checked on every call, which stops with an error if they haven't.

**Plates and settings** (changes.stet and plan.stet)

- A new usable area is accepted just if that printer's open builds all fit it. It alters no build's copies, times or cost, and no loaded build's plate or shares.
- After any change, an open build is timed and priced by its printer as it's set now, and one that stays loaded keeps its settings, unless the next rule applies. For a build that the change reopens, this is checked on every call, which stops with an error if it's broken.
- A build whose loading moves later, past a change of settings that's on record, gets what its printer had at the new time, and fits that plate. The same goes for a reported one that's corrected to before such a change.
- Each change of a printer's settings goes on record, from that minute on, and nothing else alters the record.
- Copies only go where the present plate has room, and an edit to an order never takes a build beyond its plate.
- No change leaves an open build too full for the present plate, unless it was so already. When the change is adding waiting copies, this is proved for the build that gets them, and only tested for the others.
- A build from a save or a file that isn't loaded gets the present settings, unless giving them to that very build would leave a report impossible. Apart from that, it can only stay on another plate if it's reported or wouldn't fit.

The rule on a new usable area is proved for a plan with no empty build, no impossible report, and no old settings still to be dropped. That the page makes no empty build is only tested. So are the plate and shares of a build that outgrew its plate in an earlier version of the page.

**Reports** (reports.stet and changes.stet)

- An accepted report has the person, the times and the scrap that were entered, and its loading began before now. Its rate is the one that the build had, or that of its new time by the rule above.
- No other change alters a report or its scrap, except that a deleted order takes its own scrap with it.
- After any change, and in any file that's opened, each reported build is loaded and finishes just as its report says.
- Only its own report changes a reported build's loading, finish or cost, unless the save was edited by hand to hold an impossible report. The build isn't moved, and only loses copies when their order is deleted.
- A withdrawal leaves the build with no report and no scrap, and doesn't let it be loaded before the reported minute.

It isn't proved that a true report is accepted, and "What it doesn't do" says which aren't.

**Lengths and costs** (printing.stet and costs.stet)

- A build's layers are those of its tallest part, and its melting time is the sum of its parts'. Its cost is the hourly rate for its printing time, estimated or reported, and two hours of handling.
- The parts' shares, scrap included, add up to the build's cost, to the cent, and none is negative. Each is within a cent of the proportion that's described below.
- A short part doesn't pay for a tall neighbor's layers. In an unreported build, its share is never more than it would cost alone, plus a minute and two cents of rounding.

**What's checked on the page itself**

- The compiler checks that the page only saves in five ways: a drop or an edit, Place all, Undo and Redo, the folder button, and dropping old settings from builds that aren't loaded.
- Stet's experimental model of a page proves that the folder button only replaces the plan after a yes. It also proves that leave to alter some builds' past is only given after a yes to the question about those builds.
- A save or a file is checked as it's read. It's refused if a build mixes alloys or is too full, or if an order's copies don't add up. It's proved that a file with an empty build is refused too. A save that has one still opens, and loses that build at the next change.

**What's only tested**

- That no printer waits while someone is free to see to it, that other work fits around a reported loading, when an unloading goes ahead, and the idle and blocked hours. All are compared with slow models.
- That a report is accepted if its person is free and the calendar has its printer unloaded in time, that true reports of every loading all stand if people are in one at a time, and that any other fair change is accepted, such as a move, a new build or an edit.
- Which reason or build a refusal names, which builds have a Report button, and which are marked "Failed".
- That a build is loaded as early as it can be, where in its queue a dropped build goes, that the others keep their turns, and that an emptied build goes.
- That changes to coming builds, coming days, usual hours or a printer's speeds and rate leave a loaded build's loading, finish and cost alone, and its unloading once that has begun.
- That the page drops a save's old settings, that this always ends, and that a reported build keeps its plate when the clock is put back.
- The totals of costs, the saving from a shared plate, and what a drag says it would change.
- The suggestions, and that Place all places anything, takes under 10 seconds behind 600 builds, and keeps out of the past and of builds that were loaded when it was pressed.
- That the page asks about the past at no other time, which builds it names, that a no changes nothing, and that a loaded build that isn't named keeps its finish and its shares.
- Undo's warning, that two tabs' edits to one order or one report are both kept, and that a yes does nothing once another tab has changed what it was about.
- That a file is refused if an id or a time in it is so extreme that a change would overflow.

Most of the page's figures are read back on a small plan that was worked out by hand, in views/small_shop.tests.

## What was decided where the brief is silent

- Loading and unloading each take one person an hour. A shift can't cross midnight, and everyone has at least one usual working day. Times are those of the wall clock, with no allowance for daylight saving.
- A build is loaded as early as it can be from the day that it was dropped on, and at least an hour from now, rounded up to a whole hour. That goes for one that moves up its queue too, though one that was already due sooner isn't put off for it.
- Once a build's loading time has passed it takes no more parts. Until it's reported, it can still be moved, removed or emptied with no question, in case it didn't really happen.
- Machine cost is the hourly rate for loading, printing and unloading. Time spent blocked is shown, but not charged. A part pays for melting its own metal, and shares the handling and each layer that it reaches by plate area, so a short part doesn't pay for a tall neighbor's layers. "Each" is a share divided by its copies, and rounded.
- A weekend hour is idle if that printer isn't printing or being worked on. The idle, blocked and cost totals are for both printers over the days shown, and a build's cost counts on the day that it's loaded.
- A drag says "No longer late" only of an order that would have no copies waiting. One that stops counting as late but has some is "Still to place", and then the fall in Late orders isn't shown in green.
- A due date, the calendar's heading, and a time of loading, finishing, unloading or being ready show their year when it isn't this year.
- Withdrawing a report asks about other builds' past as making one does, and is refused if the estimated length would upset another report. If a change would upset several, the refusal names the earliest.
- A reported build's "Each" counts scrap as copies. An order that's done late keeps the red flags on its build and its due day.
- Suggestions put lateness first, and then the printer time that each copy ties up, so the first isn't always the cheapest. Place all is greedy, and makes up to 40 placements at a press.

## What it doesn't do

- Parts fit by area alone. The plate's picture has true areas and heights, but it isn't a nesting, and a part's height isn't checked against the printer's.
- The best case looks at one copy, and at no other waiting order. So a card in the tray that doesn't say "Can't be on time" may still come out late.
- There's no time for cooling or for changing alloy. The four alloys' layers and melt rates are illustrative, and each printer's melt speed scales them.
- Apart from reports, it's a plan and not a log. An unloading can't be reported. Changing a past day's rota or a loaded build works out past builds again too. One whose loading then falls after now is open to parts again, and loses any earlier settings. So does one that stops counting as loaded because the computer's clock is put back, though that may keep its plate. Earlier usual hours and earlier settings can't be corrected.
- An unloading only goes ahead for a report on the very next build in its queue, and an unreported loading always waits its turn. If that keeps a true report out, first report the unreported builds that came before it, on both printers. An unloading still goes to whoever can begin it soonest, so with several people in, a report that needs someone else to have done it can be refused. A report that needs two builds on one printer to have run in the other order is refused until one is moved.
- A build that's first reported as loaded earlier than the calendar had it keeps its settings, even if they came after that time. Settings that an earlier version of the page replaced aren't on record, so a build keeps those wherever its loading moves, unless that's past a later change. The record goes by the computer's clock, even if that was wrong.
- A report outlasts a clock that's put back, but until the clock catches up, a change that would upset it is refused. A build that isn't loaded only keeps earlier speeds if giving that very build the present ones would upset a reported loading. A change always gives it those, so while it keeps them even a change elsewhere is refused. With 600 builds, finding such builds takes some seconds. A save that was edited by hand to hold an impossible report is shown with that build at a possible time, and takes no change that leaves it impossible.
- Undo, Redo and files bring back a plan's own times, even if those have passed, and its own plates, even for a build that has been loaded since. Undo and Redo warn if that puts parts in an unreported build whose loading time has passed, and don't refuse. A file's past builds count as printed, with no warning.
- Finished builds are all kept, and worked out again at each change. With 600 of them, Place all takes a second or two for 20 orders.
- An earlier version of the page let a loaded build's parts be corrected to outgrow the plate that it was loaded on, if the printer's had grown. Such a build stays on the larger plate that it was shown with, and may go back to its own if its parts fit that again. The other way round, an earlier version can't open a plan with a build that's too full for its printer's present plate.
- A build that runs while the clocks change ends an hour from when it's shown.
- A reload loses a form that wasn't saved, and another tab's save of the same person or printer resets that form.
- A browser that's killed can lose its last minute of changes.

## The code

In site/src, rules/ has the rules and their claims, and drawing/ has the plate's geometry. Neither has any state or views. The lemmas that the claims need are in rules/proofs/. desk.stet is the page's state, asking.stet is the question about the past, hand.stet is the drag, and views/ is what's shown. test/ has the script that times Place all.

It uses Stet's look, data table, undo, dialog, tabs, menus, toasts, tooltips, shortcuts, file button and icons, and the drag helper of extra/sortable. It leaves out that package's lists, since a drop here picks a time or merges into a build, where they pick a place in an order. It also leaves out extra/zoomable, whose drag to pan would compete with dragging builds, and extra/panes, since the panels have to stack on a phone.
