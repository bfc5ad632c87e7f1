# Metal Print Build Planner

This is a calendar for three people who run two metal printers. A printer makes a plateful of parts in one long run, called a build, and is then blocked until someone unloads it. Drag an ordered part over a build, and before you let go you see how long the build gets, what it costs, whether anyone will be there when it ends, and which orders it makes late.

It's a web page with no server, written in Stet. Stet's pages are experimental, and this one has only been tried in Chromium.

## Starting it

    stet run --watch       # serves the page at http://127.0.0.1:8080, and needs Node 22.15 or later
    stet prove             # proves the claims
    stet test              # runs the tests, some of them in Chromium
    stet test --scripts    # also times Place all in the built site, and needs Python 3
    stet release           # writes the site to site/dist

## Planning a build

The first visit opens an example, with a late order and a wasted weekend to put right. These steps keep its people and printers, and give the same figures on any day.

1. Press the folder button, choose **Clear all orders and builds**, and press **Replace it**.
2. Press **New order**. Enter 4 copies of a steel part called Bracket, with a height of 60 mm, a footprint of 50 cm² and 100 cm³ of metal, and save it.
3. Drag Bracket from **Waiting parts** onto Castor's row, on the first Friday after today. The new build prints for 36 h 20 min and costs $2,300.00. It finishes on Saturday at 19:20, and blocks the printer for 34 h 40 min, until Ana comes in on Monday.
4. Order 2 copies of Post, which is the same but 120 mm high, and drag it onto the build. Before you let go, the page says "+19 h 40 min of printing, +$1,180". The brackets then pay $2,200.00, and the posts pay $1,280.00.
5. The build now finishes on Sunday at 15:00. Click that day in Ben's row to call him in, and he unloads it with no wait.

## Finding your way around

- **Place** lists every build that can take some waiting parts, and some times for a new one, with the best first. **Place all** takes the best for each order in turn. Escape cancels a drag.
- **Click a build** to see its plate, who loads and unloads it, and each part's share of its cost. From there you can add or take out single copies, or drag a part elsewhere. To move the build, drag it or press **Move**.
- **Report** is on each loaded or reported build, and on each printer's next one. It says who really loaded the build and when, when printing stops, and how many copies are scrap. It can be corrected or withdrawn.
- **Click a day in someone's row** for a day off or an extra shift.
- **Orders** lists and edits the orders. **Workshop** has the usual hours and the printers' settings.
- **Undo**, or Ctrl+Z, takes back any change until the page is reloaded or another tab changes the plan.
- The plan is saved in the browser. **The folder button** downloads it, opens one, or clears the orders and builds.

## The rules, and what's proved

A rule that's proved holds for every plan, within three limits.

- They're about how the plan is worked out. It's only tested that the page offers the right buttons, makes the change that was meant at the right time, and shows the right figures, totals, previews and reasons.
- The rules about a change don't cover Undo, Redo or the folder button, which put a whole plan back.
- That no calculation stops with an error, such as an overflow, is only tested.

A build is *loaded* once its loading time on the calendar has passed, and *coming* if it's neither loaded nor reported. It's *reopened* if it stops counting as loaded. A printer's *settings* are its speeds, its hourly rate and its plate's usable area.

### Builds and copies

These are proved.

- A build holds one alloy. Its parts, scrap included, never cover more than its plate, and no edit to an order takes them beyond it.
- Every ordered copy is counted exactly once, either as good in a build or as waiting. Only a reported build has scrap.
- A loaded build takes no more parts. A coming one that has room takes as many waiting copies of its alloy as will fit. They're refused just if they would make a reported loading impossible, or put a build off to a plate that it doesn't fit.
- Copies that are moved go where they're sent, only if the present plate has room, and no others move. Removing a build sends just its own copies back to wait.
- A build that's dropped goes on that printer, and isn't loaded before that day. The others stay on their printers.
- An order's part and quantity, a person and a printer only change when that's asked for. Place all changes no order, and takes no copy out of a build.

These are only tested.

- Any other fair change is accepted. Adding waiting copies never upsets a loading that has begun.
- A dropped build takes its turn by where it's dropped, and the others keep theirs. Move puts it ahead of that day's loadings, but behind an earlier build that's unloaded on that day. A build that's let go within 10 pixels of the spot on the calendar where it was picked up is just shown.
- A build that's emptied goes, and the page makes no empty build.
- Suggestions put lateness first, and then the printer time that each copy ties up, so the first isn't always the cheapest. Place all is greedy, and makes up to 40 placements at a press. It keeps out of the past, and out of builds that were loaded when it was pressed.
- An order is refused if its part has more metal than a solid block of its size, or fits neither plate. An edit is only refused for the plates if it raises the footprint or the quantity, and not even then if some copies were loaded on a plate larger than both.

### Times and people

Loading and unloading each take one person an hour. A shift can't cross midnight, and everyone has at least one usual working day.

These are proved.

- Each build is on the calendar once, in its turn, with just its own copies. It prints without a break, and is timed and priced by its report, or else by its settings.
- Each loading and unloading falls wholly within a shift of the person who does it, going by their hours when it begins.
- A printer takes nothing else until it has been unloaded, and nobody is at both printers at once, whatever is reported.
- No unreported build is added or brought forward to less than an hour from now. Unless a build is dropped on a later day or reported, its earliest loading time is never put off to more than two hours from now.
- New usual hours apply from now on. Who was at work in the past only changes when that very day is clicked.

These are only tested.

- A build is loaded as early as it can be from the day that it was dropped on, or from the minute of a withdrawn report. Its hour's notice is rounded up to a whole hour, but one that was already due sooner isn't put off for that.
- No printer waits while someone is free to see to it, and whichever needs someone first is seen to first. But other work fits around a reported loading, and an unloading goes ahead of the other printer's unreported work if the reported loading after it can't wait.
- Due dates, builds' and orders' times, and the calendar's heading show their year unless it's this one.

### Lengths, costs and totals

These are proved.

- A build's layers are those of its tallest part, and its melting time is the sum of its parts'.
- Its cost is the hourly rate for its printing time, estimated or reported, and two hours of handling. Time spent blocked isn't charged.
- A part pays for melting its own metal, and shares the handling and each layer that it reaches by plate area. A reported cost is shared in the same proportions, and scrap pays like good copies. The shares add up to the cost, none is negative, and each is within a cent of its proportion.
- A short part doesn't pay for a tall neighbor's layers. In an unreported build, its share is never more than it would cost alone, plus a minute and two cents of rounding.

These are only tested.

- "Each" is a share divided by its copies, scrap included, and rounded.
- The idle, blocked and cost totals are for both printers over the days shown, and a build's cost counts on the day that it's loaded. A weekend hour is idle if that printer isn't printing or being worked on.

### Late and done orders

These are proved.

- An order is ready when the last build with good copies of it is unloaded.
- The *best case* of its waiting copies is the soonest that one of them could be unloaded, alone in a new build on a printer whose plate takes it. That build gets the usual notice, waits only for that printer's loaded builds, and needs someone in to load and unload it.
- An order is late just if it's ready, or has its best case, after its due day. The later of the two gives the days late. A build is flagged as late just if its own good copies come out after their due day.
- An order is done just if no copies wait, and every build with good copies of it is reported and has been unloaded. Late orders counts those that are late and not done.
- An order counts as fitting neither plate just if copies wait and its part is larger than both. Its best case is then now, so those copies only make it late once its due day has passed.

These are only tested.

- An order that's done sorts last, and if it was late, it keeps the red flags on its build and its due day. One that fits neither plate is marked so, in the tray and in Orders.
- A drag says "No longer late" only of an order that would have no copies waiting. One that stops counting as late but has some is "Still to place", and then the fall in Late orders isn't shown in green.

### Reports

These are proved.

- An accepted report has the person, the times and the scrap that were entered, and its loading began before now.
- After any change, each reported build is loaded and finishes just as its report says. So a change is refused if it would *upset* a report, by making its loading impossible.
- A reported build isn't moved, and only loses copies when their order is deleted. Otherwise only its own report changes its scrap, loading, finish or cost, unless a save was edited by hand.
- A withdrawn build has no scrap, runs as estimated, and isn't loaded before the reported minute.

These are only tested.

- A report is accepted if its person is in for the whole hour and isn't reported to be loading another build, if its stop is after that hour, and if the calendar can have its printer unloaded in time. True reports of every loading all stand if people are in one at a time.
- Scrap goes back to waiting at once. Lowering it takes copies back from waiting, and is refused if too few are there. A build with only scrap is marked "Failed", and still has to be unloaded.
- Editing or deleting an order may alter a reported build's shares, and the build goes with its last order.
- If a change would upset several reports, the refusal names the earliest.

### Changing the past

These are proved.

- Editing or deleting an order, or clicking a day in someone's row, waits for a yes if it would alter a build's past. That means a loaded build's copies or their sizes, who loads it or when, or an unloading that begins before now, with or without the change. Making, correcting or withdrawing a report does the same for every build but its own.
- Leave to alter some builds' past is only given after a yes to the question about those builds, and the folder button only replaces the plan after a yes. These two rest on Stet's experimental model of a page.

These are only tested.

- The page asks about the past at no other time. So an unreported build can be moved, removed or emptied once it's loaded, in case it didn't really happen.
- The question names the right builds, and is asked again if another is drawn in while it's open. A no changes nothing, and a loaded build that isn't named keeps its finish and its shares.
- Changes to coming builds, coming days, usual hours or a printer's speeds and rate leave a loaded build's loading, finish and cost alone, and its unloading once that has begun.
- Undo and Redo warn, and don't refuse, if they put parts in an unreported build whose loading time has passed.

### Changing a printer's settings

These are proved.

- A change of settings applies from that minute on, and goes on a record that nothing else alters.
- After any change, a coming build goes by the present settings.
- A new usable area is accepted just if that printer's coming builds all fit it, even exactly. It alters no build's copies, times or cost, and no loaded build's plate or shares. This is proved for a plan with no empty build, no impossible report, and no old settings still to be dropped.
- A build that stays loaded keeps the settings that it was loaded with, unless its loading moves later, past a change that's on record, or its report is corrected to before one. It then gets what its printer had at the new time, and the change is refused if it doesn't fit that plate. So one that's first reported as loaded early keeps its settings, even if they came after that time.
- No change leaves a coming build too full for the present plate, unless it was so already. When the change adds waiting copies, this is proved for the build that gets them, and only tested for the others.
- New speeds change a moved build's length, and so the times of those behind it. Working that out always ends.

That a reopened build ends up with the present settings, and that moved builds' settings and times come to agree, aren't proved. They're checked on every call, which stops with an error if they don't hold.

These are only tested.

- A refused area names the first build in the queue that doesn't fit. A refusal to move or reopen a build onto too small a plate names it, and says to take copies out first.
- A loaded build's picture, its "% full" and its bar on the calendar go by its own plate. Place and Place all go by the present one.

### Saves, files and other tabs

These are proved.

- The compiler checks that the page only saves for a drop or an edit, Place all, Undo and Redo, the folder button, and dropping old settings.
- A file is refused if it has an empty build or an impossible report.

These are only tested.

- A save or a file is refused as it's read if a build mixes alloys or exceeds its plate, or if an order's copies don't add up. So is a file with an id or a time so extreme that a change would overflow.
- For as long as the browser holds any saves that couldn't be read, the folder button offers each of them, exactly as it was stored.
- If another tab changes an order or a build while its form is open, saving first brings that change into the form, so both edits are kept.
- A yes does nothing, and the page says so, if another tab has changed what the question was about. That's the order, the day, the parts or the loading of a build that was named, anything in a plan that's to be replaced, or the orders that are to be cleared. Clearing keeps the people and printers as they are by then.

## Limits

- Parts fit by area alone. The plate's picture has true areas and heights, but it isn't a nesting, and a part's height isn't checked against the printer's.
- There's no time for cooling or for changing alloy. The four alloys' layers and melt rates are illustrative, and each printer's melt speed scales them.
- The best case looks at one copy, and at no other waiting order, so a card that doesn't say "Can't be on time" may still come out late. It also overlooks a build that's about to be loaded, so a card may say that, and count in Late orders, while Place can still get it out in time.
- Nobody can come in early or go home early on just one day. A report from before that day's shift is refused even once the usual hours are changed, and a day on which someone is reported to have loaded can't be their day off.
- Apart from reports, it's a plan and not a log. An unloading can't be reported, and earlier usual hours and settings can't be corrected.
- Past builds are worked out again when a past day or a loaded build is changed. So taking a copy out of a loaded build, or moving or removing it, can alter the other printer's past with no question, and even reopen a build there.
- Putting right a past day or a mistyped stop doesn't put later builds back once it has reopened them. Undo does, until the page is reloaded.
- A true report can be refused in these cases.
  - An unloading only goes ahead for a report on the very next build in its queue, and an unreported loading always waits its turn. To get round that, first report the earlier builds on both printers.
  - An unloading goes to whoever can begin it soonest, and with several people in, a report may need someone else to have done it.
  - If two builds on one printer ran in the other order, one has to be moved first. The refusal doesn't say so.
  - An overrun may put the next build off to a plate that it doesn't fit. Until copies are taken out, the calendar goes on showing that build's old loading.
- Undo, Redo and files bring back a plan's own times, even if those have passed, and its own plates, even for a build that has been loaded since. There's no warning of a changed plate, or that a file's past builds count as printed.
- Finished builds are all kept, and worked out again at each change. With 600 of them, Place all takes a few seconds for 20 orders, and a test holds it to 10. It goes by the minute that it's pressed, so it can add to a build that's loaded while it works.
- Times are those of the wall clock, so a build that runs while the clocks change ends an hour from when it's shown.
- A reload loses a form that wasn't saved, and another tab's save of the same person or printer resets that form. A browser that's killed can lose its last minute of changes.

### A clock that's put back

The page can't refuse this, and it reopens builds. Reports outlast it. The record of settings goes by the computer's clock, even if that was wrong.

- In a save or a file, a build that isn't loaded gets the present settings, unless giving them to that very build would upset a report. Apart from that, it only keeps its old plate if it's reported or doesn't fit the present one. This is proved. That it does then keep that plate, that the page runs this step, and that the step always ends are only tested. With 600 builds, it can take some seconds.
- While a build keeps old settings for a report's sake, even a change elsewhere is refused, until the clock catches up. The refusal doesn't mention the clock.
- A build counts as too full just if it's coming and covers more than the present plate, which is proved. It's marked "Too full for the present plate", can't get any fuller, and can't be put off to when its plate had shrunk.

### Saves that are old or edited by hand

- Settings that an earlier version of the page replaced aren't on record, so a build keeps those wherever its loading moves, unless that's past a later change.
- An earlier version let a loaded build's parts be corrected to outgrow its plate, if the printer's had grown. Such a build stays on the larger plate that it was shown with, and may go back to its own if its parts fit that again. Its plate and its shares are only tested.
- An earlier version can't open a plan with a build that's too full for its printer's present plate.
- A save with an empty build still opens, and loses that build at the next change.
- A save that was edited to hold an impossible report is shown with that build at a possible time, which another change may move. It takes no change that leaves the report impossible.

## The code

In site/src, rules/ has the rules and their claims, and drawing/ has the plate's geometry. Neither has any state or views. desk.stet is the page's state, asking.stet is the question about the past, hand.stet is the drag, and views/ is what's shown.

In rules/, start with plan.stet, which is what's saved, and forecast.stet, which turns that into a calendar. Every change goes through `apply` in changes.stet. That has it carried out (carrying_out.stet), settles the calendar (settling.stet), and checks the reports and the plates (reports.stet and plates.stet). settings.stet explains which settings a build goes by. specs/ defines words that the claims use, and proofs/ has their lemmas. Spec functions, and the tests' slow models of the schedule and the totals, are kept apart from the code that they check, so that one slip can't change both.

The tests' shared helpers are the .tests files named fixtures and histories in rules/, and bare_shop, small_shop, actions and readings in views/. test/ has the script that times Place all.

The page uses Stet's look, data table, undo, dialog, tabs, menus, toasts, tooltips, shortcuts, file button and icons, and the drag helper of extra/sortable. It leaves out that package's lists, since a drop here picks a time or merges into a build, where they pick a place in an order. It also leaves out extra/zoomable, whose drag to pan would compete with dragging builds, and extra/panes, since the panels have to stack on a phone.
