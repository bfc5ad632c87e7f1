# Metal Print Build Planner

A calendar for three people and two metal printers. Drag an ordered part over a build, and before you let go you see the build grow, what it costs, whether anyone will be there to unload it, and which orders it makes late.

It's a web page with no server, written in Stet. Stet's pages are experimental, and this one has only been tried in Chromium.

    stet run --watch    # serves the page, and needs Node 22.15 or later
    stet prove          # proves the claims
    stet test           # runs the tests, some of them in Chromium
    stet release        # writes the site to site/dist

## Using it

The first visit opens an example, with a late order and a wasted weekend to put right.

- **Drag waiting parts** onto a build to share it, or onto a free day to start one. As many copies go as will fit. Escape cancels. Without dragging, **Place** lists the best few places, and **Place all** takes the best for each order in turn.
- **Drag a build** to another day or printer, or use **Move**.
- **Click a build** to see its plate, who loads and unloads it, and each part's share of its cost. From there, add or take out single copies, or drag a part elsewhere.
- **Click a day in someone's row** for a day off or an extra shift.
- **Orders** lists and edits the orders. **Workshop** has the usual hours and the printers' settings.
- Any change can be undone, with the button or Ctrl+Z, until the page is reloaded or another tab changes the plan. The plan is saved in the browser. The folder button downloads it, opens one, or clears the example away.

## The rules that it keeps

These are proved, for every plan:

- A build holds one alloy, and its parts' footprints never add up to more than the plate's usable area. That holds through any edit to an order or a printer too.
- Every ordered copy is counted exactly once, either in a build that exists or as waiting.
- Each load and unload falls wholly within the shift of the person who does it, on a day that they work.
- Given each printer's queue, a build prints for its full length without a break, and the printer takes nothing else until it has been unloaded. Nobody is at both printers at once.
- A build's layers are those of its tallest part, and its melting time is the sum of its parts'.
- The parts' shares add up to the build's machine cost, to the cent, and none is negative.
- Given when its last build is unloaded, an order is late just if that's after its due day, or if that day has passed with copies still waiting.

These are only tested:

- That the queues are made from the plan rightly, so that each build is on the calendar once, in its turn and with its own length. Likewise finding an order's last build, and working out from someone's week and days off whether they work on a date.
- That no printer waits while someone is free to see to it, which is compared with a slow model, and that scheduling always ends.
- The melting times, the costs, the size of each share, and the idle and blocked hours.
- That a drop makes the change that was meant, that nothing is added in the past, and that a file which breaks a rule is refused.
- The suggestions, and everything that the page draws or says.

## What was decided where the brief is silent

- Loading and unloading each take one person an hour. A shift can't cross midnight, and everyone has at least one usual working day. Times are those of the wall clock, with no allowance for daylight saving.
- A build is loaded as early as it can be from the day that it was dropped on, and at least an hour from now. Once its loading time has passed it takes no more parts. It can still be moved or emptied, in case it didn't really happen.
- Machine cost is the hourly rate for loading, printing and unloading. Time spent blocked is shown, but not charged. A part pays for melting its own metal, and shares the handling and each layer that it reaches by plate area, so a short part doesn't pay for a tall neighbor's layers. "Each" is a share divided by its copies, and rounded.
- A weekend hour is idle if that printer isn't printing or being worked on. The idle, blocked and cost totals are for both printers over the days shown, and a build's cost counts on the day that it's loaded.
- Suggestions put lateness first, and then the printer time that each copy ties up, so the first isn't always the cheapest. Place all is greedy, and makes up to 40 placements at a press.

## What it doesn't do

- Parts fit by area alone. The plate's picture has true areas and heights, but it isn't a nesting, and a part's height isn't checked against the printer's.
- There's no time for cooling or for changing alloy. The four alloys' layers and melt rates are illustrative, and each printer's melt speed scales them.
- It's a plan and not a log. Changing someone's usual hours or a printer's settings works out past builds again too.

## The code

In site/src, rules/ has the rules and their claims, and drawing/ has the plate's geometry. Neither has any state or views. desk.stet is the page's state, hand.stet is the drag, and views/ is what's shown.

It uses Stet's look, data table, undo, dialog, tabs, menus, toasts, tooltips, shortcuts, file button and icons, and the drag helper of extra/sortable. It leaves out that package's lists, since a drop here picks a time or merges into a build, where they pick a place in an order. It also leaves out extra/zoomable, whose drag to pan would compete with dragging builds, and extra/panes, since the panels have to stack on a phone.
