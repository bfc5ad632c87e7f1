# Reviews

## 8 January 2027, at aafde99

Unless it says otherwise, it's 09:00 on Monday 1 March 2027, with the example's people and printers and no other orders. A block is a steel part of 60 mm, 50 cm² and 100 cm³.

**Tried, with no fault found.** On the page: odd text for a usable area, markup and emoji in names, two orders of one name, 999 copies of a 2,000 mm part, a double click on Delete, a full storage and a file cut short. In the rules: 300 random histories, with 12,887 accepted changes, of which 3,523 were areas and 916 were reports. After each change I checked the plates, the count of copies, the shifts, the shares and that the file reads back. Bugs 3 and 4 were seen in the built site in Chromium, on the real clock, and the rest in page tests.

### Bugs, worst first

**1. A true report is refused if the other printer finished first.**
- Input: Ana loaded build 1 (two blocks) on Castor on Fri 26 Feb at 06:00, and build 2 (two blocks) on Pollux at 07:00. Both had finished by Saturday morning. Build 3 (three blocks) is on Castor for today. She came in, unloaded Castor at 06:00, reloaded it at 07:00, and then unloaded Pollux. Report that she loaded build 3 at 07:00.
- Right: it asks about builds 1 and 2, and is accepted after a yes. README.md says that a reported loading "has first call on its person, and other work fits around it", and said that a report which could be true is accepted. Castor had been finished for two days, and she was free at 06:00. The report is accepted if build 2 has six blocks, and so finishes second.
- Seen: "Build 1 wouldn't have been unloaded by then." The calendar has her unloading Pollux at 06:00. An unloading can't be reported, so there's no way to say otherwise. This can come up on any Monday when both printers are waiting.
- It also keeps a crash from being reported. Give build 2 six blocks, report build 3 at 07:00, and say yes. Then report that build 2 stopped on Friday at 22:00, all scrap. That's refused with "Build 3 couldn't then have been loaded as its report says", so the six ruined copies still count as good.

**2. A yes to deleting one order can delete another.**
- Input: build 1 was loaded on Castor on Mon 22 Feb, with orders A and B, which are the plan's first and second. Open the page in two tabs. In one, press Delete on B, and leave the question open. In the other, choose "Go back to the example" and agree. In the first, press "Change it".
- Right: nothing is deleted, since B is no longer in the plan.
- Seen: the example's Thruster order is deleted, and the page says "Deleted B. Undo brings it back." Nothing names Thruster, so nobody has a reason to undo before a reload makes it final.

**3. Place all takes over a minute on a plan with two years of finished builds.**
- Input: 12 coming builds, and 20 waiting orders of four copies each, in four alloys. Before those come earlier builds, three a week on each printer, with three orders in each. Press Place all.
- Right: a few seconds, since finished builds can't take parts. README.md only warns that Place takes some seconds to open.
- Seen: 0.4 s with 6 earlier builds, 25 s with 300, and 102 s with 600. With 600 builds of one order each it took 33 s.

**4. Place all puts parts in a build that's loaded while it works.**
- Input: about 600 finished builds as in bug 3, 60 small waiting orders, and a steel build on Pollux that's 10% full, and is to be loaded at 13:54. Press Place all at 13:53:57.
- Right: that build gains nothing, or nothing is placed. README.md says "Once a build's loading time has passed it takes no more parts", and even Undo warns of this.
- Seen: at 13:55:05 the build was 96% full, and still loaded at 13:54. The page said only "Placed 116 copies. That leaves 44 waiting." The window is as long as the wait in bug 3.

### For the owner to decide

README.md allows each of these. I tried them, and each could hurt.

1. **Should clicking a past day again put its builds back?** Ana loaded one block on Castor on Fri 26 Feb at 06:00, due today, and it's "On time". Give Ana and Ben that Friday off, with a yes each time, and then click both days back on. The rota is as it was, but the build stays on Monday, and the order stays "1 day late". Undo would put it back, but only until a reload.
2. **Should an overrun be refused because the next build is too full for a new plate?** Build 1 (two blocks) was loaded on Castor on Friday, and the calendar has build 2 (ten blocks) loaded today at 07:00. Set Castor to 400. Reporting that build 1 will stop today at 12:00 is refused with "Build 2 wouldn't fit on the plate." It doesn't say what to do, and the calendar goes on showing a loading that never happened.
3. **Should a part that fits neither plate be flagged?** A waiting part of 700 cm² is due today. Set Pollux to 600. Its card doesn't say "Can't be on time", and its order says "Waiting", though nothing can print it. Moving its due day is refused too, with "That fits neither plate".
4. **Should Undo warn when it changes a loaded build's plate?** Set Castor to 400, with eight blocks on it for Tuesday. Once they're loaded, press Undo. The build goes from "100% full · 400 of 400 cm²" to "69% full · 400 of 576 cm²", with no warning.
5. **Should a build that's reported as loaded early go by the plate of that time?** With eight blocks on Castor for Wednesday, set its area to 400 and its rate to $100. Then report the build as loaded today at 06:00, before either change. It gets both. The ticket settles the rate, but doesn't name the plate.
6. **Should a clock that's put back stop every change?** Two builds are queued on Castor from Tuesday. On Thursday, report the second, and then halve the printers' melt speeds. Open the plan with the clock at Monday. Even an extra shift for Sat 13 Mar is refused, with "Build 2 couldn't then have been loaded as its report says", and nothing points to the clock.

## 8 January 2027, a second look, at 7e8a5d2

This looks where the review above didn't, and starts from the same day, shop and blocks. The code is unchanged, so that review's bugs still stand. Everything on the page was seen in the built site in Chromium, with its clock set, and with mouse, touch and key events.

**Tried, with no fault found.**
- Ctrl+Z in each kind of field, behind a form or a question, and after Remove. Double clicks on Save order, Place all and a place in the menu. Dragging parts out of a build by finger, and dragging at six widths of screen.
- Odd numbers for a height, a volume and a rate, broken characters in a name, and searching and sorting Orders. Opening one file twice, one with a byte order mark, an empty one, and two plans in one file.
- With 600 builds and 1,800 orders, a drag, a drop, Undo, a new rate and deleting the oldest order each took about a second or less. Opening the page and Place took 3 s.
- In the rules, 1,500 random histories with reports. In 266,730 trial changes to coming builds, coming days, usual hours or speeds, no loaded build's loading changed, and none was refused for a report's sake. The same goes for 79,342 reports that agreed with the calendar. Changes to loaded builds led to question 1.

### Bugs, worst first

**1. A build that's loaded after a new rate or area can get the old one.**
- Input: the calendar has build 1 (ten blocks) loaded on Castor today at 06:00, but it wasn't loaded. At 09:00, set Castor's rate to $100. On Tuesday at 09:00, report that Ana loaded it on Tue 2 Mar at 06:00, and that it stops on Fri 5 Mar at 21:20.
- Right: $8,833.33, for 88 h 20 min at $100. README.md says that a change in Workshop "applies from now on", and that the cost is "the rate that the build was loaded with". Its exception, which the ticket keeps, is for a build that's loaded early.
- Seen: $5,300.00, with no warning. If Castor is also set to 400 cm² on Monday, the report is still accepted, and shows "86% full · 500 of 576 cm²". That's 500 cm² loaded a day after the plate shrank to 400, which SPEC.md rules out.
- It also happens to a build that has no report of its own. Build 1 (two blocks) was loaded on Castor on Fri 26 Feb, and the calendar has build 2 (ten blocks) loaded today at 07:00. Set the rate to $100. Then report that build 1 stops today at 20:00, and say yes, which puts build 2 at 07:00 on Tuesday. Build 2 costs $8,833.33 if that's reported today at 10:00, and $5,300.00 if it's reported on Tuesday at 09:00. With an area of 400 in place of the new rate, the same report is refused today and accepted on Tuesday.

**2. A slow tap on a build that's printing starts it over.**
- Input: Ana loaded build 1 (ten blocks of order A, due Tue 2 Mar) on Castor on Fri 26 Feb at 06:00. It's unreported, and finishes tonight at 21:20. Rest a finger on it for 0.3 s, and lift it without moving. Or click it with a mouse that slips down 5 pixels, or drag it away and back to the very same spot.
- Right: the plan stays as it was, since the build wasn't taken to another day or printer. README.md lets a loaded build be moved with no question, but a tap is how a build is opened.
- Seen: it's now to be loaded today at 10:00 and to finish on Fri 5 Mar at 01:20, and A is late. The drag's card shows only while the build is held, and there's no notice afterward. Undo puts it back, until a reload.
- It loses its rate too. If Castor had been set to $100 first, reporting Friday's true loading after a reload gives $8,833.33, where it cost $5,300.00.

**3. "Clear all orders and builds" can take back another tab's printer settings and days off.**
- Input: open the page in two tabs. In one, choose "Clear all orders and builds", and leave the question open. In the other, set Castor to 400 cm² and $100, and give Ben Fri 5 Mar off. In the first, press "Replace it".
- Right: the orders and builds go, and the printers and people stay as they are now, as they do with one tab.
- Seen: in both tabs Castor is back at 576 cm² and $60, and Ben works on Friday. The notice is only "Cleared. Undo brings back what you had."

### For the owner to decide

README.md allows each of these. I tried them, and each could hurt.

1. **Should taking a copy out of a loaded build ask before it alters another's past?** Build 1 (eight blocks) was loaded on Castor on Fri 26 Feb. Ana loaded build 2 (two blocks, due today) on Pollux today at 06:00, and it's on time. Take one block out of build 1. Build 2 is now loaded at 07:00 and unloaded on Tuesday, and its order is late, with no question or notice. Done at 06:30, it stops counting as loaded at all. In the random histories, moving or removing a loaded build could do the same.
2. **Should a card say "Can't be on time" when it can?** It's 15:10 on Fri 5 Mar, and a build of one block is to be loaded on Pollux at 16:00. A waiting steel part of 60 mm, 50 cm² and 400 cm³ is due on Monday. Its card says "Can't be on time", and it counts in Late orders. Yet Place puts it in that build, on time. The best case only looks at new builds, so it's wrong just when there are minutes left to act.
3. **Should correcting a mistyped report put the later builds back?** Builds 1 and 2 (two blocks each) were loaded on Castor on Mon 22 and Wed 24 Feb, and build 2's order was due on the 26th. Report build 1's stop as 23 March by mistake, say yes, and then correct it to 23 February. Build 2 is left to be printed again today at 10:00, and its order is late. It's like the earlier review's question 1, but a typing slip is enough.
4. **Should two builds that ran in the other order be easier to report?** With the same two builds, report that build 2 was the one loaded on Mon 22 Feb. It's refused with "Build 1 wouldn't have been unloaded by then", though Castor was empty. Moving build 1 to today first lets both be reported, but nothing says so.
5. **Should it be possible to come in early, or go home early, on one day?** A report that Ana loaded build 1 today at 05:45 is refused, even after her hours are changed to start at 05:00. And once she's reported as loading it at 06:00, today can't be made her day off, so the calendar goes on counting on her if she goes home ill.
