# Reviews

## 8 January 2027, at aafde99

Unless it says otherwise, it's 09:00 on Monday 1 March 2027, with the example's people and printers and no other orders. A block is a steel part of 60 mm, 50 cm² and 100 cm³.

**Tried, with no fault found.** On the page: odd text for a usable area, markup and emoji in names, two orders of one name, 999 copies of a 2,000 mm part, a double click on Delete, a full storage and a file cut short. In the rules: 300 random histories, with 12,887 accepted changes, of which 3,523 were areas and 916 were reports. After each change I checked the plates, the count of copies, the shifts, the shares and that the file reads back. Bugs 3 and 4 were seen in the built site in Chromium, on the real clock, and the rest in page tests.

### Bugs, worst first

**1. A true report is refused if the other printer finished first.**
- Input: Ana loaded build 1 (two blocks) on Castor on Fri 26 Feb at 06:00, and build 2 (two blocks) on Pollux at 07:00. Both had finished by Saturday morning. Build 3 (three blocks) is on Castor for today. She came in, unloaded Castor at 06:00, reloaded it at 07:00, and then unloaded Pollux. Report that she loaded build 3 at 07:00.
- Right: it asks about builds 1 and 2, and is accepted after a yes. README.md says that a reported loading "has first call on its person, and other work fits around it", and said that a report which could be true is accepted. Castor had been finished for two days, and she was free at 06:00. The report is accepted if build 2 has six blocks, and so finishes second.
- Seen: "Build 1 wouldn't have been unloaded by then." The calendar has her unloading Pollux at 06:00. An unloading can't be reported, so there's no way to say otherwise. This can come up on any Monday when both printers are waiting.
- It also keeps a crash from being reported. Give build 2 six blocks, report build 3 at 07:00, and say yes. Then report that build 2 stopped on Friday at 22:00, all scrap. That's refused with "Build 3 couldn't then have been loaded as its report says", so the six ruined copies still count as good.

**2. A yes to deleting one order can delete another.**
- Input: build 1 was loaded on Castor on Mon 22 Feb, with orders A and B, which are the plan's first and second. Open the page in two tabs. In one, press Delete on B, and leave the question open. In the other, choose "Go back to the example" and agree. In the first, press "Change it".
- Right: nothing is deleted, since B is no longer in the plan.
- Seen: the example's Thruster order is deleted, and the page says "Deleted B. Undo brings it back." Nothing names Thruster, so nobody has a reason to undo before a reload makes it final.

**3. Place all takes over a minute on a plan with two years of finished builds.**
- Input: 12 coming builds, and 20 waiting orders of four copies each, in four alloys. Before those come earlier builds, three a week on each printer, with three orders in each. Press Place all.
- Right: a few seconds, since finished builds can't take parts. README.md only warns that Place takes some seconds to open.
- Seen: 0.4 s with 6 earlier builds, 25 s with 300, and 102 s with 600. With 600 builds of one order each it took 33 s.

**4. Place all puts parts in a build that's loaded while it works.**
- Input: about 600 finished builds as in bug 3, 60 small waiting orders, and a steel build on Pollux that's 10% full, and is to be loaded at 13:54. Press Place all at 13:53:57.
- Right: that build gains nothing, or nothing is placed. README.md says "Once a build's loading time has passed it takes no more parts", and even Undo warns of this.
- Seen: at 13:55:05 the build was 96% full, and still loaded at 13:54. The page said only "Placed 116 copies. That leaves 44 waiting." The window is as long as the wait in bug 3.

### For the owner to decide

README.md allows each of these. I tried them, and each could hurt.

1. **Should clicking a past day again put its builds back?** Ana loaded one block on Castor on Fri 26 Feb at 06:00, due today, and it's "On time". Give Ana and Ben that Friday off, with a yes each time, and then click both days back on. The rota is as it was, but the build stays on Monday, and the order stays "1 day late". Undo would put it back, but only until a reload.
2. **Should an overrun be refused because the next build is too full for a new plate?** Build 1 (two blocks) was loaded on Castor on Friday, and the calendar has build 2 (ten blocks) loaded today at 07:00. Set Castor to 400. Reporting that build 1 will stop today at 12:00 is refused with "Build 2 wouldn't fit on the plate." It doesn't say what to do, and the calendar goes on showing a loading that never happened.
3. **Should a part that fits neither plate be flagged?** A waiting part of 700 cm² is due today. Set Pollux to 600. Its card doesn't say "Can't be on time", and its order says "Waiting", though nothing can print it. Moving its due day is refused too, with "That fits neither plate".
4. **Should Undo warn when it changes a loaded build's plate?** Set Castor to 400, with eight blocks on it for Tuesday. Once they're loaded, press Undo. The build goes from "100% full · 400 of 400 cm²" to "69% full · 400 of 576 cm²", with no warning.
5. **Should a build that's reported as loaded early go by the plate of that time?** With eight blocks on Castor for Wednesday, set its area to 400 and its rate to $100. Then report the build as loaded today at 06:00, before either change. It gets both. The ticket settles the rate, but doesn't name the plate.
6. **Should a clock that's put back stop every change?** Two builds are queued on Castor from Tuesday. On Thursday, report the second, and then halve the printers' melt speeds. Open the plan with the clock at Monday. Even an extra shift for Sat 13 Mar is refused, with "Build 2 couldn't then have been loaded as its report says", and nothing points to the clock.
