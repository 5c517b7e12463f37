# Reviews

## 2027-01-08, after "Let a flight's crew cell name several crews"

One small bug, in guarding a sheet that isn't saved. No wrong figure was found, apart from the gaps that are listed for the owner.

### What was tried

All of it was on the built page, in Chromium.

- 200 generated sheets, with up to four crews on a flight, many ties and swaps, and turn times from 0 to 600. Each flight's minutes and the ranking by flight matched a separate calculation. Shuffling and respelling the cells changed none of the three rankings, and each download opened again unchanged.
- 60 sheets with one crew or none on each flight gave the same downloads and things to check as the version before the ticket.
- About 30 odd crew cells, with marks for no crew, commas, line breaks, apostrophes and formula signs. Sheets with tabs, semicolons, bars, ditto marks, the same rows twice, and the end cut off.
- 10,080 flights with up to six crews each. They opened in under 4 s, and the table scrolled to its last row.
- About 4,700 random clicks, drags, pastes and changes of turn times, with no error. Two tabs, reloads, and a sheet too large to save.

### Bugs

**1. After Clear and Cancel in the paste dialog, leaving the tab loses its open sheet without asking.**

1. In one tab, trace this sheet:

       date,flight,aircraft,crew,std,sta,atd,ata
       2027-03-01,A,N,X/Y,06:00,07:00,07:00,08:00

2. In a second tab, trace any other sheet.
3. Back in the first, press **Paste flights**, **Clear** and **Cancel**. It still shows flight A, as "Your flights".
4. Reload the first tab.

The browser should ask first. README.md says that the last sheet traced is kept, and that the browser "asks before you leave a tab that has any other". Without step 3, it does ask.

It reloaded without asking, and showed the second tab's sheet. Flight A's was gone. The same happens in a single tab, with a sheet that's too large to save (6 MB was tried).

### For the owner to decide

These look deliberate, or README.md names them, but each could hurt a user. Unless it says otherwise, the flights are the ticket's case 1: A lands 60 late at 08:00, and B, on another aircraft, is due out at 07:30 and leaves at 08:25.

1. **A title with a slash connects strangers.** With "F/O Smith" on A and "F/O Jones" on B, B has 55 via a crew called F, where it had 55 new before the ticket. The table still shows F/O SMITH and F/O JONES, and there's nothing to check. A sheet that was saved before the ticket changes in this way as it opens, so its owner never sees the paste dialog's advice. Should the page point out such a name?
2. **Order matters for crews called N and A,** though the ticket says that it changes no figure. With "A/Z" on B, "A/N" on A gives B 55 via crew, and "N/A" gives it 55 new. So does "P/N/A", and then the dialog doesn't even count a flight with no crew. Should N/A among other names be pointed out?
3. **After a swap, a crew that's a minute late takes the blame from one that's 50 late.** README.md describes this for a plane, and it now happens between crews too. X lands 50 late at 07:50. Y is due in at 08:20 and lands at 08:21. A flight with "X/Y" is due out at 07:30 and leaves at 08:30. It has 1 inherited and 59 new, and tops the ranking. With Y on time, it has 45 inherited and 15 new. The swap is pointed out either way.
4. **A second column of crews is ignored in silence.** With the headings "crew" and "cabin crew", and cabin crew Y on both flights, B's 55 minutes are new, and the dialog says only "Found 2 flights." Should it list the headings that it didn't use?
5. **The Crew filter hides some of a crew's flights.** With cells of X, X/Y and Y/X, ticking X shows one of X's three flights. Searching is no exact substitute: "Müller 1" also finds ANDERSON 8/OKONKWO-SMITH 5/MÜLLER 7/LI 1.
6. **A flight that's listed again under another aircraft counts twice.** Two rows with the same number, route and times, and no crew, gave 60 new minutes each, and nothing to check.
7. **An actual arrival on the wrong day isn't pointed out.** A flight planned for 06:00–07:00 that left at 06:05 and landed at 07:05 the next day is accepted with nothing to check. So is a file that's cut short at "120", of "1205", which lands at 01:20 the next day.

Three gaps that README.md already settles still behave as it says. A delay of 23½ hours with no date reads as on time. A flight that has left and not landed is listed, and is in no total. A note of two lines that lists times gets its sheet refused.
