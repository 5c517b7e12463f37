# Reviews

## 2027-01-08, after "Let a flight's crew cell name several crews"

One small bug, in guarding a sheet that isn't saved. No wrong figure was found, apart from the gaps that are listed for the owner.

### What was tried

All of it was on the built page, in Chromium.

- 200 generated sheets, with up to four crews on a flight, many ties and swaps, and turn times from 0 to 600. Each flight's minutes and the ranking by flight matched a separate calculation. Shuffling and respelling the cells changed none of the three rankings, and each download opened again unchanged.
- 60 sheets with one crew or none on each flight gave the same downloads and things to check as the version before the ticket.
- About 30 odd crew cells, with marks for no crew, commas, line breaks, apostrophes and formula signs. Sheets with tabs, semicolons, bars, ditto marks, the same rows twice, and the end cut off.
- 10,080 flights with up to six crews each. They opened in under 4 s, and the table scrolled to its last row.
- About 4,700 random clicks, drags, pastes and changes of turn times, with no error. Two tabs, reloads, and a sheet too large to save.

### Bugs

**1. After Clear and Cancel in the paste dialog, leaving the tab loses its open sheet without asking.**

1. In one tab, trace this sheet:

       date,flight,aircraft,crew,std,sta,atd,ata
       2027-03-01,A,N,X/Y,06:00,07:00,07:00,08:00

2. In a second tab, trace any other sheet.
3. Back in the first, press **Paste flights**, **Clear** and **Cancel**. It still shows flight A, as "Your flights".
4. Reload the first tab.

The browser should ask first. README.md says that the last sheet traced is kept, and that the browser "asks before you leave a tab that has any other". Without step 3, it does ask.

It reloaded without asking, and showed the second tab's sheet. Flight A's was gone. The same happens in a single tab, with a sheet that's too large to save (6 MB was tried).

### For the owner to decide

These look deliberate, or README.md names them, but each could hurt a user. Unless it says otherwise, the flights are the ticket's case 1: A lands 60 late at 08:00, and B, on another aircraft, is due out at 07:30 and leaves at 08:25.

1. **A title with a slash connects strangers.** With "F/O Smith" on A and "F/O Jones" on B, B has 55 via a crew called F, where it had 55 new before the ticket. The table still shows F/O SMITH and F/O JONES, and there's nothing to check. A sheet that was saved before the ticket changes in this way as it opens, so its owner never sees the paste dialog's advice. Should the page point out such a name?
2. **Order matters for crews called N and A,** though the ticket says that it changes no figure. With "A/Z" on B, "A/N" on A gives B 55 via crew, and "N/A" gives it 55 new. So does "P/N/A", and then the dialog doesn't even count a flight with no crew. Should N/A among other names be pointed out?
3. **After a swap, a crew that's a minute late takes the blame from one that's 50 late.** README.md describes this for a plane, and it now happens between crews too. X lands 50 late at 07:50. Y is due in at 08:20 and lands at 08:21. A flight with "X/Y" is due out at 07:30 and leaves at 08:30. It has 1 inherited and 59 new, and tops the ranking. With Y on time, it has 45 inherited and 15 new. The swap is pointed out either way.
4. **A second column of crews is ignored in silence.** With the headings "crew" and "cabin crew", and cabin crew Y on both flights, B's 55 minutes are new, and the dialog says only "Found 2 flights." Should it list the headings that it didn't use?
5. **The Crew filter hides some of a crew's flights.** With cells of X, X/Y and Y/X, ticking X shows one of X's three flights. Searching is no exact substitute: "Müller 1" also finds ANDERSON 8/OKONKWO-SMITH 5/MÜLLER 7/LI 1.
6. **A flight that's listed again under another aircraft counts twice.** Two rows with the same number, route and times, and no crew, gave 60 new minutes each, and nothing to check.
7. **An actual arrival on the wrong day isn't pointed out.** A flight planned for 06:00–07:00 that left at 06:05 and landed at 07:05 the next day is accepted with nothing to check. So is a file that's cut short at "120", of "1205", which lands at 01:20 the next day.

Three gaps that README.md already settles still behave as it says. A delay of 23½ hours with no date reads as on time. A flight that has left and not landed is listed, and is in no total. A note of two lines that lists times gets its sheet refused.

## 2027-01-08, a second look

Five bugs, none of them in the calculation. The first gives wrong airports, and the last three are small. The code is as the review above saw it, so that one's bug and questions are still open.

### What was tried

All of it was on the built page, in Chromium, and kept to what the review above doesn't list.

- 40 generated sheets, half of them with a different offset on every time, and each with a period dragged out by mouse. All 240 rankings (by flight, reason and airport, started and felt) matched a separate calculation. So did the lit flights and the hourly parts of 156 chosen rows.
- About 30 odd sheets, with headings that resemble the known ones, one export after another, quotes in notes, a change of the clocks, 24:00, and the years 1 and 1969. Sheets of three months, files that aren't UTF-8, and the same file twice.
- 39,900 flights on 950 aircraft. No step took over 4 s.
- Scrolling, filtering and folding before changing the period or the week. Escape in the dialogs and menus, Ctrl and the wheel, and tabbing through all 658 rows of the table. Large fonts, and dark mode at a phone's width.

### Bugs

**1. A column of take-off times, headed "T/O", is read as the destination.**

    date,flight,aircraft,from,arr,std,sta,atd,T/O,ata
    2027-03-01,A,N,EDI,LHR,06:00,07:00,06:00,06:12,08:00
    2027-03-01,B,N,LHR,EDI,07:30,08:30,08:30,08:44,09:30

T/O is the usual short form of take-off, and 06:12 is no airport. The column should be ignored, as it is when it's headed "takeoff". The only row by airport is then "En route, no airport given", and there's nothing to check.

The dialog found both flights, and said nothing of the column. The row by airport was "En route to 06:12", and a thing to check said "plane N last landed at 06:12, and not LHR. A flight may be missing." With "destination" in place of "arr", the whole sheet was refused with "More than one heading means “to”", which doesn't say which headings.

**2. Once the ranking has been scrolled, a new period or week can open with its worst delays out of sight.**

1. In the foggy week, in a window of 1440 by 1000, press **Sat 9**.
2. Scroll the ranking down by one notch of the wheel, 120 pixels.
3. Press **Clear period**, and then **Tue 5**.

The ranking should show Tuesday's worst delays, from TN108 with 1,315 minutes, as it does without step 2. That's what a period is chosen for.

Clear period scrolled the ranking to 1,967 pixels by itself. Tuesday's then began with TN171, of 22 minutes, and all the fog was above the top edge. The rows have no rank numbers, so only the scroll bar shows it. Likewise, scrolling the foggy week's ranking by 600 pixels and opening "Storms in the south" showed a delay of 100 minutes first, where the worst is 429.

**3. The download of a long sheet can open again with fewer flights.**

    date,flight,aircraft,std,sta,atd,ata
    2027-01-01,A,N,06:00,07:00,06:10,07:10
    2027-02-01,A,N,06:00,07:00,06:10,07:10
    2027-03-01,A,N,06:00,07:00,06:10,07:10
    2027-03-25,A,N,06:00,07:00,06:10,07:10
    2027-03-26,A,N,06:00,07:00,06:10,07:10

The first row is left out, as README.md says, and the other four have 40 minutes of delay. Download them from the table, and paste the download.

It should give the same four flights, since TICKET.md says that the download "still opens here with the same figures". It gave three, and 30 minutes. The flight of 1 February was listed as over 31 days from the middle. A sheet of 90 days, with twice the flights in its last month, went from 91 flights to 83 in the same way.

**4. Closing one of the table's menus with Escape drops what's being traced.**

In the foggy week, press **Table** and **By reason**, and choose "Fog at EDI". Open the table's **Aircraft**, **Crew** or **Columns** menu, and press Escape.

Only the menu should close, as with Turn times and the week's menu. README.md lists what drops a chosen row, and closing a menu isn't among them. The row was dropped too, and so was a chosen flight.

**5. The ranking cuts off own minutes of six digits.**

Trace 10,000 flights with no notes, each on its own aircraft and 10 minutes late, and press **By reason**. Own should read 100,000. It read "100,…". In the week of 39,900 flights, all three reasons were cut off in this way. The row's panel has the whole figure.

### For the owner to decide

These look deliberate, or README.md names them, but each could hurt a user.

1. **A delay that's too long to believe isn't pointed out.** A flight that was due out at 14:00 and left early, at 10:45 with no date, is 1,245 minutes late and tops the ranking. One whose actual departure has 03-11 for 03-01 is 14,405 late. Neither gives anything to check. Should it, as leaving an hour early does?
2. **A count of crew connects strangers.** With a column headed "# Crew" that has 6 on both flights of the ticket's case 1, B has 55 via crew. It also does with "2+4" and "2+3" under "Crew", and with "None" on both. There's nothing to check. Should the dialog say which column it took for what, and how many crews it found?
3. **A second export is read under the first one's headings.** With "std,sta,atd,ata" above and "std,atd,sta,ata" further down, flights that were 5 and 10 minutes late were each 120 late. The only sign is that the second row of headings is left out, since "std" isn't a time. Should headings that differ get the sheet refused?
4. **A corrected row loses to the row that it corrects.** A flight that's listed as 60 late, and again below as 10 late, stays 60 late. The second row is listed as one that "repeats an earlier row's flight", with no word that its times differ.
5. **Of several files that are dropped together, only the first is read,** and nothing says so. A week that's kept as a file for each day would open as one day.
6. **Turn times are remembered, but aren't shown beside the figures or in the downloads.** After another tab set the plane's to 5, a reload took the foggy week from 7,018 via plane to 1,044, with no notice.
7. **A folded branch of the tree stays folded.** Fold TN108 in the foggy week, and click one of its descendants in the lanes: the tree shows TN108 alone. A fold also carries over to the next sheet that's pasted.
