# Knock-On Delay Timeline

One foggy morning can make an airline late until midnight, and this page shows an operations analyst how. It draws a week of flights with a lane for each aircraft, traces each late departure back through planes and crews to the delay that started it, and ranks those delays by the minutes that they caused. It runs in the browser, with no server.

## Run it and trace a week

The page is written in Stet, and these commands run from this folder.

    stet run --watch    # serves it at http://127.0.0.1:8080, and needs Node 22.15 or later
    stet test           # the page tests need Chromium too
    stet prove
    stet release        # writes the site to site/dist

It opens on an invented week. **Paste flights** takes your own, as CSV, spreadsheet cells or a file, and has an example of the columns. Paste this sheet, and press **Trace the delays**. The columns std and sta are the planned departure and arrival, and atd and ata are the actual ones.

```csv
date,flight,aircraft,crew,from,to,std,sta,atd,ata,note
2027-03-01,A,G-ONE,ANN,EDI,LHR,06:00,07:00,07:00,08:00,Fog
2027-03-01,B,G-ONE,BOB,LHR,AMS,07:40,08:40,08:40,09:40,Late bags
2027-03-01,C,G-TWO,ANN,LHR,DUB,07:50,08:50,08:25,09:25,
2027-03-01,D,G-ONE,BOB,AMS,EDI,09:40,10:40,10:10,11:10,
```

Click each flight to see how its delay divides, in minutes.

| Flight | Via plane | Via crew | New | Absorbed |
|-|-|-|-|-|
| A | 0 | 0 | 60 | 0 |
| B | 50 | 0 | 10 | 10 |
| C | 0 | 35 | 0 | 25 |
| D | 30 | 0 | 0 | 30 |

A lands an hour late, at 08:00, and its plane is ready again at 08:30. B was due out at 07:40, so it **inherits** 50 minutes, and the ground time **absorbs** the other 10. B leaves at 08:40, so 10 of its minutes are **new**. C waits for A's crew, and D for B's plane.

A flight on which minutes started is their **origin**, and the part of a later delay that's traced to it is its **share**. Of D's 30 minutes, A's share is 25 and B's is 5. The ranking gives each origin its **own** new minutes, and its **knock-on**, which is the sum of its shares.

| Flight | Own | Knock-on | Total |
|-|-|-|-|
| A | 60 | 110 | 170 |
| B | 10 | 5 | 15 |

To rank just one period, drag across the hourly chart or the lanes' ruler. Drag the lanes to pan, and pinch or use the buttons to zoom. **Table** lists the flights, reaches any of them from the keyboard, and downloads the results.

## The rules

The first three come from the brief, SPEC.md.

1. Inherited and new minutes add up exactly to each departure's delay.
2. Inherited minutes are counted once. Of the plane and crews that arrived late, the one that was ready last is credited with them all.
3. No flight inherits delay from a later one. The flight that it inherits from, and each origin, was planned to leave before it and had landed by the time it left.

### Dividing a delay

A plane, and each crew, is followed from the last flight that it left on, whoever else was on it. The two flights are **connected** just when rule 3 allows it. The plane or crew is then as late as that flight landed, and is **ready** after its turn time, which is 30 minutes for a plane and 25 for a crew until **Turn times** changes them. If the timetable planned a shorter turn, that's used, so an arrival that's on time is never blamed.

If several are ready last together, the plane is credited. Between crews, it's the one that arrived later against its plan, and then the one whose name sorts first. The order in which a flight's crews are listed changes no figure, unless it spells N/A (see Names and crews).

A flight inherits its wait for the credited plane or crew, but never more than its own delay, or than that one arrived late. Leaving early counts as no delay. The absorbed minutes are the worst late arrival, less the most that any one's lateness held the flight up. A night on the ground absorbs delay as any other ground time does.

After a **swap**, in which a plane or crew is put on another flight, it may be due in after that flight was due out. It's then ready when it lands, and any wait beyond the credited one's lateness is new. So if the crew is 50 minutes late, the plane is 5 late and ready last, and the flight leaves 60 late, 5 are inherited and 55 are new.

### Sharing it among origins

An **original delay** is a flight's new minutes, and any that it lost en route. A flight's inherited minutes are all shared among their origins, and each has one share, of no more than its original delay.

When only part of a delay is passed on, the shares shrink in proportion. They're taken from oldest to newest, and their exact running total is rounded to the nearest minute, with a half going up. Each origin gets what it adds to that total, which is less than a minute from its exact proportion.

### Periods and rankings

A period is whole hours, and a flight belongs to the hour in which it was due to leave. *Started in this period* follows its original delays forward, however far they go. *Felt in this period* follows its late departures back.

The ranking is by flight, by reason or by airport, and counts only minutes of departure delay. Each minute is in exactly one row, so the three add up alike. Rows go by total, and one with no minutes isn't listed, so a flight that only passed a delay on isn't ranked. A row's **delays** are the flights on which its minutes started, and its **flights hit** are those that its knock-on fell on. Reasons or airports that tie are in alphabetical order, letter by letter, ignoring case and accents.

A **reason** is the origin's note, for minutes lost at the gate or en route. It's shown on one line, with one space between words, as it's written on the week's first flight to leave with it. A blank note goes under "No reason given", as does one that says just that.

An **airport** has the minutes that started at its gates, and those lost en route go in a row such as "En route to AMS". If a flight lost both kinds, each of its shares divides as the two were lost, and the gate's part is rounded to the nearest minute, with a half going up. With no airport, the rows are "No airport given" and "En route, no airport given".

### Tracing

Choosing a flight lights it, the chain of flights that it inherited from (its **ancestors**), and all that inherited from it in turn (its **descendants**). Its panel has a line for its plane and each crew, and marks only the credited one, even if others came off the same flight.

Choosing a reason or an airport lights the flights that its minutes started on, passed through or fell on, and the chart shows its part of each hour. Its panel lists its delays, largest first, with ties in the order that they left. It also names the last to leave of the flights that have any of its minutes, own or knock-on.

The lanes move to a chosen row's largest delay, and do so again when a drag is let go, or when started or felt, or the turn times, change. The row stays chosen until it leaves the ranking, the grouping changes, a flight is chosen, you stop tracing, or another week opens. It outlasts the periods that a drag only passes through.

The ranking, the table of flights and a chosen row's delays go back to their first rows when the week, the period, the turn times, the grouping, or started or felt changes what they list. Choosing a row doesn't move its table.

### Headings, rows and times

A sheet needs six headings, for the flight, the aircraft and the four times. Case, spaces and punctuation don't matter, except that a T and an O with a mark or a space between them, as in T/O, mean take-off, and that column is ignored. Plain "to" is the destination.

A later row that has all six is a row of headings, as when one export is pasted under another. If it gives every column the meaning that the first does, it's left out and listed. A heading that the page doesn't know means the same as none.

The whole sheet is refused, with the line and the reason, in these cases:

- It isn't valid CSV.
- A needed heading is missing, or several mean the same, in which case they're named as they're written.
- A later row of headings differs from the first.
- Stray quotes, such as two ditto marks, make one cell of several rows. A cell of several lines is taken for that if it would split into six or more with two times among them, if its row is too long, or if it's among headings that have two times. Any other is taken as written.

A row is left out, and listed, if it's canceled, unreadable, without an aircraft, or over 31 days from the middle of the rest. So is one that repeats an earlier row's number, aircraft and planned departure. Blank rows are skipped.

Dates are written as 2027-01-05, since 05/01/2027 could be either of two days. Times are all on one clock, or all have offsets and are shown in UTC. A time with no date is from 3 hours before to under 21 hours after the one that it follows.

### Names and crews

Flight numbers, aircraft, crews and airports are shown in capitals. Case, extra spaces, line breaks and invisible characters don't tell two names or two reasons apart, but accents and punctuation do.

An aircraft, crew, airport or reason counts as blank if it has no letter or digit, or is N/A, #N/A or NULL. So does an aircraft or a crew that's just TBD, TBA or TBC, though an airport or a flight number may be any of those three. A blank connects no flights.

A crew cell names any number of crews, as X/Y or X + Y, so a crew's own name can't have a slash or a plus in it. An aircraft's cell isn't split. A repeated name counts once, and a blank one adds no crew. N/A and #N/A stay whole, so X/N/A is just X, and crews that really are called N and A can be written N+A or N / A. The page keeps a cell's order, and the table and the download join its crews with "/". They write those two as N / A, so that the download opens again with both.

### Things to check

The page lists what looks wrong, and still counts those flights in full. It points out each plane or crew, by name, whose flights overlap, were flown out of their planned order or don't meet at one airport, or whose wait after a swap may count as new.

It can't know the right day for a time. It says that the actual departure may be on the wrong day if a flight left more than 60 minutes early or 720 late, and says so of the actual arrival if it lost more than 720 en route. Each is one thing to check, which gives the minutes. Such an early flight's panel also says how early it left.

### Saving and downloads

The sheet that was traced last, in any tab, is kept in this browser, if there's room. The browser asks before you leave a tab whose traced sheet, or whose draft in the dialog, isn't the one that's kept, even while an invented week is showing.

The button above the ranking downloads all its rows as CSV, by total. By flight, each row is one delay. A period's end is written as the first minute after it.

The table's download can be opened here again. For that it has a space for each line break in a note (LF, CR or CR LF), though the page keeps the note as it was pasted.

## What is proved, and what is only tested

The proofs begin with a sheet's rows, and end with the values that the views are given. They hold for any flights and turn times, whenever the calculation returns. That it returns is only tested. It checks as it runs that no number overflows and that each position is in the week, and would stop if either failed.

These are proved:

- **The brief's three rules** hold, and so do those above on connections, ready times, ties for the credit, and inherited and absorbed minutes. Minutes are only called absorbed if a plane or crew landed that much later than it kept the flight waiting. If a flight's plane and crews were all due in by the time it was due out, no minute that it waited for a connected crew is called new.
- **The order of a flight's crews** changes no inherited, new or absorbed minutes, nor who is credited, so long as the flights stay in the same order. It's only tested that they do, and that the shares, of which the rankings are made, don't change.
- **Shares** add up, and are bounded and rounded, as the rules say. The bound of a minute is for one step, so rounding can build up along a chain.
- **The ranking by flight** lists just the delays that started or were felt in the period and cost a minute or more, once each and by total, with the right own minutes, knock-on and flights hit. The totals that were felt add up to the period's delay, and for the whole week so do those that started.
- **The rankings by reason and by airport** have each minute in one row, go by total, and add up to the same own and knock-on minutes as the one by flight. An airport is charged only for flights that left from it, with the gate's part rounded as above, and for any one departure with no more than that flight lost at the gate. Which notes are one reason, that a minute is under the right one, the rows' names, ties, counts and last departures are only tested, with a plain count of generated weeks for both rankings.
- **A chosen row's delays** add up to its total, largest first, and so do its parts of the hours. Each minute is under its origin, and in the hour of the flight that it fell on.
- **The flights that are picked to be lit** are just those that the rules name. A flight's origins are all among its ancestors, and each flight in which it has a share is among its descendants.
- **A period's summary and each hour's totals** add up just the flights that were due to leave then. Every flight that was read is in the week once, and in its own aircraft's lane once.
- **Once a sheet has been cut into rows,** each becomes a flight or is listed once as left out, no flight is made up, and none is repeated. A sheet that can't be cut gives no flights, and one reason. The cutting, the line numbers and the choice of rows to leave out are only tested, on generated sheets.
- **A sheet gives no flights** if a later row of headings gives any column another meaning than it's read with. What each heading means, that the columns are read as the first row says, and that a sheet whose headings agree isn't refused, are only tested.
- **No flights are connected** by a name that's read as empty, N/A, #N/A, NULL, TBD, TBA or TBC. Splitting and joining crews, keeping N/A whole, and telling which names are blank or the same are only tested.

Everything else is only tested. Generated inputs check the things to check, and that downloads open again and guard against formulas. Other tests cover cells, times and the invented weeks. Page tests cover saving, leaving a tab, scrolling, keeping or dropping a chosen row, handing the right values to the calculation, and what's drawn. They use mornings that were worked out by hand, the example above, and weeks of 10,000 flights. Zooming with Ctrl and the wheel has no test, since a test's wheel comes without the Ctrl.

## Known limits

Stet's pages are experimental, and this one has been tried only in Chromium.

- A second export is refused even if it only adds or drops an optional column. One with no headings, or without all six needed ones, is read under the first one's.
- Unknown headings, such as "cabin crew", are ignored in silence. A count of crew, or "None", is read as a name, and "F/O Smith" and "F/O Jones" share a crew called F. Nothing says that an N/A among other names was dropped, so A/N is two crews where N/A is none.
- Of two rows for one flight, the first is kept. Under different aircraft, both count.
- A flight that has left and not landed is left out and listed, so its delay is in no total.
- A planned arrival on the wrong day isn't pointed out, and a delay of 23 hours or more can go unnoticed if its time has no date.
- After a swap, a plane or crew that's a minute late can take the credit from one that's far later.
- A real note of several lines that lists numbers may be taken for stray quotes. The refusal says to put it on one line.
- Of several dropped files, only the first is read.
- The download of a sheet that spans over a month can open again with fewer flights.
- Turn times are remembered, but aren't shown beside the figures or in the downloads.
- The table's Crew filter lists whole cells, such as X/Y. Its search finds a crew whoever it flew with, but can match other crews too.
- Escape in a table's menu also drops the trace, a folded branch of the tree stays folded, and the ranking cuts off own minutes of six digits.

## Where the code is

The code is in site/src, with its .tests files beside it.

| Place | What it does |
|-|-|
| input/ | It reads sheets, starting from reader.stet, and invents weeks. |
| rules/ | It has the calculation and its claims, starting from week.stet. |
| doubts.stet, wrong_days.stet | They find the things to check. |
| report.stet, words.stet | They make the tables' rows, the downloads and the wording. |
| source.stet, focus.stet | They hold the open week, and what the analyst is looking at. |
| app.stet, views/ | They draw the page. Its tests share views/steps.tests. |

The page uses Stet's look, data_table, tree_view, gestures, uploads, icons, dialog, menus, tabs, tooltips and range_slider. It leaves out zoomable, which scales both ways where the lanes stretch only in time, and panes, which need a parent of fixed size where this page scrolls and stacks on a phone. The field of code_view keeps the Tab key until Escape is pressed, which would close the paste dialog. A combobox would repeat the table's search, shortcuts would have only Escape to list, and toasts go away, where what's said about the data has to stay.
