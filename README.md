# Knock-On Delay Timeline

A week of flights in aircraft lanes, with each late departure traced back through planes and crews to the delay that started it. It runs in the browser, with no server. It's written in Stet, whose pages are experimental, and it has been tried only in Chromium.

    stet run --watch    # serves it at http://127.0.0.1:8080, and needs Node 22.15 or later
    stet test           # the page tests need Chromium too
    stet prove
    stet release        # writes the site to site/dist

## Using it

- It opens on an invented week. **Paste flights** takes your own, as CSV, spreadsheet cells or a file, and has an example of the columns. The sheet that was traced last, in any tab, is kept in this browser, if there's room. The browser asks before you leave a tab whose traced sheet, or whose draft in the dialog, isn't the one that's kept, even while an invented week is showing.
- **Click a flight** to light up its ancestors and descendants, and to see how its delay divides.
- **Drag across the hourly chart** or the lanes' ruler to rank a period's original delays. *Started in this period* follows them forward, however far they go. *Felt in this period* follows the period's late departures back.
- **Rank by flight, by reason or by airport.** A reason's or an airport's row has its own, knock-on and total minutes, the number of flights on which those started (its delays), and the number that its knock-on hit. The button above the ranking downloads all its rows as CSV, by total.
- **Choose a reason or an airport** to trace it. The lanes light the flights on which its minutes started, those that they fell on and those that they passed through, and move to its largest delay. The hourly chart shows its part of each hour, and the panel lists its delays. It stays chosen until it leaves the ranking, the grouping changes, a flight is chosen, you stop tracing, or another week opens.
- The ranking shows from its first row whenever the period, the week or sheet, the grouping, started or felt, or the turn times change. Choosing a row doesn't move it. The table of flights and a chosen row's delays go back to their first rows too, when one of those changes what they list.
- Drag the lanes to pan, and pinch or use the buttons to zoom. **Table** lists the flights, reaches any of them from the keyboard, and downloads the results.

## The rules

These are proved for any flights and turn times, whenever the calculation returns:

- Inherited and new minutes add up exactly to each departure's delay.
- A flight's inherited minutes are counted once. Of its plane and crews that arrived late, the one that was ready last is credited with them all. A tie goes to the plane, and one between crews is settled as "Several crews" says.
- No flight inherits delay from a later one. The flight that it inherits from, and each one that its minutes started on, was planned to leave before it and had landed by the time it left.
- A plane or a crew is followed from the last flight that it left on, whoever else was on it. The two flights are connected just when that one was planned to leave first, and had landed by the time the next left.
- A connected plane or crew is as late as its last flight landed. It's ready after its own turn time, or the planned turn if that's shorter.
- A flight inherits its wait for the credited plane or crew, but never more than its own delay, or than that one arrived late.
- If a flight's plane and crews were all due in by the time it was due out, no minute that it waited for a connected crew is called new. After a swap, some may be.
- The order of a flight's crews doesn't change any flight's inherited, new or absorbed minutes, or who is credited. The proof assumes that the flights stay in the same order. It's only tested that they do, and that the rankings don't change.
- A flight with one crew or none has its delay divided as it was before a cell could name several. An old name with a slash or a plus, such as F/O Smith, is now two crews, so its figures can change.
- No two flights are connected by an aircraft or a crew whose name is read as blank, N/A, #N/A, NULL, TBD, TBA or TBC. That N/A isn't first split into crews called N and A is only tested.
- The absorbed minutes are the worst late arrival, less the most that any one's lateness held the flight up. Minutes are only called absorbed if a plane or crew landed that much later than it kept the flight waiting.
- A flight's inherited minutes are shared among their origins, the flights on which they started, and the shares add up to them. Each origin is an ancestor, and has one share, of no more than it lost itself.
- Each share is less than a minute from its exact proportion of the previous flight's lateness. That's for one step, so rounding can build up along a chain.
- When shares shrink, the origins are taken from oldest to newest, and the running total of their exact shares is rounded to the nearest minute, with a half going up. Each origin gets what it adds to that rounded total.
- The flights that are picked to be lit are just the chosen one, its ancestors and its descendants. They include each flight that its minutes are traced to, and each whose minutes are traced to it.
- The ranking by flight lists just the delays that started in the period, or just those that were felt in it, if they cost a minute or more. Each is listed once, in order of total, with its own new minutes, those traced to it, and the number of flights that those fell on.
- The totals that were felt in a period add up to that period's delay. For the whole week, so do those that started in it.
- For any period, started or felt, the rankings by flight, by reason and by airport add up to the same own minutes and the same knock-on minutes. Each minute is in exactly one row by reason and one by airport, and the rows are in order of total. That it's under the right reason is only tested.
- An airport is charged only with minutes from flights that left from it. For each departure that such a flight delayed, the charge is no more than that flight lost at the gate. The gate's part of a share is the whole minute that's nearest to its exact proportion, with a half going up.
- A reason's or an airport's delays add up to its total, largest first, and so do its parts of the hours. Each minute is under the flight that it started on, and in the hour in which the flight that it fell on was due to leave.
- The flights that are picked to be lit for such a row are just those on the way from where any of its minutes started to where they fell, both ends included.
- A period's summary, and each hour's totals, add up just the flights that were due to leave then.
- Every flight that was read is in the week once, and in its own aircraft's lane once.
- Once a sheet has been cut into rows, each row either becomes a flight or is listed once as left out. No flight is made up, and no two have the same number, aircraft and planned departure. A sheet that can't be cut into rows gives no flights, and one reason.
- A sheet gives no flights if a later row has all six needed headings, and gives any column another meaning than the one that it's read with. What each heading means, that the columns are read as the first row says, and that a sheet whose headings agree isn't refused, are only tested.

The proofs begin with a sheet's rows, and end with the values that the views are given. These are only tested:

- Cutting the text into rows, with their line numbers, and choosing which rows to leave out. Generated sheets check both, row by row. Generated exports, one under another, check that each is read as it would be alone, or that the sheet is refused at the headings that differ.
- Reading headings, cells and times, telling which names are the same, saving, the downloads, and the invented weeks. Every heading is tried with marks, spaces and invisible characters in it. Generated sheets check that a mark for no aircraft or no crew, such as a dash or tbd, reads just as a blank does, however it's capitalized. Generated notes check that none gets the flights' download refused, and that the ranking's guards a name in the same way.
- Splitting a crew's cell into names, keeping N/A whole, and joining the names again. Generated cells and downloads check these. Generated weeks check that reordering the crews changes neither the flights' order nor any origin's share, of which the rankings are made.
- Asking before a tab is left. Page tests reload with the sheet saved, unsaved, replaced or erased, with three drafts and with either week showing, and expect a question just when something doesn't come back.
- Pointing out times and connections that look wrong. Generated weeks check that each flight that left more than 60 minutes early or 720 late, or lost more than 720 en route, is pointed out for it once, and no other is. Generated flights check that an actual time that's moved by whole days is always pointed out or left out. The weeks also check that each connection that wasn't made is pointed out, as is each flight whose wait for a plane or crew counts as new.
- Putting a flight's minutes under its own note, telling which notes are one reason, the rows' names, the order of ties, the counts of delays and flights hit, and a row's last departure. Generated weeks compare both rankings, in full, with a plain count.
- Handing the open flights, turn times, period and chosen flight or row to the calculation, keeping or dropping a chosen row, and all that the page draws. Page tests compare its figures, bars and lines with mornings that were worked out by hand, and try a week of 10,000 flights, with and without a different note on each. They scroll each ranked table, and check which changes bring back its first row. Zooming with Ctrl and the wheel has no test, since a test's wheel comes without the Ctrl.
- That the calculation returns. It checks as it runs that no number overflows and that each position is in the week, and would stop if either failed.

## Several crews

- A crew cell names any number of crews, separated by "/" or "+", as in X/Y or X + Y. So **a crew's own name can't have a slash or a plus in it**. An aircraft's cell isn't split.
- A name that's repeated in a cell counts once. A separator with nothing beside it adds no crew, and nor does a name that counts as blank, such as the TBD in X/TBD.
- Each crew is followed from its own last flight, whoever it flies with, and needs the crews' turn time. The order in which a cell lists them changes no figure, unless it spells N/A, as explained below.
- The panel has a line for each crew, and each thing to check names one. The table and the flights' download join them with "/". The panel, the table and the download keep the cell's order.
- The table's Crew filter lists whole cells, such as X/Y. Its search finds a crew's flights whoever it flew with.

The owner has confirmed these two choices:

- **N/A** and #N/A have a slash, and still mean no crew, alone or among names. So X/N/A is just X, and rows that end that way aren't connected by crews called N and A. Two crews that really are called N and A can be written N+A or N / A. The table and the download have N / A, so that the download opens again with both.
- **Of late crews that were ready in the same minute,** the one that arrived later against its plan is credited, and then the one whose name sorts first. Only that one is marked in the panel, even if the others came off the same flight. A tie with the plane still goes to the plane.

## Reasons and airports

- A **reason** is the note of the flight on which the minutes started, at the gate or en route. Case, extra spaces, line breaks and invisible characters don't tell two apart. It's shown on one line, with one space between words, as it's written on the week's first flight to leave with it. A note that would count as blank for an airport goes under "No reason given", as does one that says just that.
- An **airport** has the minutes that started at its gates, and those lost en route go in a row such as "En route to AMS". If a flight lost both kinds, each later flight's share divides as the two were lost. The gate's part is rounded to the nearest minute, with a half going up, and the rest is en route. With no airport, the rows are "No airport given" and "En route, no airport given".
- Rows go by total, and one with no minutes isn't listed. Ties are in alphabetical order, letter by letter, ignoring case and accents. Of a row's delays that tie, the first to leave comes first.
- A row's **last departure** is the last to leave of those that have any of its minutes, own or knock-on.
- A chosen row is only dropped for leaving the ranking once a drag is let go, so it outlasts the periods that the drag passes through. The lanes then move to its largest delay again, as they do when started or felt, or the turn times, change.
- In the download by flight, each row is one delay. A period's end is the first minute after it.

## What the brief left open

- **Ready** is 30 minutes after arrival for a plane and 25 for a crew, which **Turn times** changes. If the timetable planned a shorter turn, that's used, so an arrival that's on time is never blamed.
- After a **swap**, a plane or crew may be due in after the flight was due out, and is then ready when it lands. The late one that was ready last is still credited, and for no more than its own lateness. The rest of the wait is new, and is pointed out. So if the crew is 50 minutes late, the plane is 5 late and ready last, and the flight leaves 60 late, 5 are inherited and 55 are new.
- An **original delay** is a flight's new minutes, and any that it lost en route. The minutes that it **caused** are departure minutes: its own, and its share of later flights'. When only part of a delay is passed on, each share shrinks in proportion, to whole minutes. A flight that only passed a delay on is lit, but isn't ranked.
- Leaving early counts as no delay. A flight that left more than 60 minutes early is listed among the things to check, since its actual departure may be on the wrong day, and its panel says how early it left. With no date on that time, a delay of 23 hours or more can still go unnoticed.
- The page can't know the right day for a time. A flight that left **more than 720 minutes late** gets one thing to check, which gives the minutes and says that its actual departure may be on the wrong day. One that **lost more than 720 minutes en route** gets one that says so of its actual arrival. A flight that did both gets both, and they all count in full.
- A night on the ground absorbs delay as any other ground time does.
- A period is whole hours, and a flight belongs to the hour in which it was due to leave.
- Two flights of a plane or crew that overlap, or were flown out of their planned order, pass on nothing, and the page points them out.
- Flight numbers, aircraft, crews and airports are shown in capitals. Case, extra spaces and invisible characters don't tell two apart, but accents and punctuation do. An aircraft, crew or airport counts as blank if it has no letter or digit, or is N/A, #N/A or NULL. So does an aircraft or a crew that's just TBD, TBA or TBC, though an airport or a flight number may be any of those three. A row with no aircraft is left out and listed.
- Dates are written as 2027-01-05, since 05/01/2027 could be either of two days. Times are all on one clock, or all have offsets and are shown in UTC. A time with no date is from 3 hours before to under 21 hours after the one it follows.
- A row is left out, and listed, if it's canceled, repeated, unreadable or over 31 days from the middle of the rest. So is a flight that has left and not landed, whose delay is therefore in no total. Blank rows are skipped.
- Case, spaces and punctuation don't matter in a **heading**, except that a T and an O with a mark or a space between them, as in T/O or T.O., mean take-off, and that column is ignored. Plain "to" is the destination. If several headings mean the same, the sheet is refused, and the message names them as they're written.
- A later row that has all six needed headings is a **row of headings**, as when one export is pasted under another. If it gives every column the meaning that the first does, it's left out and listed. Otherwise the whole sheet is refused at its line, even if only an optional column, such as the note, is added or missing. A heading that the page doesn't know means the same as none.
- A whole sheet is refused, with the line and the reason, if its headings won't do or it isn't valid CSV. So is one in which stray quotes, such as two ditto marks, make one cell of several rows. A cell of several lines is taken for that if it would split into six or more with two times among them, if its row is too long, or if it's among headings that have two times. Any other is taken as written. A real note that lists numbers may be refused in this way, since that's better than lost rows, and the message says to put it on one line.
- The flights' download has a space for each line break in a note (LF, CR or CR LF), so that it can be opened here again. The page keeps the note as it was pasted.

## The code

In site/src, rules/ has the calculation and its claims, and input/ reads sheets and invents weeks. source.stet and focus.stet hold the state, and views/ draws it.

It uses Stet's look, data_table, tree_view, gestures, uploads, icons, dialog, menus, tabs, tooltips and range_slider. These parts were left:

- **zoomable** scales a picture both ways, and the lanes stretch only in time. They use gestures, which it's built on.
- **code_view's field** keeps the Tab key until Escape is pressed, which would close the paste dialog.
- **panes** fill a parent of fixed size, and this page scrolls, and stacks on a phone.
- **combobox** would repeat the table's search, and **shortcuts** would have only Escape to list.
- **toasts** go away, and what the page says about the data has to stay.
