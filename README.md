# Counter Queue Study

This web page measures the waiting at a land registry in Peru, where visitors queue at reception,
the cashier and a filing window, sometimes more than once. An observer taps what happens, and the
page reports the waits and tries moving a clerk. It takes no names and has no server, so studies
stay in the browser.

## Start it

Run `stet run --watch`, which needs Node 22.15 or later, and open http://127.0.0.1:8080. The page
opens on a made-up morning. To publish it, run `stet release` and serve site/dist. Stet's pages are
experimental, and this one has been tried only in Chromium.

## Keep a tally

Press *New tally*, say how many windows are open, and press *Start the clock*.

- Tap *Joins* or *Priority* as someone joins a line, or press 1 to 3, or 4 to 6 for priority.
- Tap a window as it takes the front of the line, and *Out of turn* if it takes anyone else.
- As they leave the window, tap the line that they're sent to, or *Done*.
- If someone gives up, tap that person, or *Gave up* if you didn't see who. Five people show at a
  time, and a button such as *+7 more* shows the rest.
- Close a window from the *Windows* menu when its clerk leaves.
- To put a tap right, press *Undo*, or remove it from the log. The pencil on a "Left window" row
  changes where that person was sent.

## Read the result

- **Findings** draws arrivals against departures, and reports waits, idle windows, priority and
  repeat trips. To read a chart, point at it, or Tab to it and use ←, →, Page Up, Page Down, Home
  and End.
- **Waits** lists every wait, and downloads them as CSV. A figure marked ≈ is an estimate.
- **Move a clerk** replays the same arrivals under each possible move, compares that with a replay
  in which nobody moves, and lists its assumptions. Don't rely on a verdict that says "might".
- **Studies** downloads a study, to open on another device. Each tab keeps its own study open, and a
  new tab starts on the last that was opened.

For example, start a tally with two windows at Reception and one at each other line. Then make these
taps at Filing.

| On the tally's clock | Tap |
|-|-|
| 0:00 | *Joins* three times, and then *Window 1* |
| 4:00 | *Done*, and then *Window 1* |
| 6:00 | *Done*, and then *Window 1* |
| 9:00 | *Done*, and then *End the tally* and *End now* |

Findings shows 3 visitors and 10 min of waiting. Waits lists 0 s, 4 min and 6 min, all *Exact*.
After a moment, Move a clerk says "Moving a clerk from Reception to Filing would likely save 8 min
of waiting, or 80%."

## The rules, and what's proved

Whatever isn't called proved here is only tested. That includes all that the page draws, which tap
each button makes or corrects, following people from line to line, a replay's results, saving and
files. Keeping the screen awake and the notice for a browser with no storage aren't tested. The
first four rules hold for replays too.

1. **Arrivals at each line equal those served, those who left and those still there.** This is
   proved. So is that the counts agree with the taps, that a tap is refused just if it can't have
   happened, and that it gets the time on the study's clock.
2. **Total waiting comes from the recorded queue lengths.** It's proved that a line's total is each
   length times how long it lasted, and that its individual waits add up to that. So do its waits
   with priority and without, with each arrival in the right group. The rows of Waits, one for each
   arrival, are proved to add up to the office's total, as is the split by kind of trip. Each line's
   rows, which trip a wait counts in, the averages and the CSV are only tested.
3. **Those with priority are called first, and each group in the order that it joined, except by a
   call out of turn.** This is proved. So is that people keep their priority from line to line, and
   that a call out of turn is counted rightly and takes just the person who was picked.
4. **A wait that says *Exact* is the same whoever gave up unidentified.** The waits of the leaver
   and everyone else in that line become estimates. If the line held people both with priority and
   without, so does every wait at any line until the office is next empty. It's proved that just
   those are labeled, for good and in Waits too, and that a line's median and longest waits are
   labeled just if any of its waits is. It's also proved that routes and repeat trips count as
   estimates after any such walkout. That these labels are enough is only tested.
5. **Removing or changing a tap leaves the others as they were, and never pins a walkout or a call
   on someone else.** It's proved that every other tap keeps its time and its line. All that can
   differ is a picked person's number in line, or that a walkout becomes unidentified. It's also
   proved that a changed tap keeps its time and its window and names the chosen line, that the saved
   start and end stay, and that a refusal changes nothing. That the new number is the same person,
   which corrections are refused, backing out, Undo and Redo are only tested.
6. **Deleting a study, or removing a tap from the log, needs a yes.** This is proved of the code
   behind *Delete* and *Remove*, on Stet's experimental model of a page. No claim says that the
   question was about that study or tap, or that there's no other way to lose one. Undo doesn't ask.
7. **A replay has the same arrivals, routes and service times.** It's proved that people come in as
   recorded, keep to the routes and times that the replay was given, and are never called out of
   turn. Copying those from the study, and when people are called or give up, are only tested. Each
   replay checks that its taps could have happened and that each route starts at the right line, and
   panics if not.
8. **A move takes on no clerk, and leaves no line without one,** though *bring in one more* adds a
   clerk. This is proved of the plan for the chosen period. It's also proved that a replay closes a
   window only where there's a clerk too many, and opens one only for a clerk who's left over, first
   where a line has nobody. That the rule holds in every second is only tested, as are reading the
   clerks from the study, which moves are possible, and when a clerk stays on or is held back.
9. **A move's difference is called likely just if it passes these checks.**
   - The replay with nobody moved misses the record by at most half of a saving or a loss, and a
     saving is no more than the recorded waiting.
   - The waiting that the move adds at lines with no clerk is at most half of the difference.
   - The waiting that it takes off such lines is at most half of a saving, and so is the unknown
     time that it adds, which is explained below.
   - A saving helps on at least 11 of twenty other days, and is "still being checked" until they've
     all been tried.

   It's proved that a likely saving beats the real day too, that a likely loss is worse than it, and
   that the checks are kept, apart from how near the replay has to come. A difference that passes,
   from a replay that matches the record, is proved to be called likely. Counting the totals and the
   days is only tested. So is what the page says: the list and the verdict both say "might"
   otherwise, the list keeps its order but has no color, and a warning gives every reason. The other
   days say that they share any doubt but luck.
10. **Setting the clock back while the page is open never shortens a wait,** though time asleep can
    be lost. It's proved that each reading is the page's own count or the device's adjusted clock,
    whichever is ahead, and that a reload would carry on from it to within a quarter of a second.
    The warning of missing time is proved to be raised just if the page opens to a clock that's
    further than that behind the last tap. Taking the readings, timing taps by them and saving the
    adjustment are only tested.
11. **Once the page has loaded on a device, every screen works there with no network.** A newer
    version arrives when it's next opened online. This is only tested.

## Limits

### At the visit

- **Tap from one tab at a time.** If two tap within a few hundredths of a second, one tap can be
  lost with no warning.
- **If someone goes ahead and it isn't tapped,** counts and total waiting stay right, but individual
  waits and routes go wrong with no mark.
- The waits of people who were already there count from when they're tapped in, and say *Exact*.
  Someone who leaves the building and comes back is a new visitor.
- A window for priority alone isn't modeled. Priority has no recorded reason, and interrupts nobody
  at a window.
- A line has up to six windows, and times are in whole seconds.
- Opening with no network needs HTTPS or localhost. The copy is saved a second or two after the
  first load, and the browser may drop it. It also opens if the server takes over about 3 seconds,
  and may be an older version. An open tab keeps its version until it's reloaded.
- A touch screen that's 320 wide scrolls sideways.

### Putting a tap right

- Any tally can be corrected, even after it has ended, but the sample can't. Only a "Left window"
  tap can be changed. Its person joins the new line at that time, with their priority.
- A correction is refused if a later tap then can't have happened, and a refused change names that
  tap. So two routes that were swapped may not be possible to put right. A correction is also
  refused if another tab changes the tally while the question is up.
- Someone who was seen to give up, or was called out of turn, is known by the tap that brought them,
  so that tap has to stay as it is. Correcting another tap may take them out of the line before
  then. For a call, that's refused. For a walkout, the page asks first, and the walkout becomes
  unidentified for good. A call that ends up at the front counts as ordinary, but stays theirs.
- Redo is lost at a reload, a new tap or a correction. Choosing what a tap already says changes
  nothing.

### The clock

- Time with the page closed or the device asleep counts, by the device's clock. A clock that's set
  forward looks the same, so it counts as time passed, even if it's only being put right.
- A tally that's left running for over a day, by that clock, ends at its last tap. Removing that tap
  then moves its end.
- Once the clock has been set back, a tally's times of day go on from its start, and no longer match
  the device's.
- If the page opens to a clock that's behind the last tap, it carries on from that tap and warns.
  The warning stays with the study in this browser, but isn't in its file or its CSV, and waits
  still say *Exact*. Time is lost with no warning if the clock is set back less far while the page
  is closed, or after a sleep and before the page has run again.

### The figures

- An unidentified walkout is taken to be the middle one of those without priority, or of the whole
  line if all have it, and of two middles the one further back. That choice is proved. **The
  Priority column in Waits rests on it with no mark.** The other figures on priority are marked, and
  so are visitors and trips in the CSV. A replay says that it rests on the guess.
- The office is empty when nobody is in a line or at a window, going by the order of the taps, and
  someone who is sent on is still in it. **So in an office that never empties, one unidentified
  walkout from a line with both kinds of people makes every later wait an estimate.**
- Waiting ends on reaching a window or giving up. The average counts every arrival, with unfinished
  waits as they stand, and "still there" includes whoever is at a window.
- A repeat trip is a return to a line that the visitor has been through, and costs both the wait and
  the time at the window.
- A call out of turn makes no wait an estimate. It passes over priority if it takes someone without
  it while someone with it waits in that line.

### Replays

- A line that someone joined, and where nobody finished, blocks every replay.
- A line's only clerk stays put, so an office with one window to each line is only offered an extra
  clerk.
- **Paperwork between visitors makes a replay understate what another clerk would save.** The time
  that someone stood next in line beside a free window is kept as their own pause, so no two pauses
  at a line overlap. A pause starts over when someone steps ahead or is called from behind.
- **"No change" is called likely however far the replay is from the record,** unless the move adds
  waiting at closed lines.
- A replay stops when the study did, or at a running tally's last tap. Whoever was still there then
  is sent home after that stay, and their time from then to the end is *unknown time*. It doesn't
  count the waiting that they'd have caused others. Unknown time and closed lines are each weighed
  alone, over the whole office, so together they can be over half of a likely saving.
- The verdict tells of any waiting that a move adds at closed lines, and the figures count it. For a
  saving, it also tells of less waiting there, and of more unknown time.
- A replay says how many calls out of turn it left out. Someone who comes in with priority in the
  very second of a call is too late for it.
- The twenty other days are the same each time. They draw the service times afresh from the study's,
  and are proved to keep its arrivals and routes. A day with no change doesn't count as helping.
  They're tried while Move a clerk is open, the chosen move first, and again for each period. That
  takes a second or two for the sample, and around ten seconds for 30,000 taps.
- In every replay, a clerk finishes with their visitor before they go. A line that had nobody still
  opens on time, and gets the first clerk who's left over. So a clerk is held back from a visitor
  just if taking them would leave such a line with nobody, going by the calls made so far.
- If a line was empty when its last window closed in the study, its last clerk in a replay stays
  until it's empty too, even a moved clerk whose period is over. They serve those who join
  meanwhile, which can make a further window open late, and they go in time for a line that would
  have nobody. Other lines close when they did, and whoever comes later waits until they reopen.

### Saving and files

- A backup that's opened in the same browser looks just like its tally in *Studies*.
- A saved study that can't be read is left as it is, and the page says how many there are.
- A file over 2 MB is refused, and a very busy day takes about 0.3 MB. A made-up file with 47,000
  people in one line can take 15 seconds to open.
- A version of the page from before priority and calls out of turn can't open a study that has them.

## The code

`stet prove` proves the claims. `stet test` runs the tests, some of them in Chromium, and
`--scripts` adds test/offline.py, which needs Python 3.

Only taps are saved. An `Office` is rebuilt from them, and a replay is just another source of taps.
site/src/rules has the rules and most of the claims, with no state or views. There, estimates.stet
has rule 4, correction.stet rule 5, roster.stet and staffing.stet rule 8, and compare.stet rule 9.
In site/src, shelf.stet, device_clock.stet and luck_check.stet have the state, and views/ has the
screens. The tests share the tallies in rules/scenes.tests and the steps in observer.tests.

Of Stet's parts, the page uses the look, data_table, dialog, toasts, tabs, menus, shortcuts,
range_slider, uploads' file button and icons. It leaves out extra/undo, which copies the whole
document at each step, where Undo here only drops the last tap. It leaves out tooltips too, since a
chart's readings follow the pointer across all three lines.
