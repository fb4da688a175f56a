# Counter Queue Study

A web page for measuring the waiting at a land registry in Peru, where visitors queue at reception,
the cashier and a filing window, sometimes more than once. It takes no names and has no server.
Studies stay in the browser. It opens on a made-up morning, so there's something to explore.

- **Tally.** Press *New tally*, then tap as people join a line, reach a window, and are sent on or
  go home. Tap *Priority* for someone who joins with priority, and *Out of turn* when a clerk takes
  anyone but the front of the line. If someone gives up, tap that person, or *Gave up* if you didn't
  see who. A line shows five people at a time, and *+7 more* lets you pick from all of it. Close a
  window when its clerk leaves. A wrong tap can be undone, or removed from the log unless a later
  one depends on it. To change where someone was sent, press the pencil on that "Left window" row,
  and pick a line or *Done*. Keys 1, 2 and 3 are for joining each line, and 4, 5 and 6 for priority.
- **Findings** draws each line's arrivals against its departures, and reports waits, idle windows,
  the waiting with priority and without, calls out of turn, and the time lost to being sent between
  windows. To read a chart, point at it, or Tab to it and use ←, →, Page Up, Page Down, Home and
  End.
- **Waits** lists every individual wait, and downloads them as CSV.
- **Move a clerk** replays the same arrivals under each possible move, tries the chosen one and
  every saving on twenty more days to show how much is luck, and plays both days side by side.

A study can be downloaded from the *Studies* menu, and opened on another device. Each tab keeps its
own study open, and a new tab starts on the last that was opened. Once the page has loaded on a
device, it opens there with no network too.

The page is written in Stet, whose pages are experimental. It has been tried only in Chromium.

    stet run --watch    # serves it at http://127.0.0.1:8080, and needs Node 22.15 or later
    stet test           # runs the tests, some of them in Chromium; --scripts adds the offline one
    stet prove          # proves the claims
    stet release        # writes the site to site/dist

## The rules, and what's proved

Each rule says which part of it is proved. The first three hold for every tally and every replay.
Most of the claims are in site/src/rules.

No proof covers what the page draws, the ≈ signs included, or that a button records the tap or
corrects the row that it should. Those are only tested, for every rule.

1. **Arrivals at each line equal those served, those who left and those still there.** Proved, and
   so is that each count agrees with the taps. It's also proved that a tap is refused just if it
   can't have happened, and that a new tap gets the time on the study's clock.
2. **Total waiting comes from the recorded queue lengths.** Proved: a line's total is each length
   times how long it lasted, and the individual waits add up to exactly that, even when some are
   estimates. *Waits* has one row for each arrival. Its rows add up to the whole office's total, and
   so do the waiting in a first line, after being sent on and after being sent back. Only tested:
   that each line's rows add up to its own total, which of those three a wait counts in, and the
   CSV.
3. **Individual waits are labeled as estimates whenever an unidentified person left the line, and a
   wait that says *Exact* is the same whoever that was.** The leaver and everyone else then in the
   line are labeled. If that line held people both with priority and without, so is every wait
   that's under way at any line, and every one that begins before the office is next empty. Proved:
   just those are labeled, for good and in *Waits* too. A line's median and longest waits are
   labeled just if any of its waits is, and all routes and repeat trips count as estimates after any
   unidentified walkout. That these labels are enough, so that no other leaver would change an
   *Exact* wait, is only tested, on drawn tallies.
4. **A replay has the same arrivals, routes and service times.** Proved: people come in at just the
   recorded times and lines, with the same priority. Each keeps to the route that the replay was
   given for them, and takes just the time that it was given for each window. The twenty other days
   keep the arrivals and routes too. Only tested: copying those routes and times from the study,
   when people are called, and when they give up.
5. **A move takes on no clerk, and leaves no line without one.** Proved of the plan: the number of
   clerks that a move gives each line, for just the chosen period. Also proved: a replay closes a
   window only at a line with a clerk too many, and opens one only when a clerk is left over. It
   opens no further window while a line that should have a clerk has none. That a whole replay keeps
   the rule in every second is only tested. So are reading the clerks from the study, which moves
   are possible, and when a clerk stays on or is held back. *Bring in one more* adds a clerk, and
   says so.
6. **Deleting a study, or removing a tap from the log, needs a yes.** Proved, on Stet's
   experimental model of a page: the code behind *Delete* and *Remove* runs only after a yes. No
   claim says that the question was about that study or tap, or that there's no other way to lose
   one. Undo takes back the last tap without asking.
7. **Removing a tap never pins a walkout or a call out of turn on someone else.** Proved: every
   other tap stays, with its time and its line. All that can change is a picked person's number in
   line, or that a walkout who was seen becomes unidentified. That the new number is the same
   person, and which removals are refused, are only tested, against a plain model.
8. **A saving is called likely only if the record bears it out, it doesn't rest on closed lines or
   unknown time, and it isn't luck.** Proved: a likely saving is no more than the recorded waiting.
   A move that likely helps beats the real day too, and one that likely hurts is worse than it.
   Added waiting at closed lines is at most half of any likely difference. The waiting that a move
   takes off closed lines is at most half of a likely saving, and so is the unknown time that it
   adds. A move that likely helps has been tried on all twenty other days, and helps on at least 11.
   If all that's so, and the replay with nobody moved matches the record's total, the difference is
   called likely. Only tested: counting those totals and the unknown time, that the days are that
   move's in that study and period, and how near a replay has to come. **"No change" is called
   likely however far the replay is from the record,** unless the move adds waiting at closed lines.
9. **A move is called likely in the list just when its verdict is.** Otherwise both say "might", and
   the list has no color and the same order. The warning gives every reason that applies, and the
   twenty other days say that they share the doubt, unless it's only that the saving may be luck. A
   saving whose days haven't all been tried is marked as still being checked. This is only tested.
10. **Setting the clock back while the page is open never shortens a wait,** though time that the
    device slept can be lost, as the limits below say. Proved: each reading of a tally's time is the
    page's own count or the device's corrected clock, whichever is ahead. A reload would carry on
    from it to within a quarter of a second. The warning of missing time is raised just if the page
    opens to a clock that's further than that behind the last tap. Only tested: that the page takes
    those readings, times its taps by them, and saves how far the clock was set back.
11. **In a tally or a replay, those with priority are called first, and each group in the order that
    it joined, except by a call out of turn.** Proved, and so is that people keep their priority
    from line to line. Also proved: a call out of turn takes the person at the recorded place and
    leaves the others as they were, each line counts such calls rightly, and a replay makes none.
    It's proved too that an unidentified walkout is guessed as the limits below say.
12. **At each line, the waiting with priority and without adds up to the total from the recorded
    queue lengths.** Proved, and so is that the two groups' arrivals add up to the line's, and that
    each wait is counted in its own group. The averages, the Priority column and a replay's total
    with priority are only tested.
13. **Changing where someone was sent never adds a tap, drops one, or moves one in time.** Proved,
    and so is that the changed tap names the chosen line at the same window, and that the study
    starts and ends when it did. Of the other taps, all that can change is a picked person's number
    in line, or that a walkout who was seen becomes unidentified. As in rule 7, it's only tested
    that the new number is the same person.
14. **A change that's refused, or backed out of, leaves the study as it was.** Proved of a change
    that's refused. Only tested: which changes are refused, backing out, and what Undo and Redo do
    afterward.
15. **Once the page has loaded on a device, every screen works there with no network.** A newer
    version arrives the next time that it's opened online. This is only tested, by test/offline.py,
    which runs the built site in Chromium and stops its server.

A proof says nothing of a call that panics. Two things are checked on every replay, and would panic:
that each visitor's route starts at the line they came in to, and that each tap of the replay could
have happened.

Everything else is only tested: the other figures, who is followed to which line, the replay's
results, saving and files. The page tests tap in a half hour that's worked out by hand in
site/src/rules/scenes.tests, and read back its figures and curves. Keeping the screen awake, and the
notice for a browser that has no storage, aren't tested.

## What it assumes, and its limits

- **A window's usual tap takes the front of the line.** Someone with priority stands behind those
  who have it already and ahead of everyone else, at every line that they're sent to. No reason is
  recorded, and nobody at a window is interrupted. If someone goes ahead and it isn't tapped, counts
  and total waiting stay right, but individual waits and routes don't, and they aren't labeled.
- **A window for priority alone isn't modeled.** Every window of a line calls from that one line.
- A call out of turn takes anyone but the front, and makes no wait an estimate. It passes over
  priority if it takes someone without priority while someone with it waits in that line. A replay
  keeps each visitor's priority, always calls the front, and says how many such calls it left out.
- The waits of people who were there before the tally began count from when they're tapped in, and
  say *Exact*.
- A "Left window" tap can be changed to any line or to done, in a running tally or an ended one. No
  other kind of tap can be changed, nor can the sample morning. The tap keeps its time, its window
  and its row. The person joins the new line at that time, with their priority, and everything after
  it is worked out again. If a later tap then can't have happened, the change is refused, and the
  page names that tap. Undo still takes back the last tap, and after a change there's nothing to
  redo. Choosing what the tap already says changes nothing.
- **One tally is tapped from one tab at a time.** If two tap within a few hundredths of a second,
  one tap can be lost, with no warning.
- A visitor's pause, which a replay keeps, is the time before their call when a window was free and
  they were next. It starts over when someone steps ahead of them or is called from behind them, and
  a replay doesn't keep the part before that. Someone who comes in with priority in the very second
  of a replay's call is too late for that call.
- A line's only clerk stays put, so an office with one window to each line is only offered an extra
  clerk.
- An unidentified walkout is taken to be the middle one of those without priority, or of the whole
  line if all have it. Of two middles it's the one further back. **The guess settles whether the
  leaver had priority, and the Priority column rests on that with no mark.** Routes, repeat trips
  and the figures with priority and without are marked as estimates after any such walkout, as are
  visitors and trips in the CSV. So are the counts of calls that passed over priority, if anyone had
  it. A replay says that it rests on that guess.
- The office is empty when nobody is in a line or at a window, going by the order of the taps.
  Someone who is sent on is still in it. So in an office that never empties, one unidentified
  walkout from a line with both kinds of people makes every later wait an estimate, even those that
  it couldn't have changed. Labels are worked out from the taps, so old studies get them too.
- "Still there" includes whoever is at a window. Waiting ends on reaching the window or giving up,
  and the average wait counts every arrival, with unfinished waits as they stand.
- A repeat trip is a return to a line that the visitor has been through. The time lost to it is the
  wait and the time at the window. Someone who leaves the building and comes back is a new visitor.
- A replay stops when the study did, and is compared with a replay in which nobody moves. Its own
  assumptions are listed under it on the page. A saving or a loss isn't called likely if the replay
  with nobody moved misses the record by more than half of it. No difference is called likely if the
  move adds waiting at lines that have no clerk, and that's over half of the difference. The verdict
  tells of any such added waiting, and the figures count it.
- Nobody knows where those who were in a line or at a window when the study stopped would have gone
  next, so a replay sends them home after that stay. Their time from then to the replay's end is
  *unknown time*. For a running tally, the study stops at its last tap. If a move saves waiting, the
  verdict tells of any more unknown time, and of any less waiting at lines with no clerk. The saving
  isn't likely if either is over half of it. Each is weighed alone, over the whole office, so
  together they can be more than half of a likely saving. Unknown time doesn't count the waiting
  that those people would have caused others, and neither check applies to a loss or "no change".
- The twenty other days draw only the service times afresh, from those in the study, and are the
  same days each time. A day with no change doesn't count as helping. Savings are checked one after
  another while *Move a clerk* is open, the chosen move first, and again for each new period. That
  takes a second or two for the sample, and about 7 seconds for a study of 30,000 taps.
- In a replay, a clerk finishes with their visitor before they go, even if that keeps them past
  their time. But a line that had nobody always opens when it did in the study. So a clerk is held
  back from a visitor just if taking them would leave such a line without anyone, counting only on
  the calls that have been made so far. That line gets the first clerk who's left over, ahead of any
  further window. All this holds with nobody moved too.
- If a line was empty when its last window closed in the study, going by the order of the taps, its
  last clerk in a replay stays until it's empty too, and serves those who join meanwhile. That may
  be a moved clerk whose period is over. They still count as one of the office's clerks, so a
  further window may open late, and they go once the next visitor would keep them from a line that
  needs them. Any other line closes when it did. Whoever comes later waits until it reopens.
- A walkout who was seen is the person who arrived by a certain tap, so that tap can't be removed
  while the walkout is there. If removing another tap means that they'd no longer be in line, the
  walkout becomes unidentified, and the page says so before it's removed.
- Someone called out of turn is also the person who arrived by a certain tap, and a removal that
  would leave them out of the line at that call is refused. If a removal puts them at the front, the
  call counts as an ordinary one, but it stays theirs.
- A change of where someone was sent follows those two rules too, so a later row may give the same
  person another number in line. It's refused if that tap brought someone who was then seen to give
  up, or if someone called out of turn would be out of the line at that call. If it makes a walkout
  unidentified, the page asks first, and changing the tap back doesn't identify them again.
- A line has up to six windows, and times are in whole seconds. A tally that's left running for over
  a day ends at its last tap. A file over 2 MB is refused, and a very busy day takes about 0.3 MB.
  A made-up file near that limit, with 47,000 people in one line, takes 15 seconds to open.
- If the device's clock is set back with the page open, every running tally carries on from where it
  stood, also after a reload. Its times of day go on from its start, so they no longer match the
  device's. Time with the page closed or the device asleep counts, by the device's clock.
- A clock that's set forward can't be told from sleep, so it counts as time passed. That includes
  putting right a clock that was set back, and a jump of over a day ends the tally at its last tap.
- If the page opens and finds the clock behind the last tap, the tally carries on from that tap, and
  warns that some time may be missing. The warning stays with the study in this browser, but isn't
  in its file or its CSV, and waits still say *Exact*. If the clock is set back while the page is
  closed, but not as far as the last tap, that time is lost with no warning. So is time asleep, if
  the clock is set back before the browser has let the page run again.
- A study that has priority or a call out of turn can't be opened by an earlier version of the page.
- The copy that opens with no network is saved a second or two after the page first loads, by a
  service worker. A browser allows that only over HTTPS or on localhost, and may drop the copy along
  with the site's other data. Without it, the page needs the network to load, and then works as
  usual. If the server hasn't answered in about 3 seconds, the copy opens, and may be an older
  version. A tab that's open keeps its version until it's reloaded.
- A saved study that can't be read is left as it is, and the page says how many there are.
- A tap isn't removed or changed if another tab changes the tally while the question is up.

## The code

site/src/rules has the rules, with no state or views. Only taps are saved. An `Office` is rebuilt
from them, and a replay is just another source of taps. shelf.stet has the state, device_clock.stet
each running tally's time, curves.stet the charts' shapes, and views/ the screens.

Of Stet's parts, the page uses the look, data_table, dialog, toasts, tabs, menus, shortcuts,
range_slider, uploads' file button and icons. It leaves out extra/undo, which keeps a copy of the
whole document for each step and forgets them at a reload, where Undo here only drops the last tap.
It leaves out tooltips too, since a chart's readings follow the pointer across all three lines.
