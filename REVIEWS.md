# Reviews

## 2027-01-09, at 941344f: no bug found

I tried the built page in Chromium, with a mouse, keys and a touch screen.

- 400 changes and removals on 50 drawn tallies, through the log. Every refusal, question and row of
  Waits matched a separate model that I wrote from README.md.
- About 4,000 replays of drawn tallies, with up to six windows to a line. None panicked, lost a
  visitor, or left a line without a clerk when it had one in the study.
- Double taps, keys in dialogs and menus, two tabs, a frozen tab, Back, a save that fails and then
  works, the clock set both ways, and a tally left overnight.
- Files that are cut short, doubled, empty or cross midnight, odd names, 90 people in one line on a
  phone, and a day of 9,400 taps, on which each screen came up in under a second.

### For the owner to decide

I saw each of these. They follow from a limit in README.md or from an earlier ticket, so I don't
count them as bugs, but each could hurt a user. The worst comes first.

1. **A wrong wait can say Exact after an unidentified walkout.** At Filing, A joins at 08:00 and P
   with priority at 08:01. P slips out unseen at 08:02. Q joins with priority at 08:03, and there
   are calls at 08:04 and 08:14. Q waited 1 min, but the page guesses that A left, and says "11 min,
   Exact". The count of calls that passed over priority rests on the same guess, and has no ≈.
2. **Paperwork between visitors hides most of what another clerk would save.** Ten people join
   Cashier at 08:00, and the clerk spends 4 min before each call and 1 min with each. One more clerk
   "would likely save 45 min", or 17%. Two clerks who each worked that way would save 2 h 5 min, or
   47%. A replay gives the pause to the visitor, so no two pauses at a line overlap.
3. **"No change" is called likely however far the replay is from the record.** Filing has two
   windows open. Two people join at 08:00, and window 1 takes 30 min over each. The record has
   30 min of waiting, and the replay none. One more clerk at Filing "would likely leave total
   waiting as it is", with no "Don't rely on this". The ticket on replays asked for this in its
   case 5, but README.md ruled it out, and I've corrected README.md.
4. **A wrong clock gives wrong waits that say Exact, with no warning.** Setting it back an hour and
   then putting it right turned a wait of 6 s into 1 h. Setting it back 15 min with the page closed
   turned a wait of 20 min into 5 min. Setting it two days ahead ends the tally for good.
5. **Two tabs that tap at the same instant lose one tap, with no warning.** That happened in ten
   tries of ten, and in none of those 20 ms or more apart.
6. **Two routes that were swapped can't be put right.** A is tapped as sent to Cashier and B to
   Filing, and each line then calls its only person. Changing either tap is refused, since one of
   those calls would find nobody.
7. **Some corrections can't be taken back.** Once a change has made a walkout unidentified, changing
   the tap back leaves that so, and the guess may be someone else. A tap that Undo took back is gone
   after a reload. In a tally that was left running for over a day, removing the last tap moves the
   study's end to the tap before it, and the question doesn't say so. That took one study from
   1 h 50 min of waiting to 10 min.

Also, on a touch screen 320 wide the page is 342 wide, so it scrolls sideways.

## 2027-01-09, at 752f1fb: no bug found

I tried the released page in Chromium, and looked where the review above didn't.

- Findings and the CSV, on 200 drawn studies, against a separate model that I wrote. The totals,
  waits, idle time, priority, transfers, routes and their ≈ signs all matched. So did the areas of
  the charts, and 6,679 rows of CSV.
- Whether a replay's advice is right, on studies with a known answer and on 25 drawn mornings. Also
  the period's slider at its ends, playback, reading a chart, and sorting and paging Waits.
- Reloading, closing the tab and killing the browser just after a tap. No tap was lost. A tally that
  an earlier version began carried on in this one, and the old tab did it no harm.
- The two things that README.md calls untested: keeping the screen awake, and a browser with no
  storage. Both work. So do plain HTTP, a subfolder, and a device set to Peru's time and language.
- Files with a byte-order mark, extreme dates or impossible places. With the processor slowed four
  times, a day that ends with 800 people in line replayed in 1.5 s, and a tap took 0.05 s with 100
  busy days saved.

### For the owner to decide

I saw each of these. None breaks a rule as README.md details it, but each could mislead a user or
cost them a study. The worst comes first.

1. **A saving is called likely even when the twenty other days say that it's luck.** Reception has
   two windows and Cashier one, from 08:00 to 09:00. Two people join each at 08:00, and one more
   joins Cashier at 08:20, 08:30, 08:40 and 08:50. The first at Cashier takes 10 min, and everyone
   else 1 min. Reception → Cashier "would likely save 9 min of waiting, or 90%", and the next line
   says that it helps on 4 days of 20. On the drawn mornings, five of the ten top moves that "would
   likely save" helped on half of the other days or fewer.
2. **Ending a study with people in line flatters a clerk at their line.** Twenty people join
   Reception at 08:00. Each takes 4 min there, and then 4 min at Cashier, with one window at each.
   Tallied until all have gone, one more clerk at Reception changes nothing, which is right. Ended at
   08:20, that clerk "would likely save 36 min", and 9 finish in place of 4. By their real routes it
   would save 20 min, and 4 would finish. A replay sends home those who were still waiting, once
   that line has served them. Only the last of the page's assumptions says so.
3. **A likely saving can come wholly from opening the office early.** Five people join Reception at
   08:00. Its window opens at 08:30, and takes 1 min over each. One more clerk "would likely save
   2 h 30 min of waiting, or 94%", and nothing says that this clerk starts half an hour before the
   office opens. Rule 8's heading says that a likely saving doesn't rest on waiting at a closed
   line, but its details cover only waiting that a move adds there.
4. **A backup can't be told from its tally.** Download a running tally, tap some more, and open the
   file in the same browser. *Studies* has two rows with the same name, date and time, and doesn't
   mark the one that's running. *Delete* asks by name alone, so the fuller one could go.
5. **A reload with no signal stops the tallying.** Taps work offline, but the page doesn't load
   again until the network is back. The earlier taps are kept. README.md doesn't give this limit.
6. **One person can block every replay.** Filing is closed all morning, and someone joins it and
   gives up 10 s later. *Move a clerk* then offers nothing for any line, since "nobody has finished
   at Filing". README.md doesn't give this limit either.
