# Reviews

## 2027-01-09, at 941344f: no bug found

I tried the built page in Chromium, with a mouse, keys and a touch screen.

- 400 changes and removals on 50 drawn tallies, through the log. Every refusal, question and row of
  Waits matched a separate model that I wrote from README.md.
- About 4,000 replays of drawn tallies, with up to six windows to a line. None panicked, lost a
  visitor, or left a line without a clerk when it had one in the study.
- Double taps, keys in dialogs and menus, two tabs, a frozen tab, Back, a save that fails and then
  works, the clock set both ways, and a tally left overnight.
- Files that are cut short, doubled, empty or cross midnight, odd names, 90 people in one line on a
  phone, and a day of 9,400 taps, on which each screen came up in under a second.

### For the owner to decide

I saw each of these. They follow from a limit in README.md or from an earlier ticket, so I don't
count them as bugs, but each could hurt a user. The worst comes first.

1. **A wrong wait can say Exact after an unidentified walkout.** At Filing, A joins at 08:00 and P
   with priority at 08:01. P slips out unseen at 08:02. Q joins with priority at 08:03, and there
   are calls at 08:04 and 08:14. Q waited 1 min, but the page guesses that A left, and says "11 min,
   Exact". The count of calls that passed over priority rests on the same guess, and has no ≈.
2. **Paperwork between visitors hides most of what another clerk would save.** Ten people join
   Cashier at 08:00, and the clerk spends 4 min before each call and 1 min with each. One more clerk
   "would likely save 45 min", or 17%. Two clerks who each worked that way would save 2 h 5 min, or
   47%. A replay gives the pause to the visitor, so no two pauses at a line overlap.
3. **"No change" is called likely however far the replay is from the record.** Filing has two
   windows open. Two people join at 08:00, and window 1 takes 30 min over each. The record has
   30 min of waiting, and the replay none. One more clerk at Filing "would likely leave total
   waiting as it is", with no "Don't rely on this". The ticket on replays asked for this in its
   case 5, but README.md ruled it out, and I've corrected README.md.
4. **A wrong clock gives wrong waits that say Exact, with no warning.** Setting it back an hour and
   then putting it right turned a wait of 6 s into 1 h. Setting it back 15 min with the page closed
   turned a wait of 20 min into 5 min. Setting it two days ahead ends the tally for good.
5. **Two tabs that tap at the same instant lose one tap, with no warning.** That happened in ten
   tries of ten, and in none of those 20 ms or more apart.
6. **Two routes that were swapped can't be put right.** A is tapped as sent to Cashier and B to
   Filing, and each line then calls its only person. Changing either tap is refused, since one of
   those calls would find nobody.
7. **Some corrections can't be taken back.** Once a change has made a walkout unidentified, changing
   the tap back leaves that so, and the guess may be someone else. A tap that Undo took back is gone
   after a reload. In a tally that was left running for over a day, removing the last tap moves the
   study's end to the tap before it, and the question doesn't say so. That took one study from
   1 h 50 min of waiting to 10 min.

Also, on a touch screen 320 wide the page is 342 wide, so it scrolls sideways.
