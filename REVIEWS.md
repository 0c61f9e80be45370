# Reviews

Bugs 1 to 5 have since been mended, and so has the OVERDUE party that could be nowhere on the screen.
The other findings stand.

## 2027-01-09, at 4c0831e

I read the code, and drove the built program in a terminal of 80 by 24. There are four bugs. Three of
them give an ALL CLEAR that the rules don't allow, and each of those needs a late or rewritten line.

Unless it says otherwise, each case has TICKET.md's plan: stations A Fore, B Galley and C Aft are 0, 30
and 90 meters east, with 2 places each. P1 and P2 belong to A, P3 and P4 to B, and P5 to C. All are
aboard, there are no duties, and the board is run with `--alarm` ten minutes ago.

### Bugs, worst first

**1. A check-in from before someone was sent elsewhere accounts for them, if it's reported late.**
- Input: all five check in at their own stations at +00:10. Give B 1 place, so that P4 is missing and
  sent to C. Give B 2 places again. Then add a check-in for P4 at B that's dated +00:12, as a second
  scanner's late export would.
- Right answer: P4 is still missing, and sent to C. README.md and NOTES.md say that they're missing
  "until they check in again, even if the number is put back". This scan was made ten minutes before
  they were told to leave. If B is closed and reopened instead, the same line accounts for nobody.
- What it did: ALL CLEAR, with no query. The roll call has P4 "at B Galley +00:12".

**2. A check-in that was dated in the future counts once the file is saved in another form.**
- Input: P1 to P4 check in. Add a line for P5 at C that's dated 64 seconds ahead, and dismiss its query.
  Wait until it's less than a minute ahead. Then rewrite checkins.csv with each cell in quotes, as some
  exports do, and change nothing else.
- Right answer: P5 is still missing. NOTES.md says that a check-in that's dated over a minute ahead
  "never counts". It didn't while the line was left as it was, even after a restart.
- What it did: "Five (P5) checked in at C Aft (+11:06)", and ALL CLEAR, with no query.

**3. A walk-in who was refused is accounted for without checking in again.**
- Input: TICKET.md's case 4, as far as giving B 3 places. P5 was refused at B at +00:20, and is missing
  and due at C. Now add to flights.csv an arrival for P5 that's dated the day before.
- Right answer: P5 is still missing. TICKET.md and NOTES.md say that a walk-in who was refused has to
  check in again once there's room. Yesterday's flight says nothing about where they are now.
- What it did: B shows 3/3 in, P5's place at C is given up, and it's ALL CLEAR.
- It's ALL CLEAR too if the late line is instead a check-in for P5 at B that's dated +00:22, when B was
  still full.

**4. With a long team name, no page says which skill the team lacks.**
- Input: at 80 columns, duties.csv has `Emergency Response Team 1,medic,` and
  `Emergency Response Team 2,coxswain,`. Nobody has either skill.
- Right answer: the screen says that team 1 lacks a medic, and team 2 a coxswain. SPEC.md's first
  sentence asks for that, and 80 columns is the width that the project promises elsewhere.
- What it did: the board has "Emergency Response Team 1 0/1 lacks…". The Duties page has two identical
  rows, "Emergency Response Team … VACANT". Neither skill is on any of the four pages. A team called
  "Helideck Emergency Response Team" loses even the word "lacks". The skills are shown at 120 columns,
  and in timeline.txt.

### For the owner to decide
These follow README.md and NOTES.md, but could hurt. I saw each of them.
- **A station can have empty places that go to nobody.** B has 15 places and 15 people in, and there's
  no room elsewhere. Mistype 1, and then correct it to 14. B shows "1/1 in FULL", and 14 people stay at
  NO ROOM, even after 13 of them check in again. All 15 were last seen there, so it counts as full.
- **A planned departure can count in the next drill.** P5's departure is heard too early, so it never
  counts, and P5 stays aboard. Once its time has passed, copy flights.csv to a new folder for a new drill,
  as README.md says to. P5 is now ashore, and it's ALL CLEAR without them, with no query.
- **An arrival that's dated an hour ahead,** as with a wrong time zone, no longer holds back the all
  clear once its query is dismissed. The only sign of that person is a dim "Not due yet: 1 line of flights".
- **A scanner whose clock is behind hides a double appearance.** P1's badge is scanned at A and at C
  within a second, with C's clock 40 seconds slow. It stays ALL CLEAR.

### What else I tried, and found nothing wrong with
- Files: byte-order marks and CR LF, nanoseconds, a leap second, the years 0 and 9999, a line of 6 KB with
  NULs, terminal codes and bad UTF-8, 2,400 scans of one badge, and an emptied checkins.csv.
- Saving: kills and a hang-up, a journal that's cut short, a folder that's moved away and back during a
  change of places, and a second board on the folder, both directly and through a link.
- Keys: the keypad, Tab and editing keys while typing a number, keys sent in one burst, and 14 stations.
- A party whose members lose their places to a smaller number and to a closure, and which then falls
  overdue while the board is killed.
- Six runs of 150 random keys and lines. None panicked, and each had the same timeline.txt after a kill.
- Size: resuming a made-up journal with two stations closed took 0.1 s for 200 crew, 3 s for 800 and
  13 s for 2,000, with 134, 642 and 1,002 steps.

## 2027-01-09, a second review, at 737722d

I read the code again, and drove the built program in a terminal of 80 by 24, looking where the review
above didn't. There are two more bugs, numbered on from its four. The code hasn't changed, so I didn't
try those again. The cases have the same plan and alarm as above, unless they say otherwise.

### Bugs, worst first

**5. A board that's left running overwrites the next drill, if that's given the same folder name.**
- Input: run a board in `drill`, check all five in, and leave it running in its terminal. In another,
  put that drill away and begin a new one:

      mv drill last && mkdir drill && cp last/*.csv drill
      tmp/main run drill

  On the new board, find P5 injured, close A, and quit. It says "NOT CLEAR: 4 still to account for".
  Add a check-in for P3 at B. Then quit the old board, and run `drill` again.
- Right answer: the new drill resumes, with P5 a casualty, A closed, and P1, P2 and P4 missing. Or the
  second board is refused in the first place. NOTES.md says that only one board can run in a folder,
  and its rule 6 that stopping the board loses nothing that it has shown.
- What it did: both boards ran, and neither gave a warning. The last run resumed the *old* drill, with
  ALL CLEAR and A open. The new drill's casualty and closure were gone from journal.json and
  timeline.txt. While both were running, timeline.txt went back and forth between the two drills as
  check-ins came.

**6. Flights from before the alarm send someone away from the station where they're accounted for.**
- Input: P3 has the skill `medic`, and duties.csv has `Medical,medic,P3`. P1 to P4 check in at their own
  stations at +00:10. P5 checks in at B at +00:20, and is refused because it's full. Now bring flights.csv
  up to date with P3's last leave, in one write: a departure two weeks ago, and then an arrival yesterday.
- Right answer: P3 is still accounted for at B, and is still the medic. Their latest flight is an
  arrival, and they checked in after it. NOTES.md says that at a full station "those who have a place
  keep it". With the same two lines in the other order, P3 does stay accounted for.
- What it did: P3 is "missing: sent to C Aft, seen at B +00:10", and "Medical now lacks medic". Checking
  in at B again doesn't help. B shows "1/1 in FULL".

### For the owner to decide
These follow README.md and NOTES.md, but could hurt. I saw each of them.
- **An old departure can take off the list someone who has just been seen in person.** P5 is confirmed
  at C. Their badge is then scanned at A, and you settle the dispute by throwing out their check-ins, so
  P5 is missing. A departure for P5 that's dated an hour before the alarm is added late. It's ALL CLEAR
  with 4 aboard, and no query. If that line comes before the confirmation, P5 stays missing.
- **A scanner that's ahead and reports late can bring a party back.** P1 and P2 are in at A, and scan
  again just before they're sent to search for P5. A's clock is 50 seconds ahead, and the two lines are
  written 2 seconds after the sending. The party is "no longer out", so it can't fall overdue, and it's
  ALL CLEAR once P5 checks in.
- **An OVERDUE party can be nowhere on the screen.** With 30 missing, send a party for the last on the
  list. Its row is added at the top, out of view. When it falls overdue, only the three latest lines say
  so, and three more check-ins push them off. The banner says just "29 still to account for".
- **Rewriting flights.csv in place can raise a query for every flight.** It had 200 lines, and was empty
  for half a second, as with `export > flights.csv`, before the same lines were back. That left 200
  queries that each say a flight "has gone". They outlast a restart, and there's no all clear until each
  has been dismissed by itself.
- **A CSV file can't be a link to somewhere outside the folder,** such as the scanners' own file. The
  board says only "access is denied", and after quitting there's advice that's meant for a programmer.
  README.md doesn't mention it. A link within the folder works.

### What else I tried, and found nothing wrong with
- Times with an offset, with no zone, with no seconds, or that an offset takes outside the years 0 to
  9999. Each was read rightly or became a query, and the drill resumed.
- crew.csv with too many or too few cells, stray quotes, a second header, a badge that begins with `#`,
  and a tab or a line break in a name. Each was shown, or refused with its line number.
- Resizing the terminal down to 1 by 1 and opening pages and menus at each size, pasting a line with `c`
  and `p` in it, and scrolling 40 duties.
- Rehearsals of 15, 16, 40 and 200, with closures, a reopening, fewer places, a party and a kill among
  them. Each reached ALL CLEAR after its two rulings.
- Size: with 200 crew, 50,000 old flights and 50,000 old check-ins, opening, resuming and showing a new
  check-in each took about 0.3 s.
