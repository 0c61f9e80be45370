# Reviews

## 2027-01-09, at 4c0831e

I read the code, and drove the built program in a terminal of 80 by 24. There are four bugs. Three of
them give an ALL CLEAR that the rules don't allow, and each of those needs a late or rewritten line.

Unless it says otherwise, each case has TICKET.md's plan: stations A Fore, B Galley and C Aft are 0, 30
and 90 meters east, with 2 places each. P1 and P2 belong to A, P3 and P4 to B, and P5 to C. All are
aboard, there are no duties, and the board is run with `--alarm` ten minutes ago.

### Bugs, worst first

**1. A check-in from before someone was sent elsewhere accounts for them, if it's reported late.**
- Input: all five check in at their own stations at +00:10. Give B 1 place, so that P4 is missing and
  sent to C. Give B 2 places again. Then add a check-in for P4 at B that's dated +00:12, as a second
  scanner's late export would.
- Right answer: P4 is still missing, and sent to C. README.md and NOTES.md say that they're missing
  "until they check in again, even if the number is put back". This scan was made ten minutes before
  they were told to leave. If B is closed and reopened instead, the same line accounts for nobody.
- What it did: ALL CLEAR, with no query. The roll call has P4 "at B Galley +00:12".

**2. A check-in that was dated in the future counts once the file is saved in another form.**
- Input: P1 to P4 check in. Add a line for P5 at C that's dated 64 seconds ahead, and dismiss its query.
  Wait until it's less than a minute ahead. Then rewrite checkins.csv with each cell in quotes, as some
  exports do, and change nothing else.
- Right answer: P5 is still missing. NOTES.md says that a check-in that's dated over a minute ahead
  "never counts". It didn't while the line was left as it was, even after a restart.
- What it did: "Five (P5) checked in at C Aft (+11:06)", and ALL CLEAR, with no query.

**3. A walk-in who was refused is accounted for without checking in again.**
- Input: TICKET.md's case 4, as far as giving B 3 places. P5 was refused at B at +00:20, and is missing
  and due at C. Now add to flights.csv an arrival for P5 that's dated the day before.
- Right answer: P5 is still missing. TICKET.md and NOTES.md say that a walk-in who was refused has to
  check in again once there's room. Yesterday's flight says nothing about where they are now.
- What it did: B shows 3/3 in, P5's place at C is given up, and it's ALL CLEAR.
- It's ALL CLEAR too if the late line is instead a check-in for P5 at B that's dated +00:22, when B was
  still full.

**4. With a long team name, no page says which skill the team lacks.**
- Input: at 80 columns, duties.csv has `Emergency Response Team 1,medic,` and
  `Emergency Response Team 2,coxswain,`. Nobody has either skill.
- Right answer: the screen says that team 1 lacks a medic, and team 2 a coxswain. SPEC.md's first
  sentence asks for that, and 80 columns is the width that the project promises elsewhere.
- What it did: the board has "Emergency Response Team 1 0/1 lacks…". The Duties page has two identical
  rows, "Emergency Response Team … VACANT". Neither skill is on any of the four pages. A team called
  "Helideck Emergency Response Team" loses even the word "lacks". The skills are shown at 120 columns,
  and in timeline.txt.

### For the owner to decide
These follow README.md and NOTES.md, but could hurt. I saw each of them.
- **A station can have empty places that go to nobody.** B has 15 places and 15 people in, and there's
  no room elsewhere. Mistype 1, and then correct it to 14. B shows "1/1 in FULL", and 14 people stay at
  NO ROOM, even after 13 of them check in again. All 15 were last seen there, so it counts as full.
- **A planned departure can count in the next drill.** P5's departure is heard too early, so it never
  counts, and P5 stays aboard. Once its time has passed, copy flights.csv to a new folder for a new drill,
  as README.md says to. P5 is now ashore, and it's ALL CLEAR without them, with no query.
- **An arrival that's dated an hour ahead,** as with a wrong time zone, no longer holds back the all
  clear once its query is dismissed. The only sign of that person is a dim "Not due yet: 1 line of flights".
- **A scanner whose clock is behind hides a double appearance.** P1's badge is scanned at A and at C
  within a second, with C's clock 40 seconds slow. It stays ALL CLEAR.

### What else I tried, and found nothing wrong with
- Files: byte-order marks and CR LF, nanoseconds, a leap second, the years 0 and 9999, a line of 6 KB with
  NULs, terminal codes and bad UTF-8, 2,400 scans of one badge, and an emptied checkins.csv.
- Saving: kills and a hang-up, a journal that's cut short, a folder that's moved away and back during a
  change of places, and a second board on the folder, both directly and through a link.
- Keys: the keypad, Tab and editing keys while typing a number, keys sent in one burst, and 14 stations.
- A party whose members lose their places to a smaller number and to a closure, and which then falls
  overdue while the board is killed.
- Six runs of 150 random keys and lines. None panicked, and each had the same timeline.txt after a kill.
- Size: resuming a made-up journal with two stations closed took 0.1 s for 200 crew, 3 s for 800 and
  13 s for 2,000, with 134, 642 and 1,002 steps.
