# Notes

## Open questions
- **Is someone accounted for at a station that isn't theirs?** For now, yes, if it's open and has a
  spare place. At a closed or full one they stay missing, with a note of where they were seen.
- **Does a person have to approve a stand-in?** For now, no. The board fills a duty as soon as
  someone qualified is present, and hands it back when its usual holder checks in.
- **What makes two appearances impossible?** For now, less time between them than it takes to
  hurry from one station to the other at 3 m/s, and never less than 5 seconds.

## What must always hold
1. Everyone aboard is in exactly one state: accounted for, missing or disputed.
2. A matching head count never substitutes for matching names. There's no all clear until each
   person aboard has been seen, under their own badge, at an open station.
3. Someone who appears in two places at once isn't accounted for until the question is settled.
4. Nobody is sent to a station that's closed or already full.
5. Nobody has two duties at once, or a duty that they aren't qualified or present for.
6. Stopping the board loses nothing that it has saved, and it says so when it can't save.
