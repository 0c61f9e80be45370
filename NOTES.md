# Notes

## What must always hold
1. Everyone aboard is in exactly one state: accounted for, missing or disputed.
2. A matching head count never substitutes for matching names. There's no all clear until each
   person aboard has been seen, under their own badge, at an open station, or found injured.
3. Someone who appears in two places at once isn't accounted for until the question is settled.
4. Nobody is sent to a station that's closed or already full, and no station keeps places for more
   people than it holds.
5. Nobody has two duties at once, or a duty that they aren't qualified or present for.
6. Stopping the board loses nothing that it has shown, unless it said that it couldn't save.
7. A departure that was heard over a minute before its time never takes anyone off the list.
8. Nobody is accounted for while two of their check-ins that count are impossible, by their own
   dates or once each is taken to be no later than when it was heard.
9. There's no all clear while anyone is out searching, and no searcher counts as accounted for once
   their call is due.
10. Nobody is sent out alone, is in two parties, or holds a duty while searching or injured.
11. Sending a party never leaves a filled duty vacant.
12. Changing a station's places never accounts for anyone by itself.
13. A board never overwrites another drill's record.
14. Until they're next accounted for, someone who was turned out of a station or refused there isn't
    accounted for there by a flight, or by a check-in that's dated before its places last changed.
15. A check-in that was heard over a minute before its time never accounts for anyone.

## Other rules
- A person is their badge, since names can repeat. Case and padding in a badge don't count.
- A badge that checks in but isn't listed aboard is "unexpected". It holds back the all clear until
  a ruling or a flight explains it. An unknown badge that flies in has to be found like anyone else.
- Two check-ins at different stations are impossible if there's less time between them than it takes
  to hurry from one to the other at 3 m/s, or than 5 seconds if that's longer. Distances are measured
  along and across the platform, with no diagonals.
- A dispute is shown with one pair of times that clash. They're the check-ins' own dates if any two
  of those clash, and otherwise each is no later than when it was heard.
- Another scan doesn't settle a dispute. A ruling or a flight does, and check-ins dated before
  either no longer count.
- A scanner's clock may be up to a minute ahead. To decide where someone was last seen, a check-in
  is taken to be no later than when it was heard. One that was heard before their flight's time
  doesn't account for them.
- The latest flight decides who is aboard. In a tie they're aboard. Confirming someone who isn't
  listed aboard counts as their arrival at that time. Throwing out their check-ins doesn't undo that,
  but a later departure does.
- A flight is known by its time, name, movement and badge. So a departure that was heard too early
  doesn't count if its line is written again, and the new line needs another time. One that's waiting
  becomes too early if the board's clock is set back to over a minute before it.
- Someone is accounted for at a station that isn't theirs if it's open and has a spare place. At a
  closed or full one they stay missing, with a note of where they were seen.
- A station is full when the people who have a place there or were last seen there fill it,
  unexpected badges included. It then takes no walk-in, even by a ruling, but those who have a place
  keep it. A walk-in who was refused has to check in again once there's room.
- Closing a station makes its people missing until they check in elsewhere. Each is sent to their own
  station if it has room, or else the nearest that has, from where they were last seen or else from
  their own. If room runs out, the crew list's order decides, and the rest are shown as NO ROOM until
  a place comes free.
- Reopening a station doesn't turn anyone round, or revive its old check-ins. One that was heard or is
  dated before the reopening accounts for nobody, and isn't in the head count. It still says where
  its owner was last seen, and can still make them disputed or unexpected.
- A station's number of places can be changed to any from 0 to 9999, even while it's closed. Added
  places go at once to those with NO ROOM. They turn nobody round, and a walk-in who was refused still
  has to check in again. Entering the number that it already has does nothing.
- If a station is left with fewer places than it has given out, just enough people lose theirs. Those
  who weren't last seen there go first, searchers included, and those who are accounted for there go
  last. Among equals, visitors go before its own people, and then the last on the crew list goes first.
  They're sent on as after a closure. One who had checked in there is missing, and out of the head count,
  until they check in again, even if the number is put back. They take up room there until then.
- Whoever loses their place to a closure or a smaller number is turned out, even if they hadn't arrived.
  A check-in at a closed or full station is a refusal, but only for someone who's aboard and undisputed.
  Every such station is remembered until they're accounted for at any station, or found injured. Being
  accounted for as a searcher doesn't end that. A check-in that's too old to account for them doesn't
  put them back in the head count.
- While a number is being typed, a leading zero counts as one of its four digits. Ctrl-C and Ctrl-Z
  still work, as they do in a menu.
- Nobody has to approve a stand-in. The board fills a duty as soon as someone qualified is present,
  and hands it back when its usual holder is present and free.
- A vacant duty doesn't hold back the all clear, which is about people.
- Someone is moved off a duty to fill another only if the first can be covered. Otherwise the order
  of duties.csv decides between vacancies. Of the free stand-ins, the one with the fewest skills goes.
- Case doesn't count in a skill, but it does in a team's name.
- In both lists of people, at 80 columns or more, a badge of up to 20 characters is shown whole.
  Names give way, so that NO ROOM or a station code of up to 4 characters is visible too.
- At 80 columns or more, the Duties page shows each team, skill and holder whole. The board shows a team
  whole or not at all, in half of the page at most. Those that lack something come first, and it counts
  any of them that it leaves out. If it only leaves out ready ones, there's just an ellipsis.
- A disputed person's or a searcher's whereabouts begin with their place, or NO ROOM, on the screen
  and in timeline.txt. A casualty has no place, so theirs begin with "casualty".
- A line that can't be used becomes a query, which holds back the all clear until it's dismissed. So
  does a check-in that's dated over a minute ahead, and it never counts.
- A check-in is known by its time, station and badge. So one that was heard too early doesn't count if
  its line is written another way, though it's queried again. One with another time counts as usual.
- Dismissing a query deals only with what has happened so far. It's raised again by another line that
  reads the same, by another edit, or by a fault that's mended and then comes back. A line that's
  removed and put back while the board isn't looking is taken to be the same one.
- A line counts once its line break is written. Until then, or while flights.csv or checkins.csv
  can't be read, there's no all clear. Their columns have to be in README.md's order.
- Deleting a line that has counted doesn't undo it, and for a flight it raises a query. Add a later
  line instead. Deleting a flight that hasn't counted drops it, with no further query.
- The crew list, stations and duties are fixed at the alarm, apart from places that are changed at the
  board. Editing their files raises a query, even if the edit only matches such a change.
- A party is two people who are accounted for at a station and have the skill `search`. Those without
  a duty go first, then those with the fewest skills, then the crew list's order decides. Anyone whose
  duty couldn't be covered is passed over. If two can't be found, nobody goes, and the reason is on
  the screen and the timeline.
- Searchers keep their places, but aren't in at a station or in the head count. If their station
  closes they get another place, which is their own station or the nearest to that.
- A party's call is due three minutes after its sending or its last call. From then its searchers are
  missing until it calls in, even if the board's clock is set back. The timeline has the moment that
  it fell due, even if the board was stopped. Lines that were written meanwhile are heard after that.
- A searcher leaves their party at their next check-in that counts, a flight, or another ruling on
  them. That isn't a call for their partner. SEARCHES gives that line's own time, though never one
  later than when it was heard.
- A casualty has no place or duty, never searches, and isn't in the head count. If their badge checks
  in they're a disputed casualty, and it takes up room at that station like an unexpected one. "Found
  injured" again settles that, and its time is the one that's then shown. Any other ruling, or a
  flight, ends their being a casualty.
- Being sent out and being found injured are rulings, and count as an arrival at that time. So an
  earlier check-in or flight changes nothing, and nor does a departure in the same second.
- A person's menu keeps the choices that it opened with. "Found injured" comes before "Send a search
  party", so that it always has the same number. If a party is no longer called for when it's chosen,
  nobody goes.
- Only one board can run in a folder. `invent` and `rehearse` need a new or empty one, and a crew
  of at least 15.
- A folder is the board's own while it has the very board.lock that the board locked, and no journal
  but this drill's. So a copy isn't, and nor is one that has lost board.lock, or both journal.json and
  timeline.txt. None of those three can be a link.
- Where rule 14 or 15 would change a party that an earlier release sent, rules 6 and 9 come first.
