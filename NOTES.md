# Notes

## What must always hold
1. Everyone aboard is in exactly one state: accounted for, missing or disputed.
2. A matching head count never substitutes for matching names. There's no all clear until each
   person aboard has been seen, under their own badge, at an open station, or found injured.
3. Nobody is accounted for while two of their check-ins that count are impossible, by their own
   dates or once each is taken to be no later than when it was heard.
4. Nobody is sent to a station that's closed or already full, and no station keeps places for more
   people than it holds.
5. Nobody has two duties at once, a duty that they aren't qualified or present for, or any duty while
   they're searching or injured.
6. Stopping the board loses nothing that it has shown, unless it said that it couldn't save.
7. A board never overwrites another drill's record.
8. A departure or a check-in that was heard over a minute before its time never takes anyone off the
   list or accounts for them.
9. There's no all clear while anyone is out searching, and no searcher counts as accounted for once
   their call is due.
10. Nobody is sent out alone or is in two parties, and sending a party never leaves a filled duty vacant.
11. Changing a station's places never accounts for anyone by itself.
12. Until they're next accounted for, someone who was turned out of a station or refused there isn't
    accounted for there by a flight, or by a check-in that's dated before its places last changed.

Where rule 12, or rule 8 for a check-in, would change a party that an earlier release sent, rules 6 and
9 come first.

## Other rules
These are the ones that neither SPEC.md nor README.md gives.

**People**
- A person is their badge, since names can repeat. Case and padding in a badge don't count. Nor does
  case in a skill, but it does in a team's name.
- An unknown badge that flies in has to be found like anyone else.
- Distances are measured along and across the platform, with no diagonals.
- To decide where someone was last seen, a check-in is taken to be no later than when it was heard. One
  that was heard before their flight's time doesn't account for them.
- Being sent out or found injured counts as an arrival at that time, and so does being confirmed while
  not listed aboard. So an earlier flight changes nothing, and nor does a departure in the same second.
  Throwing out their check-ins doesn't undo that arrival, but a later departure does.

**Stations**
- Those who have a place at a full station keep it. Anyone whom it refuses stays missing, with a note of
  where they were seen, and has to check in again once there's room.
- Someone who loses their place is sent to their own station if it has room, or else the nearest that
  has, from where they were last seen or else from their own. If room runs out, the crew list's order
  decides, and the rest wait until a place comes free.
- Neither reopening a station nor adding places turns anyone round. A check-in that was heard or is dated
  before a reopening accounts for nobody, and isn't in the head count. It still says where its owner was
  last seen, and can still make them disputed or unexpected.
- When a station has too few places, those who weren't last seen there lose theirs first, searchers
  included, and those who are accounted for there go last. Among equals, visitors go before its own
  people, and then the last on the crew list goes first. One who had checked in there is out of the head
  count until they check in again, but takes up room there until then.
- Whoever loses their place to a closure or a smaller number is turned out, even if they hadn't arrived.
  A check-in at a closed or full station is a refusal, but only for someone who's aboard and undisputed.
  Every such station is remembered, and being accounted for as a searcher doesn't end that. A check-in
  that's too old to account for them doesn't put them back in the head count.

**Duties**
- Someone is moved off a duty to fill another only if the first can be covered. Otherwise the order
  of duties.csv decides between vacancies. Of the free stand-ins, the one with the fewest skills goes.

**Searches and casualties**
- Of those who could search, those without a duty go first, then those with the fewest skills, and then
  the crew list's order decides. If nobody goes, the reason is on the timeline as well as the screen.
- Searchers keep their places, but aren't in at a station or in the head count. If their station
  closes they get another place, which is their own station or the nearest to that.
- A party's three minutes run from its sending or its last call. Once it's overdue it stays so until it
  calls in, even if the board's clock is set back. The timeline has the moment that it fell due, even if
  the board was stopped. Lines that were written meanwhile are heard after that.
- One searcher's return isn't a call for their partner. SEARCHES gives the time of the line that brought
  them back, though never one later than when it was heard.
- A casualty isn't in the head count. If their badge checks in, it takes up room at that station. If
  they're found injured again, that time is the one that's then shown.

**Files**
- A flight is known by its time, name, movement and badge, and a check-in by its time, station and badge.
  An early check-in that's written another way is queried again. A departure that's waiting for its time
  becomes too early if the board's clock is set back to over a minute before it.
- A line counts once its line break is written, and there's no all clear until then.
- Deleting a line that has counted doesn't undo it, and for a flight it raises a query. Add a later
  line instead. Deleting a flight that hasn't counted drops it, with no further query.
- An edit of stations.csv raises a query even if it only matches a change that was made at the board.
- Dismissing a query deals only with what has happened so far. It's raised again by another line that
  reads the same, by another edit, or by a fault that's mended and then comes back. A line that's
  removed and put back while the board isn't looking is taken to be the same one.
- A folder is the board's own while it has the very board.lock that the board locked, and no journal
  but this drill's. So a copy isn't, and nor is one that has lost both journal.json and timeline.txt.

**The screen**
- A disputed person's or a searcher's whereabouts begin with their place, or NO ROOM, on the screen
  and in timeline.txt. A casualty's begin with "casualty".
- A dispute is shown with one pair of times that clash. They're the check-ins' own dates if any two
  of those clash, and otherwise each is no later than when it was heard.
- At 80 columns or more, both lists of people show a badge of up to 20 characters whole. Names give
  way, so that NO ROOM or a station code of up to 4 characters is visible too.
- At 80 columns or more, the Duties page shows each team, skill and holder whole. The board shows a team
  whole or not at all, in half of the page at most, and those that lack something come first. If it only
  leaves out ready ones, there's just an ellipsis.
- A person's menu keeps the choices that it opened with. "Found injured" comes before "Send a search
  party", so that it always has the same number. If a party is no longer called for when it's chosen,
  nobody goes.
- While a number of places is being typed, a leading zero counts as one of its four digits. Ctrl-C and
  Ctrl-Z still work, as they do in a menu.
