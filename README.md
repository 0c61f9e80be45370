# Everyone Accounted For

A full-screen board for an offshore emergency drill. It reconciles check-ins at muster stations with
who is really aboard, queries double appearances, redirects people when a station closes, fills
vacant emergency duties, sends search parties, and saves a timeline for the review.

    +00:35  37 aboard: 35 accounted for, 1 missing, 1 disputed             REHEARSAL
     NOT CLEAR: the head count of 37 matches, but not every name is accounted for
    ╭ Stations ────────────────────────────╮╭ Emergency teams ─────────────────────╮
    │ A Forward lifeboat    8/8 in  6 free ││ Medical 1/2 lacks medic              │
    │ B Galley refuge      8/10 in  5 free ││ Lifeboats 2/2 ready                  │
    ╰──────────────────────────────────────╯╰──────────────────────────────────────╯
    ╭ Outstanding: 3 ──────────────────────────────────────────────────────────────╮
    │ disputed   P106  Omar Tait    due at B Galley refuge, seen at B +00:03 and…  │
    │ unexpected P102  Magnus Reyes not listed aboard, seen at A +00:18            │
    │ missing    P114  Omar Young   due at B Galley refuge                         │

## Running it
`stet build` writes the program to tmp/main. To watch an invented crew muster, in about two minutes:

    tmp/main rehearse tmp/demo --seed 7

They go where the board sends them, so try closing a station. Two of the queries need your ruling.

| Key | What it does |
|-|-|
| Up, Down, Enter | Pick a row, and settle it: confirm a person at a station, throw out their check-ins, find them injured or send a party for them; take a party's call; or dismiss a query |
| c | Close or reopen a station |
| p | Change a station's number of places |
| 1 to 4 | Show the board, everyone, the duties or the timeline. In a menu, a digit chooses |
| q | Quit |

If the teams that lack something don't all fit on the board, it says how many it leaves out. The Duties
page has them all.

To feed the board yourself, make a folder and run it:

    tmp/main invent tmp/drill
    tmp/main run tmp/drill

Then add check-ins from another terminal:

    echo "$(date -u +%FT%TZ),C,P103" >> tmp/drill/checkins.csv

A folder holds one drill. The alarm sounds when the board is first run there, or at an earlier
`--alarm TIME`, and check-ins from before it don't count. Running it again resumes the drill. For a
new one, copy the CSV files to another folder.

If a running board's folder is moved, replaced or emptied, the board hears no news, saves nothing and
gives no all clear, and says so on every page. It still takes your decisions, and saves them if its own
folder comes back. If you quit before then, it prints the timeline instead.

| File | Columns | |
|-|-|-|
| stations.csv | station,name,capacity,east,north | East and north are in meters |
| crew.csv | badge,name,station,aboard,skills | `aboard` is yes or no, before any flight. `;` separates skills |
| duties.csv | team,skill,badge | The badge is the usual holder's, or blank |
| flights.csv | time,flight,movement,badge | The movement is arrived or departed. It may grow during the drill |
| checkins.csv | time,station,badge | It grows during the drill. Times are like 2027-01-09T10:00:00Z |

flights.csv is a record of what has happened, and not a timetable. A flight that's dated a minute
ahead or less waits for its time. One that's further ahead when the board first hears it is a query,
which holds back the all clear until it's dismissed:
- A departure never counts. Add a new line once they've really left.
- An arrival still counts when its time comes. If that time is wrong, correct the line.

A check-in that's heard over a minute before its time is a query too. It never counts, however its line
is written afterward.

The board can only go by when it hears a line. A planned flight that's first heard a minute or less
before its time, or afterward, as when the board wasn't running, can't be told from a real one.

A scanner's clock may be ahead too, so two check-ins are a double appearance if they're too close by
their own dates, or once each is taken to be no later than when it was heard. A clock that's behind
can't be told from a late report, so it can still hide one. A wrong clock may also raise a needless
dispute.

The board writes **timeline.txt** for the review, with the roll call, the duties and any searches, at
every change. It resumes from journal.json. NOTES.md has the finer rules.

## Changing a station's places
Press `p`, choose a station, type its new number from 0 to 9999, and press Enter. Backspace removes a
digit, and Escape cancels. The board uses that number from then on, even after a restart, and leaves
stations.csv as it is. A closed station stays closed.

Added places go at once to those with NO ROOM, who still have to check in. **If the number is below
the places already given, those who no longer fit are sent elsewhere,** beginning with those who
haven't arrived. Any who had checked in are missing until they check in again, even if the number is
put back.

Someone who was turned out of a station, or refused there, may have left it. So until they're next
accounted for, a flight can't account for them there, and nor can a check-in that's dated before that
station's number of places last changed. Such a check-in still says where they were seen, and can still
raise a dispute. **Any other late check-in counts, even if room has come free some other way since its
date,** as when someone else has moved on or flown out. So it can account for a person who has left.

A drill that an earlier release saved is reopened by this rule, and the one for early check-ins, so it
can lose its all clear. But if that would change a search party that was sent, the drill stands as it
was up to its last order for a party.

## Searches and casualties
**Send a search party**, in the menu for someone who's missing or disputed, picks two people with the
skill `search` who can be spared from the duties, or says why it can't. They stay accounted for, but
there's no all clear until both are back. A searcher is back at their next check-in, or after a flight
or another ruling on them.

    │ State         Badge Name       Whereabouts                                   │
    │ party OVERDUE P114  Omar Young call due +03:45, out: P135, P137              │
    │ search party  P106  Omar Tait  call due +04:10, out: P138, P139              │

A party has to call every three minutes, even while the board is stopped. Press Enter on its row and
choose **Called in**. Once a call is due, the party is OVERDUE and its searchers are missing.
Otherwise it says RECALL while the person it's for is accounted for or no longer aboard. On every page,
a red line under the banner counts the parties that are OVERDUE.

**Found injured** accounts for someone as a casualty, without a station, and the all clear says how
many there are. If their badge then checks in, they're disputed until they're found injured again. Any
other ruling, or a flight, ends their being a casualty.

## What's proved
These hold for any flights, check-ins and orders that reach the board, however late, out of order or
bunched together. Reading the files, deciding which lines to skip, drawing the screen and saving are
only tested. Nor is it proved that the program never hangs or crashes.

A *ruling* is what you decide about a person: confirming them at a station, throwing out their
check-ins, sending them out to search, or finding them injured. A station is *full* when its capacity
is used up by those who have a place there and those who were last seen there. So it can be full with
few of its places given out.

**People**
- Everyone aboard is accounted for, missing or disputed. Each of those three counts is right, and
  they add up to the number aboard.
- Someone is aboard if their latest flight is an arrival or ties with one, or if they started aboard
  and haven't flown. Nobody else is, unless they've been confirmed in person, sent out or found injured.
- Only a person's own badge checks them in. A check-in counts unless it's dated before the alarm, one
  of their flights or a ruling on them, or was heard before that ruling.
- Someone aboard who isn't a casualty is disputed exactly when two check-ins that count are at
  different stations, and are under 5 seconds apart or too far apart to cover at 3 m/s. That goes by
  their own dates, and again with each taken to be no later than when it was heard. Either is enough.
- Nobody is accounted for at a station unless they checked in or were confirmed there while it was
  open, and it hasn't been closed since. That goes by when the board heard the check-in.
- A check-in accounts for nobody but its badge's owner. Suppose that they're aboard, undisputed and not
  a casualty, that it's the latest news of them, and that the station has been open since it's dated.
  Then it accounts for them exactly when they have a place there or there's room for them, unless the
  next rule forbids it.
- Once someone has been turned away from a station, no flight accounts for them there, and nor does a
  check-in there that's dated before its places last changed. That lasts until they're accounted for at a
  station or found injured. They're turned away if they lose their place to a closure or a smaller
  number, or if a check-in like that above is refused. It's only tested that they are in other cases,
  as at a closed station, and that the rule is waived just for an earlier release's drill (see above).
- The all clear is given exactly when nobody is missing, disputed, unexpected or out searching, and
  there's no open query or reported trouble with a file. A query stays open until it's dismissed.

**Stations**
- A station's capacity is the last number of places that it was given, or else the plan's. Nothing
  else about it changes.
- No station has more places given out than its capacity, and a closed one has none.
- Changing a station's places never accounts for anyone by itself. Only those who had a place there
  can lose one, and just as many do as no longer fit.
- Finding places for those who have none changes nobody else's place.
- Nobody is given a place at a station that's full without them, whether they're sent, walk in or are
  confirmed there.
- Nobody aboard but a casualty is left without a place, unless every station is closed or full.

**Duties**
- Nobody has two duties, and whoever has one is accounted for at a station and has its skill. So
  no searcher or casualty has one.
- No other way of giving out the duties would fill more of them.
- Each team is listed once, and lacks the skills of its vacant duties and no others.

**Searches and casualties**
- A party is sent as two different people, who were accounted for at a station and have the skill
  `search`. So neither was injured or already out. Whoever is out is in one party, which lists them.
- Each time the board updates, every searcher whose call is due is missing. It's only tested that a
  call is due after three minutes, and that the board updates then.
- Nobody is a casualty unless the last ruling on them found them injured. A casualty has no place, and
  is disputed if they have a check-in that counts, and otherwise accounted for.

**Lines that are dated ahead**
- A departure that's heard over a minute before its time is set aside, and is still refused when that
  time comes. Any other new flight is accepted exactly when its time has come. That's proved of the
  check on each flight. It's only tested that the board gets just the flights that pass it.
- A check-in that's heard over a minute before its time is set aside, and is still refused when that
  time comes. Any other new one is accepted. That too is proved only of the check on each.

## What's only tested
- Against a plain model, on stories with late flights, late and early check-ins, and news that's heard
  together:
  - which station a person is sent to, and who goes first when room runs out
  - who makes way when a station loses places, and that they have to check in again
  - who is refused, and that a late line counts again once they've been accounted for
  - which check-in is a person's latest when a scanner's clock is ahead
  - that a check-in accounts for nobody if it's heard after a reopening but dated before it, or was
    heard before their flight's time
  - when a flight or a ruling accounts for someone, and how a confirmation weighs against later flights
  - when a party goes, is OVERDUE or says RECALL, and when someone stops being a searcher or a casualty
  - that an earlier flight changes nothing about someone who was sent out or found injured
- Which two searchers are picked, and that two are found whenever two can be spared, against trying
  every way to give out the duties.
- That the roster settles. By examples, which stand-in is chosen, and that a duty is handed back.
- Reading the files, and noticing that one can't be read.
- That a board neither hears nor saves in a folder that isn't its own, even if it's replaced or emptied
  in the middle of a read. A save that's under way can still land in a folder that has just been
  emptied, but never on another drill's record.
- That a departure stays set aside after a restart, a dismissal and edits of the file.
- That a check-in stays set aside after a restart, and however its line is respelled.
- That an earlier release's drill opens, and keeps its parties.
- That each new bad line, early flight, deleted flight or edit of the plan raises a query.
- Which pair of times is shown for a dispute.
- That everyone is shown where to go, and that badges and places fit 80 columns.
- That teams and duties are shown whole or counted, and that every page counts the overdue parties.
- Typing a number of places, and that the same number changes nothing.
- The screen, the head count, the timeline, and resuming after a kill, a power cut or a full disk.

## What's checked as it runs
- Sending a party never leaves a filled duty vacant. That's checked at every sending, and the order
  would panic and be undone if it did.
- A journal that names a station or a party that doesn't exist, sends for an unknown badge, or gives a
  station a number of places outside 0 to 9999, is refused.
- Indexes and lookups that the compiler couldn't prove safe are guarded. So is the roster's search,
  which panics if a chain of stand-ins doesn't end with someone free.
