# Everyone Accounted For

This is a full-screen terminal board for an emergency drill on an offshore platform. When the alarm
sounds, everyone aboard has to go to a muster station and scan their badge. The board compares those
check-ins with the crew list and the helicopter flights, and shows who is still missing. It goes by
names, so a head count that happens to match never gives the all clear.

The board also sends people elsewhere when a station closes, fills vacant emergency duties from those
who are present, follows search parties, and saves a timeline for the review.

## Trying it
These commands build the program, and play an invented crew through a drill in about two minutes. Run
them from the top of the project. The folder has to be new or empty, so use another name the next time.

    stet build
    tmp/main rehearse tmp/demo --seed 7

This is the screen after 35 seconds, cut down to its top 15 lines. Below those are the rest of the list,
the three latest lines of the timeline, and the keys.

    +00:35  37 aboard: 35 accounted for, 1 missing, 1 disputed             REHEARSAL
     NOT CLEAR: the head count of 37 matches, but not every name is accounted for
    Not due yet: 1 line of flights
    ╭ Stations ────────────────────────────╮╭ Emergency teams ─────────────────────╮
    │ A Forward lifeboat    8/8 in  6 free ││ Medical 1/2 lacks medic              │
    │ B Galley refuge      8/10 in  5 free ││ Lifeboats 2/2 ready                  │
    │ C Aft lifeboat        9/9 in  5 free ││ Fire 3/3 ready                       │
    │ D Helideck lounge   10/10 in  5 free ││ Helideck 1/1 ready                   │
    │                                      ││ Control 1/1 ready                    │
    ╰──────────────────────────────────────╯╰──────────────────────────────────────╯
    ╭ Outstanding: 3 ──────────────────────────────────────────────────────────────╮
    │ State      Badge Name          Whereabouts                                   │
    │ disputed   P106  Omar Tait     due at B Galley refuge, seen at B +00:03 an…  │
    │ unexpected P102  Magnus Reyes  not listed aboard, seen at A +00:18           │
    │ missing    P114  Omar Young    due at B Galley refuge                        │

Omar Young will turn up by himself, but the other two need you. Pick each with the arrow keys, press
Enter, and choose "Not seen: throw out their check-ins". The board then reaches ALL CLEAR. The crew go
wherever it sends them, so you can also try closing a station.

| Key | What it does |
|-|-|
| Up, Down, Enter | These pick a row and open its menu. In a menu, a digit chooses and Escape cancels. |
| c | This closes or reopens a station. |
| p | This changes a station's number of places. |
| 1 to 4 | These show the board, everyone, the duties and the timeline. |
| q | This quits. |

## Running a drill

### 1. Prepare a folder
A folder holds one drill, and needs these five files. The first three are the plan, which is fixed at
the alarm. The last two may grow during the drill, and their columns have to be in this order.

| File | Columns | Notes |
|-|-|-|
| stations.csv | station,name,capacity,east,north | East and north are in meters. |
| crew.csv | badge,name,station,aboard,skills | `aboard` is yes or no, before any flight. A `;` separates skills. |
| duties.csv | team,skill,badge | The badge is the usual holder's, or is blank. |
| flights.csv | time,flight,movement,badge | The movement is arrived or departed. |
| checkins.csv | time,station,badge | Times are like 2027-01-09T10:00:00Z. |

This command fills a new or empty folder with made-up files, for a crew of 40. With `--crew`, the crew
can be any size from 15 up.

    tmp/main invent tmp/drill

### 2. Sound the alarm

    tmp/main run tmp/drill

The alarm sounds when the board is first run in the folder. If it really sounded earlier, add
`--alarm TIME`. Check-ins from before the alarm don't count. Only one board can run in a folder.

### 3. Let the check-ins come in
The stations' scanners add lines to checkins.csv, and the board reads them as they come. You can add one
yourself, from another terminal:

    echo "$(date -u +%FT%TZ),C,P103" >> tmp/drill/checkins.csv

Everyone aboard has a place at a station, if there's room, and is in one of three states:
- They're **accounted for** once they check in there, or at another open station with a place to spare.
- They're **missing** until then. A closed or full station refuses them.
- They're **disputed** if their badge was at two stations with no time to get from one to the other.
  Another scan doesn't settle that, but a flight or a ruling of yours does.

A badge that checks in but isn't listed aboard is **unexpected**, until a flight or a ruling explains it.

A line that can't be used becomes a **query**, which stays until you dismiss it. So does an edit of the
plan, or a line that's dated over a minute ahead when the board first hears it:
- A check-in or a departure like that never counts, however its line is written afterward. Add a new
  line, with another time, once it has really happened.
- An arrival like that still counts when its time comes. If that time is wrong, correct the line.

A flight that's dated a minute ahead or less just waits for its time.

### 4. Settle what's outstanding
The Outstanding list has the people, queries and search parties that hold back the all clear. Press Enter
on a row to settle it. What you decide about a person is a *ruling*: you can confirm that they've been
seen in person at a station, throw out their check-ins, find them injured, or send them out to search.

**Closing a station.** Press `c` and choose the station. Its people are sent to others, and are missing
until they check in again. Anyone who fits nowhere is shown as NO ROOM.

**Changing a station's places.** Press `p`, choose the station, type a number from 0 to 9999, and press
Enter. Backspace removes a digit. The board uses that number from then on, and leaves stations.csv as it
is. A closed station stays closed. Added places go at once to those with NO ROOM, who still have to
check in. If the number is below the places already given, those who no longer fit are sent elsewhere.
Any who had checked in are missing until they check in again, even if the number is put back.

Someone who was turned out of a station, or refused there, may have left it. So until they're next
accounted for, a flight can't account for them there, and nor can a check-in that's dated before that
station's number of places last changed. Such a check-in still says where they were seen, and can still
raise a dispute.

**Searching.** Choose "Send a search party" for someone who's missing or disputed. The board picks two
people with the skill `search` who can be spared from the duties, or says why it can't. The party gets a
row at the top of the list. Its searchers stay accounted for, and each is back at their next check-in,
or after a flight or another ruling on them.

A party has to call every three minutes, even while the board is stopped. When it does, press Enter on
its row and choose "Called in". Once a call is due, the party is OVERDUE and its searchers are missing,
and a red line on every page counts such parties. Otherwise its row says RECALL while the person it's for
is accounted for or no longer aboard.

**Casualties.** "Found injured" accounts for someone as a casualty, without a station. If their badge
then checks in, they're disputed until they're found injured again. Any other ruling, or a flight, ends
their being a casualty.

**Duties.** The board fills a duty as soon as someone qualified is present, and hands it back when its
usual holder is present and free. It shows the skills that each team still lacks. If those teams don't
all fit on the board, it says how many it leaves out, and the Duties page has them all.

### 5. Wait for the all clear
The banner says ALL CLEAR once everyone aboard is accounted for, nothing is outstanding, and the board
can read its files. It also counts any casualties. A vacant duty doesn't hold back the all clear, but
later news can withdraw it.

### 6. Review the drill
Press `q` to quit. The board has saved **timeline.txt** in the folder at every change. It has the
verdict, the timeline, the roll call, the duties and any searches.

Running the board there again resumes the drill, from journal.json. For a new drill, copy the five CSV
files to another folder. NOTES.md has the finer rules.

## Limits
**These can give an all clear that's wrong.**
- flights.csv has to be a record of what has happened, and not a timetable. The board can only go by when
  it hears a line. So a planned flight looks real if it's first heard a minute or less before its time,
  or afterward, as when the board wasn't running.
- For that reason, a departure that never counted in one drill counts in the next, with no query, if you
  copy flights.csv after its time has passed. Delete such a line from the copy.
- An arrival that's dated far ahead, as with a wrong time zone, stops holding back the all clear once you
  dismiss its query. Until its time, the only sign of that person is the dim "Not due yet" line.
- A scanner whose clock is behind can hide a double appearance, since that looks like a late report. A
  wrong clock may also raise a needless dispute.
- A scanner that's ahead and reports late can bring a party back. If the searchers scanned just before
  they were sent, those lines end their search, and the party can't fall overdue.
- A late check-in can account for someone who was refused and has since left, if the room came free
  without a change of places, as when someone else moved on or flew out.
- An old departure that's added late can take off the list someone who has just been seen in person. If
  you've since thrown out their check-ins, they go from missing to ashore with no query.

**These can hold back the all clear.**
- There's a known bug with flights from before the alarm. If someone's old departure and then their later
  arrival are added during the drill, they lose their place. If their station is full without them,
  they're missing and sent elsewhere, and checking in there again doesn't help. Add the arrival first.
- A station can have empty places that go to nobody, since those who were last seen there take up room.
  If 15 are in, and you mistype 1 and then correct it to 14, it stays FULL with one place given. Unless
  there's room elsewhere, the other 14 stay at NO ROOM, even if they check in again.
- Rewriting flights.csv in place, as with `export > flights.csv`, can leave it empty for a moment. That
  raises a query for every flight, and each has to be dismissed by itself.

**These are about the folder.**
- If a running board's folder is moved, replaced or emptied, the board hears no news, saves nothing and
  gives no all clear, and says so on every page. It still takes your decisions, and saves them if its own
  folder comes back. If you quit before then, it prints the timeline instead.
- Deleting board.lock stops a running board from saving in the same way. Quit and run it again, and then
  repeat any decisions that you made meanwhile.
- A save that's under way can still land in a folder that has just been emptied, though never on another
  drill's record.
- A CSV file can be a link within the folder, but not to somewhere outside it, such as the scanners' own
  file. The board then says only "access is denied". board.lock, journal.json and timeline.txt can't be
  links at all.
- A drill that an earlier release saved is reopened by today's rules for those who were turned away and
  for early check-ins, so it can lose its all clear. But if that would change a search party that was
  sent, the drill stands as it was up to its last order for a party.

## What's proved
These hold for any flights, check-ins and orders that reach the board, however late, out of order or
bunched together. Reading the files, deciding which lines to skip, drawing the screen and saving are
only tested. Nor is it proved that the program never hangs or crashes.

A station is *full* when its capacity is used up by those who have a place there and those who were last
seen there, unexpected badges included.

**People**
- Everyone aboard is accounted for, missing or disputed. Each of those three counts is right, and
  they add up to the number aboard.
- Someone is aboard if their latest flight is an arrival or ties with one, or if they started aboard
  and haven't flown. Nobody else is, unless they've been confirmed in person, sent out or found injured.
- Only a person's own badge checks them in. A check-in counts unless it's dated before the alarm, one
  of their flights or a ruling on them, or was heard before that ruling.
- Someone aboard who isn't a casualty is disputed exactly when two check-ins that count are at
  different stations, and are under 5 seconds apart or too far apart to cover at 3 m/s. That goes by
  their own dates, and again with each taken to be no later than when it was heard. Either is enough.
- Nobody is accounted for at a station unless they checked in or were confirmed there while it was
  open, and it hasn't been closed since. That goes by when the board heard the check-in.
- A check-in accounts for nobody but its badge's owner. Suppose that they're aboard, undisputed and not
  a casualty, that it's the latest news of them, and that the station has been open since it's dated.
  Then it accounts for them exactly when they have a place there or there's room for them, unless the
  next rule forbids it.
- Once someone has been turned away from a station, no flight accounts for them there, and nor does a
  check-in there that's dated before its places last changed. That lasts until they're accounted for at a
  station or found injured. They're turned away if they lose their place to a closure or a smaller
  number, or if a check-in like that above is refused. It's only tested that they are in other cases,
  as at a closed station, and that the rule is waived just for an earlier release's drill (see Limits).
- The all clear is given exactly when nobody is missing, disputed, unexpected or out searching, and
  there's no open query or reported trouble with a file. A query stays open until it's dismissed.

**Stations**
- A station's capacity is the last number of places that it was given, or else the plan's. Nothing
  else about it changes.
- No station has more places given out than its capacity, and a closed one has none.
- Changing a station's places never accounts for anyone by itself. Only those who had a place there
  can lose one, and just as many do as no longer fit.
- Finding places for those who have none changes nobody else's place.
- Nobody is given a place at a station that's full without them, whether they're sent, walk in or are
  confirmed there.
- Nobody aboard but a casualty is left without a place, unless every station is closed or full.

**Duties**
- Nobody has two duties, and whoever has one is accounted for at a station and has its skill. So
  no searcher or casualty has one.
- No other way of giving out the duties would fill more of them.
- Each team is listed once, and lacks the skills of its vacant duties and no others.

**Searches and casualties**
- A party is sent as two different people, who were accounted for at a station and have the skill
  `search`. So neither was injured or already out. Whoever is out is in one party, which lists them.
- Each time the board updates, every searcher whose call is due is missing. It's only tested that a
  call is due after three minutes, and that the board updates then.
- Nobody is a casualty unless the last ruling on them found them injured. A casualty has no place, and
  is disputed if they have a check-in that counts, and otherwise accounted for.

**Lines that are dated ahead**
- A departure that's heard over a minute before its time is set aside, and is still refused when that
  time comes. Any other new flight is accepted exactly when its time has come. That's proved of the
  check on each flight. It's only tested that the board gets just the flights that pass it.
- A check-in that's heard over a minute before its time is set aside, and is still refused when that
  time comes. Any other new one is accepted. That too is proved only of the check on each.

## What's only tested
The board is compared with a plain model, on stories that have late flights, late and early check-ins,
and news that's heard together. That tests:
- which station a person is sent to, and who goes first when room runs out
- who makes way when a station loses places, and that they have to check in again
- who is refused, and that a late line counts again once they've been accounted for
- which check-in is a person's latest when a scanner's clock is ahead
- that a check-in accounts for nobody if it's heard after a reopening but dated before it, or was heard
  before their flight's time
- when a flight or a ruling accounts for someone, and how a confirmation weighs against later flights
- when a party goes, is OVERDUE or says RECALL, and when someone stops being a searcher or a casualty
- that an earlier flight changes nothing about someone who was sent out or found injured

The choice of searchers is compared with trying every way to give out the duties. That tests which two
are picked, and that two are found whenever two can be spared.

Other tests check that:
- the roster settles, the right stand-in is chosen, and a duty is handed back
- the files are read rightly, and the board notices when one can't be read
- each new bad line, early flight, deleted flight or edit of the plan raises a query
- an early departure or check-in stays set aside after a restart, a dismissal and edits of its file
- a board neither hears nor saves in a folder that isn't its own, even if that's replaced or emptied in
  the middle of a read
- a drill resumes after a kill, a power cut or a full disk
- an earlier release's drill opens, and keeps its parties
- the screen, the head count and the timeline are right, and a dispute is shown with the right times
- everyone is shown where to go, and badges and places fit 80 columns
- teams and duties are shown whole or counted, and every page counts the overdue parties
- a number of places can be typed, and the same number changes nothing

## What's checked as it runs
- Sending a party never leaves a filled duty vacant. That's checked at every sending, and the order
  would panic and be undone if it did.
- A journal that names a station or a party that doesn't exist, sends for an unknown badge, or gives a
  station a number of places outside 0 to 9999, is refused.
- Indexes and lookups that the compiler couldn't prove safe are guarded. So is the roster's search,
  which panics if a chain of stand-ins doesn't end with someone free.
