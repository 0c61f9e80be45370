# Everyone Accounted For

A full-screen board for an offshore emergency drill. It reconciles check-ins at muster stations with
who is really aboard, queries double appearances, redirects people when a station closes, fills
vacant emergency duties, and saves a timeline for the review.

    +00:35  37 aboard: 35 accounted for, 1 missing, 1 disputed             REHEARSAL
     NOT CLEAR: the head count of 37 matches, but not every name is accounted for
    ╭ Stations ────────────────────────────╮╭ Emergency teams ─────────────────────╮
    │ A Forward lifeboat    8/8 in  6 free ││ Medical 1/2 lacks medic              │
    │ B Galley refuge      8/10 in  5 free ││ Lifeboats 2/2 ready                  │
    ╰──────────────────────────────────────╯╰──────────────────────────────────────╯
    ╭ Outstanding: 3 ──────────────────────────────────────────────────────────────╮
    │ disputed   P106  Omar Tait    seen at B +00:03 and C +00:03                  │
    │ unexpected P102  Magnus Reyes not listed aboard, seen at A +00:18            │
    │ missing    P114  Omar Young   due at B Galley refuge                         │

## Running it
`stet build` writes the program to tmp/main. To watch an invented crew muster, in about two minutes:

    tmp/main rehearse tmp/demo --seed 7

They go where the board sends them, so try closing a station. Two of the queries need your ruling.

| Key | What it does |
|-|-|
| Up, Down, Enter | Pick a person or a query, and settle it: confirm them at a station, throw out their check-ins, or dismiss the query |
| c | Close or reopen a station |
| 1 to 4 | Show the board, everyone, the duties or the timeline. In a menu, a digit chooses |
| q | Quit |

To feed the board yourself, make a folder and run it:

    tmp/main invent tmp/drill
    tmp/main run tmp/drill

Then add check-ins from another terminal:

    echo "$(date -u +%FT%TZ),C,P103" >> tmp/drill/checkins.csv

A folder holds one drill. The alarm sounds when the board is first run there, or at an earlier
`--alarm TIME`, and check-ins from before it don't count. Running it again resumes the drill. For a
new one, copy the CSV files to another folder.

| File | Columns | |
|-|-|-|
| stations.csv | station,name,capacity,east,north | East and north are in meters |
| crew.csv | badge,name,station,aboard,skills | `aboard` is yes or no, before any flight. `;` separates skills |
| duties.csv | team,skill,badge | The badge is the usual holder's, or blank |
| flights.csv | time,flight,movement,badge | The movement is arrived or departed. It may grow during the drill |
| checkins.csv | time,station,badge | It grows during the drill. Times are like 2027-01-09T10:00:00Z |

The board writes **timeline.txt** for the review, with the roll call and the duties, at every change.
It resumes from journal.json. NOTES.md has the finer rules.

## What's proved
These hold for any events that reach the board:
- Everyone aboard is accounted for, missing or disputed, and those three counts add up to the number
  aboard.
- Recording a check-in touches only that badge's owner. An all clear means that each person aboard
  was last seen at an open station and isn't disputed, that no unexpected badge is checked in, and that
  no query is open.
- Someone aboard is disputed exactly when two of the check-ins that still count clash. Two stations
  at the same instant always clash. The walking time between them is only tested.
- No station gives out more places than its capacity, and a closed one gives out none. Sending people
  never takes the number who are at a station, or bound for it, past its capacity.
- Nobody has two duties, and whoever has one is accounted for and has its skill.

## What's only tested
- That the all clear does come, that a person gets a place whenever there's room, and that it's the
  nearest.
- That as many duties are filled as can be, against a search of every assignment.
- Who is aboard after flights and rulings, and which check-ins still count, against a plain model.
- Reading the files, the screen, the timeline, and resuming after a kill, a power cut or a full disk.
