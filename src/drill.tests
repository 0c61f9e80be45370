import time
import ./samples { Badge, Capacity, Stop, files, new_drill, restarted, sample_files, second }

test "only news adds to the journal" {
  var drill = new_drill()
  for time in 0..5 {
    drill.hear(files("2027-01-09T10:00:00Z,C,4\n"), second(time))
  }

  expect drill.journal.steps.size == 1
  expect drill.timeline.map(entry => entry.text)
    == ["The alarm sounded", "Di (4) checked in at C Aft"]
}

test "case doesn't count in a badge or a station's code, in any alphabet" {
  var plan = sample_files()
  plan.stations += "Å,Åpent dekk,2,0,9\n"
  plan.crew += "Ø7,Øystein,Å,no,\n"
  var drill = new_drill(plan)

  // The second of these is an a and a combining ring.
  scan = "2027-01-09T10:00:01Z,{each("å", "a\u{30a}")},ø7\n"
  drill.hear(files(scan, "2027-01-09T09:00:00Z,H1,arrived,ø7\n", plan), second(1))
  expect drill.board.muster.people["Ø7"].status() is :accounted
}

test "a dismissed problem doesn't come back after a restart" {
  var drill = new_drill()
  drill.hear(files("smudge\n"), second(1))
  drill.decide(:dismiss(drill.board.problems[0]), second(2))
  drill = restarted(drill)
  drill.hear(files("smudge\n"), second(3))
  expect drill.board.problems.is_empty()
}

test "a second scanner's export can be added to the file, with its byte-order mark and header" {
  first = "\u{feff}time,station,badge\n2027-01-09T10:00:01Z,A,1\n"
  both = first + "\u{feff}time,station,badge\n2027-01-09T10:00:01Z,B,3\n"
  var drill = new_drill()
  expect not drill.is_queried(files(first)) and not drill.is_queried(files(both))
  drill = restarted(drill)
  expect not drill.is_queried(files(both))
}

test "an outage lasts as long as its cause" {
  var drill = new_drill()
  drill.hear(Files { ..files(""), flights: :unreadable("flights.csv") }, second(1))
  expect drill.board.outages == ["Can't read flights.csv"]
  drill.hear(files(""), second(2))
  expect drill.board.outages.is_empty()
}

test "editing the plan during a drill raises a problem" {
  var drill = new_drill(), edited = sample_files()
  edited.crew += "6,Flo,A,yes,\n"
  drill.hear(files("", plan: edited), second(1))
  expect drill.board.problems.size == 1 and not drill.board.muster.people.has("6")
}

// Hears the files, and dismisses the queries. Returns whether there were any.
fn Drill.is_queried(edit self, read: Files) -> Bool {
  @hear(read, second(1))
  problems = @board.problems
  for problem in problems { @decide(:dismiss(problem), second(1)) }
  not problems.is_empty()
}

test "dismissing one edit of the crew list doesn't hide the next" {
  var drill = new_drill(), edited = sample_files()
  edited.crew = edited.crew.replace("Ann", "Anne")
  expect drill.is_queried(files("", plan: edited))
  edited.crew += "6,Flo,A,yes,\n"
  expect drill.is_queried(files("", plan: edited))
}

test "a plan's file that has gone doesn't hide an edit of another" {
  var drill = new_drill(), read = Files { ..files(""), duties: :unreadable("duties.csv") }
  expect drill.is_queried(read) and not drill.is_queried(read)
  read.crew = :text(sample_files().crew + "6,Flo,A,yes,\n")
  expect drill.is_queried(read)
}

test "dismissing one failed scan doesn't hide the next" {
  var drill = new_drill()
  expect drill.is_queried(files("NO READ\n"))
  expect drill.is_queried(files("NO READ\nNO READ\n"))
}

const ed_lands = "2027-01-09T07:00:00Z,H1,arrived,5\n"
const ed_leaves = "2027-01-09T09:00:00Z,H1,departed,5\n"

test "dismissing one deleted flight doesn't hide the next" {
  var drill = new_drill()
  expect not drill.is_queried(files("", ed_lands + ed_leaves))
  expect drill.is_queried(files("", ed_leaves))
  expect drill.is_queried(files("", ed_lands))
}

type Version = Int where 0 <= it <= 2

// Version 0 of a file is the one from the alarm.
type Mishap =
  | garble(is_flight: Bool, Version)
  | list_ed(is_arrival: Bool, is_listed: Bool)
  | rewrite(file: Version, Version)
  | empty_the_check_ins
  | unplug_for_a_moment
  | restart

// All that the mishaps have done to the files.
type Damage {
  bad_check_ins: Text = "",
  bad_flights: Text = "",
  eds_flights: Set<Text> = Set(),
  versions: [Int; 3] = [0; 3],
}

// Returns whether the person at the board has to be asked about it.
fn Damage.suffer(edit self, mishap: Mishap) -> Bool {
  match mishap {
    :garble(is_flight, version) => {
      edit file = if is_flight { @bad_flights } else { @bad_check_ins }
      file += ["NO READ\n", "2027-01-09T10:00:01Z,Z,1\n", "2099-01-01T00:00:00Z,A,1\n"][version]
      true
    }
    :list_ed(is_arrival, is_listed) => {
      line = if is_arrival { ed_lands } else { ed_leaves }
      if not is_listed { return @eds_flights.swap_remove(line) }
      @eds_flights.add(line)
      false
    }
    :rewrite(file, version) => replace(edit @versions[file], version) != version and version != 0
    :empty_the_check_ins => {
      @bad_check_ins = ""
      false
    }
    :unplug_for_a_moment | :restart => false
  }
}

fn Damage.files(self) -> Files {
  var plan = sample_files()
  plan.stations += ["", "D,Deck,1,0,0\n", "D,Deck,2,0,0\n"][@versions[0]]
  plan.crew += ["", "6,Flo,A,yes,\n", "7,Gus,A,yes,\n"][@versions[1]]
  plan.duties += ["", "Fire,fire,\n", "Aid,medic,\n"][@versions[2]]
  files(@bad_check_ins, @eds_flights.keys().join("") + @bad_flights, plan)
}

test "there's a query just when something goes wrong in a file, whatever was dismissed before" (
  mishaps: List<Mishap>,
) {
  var drill = new_drill(), damage = Damage {}
  for mishap in mishaps.first_items(30) {
    if mishap is :restart { drill = restarted(drill) }
    if mishap is :unplug_for_a_moment {
      unplugged = Contents.unreadable("it")
      expect not drill.is_queried(Files {
        ..damage.files(),
        flights: unplugged,
        check_ins: unplugged,
      })
    }

    is_trouble = damage.suffer(mishap)
    expect drill.is_queried(damage.files()) == is_trouble
  }
}

test "a journal that names a station that doesn't exist is refused" {
  order = each(Order.close(3), Order.set_places(3, 1))
  steps: List<Step> = [Step { at: second(1), events: [:order(order)] }]
  expect Drill.resume(Journal {
    alarm: second(0),
    plan: sample_files(),
    steps,
  }) fails DamagedJournal { unknown: :station }
}

test "a journal that sends for an unknown badge, or hears from an unknown party, is refused" {
  (order, unknown) = each((Order.search("X"), Unknown.badge), (Order.called_in(0), Unknown.party))
  steps: List<Step> = [Step { at: second(1), events: [:order(order)] }]
  expect Drill.resume(Journal {
    alarm: second(0),
    plan: sample_files(),
    steps,
  }) fails DamagedJournal(damage) and damage.unknown == unknown
}

type Offset = Int where -80 <= it <= 80

type Action =
  | scan(Badge, Stop, Offset)
  | fly(Badge, Bool, Offset)
  | garble(Text)
  | empty_the_files
  | close(Stop)
  | confirm(Badge, Stop)
  | discount(Badge)
  | injured(Badge)
  | set_places(Stop, Capacity)

test "a board that's restarted after every step ends up like one that isn't" (
  actions: List<Action>,
) {
  var steady = new_drill(), shaky = new_drill(), check_ins = "", flights = ""
  for index, action in actions.first_items(30) {
    now = second(index * 7)
    var order: Order? = none
    match action {
      :scan(badge, station, offset) => {
        check_ins += "{time.format(now + 1s * offset)},{["A", "B", "C"][station]},{badge}\n"
      }
      :fly(badge, is_arrival, offset) => {
        movement = if is_arrival { "arrived" } else { "departed" }
        flights += "{time.format(now + 1s * offset)},H1,{movement},{badge}\n"
      }
      :garble(text) => check_ins += text
      :empty_the_files => (check_ins, flights) = ("", "")
      :close(station) => order = :close(station)
      :confirm(badge, station) => order = :confirm("{badge}", station)
      :discount(badge) => order = :discount("{badge}")
      :injured(badge) => order = :injured("{badge}")
      :set_places(station, places) => order = :set_places(station, places)
    }

    steady.hear(files(check_ins, flights), now)
    shaky.hear(files(check_ins, flights), now)
    if order is some(given) {
      steady.decide(given, now)
      shaky.decide(given, now)
    }

    shaky = restarted(shaky)
    (ours, theirs) = (shaky.board, steady.board)
    expect shaky.timeline == steady.timeline
    expect ours.muster == theirs.muster and ours.roster == theirs.roster
    expect ours.problems == theirs.problems and ours.outages == theirs.outages
  }
}
