// The plans, times, events and drills that the tests share. desk.tests puts a drill on a screen.
import json
import ./board { CheckIn, Event, Flight }
import ./drill { Drill, Files, Journal }
import ./plan { Plan, PlanFiles }

// From A it takes 10 s to reach B, and 30 s to reach C.
pub fn sample_files() -> PlanFiles {
  PlanFiles {
    stations: """
      station,name,capacity,east,north
      A,Forward,3,0,0
      B,Galley,2,30,0
      C,Aft,2,60,30

      """,
    crew: """
      badge,name,station,aboard,skills
      1,Ann,A,yes,fire;medic
      2,Bo,A,yes,fire
      3,Cy,B,yes,medic
      4,Di,C,yes,
      5,Ed,B,no,coxswain

      """,
    duties: """
      team,skill,badge
      Fire,fire,1
      Medical,medic,3
      Boat,coxswain,

      """,
  }
}

pub fn sample_plan() -> Plan { plan.parse(sample_files()) }

// These are for drawing steps on that plan. Its crew are 1 to 5, and 6 is an unknown badge.
pub type Badge = Int where 1 <= it <= 6
pub type Stop = Int where 0 <= it <= 2
pub type Capacity = Int where 0 <= it <= 4

pub fn two_places_each() -> PlanFiles {
  PlanFiles {
    stations: "station,name,capacity,east,north\nA,Fore,2,0,0\nB,Mid,2,30,0\nC,Aft,2,90,0\n",
    crew: """
      badge,name,station,aboard,skills
      P1,Ann,A,yes,
      P2,Bo,A,yes,
      P3,Cy,B,yes,
      P4,Di,B,yes,
      P5,Ed,C,yes,

      """,
    duties: "team,skill,badge\n",
  }
}

// What the board reads from a folder that holds these.
pub fn files(check_ins: Str, flights: Str = "", plan: PlanFiles = sample_files()) -> Files {
  Files {
    stations: :text(plan.stations),
    crew: :text(plan.crew),
    duties: :text(plan.duties),
    flights: :text(flights),
    check_ins: :text(check_ins),
  }
}

// The alarm sounds at `second(0)`, which is 2027-01-09T10:00:00Z.
pub fn second(count: Int) -> Moment { Moment.from_seconds(1_799_488_800 + count) }

pub fn scan(badge: Str, station: Size, time: Int) -> Event {
  :check_in(CheckIn { at: second(time), station, badge })
}

pub fn flight(badge: Str, is_arrival: Bool, time: Int) -> Event {
  :flight(Flight { at: second(time), name: "H1", is_arrival, badge })
}

pub fn new_drill(plan: PlanFiles = sample_files()) -> Drill {
  Drill.resume(Journal { alarm: second(0), plan })
}

pub fn restarted(drill: Drill) -> Drill {
  Drill.resume(json.decode<Journal>(json.encode(drill.journal)))
}
