// A small platform that the tests share. From A it takes 10 s to reach B, and 30 s to reach C.
import ./drill { Files }
import ./plan { Plan, PlanFiles }

pub fn sample_files() -> PlanFiles {
  PlanFiles {
    stations: """
      station,name,capacity,east,north
      A,Forward,3,0,0
      B,Galley,2,30,0
      C,Aft,2,60,30

      """,
    crew: """
      badge,name,station,aboard,skills
      1,Ann,A,yes,fire;medic
      2,Bo,A,yes,fire
      3,Cy,B,yes,medic
      4,Di,C,yes,
      5,Ed,B,no,coxswain

      """,
    duties: """
      team,skill,badge
      Fire,fire,1
      Medical,medic,3
      Boat,coxswain,

      """,
  }
}

pub fn sample_plan() -> Plan { plan.parse(sample_files()) }

pub fn two_places_each() -> PlanFiles {
  PlanFiles {
    stations: "station,name,capacity,east,north\nA,Fore,2,0,0\nB,Mid,2,30,0\nC,Aft,2,90,0\n",
    crew: """
      badge,name,station,aboard,skills
      P1,Ann,A,yes,
      P2,Bo,A,yes,
      P3,Cy,B,yes,
      P4,Di,B,yes,
      P5,Ed,C,yes,

      """,
    duties: "team,skill,badge\n",
  }
}

// What the board reads from a folder that holds these.
pub fn files(check_ins: Str, flights: Str = "", plan: PlanFiles = sample_files()) -> Files {
  Files {
    stations: :text(plan.stations),
    crew: :text(plan.crew),
    duties: :text(plan.duties),
    flights: :text(flights),
    check_ins: :text(check_ins),
  }
}

// The alarm sounds at `second(0)`, which is 2027-01-09T10:00:00Z.
pub fn second(count: Int) -> Moment { Moment.from_seconds(1_799_488_800 + count) }
