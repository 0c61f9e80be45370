// Makes up a platform, its crew and their flights.
import random
import time
import ./feeds { Feed }
import ./plan { PlanFiles }
import ./search { search_skill }

const given_names: List<Text> = [
  "Ada", "Bjørn", "Callum", "Dina", "Emeka", "Freya", "Gus", "Hana", "Ivar", "Jo", "Kofi", "Leila",
  "Magnus", "Nia", "Omar", "Priya", "Rui", "Sigrid", "Tomás", "Una", "Wen", "Yusuf", "Zofia",
]

const family_names: List<Text> = [
  "Abara", "Berg", "Costa", "Dahl", "Eze", "Fraser", "Gill", "Haugen", "Iqbal", "Jansen", "Kerr",
  "Lind", "Moss", "Novak", "Okafor", "Park", "Reyes", "Strand", "Tait", "Voss", "Wójcik", "Young",
]

// Each is a code, a name, and meters east and north.
const stations: List<(Text, Text, Int, Int)> = [
  ("A", "Forward lifeboat", 0, 0),
  ("B", "Galley refuge", 25, 10),
  ("C", "Aft lifeboat", 70, 0),
  ("D", "Helideck lounge", 45, 35),
]

// Each is a team and a skill. Its usual holder is the crew member with the same index.
const duties: List<(Text, Text)> = [
  ("Medical", "medic"),
  ("Lifeboats", "coxswain"),
  ("Lifeboats", "coxswain"),
  ("Medical", "first aid"),
  ("Fire", "fire leader"),
  ("Fire", "firefighter"),
  ("Fire", "firefighter"),
  ("Helideck", "landing officer"),
  ("Control", "radio"),
]

// Parts in the story, by index in the crew list. The medic and a coxswain flew home this morning.
// Another coxswain flew in, and the only other medic lands during the drill.
pub const departed_coxswain = 1
const departed_medic = 0
const relief_coxswain = 9
const relief_medic = 10
const relief_medic_delay = 50s

// These are the last on the crew list, so that few of them have a duty.
const searcher_count = 6

// There have to be enough for the duties and the story.
pub type CrewSize = Int where 15 <= it, "has to be at least 15"

pub data Invention { plan: PlanFiles, flights: Text }

pub fn platform(seed: Int, crew_size: CrewSize, now: Moment) -> Invention {
  plan = PlanFiles {
    stations: station_list(crew_size),
    crew: crew_list(seed, crew_size),
    duties: duty_list(),
  }

  Invention { plan, flights: flight_list(now) }
}

fn badge(index: Int) -> Text { "P{101 + index}" }

// Any one station can close, but only just.
fn station_list(crew_size: CrewSize) -> Text {
  capacity = crew_size.ceil_div(stations.size - 1) + 1
  var text = "station,name,capacity,east,north\n"
  for (code, name, east, north) in stations { text += "{code},{name},{capacity},{east},{north}\n" }
  text
}

fn crew_list(seed: Int, crew_size: CrewSize) -> Text {
  var rng = random.new(seed), text = "badge,name,station,aboard,skills\n"
  for index in 0..crew_size {
    name = "{given_names[rng.below(given_names.size)]} {family_names[rng.below(family_names.size)]}"
    aboard = if index == relief_coxswain or index == relief_medic { "no" } else { "yes" }
    station = stations[index % stations.size].0
    var held = skills(index, edit rng)
    if index >= crew_size - searcher_count { held.push(search_skill) }
    text += "{badge(index)},{name},{station},{aboard},{held.join(";")}\n"
  }

  text
}

fn skills(index: Int, edit rng: random.Rng) -> List<Text> {
  var held = List<Text>()
  if duties.get(index) is some((_, skill)) { held.push(skill) }
  if index == relief_coxswain { held.push("coxswain") }
  if index == relief_medic { held.push("medic") }
  for (_, skill) in duties {
    if skill != "medic" and rng.chance(0.08) { _ = held.push_unique(skill) }
  }

  held
}

fn duty_list() -> Text {
  var text = "team,skill,badge\n"
  for index, (team, skill) in duties { text += "{team},{skill},{badge(index)}\n" }
  text
}

fn flight_list(now: Moment) -> Text {
  var text = "{Feed.flights.header}\n"
  for (at, flight, movement, index) in [
    (now - 90m, "H1", "arrived", relief_coxswain),
    (now - 75m, "H1", "departed", departed_medic),
    (now - 75m, "H1", "departed", departed_coxswain),
    (now + relief_medic_delay, "H2", "arrived", relief_medic),
  ] {
    text += "{time.Timestamp.of(at)},{flight},{movement},{badge(index)}\n"
  }

  text
}
