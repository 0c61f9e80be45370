// What's settled before the alarm: the stations, the crew list and the emergency duties.
import csv
import unicode

pub const stations_file = "stations.csv"
pub const crew_file = "crew.csv"
pub const duties_file = "duties.csv"

// Meters from any fixed point on the platform.
pub data Position { east: i32, north: i32 }

pub data Station { code: Text, name: Text, capacity: Size, position: Position }

// `home` is the station that they're assigned to. Someone who isn't on the crew list has none.
// `starts_aboard` is where they were before the first flight.
pub data Member { name: Text, home: Size?, skills: List<Text>, starts_aboard: Bool }

pub data Duty { team: Text, skill: Text, usual_holder: Text? }

// The crew are listed by badge. Elsewhere, a station or a duty is known by its index here.
pub data Plan { stations: List<Station>, crew: Map<Text, Member>, duties: List<Duty> }

// The contents of the three files.
pub data PlanFiles { stations: Text, crew: Text, duties: Text }

pub data PlanError { file: Text, line: Int, problem: Text }

// Badges and station codes are typed by hand as well as scanned, so case and padding don't count.
pub fn to_code(typed: Str) -> Text { unicode.upper(unicode.name_key(typed)) }

pub fn find_station(stations: [Station], code: Str) -> Size? {
  stations.find_where(station => station.code == code)
}

pub fn parse(files: PlanFiles) -> Plan {
  stations = parse_stations(files.stations)
  crew = parse_crew(files.crew, stations)
  duties = parse_duties(files.duties, crew)
  Plan { stations, crew, duties }
}

fn parse_stations(text: Str) -> List<Station> {
  var stations = List<Station>()
  for row in rows(stations_file, text, ["station", "name", "capacity", "east", "north"]) {
    code = to_code(row.required("station"))
    if find_station(stations, code) is not none { fail row.error("{code} is listed twice") }
    capacity = row.cells["capacity"].to_int()
    places = Size.of(capacity else fail row.error("capacity isn't a whole number"))
      else fail row.error("capacity is out of range")
    position = Position { east: row.meters("east"), north: row.meters("north") }
    stations.push(Station { code, name: row.required("name"), capacity: places, position })
  }

  if stations.is_empty() {
    fail PlanError { file: stations_file, line: 1, problem: "no stations" }
  }

  stations
}

fn parse_crew(text: Str, stations: [Station]) -> Map<Text, Member> {
  var crew = Map<Text, Member>()
  for row in rows(crew_file, text, ["badge", "name", "station", "aboard", "skills"]) {
    badge = to_code(row.required("badge"))
    if crew.has(badge) { fail row.error("{badge} is listed twice") }
    code = to_code(row.required("station"))
    home = find_station(stations, code) else fail row.error("there's no station {code}")
    starts_aboard = match row.cells["aboard"].lower_ascii() {
      "yes" => true
      "no" => false
      else => fail row.error("aboard has to be yes or no")
    }

    listed = row.cells["skills"].split(';').map(skill => unicode.name_key(skill))
    skills = Set.of(listed).keys().filter(skill => not skill.is_empty())
    crew[badge] = Member { name: row.required("name"), home, skills, starts_aboard }
  }

  // With nobody to look for, the board would give the all clear at once.
  if crew.is_empty() {
    fail PlanError { file: crew_file, line: 1, problem: "no crew" }
  }

  crew
}

fn parse_duties(text: Str, crew: Map<Text, Member>) -> List<Duty> {
  var duties = List<Duty>()
  for row in rows(duties_file, text, ["team", "skill", "badge"]) {
    skill = unicode.name_key(row.required("skill"))
    badge = to_code(row.cells["badge"])
    if not badge.is_empty() {
      member = crew.get(badge) else fail row.error("{badge} isn't on the crew list")
      if not member.skills.has(skill) { fail row.error("{badge} isn't qualified in {skill}") }
      if duties.any(duty => duty.usual_holder == badge) {
        fail row.error("{badge} already has a duty")
      }
    }

    usual_holder = if badge.is_empty() { none } else { some(badge) }
    duties.push(Duty { team: row.required("team"), skill, usual_holder })
  }

  duties
}

type Row { file: Text, line: Int, cells: Map<Text, Text> }

// Returns the trimmed cells of these columns, which may come in any order and among others.
fn rows(file: Str, text: Str, columns: [Str]) -> List<Row> {
  var found = List<Row>()
  {
    var reader = csv.named_reader(text, ',')
    reader.rename_columns(name => unicode.name_key(name))
    while reader.next() {
      var row = Row { file, line: reader.line, cells: Map() }
      for column in columns {
        cell = reader.get(column)
          else fail PlanError { file, line: 1, problem: "there's no column called {column}" }
        row.cells[column] = unicode.trim(cell)
      }

      found.push(row)
    }
  } catch csv.ParseError(e) {
    fail PlanError { file, line: e.line, problem: "{e.kind.message()}" }
  }

  found
}

fn Row.error(self, problem: Str) -> PlanError { PlanError { file: @file, line: @line, problem } }

fn Row.required(self, column: Str) -> Text {
  if @cells[column].is_empty() { fail @error("{column} is blank") }
  @cells[column]
}

fn Row.meters(self, column: Str) -> i32 {
  number = @cells[column].to_int() else fail @error("{column} isn't a whole number of meters")
  i32.of(number) else fail @error("{column} is out of range")
}
