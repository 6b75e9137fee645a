// Parses the lines that a district sends. README.md describes them.
import ./grid { Cell, Coordinate, Plot }
import ./lineage { Id }
import ./rejection { Rejection }
import ./surveys { Area, Name, Survey }

pub type Request = query(Query) | begin_survey(revision: Int)

// A request that only reads.
pub type Query =
  | revision
  | find(district: Name, patch: Name)
  | show(Id)
  | parts(Id)
  | ancestry(Id)
  | changes(after: Int)
  | own_changes(after: Int)
  | gaps(Id)
  | duties

type SurveyLine =
  | ground(Plot)
  | territory(Plot)
  | patch(name: Name, area: Area, cells: List<Cell>)
  | end

// Parses the first line of a connection, and returns its token.
pub fn parse_auth(line: [u8]) -> Text {
  ["AUTH", token] = words_of(line) else fail Rejection.unauthorized
  token
}

pub fn parse_request(line: [u8]) -> Request {
  match words_of(line) {
    ["SURVEY", revision] => :begin_survey(parse_number(revision))
    ["REVISION"] => :query(:revision)
    ["FIND", district, patch] => :query(:find(parse_name(district), parse_name(patch)))
    ["SHOW", id] => :query(:show(parse_number(id)))
    ["PARTS", id] => :query(:parts(parse_number(id)))
    ["ANCESTRY", id] => :query(:ancestry(parse_number(id)))
    ["CHANGES", after] => :query(:changes(parse_number(after)))
    ["CHANGES", after, "MINE"] => :query(:own_changes(parse_number(after)))
    ["GAPS", id] => :query(:gaps(parse_number(id)))
    ["DUTIES"] => :query(:duties)
    else => fail Rejection.syntax
  }
}

// Parses the lines that follow SURVEY. It reads no further than END, or a line that's refused.
pub fn parse_survey<E>(
  district: Name,
  revision: Int,
  read_line: fn() -> List<u8> fails E,
) -> Survey {
  var survey = Survey(district, revision)
  loop {
    match parse_survey_line(read_line()) {
      :ground(plot) => survey.add_ground(plot)
      :territory(plot) => survey.add_territory(plot)
      :patch(name, area, cells) => survey.add_patch(name, area, cells)
      :end => return survey
    }
  }
}

fn parse_survey_line(line: [u8]) -> SurveyLine {
  words = words_of(line)
  match words {
    ["GROUND", low, high] => :ground(parse_plot(low, high))
    ["TERRITORY", low, high] => :territory(parse_plot(low, high))
    ["PATCH", name, area, ..] =>
      :patch(parse_name(name), parse_area(area), words[3..].map(parse_cell))
    ["END"] => :end
    else => fail Rejection.syntax
  }
}

fn words_of(line: [u8]) -> List<Str> { (line.utf8() else fail Rejection.syntax).words().list() }

fn parse_number(word: Str) -> Int { word.parse_digits(10) else fail Rejection.syntax }

fn parse_name(word: Str) -> Name { Name.of(word) else fail Rejection.syntax }

fn parse_area(word: Str) -> Area { Area.of(parse_number(word)) else fail Rejection.syntax }

fn parse_plot(low_corner: Str, high_corner: Str) -> Plot {
  (low, high) = (parse_cell(low_corner), parse_cell(high_corner))
  if low.x > high.x or low.y > high.y { fail Rejection.syntax }
  Plot { low, high }
}

fn parse_cell(word: Str) -> Cell {
  (x, y) = word.cut(',')
  Cell { x: parse_coordinate(x), y: parse_coordinate(y else fail Rejection.syntax) }
}

fn parse_coordinate(word: Str) -> Coordinate {
  Coordinate.of(word.to_int() else fail Rejection.syntax) else fail Rejection.syntax
}
