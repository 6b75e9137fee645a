test "a malformed survey line is refused" {
  line = each(
    "",
    "END now",
    "GROUND 0,0",
    "GROUND 0 0 1 1",
    "GROUND 0,0 1,1,1",
    "GROUND 0,0 1,",
    "GROUND 1,0 0,1",
    "GROUND 0,1 1,0",
    "GROUND 0,0 1000000001,0",
    "GROUND 0,-1000000001 0,0",
    "TERRITORY 0,0",
    "TERRITORY 1,0 0,1",
    "TERRITORY 0,0 0,1000000001",
    "PATCH ditch",
    "PATCH ditch 0",
    "PATCH ditch 1.5",
    "PATCH ditch 1000000000001",
    "PATCH ditch 1 0,0 7",
    "PATCH the/ditch 1",
    "PATCH fossé 1",
  )
  expect parse_survey_line(line) fails :syntax
}

test "a malformed request is refused" {
  line = each("", "END", "revision", "SURVEY", "SURVEY -1", "SURVEY 9223372036854775808")
  expect parse_request(line) fails :syntax
}

test "only MINE can follow the number in CHANGES" {
  line = each("MINE", "MINE 0", "-1 MINE", "0 mine", "0 west", "0 MINE east", "0 MINE MINE")
  expect parse_request("CHANGES {line}") fails :syntax
}
