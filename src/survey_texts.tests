// Writes surveys as a district sends them, for any test.

pub fn survey_text(revision: Int, lines: [Text]) -> Text {
  "SURVEY {revision}\n{lines.map(line => "{line}\n").join("")}END"
}

// A survey of these patches on a district's usual ground. West's ends at x = 9, and east's begins
// at x = 10.
pub fn usual_survey(district: Str, revision: Int, patches: [Str]) -> Text {
  var lines: List<Text> = [if district == "west" { "GROUND 0,0 9,9" } else { "GROUND 10,0 19,9" }]
  for patch in patches { lines.push("PATCH {patch}") }
  survey_text(revision, lines)
}
