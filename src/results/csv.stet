// The text of results.csv. No name or note has a comma, so nothing is quoted.
import ./rows { Row, places }
import /src/spans { span_text }

pub fn text(course: [Text], ordered: [Row]) -> Text {
  header: List<Text> = ["place", "bib", "elapsed"]
  var csv = "{(header + course).join(",")},notes\n"
  for index, place in places(ordered) { add_line(edit csv, place, ordered[index]) }
  csv
}

fn add_line(edit csv: Text, place: Int?, row: Row) {
  if place is some(number) { csv.add("{number}") }
  csv.add(",{row.bib},")
  if row.elapsed() is some(span) { csv.add(span_text(span)) }
  for time in row.times {
    if time is some(moment) { csv.add(",{moment}") } else { csv.add(",") }
  }

  csv.add(",{row.notes.join("; ")}\n")
}
