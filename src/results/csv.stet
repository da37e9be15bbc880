// The text of results.csv. No name or note has a comma, so nothing is quoted.
import ./rows { Row, places }
import /src/spans { span_text }

pub fn text(course: [Text], ordered: [Row]) -> Text {
  header: List<Text> = ["place", "bib", "elapsed"]
  var csv = "{(header + course).join(",")},notes\n"
  for index, place in places(ordered) { csv.add(line(place, ordered[index])) }
  csv
}

fn line(place: Int?, row: Row) -> Text {
  shown_place = place.map(number => "{number}") else ""
  elapsed = row.elapsed().map(span => span_text(span)) else ""
  times = row.times.map(time => time.map(moment => "{moment},") else ",")
  "{shown_place},{row.bib},{elapsed},{times.join("")}{row.notes.join("; ")}\n"
}
