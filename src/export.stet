// The waypoints at one hour, as CSV for people and as GPX for a chart plotter.
import csv
import ./earth
import ./plane { Line, Point }
import ./timeline { Timeline }
import ./words

// About a tenth of a metre, which is well within the margin that's kept around a shoal.
const degree_places = 6

// A usable stretch, or a gap. `note` says what ice it's in, or what has happened.
data Section { name: Text, is_usable: Bool, note: Text, waypoints: List<Point> }

// Returns the sections of every channel, each from its start to its end.
fn sections(shown: Timeline) -> List<Section> {
  fields = shown.outlook.forecast.fields
  var found = List<Section>()
  for channel, way in shown.outlook.routes {
    var stretches = 0, gaps: Size = 0
    for legs in way.legs.chunks_by(leg => leg.passage) {
      waypoints = [legs[0].line.from] + legs.map(leg => leg.line.to)
      match legs[0].passage {
        :usable(field) => {
          stretches += 1
          note = field.map(index => words.ice(fields[index])) else "open water"
          found.push(Section {
            name: "C{channel + 1}-S{stretches}",
            is_usable: true,
            note,
            waypoints,
          })
        }
        :gap(gap) => {
          name = timeline.gap_name(channel, gaps)
          gaps += 1
          found.push(Section { name, is_usable: false, note: words.advice(gap), waypoints })
        }
      }
    }
  }

  found
}

// Returns such words as "2 usable stretches and 1 gap".
pub fn tally(shown: Timeline) -> Text {
  all = sections(shown)
  usable = all.count(section => section.is_usable)
  "{usable.with_noun("usable stretch", "usable stretches")} and {(all.size - usable).with_noun("gap", "gaps")}"
}

fn degrees(point: Point) -> (Text, Text) {
  position = earth.position_of(point)
  (position.latitude.to_fixed(degree_places), position.longitude.to_fixed(degree_places))
}

// Each waypoint has a row, with the course and the distance to the next one in its section.
pub fn to_csv(shown: Timeline) -> Text {
  var writer = csv.Writer.for_programs(',')
  writer.write_row([
    "hour", "section", "status", "waypoint", "latitude", "longitude", "course", "miles", "note",
  ])
  for section in sections(shown) {
    status = if section.is_usable { "usable" } else { "gap" }
    for index, point in section.waypoints {
      (latitude, longitude) = degrees(point)
      (course, miles) = onward(point, section.waypoints.get(index + 1))
      writer.write_row([
        "{shown.hour}",
        section.name,
        status,
        "{index + 1}",
        latitude,
        longitude,
        course,
        miles,
        section.note,
      ])
    }
  }

  writer.take_text()
}

fn onward(from: Point, next: Point?) -> (Text, Text) {
  line = Line { from, to: next else return ("", "") }
  course = if line.from == line.to { "" } else { earth.course(line).zero_pad(3) }
  (course, earth.to_miles(earth.metres(line)).to_fixed(2))
}

// Only a usable stretch is a route, so a plotter never steers across a gap. A gap is a pair of
// marks. The names and notes are all the program's own words, and have nothing to escape.
pub fn to_gpx(shown: Timeline) -> Text {
  var marks = "", routes = ""
  for section in sections(shown) {
    note = "<desc>At +{shown.hour} h: {section.note}</desc>"
    if section.is_usable {
      routes.add("  <rte>\n    <name>{section.name}</name>{note}\n")
    }

    for index, point in section.waypoints {
      (latitude, longitude) = degrees(point)
      place = "lat=\"{latitude}\" lon=\"{longitude}\"><name>{section.name}-{index + 1}</name>"
      if section.is_usable {
        routes.add("    <rtept {place}</rtept>\n")
      } else {
        marks.add("  <wpt {place}{note}<type>gap</type></wpt>\n")
      }
    }

    if section.is_usable { routes.add("  </rte>\n") }
  }

  """
    <?xml version="1.0" encoding="UTF-8"?>
    <gpx version="1.1" creator="icechart" xmlns="http://www.topografix.com/GPX/1/1">
    {marks}{routes}</gpx>

    """
}
