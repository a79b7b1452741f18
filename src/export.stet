// The waypoints at one hour, as CSV for people, as GPX for a chart plotter and as a list for the
// radio.
import csv
import ./chart { Field }
import ./earth
import ./outline { Outline }
import ./plane { Line, Point }
import ./radio { Rounding }
import ./route { Leg, Route }
import ./timeline { Timeline }
import ./words

// About a tenth of a metre, which is well within the margin that's kept around a shoal.
const degree_places = 6

// A usable stretch, or a gap. `note` says what ice it's in, or what has happened.
data Section { name: Text, is_usable: Bool, note: Text, waypoints: List<Point> }

fn Section.status(self) -> Str {
  if @is_usable { "usable" } else { "gap" }
}

// The line from each waypoint to the next, and whether it's given as usable.
spec fn Section.steps(self) -> [(Line, Bool)] {
  range_list(1, @waypoints.size)
    .map(i => (Line { from: @waypoints[i - 1], to: @waypoints[i] }, @is_usable))
}

spec fn steps_of(legs: [Leg]) -> [(Line, Bool)] {
  legs.map(leg => (leg.line, leg.passage is :usable(_)))
}

// Whether a ship that steers from each waypoint to the next is never on a shoal.
spec fn Section.is_clear_of(self, shoals: [Outline]) -> Bool {
  every i in 1..@waypoints.size {
    every shoal in shoals {
      shoal.is_clear_of(Line { from: @waypoints[i - 1], to: @waypoints[i] })
    }
  }
}

// Returns the sections of every channel, each from its start to its end.
fn sections(shown: Timeline) -> List<Section> {
  // Every leg of every route is there, in order, and every gap is given as one.
  claim result.flat_map(section => section.steps())
    == shown.outlook.routes.flat_map(way => steps_of(way.legs))

  // No stretch over a shoal is exported as usable.
  claim every section in result {
    if section.is_usable { section.is_clear_of(shown.chart.shoals) }
  }

  var found = List<Section>()
  for channel, way in shown.outlook.routes {
    added = sections_of(channel, way, shown.outlook.forecast.fields)
    proof stay_clear(added, way.legs, shown.chart.shoals)
    found.append(added)
  }

  found
}

fn sections_of(channel: Size, way: Route, fields: [Field]) -> List<Section> {
  claim result.flat_map(section => section.steps()) == steps_of(way.legs)

  runs = way.legs.chunks_by(leg => leg.passage)
  prove runs.flat_map(run => run) == way.legs
  var found = List<Section>(), stretches = 0, gaps: Size = 0
  for index, legs in runs {
    invariant found.flat_map(section => section.steps())
      == steps_of(runs[..index].flat_map(run => run))

    proof route.part_is_unbroken(runs, index)
    match legs[0].passage {
      :usable(field) => {
        stretches += 1
        note = field.map(own => words.ice(fields[own])) else "open water"
        found.push(Section.along(legs, "C{channel + 1}-S{stretches}", note))
      }
      :gap(gap) => {
        found.push(Section.along(legs, timeline.gap_name(channel, gaps), words.advice(gap)))
        gaps += 1
      }
    }
  }

  found
}

fn Section.along(legs: [Leg], take name: Text, take note: Text) -> Section {
  proved require route.is_unbroken(legs), every leg in legs { leg.passage == legs[0].passage }
  claim result.steps() == steps_of(legs)

  waypoints = [legs[0].line.from] + legs.map(leg => leg.line.to)
  Section { name, is_usable: legs[0].passage is :usable(_), note, waypoints }
}

proof fn stay_clear(found: [Section], legs: [Leg], shoals: [Outline]) {
  require found.flat_map(section => section.steps()) == steps_of(legs),
    route.keeps_off(legs, shoals)
  claim every section in found {
    if section.is_usable { section.is_clear_of(shoals) }
  }

  prove every section in found {
    every i in 1..section.waypoints.size {
      section.steps()[i - 1]
        == (Line { from: section.waypoints[i - 1], to: section.waypoints[i] }, section.is_usable)
    }
  }
}

// Returns such words as "2 usable stretches and 1 gap".
pub fn tally(shown: Timeline) -> Text {
  all = sections(shown)
  usable = all.count(section => section.is_usable)
  "{usable.with_noun("usable stretch", "usable stretches")} and {(all.size - usable).with_noun("gap", "gaps")}"
}

fn degrees(point: Point) -> (Text, Text) {
  position = earth.position_of(point)
  (position.latitude.to_fixed(degree_places), position.longitude.to_fixed(degree_places))
}

// Each waypoint has a row, with the course and the distance to the next one in its section.
pub fn to_csv(shown: Timeline) -> Text {
  var writer = csv.Writer.for_programs(',')
  writer.write_row([
    "hour", "section", "status", "waypoint", "latitude", "longitude", "course", "miles", "note",
  ])
  for section in sections(shown) {
    for index, point in section.waypoints {
      (latitude, longitude) = degrees(point)
      (course, miles) = onward(point, section.waypoints.get(index + 1))
      writer.write_row([
        "{shown.hour}",
        section.name,
        section.status(),
        "{index + 1}",
        latitude,
        longitude,
        course,
        miles,
        section.note,
      ])
    }
  }

  writer.take_text()
}

fn onward(from: Point, next: Point?) -> (Text, Text) {
  line = Line { from, to: next else return ("", "") }
  course = if line.from == line.to { "" } else { earth.course(line).zero_pad(3) }
  (course, earth.to_miles(earth.metres(line)).to_fixed(2))
}

// Only a usable stretch is a route, so a plotter never steers across a gap. A gap is a pair of
// marks. The names and notes are all the program's own words, and have nothing to escape.
pub fn to_gpx(shown: Timeline) -> Text {
  var marks = "", routes = ""
  for section in sections(shown) {
    note = "<desc>At +{shown.hour} h: {section.note}</desc>"
    if section.is_usable {
      routes.add("  <rte>\n    <name>{section.name}</name>{note}\n")
    }

    for index, point in section.waypoints {
      (latitude, longitude) = degrees(point)
      place = "lat=\"{latitude}\" lon=\"{longitude}\"><name>{section.name}-{index + 1}</name>"
      if section.is_usable {
        routes.add("    <rtept {place}</rtept>\n")
      } else {
        marks.add("  <wpt {place}{note}<type>gap</type></wpt>\n")
      }
    }

    if section.is_usable { routes.add("  </rte>\n") }
  }

  """
    <?xml version="1.0" encoding="UTF-8"?>
    <gpx version="1.1" creator="icechart" xmlns="http://www.topografix.com/GPX/1/1">
    {marks}{routes}</gpx>

    """
}

// The list to read out on the radio, in degrees and minutes.
pub fn to_text(shown: Timeline, chart_name: Str) -> Text {
  rounding = Rounding.of(shown.outlook.routes.flat_map(way => way.legs), shown.chart.shoals)
  var list = "{chart_name} at +{shown.hour} h\n"
  for section in sections(shown) {
    list.add("\n{section.name} {section.status()}: {section.note}\n")
    for index, point in section.waypoints {
      list.add("{index + 1}. {rounding.reading(point).text()}\n")
    }
  }

  list
}
