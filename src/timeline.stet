// The chart, the hour that's being looked at, and what that hour holds.
import ./chart { Chart, Hour }
import ./forecast { Forecast }
import ./plane { Line }
import ./route { Gap, Route }
import ./survey { Reach }

// `reaches` and `routes` have an item for each channel.
pub data Outlook { forecast: Forecast, reaches: List<List<Reach>>, routes: List<Route> }

fn Outlook.of(drawn: Chart, hour: Hour) -> Outlook {
  // Each stage is given the whole of the one before it, so their claims join up.
  claim result.forecast == Forecast.of(drawn, hour)
  claim result.reaches.size == drawn.channels.size and result.routes.size == drawn.channels.size
  claim result.has_surveyed(Forecast.of(drawn, 0))
  claim every c, way in result.routes { way.follows(result.reaches[c]) }
  claim every way in result.routes { route.keeps_off(way.legs, drawn.shoals) }

  now = Forecast.of(drawn, hour)
  reaches = survey.survey(Forecast.of(drawn, 0), now)
  Outlook { forecast: now, reaches, routes: reaches.map(channel => Route.of(channel, now)) }
}

spec fn Outlook.has_surveyed(self, start: Forecast) -> Bool {
  every c, reaches in @reaches {
    c < min(start.channels.size, @forecast.channels.size)
      and survey.is_surveyed(reaches, start.channels[c], @forecast.channels[c], start, @forecast)
  }
}

// A gap with the line across it. Its name, such as C2-G1, is the same on the screen and in an
// export.
pub data NamedGap { name: Text, line: Line, gap: Gap }

pub fn gap_name(channel: Size, gap: Size) -> Text { "C{channel + 1}-G{gap + 1}" }

pub fn Outlook.gaps(self) -> List<NamedGap> {
  var named = List<NamedGap>()
  for channel, way in @routes {
    for index, (line, gap) in way.gaps() {
      named.push(NamedGap { name: gap_name(channel, index), line, gap })
    }
  }

  named
}

// The interface copies its state at every key, so the large parts are frozen.
pub type Timeline {
  pub readonly chart: Frozen<Chart>,
  pub readonly hour: Hour,
  pub readonly outlook: Frozen<Outlook>,
  // The charts to go back and forward to, with the nearest last.
  undo_stack: List<Frozen<Chart>> = [],
  redo_stack: List<Frozen<Chart>> = [],
}
  // What's shown depends on the chart and the hour alone, and not on the hours seen before.
  claim @outlook.value == Outlook.of(@chart.value, @hour)
  claim every way in @outlook.routes { route.keeps_off(way.legs, @chart.shoals) }

pub fn Timeline.new(take drawn: Chart) -> Timeline {
  Timeline { outlook: Frozen.of(Outlook.of(drawn, 0)), hour: 0, chart: Frozen.of(drawn) }
}

pub fn Timeline.go_to(edit self, hour: Hour) {
  claim @hour == hour and @chart == old @chart

  @outlook = Frozen.of(Outlook.of(@chart.value, hour))
  @hour = hour
}

pub fn Timeline.change(edit self, f: fn(edit Chart)) {
  var changed = copy @chart.value
  f(edit changed)
  if changed == @chart.value { return }

  @undo_stack.push(@chart)
  @redo_stack.clear()
  @show(Frozen.of(changed))
}

// How an undo or a redo went.
pub type Outcome = done | nothing_left | needs_starting_hour

pub fn Timeline.undo(edit self) -> Outcome {
  earlier = @undo_stack.last() else return :nothing_left
  if not @may_become(earlier) { return :needs_starting_hour }

  _ = @undo_stack.pop()
  @redo_stack.push(@chart)
  @show(earlier)
  :done
}

pub fn Timeline.redo(edit self) -> Outcome {
  later = @redo_stack.last() else return :nothing_left
  if not @may_become(later) { return :needs_starting_hour }

  _ = @redo_stack.pop()
  @undo_stack.push(@chart)
  @show(later)
  :done
}

// Only a drift can change at a later hour, so that going back restores what was drawn.
fn Timeline.may_become(self, drawn: Frozen<Chart>) -> Bool {
  @hour == 0 or @chart.has_shapes_of(drawn.value)
}

fn Timeline.show(edit self, take drawn: Frozen<Chart>) {
  @outlook = Frozen.of(Outlook.of(drawn.value, @hour))
  @chart = drawn
}
