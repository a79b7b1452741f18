// Why forecast.stet's claims hold.
part of forecast

proof fn paths_agree(a: Forecast, b: Forecast, hour: Int) {
  require hour >= 0,
    is_at_start(offsets_at(a.past, a.offsets, 0)),
    is_at_start(offsets_at(b.past, b.offsets, 0))
  require offsets_at(a.past, a.offsets, 0).size == offsets_at(b.past, b.offsets, 0).size
  require every passed in 0..hour { step_alike(a, b, passed) }
  claim offsets_at(a.past, a.offsets, hour) == offsets_at(b.past, b.offsets, hour)

  if hour > 0 { paths_agree(a, b, hour - 1) }
}

spec fn step_alike(a: Forecast, b: Forecast, hour: Int) -> Bool {
  any steps: List<Point> {
    has_stepped(offsets_at(a.past, a.offsets, hour), offsets_at(a.past, a.offsets, hour + 1), steps)
      and has_stepped(
        offsets_at(b.past, b.offsets, hour),
        offsets_at(b.past, b.offsets, hour + 1),
        steps,
      )
  }
}
