import ./plan

// Builds a report from a route such as "A>B", for a run from A toward B.
pub fn report(route: Str, distance: Distance, stop: Stop = :roots) -> Report {
  (from, some(toward)) = route.cut('>') else panic("a route has a >")
  Report { from, toward, distance, stop }
}

test "a run fits from either end of its pipe, up to the pipe's length" {
  (street, route) = (plan.mill_lane(), each("B>C", "C>B"))
  expect report(route, 0).fits_street(street) and report(route, 25.5).fits_street(street)
  expect not report(route, 25.6).fits_street(street)
}

test "a run that reached the far manhole may read up to 1.0 m less than its pipe, and never more" {
  (street, route) = (plan.mill_lane(), each("B>C", "C>B"))
  readings: List<Distance> = [0, 24.4, 24.5, 25.4, 25.5, 25.6, 26.5, 26.6]
  expect readings.filter(it => report(route, it, :far_manhole).fits_street(street))
    == [24.5, 25.4, 25.5]
}

test "a run has to be between neighboring manholes" {
  expect not report(each("A>C", "A>A", "D>E", "a>b"), 1).fits_street(plan.mill_lane())
}
