import ./samples { layout_of, lengths_of, passing_loop, route_of, usual_rules }

fn measured(
  route: Str,
  speed_kmh: path.Speed = 120,
  lengths: [(Int, Int)] = [(40, 100), (60, 200)],
  entries: Str = passing_loop,
) -> Text {
  station = layout_of(entries)
  rules = Rules { ..usual_rules(), overlap_lengths: lengths_of(lengths) }
  found = measure(station, rules, Path(station, route_of(route, speed_kmh)))
  "{found.length_m} of {found.required_m}{if found.is_short() { ", short" } else { "" }}"
}

test "an overlap is short only if its tracks add up to less than is required" {
  expect measured("A T2 T3 + T4 T5") == "200 of 200"
  expect measured("A T2 T3 + T4 T5 T6") == "700 of 200"
  expect measured("A T2 T3 + T4 T5", entries: "{passing_loop}, T5 W2.toe J.a 119")
    == "199 of 200, short"
}

test "a length applies strictly above its speed" {
  expect measured("A T2 T3", 61) == "0 of 200, short"
  expect measured("A T2 T3", each(60, 41)) == "0 of 100, short"
  expect measured("A T2 T3", 40) == "0 of 0"
  expect measured("A T2 T3", 1, [(0, 5)]) == "0 of 5, short"
  expect measured("A T2 T3", 1_000, [(999, 1_000_000)]) == "0 of 1000000, short"
  expect measured("A T2 T3", 1_000, []) == "0 of 0"
}

test "the greatest length that applies is required, even if it's for a lower speed" {
  expect measured("A T2 T3", 120, [(60, 50), (40, 300), (120, 900), (80, 0)]) == "0 of 300, short"
}

test "a route requires an overlap just if it ends at a signal" {
  ended = "{passing_loop}, East {each("boundary", "buffer_stop")}"
  expect measured("C T9 T5 T6", entries: ended) == "0 of 0"
  expect measured("A T2 T3 + T4 T5 T6", lengths: [(0, 701)], entries: ended) == "700 of 701, short"
  expect measured("A T2 T3", entries: "{passing_loop}, B shunt_signal") == "0 of 200, short"
}
