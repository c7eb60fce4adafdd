import ./samples { crossover, layout_of, passing_loop, route_of, triangle, usual_rules }

fn settings_of(entries: Str, route: Str) -> List<Text> {
  station = layout_of(entries)
  path = Path(station, route_of(route))
  steps = search.search(station, usual_rules(), path)
  switch_settings(path, steps)
      .map((switch, setting) => "{switch} {setting.position.name} for {setting.purpose.name}")
    + signals_at_stop(steps).map(signal => "{signal} at stop")
}

test "a protecting switch is set away from the route" {
  mirrored = "{crossover}, X W1.right W2.left 40, S2 C.beyond W2.right 80"
  expect settings_of(crossover, "A N2 N3") == ["W1 left for running", "W2 left for protection"]
  expect settings_of(mirrored, "A N2 N3") == ["W1 left for running", "W2 right for protection"]
}

test "a route's own switches are set for it, whichever way it runs through them" {
  expect settings_of(crossover, "A N2 X S3")
    == ["W1 right for running", "W2 right for running", "C at stop"]
}

test "a switch that's searched past needs no setting" {
  expect settings_of(triangle, "A N2 M N3")
    == ["W1 left for running", "W2 right for running", "C at stop"]
}

test "an overlap's switches lie the way that it runs, and its sides are protected" {
  expect settings_of(passing_loop, "A T2 T3") == ["W1 left for running", "D at stop"]
  expect settings_of(passing_loop, "A T2 T3 + T4 T5")
    == ["W1 left for running", "W2 left for overlap", "D at stop", "C at stop"]
}
