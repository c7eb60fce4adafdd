import ./samples { crossover, layout_of, route_of, triangle, usual_rules }

fn ends_of(entries: Str, route: Str) -> List<Text> {
  station = layout_of(entries)
  path = Path(station, route_of(route))
  approaches(station, path, search.search(station, usual_rules(), path)).map(found => {
    ends = found.ends.map(end => "{end.at} {end.finding.name}").join(", ")
    "{found.side} {if found.is_open { "open" } else { "protected" }}: {ends}"
  })
}

test "each approach is protected or open by itself" {
  expect ends_of(crossover, "A N2 X S3")
    == ["W1.left open: NE.end boundary", "W2.left protected: C.beyond stops"]
}

test "an approach that forks is open if one of its ways is" {
  facing = "{crossover}, X W1.right W2.toe 40, S3 W2.right D.approach 300"
  expect ends_of(facing, "A N2 N3") == ["W1.right protected: C.beyond stops, SE.end buffer_stop"]
  expect ends_of("{facing}, SE boundary", "A N2 N3")
    == ["W1.right open: C.beyond stops, SE.end boundary"]
}

test "approaches that join both name the protection that they share" {
  expect ends_of(triangle, "A N2 M N3")
    == ["W1.right protected: C.beyond stops", "W2.left protected: C.beyond stops"]
}

const junction: Str = """
  NW boundary, A main_signal, W1 powered_switch, NE boundary,
  N1 NW.end A.approach 10, N2 A.beyond W1.toe 10, N3 W1.left NE.end 10
  """

test "ways that part and join again aren't taken for a circle" {
  diamond = """
    {junction}, P powered_switch, Q powered_switch, E buffer_stop,
    X W1.right P.toe 10, U P.left Q.left 10, V P.right Q.right 10, Z Q.toe E.end 10
    """
  expect ends_of(diamond, "A N2 N3") == ["W1.right open: E.end headshunt"]

  signaled = "{diamond}, C main_signal, Z Q.toe C.beyond 30, Z2 C.approach E.end 10"
  expect ends_of(signaled, "A N2 N3") == ["W1.right protected: C.beyond stops"]
}

test "an approach that goes round in a circle is open" {
  ring = "{junction}, R hand_switch, X W1.right R.left 10, O R.toe R.right {each(0, 900)}"
  expect ends_of(ring, "A N2 N3") == ["W1.right open: R.right circles"]
}

test "an approach that leads back to the route is open" {
  balloon = "{junction}, R powered_switch, X W1.right R.toe 10, O R.left R.right 900"
  expect ends_of(balloon, "A N2 N3") == ["W1.right open: W1.right rejoins_route"]
}
