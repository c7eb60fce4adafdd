import ./samples { crossover, layout_of, route_of }

fn sides_of(entries: Str, route: Str) -> Text {
  station = layout_of(entries)
  path = Path(station, route_of(route)) catch flaw { return flaw.message }
  path.side_approaches(station).map(side => "{side}").join(" ")
}

test "each switch's unused branch is a side approach" {
  expect sides_of(crossover, "A N2 N3") == "W1.right"
  expect sides_of(crossover, "C S2 S3") == "W2.right"
  expect sides_of(crossover, "A N2 X S3 S4") == "W1.left W2.left"
  expect sides_of(crossover, "B N4") == ""
}

test "a crossing has a side approach on each hand" {
  diamond = """
    {crossover}, K crossing, P boundary, Q boundary,
    N4 B.beyond K.d 10, N5 K.c NE.end 10, K1 P.end K.a 10, K2 K.b Q.end 10
    """
  expect sides_of(diamond, "B N4 N5") == "K.a K.b"
  expect sides_of(diamond, "B N4 K2") == "a train that comes in at K.d can't go on to K2"
}

test "a route that no train could run is refused" {
  expect sides_of(crossover, "W1 N3") == "W1 isn't a main or a shunt signal"
  expect sides_of(crossover, "Z N3") == "Z isn't a main or a shunt signal"
  expect sides_of("{crossover}, B distant_signal", "B N4") == "B isn't a main or a shunt signal"
  expect sides_of(crossover, "A N1") == "a train that comes in at A.approach can't go on to N1"
  expect sides_of(crossover, "C S2 X") == "a train that comes in at W2.left can't go on to X"
  expect sides_of(crossover, "B N4 N4") == "a train that comes in at NE.end can't go on to N4"
}

test "a route ends at a stop signal that faces it, or where the track does" {
  turned = "{crossover}, N3 W1.left B.beyond 300, N4 B.approach NE.end 500"
  expect sides_of(crossover, "A N2").starts_with("the route ends at W1.toe,")
  expect sides_of(turned, "A N2 N3").starts_with("the route ends at B.beyond,")
  expect sides_of("{crossover}, B distant_signal", "A N2 N3").starts_with("the route ends at B.")
  expect sides_of(turned, "A N2 N3 N4") == "W1.right"
}

test "a route can't run round a loop and through its own switch again" {
  balloon = """
    E boundary, A main_signal, W hand_switch,
    T1 E.end A.approach 10, T2 A.beyond W.toe 10, L W.left W.right 900
    """
  expect sides_of(balloon, "A T2 L T2 T1") == "the route comes to W twice"
}
