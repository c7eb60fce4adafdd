import ./samples { crossover, layout_of, passing_loop, route_of }

fn sides_of(entries: Str, route: Str) -> Text {
  station = layout_of(entries)
  path = Path(station, route_of(route)) catch flaw { return flaw.message }
  path.side_approaches(station).map(side => "{side}").join(" ")
}

test "each switch's unused branch is a side approach" {
  expect sides_of(crossover, "A N2 N3") == "W1.right"
  expect sides_of(crossover, "C S2 S3") == "W2.right"
  expect sides_of(crossover, "A N2 X S3 S4") == "W1.left W2.left"
  expect sides_of(crossover, "B N4") == ""
}

test "a crossing has a side approach on each hand" {
  diamond = """
    {crossover}, K crossing, P boundary, Q boundary,
    N4 B.beyond K.d 10, N5 K.c NE.end 10, K1 P.end K.a 10, K2 K.b Q.end 10
    """
  expect sides_of(diamond, "B N4 N5") == "K.a K.b"
  expect sides_of(diamond, "B N4 K2") == "a train that comes in at K.d can't go on to K2"
}

test "a route that no train could run is refused" {
  expect sides_of(crossover, "W1 N3") == "W1 isn't a main or a shunt signal"
  expect sides_of(crossover, "Z N3") == "Z isn't a main or a shunt signal"
  expect sides_of("{crossover}, B distant_signal", "B N4") == "B isn't a main or a shunt signal"
  expect sides_of(crossover, "A N1") == "a train that comes in at A.approach can't go on to N1"
  expect sides_of(crossover, "C S2 X") == "a train that comes in at W2.left can't go on to X"
  expect sides_of(crossover, "B N4 N4") == "a train that comes in at NE.end can't go on to N4"
}

test "a route ends at a stop signal that faces it, or where the track does" {
  turned = "{crossover}, N3 W1.left B.beyond 300, N4 B.approach NE.end 500"
  expect sides_of(crossover, "A N2").starts_with("the route ends at W1.toe,")
  expect sides_of(turned, "A N2 N3").starts_with("the route ends at B.beyond,")
  expect sides_of("{crossover}, B distant_signal", "A N2 N3").starts_with("the route ends at B.")
  expect sides_of(turned, "A N2 N3 N4") == "W1.right"
}

test "a route can't run round a loop and through its own switch again" {
  balloon = """
    E boundary, A main_signal, W hand_switch,
    T1 E.end A.approach 10, T2 A.beyond W.toe 10, L W.left W.right 900
    """
  expect sides_of(balloon, "A T2 L T2 T1") == "the route comes to W twice"
}

test "an overlap's side approaches come after the route's own" {
  expect sides_of(passing_loop, "A T2 T3") == "W1.right"
  expect sides_of(passing_loop, "A T2 T3 + T4 T5") == "W1.right W2.right"
  expect sides_of(passing_loop, "A T2 T3 + T4 T5 T6") == "W1.right W2.right"
}

test "an overlap may pass a signal or end at one, whichever way that faces" {
  (kind, (near, far)) = (
    each("main_signal", "shunt_signal", "distant_signal"),
    each(("approach", "beyond"), ("beyond", "approach")),
  )

  signaled =
    "{passing_loop}, J {kind}, East buffer_stop, T5 W2.toe J.{near} 1, T6 J.{far} East.end 1"
  expect sides_of(signaled, "A T2 T3 + T4 T5 {each("", "T6")}") == "W1.right W2.right"
}

test "an overlap runs on from the end signal as a train could, and not just to a switch" {
  expect sides_of(passing_loop, "A T2 T3 + T4") == "the overlap ends at W2, which is a switch"
  expect sides_of(passing_loop, "A T2 T3 + T5")
    == "a train that comes in at B.approach can't go on to T5"
  expect sides_of(passing_loop, "A T2 T3 + T4 T9")
    == "a train that comes in at W2.left can't go on to T9"
  expect sides_of("{passing_loop}, J crossing, O J.c J.d 1", "A T2 T3 + T4 T5")
    == "the overlap ends at J, which is a crossing"
}

test "only a route that ends at a stop signal has an overlap" {
  expect sides_of("{passing_loop}, East {each("boundary", "buffer_stop")}", "C T9 T5 T6 + T1")
    == "the route ends at East.end, which is no signal, so it can't have an overlap"
  expect sides_of(passing_loop, "B T4 T5 + T6").starts_with("the route ends at J.a,")
  expect sides_of(passing_loop, "A T2 T7 + T8").starts_with("the route ends at D.beyond,")
}

test "an overlap can't come back to its route" {
  ring = "A main_signal, B main_signal, T1 A.beyond B.approach 10, T2 B.beyond A.approach 10"
  expect sides_of(ring, "A T1 + T2") == "with its overlap, the route comes to A twice"
}

test "a route and its overlap have at most 100 tracks" {
  signals =
    List.filled_by(102, n => "S{n} main_signal, T{n} S{n}.beyond S{(n + 1) % 102}.approach 1")
  (ring, tracks) = (signals.join(", "), List.filled_by(101, n => "T{n}"))
  own = each(1, 60, 100)
  route = "S0 {tracks[..own].join(" ")}"
  expect sides_of(ring, "{route} + {tracks[own..100].join(" ")}") == ""
  expect sides_of(ring, "{route} + {tracks[own..].join(" ")}")
    == "a route and its overlap have at most 100 tracks"
}
