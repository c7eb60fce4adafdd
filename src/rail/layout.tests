import ./samples { crossover, layout_of, leg, name, plan_of }

fn flaw_of(entries: Str) -> Text {
  _ = layout_of(entries) catch flaw { return flaw.message }
  "no flaw"
}

test "a track links its two ends, either way round" {
  station = layout_of(crossover)
  expect station.link(leg("W1.toe")) == Link { track: "N2", far_end: leg("A.beyond"), length_m: 50 }
  expect station.link(leg("A.beyond")) == Link { track: "N2", far_end: leg("W1.toe"), length_m: 50 }
}

test "every leg has exactly one track, and every track ends at a leg" {
  expect flaw_of("{crossover}, J joint") == "J.a has no track"
  expect flaw_of("{crossover}, X W1.right W2.left 40") == "W2.left has more than one track"
  expect flaw_of("{crossover}, X W1.right W1.right 40") == "W1.right has more than one track"
  expect flaw_of("{crossover}, X W1.right W9.right 40") == "there is no node W9"
  expect flaw_of("{crossover}, X W1.right A.left 40") == "A is a main_signal, which has no leg left"
}

test "a plan reads back from its JSON" {
  plan = plan_of(crossover)
  expect json.decode<Plan>(json.encode(plan)) == plan
  expect json.encode(plan).contains(`"X":{"from":"W1.right","to":"W2.right","length_m":40}`)
}

test "a name that's entered twice is refused" {
  expect json.try_decode<Plan>(`{"nodes":{"W":"joint","W":"boundary"},"tracks":{}}`) is none
}

expect Leg.read("21.1.toe") == Leg { node: "21.1", label: :toe }
expect Leg.read("W1") is none and Leg.read(".toe") is none and Leg.read("W1.heel") is none
