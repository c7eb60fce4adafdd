import json
import ./layout { Kind }
import ./samples { crossover, headshunt, layout_of, passing_loop, route_of, triangle, usual_rules }

fn searched(
  entries: Str,
  route: Str,
  rules: Rules = usual_rules(),
  speed_kmh: path.Speed = 80,
) -> Text {
  station = layout_of(entries)
  search(station, rules, Path(station, route_of(route, speed_kmh)))
    .map((leg, step) => "{leg} {step.distance_m} {step.finding.name}")
    .join(", ")
}

test "a switch that's met at a branch diverts" {
  expect searched(crossover, "A N2 N3") == "W2.right 40 diverts"
}

test "a signal stops only the vehicles that it faces" {
  expect searched(crossover, "A N2 X S3")
    == "B.approach 300 faces_away, C.beyond 80 stops, NE.end 800 boundary"
}

test "the search leaves a switch that doesn't count by its toe, and never by its other branch" {
  expect searched("{crossover}, W2 hand_switch", "A N2 N3")
    == "W2.right 40 not_counted, D.approach 340 faces_away, SE.end 360 headshunt"
}

test "a switch that's met at its toe is searched along both branches" {
  facing = "{crossover}, X W1.right W2.toe 40, S3 W2.right D.approach 300"
  expect searched(facing, "A N2 N3")
    == "W2.toe 40 leads_on, C.beyond 120 stops, D.approach 340 faces_away, SE.end 360 buffer_stop"
}

test "a signal counts at exactly the least distance and the top speed, and not past them" {
  at = "{crossover}, S2 C.beyond W2.left"
  expect searched("{at} 50", "A N2 X S3", speed_kmh: 160).contains("C.beyond 50 stops")
  expect searched("{at} 49", "A N2 X S3").contains("C.beyond 49 too_close, SW.end 549 boundary")
  expect searched("{at} 50", "A N2 X S3", speed_kmh: 161).contains("C.beyond 50 too_fast")
}

test "only the kinds that the rules list count" {
  nothing = Rules { ..usual_rules(), protecting_kinds: Set<Kind>() }
  expect searched("{crossover}, C shunt_signal", "A N2 X S3").contains("C.beyond 80 not_counted")
  expect searched(crossover, "A N2 N3", nothing)
    == "W2.right 40 not_counted, D.approach 340 faces_away, SE.end 360 dead_end"
}

test "a switch that would be needed both ways protects neither branch" {
  expect searched(triangle, "A N2 M N3")
    == "Y.left 20 needed_both_ways, Y.right 70 needed_both_ways, C.beyond 50 stops"
}

test "a buffer stop past the toe of a switch is a headshunt, wherever the other branch leads" {
  expect searched("{headshunt}, Yard {each("boundary", "buffer_stop")}", "A T2 T3")
    == "W2.right 40 not_counted, Stop.end 120 headshunt"
  expect searched("{triangle}, C distant_signal, SE buffer_stop", "A N2 M N3")
    == "Y.left 20 needed_both_ways, Y.right 70 needed_both_ways, C.beyond 50 not_counted, SE.end 550 headshunt"
}

test "a switch that diverts and a buffer stop that doesn't count make no headshunt" {
  uncounted = Rules {
    ..usual_rules(),
    protecting_kinds: Set.of([Kind.powered_switch, Kind.main_signal]),
  }

  expect searched("{headshunt}, W2 powered_switch", "A T2 T3") == "W2.right 40 diverts"
  expect searched(headshunt, "A T2 T3", uncounted)
    == "W2.right 40 not_counted, Stop.end 120 dead_end"
}

test "buffer stops on the branches of a switch that's met at its toe protect" {
  sidings = "{headshunt}, Yard buffer_stop, T4 W1.right W2.toe 40, T6 W2.right Stop.end 80"
  expect searched(sidings, "A T2 T3")
    == "W2.toe 40 leads_on, Yard.end 240 buffer_stop, Stop.end 120 buffer_stop"
}

test "a toe on one way from a fork makes no headshunt of the other" {
  forked = """
    {headshunt}, F hand_switch, Spur buffer_stop,
    T4 W1.right F.toe 10, F1 F.left W2.right 30, F2 F.right Spur.end 500
    """
  expect searched(forked, "A T2 T3")
    == "F.toe 10 leads_on, W2.right 40 not_counted, Spur.end 510 buffer_stop, Stop.end 120 headshunt"
}

test "a signal's distance is by the shortest way, even if that was protected at first" {
  nearer = "{triangle}, Y1 Y.toe C.beyond 29, J joint, R W2.left J.a 70, R2 J.b Y.right 5"
  expect searched(nearer, "A N2 M N3").ends_with("C.beyond 49 too_close, SE.end 549 boundary")
}

test "one search goes out from a route and its overlap, whose nodes never protect" {
  near = "{passing_loop}, T7 W1.right D.beyond 30"
  expect searched(near, "A T2 T3")
    == "D.beyond 30 too_close, C.approach 530 faces_away, W2.right 600 diverts"
  expect searched(near, "A T2 T3 + T4 T5")
    == "D.beyond 30 too_close, C.beyond 70 stops, C.approach 530 faces_away, W2.right 600 rejoins_route"
}

test "rules can't count what can't protect" {
  rest = `"min_signal_distance_m":0,"max_signal_speed_kmh":160`
  kind = each("distant_signal", "crossing", "joint", "boundary")
  expect json.try_decode<Rules>("\{\"protecting_kinds\":[\"{kind}\"],{rest}}") is none
  expect json.try_decode<Rules>("\{\"protecting_kinds\":[\"main_signal\"],{rest}}") is not none
}
