import json
import ./layout { Kind }
import ./samples { crossover, layout_of, route_of, triangle, usual_rules }

fn searched(
  entries: Str,
  route: Str,
  rules: Rules = usual_rules(),
  speed_kmh: path.Speed = 80,
) -> Text {
  station = layout_of(entries)
  search(station, rules, Path(station, route_of(route, speed_kmh)))
    .map((leg, step) => "{leg} {step.distance_m} {step.finding.name}")
    .join(", ")
}

test "a switch that's met at a branch diverts" {
  expect searched(crossover, "A N2 N3") == "W2.right 40 diverts"
}

test "a signal stops only the vehicles that it faces" {
  expect searched(crossover, "A N2 X S3")
    == "B.approach 300 faces_away, C.beyond 80 stops, NE.end 800 boundary"
}

test "the search leaves a switch that doesn't count by its toe, and never by its other branch" {
  expect searched("{crossover}, W2 hand_switch", "A N2 N3")
    == "W2.right 40 not_counted, D.approach 340 faces_away, SE.end 360 buffer_stop"
}

test "a switch that's met at its toe is searched along both branches" {
  facing = "{crossover}, X W1.right W2.toe 40, S3 W2.right D.approach 300"
  expect searched(facing, "A N2 N3")
    == "W2.toe 40 leads_on, C.beyond 120 stops, D.approach 340 faces_away, SE.end 360 buffer_stop"
}

test "a signal counts at exactly the least distance and the top speed, and not past them" {
  at = "{crossover}, S2 C.beyond W2.left"
  expect searched("{at} 50", "A N2 X S3", speed_kmh: 160).contains("C.beyond 50 stops")
  expect searched("{at} 49", "A N2 X S3").contains("C.beyond 49 too_close, SW.end 549 boundary")
  expect searched("{at} 50", "A N2 X S3", speed_kmh: 161).contains("C.beyond 50 too_fast")
}

test "only the kinds that the rules list count" {
  nothing = Rules { ..usual_rules(), protecting_kinds: Set<Kind>() }
  expect searched("{crossover}, C shunt_signal", "A N2 X S3").contains("C.beyond 80 not_counted")
  expect searched(crossover, "A N2 N3", nothing)
    == "W2.right 40 not_counted, D.approach 340 faces_away, SE.end 360 dead_end"
}

test "a switch that would be needed both ways protects neither branch" {
  expect searched(triangle, "A N2 M N3")
    == "Y.left 20 needed_both_ways, Y.right 70 needed_both_ways, C.beyond 50 stops"
}

test "a signal's distance is by the shortest way, even if that was protected at first" {
  nearer = "{triangle}, Y1 Y.toe C.beyond 29, J joint, R W2.left J.a 70, R2 J.b Y.right 5"
  expect searched(nearer, "A N2 M N3").ends_with("C.beyond 49 too_close, SE.end 549 boundary")
}

test "rules can't count what can't protect" {
  rest = `"min_signal_distance_m":0,"max_signal_speed_kmh":160`
  kind = each("distant_signal", "crossing", "joint", "boundary")
  expect json.try_decode<Rules>("\{\"protecting_kinds\":[\"{kind}\"],{rest}}") is none
  expect json.try_decode<Rules>("\{\"protecting_kinds\":[\"main_signal\"],{rest}}") is not none
}
