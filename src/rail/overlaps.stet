// Measures a route's overlap against the length that its project's rules require.
import ./layout { Layout, Meters, Plan }
import ./path { Path, Route, ends_at_signal }
import ./rules { Rules }

pub data Measure { length_m: Int, required_m: Meters }

pub fn Measure.is_short(self) -> Bool { @length_m < @required_m }

pub fn measure(station: Layout, rules: Rules, path: Path) -> Measure {
  proved require path.follows(station.plan)
  claim result.length_m == length_of(station.plan, path.route)
  claim is_required(station.plan, rules, path.route, result.required_m)
  claim result.is_short() == falls_short(station.plan, rules, path.route)

  Measure {
    length_m: path.route.overlap.sum(track => Int(station.plan.tracks[track].length_m)),
    required_m: if path.has_end_signal(station) {
      rules.overlap_at(path.route.speed_kmh)
    } else {
      0
    },
  }
}

pub spec fn length_of(plan: Plan, route: Route) -> Int {
  route.overlap.sum(name => Int(plan.tracks.get(name)?.length_m else 0))
}

// It's the greatest length that applies to the route, or 0 if none does.
pub spec fn is_required(plan: Plan, rules: Rules, route: Route, required_m: Int) -> Bool {
  if not ends_at_signal(plan, route) { return required_m == 0 }
  rules.is_greatest_below(route.speed_kmh, required_m)
}

// Some entry of the rules applies to the route, and asks for more overlap than it has.
pub spec fn falls_short(plan: Plan, rules: Rules, route: Route) -> Bool {
  ends_at_signal(plan, route) and any entry in rules.overlap_lengths {
    route.speed_kmh > entry.above_kmh and length_of(plan, route) < entry.length_m
  }
}
