// Puts together what a checker is shown of one route.
part proofs/report

import codec
import json { Json }
import sha256
import /src/names { Name }
import ./approaches { Approach, End }
import ./edits { Parts }
import ./layout { Layout, Leg, Meters }
import ./overlaps
import ./path {
  Path, Route, is_side, nodes_are_the_plans, overlap_is_the_plans, overlap_runs_to, runs_to,
}
import ./rules { Finding, Rules }
import ./search { Step }
import ./settings { Setting }

pub data Searched is Json { track: Name, to: Leg, distance_m: Int, finding: Finding }

pub data Report is Json {
  fingerprint: Text,
  overlap_m: Int,
  required_overlap_m: Meters,
  is_overlap_short: Bool,
  switches: Map<Name, Setting>,
  signals_at_stop: List<Name>,
  approaches: List<Approach>,
  searched: List<Searched>,
}

pub fn report(station: Layout, rules: Rules, path: Path) -> Report {
  proved require path.follows(station.plan)
  claim is_report_of(result, station, path, search.search(station, rules, path))
  claim result.fingerprint
    == fingerprint(station, rules, path, edits.footprint(path, search.search(station, rules, path)))

  // The rest is what a checker relies on, said of the layout and the report alone.
  claim result.overlap_m == overlaps.length_of(station.plan, path.route)
  claim overlaps.is_required(station.plan, rules, path.route, result.required_overlap_m)
  claim result.is_overlap_short == overlaps.falls_short(station.plan, rules, path.route)

  // The approaches are those of the route and its overlap, and each names an end or is open.
  claim every leg: Leg {
    is_side(station.plan, path.route, leg)
      == any approach in result.approaches { approach.side == leg }
  }

  claim every approach in result.approaches {
    not approach.ends.is_empty()
      and (approach.is_open or every end in approach.ends { end.finding.effect == :protects })
  }

  claim every approach in result.approaches {
    approach.is_in_overlap == overlap_runs_to(station.plan, path.route, approach.side.node)
  }

  // What's named as protection counts under the rules, and is set to keep vehicles off.
  claim every approach in result.approaches, end in approach.ends {
    if end.finding.effect == :protects { is_protection(result, station, rules, path.route, end) }
  }

  // With the settings made, no vehicle rolls in by an approach that isn't open.
  claim every approach in result.approaches, roll: List<Leg> {
    if rolls_in(result, station, path.route, approach.side, roll) { approach.is_open }
  }

  // An approach that leads to a headshunt is open, and no part of the report has that as
  // protection.
  claim every approach in result.approaches, roll: List<Leg> {
    if rolls_from_headshunt(result, station, path.route, approach.side, roll) {
      approach.is_open and never_protects(result, roll[roll.size - 1])
    }
  }

  steps = search.search(station, rules, path)
  overlap = overlaps.measure(station, rules, path)
  shown = Report {
    fingerprint: fingerprint(station, rules, path, edits.footprint(path, steps)),
    overlap_m: overlap.length_m,
    required_overlap_m: overlap.required_m,
    is_overlap_short: overlap.is_short(),
    switches: settings.switch_settings(path, steps),
    signals_at_stop: settings.signals_at_stop(steps),
    approaches: approaches.approaches(station, path, steps),
    searched: steps.map((to, step) => {
      Searched { track: step.track, to, distance_m: step.distance_m, finding: step.finding }
    }),
  }

  spec sides = path.side_approaches(station)
  prove is_report_of(shown, station, path, steps)
  prove every leg: Leg {
    sides.has(leg) == any approach in shown.approaches { approach.side == leg }
  }

  prove every approach in shown.approaches {
    approach.is_in_overlap == overlap_runs_to(station.plan, path.route, approach.side.node)
  } by {
    overlap_is_the_plans(station, path, approach.side.node)
  }

  prove every approach in shown.approaches, end in approach.ends {
    if end.finding.effect == :protects { is_protection(shown, station, rules, path.route, end) }
  } by {
    end_protects(shown, station, rules, path, sides, steps, approach, end)
  }

  prove every approach in shown.approaches, roll: List<Leg> {
    if rolls_in(shown, station, path.route, approach.side, roll) { approach.is_open }
  } by {
    roll_is_open(shown, station, rules, path, sides, steps, approach, roll)
  }

  prove every approach in shown.approaches, roll: List<Leg> {
    if rolls_from_headshunt(shown, station, path.route, approach.side, roll) {
      approach.is_open and never_protects(shown, roll[roll.size - 1])
    }
  } by {
    headshunt_is_open(shown, station, rules, path, sides, steps, approach, roll)
  }

  shown
}

// Each part of the report is what these steps call for.
spec fn is_report_of(shown: Report, station: Layout, path: Path, steps: Map<Leg, Step>) -> Bool {
  settings.are_just_those_needed(shown.switches, path, steps)
    and settings.are_just_those_that_stop(shown.signals_at_stop, steps)
    and (every approach in shown.approaches {
      approaches.is_accounted_for(station, steps, approach)
    })
    and shown.searched.size == steps.size
    and every at, entry in steps.entry_list() {
      row = shown.searched[at]
      row.to == entry.key
        and row.track == entry.value.track
        and row.distance_m == entry.value.distance_m
        and row.finding == entry.value.finding
    }
}

spec fn is_protection(
  shown: Report,
  station: Layout,
  rules: Rules,
  route: Route,
  end: End,
) -> Bool {
  kind = station.plan.nodes.get(end.at.node) else return false
  rules.protecting_kinds.has(kind)
    and not runs_to(station.plan, route, end.at.node)
    and (kind == :buffer_stop or is_barred(shown, end.at))
    and (kind.shape != :signal
      or (end.distance_m >= rules.min_signal_distance_m
        and route.speed_kmh <= rules.max_signal_speed_kmh))
}

// The report's settings keep a vehicle from coming out of a node by this leg.
spec fn is_barred(shown: Report, leg: Leg) -> Bool {
  match leg.label {
    :beyond => shown.signals_at_stop.has(leg.node)
    :left | :right => shown.switches.get(leg.node) is some(setting)
      and settings.branch(setting.position) != leg.label
    else => false
  }
}

// A vehicle from outside the layout, or from the route itself, can roll to this side of the route.
// `roll` has the legs that it comes out of nodes by, latest first.
spec fn rolls_in(shown: Report, station: Layout, route: Route, side: Leg, roll: [Leg]) -> Bool {
  origin = roll.last() else return false
  can_roll(shown, station, side, roll)
    and (station.plan.nodes.get(origin.node) == :boundary
      or runs_to(station.plan, route, origin.node))
}

// A vehicle can roll to this side from a buffer stop, and on the way goes from a switch's toe to a
// branch. So it could have been shunted in over the other branch.
spec fn rolls_from_headshunt(
  shown: Report,
  station: Layout,
  route: Route,
  side: Leg,
  roll: [Leg],
) -> Bool {
  origin = roll.last() else return false
  can_roll(shown, station, side, roll)
    and keeps_off(station, route, roll)
    and station.plan.nodes.get(origin.node) == :buffer_stop
    and passes_toe(roll)
}

spec fn keeps_off(station: Layout, route: Route, roll: [Leg]) -> Bool {
  every at in 0..roll.size - 1 { not runs_to(station.plan, route, roll[at].node) }
}

spec fn passes_toe(roll: [Leg]) -> Bool {
  any at in 0..roll.size - 1 { roll[at].label is (:left | :right) }
}

spec fn never_protects(shown: Report, leg: Leg) -> Bool {
  (every row in shown.searched { row.to != leg or row.finding.effect != :protects })
    and every approach in shown.approaches, end in approach.ends {
      end.at != leg or end.finding.effect != :protects
    }
}

spec fn can_roll(shown: Report, station: Layout, side: Leg, roll: [Leg]) -> Bool {
  roll.size > 0 and are_joined(station, side, roll[0]) and every at in 1..roll.size {
    not is_barred(shown, roll[at - 1]) and any label in layout.exits(roll[at - 1].label) {
      are_joined(station, Leg { node: roll[at - 1].node, label }, roll[at])
    }
  }
}

spec fn are_joined(station: Layout, one: Leg, other: Leg) -> Bool {
  station.links.get(one) is some(link) and link.far_end == other
}

// What an approval hangs on. It takes far less work than a report, which names every approach's
// ends.
pub data Gist { fingerprint: Text, is_open: Bool, is_overlap_short: Bool }

pub fn gist(station: Layout, rules: Rules, path: Path) -> Gist {
  proved require path.follows(station.plan)
  claim result.is_overlap_short == overlaps.falls_short(station.plan, rules, path.route)
  claim if report(station, rules, path) returns shown {
    result.fingerprint == shown.fingerprint
      and result.is_open == any approach in shown.approaches { approach.is_open }
  }

  steps = search.search(station, rules, path)
  open = approaches.open_sides(station, path, steps)
  prove if not open.is_empty() and report(station, rules, path) returns shown {
    is_side(station.plan, path.route, open[0])
      and any approach in shown.approaches { approach.side == open[0] and approach.is_open }
  }

  Gist {
    fingerprint: fingerprint(station, rules, path, edits.footprint(path, steps)),
    is_open: not open.is_empty(),
    is_overlap_short: overlaps.measure(station, rules, path).is_short(),
  }
}

// A hash of all that the report depends on and nothing else, so that an edit elsewhere in the
// station doesn't make a checker start again.
fn fingerprint(station: Layout, rules: Rules, path: Path, parts: Parts) -> Text {
  nodes = parts.nodes.map(node => (node, station.kind(node)))
  tracks = parts.tracks.map(name => {
    track = station.plan.tracks[name]
    (name, ["{track.from}", "{track.to}"].sorted(), track.length_m)
  })

  codec.hex(sha256.sha256(json.encode((copy rules, copy path.route, nodes, tracks))))
}
