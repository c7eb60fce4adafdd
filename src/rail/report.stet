// Puts together what a checker is shown of one route.
import codec
import json { Json }
import sha256
import /src/names { Name }
import ./approaches { Approach }
import ./edits { Parts }
import ./layout { Layout, Leg }
import ./path { Path }
import ./rules { Finding, Rules }
import ./search
import ./settings { Setting }

pub data Searched is Json { track: Name, to: Leg, distance_m: Int, finding: Finding }

pub data Report is Json {
  fingerprint: Text,
  switches: Map<Name, Setting>,
  signals_at_stop: List<Name>,
  approaches: List<Approach>,
  searched: List<Searched>,
}

pub fn report(station: Layout, rules: Rules, path: Path) -> Report {
  steps = search.search(station, rules, path)
  Report {
    fingerprint: fingerprint(station, rules, path, edits.footprint(path, steps)),
    switches: settings.switch_settings(path, steps),
    signals_at_stop: settings.signals_at_stop(steps),
    approaches: approaches.approaches(station, path, steps),
    searched: steps.map((to, step) => {
      Searched { track: step.track, to, distance_m: step.distance_m, finding: step.finding }
    }),
  }
}

pub fn Report.open_approaches(self) -> List<Leg> {
  @approaches.filter(approach => approach.is_open).map(approach => approach.side)
}

// A hash of all that the report depends on and nothing else, so that an edit elsewhere in the
// station doesn't make a checker start again.
fn fingerprint(station: Layout, rules: Rules, path: Path, parts: Parts) -> Text {
  nodes = parts.nodes.map(node => (node, station.kind(node)))
  tracks = parts.tracks.map(name => {
    track = station.plan.tracks[name]
    (name, ["{track.from}", "{track.to}"].sorted(), track.length_m)
  })

  codec.hex(sha256.sha256(json.encode((copy rules, copy path.route, nodes, tracks))))
}
