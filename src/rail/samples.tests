// Layouts and rules for the tests.
import /src/names { Name }
import ./layout { Kind, Layout, Leg, Meters, Plan, Track }
import ./path { Route, Speed, TrackNames }
import ./rules { OverlapLength, OverlapLengths, Rules }

pub fn name(text: Str) -> Name { Name.of(copy text) else panic("a sample's name is valid") }

pub fn leg(text: Str) -> Leg { Leg.read(text) else panic("a sample's leg is valid") }

// Reads entries such as "W1 hand_switch" and "T1 S1.beyond W1.toe 50", which are split at commas.
// A later entry replaces an earlier one of the same name.
pub fn plan_of(entries: Str) -> Plan {
  var plan = Plan { nodes: Map(), tracks: Map() }
  for entry in entries.split(',') {
    match entry.words().list() {
      [node, kind] => plan.nodes[name(node)] = Kind.from_name(kind) else panic("unknown kind")
      [track, from, to, length] => {
        length_m = Meters.of(length.to_int() else panic("not a number")) else panic("too long")
        plan.tracks[name(track)] = Track { from: leg(from), to: leg(to), length_m }
      }
      else => panic("an entry is a node or a track")
    }
  }

  plan
}

pub fn layout_of(entries: Str) -> Layout { Layout(plan_of(entries)) }

// Reads a start signal, its tracks and any overlap, as in "A N2 N3" or "A N2 N3 + N4".
pub fn route_of(words: Str, speed_kmh: Speed = 80) -> Route {
  (own, beyond) = words.cut('+')
  names = own.words().map(word => name(word))
  overlap = (beyond else "").words().map(word => name(word))
  tracks = TrackNames.of(copy names[1..]) else panic("a sample route has tracks")
  Route { start: names[0], tracks, speed_kmh, overlap }
}

pub fn usual_rules() -> Rules {
  Rules {
    protecting_kinds: Set.of([Kind.powered_switch, Kind.main_signal, Kind.buffer_stop]),
    min_signal_distance_m: 50,
    max_signal_speed_kmh: 160,
  }
}

pub fn stricter_rules() -> Rules { Rules { ..usual_rules(), min_signal_distance_m: 51 } }

// Buffer stops don't count in these. `lengths` are as for `lengths_of`.
pub fn overlap_rules(lengths: [(Int, Int)] = [(40, 100), (60, 200)]) -> Rules {
  Rules {
    ..usual_rules(),
    protecting_kinds: Set.of([Kind.powered_switch, Kind.main_signal]),
    overlap_lengths: lengths_of(lengths),
  }
}

// Each pair is an `above_kmh` and a `length_m`.
pub fn lengths_of(pairs: [(Int, Int)]) -> OverlapLengths {
  entries = pairs.map(((above_kmh, length_m)) => OverlapLength { above_kmh, length_m })
  OverlapLengths.of(entries) else panic("a sample's lengths are valid")
}

// Two lines with a crossover. Each signal is for trains that run from left to right.
//
//   NW --N1-- A --N2-- W1 --N3-- B --N4-- NE
//                        \
//                         X
//                          \
//   SW --S1-- C ----S2----- W2 --S3-- D --S4-- SE
pub const crossover: Str = """
  NW boundary, A main_signal, W1 powered_switch, B main_signal, NE boundary,
  SW boundary, C main_signal, W2 powered_switch, D main_signal, SE buffer_stop,
  N1 NW.end A.approach 500, N2 A.beyond W1.toe 50, N3 W1.left B.approach 300, N4 B.beyond NE.end 500,
  S1 SW.end C.approach 500, S2 C.beyond W2.left 80, S3 W2.toe D.approach 300, S4 D.beyond SE.end 20,
  X W1.right W2.right 40
  """

// Wagons from the yard are shunted in at Stop, and come back. The route is "A T2 T3".
//
//   West --T1-- A --T2-- W1 --T3-- East
//                          \
//                           T4
//                            \
//             Yard --T5------ W2 --T6-- Stop
pub const headshunt: Str = """
  West boundary, East boundary, Yard boundary, A main_signal, W1 powered_switch, W2 hand_switch,
  Stop buffer_stop,
  T1 West.end A.approach 500, T2 A.beyond W1.toe 50, T3 W1.left East.end 600,
  T4 W1.right W2.right 40, T5 Yard.end W2.left 200, T6 W2.toe Stop.end 80
  """

// A line with a yard. W2 protects the route "A T2 T3", and both sides of "A T2 T4 T6" are open.
//
//   West --T1-- A --T2-- W1 --T3-- B --T7-- East
//                          \
//                           T4
//                            \
//             Stop --T5------ W2 --T6-- Yard
pub const trapped_yard: Str = """
  West boundary, East boundary, Yard boundary, A main_signal, B main_signal, W1 powered_switch,
  W2 powered_switch, Stop buffer_stop,
  T1 West.end A.approach 500, T2 A.beyond W1.toe 50, T3 W1.left B.approach 600,
  T4 W1.right W2.right 40, T5 Stop.end W2.left 30, T6 W2.toe Yard.end 200, T7 B.beyond East.end 400
  """

// The route "A N2 M N3" passes two switches, whose sides lead to the two branches of Y.
//
//   NW --N1-- A --N2-- W1 --M-- W2 --N3-- B --N4-- NE
//                        \      /
//                         L    R
//                          \  /
//                           Y --Y1-- C --Y2-- SE
pub const triangle: Str = """
  NW boundary, A main_signal, W1 powered_switch, W2 powered_switch, B main_signal, NE boundary,
  Y powered_switch, C main_signal, SE boundary,
  N1 NW.end A.approach 500, N2 A.beyond W1.toe 50, M W1.left W2.right 100, N3 W2.toe B.approach 300,
  N4 B.beyond NE.end 500, L W1.right Y.left 20, R W2.left Y.right 70, Y1 Y.toe C.beyond 30,
  Y2 C.approach SE.end 500
  """

// A line with a passing loop. The route "A T2 T3" ends at B, and "T4 T5" is an overlap for it.
//
//   West --T1-- A --T2-- W1 ------T3------ B --T4-- W2 --T5-- J --T6-- East
//                          \                       /
//                           T7-- D ---T8--- C ---T9
pub const passing_loop: Str = """
  West boundary, East boundary, A main_signal, B main_signal, C main_signal, D main_signal,
  W1 powered_switch, W2 powered_switch, J joint,
  T1 West.end A.approach 500, T2 A.beyond W1.toe 50, T3 W1.left B.approach 600,
  T4 B.beyond W2.left 80, T5 W2.toe J.a 120, T6 J.b East.end 500,
  T7 W1.right D.beyond 60, T8 D.approach C.approach 500, T9 C.beyond W2.right 70
  """
