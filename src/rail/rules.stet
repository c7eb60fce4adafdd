// A project's rules about protection and overlaps, and what they make of one node.
import json { Json }
import ./layout { Kind, Label, Meters }
import ./path { Speed }

pub type ProtectingKinds = Set<Kind>
  where it.all(kind => kind.can_protect),
    "can only have switches, main and shunt signals, and buffer stops"

pub type Threshold = Int where 0 <= it <= 999

// A route that's faster than this, and ends at a signal, requires at least this much overlap.
pub data OverlapLength is Json { above_kmh: Threshold, length_m: Meters }

pub type OverlapLengths = List<OverlapLength>
  where it.size <= 10 and every j in 0..it.size, i in 0..j { it[i].above_kmh != it[j].above_kmh },
    "must have at most 10 entries, and no two with one above_kmh"

pub data Rules {
  protecting_kinds: ProtectingKinds,
  min_signal_distance_m: Meters,  // A vehicle that overruns a signal needs this much room.
  max_signal_speed_kmh: Speed,    // Signals don't protect a faster route.
  overlap_lengths: OverlapLengths = [],
}

// A fingerprint hashes this, so rules with no lengths are written as they were before there were
// any.
pub Rules is Json {
  is_saved = true
  omits_defaults = true
}

// The same rules, with their kinds in one fixed order, and their lengths by rising speed.
pub fn Rules.in_order(self) -> Rules {
  claim result == Rules { ..copy self, overlap_lengths: result.overlap_lengths }
  claim is_permutation(result.overlap_lengths, @overlap_lengths)

  kinds = Kind.all.filter(kind => @protecting_kinds.has(kind))
  overlap_lengths = @overlap_lengths.sorted_by(entry => entry.above_kmh)
  Rules { ..copy self, protecting_kinds: Set.of(kinds), overlap_lengths }
}

// The overlap that a route of this speed requires, if it ends at a signal.
pub fn Rules.overlap_at(self, speed_kmh: Speed) -> Meters {
  claim @is_greatest_below(speed_kmh, result)

  var greatest: Meters = 0
  for entry in @overlap_lengths {
    if entry.above_kmh < speed_kmh { greatest = max(greatest, entry.length_m) }
  }

  greatest
}

pub spec fn Rules.is_greatest_below(self, speed_kmh: Int, length_m: Int) -> Bool {
  (every entry in @overlap_lengths { entry.above_kmh >= speed_kmh or entry.length_m <= length_m })
    and (length_m == 0 or any entry in @overlap_lengths {
      entry.above_kmh < speed_kmh and entry.length_m == length_m
    })
}

pub type Effect = protects | open | goes_on

// What the search makes of a node that it has come to.
pub table Finding  | effect: Effect {
  diverts          | :protects
  stops            | :protects
  buffer_stop      | :protects
  boundary         | :open
  dead_end         | :open
  headshunt        | :open
  rejoins_route    | :open
  circles          | :open
  leads_on         | :goes_on
  not_counted      | :goes_on
  needed_both_ways | :goes_on
  faces_away       | :goes_on
  too_close        | :goes_on
  too_fast         | :goes_on
}

pub Finding is Json

claim every finding: Finding {
  (finding.effect == :protects) == (finding is (:diverts | :stops | :buffer_stop))
}

// A node as the search meets it. The search runs away from the route, so `entry` is the leg by
// which a vehicle would leave the node toward the route.
pub data Encounter {
  kind: Kind,
  entry: Label,
  distance_m: Int,
  is_past_toe: Bool,  // The way here passes a switch from a branch to its toe.
  is_on_route: Bool,
  is_reached_by_both_branches: Bool,
}

pub fn Rules.judge(self, speed_kmh: Speed, met: Encounter) -> Finding {
  spec counts = @protecting_kinds.has(met.kind) and not met.is_on_route
  claim (result == :diverts)
    == (counts
      and met.kind.shape == :switch
      and met.entry is (:left | :right)
      and not met.is_reached_by_both_branches)
  claim (result == :stops)
    == (counts
      and met.kind.shape == :signal
      and met.entry == :beyond
      and speed_kmh <= @max_signal_speed_kmh
      and met.distance_m >= @min_signal_distance_m)
  claim (result == :buffer_stop) == (counts and met.kind == :buffer_stop and not met.is_past_toe)
  claim (result == :headshunt) == (counts and met.kind == :buffer_stop and met.is_past_toe)
  claim (result.effect == :open)
    == (met.is_on_route
      or met.kind == :boundary
      or (met.kind == :buffer_stop and result != :buffer_stop))

  if met.is_on_route { return :rejoins_route }

  is_counted = @protecting_kinds.has(met.kind)
  match met.kind.shape {
    :crossing | :joint => :leads_on
    :track_end if met.kind == :boundary => :boundary
    :track_end if not is_counted => :dead_end
    :track_end => if met.is_past_toe { :headshunt } else { :buffer_stop }
    :switch if met.entry is not (:left | :right) => :leads_on
    :switch if not is_counted => :not_counted
    :switch => if met.is_reached_by_both_branches { :needed_both_ways } else { :diverts }
    :signal if met.entry != :beyond => :faces_away
    :signal if not is_counted => :not_counted
    :signal if speed_kmh > @max_signal_speed_kmh => :too_fast
    :signal => if met.distance_m < @min_signal_distance_m { :too_close } else { :stops }
  }
}
