// How a route needs switches and signals to be set.
import json { Json }
import /src/names { Name }
import ./layout { Leg }
import ./path { Path }
import ./search { Step }

pub type Position = left | right
pub type Purpose = running | protection
pub data Setting is Json { position: Position, purpose: Purpose }

pub fn Position.opposite(self) -> Position {
  if self == :left { :right } else { :left }
}

pub fn switch_settings(path: Path, steps: Map<Leg, Step>) -> Map<Name, Setting> {
  proved require search.diverts_once(steps)

  // A switch that's named as protection doesn't lie toward the branch that it protects.
  claim every leg, step in steps {
    if step.finding == :diverts {
      result.get(leg.node) is some(setting)
        and setting.purpose == :protection
        and setting.position == if leg.label == :left { Position.right } else { Position.left }
    }
  }

  var settings = Map<Name, Setting>()
  for passage in path.passages {
    position: Position = match (passage.entry, passage.exit) {
      (:left, _) | (_, :left) => :left
      (:right, _) | (_, :right) => :right
      else => continue
    }

    settings[passage.node] = Setting { position, purpose: :running }
  }

  for leg, step in steps {
    if step.finding != :diverts { continue }
    position: Position = if leg.label == :left { :right } else { :left }
    settings[leg.node] = Setting { position, purpose: :protection }
  }

  settings
}

pub fn signals_at_stop(steps: Map<Leg, Step>) -> List<Name> {
  claim every leg, step in steps {
    if step.finding == :stops { result.has(leg.node) }
  }

  steps.filter_map((leg, step) => if step.finding == :stops { copy leg.node } else { none })
}
