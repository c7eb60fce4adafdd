// How a route needs switches and signals to be set.
import json { Json }
import /src/names { Name }
import ./layout { Label, Leg }
import ./path { Passage, Path }
import ./search { Step }

pub type Position = left | right
pub type Purpose = running | overlap | protection
pub data Setting is Json { position: Position, purpose: Purpose }

pub fn Position.opposite(self) -> Position {
  if self == :left { :right } else { :left }
}

pub spec fn branch(position: Position) -> Label {
  if position == :left { :left } else { :right }
}

// The switches of the route and its overlap lie the way that those run, each switch that's named as
// protection lies away from the branch that it protects, and nothing else is set.
pub spec fn are_just_those_needed(
  settings: Map<Name, Setting>,
  path: Path,
  steps: Map<Leg, Step>,
) -> Bool {
  (every passage in path.passages, position: Position {
    if runs_over(passage, position) {
      settings.get(passage.node) is some(setting)
        and setting.position == position
        and setting.purpose != :protection
        and (setting.purpose == :overlap) == passage.is_in_overlap
    }
  })
    and (every leg, step in steps {
      if step.finding == :diverts {
        settings.get(leg.node) is some(setting)
          and setting.purpose == :protection
          and branch(setting.position) != leg.label
      }
    })
    and every switch, setting in settings { is_needed(path, steps, switch, setting) }
}

spec fn is_needed(path: Path, steps: Map<Leg, Step>, switch: Name, setting: Setting) -> Bool {
  match setting.purpose {
    :running | :overlap => any passage in path.passages {
      passage.node == switch and runs_over(passage, setting.position)
    }
    :protection => any leg, step in steps { leg.node == switch and step.finding == :diverts }
  }
}

spec fn runs_over(passage: Passage, position: Position) -> Bool {
  passage.entry == branch(position) or passage.exit == branch(position)
}

pub fn switch_settings(path: Path, steps: Map<Leg, Step>) -> Map<Name, Setting> {
  proved require search.diverts_once(path, steps)
  claim are_just_those_needed(result, path, steps)

  var settings = Map<Name, Setting>()
  for passage in path.passages {
    position: Position = match (passage.entry, passage.exit) {
      (:left, _) | (_, :left) => :left
      (:right, _) | (_, :right) => :right
      else => continue
    }

    purpose: Purpose = if passage.is_in_overlap { :overlap } else { :running }
    settings[passage.node] = Setting { position, purpose }
  }

  for leg, step in steps {
    if step.finding != :diverts { continue }
    position: Position = if leg.label == :left { :right } else { :left }
    settings[leg.node] = Setting { position, purpose: :protection }
  }

  settings
}

pub spec fn are_just_those_that_stop(signals: [Name], steps: Map<Leg, Step>) -> Bool {
  (every leg, step in steps {
    if step.finding == :stops { signals.has(leg.node) }
  })
    and every signal in signals {
      any leg, step in steps { leg.node == signal and step.finding == :stops }
    }
}

pub fn signals_at_stop(steps: Map<Leg, Step>) -> List<Name> {
  claim are_just_those_that_stop(result, steps)

  steps.filter_map((leg, step) => if step.finding == :stops { copy leg.node } else { none })
}
