// A station's layout: nodes, such as switches and signals, whose legs are joined by tracks.
import json { Json }
import /src/names { Name }

pub const max_nodes = 2_000

pub type Meters = Int where 0 <= it <= 1_000_000

// Which leg of a node. A signal is seen by vehicles that come in at `approach`.
pub type Label = toe | left | right | approach | beyond | a | b | c | d | end

// The legs by which a vehicle can leave a node, having come in by this one.
pub table exits(entry: Label) -> List<Label> {
  :toe            => [:left, :right]
  :left or :right => [:toe]
  :approach       => [:beyond]
  :beyond         => [:approach]
  :a              => [:b]
  :b              => [:a]
  :c              => [:d]
  :d              => [:c]
  :end            => []
}

// A vehicle never passes between a switch's branches, and can go back by any way that it can come.
claim not exits(:left).has(:right) and not exits(:right).has(:left)
claim every one: Label, other: Label { exits(one).has(other) == exits(other).has(one) }

// A vehicle leaves a node by another of that node's legs.
claim every shape: Shape, entry: Label, exit: Label {
  if labels(shape).has(entry) and exits(entry).has(exit) {
    exit != entry and labels(shape).has(exit)
  }
}

pub type Shape = switch | signal | crossing | joint | track_end

pub table labels(shape: Shape) -> List<Label> {
  :switch    => [:toe, :left, :right]
  :signal    => [:approach, :beyond]
  :crossing  => [:a, :b, :c, :d]
  :joint     => [:a, :b]
  :track_end => [:end]
}

// `can_protect` says whether a project's rules may count the kind. A distant signal can't show
// stop, and a boundary is where the track goes on outside the layout.
pub table Kind   | shape: Shape | can_protect: Bool {
  powered_switch | :switch      | true
  locked_switch  | :switch      | true
  hand_switch    | :switch      | true
  main_signal    | :signal      | true
  shunt_signal   | :signal      | true
  distant_signal | :signal      | false
  crossing       | :crossing    | false
  joint          | :joint       | false
  buffer_stop    | :track_end   | true
  boundary       | :track_end   | false
}

pub Kind is Json

// Written as "W1.left".
pub data Leg { node: Name, label: Label }

pub Leg is Shown {
  fn text(self) -> Text { "{@node}.{@label.name}" }
}

pub Leg is FromText {
  misfit = "must be a node and one of its legs, as in W1.left"

  fn read(text: Str) -> Leg? {
    (node, label) = text.cut_last('.')
    Leg { node: try Name.of(copy node), label: try Label.from_name(try label) }
  }
}

pub data Track is Json { from: Leg, to: Leg, length_m: Meters }

// A layout as a designer enters it, before it's been checked.
pub data Plan { nodes: Map<Name, Kind>, tracks: Map<Name, Track> }
pub Plan is Json { is_saved = true }

// What's wrong with a design, in words for its designer.
pub data Flaw { message: Text }

// A track as it's seen from one of its ends.
pub data Link { track: Name, far_end: Leg, length_m: Meters }

// A plan in which every leg of every node has exactly one track.
pub type Layout { pub readonly plan: Plan, pub readonly links: Map<Leg, Link> }
  claim every leg, link in @links { is_in_plan(@plan, leg, link) }
  claim every _, link in @links { has_leg(@plan, link.far_end) }
  claim every leg: Leg { @links.has(leg) == has_leg(@plan, leg) }
  claim every name, track in @plan.tracks { is_linked(@links, name, track) }

pub spec fn has_leg(plan: Plan, leg: Leg) -> Bool {
  plan.nodes.get(leg.node) is some(kind) and labels(kind.shape).has(leg.label)
}

pub spec fn is_in_plan(plan: Plan, leg: Leg, link: Link) -> Bool {
  plan.tracks.get(link.track) is some(track)
    and track.length_m == link.length_m
    and ((track.from == leg and track.to == link.far_end)
      or (track.to == leg and track.from == link.far_end))
}

pub spec fn is_linked(links: Map<Leg, Link>, name: Name, track: Track) -> Bool {
  track.from != track.to
    and links.get(track.from) == Link { track: name, far_end: track.to, length_m: track.length_m }
    and links.get(track.to) == Link { track: name, far_end: track.from, length_m: track.length_m }
}

// Every track joins two legs, and every leg has exactly one track.
spec fn is_flawless(plan: Plan) -> Bool {
  plan.nodes.size <= max_nodes
    and (every _, track in plan.tracks {
      track.from != track.to and has_leg(plan, track.from) and has_leg(plan, track.to)
    })
    and (every one, track in plan.tracks, other, rival in plan.tracks {
      one == other or not (rival.ends_at(track.from) or rival.ends_at(track.to))
    })
    and every leg: Leg {
      if has_leg(plan, leg) {
        any _, track in plan.tracks { track.ends_at(leg) }
      }
    }
}

pub spec fn Track.ends_at(self, leg: Leg) -> Bool { @from == leg or @to == leg }

pub fn Layout.new(take plan: Plan) -> Layout {
  claim succeeds == is_flawless(old plan)
  claim if succeeds { identical(result.plan, old plan) }

  if plan.nodes.size > max_nodes {
    fail Flaw { message: "a layout has at most {max_nodes} nodes" }
  }

  var links = Map<Leg, Link>()
  for name, track in plan.tracks {
    invariant every leg, link in links { is_in_plan(plan, leg, link) and not _rest.has(link.track) }
    invariant every leg, link in links { has_leg(plan, leg) and has_leg(plan, link.far_end) }
    invariant every done, laid in plan.tracks { _rest.has(done) or is_linked(links, done, laid) }

    check_free(plan, links, track.from)
    links[track.from] = Link { track: name, far_end: track.to, length_m: track.length_m }
    check_free(plan, links, track.to)
    links[track.to] = Link { track: name, far_end: track.from, length_m: track.length_m }
  }

  for node, kind in plan.nodes {
    invariant every leg: Leg {
      if has_leg(plan, leg) { _rest.has(leg.node) or links.has(leg) }
    }

    for label in labels(kind.shape) {
      leg = Leg { node, label }
      prove if is_flawless(plan) { links.has(leg) }
      if not links.has(leg) { fail Flaw { message: "{leg} has no track" } }
    }
  }

  Layout { plan, links }
}

fn check_free(plan: Plan, links: Map<Leg, Link>, leg: Leg) {
  claim succeeds == (has_leg(plan, leg) and not links.has(leg))

  kind = plan.nodes.get(leg.node) else fail Flaw { message: "there is no node {leg.node}" }
  if not labels(kind.shape).has(leg.label) {
    fail Flaw { message: "{leg.node} is a {kind.name}, which has no leg {leg.label.name}" }
  }

  if links.has(leg) { fail Flaw { message: "{leg} has more than one track" } }
}

pub fn Layout.kind(self, node: Name) -> Kind {
  @plan.nodes.get(node) else panic("every track ends at a node")
}

pub fn Layout.link(self, leg: Leg) -> read Link {
  @links.get(leg) else panic("every leg has a track")
}
