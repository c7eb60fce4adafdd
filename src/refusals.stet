// Decides whether a route may be approved, whether it's sent alone or among many.
import error
import json { Json }
import unicode
import ./rail/layout { Flaw, Layout }
import ./rail/overlaps
import ./rail/path { Path }
import ./rail/report
import ./rail/rules { Rules }
import ./routes { Saved }
import ./wire

// This is only for new waivers. One that was saved earlier may have nothing to read.
pub type Waiver = Text
  where it.size <= 10_000 and it.chars.any(is_readable),
    "must give a reason, in at most 10,000 bytes"

// A few letters are invisible, such as the Hangul filler U+3164.
fn is_readable(char: Char) -> Bool {
  (unicode.is_letter(char) or unicode.is_digit(char)) and not unicode.is_default_ignorable(char)
}

// What a checker sends to approve a route. A name is no part of a fingerprint, so they may send the
// one that they read.
pub data Decision is Json { fingerprint: Text, route_name: Text? = none, waiver: Waiver? = none }

pub type Refusal = approved | flawed(Flaw) | stale | open | short | open_and_short

// Returns the first reason to refuse that fits, or none if the route may be approved.
pub fn judge(layout: Layout, rules: Rules, saved: Saved, decision: Decision) -> Refusal? {
  claim if saved.is_approved {
    result is some(:approved)
  } else if Path(layout, saved.route()) fails _ {
    result is some(:flawed(_))
  }

  claim if not saved.is_approved and Path(layout, saved.route()) returns path {
    if report.report(layout, rules, path) returns shown {
      if decision.fingerprint != shown.fingerprint
          or (decision.route_name is not none and decision.route_name != saved.name) {
        result is some(:stale)
      } else if decision.waiver is none
          and (shown.is_overlap_short or any approach in shown.approaches { approach.is_open }) {
        result is some(:open | :short | :open_and_short)
      } else {
        result is none
      }
    }
  }

  // Whatever a report says, a short overlap is never let through without a waiver.
  claim if result is none and decision.waiver is none {
    not overlaps.falls_short(layout.plan, rules, saved.route())
  }

  if saved.is_approved { return :approved }
  path = Path(layout, saved.route()) catch flaw { return :flawed(flaw) }
  current = report.gist(layout, rules, path)
  if decision.fingerprint != current.fingerprint { return :stale }
  if decision.route_name is some(name) and name != saved.name { return :stale }
  if decision.waiver is not none { return none }
  match (current.is_open, current.is_overlap_short) {
    (true, true) => :open_and_short
    (true, false) => :open
    (false, true) => :short
    (false, false) => none
  }
}

// What a call for one route fails with.
pub fn Refusal.failure(self) -> error.Error {
  match self {
    :approved => error.conflict("the route is already approved", code: "approved")
    :flawed(flaw) => wire.flawed(flaw)
    :stale => error.conflict("the design has changed since it was read", code: "stale")
    :open => needs_waiver("an approach is open")
    :short => needs_waiver("the overlap is short")
    :open_and_short => needs_waiver("an approach is open, and the overlap is short")
  }
}

fn needs_waiver(why: Literal) -> error.Error { error.conflict("{why}", code: "needs_waiver") }

// What a call for many routes says of one that it skips.
pub type Skip = not_found | approved | flawed | stale | needs_waiver

pub fn Refusal.skip(self) -> Skip {
  claim (result == :approved) == (self is :approved)
  claim (result == :flawed) == (self is :flawed(_))
  claim (result == :stale) == (self is :stale)
  claim result != :not_found

  match self {
    :approved => :approved
    :flawed(_) => :flawed
    :stale => :stale
    :open | :short | :open_and_short => :needs_waiver
  }
}
