// An open approach or a short overlap needs a waiver, which an auditor can read.
import random
import unicode
import /src/main { with_server }
import /src/rail/samples { headshunt, overlap_rules, passing_loop }
import ./helpers/teams { add_team }
import ./helpers/yards { Yard, add_yard }

with main

// Returns whether "A to Yard" is approved with this waiver, and leaves it unapproved.
fn Yard.accepts(self, waiver: Str) -> Bool {
  before = @approvals().body
  status = @team.approve(@to_yard, waiver).status()
  if status == 400 {
    expect @approvals().body == before
    return false
  }

  expect status == 201 and @approvals().text_at("items.0.waiver") == waiver
  expect @team.revoke(@to_yard.url) == 204
  true
}

// Returns the characters that have one of Unicode's properties, as ranges from first to last.
fn ranges_of(property: Str) -> List<(Int, Int)> {
  bounds = unicode.property_ranges(property) else panic("Unicode has that property")
  List.filled_by(bounds.size / 2, at => (bounds[2 * at], bounds[2 * at + 1]))
}

fn random_char(edit rng: random.Rng, properties: [Str]) -> Char {
  ranges = ranges_of(properties[rng.below(properties.size)])
  (first, last) = ranges[rng.below(ranges.size)]
  Char.of(u32(first + rng.below(last - first + 1))) else panic("none of these is a surrogate")
}

// ## When one is needed

test "a route with an open approach needs a waiver" {
  with_server(() => {
    team = add_team()
    route = team.add_route(team.add_station(), "A N2 X S3")
    expect team.approve(team.read(route)).text_at("code") == "needs_waiver"
    expect team.approve(team.read(route), " ").status() == 400
    expect team.approve(team.read(route), "The line is one way.").status() == 201
    expect team.checker.client.get("{route}/approvals").text_at("items.0.waiver")
      == "The line is one way."
  })
}

test "a headshunt is open, so it needs a waiver" {
  with_server(() => {
    team = add_team()
    station = team.add_station(headshunt)
    route = team.add_route(station, "A T2 T3", 120, "A to East")
    expect team.checker.client.get(route).json_at("report.approaches")
      == `[{"side":"W1.right","is_in_overlap":false,"is_open":true,"ends":[{"at":"Stop.end","finding":"headshunt","distance_m":120}]}]`
    expect team.checker.client.get("{station}/routes").json_at("items.0.open_approaches")
      == `["W1.right"]`

    refused = team.approve(team.read(route))
    expect refused.status() == 409 and refused.text_at("code") == "needs_waiver"
    expect team.approve(team.read(route), "Nothing is shunted here.").status() == 201
  })
}

test "a short overlap needs a waiver, even if no approach is open" {
  with_server(() => {
    team = add_team()
    (station, route) = team.add_passing_loop("{passing_loop}, T5 W2.toe J.a 119")
    expect team.overlap_of(station, route) == "199 of 200, short"
    expect team.checker.client.get("{station}/routes").json_at("items.0.open_approaches") == "[]"
    refused = team.approve(team.read(route))
    expect refused.status() == 409 and refused.text_at("code") == "needs_waiver"
    expect refused.text_at("error") == "the overlap is short"
    expect team.approve(team.read(route), "It's uphill.").status() == 201
  })
}

test "an open approach of the overlap alone needs a waiver, and the refusal gives every reason" {
  with_server(() => {
    team = add_team()
    (station, route) = team.add_passing_loop("{passing_loop}, C distant_signal")
    expect team.checker.client.get("{station}/routes").json_at("items.0.open_approaches")
      == `["W2.right"]`
    expect team.approve(team.read(route)).text_at("code") == "needs_waiver"
    expect team.approve(team.read(route)).text_at("error") == "an approach is open"
    expect team.set_rules(overlap_rules([(0, 201)])).status() == 200
    expect team.approve(team.read(route)).text_at("code") == "needs_waiver"
    expect team.approve(team.read(route)).text_at("error")
      == "an approach is open, and the overlap is short"
    expect team.approve(team.read(route), "Agreed.").status() == 201
  })
}

// ## What one has to say

test "a waiver needs a letter or a digit, and is saved as it was sent" {
  with_server(() => {
    yard = add_yard(add_team())
    for waiver in [
      "\u{200B}",
      "\u{FEFF}",
      "\u{1}",
      "\u{3164}",
      "\u{2800}",
      "\u{301}",
      ". -",
      ".",
      "",
    ] {
      expect not yard.accepts(waiver)
    }

    for waiver in ["Agreed.", "42", "了承", "\u{200B}Agreed", " \u{663}\n"] {
      expect yard.accepts(waiver)
    }

    expect yard.accepts("é".repeat(5_000)) and not yard.accepts("é".repeat(5_000) + ".")
  })
}

test "a waiver that isn't needed is checked first, and saved, like any other" {
  with_server(() => {
    yard = add_yard(add_team())
    expect yard.team.approve(yard.to_b, ".").status() == 400
    expect yard.team.approve(yard.to_b, "Seen on site.").status() == 201
    expect yard.approvals().text_at("items.0.waiver") == "Seen on site."
    expect yard.team.approve(yard.to_b, ".").status() == 400
  })
}

// Postgres can't save a NUL, so a waiver that has one is refused even if it has a letter.
test "no marks, signs or invisible characters make a waiver, and any letter or digit does" (
  seed: u64,
) {
  set_time_limit(120s)
  var rng = random.new(seed), unreadable = ""
  for _ in 0..=rng.below(4) {
    unreadable.push_char(random_char(edit rng, [
      "DI", "Cc", "Cf", "Co", "Cn", "Z", "M", "P", "S", "Nl", "No",
    ]))
  }

  fillers = ["\u{115F}", "\u{1160}", "\u{3164}", "\u{FFA0}"]  // These are letters, but invisible.
  readable = "{random_char(edit rng, ["L", "Nd"])}"
  with_server(() => {
    yard = add_yard(add_team())
    expect not yard.accepts(unreadable) and not yard.accepts(unreadable + fillers.join(""))
    for waiver in [unreadable + readable, readable + unreadable] {
      expect yard.accepts(waiver)
        == (not fillers.any(filler => filler == readable) and not unreadable.has(0))
    }
  })
}
