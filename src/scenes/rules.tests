// Designers set their project's rules. What that does to approvals is in withdrawals.tests.
import json
import tasks
import /src/main { with_server }
import /src/rail/layout
import /src/rail/rules { Rules }
import /src/rail/samples { headshunt, lengths_of, usual_rules }
import ./helpers/bodies { rules_body }
import ./helpers/teams { add_person, add_team, admin }

with main

test "nothing counts as protection until a designer says so" {
  with_server(() => {
    (team, stranger) = (add_team(), add_person("stranger"))
    (url, usual) = ("{team.project}/rules", rules_body(usual_rules(), 1))
    expect team.checker.client.get(url).int_at("protecting_kinds.size") == 0
    expect team.checker.client.get(url).json_at("overlap_lengths") == "[]"
    expect team.checker.client.put(url, usual).status() == 403
    expect stranger.client.put(url, usual).status() == 404 and admin().get(url).status() == 404
    expect team.designer.client.put(url, `{"protecting_kinds":[],"revision":1}`).status() == 400
    expect team.designer.client.put(url, usual).status() == 200
    expect team.checker.client.get(url).body == rules_body(usual_rules(), 2)
    expect team.remove(team.checker) == 204
    expect team.checker.client.get(url).status() == 404
  })
}

test "rules with an unknown field, or a kind that can't protect, are refused" {
  with_server(() => {
    team = add_team()
    body = rules_body(usual_rules(), 1)
    for bad in [body.replace("\{", `{"extra":1,`), body.replace("main_signal", "joint")] {
      expect team.designer.client.put("{team.project}/rules", bad).status() == 400
    }
  })
}

test "the rules need their overlap lengths, within the limits and one for each speed" {
  with_server(() => {
    team = add_team()
    (url, designer) = ("{team.project}/rules", team.designer.client)
    body = rules_body(usual_rules(), 1)
    most = List.filled_by(10, n => (999 - 111 * n, if n == 0 { 1_000_000 } else { n - 1 }))
    for pairs in [
      [(60, 200), (40, 100), (60, 100)],
      [(60, 200), (60, 200)],
      [(-1, 0)],
      [(1_000, 0)],
      [(0, -1)],
      [(0, 1_000_001)],
      most + [(1, 1)],
    ] {
      entries = pairs.map(((above, length)) => "\{\"above_kmh\":{above},\"length_m\":{length}}")
      expect designer.put(url, body.replace("[]", "[{entries.join(",")}]")).status() == 400
    }

    for bad in ["", `"overlap_lengths":null,`, `"overlap_lengths":[{"above_kmh":60}],`] {
      expect designer.put(url, body.replace(`"overlap_lengths":[],`, bad)).status() == 400
    }

    expect team.set_rules(Rules { ..usual_rules(), overlap_lengths: lengths_of(most) }).status()
      == 200
    expect designer.get(url).json_at("overlap_lengths") == json.encode(lengths_of(most.reversed()))
  })
}

test "rules from an old revision change nothing, and a revision alone withdraws nothing" {
  with_server(() => {
    (team, other) = (add_team(), add_person("other"))
    expect team.join(other, "designer") == 204
    (url, station) = ("{team.project}/rules", team.add_station(headshunt))
    route = team.add_route(station, "A T2 T3", 120, "A to East")
    expect other.client.get(url).int_at("revision") == 2

    raised = Rules { ..usual_rules(), min_signal_distance_m: 100 }
    saved = team.designer.client.put(url, rules_body(raised, 2))
    expect saved.status() == 200 and saved.body == `{"revision":3}`
    expect team.approve(team.read(route), "Agreed.").status() == 201
    seen = team.read(route)

    for revision in [2, 4, 0, -1, Int.max_value()] {
      for rules in [usual_rules(), raised] {
        refused = other.client.put(url, rules_body(rules, revision))
        expect refused.status() == 409 and refused.text_at("code") == "stale"
      }
    }

    expect other.client.put(url, rules_body(raised, 3).replace(`,"revision":3`, "")).status() == 400
    shown = other.client.get(url).body
    expect shown == rules_body(raised, 3) and team.is_approved(route)
    expect other.client.put(url, shown).int_at("revision") == 4
    expect team.read(route) == seen and team.is_approved(route)
  })
}

// One of them may change nothing but the revision.
test "of two edits from the same revision of the rules, only one is saved" {
  distances: List<layout.Meters> = [each(50, 60), 100]
  with_server(() => {
    team = add_team()
    expect team.set_rules(usual_rules()).status() == 200
    url = "{team.project}/rules"
    edits = distances.map(min_signal_distance_m => Rules { ..usual_rules(), min_signal_distance_m })
    statuses = simulate(only: [], () => {
      tasks.map_index(2, at => team.designer.client.put(url, rules_body(edits[at], 2)).status())
    })

    expect statuses.sorted() == [200, 409]
    expect team.checker.client.get(url).body
      == rules_body(edits[if statuses[0] == 200 { 0 } else { 1 }], 3)
  })
}
