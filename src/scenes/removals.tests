// Staff remove a designer or a checker, and nothing more that they sent is saved.
import random
import tasks
import server/db
import server/scenarios { set_peer, wait }
import server/test_db
import /src/main { with_server }
import /src/rail/samples { plan_of, trapped_yard }
import ./helpers/bodies { outcome_of, station_body }
import ./helpers/tables { approve_in_sql, holding, saved_rows }
import ./helpers/teams { Team, add_person, add_team }
import ./helpers/yards { Yard, add_yard }

with main

// ## Once they have left

test "an approval stands after its checker leaves, and another checker can revoke it" {
  with_server(() => {
    (team, next) = (add_team(), add_person("next"))
    route = team.add_route(team.add_station(), "A N2 N3")
    seen = team.read(route)
    expect team.approve(seen).status() == 201
    expect team.remove(team.checker) == 204
    expect team.join(next, "checker") == 204
    expect next.client.get(route).json_at("is_approved") == "true"
    expect team.revoke(route) == 404
    expect next.client.delete("{route}/approval").status() == 204
    expect team.approve(seen).status() == 404
    expect next.client.get("{route}/approvals").int_at("items.0.withdrawn_by") == next.id
  })
}

test "a removed designer's repeat gets 404, and its first reply once they're added again" {
  with_server(() => {
    Yard { team, station, .. } = add_yard(add_team())
    keyed = team.designer.client.with_header("idempotency-key", "k")
    renamed = station_body(plan_of(trapped_yard), "Bray", revision: 1)
    first = keyed.put(station, renamed)
    expect first.status() == 200 and first.int_at("revision") == 2

    expect team.remove(team.designer) == 204
    expect keyed.put(station, renamed).status() == 404
    expect team.join(team.designer, "designer") == 204
    again = keyed.put(station, renamed)
    expect again.status() == 200 and again.body == first.body
    expect team.checker.client.get(station).int_at("revision") == 2
  })
}

test "the database itself takes no approval from a checker who has left" {
  with_server(() => {
    team = add_team()
    _ = team.add_route(team.add_station(), "A N2 N3")
    expect team.remove(team.checker) == 204
    with db.Pool = db.new_pool(), db.Db = test_db.of_scene() {
      expect approve_in_sql(team.checker) fails _
      expect team.join(team.checker, "checker") == 204
      expect approve_in_sql(team.checker) == 1
      expect approve_in_sql(team.checker) fails _
    }
  })
}

// ## While they write

test "an approval that races with its checker's removal is saved, or else gets 404" {
  with_server(() => {
    yard = add_yard(add_team())
    Team { designer, checker, .. } = yard.team
    statuses = simulate(only: [], () => tasks.map_index(2, at => {
      if at == 0 { return yard.approve_many([yard.to_b]).status() }
      yard.team.remove(checker)
    }))

    expect statuses[0] is 200 | 404 and statuses[1] == 204
    expect designer.client.get("{yard.station}/approvals").int_at("items.size")
      == if statuses[0] == 200 { 1 } else { 0 }
  })
}

test "a designer's removal doesn't wait for their edit, which gets 404 and isn't saved" {
  edited = each("layout", "rules")
  with_server(() => {
    yard = add_yard(add_team())
    expect outcome_of(yard.approve_many([yard.to_b])) == "1; "
    _ = tasks.map_index(2, at => {
      if at == 0 {
        return holding(:approvals_of(yard.to_b.route_id), () => {
          wait(2s)
          expect yard.team.remove(yard.team.designer) == 204
        })
      }

      wait(1s)
      expect yard.edit_design(edited).status() == 404
    })

    expect yard.team.read(yard.to_b.url) == yard.to_b and yard.are_approved()[0]
  })
}

test "whatever someone sent, it gets 404 if they're removed while it waits for its turn" {
  with_server(() => {
    yard = add_yard(add_team())
    expect outcome_of(yard.approve_many([yard.to_b])) == "1; "
    (writes, before) = (yard.writes(), saved_rows())
    (person, (method, url, body)) = writes[each(0..writes.size)]
    _ = tasks.map_index(2, task => {
      if task == 0 {
        return holding(:turn, () => {
          wait(2s)
          expect yard.team.remove(person) == 204
        })
      }

      wait(1s)
      expect person.client.call(method, url, body).status() == 404
    })

    expect saved_rows() == before
  })
}

// The database is slow enough that the removal can fall between any two of the write's statements.
test "whenever someone is removed, their write is saved before that's answered, or gets 404" (
  seed: u64,
) {
  set_time_limit(120s)
  var rng = random.new(seed)
  (write_after, remove_after) = (1_000 + rng.below(300), 1_000 + rng.below(2_000))
  with_server(() => {
    yard = add_yard(add_team())
    expect outcome_of(yard.approve_many([yard.to_b])) == "1; "
    (writes, before) = (yard.writes(), saved_rows())
    (person, (method, url, body)) = writes[rng.below(writes.size)]
    set_peer("sql", :slow(100ms))
    (written, (removed, when_removed)) = tasks.all(
      () => {
        wait(Duration.from_ms(write_after))
        person.client.call(method, url, body).status()
      },
      () => {
        wait(Duration.from_ms(remove_after))
        (yard.team.remove(person), saved_rows())
      },
    )

    set_peer("sql", :ok)
    expect removed == 204 and saved_rows() == when_removed
    expect written is 200 | 201 | 204 | 404 | 409
    expect (saved_rows() != before) == (written < 300)
  })
}

test "a removal waits for its member's write that's already committing, and for no other" {
  with_server(() => {
    (yard, south) = (add_yard(add_team("north")), add_team("south"))
    expect south.join(yard.team.designer, "designer") == 204
    expect outcome_of(yard.approve_many([yard.to_b])) == "1; "
    (_, edited, when_removed) = tasks.all(
      () => holding(:commits, () => {
        wait(3s)
        expect south.remove(yard.team.designer) == 204 and yard.are_approved()[0]
      }),
      () => {
        wait(1s)
        yard.lengthen_t4().status()
      },
      () => {
        wait(2s)
        expect yard.team.remove(yard.team.designer) == 204
        saved_rows()
      },
    )

    expect edited == 200 and saved_rows() == when_removed
  })
}
