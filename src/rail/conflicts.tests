import ./path { Path }
import ./samples { crossover, layout_of, route_of, usual_rules }
import ./worlds { world_of }
import ./search

fn needs_of(routes: [Str]) -> List<Needs> {
  station = layout_of(crossover)
  List.filled_by(routes.size, at => {
    path = Path(station, route_of(routes[at]))
    steps = search.search(station, usual_rules(), path)
    Needs { route_id: at + 1, switches: settings.switch_settings(path, steps) }
  })
}

fn pairs_of(found: [Conflict]) -> List<(Int, Int)> {
  found.map(conflict => (conflict.first_route_id, conflict.second_route_id))
}

test "parallel routes agree, and each conflicts with the one that crosses over" {
  found = conflicts(needs_of(["A N2 N3", "C S2 S3", "A N2 X S3"]), Pair { first: 0, second: 0 }, 10)
  expect pairs_of(found) == [(1, 3), (2, 3)]
  expect found[1].switches.map(clash => "{clash.switch} {clash.first.purpose.name}")
    == ["W2 running", "W1 protection"]
}

test "two routes that share no track conflict if a switch has to protect both" {
  station = layout_of("""
    {crossover}, Y powered_switch, E boundary,
    X W1.right Y.left 20, X2 W2.right Y.right 20, X3 Y.toe E.end 100
    """)
  [north, south] = ["A N2 N3", "C S2 S3"].map(route => {
    path = Path(station, route_of(route))
    settings.switch_settings(path, search.search(station, usual_rules(), path))
  }) else panic("there are two")

  expect clashes(north, south) == [
    Clash {
      switch: "Y",
      first: Setting { position: :right, purpose: :protection },
      second: Setting { position: :left, purpose: :protection },
    },
  ]
}

test "pages of any size list each conflicting pair once, in order" (seed: u64) {
  world = world_of(seed)
  routes = List.filled_by(world.paths.size, at => {
    steps = search.search(world.station, world.rules, world.paths[at])
    Needs { route_id: at + 1, switches: settings.switch_settings(world.paths[at], steps) }
  })

  var expected = List<(Int, Int)>()
  for one in routes {
    for other in routes {
      differs = world.station.plan.nodes.any((node, _) => {
        positions = [one, other].filter_map(route => route.switches.get(node)?.position)
        positions.has(:left) and positions.has(:right)
      })

      if differs and one.route_id < other.route_id { expected.push((one.route_id, other.route_id)) }
    }
  }

  limit = each(1, 3, 100)
  var listed = List<(Int, Int)>(), after = Pair { first: 0, second: 0 }
  loop {
    found = page(routes, after, limit)
    expect found.items.size == min(limit, expected.size - listed.size)
    listed.extend(pairs_of(found.items))
    expect (found.next is none) == (listed.size == expected.size)
    after = found.next else break
  }

  expect listed == expected
}
