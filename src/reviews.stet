// What checkers read. It's worked out from the design for each request, so it's never out of date.
import format
import json { Json }
import server/db { Page }
import server/http
import server/verbs { Verbs }
import ./access { Member }
import ./projects
import ./rail/approaches
import ./rail/conflicts { Conflict, Needs, Pair }
import ./rail/overlaps
import ./rail/search
import ./rail/settings
import ./rail/layout { Layout, Leg }
import ./rail/path { Path }
import ./rail/report { Report }
import ./rail/rules { Rules }
import ./routes { Saved }
import ./stations
import ./wire { Paging }

pub fn add_routes(edit router: http.Router<Text>) {
  // At the limits a report is about 90 MB of JSON, and the conflicts compare two million settings.
  router.with(http.Options { cpu: 2s, memory: 512 << 20 }, large => {
    large.read("GET /projects/:project/stations/:station/routes", list_routes)
    large.read("GET /projects/:project/stations/:station/routes/:route", show_route)
    large.read("GET /projects/:project/stations/:station/conflicts", list_conflicts)
  })
}

// A layout edit can break a route. It then has a flaw in place of a report.
data Review { route: format.Flat<Saved>, flaw: Text? = none, report: Report? = none }
Review is Json { writes_null = true }

fn review(layout: Layout, rules: Rules, saved: Saved) -> Review {
  route = format.Flat(saved)
  path = Path(layout, saved.route()) catch flaw { return Review { route, flaw: flaw.message } }
  Review { route, report: report.report(layout, rules, path) }
}

fn show_route(member: Member, request: http.Request, station: Int, route: Int) -> Review {
  (layout, rules, saved) = db.snapshot(tx => {
    (
      stations.layout_of(member, edit tx, station),
      projects.rules_of(member, edit tx),
      routes.find(member, edit tx, station, route),
    )
  })

  request.compute(() => review(layout, rules, saved))
}

data Summary {
  route: format.Flat<Saved>,
  flaw: Text? = none,
  open_approaches: List<Leg>? = none,
  is_overlap_short: Bool? = none,
}

Summary is Json { writes_null = true }

fn summary(layout: Layout, rules: Rules, saved: Saved) -> Summary {
  // The list has just the open approaches of the route's full report.
  claim (result.open_approaches is none) == (Path(layout, saved.route()) fails _)
  claim every leg: Leg {
    if result.open_approaches is some(open) and Path(layout, saved.route()) returns path {
      if report.report(layout, rules, path) returns shown {
        open.has(leg)
          == any approach in shown.approaches { approach.is_open and approach.side == leg }
      }
    }
  }

  claim if Path(layout, saved.route()) fails _ {
    result.is_overlap_short is none
  } else {
    result.is_overlap_short == overlaps.falls_short(layout.plan, rules, saved.route())
  }

  route = format.Flat(saved)
  path = Path(layout, saved.route()) catch flaw { return Summary { route, flaw: flaw.message } }
  steps = search.search(layout, rules, path)
  Summary {
    route,
    open_approaches: approaches.open_sides(layout, path, steps),
    is_overlap_short: overlaps.measure(layout, rules, path).is_short(),
  }
}

fn list_routes(
  member: Member,
  request: http.Request,
  station: Int,
  paging: Paging,
) -> Page<Summary> {
  (layout, rules, page) = db.snapshot(tx => {
    (
      stations.layout_of(member, edit tx, station),
      projects.rules_of(member, edit tx),
      tx.page<Saved>(routes.of_station(member, station), "id", paging.page()),
    )
  })

  items = request.compute(() => page.items.map(saved => summary(layout, rules, saved)))
  Page { items, next: page.next }
}

type PageSize = Int where 1 <= it <= 100
data ConflictPaging is http.Query { after: Pair? = none, limit: PageSize = 100 }

// A broken route has no settings to compare, so it's named, lest it seem to have no conflicts.
data Conflicts is Json { items: List<Conflict>, next: Pair?, broken_route_ids: List<Int> }

fn list_conflicts(
  member: Member,
  request: http.Request,
  station: Int,
  paging: ConflictPaging,
) -> Conflicts {
  (layout, rules, all) = db.snapshot(tx => {
    (
      stations.layout_of(member, edit tx, station),
      projects.rules_of(member, edit tx),
      tx.all<Saved>("select * from {routes.of_station(member, station)} order by id"),
    )
  })

  request.compute(() => page_of_conflicts(layout, rules, all, paging))
}

fn page_of_conflicts(
  layout: Layout,
  rules: Rules,
  all: [Saved],
  paging: ConflictPaging,
) -> Conflicts {
  (needs, broken_route_ids) = needs_of(layout, rules, all)
  page = conflicts.page(needs, paging.after else Pair { first: 0, second: 0 }, paging.limit)
  Conflicts { items: page.items, next: page.next, broken_route_ids }
}

// Returns what each route needs, and the ids of those that are broken.
fn needs_of(layout: Layout, rules: Rules, all: [Saved]) -> (List<Needs>, List<Int>) {
  claim every saved in all {
    if Path(layout, saved.route()) fails _ {
      result.1.has(saved.id)
    } else {
      any needs in result.0 { are_needs_of(needs, layout, rules, saved) }
    }
  }

  claim every needs in result.0 {
    any saved in all { are_needs_of(needs, layout, rules, saved) }
  }

  claim every id in result.1 {
    any saved in all { saved.id == id and Path(layout, saved.route()) fails _ }
  }

  claim if are_by_id(all) { conflicts.are_in_order(result.0) }

  var needs = List<Needs>(), broken_route_ids = List<Int>()
  for at, saved in all {
    invariant if are_by_id(all) {
      conflicts.are_in_order(needs)
        and every done in needs { at > 0 and done.route_id <= all[at - 1].id }
    }

    path = Path(layout, saved.route()) catch _ {
      broken_route_ids.push(saved.id)
      continue
    }

    switches = settings.switch_settings(path, search.search(layout, rules, path))
    needs.push(Needs { route_id: saved.id, switches })
  }

  (needs, broken_route_ids)
}

spec fn are_by_id(all: [Saved]) -> Bool {
  every j in 0..all.size, i in 0..j { all[i].id < all[j].id }
}

spec fn are_needs_of(needs: Needs, layout: Layout, rules: Rules, saved: Saved) -> Bool {
  needs.route_id == saved.id
    and Path(layout, saved.route()) returns path
    and search.search(layout, rules, path) returns _
    and settings.are_just_those_needed(needs.switches, path, search.search(layout, rules, path))
}
