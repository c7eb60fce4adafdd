// What checkers read. It's worked out from the design for each request, so it's never out of date.
import format
import json { Json }
import server/db { Page }
import server/http
import server/verbs { Verbs }
import ./access { Member }
import ./projects
import ./rail/layout { Layout, Leg }
import ./rail/path { Path }
import ./rail/report { Report }
import ./rail/rules { Rules }
import ./routes { Saved }
import ./stations
import ./wire { Paging }

pub fn add_routes(edit router: http.Router<Text>) {
  router.read("GET /projects/:project/stations/:station/routes", list_routes)
  router.read("GET /projects/:project/stations/:station/routes/:route", show_route)
}

// A layout edit can break a route. It then has a flaw in place of a report.
data Review { route: format.Flat<Saved>, flaw: Text? = none, report: Report? = none }
Review is Json { writes_null = true }

fn review(layout: Layout, rules: Rules, saved: Saved) -> Review {
  route = format.Flat(saved)
  path = Path(layout, saved.route()) catch flaw { return Review { route, flaw: flaw.message } }
  Review { route, report: report.report(layout, rules, path) }
}

fn show_route(member: Member, request: http.Request, station: Int, route: Int) -> Review {
  (layout, rules, saved) = db.snapshot(tx => {
    (
      stations.layout_of(member, edit tx, station),
      projects.rules_of(member, edit tx),
      routes.find(member, edit tx, station, route),
    )
  })

  request.compute(() => review(layout, rules, saved))
}

data Summary { route: format.Flat<Saved>, flaw: Text?, open_approaches: List<Leg>? }
Summary is Json { writes_null = true }

fn list_routes(
  member: Member,
  request: http.Request,
  station: Int,
  paging: Paging,
) -> Page<Summary> {
  (layout, rules, page) = db.snapshot(tx => {
    (
      stations.layout_of(member, edit tx, station),
      projects.rules_of(member, edit tx),
      tx.page<Saved>(member.routes().where("station_id = {station}"), "id", paging.page()),
    )
  })

  items = request.compute(() => page.items.map(saved => {
    Review { route, flaw, report: found } = review(layout, rules, saved)
    Summary { route, flaw, open_approaches: found.map(each => each.open_approaches()) }
  }))

  Page { items, next: page.next }
}
