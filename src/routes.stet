// Designers enter a station's train routes.
import error
import format
import json { Json }
import sql { Row }
import server/db { Tx }
import server/http { Created }
import server/row
import ./access { Designer, Member }
import ./names { Name }
import ./rail/path { Path, Route, Speed, TrackNames }
import ./stations
import ./turns
import ./wire { Added, Revised }

const max_routes = 1_000

pub fn add_routes(edit router: http.Router<Text>) {
  turns.change(edit router, "POST /projects/:project/stations/:station/routes", add_route)
  turns.change(edit router, "PUT /projects/:project/stations/:station/routes/:route", edit_route)
  turns.change(
    edit router,
    "DELETE /projects/:project/stations/:station/routes/:route",
    delete_route,
  )
}

pub data Saved is Json, Row {
  id: Int,
  name: Name,
  revision: Int,
  start: Name,
  tracks: TrackNames,
  overlap: List<Name>,
  speed_kmh: Speed,
  is_approved: Bool,
}

pub fn Saved.route(self) -> Route {
  Route { start: @start, tracks: @tracks, speed_kmh: @speed_kmh, overlap: @overlap }
}

pub fn of_station(member: Member, station: Int) -> sql.Rows<Saved> {
  """
    select route.*, exists (select 1 from {member.approvals()}
      where approval.route_id = route.id and approval.withdrawn_at is null) as is_approved
    from {member.routes()} where route.station_id = {station}
    """
}

pub fn find(member: Member, edit tx: Tx, station: Int, route: Int) -> Saved {
  error.found(look_up(member, edit tx, station, route))
}

pub fn look_up(member: Member, edit tx: Tx, station: Int, route: Int) -> Saved? {
  tx.find<Saved>(of_station(member, station), route)
}

data Entered is Json {
  name: Name,
  start: Name,
  tracks: TrackNames,
  overlap: List<Name> = [],  // One with too many tracks has a flaw, so its size isn't limited here.
  speed_kmh: Speed,
}

fn add_route(designer: Designer, edit tx: Tx, station: Int, new: Entered) -> Created<Added> {
  check_runs(designer.member, edit tx, station, wire.part_of<Route>(new))
  count = tx.one<Int>("select count(*) from {designer.routes()} where station_id = {station}")
  if row.required(count) >= max_routes {
    fail error.conflict("a station has at most {max_routes} routes", code: "over_quota")
  }

  Created(row.required(tx.execute_one<Added>("""
    insert into {designer.routes()} (station_id, name, start, tracks, overlap, speed_kmh)
    values ({station}, {new.name}, {new.start}, {new.tracks}::text[], {new.overlap}::text[],
      {new.speed_kmh})
    returning id
    """)))
}

data Edit is Json { route: format.Flat<Entered>, revision: Int }

fn edit_route(designer: Designer, edit tx: Tx, station: Int, route: Int, sent: Edit) -> Revised {
  before = find(designer.member, edit tx, station, route)
  revision = wire.next_revision("the route is", before.revision, sent.revision)
  edited = sent.route.value
  after = wire.part_of<Route>(edited)
  check_runs(designer.member, edit tx, station, after)
  if after != before.route() {
    designer.member.withdraw(edit tx, "route_id = {route}", :route_edit, :of_statement)
  }

  tx.must_change("""
    update {designer.routes()}
    set name = {edited.name}, start = {edited.start}, tracks = {edited.tracks}::text[],
      overlap = {edited.overlap}::text[], speed_kmh = {edited.speed_kmh}, revision = {revision}
    where station_id = {station} and id = {route}
    """)

  Revised { revision }
}

// Its approvals are kept, in the station's list.
fn delete_route(designer: Designer, edit tx: Tx, station: Int, route: Int) {
  _ = find(designer.member, edit tx, station, route)
  designer.member.withdraw(edit tx, "route_id = {route}", :route_deleted, :of_statement)
  tx.must_change("delete from {designer.routes()} where station_id = {station} and id = {route}")
}

fn check_runs(member: Member, edit tx: Tx, station: Int, route: Route) {
  layout = stations.layout_of(member, edit tx, station)
  _ = Path(layout, route) catch flaw { fail wire.flawed(flaw) }
}
