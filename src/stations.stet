// Designers enter stations, and edit their layouts.
import error
import json { Json }
import sql { Row }
import server/db { Page, Tx }
import server/http { Created }
import server/row
import server/verbs { Verbs }
import ./access { Designer, Member }
import ./dates
import ./names { Name }
import ./pacing { Pacer }
import ./projects
import ./rail/edits { Parts }
import ./rail/layout { Layout, Plan }
import ./rail/path { Path }
import ./rail/rules { Rules }
import ./rail/search
import ./routes { Saved }
import ./turns
import ./wire { Added, Paging }

const max_stations = 1_000
const parts_in_history = 20

pub fn add_routes(edit router: http.Router<Text>) {
  router.read("GET /projects/:project/stations", list_stations)
  router.query("GET /projects/:project/stations/:station", show_station)

  // An edit searches from every approved route, which takes several seconds at the limits.
  router.with(http.Options { max_body: 4_000_000, cpu: 10s }, large => {
    turns.change(edit large, "POST /projects/:project/stations", add_station)
    turns.change(edit large, "PUT /projects/:project/stations/:station", edit_station)
  })
}

data Listed is Json, Row { id: Int, name: Text, revision: Int }

fn list_stations(member: Member, paging: Paging) -> Page<Listed> {
  db.page<Listed>(member.stations(), "id", paging.page())
}

data Station is Json, Row { name: Name, revision: Int, layout: json.AsText<Plan> }

fn show_station(member: Member, edit tx: Tx, station: Int) -> Station {
  error.found(tx.one<Station>("select * from {member.stations()} where id = {station}"))
}

pub fn layout_of(member: Member, edit tx: Tx, station: Int) -> Layout {
  show_station(member, edit tx, station).checked_layout()
}

fn Station.checked_layout(self) -> Layout {
  Layout(@layout.value) catch _ { panic("a layout is checked before it's saved") }
}

data NewStation is Json { name: Name, layout: Plan }

fn add_station(designer: Designer, edit tx: Tx, new: NewStation) -> Created<Added> {
  plan = checked(new.layout).plan
  if row.required(tx.one<Int>("select count(*) from {designer.stations()}")) >= max_stations {
    fail error.conflict("a project has at most {max_stations} stations", code: "over_quota")
  }

  Created(row.required(tx.execute_one<Added>("""
    insert into {designer.stations()} (name, layout) values ({new.name}, {json.AsText(plan)})
    returning id
    """)))
}

data Edited is Json { revision: Int, withdrawn_route_ids: List<Int> }

fn edit_station(designer: Designer, edit tx: Tx, station: Int, edited: Station) -> Edited {
  before = show_station(designer.member, edit tx, station)
  revision = wire.next_revision("the station is", before.revision, edited.revision)
  plan = checked(edited.layout.value).plan
  tx.must_change("""
    update {designer.stations()}
    set name = {edited.name}, revision = {revision}, layout = {json.AsText(plan)} where id = {station}
    """)

  approved_layout = before.checked_layout()
  withdrawn_route_ids = withdraw_touched(designer.member, edit tx, station, approved_layout, plan)
  Edited { revision, withdrawn_route_ids }
}

fn withdraw_touched(
  member: Member,
  edit tx: Tx,
  station: Int,
  before: Layout,
  after: Plan,
) -> List<Int> {
  rules = projects.rules_of(member, edit tx)
  approved = tx.all<Saved>(
    "select * from {routes.of_station(member, station)} where is_approved order by id"
  )

  due = withdrawals(edit tx, before, after, rules, approved)
  date = dates.read_clock(edit tx)
  for Withdrawal { route_id, touched } in due {
    member.withdraw(edit tx, "route_id = {route_id}", :layout_edit, date, touched)
  }

  due.map(withdrawal => withdrawal.route_id)
}

data Withdrawal { route_id: Int, touched: Parts }

// Exactly the approved routes that the edit touches lose their approval.
fn withdrawals(
  edit tx: Tx,
  before: Layout,
  after: Plan,
  rules: Rules,
  approved: [Saved],
) -> List<Withdrawal> {
  claim every saved in approved {
    if succeeds and is_touched(before, after, rules, saved) {
      any due in result { due.route_id == saved.id }
    }
  }

  claim if succeeds {
    every due in result {
      any saved in approved {
        saved.id == due.route_id and is_touched(before, after, rules, saved)
      }
    }
  }

  // However slow the search is, it can't hold up an edit that changes no node or track.
  claim if edits.is_all_kept(before.plan, after) { search.search never called }

  var due = List<Withdrawal>(), pacer = Pacer()
  for saved in routes_to_search(before.plan, after, approved) {
    pacer.before_search(edit tx)
    path = Path(before, saved.route()) catch _ { panic("an edit that breaks a route withdraws it") }
    touched = edits.touched_by_edit(before, after, rules, path)
    if touched.is_empty() { continue }
    due.push(Withdrawal { route_id: saved.id, touched: touched.first(parts_in_history) })
  }

  due
}

// An edit that changes no node or track, such as a new name, can't touch any route.
fn routes_to_search(before: Plan, after: Plan, approved: [Saved]) -> [Saved] {
  claim result == if edits.is_all_kept(before, after) { approved[..0] } else { approved }

  if edits.changes_nothing(before, after) { approved[..0] } else { approved }
}

spec fn is_touched(before: Layout, after: Plan, rules: Rules, saved: Saved) -> Bool {
  Path(before, saved.route()) returns path
    and edits.touched_by_edit(before, after, rules, path) returns _
    and not edits.touched_by_edit(before, after, rules, path).is_empty()
}

fn checked(plan: Plan) -> Layout {
  Layout(plan) catch flaw { fail wire.flawed(flaw) }
}
