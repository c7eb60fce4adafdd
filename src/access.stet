// Who is calling, and which rows they may reach. A statement takes each table from one of these
// functions, and the library adds the owner's condition, so a handler can't forget it.

import error
import json { Json }
import keys
import sql { Row }
import server/auth
import server/db { Tx }
import server/http { MaybeStaff, SignedIn, Staff }
import server/owned
import server/tables
import server/verbs
import ./dates { Date }
import ./rail/edits { Parts }

// ## Callers

// Staff run the service. In order of rank, since the library knows a role by its number.
pub type Role = member | staff
pub Role is Json
pub Role is Row

// The first migration adds this account, which is staff.
pub const admin_id = 1

data TokenOwner is Row { id: Int, role: Role }

// The admin's token is a setting. Every other is stored, as its hash.
pub fn sign_in(request: http.SignInRequest, admin_token: keys.Key) -> auth.SignIn<Text> {
  proof = auth.verify_key("ADMIN_TOKEN", request.bearer(), admin_token) catch e {
    return auth.key_unavailable(e)
  }

  if proof is not none {
    return auth.by_proof_lookup(proof, _ => :found("{admin_id}", Int(Role.staff)))
  }

  auth.by_hash(request.bearer(), hash => {
    owner = Accounts.whole().find_by_token<TokenOwner>("token_hash", hash) else return :unknown
    :found("{owner.id}", Int(owner.role))
  })
}

// What someone does in one project.
pub type Duty = designer | checker
pub Duty is Json
pub Duty is Row

// A designer or a checker in the path's project. Anyone else gets 404.
pub check Member { project: owned.TenantOf<Project>, pub account_id: Int, duty: Duty }

pub data InProject { project: Text }

pub Member is verbs.Caller<Text> {
  checks = ["member"]

  fn admit(take by: SignedIn<Text>, given: InProject, edit tx: Tx) -> Member {
    let_in(by, given, edit tx)
  }
}

pub check Designer { pub member: Member }

pub Designer is verbs.Caller<Text> {
  checks = ["member", "designer"]

  fn admit(take by: SignedIn<Text>, given: InProject, edit tx: Tx) -> Designer {
    member = let_in(by, given, edit tx)
    if member.duty != :designer { fail error.forbidden("only a designer may do this") }
    Designer { member }
  }
}

pub check Checker { pub member: Member }

pub Checker is verbs.Caller<Text> {
  checks = ["member", "checker"]

  fn admit(take by: SignedIn<Text>, given: InProject, edit tx: Tx) -> Checker {
    member = let_in(by, given, edit tx)
    if member.duty != :checker { fail error.forbidden("only a checker may do this") }
    Checker { member }
  }
}

fn let_in(by: SignedIn<Text>, given: InProject, edit tx: Tx) -> Member {
  // The project's lock is left to turns.stet, which lets checkers share it.
  (project, found) = Members.admit_in(edit tx, by.owner(), given.project, lock: false)
  Member { project, account_id: found.account_id, duty: found.duty }
}

pub fn Member.project_id(self) -> Int {
  @project.id.to_int() else panic("a project's id is a number")
}

// ## Tables

pub type Accounts {}

Accounts is tables.OfMember {
  name = "account"
  member_column = "id"
}

pub type Project {}
pub Project is auth.TenantKind { name = "project" }

pub type Projects {}

Projects is tables.OfTenant {
  Tenant = Project
  name = "project"
  tenant_column = "id"
}

pub type Members {}

Members is tables.OfTenant {
  Tenant = Project
  name = "member"
  tenant_column = "project_id"
}

data Membership is Row { account_id: Int, duty: Duty }

Members is tables.Admits {
  Row = Membership
  member_column = "account_id"
  admits_if = "not is_removed"
}

pub type Stations {}

Stations is tables.OfTenant {
  Tenant = Project
  name = "station"
  tenant_column = "project_id"
}

pub type Routes {}

Routes is tables.OfTenant {
  Tenant = Project
  name = "route"
  tenant_column = "project_id"
}

pub type Approvals {}

Approvals is tables.OfTenant {
  Tenant = Project
  name = "approval"
  tenant_column = "project_id"
}

data Found is Row { id: Int }

// Fails with 404 unless one of these rows has this id.
pub fn must_exist(edit tx: Tx, rows: any sql.Readable, id: Int) {
  _ = error.found(tx.find<Found>(rows, id))
}

pub fn accounts_for_staff(staff: Staff<Text>) -> sql.Writable<Accounts, sql.Everyone> {
  Accounts.whole().for_staff(staff)
}

pub fn projects_for_staff(staff: Staff<Text>) -> sql.Writable<Projects, sql.Everyone> {
  Projects.whole().for_staff(staff)
}

pub fn members_for_staff(staff: Staff<Text>) -> sql.Writable<Members, sql.Everyone> {
  Members.whole().for_staff(staff)
}

// Staff see every project's name, and others those of their own.
pub fn visible_projects(user: MaybeStaff<Text>) -> sql.Rows<Projects> {
  if user.staff is some(staff) { return projects_for_staff(staff).read_only() }
  Projects.readable_in(Members.tenants_of(user.caller.owner()))
}

// The transaction fails with 404 if they've been removed since they were let in, and otherwise
// their removal waits for it. This only locks their row, but as an update it's sent along with the
// commit, so their other calls hardly wait. A stream of shared locks could hold a removal off.
pub fn Member.keep_until_commit(self, edit tx: Tx) {
  tx.must_change("""
    update {Members.writable(@project)} set is_removed = false
    where account_id = {@account_id} and not is_removed
    """)
}

pub fn Member.own_project(self) -> sql.Rows<Projects> { Projects.readable(@project) }

pub fn Designer.own_project(self) -> sql.Writable<Projects> { Projects.writable(@member.project) }

pub fn Member.stations(self) -> sql.Rows<Stations> { Stations.readable(@project) }

pub fn Designer.stations(self) -> sql.Writable<Stations> { Stations.writable(@member.project) }

pub fn Member.routes(self) -> sql.Rows<Routes> { Routes.readable(@project) }

pub fn Designer.routes(self) -> sql.Writable<Routes> { Routes.writable(@member.project) }

pub fn Member.approvals(self) -> sql.Rows<Approvals> { Approvals.readable(@project) }

pub fn Checker.approvals(self) -> sql.Writable<Approvals> { Approvals.writable(@member.project) }

// Checkers work side by side, so each locks routes before asking whether they're approved. The
// order is fixed, so that two calls can't deadlock.
pub fn Checker.lock_routes(self, edit tx: Tx, ids: [Int]) {
  tx.execute("""
    select id from {Routes.writable(@member.project)} where id = any({ids}) order by id for update
    """)
}

pub type Cause = revoked | layout_edit | route_edit | rules_edit | route_deleted
pub Cause is Json
pub Cause is Row

// This is the only change that a designer can make to an approval.
pub fn Member.withdraw(
  self,
  edit tx: Tx,
  which: sql.Fragment<Approvals>,
  cause: Cause,
  date: Date,
  touched: Parts? = none,
) {
  tx.execute("""
    update {Approvals.writable(@project)}
    set withdrawn_at = {date.in_sql()}, withdrawn_by = {@account_id},
      withdrawn_because = {cause}, touched = {touched.map(parts => json.AsText(parts))}
    where withdrawn_at is null and ({which})
    """)
}
