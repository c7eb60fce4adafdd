// Staff set up projects, and say who designs and who checks in each. Its designers set its rules.
import error
import json { Json }
import sql { Row }
import server/db { Page, Tx }
import server/http { Created, MaybeStaff, Staff }
import server/row
import server/verbs { Verbs }
import ./access { Designer, Duty, Member }
import ./names { Name }
import ./rail/layout { Meters }
import ./rail/path { Speed }
import ./rail/rules { OverlapLengths, ProtectingKinds, Rules }
import ./turns
import ./wire { Added, Paging, Revised }

pub fn add_routes(edit router: http.Router<Text>) {
  router.read("GET /projects", list_projects)
  router.change("POST /projects", add_project)
  router.read("GET /projects/:project/members", list_members)
  router.change("PUT /projects/:project/members/:account", add_member)
  router.change("DELETE /projects/:project/members/:account", remove_member)
  router.query("GET /projects/:project/rules", show_rules)
  turns.change(edit router, "PUT /projects/:project/rules", set_rules)
}

data Project is Json, Row { id: Int, name: Text }

fn list_projects(user: MaybeStaff<Text>, paging: Paging) -> Page<Project> {
  db.page<Project>(access.visible_projects(user), "id", paging.page())
}

data NewProject is Json { name: Name }

fn add_project(staff: Staff<Text>, edit tx: Tx, new: NewProject) -> Created<Added> {
  Created(
    row.required(
      tx.execute_one<Added>(
        "insert into {access.projects_for_staff(staff)} (name) values ({new.name}) returning id"
      )
    )
  )
}

data Listed is Json, Row { account_id: Int, duty: Duty, is_removed: Bool }

fn list_members(staff: Staff<Text>, project: Int, paging: Paging) -> Page<Listed> {
  members = access.members_for_staff(staff).where("project_id = {project}")
  db.page<Listed>(members, "account_id", paging.page())
}

data NewMember is Json { duty: Duty }

fn add_member(staff: Staff<Text>, edit tx: Tx, project: Int, account: Int, new: NewMember) {
  access.must_exist(edit tx, access.projects_for_staff(staff), project)
  access.must_exist(edit tx, access.accounts_for_staff(staff), account)
  duty = row.required(tx.execute_one<Duty>("""
    insert into {access.members_for_staff(staff)} (project_id, account_id, duty)
    values ({project}, {account}, {new.duty})
    on conflict (project_id, account_id) do update set is_removed = false returning duty
    """))

  if duty != new.duty {
    fail error.conflict("they are or have been a {duty} in this project", code: "duty_is_final")
  }
}

fn remove_member(staff: Staff<Text>, edit tx: Tx, project: Int, account: Int) {
  tx.must_change("""
    update {access.members_for_staff(staff)} set is_removed = true
    where project_id = {project} and account_id = {account}
    """)
}

pub fn rules_of(member: Member, edit tx: Tx) -> Rules {
  saved = row.required(tx.one<Text>("select rules from {member.own_project()}"))
  json.decode<Rules>(saved) catch _ { panic("rules are checked before they're saved") }
}

// The revision is kept out of Rules, since that's hashed into fingerprints. No field has a default
// here, so that a rule can't be loosened by leaving it out.
data RulesAtRevision is Json {
  protecting_kinds: ProtectingKinds,
  min_signal_distance_m: Meters,
  max_signal_speed_kmh: Speed,
  overlap_lengths: OverlapLengths,
  revision: Int,
}

// Rules that have no overlap lengths are saved without that field.
fn show_rules(member: Member, edit tx: Tx) -> RulesAtRevision {
  row.required(tx.one<json.AsText<RulesAtRevision>>("""
    select jsonb_build_object('overlap_lengths', '[]'::jsonb, 'revision', rules_revision) || rules
    from {member.own_project()}
    """)).value
}

fn set_rules(designer: Designer, edit tx: Tx, edited: RulesAtRevision) -> Revised {
  before = show_rules(designer.member, edit tx)
  revision = wire.next_revision("the rules are", before.revision, edited.revision)
  tx.must_change("update {designer.own_project()} set rules_revision = {revision}")

  // A fingerprint hashes the rules as they're saved. So equal rules have to be saved alike, and
  // those that haven't changed are left in whatever order they have.
  rules = wire.part_of<Rules>(edited).in_order()
  if rules != wire.part_of<Rules>(before) {
    designer.member.withdraw(edit tx, "true", :rules_edit, :of_statement)
    tx.must_change("update {designer.own_project()} set rules = {json.AsText(rules)}")
  }

  Revised { revision }
}
