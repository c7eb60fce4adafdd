// The tables.
import server/db
import server/db_rules
import server/idempotency_sql

pub type Migrations {}

// At startup the server runs any of these that it hasn't run before. To change a table, add a step
// at the end, and never edit one that has run. So a rule that's been dropped is still here, and is
// marked with the one that replaced it. Every other rule is in force.
pub Migrations is db.Schema {
  steps = [
    // Another app has another id, so neither starts on the other's database. Only change it if you
    // copy this project to begin a new app.
    db.app_id("aff3d6f5e044834a"),
    idempotency_sql.create_table,
    db.step(
      "create_account",
      """
        create table account (
          id bigserial primary key,
          name text not null,
          role text not null,
          token_hash bytea unique);
        insert into account (name, role) values ('admin', 'staff')
        """,
    ),
    db.step(
      "create_project",
      "create table project (id bigserial primary key, name text not null)",
    ),
    db.step(
      "create_member",
      """
        create table member (
          project_id bigint not null references project,
          account_id bigint not null references account,
          duty text not null check (duty in ('designer', 'checker')),
          is_removed boolean not null default false,
          primary key (project_id, account_id));
        create index member_by_account on member (account_id)
        """,
    ),
    // A checker is independent because they have never been one of the project's designers.
    db_rules.on_update(
      "duty_is_final",
      "member",
      "new.duty = old.duty and new.account_id = old.account_id and new.project_id = old.project_id",
    ),
    db_rules.on_delete("member_is_remembered", "member", "false"),
    // Nothing counts as protection until a designer has entered the project's rules.
    db.step(
      "add_rules",
      """
        alter table project add column rules jsonb not null default jsonb_build_object(
          'protecting_kinds', '[]'::jsonb, 'min_signal_distance_m', 0, 'max_signal_speed_kmh', 1000)
        """,
    ),
    // A layout is `json` and not `jsonb`, which would reorder what the designer entered.
    db.step(
      "create_station",
      """
        create table station (
          id bigserial primary key,
          project_id bigint not null references project,
          name text not null,
          revision bigint not null default 1,
          layout json not null,
          unique (project_id, id))
        """,
    ),
    db.step(
      "create_route",
      """
        create table route (
          id bigserial primary key,
          project_id bigint not null,
          station_id bigint not null,
          name text not null,
          start text not null,
          tracks text[] not null,
          speed_kmh integer not null,
          foreign key (project_id, station_id) references station (project_id, id),
          unique (project_id, id),
          constraint route_name_is_taken unique (project_id, station_id, name))
        """,
    ),
    db.step(
      "create_approval",
      """
        create table approval (
          id bigserial primary key,
          project_id bigint not null,
          route_id bigint not null,
          checker_id bigint not null,
          fingerprint text not null,
          waiver text,
          approved_at timestamptz not null default now(),
          withdrawn_at timestamptz,
          withdrawn_by bigint,
          withdrawn_because text,
          foreign key (project_id, route_id) references route (project_id, id) on delete cascade,
          foreign key (project_id, checker_id) references member (project_id, account_id),
          foreign key (project_id, withdrawn_by) references member (project_id, account_id),
          check (num_nulls(withdrawn_at, withdrawn_by, withdrawn_because) in (0, 3)));
        create index approval_by_route on approval (project_id, route_id, id);
        create unique index approved_once on approval (project_id, route_id) where withdrawn_at is null
        """,
    ),
    db_rules.on_insert(
      "only_checkers_approve",
      "approval",
      """
        exists (select 1 from member
          where member.project_id = new.project_id and member.account_id = new.checker_id
            and member.duty = 'checker' and not member.is_removed)
        """,
    ),
    // This is dropped below, and replaced by approval_is_withdrawn_once.
    db_rules.on_update(
      "approval_is_only_withdrawn",
      "approval",
      """
        old.withdrawn_at is null and new.withdrawn_at is not null
          and new.route_id = old.route_id and new.checker_id = old.checker_id
        """,
    ),
    db.step("add_touched", "alter table approval add column touched json"),
    db_rules.on_update(
      "approval_keeps_its_record",
      "approval",
      """
        new.fingerprint = old.fingerprint and new.waiver is not distinct from old.waiver
          and new.approved_at = old.approved_at
        """,
    ),
    // This is dropped below, and replaced by route_change_withdraws.
    db_rules.on_update(
      "route_edit_withdraws",
      "route",
      """
        (new.station_id = old.station_id and new.start = old.start and new.tracks = old.tracks
            and new.speed_kmh = old.speed_kmh)
          or not exists (select 1 from approval
            where approval.project_id = new.project_id and approval.route_id = new.id
              and approval.withdrawn_at is null)
        """,
    ),
    // An edit that forgot to withdraw would leave an approval of a design that nobody checked. A
    // route has such a rule too, in route_change_withdraws. A layout has none, since only the
    // search can say which routes its edit touches.
    db_rules.on_update(
      "rules_edit_withdraws",
      "project",
      """
        new.rules = old.rules or not exists (select 1 from approval
          where approval.project_id = new.id and approval.withdrawn_at is null)
        """,
    ),
    // The admin's only token is ADMIN_TOKEN, so changing that shuts out everyone who had one.
    db.step(
      "admin_has_no_stored_token",
      """
        update account set token_hash = null where id = 1;
        alter table account add check (id <> 1 or token_hash is null)
        """,
    ),
    db.step(
      "add_rules_revision",
      "alter table project add column rules_revision bigint not null default 1",
    ),
    db.step(
      "add_route_revision",
      "alter table route add column revision bigint not null default 1",
    ),
    // An approval records its route's station and name. Filling those in is an update that the old
    // rule forbids, so that's replaced by one that covers them too.
    db_rules.drop("approval_is_only_withdrawn"),
    db.step(
      "add_approved_route",
      """
        alter table approval add column station_id bigint, add column route_name text;
        update approval set station_id = route.station_id, route_name = route.name
          from route where route.id = approval.route_id;
        set constraints all immediate;
        alter table approval alter column station_id set not null, alter column route_name set not null,
          add foreign key (project_id, station_id) references station (project_id, id)
        """,
    ).block_rollback(),
    db_rules.on_update(
      "approval_is_withdrawn_once",
      "approval",
      """
        old.withdrawn_at is null and new.withdrawn_at is not null
          and new.id = old.id and new.project_id = old.project_id and new.station_id = old.station_id
          and new.route_id = old.route_id and new.route_name = old.route_name
          and new.checker_id = old.checker_id
        """,
    ),
    // An approval outlives its route. So these two rules, and route_removal_withdraws, take the
    // place of its foreign key to the route, which is dropped below.
    db_rules.on_delete("approval_is_remembered", "approval", "false"),
    db_rules.on_insert(
      "approval_names_its_route",
      "approval",
      """
        exists (select 1 from route
          where route.project_id = new.project_id and route.station_id = new.station_id
            and route.id = new.route_id and route.name = new.route_name)
        """,
    ),
    // This is dropped below, and replaced by route_removal_withdraws.
    db_rules.on_delete(
      "route_delete_withdraws",
      "route",
      """
        not exists (select 1 from approval
          where approval.project_id = old.project_id and approval.route_id = old.id
            and approval.withdrawn_at is null)
        """,
    ),
    db.step(
      "approval_outlives_route",
      "alter table approval drop constraint approval_project_id_route_id_fkey",
    ),
    db.step(
      "index_approval_by_station",
      "create index concurrently if not exists approval_by_station on approval (project_id, station_id, id)",
    ),
    // An older build would ignore overlaps, and so keep approvals that an edit has to withdraw.
    db.step(
      "add_overlap",
      "alter table route add column overlap text[] not null default array[]::text[]",
    ).block_rollback(),
    // This is dropped below, and replaced by route_change_withdraws.
    db_rules.on_update(
      "overlap_edit_withdraws",
      "route",
      """
        new.overlap = old.overlap or not exists (select 1 from approval
          where approval.project_id = new.project_id and approval.route_id = new.id
            and approval.withdrawn_at is null)
        """,
    ),
    // Changing or deleting a route has to withdraw its approval. These two replace the three that
    // are dropped after them.
    //
    // A rule takes a lock for each value that it matches with `=`, from a set that all projects
    // share. So these match a route with `between`, and an edit that withdraws many approvals takes
    // just its project's. An older build's writes wouldn't take turns with this one's.
    db_rules.on_update(
      "route_change_withdraws",
      "route",
      """
        (new.station_id = old.station_id and new.start = old.start and new.tracks = old.tracks
            and new.overlap = old.overlap and new.speed_kmh = old.speed_kmh)
          or not exists (select 1 from approval
            where approval.project_id = new.project_id and approval.route_id between new.id and new.id
              and approval.withdrawn_at is null)
        """,
    ).block_rollback(),
    db_rules.on_delete(
      "route_removal_withdraws",
      "route",
      """
        not exists (select 1 from approval
          where approval.project_id = old.project_id and approval.route_id between old.id and old.id
            and approval.withdrawn_at is null)
        """,
    ),
    db_rules.drop("route_edit_withdraws"),
    db_rules.drop("overlap_edit_withdraws"),
    db_rules.drop("route_delete_withdraws"),
  ]
}
