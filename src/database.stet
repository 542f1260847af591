// The tables.

import server/db
import server/db_rules
import server/idempotency_sql

pub type Migrations {}

// At startup the server runs any of these that it hasn't run before. To change a table, add a step
// at the end, and never edit one that has run.
pub Migrations is db.Schema {
  steps = [
    // Another app has another id, so neither starts on the other's database.
    db.app_id("cdd3bc9e443be18b"),
    idempotency_sql.create_table,
    db.step(
      "create_account",
      """
        create table account (
          id bigserial primary key,
          name text not null,
          role text not null,
          token_hash bytea unique);
        insert into account (name, role) values ('admin', 'admin')
        """,
    ),

    // Foreign keys are deferred, so that a change can write its rows in any order.
    db.step(
      "create_tree",
      """
        create table center (
          id bigint primary key check (id = 1),
          revision bigint not null,
          languages text[] not null,
          call_limit bigint not null);
        insert into center values (1, 0, array[]::text[], 0);

        create table district (id bigserial primary key, name text not null);

        create table village (
          id bigserial primary key,
          name text not null,
          district_id bigint not null references district deferrable initially deferred);
        create index village_by_district on village (district_id);

        create table contact (
          id bigserial primary key,
          name text not null,
          phones text[] not null,
          village_id bigint not null references village deferrable initially deferred,
          languages text[] not null,
          call_limit bigint not null,
          center_id bigint references center,
          caller_id bigint references contact deferrable initially deferred,
          constraint one_caller check (center_id is null or caller_id is null));
        create index contact_by_village on contact (village_id);
        create index contact_by_center on contact (center_id);
        create index contact_by_caller on contact (caller_id)
        """,
    ),
    db.step(
      "add_coordinators",
      """
        alter table account
          add district_id bigint references district deferrable initially deferred,
          add constraint coordinator_has_district
            check ((role = 'coordinator') = (district_id is not null))
        """,
    ),

    // When each caller's sheet last changed. A row outlives its contact, so that the sheet can be
    // withdrawn.
    db.step(
      "create_sheet",
      "create table sheet (holder bigint primary key, revision bigint not null)",
    ),

    // The server checks these on the tree that it means to save. The database checks them again on
    // the rows, whichever program wrote them.
    db_rules.always(
      "center_keeps_limit",
      "center",
      "call_limit >= (select count(*) from contact where contact.center_id = center.id)",
    ),
    db_rules.always(
      "contact_keeps_limit",
      "contact",
      "call_limit >= (select count(*) from contact callee where callee.caller_id = contact.id)",
    ),
    db_rules.always(
      "center_is_understood",
      "contact",
      """
        not exists (select 1 from center
          where center.id = contact.center_id and not center.languages && contact.languages)
        """,
    ),
    db_rules.always(
      "caller_is_understood",
      "contact",
      """
        not exists (select 1 from contact caller
          where caller.id = contact.caller_id and not caller.languages && contact.languages)
        """,
    ),
    db_rules.on_delete(
      "last_contact_is_not_deleted",
      "contact",
      "exists (select 1 from contact where contact.village_id = old.village_id)",
    ),
    db_rules.on_update(
      "last_contact_is_not_moved",
      "contact",
      "exists (select 1 from contact where contact.village_id = old.village_id)",
    ),

    // That account can't be removed, so changing ADMIN_TOKEN has to end all access to it.
    db.step(
      "first_admin_has_no_token",
      """
        update account set token_hash = null where id = 1;
        alter table account
          add constraint first_admin_has_no_token check (id <> 1 or token_hash is null)
        """,
    ),

    // A village's contacts may all move out if it's merged away in the same change.
    db_rules.drop("last_contact_is_not_moved"),
    db_rules.on_update(
      "last_contact_is_not_moved_out",
      "contact",
      """
        not exists (select 1 from village where village.id = old.village_id)
          or exists (select 1 from contact where contact.village_id = old.village_id)
        """,
    ),

    // Nothing here refers to the standing tree's tables, whose locks a call-out mustn't wait for.
    db.step(
      "create_callout",
      """
        create table callout (
          id bigserial primary key,
          name text not null,
          is_open boolean not null,
          revision bigint not null,
          languages text[] not null,
          call_limit bigint not null,
          spent bigint not null,
          constraint center_spends_within_limit check (spent between 0 and call_limit));

        create table callout_village (
          callout_id bigint not null references callout,
          id bigint not null,
          name text not null,
          district_id bigint not null,
          primary key (callout_id, id));

        create table callout_contact (
          callout_id bigint not null references callout,
          id bigint not null,
          name text not null,
          phones text[] not null,
          village_id bigint not null,
          languages text[] not null,
          call_limit bigint not null,
          center_id bigint,
          caller_id bigint,
          state text not null,
          spent bigint not null,
          primary key (callout_id, id),
          constraint copy_has_one_caller check (center_id is null or caller_id is null),
          constraint only_waiting_are_called
            check (state = 'waiting' or (center_id is null and caller_id is null)),
          constraint contact_spends_within_limit check (spent between 0 and call_limit))
        """,
    ),

    // A call-out is the record of a warning, so it's kept for good.
    db_rules.on_delete("callout_is_kept", "callout", "false"),
    db_rules.on_delete("callout_village_is_kept", "callout_village", "false"),
    db_rules.on_delete("callout_contact_is_kept", "callout_contact", "false"),

    // Earlier reports are left as if there had been no caller, so their rows need no check.
    db.step(
      "add_last_call",
      """
        alter table callout_contact
          add last_caller_is_center boolean not null default false,
          add last_caller_id bigint,
          add last_call_is_spent boolean not null default false,
          add constraint only_reported_have_a_last_caller
            check (last_caller_is_center::int + (last_caller_id is not null)::int
              <= (state <> 'waiting')::int) not valid,
          add constraint spent_call_had_a_caller
            check (not last_call_is_spent or last_caller_is_center or last_caller_id is not null)
            not valid
        """,
    ),

    // Earlier reports are left with none, so their undos never put every call back.
    db.step("add_checkpoint", "alter table callout add checkpoint jsonb"),
  ]
}
