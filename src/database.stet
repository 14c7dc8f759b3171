// The tables.
import server/db
import server/db_rules
import server/idempotency_sql
import server/jobs_sql
import server/members_sql
import server/session_sql

pub type Migrations {}

// At startup the server runs any of these that it hasn't run before. To change a table, add a step
// at the end, and never edit one that has run.
pub Migrations is db.Schema {
  steps = [
    db.app_id("b380b7ab0ff98feb"),
    members_sql.create_table,
    session_sql.create_table,
    idempotency_sql.create_table,
    jobs_sql.create_calls_table,
    members_sql.create_email_code_table,
    db.step(
      "create_person",
      "create table person (id text primary key references st_member, email text not null unique)",
    ),
    db.step(
      "create_workspace",
      """
        create table workspace (
          id bigserial primary key,
          name text not null unique,
          created_by text not null references person);
        create index workspace_by_creator on workspace (created_by);
        create table member (
          workspace_id bigint not null references workspace,
          person_id text not null references person,
          handle text not null,
          role text not null check (role in ('former', 'guest', 'member', 'admin', 'owner')),
          primary key (workspace_id, person_id),
          constraint handle_names_one_person unique (workspace_id, handle));
        create unique index one_owner on member (workspace_id) where role = 'owner';
        create index member_by_person on member (person_id)
        """,
    ),
    db.step(
      "create_invitation",
      """
        create table invitation (
          id bigserial primary key,
          workspace_id bigint not null references workspace,
          email text not null,
          role text not null check (role in ('guest', 'member', 'admin')),
          invited_by text not null references person,
          unique (workspace_id, email));
        create index invitation_by_email on invitation (email)
        """,
    ),
    db.step(
      "create_channel",
      """
        create table channel (
          id bigserial primary key,
          workspace_id bigint not null references workspace,
          name text not null,
          is_private boolean not null,
          unique (workspace_id, name));
        create table listing (
          channel_id bigint not null references channel,
          person_id text not null references person,
          primary key (channel_id, person_id));
        create index listing_by_person on listing (person_id)
        """,
    ),
    db.step(
      "create_message",
      """
        create table message (
          id bigserial primary key,
          channel_id bigint not null references channel,
          author_id text not null references person,
          body text not null,
          posted_at timestamptz not null default now());
        create index message_by_channel on message (channel_id, id);
        create table mention (
          message_id bigint not null references message,
          starts_at integer not null,
          ends_at integer not null,
          person_id text not null references person,
          primary key (message_id, starts_at));
        create index mention_by_person on mention (person_id, message_id)
        """,
    ),
    db_rules.on_update("mention_is_final", "mention", "false"),
    db.step(
      "add_pins",
      """
        alter table message add is_pinned boolean not null default false;
        create index pin_by_channel on message (channel_id, id) where is_pinned
        """,
    ),
    db.step(
      "create_offer",
      """
        create table offer (
          incoming_id bigint primary key references workspace,
          host_id bigint not null references workspace,
          check (incoming_id <> host_id));
        create index offer_by_host on offer (host_id)
        """,
    ),
    db.step(
      "create_merge",
      """
        create table merge (
          id bigserial primary key,
          workspace_id bigint not null references workspace,
          host text not null,
          incoming text not null unique,
          merged_at timestamptz not null default now());
        create index merge_by_workspace on merge (workspace_id);
        create table merge_member (
          merge_id bigint not null references merge,
          person_id text not null references person,
          handle text not null,
          role text not null,
          host_role text,
          incoming_handle text,
          incoming_role text,
          listed_in bigint[] not null,
          primary key (person_id, merge_id));
        create table merge_channel (
          merge_id bigint not null references merge,
          id bigint not null,
          name text not null,
          is_private boolean not null,
          is_from_host boolean not null,
          incoming_id bigint,
          incoming_name text,
          primary key (merge_id, id))
        """,
    ),
    db_rules.on_delete("mention_is_kept", "mention", "false").ignorable(),
    db_rules.on_delete("message_is_kept", "message", "false").ignorable(),
    // An older build would merge a reviewed offer without its terms or its approval.
    db.step(
      "add_review",
      """
        alter table offer
          add wants_review boolean not null default false,
          add terms text,
          add approved_version text
        """,
    ).block_rollback(),
    db.step(
      "record_each_joined_channel",
      """
        alter table merge_channel
          drop constraint merge_channel_pkey,
          add unique (merge_id, id, incoming_id)
        """,
    ),
    // An older build would keep the reports of those whom it removes, and give them back.
    db.step(
      "delete_lost_reports",
      """
        delete from merge_member using merge, member
        where merge.id = merge_member.merge_id and member.workspace_id = merge.workspace_id
          and member.person_id = merge_member.person_id and member.role = 'former'
        """,
    ).block_rollback(),
    // `access.key_old_invitations` fills in the other keys. An older build couldn't invite anyone.
    db.step(
      "add_invitation_key",
      """
        alter table invitation add email_key text, drop constraint invitation_workspace_id_email_key;
        drop index invitation_by_email;
        update invitation set email_key = email where octet_length(email) = char_length(email);
        alter table invitation add unique (workspace_id, email_key);
        create index invitation_by_email_key on invitation (email_key)
        """,
    ).block_rollback(),
  ]
}
