// The tables.
import server/db
import server/db_rules
import server/idempotency_sql

pub type Migrations {}

// At startup the server runs any of these that it hasn't run before. To change a table, add a step
// at the end, and never edit one that has run.
pub Migrations is db.Schema {
  // A statement may name no table, view or function directly (stet doc plain-tables).
  plain = []

  steps = [
    // Another app has another id, so neither starts on the other's database. Only change it if you
    // copy this project to begin a new app.
    db.app_id("46f2ee6aace5fbd8"),
    idempotency_sql.create_table,
    db.step(
      "create_account",
      """
        create table account (
          id bigserial primary key,
          name text not null,
          role text not null,
          token_hash bytea unique);
        insert into account (name, role) values ('admin', 'admin')
        """,
    ),
    db.step(
      "create_entity",
      """
        create table entity (
          id bigserial primary key,
          kind text not null check (kind in ('person', 'agency', 'company')),
          name text not null,
          name_key text not null,
          unique (kind, name_key))
        """,
    ),
    db.step(
      "create_term_and_award",
      """
        create table term (
          id bigserial primary key,
          kind text not null check (kind in ('appointment', 'directorship')),
          person_id bigint not null references entity,
          organization_id bigint not null references entity,
          title text not null);
        create index term_by_person on term (person_id, id);
        create index term_by_seat on term (organization_id, person_id);

        create table award (
          id bigserial primary key,
          agency_id bigint not null references entity,
          company_id bigint not null references entity,
          title text not null);
        create index award_by_agency on award (agency_id, id);
        create index award_by_company on award (company_id, id)
        """,
    ),
    db.step(
      "create_record",
      """
        create table record (
          id bigserial primary key,
          term_id bigint references term,
          award_id bigint references award,
          says text not null,
          period text not null,
          source text not null,
          quote text,
          status text not null default 'pending',
          entered_by bigint not null references account,
          entered_at timestamptz not null default now(),
          constraint has_one_subject check ((term_id is null) <> (award_id is null)),
          constraint fits_subject check ((says like 'awarded%') = (award_id is not null)));
        create index record_by_term on record (term_id, status, id);
        create index record_by_award on record (award_id, status, id);
        create index record_by_status on record (status, id)
        """,
    ),
    db.step(
      "add_reviews",
      """
        alter table record
          add reviewed_by bigint references account,
          add reviewed_at timestamptz,
          add retracted_by bigint references account,
          add retracted_at timestamptz,
          add reason text
        """,
    ),
    db_rules.on_update(
      "record_is_only_reviewed",
      "record",
      """
        (old.status, new.status)
          in (('pending', 'accepted'), ('pending', 'rejected'), ('accepted', 'retracted'))
        and (new.id, new.term_id, new.award_id, new.says, new.period, new.source, new.quote)
          is not distinct from
          (old.id, old.term_id, old.award_id, old.says, old.period, old.source, old.quote)
        and (new.entered_by, new.entered_at) = (old.entered_by, old.entered_at)
        """,
    ),
    db_rules.on_delete("record_is_kept", "record", "false"),
    db.step(
      "check_reviews",
      """
        alter table record add constraint review_fits_status check (
          num_nonnulls(reviewed_by, reviewed_at) = case when status = 'pending' then 0 else 2 end
          and num_nonnulls(retracted_by, retracted_at)
            = case when status = 'retracted' then 2 else 0 end
          and (reason is not null) = (status in ('rejected', 'retracted')))
        """,
    ),
    db_rules.on_insert("record_starts_pending", "record", "new.status = 'pending'"),
    db_rules.on_update(
      "retraction_keeps_acceptance",
      "record",
      """
        old.status = 'pending'
        or (new.reviewed_by, new.reviewed_at) = (old.reviewed_by, old.reviewed_at)
        """,
    ),
    db_rules.on_update(
      "record_is_reviewed_by_editor",
      "record",
      """
        exists (
          select 1 from account
          where id = coalesce(new.retracted_by, new.reviewed_by) and role in ('editor', 'admin'))
        """,
    ),

    // A record names its subject by id, so changing a term, an award or an entity would reword it.
    db_rules.on_update("entity_is_fixed", "entity", "false"),
    db_rules.on_delete("entity_is_kept", "entity", "false"),
    db_rules.on_update("term_is_fixed", "term", "false"),
    db_rules.on_delete("term_is_kept", "term", "false"),
    db_rules.on_update("award_is_fixed", "award", "false"),
    db_rules.on_delete("award_is_kept", "award", "false"),

    // Findings tell an appointment from a directorship by its organization alone.
    db_rules.on_insert(
      "term_fits_entities",
      "term",
      """
        exists (select 1 from entity where id = new.person_id and kind = 'person')
        and exists (
          select 1 from entity
          where id = new.organization_id
            and kind = case when new.kind = 'appointment' then 'agency' else 'company' end)
        """,
    ),
    db_rules.on_insert(
      "award_fits_entities",
      "award",
      """
        exists (select 1 from entity where id = new.agency_id and kind = 'agency')
        and exists (select 1 from entity where id = new.company_id and kind = 'company')
        """,
    ),

    // Each `rekey_` step brings the stored keys up to the rules that names had when it was written.
    // Today's are in src/names.stet. To change a key, it has to drop the rule that fixes an entity,
    // and then add that again. A step's name can only be used once, so `entity_is_fixed`,
    // `entity_stays_fixed`, `entity_remains_fixed` and `entity_is_still_fixed` are one rule.
    //
    // This one takes out invisible characters, but not yet control characters, and makes each run
    // of spaces one. Where several entities then have one key, all but one add a tab and their id.
    db_rules.drop("entity_is_fixed"),
    db.step(
      "rekey_names",
      """
        with seen as (
          select id, name_key as old_key, normalize(btrim(regexp_replace(
            regexp_replace(
              name_key,
              '[\\xad\\x34f\\x61c\\x115f\\x1160\\x17b4\\x17b5\\x180b-\\x180f\\x200b-\\x200f'
                || '\\x202a-\\x202e\\x2060-\\x206f\\x3164\\xfe00-\\xfe0f\\xfeff\\xffa0'
                || '\\xfff0-\\xfff8\\x1bca0-\\x1bca3\\x1d173-\\x1d17a\\xe0000-\\xe0fff]',
              '', 'g'),
            '[\\x9-\\xd \\x85\\xa0\\x1680\\x2000-\\x200a\\x2028\\x2029\\x202f\\x205f\\x3000]+',
            ' ', 'g'))) as new_key
          from entity
        ), ranked as (
          select *, row_number() over (partition by new_key order by old_key <> new_key, id) as place
          from seen
        )
        update entity
        set name_key = case when place = 1 then new_key else new_key || chr(9) || entity.id end
        from ranked where ranked.id = entity.id and old_key <> new_key
        """,
    ),
    db_rules.on_update("entity_stays_fixed", "entity", "false"),

    // The first admin's only token is ADMIN_TOKEN, so that changing it locks out whoever had it.
    db.step(
      "end_first_admins_stored_token",
      """
        update account set token_hash = null where id = 1;
        alter table account
          add constraint first_admin_has_no_stored_token check (id <> 1 or token_hash is null)
        """,
    ),

    // A copy of a term would keep its sources from being checked against each other. The rule is
    // about new terms, so one that was stored before it may be a second without being marked.
    db.step("add_is_separate", "alter table term add is_separate boolean not null default false"),
    db_rules.on_insert(
      "second_term_is_separate",
      "term",
      """
        new.is_separate or not exists (
          select 1 from term other
          where other.organization_id = new.organization_id and other.person_id = new.person_id
            and other.id <> new.id)
        """,
    ),

    // This gives stored keys a keyboard's quotes and hyphens, and drops the ids that twins' keys
    // had. Twins of one kind now differ by tabs at the end, which no search can match.
    db_rules.drop("entity_stays_fixed"),
    db.step(
      "rekey_marks",
      """
        with typed as (
          select id, kind, name_key as old_key, translate(
            split_part(name_key, chr(9), 1),
            '\u{2018}\u{2019}\u{2bc}' || '\u{201c}\u{201d}'
              || '\u{2010}\u{2011}\u{2012}\u{2013}\u{2014}\u{2015}\u{2212}',
            repeat('''', 3) || repeat('"', 2) || repeat('-', 7)) as new_key
          from entity
        ), ranked as (
          select *,
            row_number() over (partition by kind, new_key order by old_key <> new_key, id) as place
          from typed
        )
        update entity set name_key = new_key || repeat(chr(9), place::int - 1)
        from ranked where ranked.id = entity.id and old_key <> new_key
        """,
    ),
    db_rules.on_update("entity_remains_fixed", "entity", "false"),

    // `merger` has every merge, since "merge" is a word of SQL's. `duplicate` has what follows from
    // those that stand.
    db.step(
      "create_merger_and_duplicate",
      """
        create table merger (
          id bigserial primary key,
          kind text not null check (kind in ('entity', 'term', 'award')),
          duplicate_id bigint not null,
          into_id bigint not null check (into_id <> duplicate_id),
          reason text not null,
          status text not null default 'standing',
          merged_by bigint not null references account,
          merged_at timestamptz not null default now());

        create table duplicate (
          kind text not null,
          id bigint not null,
          into_id bigint not null,
          kept_id bigint not null,
          merge_id bigint not null references merger,
          primary key (id, kind));
        create index duplicate_by_into on duplicate (into_id, kind);
        create index duplicate_by_kept on duplicate (kept_id, kind);
        create index duplicate_by_merge on duplicate (merge_id)
        """,
    ),
    db.step(
      "add_undoing",
      """
        alter table merger
          add undone_by bigint references account,
          add undone_at timestamptz,
          add undo_reason text,
          add constraint undo_fits_status check (
            num_nonnulls(undone_by, undone_at, undo_reason)
              = case when status = 'undone' then 3 else 0 end)
        """,
    ),
    db_rules.on_insert(
      "merge_is_made_by_editor",
      "merger",
      """
        new.status = 'standing'
        and exists (select 1 from account where id = new.merged_by and role in ('editor', 'admin'))
        """,
    ),
    db_rules.on_update(
      "merge_is_undone_by_editor",
      "merger",
      "exists (select 1 from account where id = new.undone_by and role in ('editor', 'admin'))",
    ),
    db_rules.on_update(
      "merge_is_only_undone",
      "merger",
      """
        (old.status, new.status) = ('standing', 'undone')
        and (new.id, new.kind, new.duplicate_id, new.into_id, new.reason)
          = (old.id, old.kind, old.duplicate_id, old.into_id, old.reason)
        and (new.merged_by, new.merged_at) = (old.merged_by, old.merged_at)
        """,
    ),
    db_rules.on_delete("merge_is_kept", "merger", "false"),

    // A term or an award names the kept entities, so that findings can still join them by index.
    // An `entered_` column has the id that its request named, while that's a duplicate's.
    db_rules.drop("term_is_fixed"),
    db.step(
      "add_terms_entered_ids",
      """
        alter table term
          add entered_person_id bigint references entity,
          add entered_organization_id bigint references entity
        """,
    ),
    db_rules.on_update(
      "term_stays_as_entered",
      "term",
      """
        (new.id, new.kind, new.title, new.is_separate)
          = (old.id, old.kind, old.title, old.is_separate)
        and coalesce(new.entered_person_id, new.person_id)
          = coalesce(old.entered_person_id, old.person_id)
        and coalesce(new.entered_organization_id, new.organization_id)
          = coalesce(old.entered_organization_id, old.organization_id)
        """,
    ),
    db_rules.always(
      "term_names_kept_entities",
      "term",
      """
        not exists (select 1 from duplicate where kind = 'entity' and id = term.person_id)
        and not exists (select 1 from duplicate where kind = 'entity' and id = term.organization_id)
        and (entered_person_id is null or exists (
          select 1 from duplicate
          where kind = 'entity' and id = term.entered_person_id and kept_id = term.person_id))
        and (entered_organization_id is null or exists (
          select 1 from duplicate
          where kind = 'entity' and id = term.entered_organization_id
            and kept_id = term.organization_id))
        """,
    ),
    db_rules.drop("award_is_fixed"),
    db.step(
      "add_awards_entered_ids",
      """
        alter table award
          add entered_agency_id bigint references entity,
          add entered_company_id bigint references entity
        """,
    ),
    db_rules.on_update(
      "award_stays_as_entered",
      "award",
      """
        (new.id, new.title) = (old.id, old.title)
        and coalesce(new.entered_agency_id, new.agency_id)
          = coalesce(old.entered_agency_id, old.agency_id)
        and coalesce(new.entered_company_id, new.company_id)
          = coalesce(old.entered_company_id, old.company_id)
        """,
    ),
    db_rules.always(
      "award_names_kept_entities",
      "award",
      """
        not exists (select 1 from duplicate where kind = 'entity' and id = award.agency_id)
        and not exists (select 1 from duplicate where kind = 'entity' and id = award.company_id)
        and (entered_agency_id is null or exists (
          select 1 from duplicate
          where kind = 'entity' and id = award.entered_agency_id and kept_id = award.agency_id))
        and (entered_company_id is null or exists (
          select 1 from duplicate
          where kind = 'entity' and id = award.entered_company_id and kept_id = award.company_id))
        """,
    ),
    db_rules.always(
      "duplicate_leads_to_kept",
      "duplicate",
      """
        kept_id = coalesce(
          (select onward.kept_id from duplicate onward
            where onward.kind = duplicate.kind and onward.id = duplicate.into_id),
          into_id)
        """,
    ),
    db.step("add_same_terms", "alter table merger add same_terms jsonb"),
    db_rules.on_update(
      "merge_keeps_same_terms",
      "merger",
      "new.same_terms is not distinct from old.same_terms",
    ),
    db_rules.always(
      "duplicate_has_standing_merge",
      "duplicate",
      """
        exists (
          select 1 from merger
          where merger.id = duplicate.merge_id and status = 'standing' and (
            (merger.kind, merger.duplicate_id, merger.into_id)
              = (duplicate.kind, duplicate.id, duplicate.into_id)
            or (duplicate.kind = 'term' and same_terms @> jsonb_build_array(
              jsonb_build_object('duplicate_id', duplicate.id, 'into_id', duplicate.into_id)))))
        """,
    ),
    db.step(
      "add_records_to_recheck",
      """
        alter table merger
          add records_to_recheck bigint[],
          add constraint recheck_follows_undo check (status = 'undone' or records_to_recheck is null)
        """,
    ),

    // Its one row has the key of an advisory lock, which differs for each schema of a database.
    db.step(
      "create_undo_lock",
      """
        create table undo_lock (key bigint primary key, undos bigint not null default 0);
        insert into undo_lock (key) values (hashtext(current_schema() || '.undo_lock'))
        """,
    ),

    // This takes control characters out of stored keys, makes a Braille blank a space, and makes
    // every i plain. Twins whose keys don't change keep their tabs, and new twins come after them.
    db_rules.drop("entity_remains_fixed"),
    db.step(
      "rekey_controls_and_letters",
      """
        with stored as (
          select id, kind, split_part(name_key, chr(9), 1) as old_key from entity
        ), seen as (
          select *, btrim(regexp_replace(
            regexp_replace(old_key, '[\\x1-\\x1f\\x7f-\\x9f]', '', 'g'),
            '[ \\x2800]+', ' ', 'g')) as seen_key
          from stored
        ), plain as (
          select *, normalize(regexp_replace(
            replace(normalize(seen_key, nfd), '\u{131}', 'i'),
            '(?<=i[\\x300-\\x36f]*)\\x307', '', 'g')) as new_key
          from seen
        ), ranked as (
          select *,
            row_number() over (partition by kind, new_key order by old_key <> new_key, id) as place
          from plain
        )
        update entity set name_key = new_key || repeat(chr(9), place::int - 1)
        from ranked where ranked.id = entity.id and old_key <> new_key
        """,
    ),
    db_rules.on_update("entity_is_still_fixed", "entity", "false"),

    // src/leads.stet looks awards up with the same `+ 0`, so that Postgres can't pick another
    // index.
    db.step(
      "index_award_by_parties",
      """
        create index concurrently if not exists award_by_parties
          on award ((agency_id + 0), (company_id + 0))
        """,
    ),
  ]
}
