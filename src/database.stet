// The tables.
import server/db
import server/db_rules
import server/idempotency_sql
import server/jobs_sql

pub type Migrations {}

// At startup the server runs any of these that it hasn't run before. To change a table, add a step
// at the end, and never edit one that has run.
pub Migrations is db.Schema {
  steps = [
    db.app_id("bb88cce0cae5c111"),
    idempotency_sql.create_table,
    db.step(
      "create_plant",
      "create table plant (id text primary key, name text not null, time_zone text not null)",
    ),
    db.step(
      "create_account",
      """
        create table account (
          id bigserial primary key,
          name text not null,
          role text not null check (role in ('chemist', 'corporate', 'admin')),
          plant text references plant,
          email text,
          token_hash bytea unique,
          removed_at timestamptz,
          constraint only_a_chemist_has_a_plant check ((role = 'chemist') = (plant is not null)),
          constraint only_a_chemist_has_an_email check ((role = 'chemist') = (email is not null)),
          constraint removed_has_no_token check (removed_at is null or token_hash is null));
        create index account_by_plant on account (plant);
        insert into account (name, role) values ('admin', 'admin')
        """,
    ),
    // A sample keeps the band that it was judged by. The last constraint works the flag out again
    // from the row, so no route can store a wrong one.
    db.step(
      "create_sample",
      """
        create table sample (
          id bigserial primary key,
          plant text not null references plant,
          boiler text not null,
          taken_at timestamptz not null,
          date date not null,
          entered_by bigint not null references account,
          sodium_ug_l bigint not null,
          phosphate_ug_l bigint not null,
          ph numeric(4, 2) not null,
          pressure_kpa bigint not null,
          ratio_min numeric(4, 2) not null,
          ratio_max numeric(4, 2) not null,
          ph_min numeric(4, 2) not null,
          ph_max numeric(4, 2) not null,
          ratio_level text not null,
          ph_level text not null,
          out_of_band boolean not null,
          constraint flag_matches_band check (out_of_band = not (
            phosphate_ug_l > 0
            and sodium_ug_l * 94.971
              between ratio_min * phosphate_ug_l * 22.990 and ratio_max * phosphate_ug_l * 22.990
            and ph between ph_min and ph_max)))
        """,
    ),
    db.step(
      "index_sample_queries",
      """
        create index sample_by_time on sample (taken_at, id);
        create index sample_by_date on sample (date, id);
        create index sample_by_plant on sample (plant, taken_at, id);
        create index sample_by_boiler on sample (plant, boiler, taken_at, id)
        """,
    ),
    db.step(
      "create_search",
      """
        create table search (
          id bigserial primary key,
          account_id bigint not null references account,
          name text not null,
          filter text not null,
          sort text not null,
          unique (account_id, name))
        """,
    ),
    jobs_sql.create_calls_table,
    // A flagged sample's `digest_date` says which of its plant's digests it's in, once it's in one.
    db.step(
      "add_digests",
      """
        alter table plant add column digest_due_at timestamptz not null default now();
        create index plant_by_digest_time on plant (digest_due_at, id);
        alter table sample add column digest_date date check (digest_date >= date);
        create index flagged_by_digest on sample (plant, digest_date, date) where out_of_band
        """,
    ),
    // This lists every column but `digest_date`. One that's added later needs a rule of its own.
    db_rules.on_update(
      "sample_is_final",
      "sample",
      """
        (new.id, new.plant, new.boiler, new.taken_at, new.date, new.entered_by,
          new.sodium_ug_l, new.phosphate_ug_l, new.ph, new.pressure_kpa,
          new.ratio_min, new.ratio_max, new.ph_min, new.ph_max,
          new.ratio_level, new.ph_level, new.out_of_band)
        = (old.id, old.plant, old.boiler, old.taken_at, old.date, old.entered_by,
          old.sodium_ug_l, old.phosphate_ug_l, old.ph, old.pressure_kpa,
          old.ratio_min, old.ratio_max, old.ph_min, old.ph_max,
          old.ratio_level, old.ph_level, old.out_of_band)
        """,
    ),
    db_rules.on_update("sample_is_in_one_digest", "sample", "old.digest_date is null"),
    db_rules.on_delete("sample_is_kept", "sample", "false"),
    // `band_is_the_one_in_force` has replaced this.
    db_rules.on_insert(
      "band_matches_pressure",
      "sample",
      """
        array[new.ratio_min, new.ratio_max, new.ph_min, new.ph_max] = case
          when new.pressure_kpa >= 18000 then array[2.40, 2.60, 9.20, 9.50]
          when new.pressure_kpa >= 14000 then array[2.40, 2.70, 9.10, 9.70]
          when new.pressure_kpa >= 10000 then array[2.30, 2.80, 9.10, 9.90]
          when new.pressure_kpa >= 6000 then array[2.30, 2.90, 9.10, 10.20]
          when new.pressure_kpa >= 0 then array[2.20, 3.00, 9.00, 10.50]
        end
        """,
    ),
    db.step(
      "check_sample_levels",
      """
        alter table sample
          add constraint ratio_level_matches_band check (ratio_level = case
            when phosphate_ug_l = 0 then 'undefined'
            when sodium_ug_l * 94.971 < ratio_min * phosphate_ug_l * 22.990 then 'low'
            when sodium_ug_l * 94.971 > ratio_max * phosphate_ug_l * 22.990 then 'high'
            else 'within' end) not valid,
          add constraint ph_level_matches_band check (ph_level = case
            when ph < ph_min then 'low' when ph > ph_max then 'high' else 'within' end) not valid
        """,
    ),
    db.step("key_account_by_plant", "alter table account add unique (id, plant)"),
    db.step(
      "check_sample_chemist",
      """
        alter table sample add constraint entered_by_its_plants_chemist
          foreign key (entered_by, plant) references account (id, plant) not valid
        """,
    ),
    // In a step of its own, this reads the stored samples without holding up new ones.
    db.step(
      "validate_stored_samples",
      """
        alter table sample
          validate constraint ratio_level_matches_band,
          validate constraint ph_level_matches_band,
          validate constraint entered_by_its_plants_chemist
        """,
    ),
    // It's null unless the sample was entered with an idempotency key.
    db.step("add_request_hash", "alter table sample add column request_hash bytea"),
    db.step(
      "index_request_hash",
      """
        create unique index concurrently if not exists sample_by_request on sample (request_hash)
          where request_hash is not null
        """,
    ),
    db_rules.on_update(
      "request_hash_is_final",
      "sample",
      "new.request_hash is not distinct from old.request_hash",
    ),
    // deliveries.stet says what the columns of this table mean, including those added later.
    db.step(
      "create_digest",
      """
        create table digest (
          plant text not null references plant,
          date date not null,
          recipients bigint[] not null default array[]::bigint[],
          primary key (plant, date))
        """,
    ),
    // Earlier builds showed that a copy was taken by removing its job. A digest whose copies they
    // had all given up counts as sent too.
    db.step(
      "add_digest_outcome",
      """
        alter table digest
          add column is_sent boolean not null default false,
          add column refused_at timestamptz;
        update digest set is_sent = true where cardinality(recipients) > 0;
        with untaken as (
          select owner as plant, (value::jsonb ->> 'date')::date as date,
            (value::jsonb ->> 'account')::bigint as account, status
          from st_jobs where queue = 'digests')
        insert into digest (plant, date, recipients)
        select plant, date, array_agg(account) from untaken
        where status <> 'given_up' group by plant, date
        on conflict (plant, date) do update set is_sent = false, recipients = excluded.recipients
        where digest.recipients <@ array(
          select account from untaken where (plant, date) = (digest.plant, digest.date))
        """,
    ),
    db.step(
      "create_band_table",
      """
        create table band_table (
          id bigserial primary key,
          plant text not null references plant,
          effective_from timestamptz not null,
          reason text not null,
          brackets jsonb not null,
          set_by bigint not null references account,
          set_at timestamptz not null,
          unique (plant, effective_from))
        """,
    ),
    db.step("add_band_table", "alter table sample add column band_table bigint not null default 0"),
    db_rules.on_update("band_table_is_final", "sample", "new.band_table = old.band_table"),
    // The `case` is `chemistry.stand_ins` again, and a test fails if the two differ. As one of
    // db_rules', this would have a plant's samples commit one at a time, at a quarter of the speed.
    // It raises their error code, which the server takes for a broken rule.
    db.step(
      "band_is_the_one_in_force",
      """
        create function check_band() returns trigger language plpgsql as $$ begin
          if array[new.band_table, new.ratio_min, new.ratio_max, new.ph_min, new.ph_max]
            is distinct from coalesce(
              (select array[id, ratio_min, ratio_max, ph_min, ph_max]
                from (
                    select id, brackets from band_table
                    where plant = new.plant and effective_from <= new.taken_at
                    order by effective_from desc limit 1) in_force,
                  jsonb_to_recordset(brackets) as bracket (from_kpa bigint, band jsonb),
                  jsonb_to_record(band)
                    as limits (ratio_min numeric, ratio_max numeric, ph_min numeric, ph_max numeric)
                where from_kpa <= new.pressure_kpa order by from_kpa desc limit 1),
              case
                when new.pressure_kpa >= 18000 then array[0, 2.40, 2.60, 9.20, 9.50]
                when new.pressure_kpa >= 14000 then array[0, 2.40, 2.70, 9.10, 9.70]
                when new.pressure_kpa >= 10000 then array[0, 2.30, 2.80, 9.10, 9.90]
                when new.pressure_kpa >= 6000 then array[0, 2.30, 2.90, 9.10, 10.20]
                when new.pressure_kpa >= 0 then array[0, 2.20, 3.00, 9.00, 10.50]
              end)
          then raise sqlstate '23R01' using constraint = tg_name;
          end if;
          return null;
        end $$;
        create trigger band_is_the_one_in_force after insert on sample
          for each row execute function check_band()
        """,
    ),
    db_rules.drop("band_matches_pressure"),
    db_rules.on_update("band_table_is_never_edited", "band_table", "false"),
    // A table can't come or go if that would change which one is in force for a stored sample. This
    // is a plain trigger too, since a rule that reads samples makes them take turns.
    db.step(
      "no_sample_changes_table",
      """
        create function check_no_sample_under() returns trigger language plpgsql as $$
        declare
          changed band_table := case tg_op when 'INSERT' then new else old end;
          next_start timestamptz := (
            select min(effective_from) from band_table
            where plant = changed.plant and effective_from > changed.effective_from);
        begin
          if (select max(taken_at) from sample
            where plant = changed.plant and taken_at >= changed.effective_from
              and taken_at < coalesce(next_start, 'infinity')) is not null
          then raise sqlstate '23R01' using constraint = tg_name;
          end if;
          return null;
        end $$;
        create trigger no_sample_changes_table after insert or delete on band_table
          for each row execute function check_no_sample_under()
        """,
    ),
    db.step(
      "add_digest_refusals",
      "alter table digest add column refusals jsonb not null default jsonb_build_object()",
    ),
  ]
}
