// The tables. Their constraints and rules hold whichever route or program writes.
import server/db
import server/db_rules
import server/idempotency_sql

pub type Migrations {}

// At startup the server runs any of these that it hasn't run before. To change a table, add a step
// at the end, and never edit one that has run.
pub Migrations is db.Schema {
  steps = [
    // Another app has another id, so neither starts on the other's database.
    db.app_id("05b2b03e53333485"),
    idempotency_sql.create_table,
    db.step(
      "create_account",
      """
        create table account (
          id bigserial primary key,
          name text not null,
          role text not null,
          token_hash bytea unique);
        insert into account (name, role) values ('admin', 'manager')
        """,
    ),
    db.step(
      "create_grade",
      """
        create table grade (
          id bigserial primary key,
          name text not null unique,
          min_mpa numeric(5, 2) not null check (min_mpa > 0))
        """,
    ),

    // Old results would be judged anew, so a different strength has to be a new grade.
    db_rules.on_update("grade_is_final", "grade", "new.min_mpa = old.min_mpa"),
    db.step(
      "create_weather",
      """
        create table curing_band (
          from_celsius numeric(3, 1) primary key,
          percent_per_day numeric(5, 2) not null check (percent_per_day between 0 and 100));
        create table forecast (
          is_only_row boolean primary key default true check (is_only_row),
          expected_celsius numeric(3, 1) not null);
        create table temperature (day date primary key, celsius numeric(3, 1) not null)
        """,
    ),
    db.step(
      "create_cement_delivery",
      """
        create table cement_delivery (
          id bigserial primary key,
          supplier text not null,
          docket text not null,
          kilograms integer not null check (kilograms > 0),
          delivered_on date not null,
          unique (supplier, docket))
        """,
    ),
    db.step(
      "create_batch",
      """
        create table batch (
          id bigserial primary key,
          made_on date not null,
          made_grade_id bigint not null references grade,
          cement_delivery_id bigint not null references cement_delivery);
        create table pallet (
          id bigserial primary key,
          batch_id bigint not null references batch,
          location text not null,
          made integer not null,
          in_stock integer not null check (in_stock >= 0),
          shipped integer not null default 0,
          tested integer not null default 0,
          broken integer not null default 0,
          constraint blocks_add_up check (made = in_stock + shipped + tested + broken));
        create index pallet_by_batch on pallet (batch_id, id);
        create index pallet_in_stock on pallet (batch_id) where in_stock > 0
        """,
    ),
    db.step(
      "create_pallet_move",
      """
        create table pallet_move (
          id bigserial primary key,
          pallet_id bigint not null references pallet,
          from_location text not null,
          to_location text not null,
          moved_at timestamptz not null default now());
        create index pallet_move_by_pallet on pallet_move (pallet_id, id)
        """,
    ),
    db.step(
      "create_strength_test",
      """
        create table strength_test (
          id bigserial primary key,
          pallet_id bigint not null references pallet,
          strengths_mpa numeric(5, 2)[] not null,
          weakest_mpa numeric(5, 2) not null
            check (weakest_mpa = any(strengths_mpa) and weakest_mpa <= all(strengths_mpa)),
          tested_by bigint not null references account,
          tested_at timestamptz not null default now(),
          void_reason text);
        create index strength_test_by_pallet on strength_test (pallet_id);
        alter table batch add column weakest_mpa numeric(5, 2)
        """,
    ),
    db_rules.always(
      "tested_blocks_add_up",
      "pallet",
      """
        tested = (
          select coalesce(sum(cardinality(strengths_mpa)), 0)
          from strength_test where pallet_id = pallet.id)
        """,
    ),
    db_rules.always(
      "batch_keeps_its_weakest_result",
      "batch",
      """
        weakest_mpa is not distinct from (
          select min(t.weakest_mpa) from pallet p join strength_test t on t.pallet_id = p.id
          where p.batch_id = batch.id and t.void_reason is null)
        """,
    ),
    db.step(
      "index_tested_batches",
      """
        create index tested_by_grade on batch (made_grade_id, made_on, id)
          where weakest_mpa is not null;
        create index tested_by_cement on batch (cement_delivery_id, made_on, id)
          where weakest_mpa is not null
        """,
    ),
    db.step(
      "create_shipment",
      """
        create table site (
          id bigserial primary key,
          customer text not null,
          name text not null,
          unique (customer, name));
        create table shipment (
          id bigserial primary key,
          site_id bigint not null references site,
          shipped_at timestamptz not null default now());
        create index shipment_by_site on shipment (site_id, id);
        create table shipment_line (
          id bigserial primary key,
          shipment_id bigint not null references shipment,
          pallet_id bigint not null references pallet,
          grade_id bigint not null references grade,
          blocks integer not null check (blocks > 0));
        create index line_by_shipment on shipment_line (shipment_id);
        create index line_by_pallet on shipment_line (pallet_id)
        """,
    ),
    db_rules.always(
      "shipped_blocks_add_up",
      "pallet",
      "shipped = (select coalesce(sum(blocks), 0) from shipment_line where pallet_id = pallet.id)",
    ),
    db.step(
      "add_batch_grade",
      """
        alter table batch add column grade_id bigint references grade;
        update batch set grade_id = made_grade_id;
        alter table batch alter column grade_id set not null
        """,
    ),
    db.step(
      "index_related_batches",
      """
        create index batch_by_grade on batch (made_grade_id, made_on, id);
        create index batch_by_cement on batch (cement_delivery_id, made_on, id)
        """,
    ),

    // `blocks_add_up` alone would let blocks come from nowhere, if `made` rose or `broken` fell.
    db.step(
      "limit_pallet_counts",
      """
        alter table pallet add constraint counts_are_in_range check (made > 0 and broken >= 0)
          not valid
        """,
    ).ignorable(),
    db.step("validate_pallet_counts", "alter table pallet validate constraint counts_are_in_range")
      .ignorable(),
    db_rules.on_update(
      "pallet_keeps_its_blocks",
      "pallet",
      "new.batch_id = old.batch_id and new.made = old.made and new.broken >= old.broken",
    ).ignorable(),
    db_rules.on_delete(
      "only_unused_batch_is_removed",
      "pallet",
      "old.in_stock = old.made and not exists (select 1 from batch where id = old.batch_id)",
    ).ignorable(),
    db_rules.on_update("shipment_is_final", "shipment", "false").ignorable(),
    db_rules.on_update("line_is_final", "shipment_line", "false").ignorable(),
    db_rules.on_delete("line_is_kept", "shipment_line", "false").ignorable(),
    db_rules.on_delete("result_is_kept", "strength_test", "false").ignorable(),

    // A hold could be lifted by rewriting a result, or what its batch is related to.
    db_rules.on_update(
      "result_is_only_voided",
      "strength_test",
      """
        new.pallet_id = old.pallet_id and new.strengths_mpa = old.strengths_mpa
          and old.void_reason is null
        """,
    ).ignorable(),
    db_rules.on_update(
      "batch_keeps_its_origin",
      "batch",
      """
        new.made_on = old.made_on and new.made_grade_id = old.made_grade_id
          and new.cement_delivery_id = old.cement_delivery_id
        """,
    ).ignorable(),

    // The report of holds would miss blocks that were sold as stronger than they were made.
    db_rules.always(
      "batch_is_never_upgraded",
      "batch",
      """
        (select min_mpa from grade where id = batch.grade_id)
          <= (select min_mpa from grade where id = batch.made_grade_id)
        """,
    ).ignorable(),
    db_rules.on_insert(
      "line_has_its_batch_grade",
      "shipment_line",
      """
        new.grade_id = (
          select b.grade_id from pallet p join batch b on b.id = p.batch_id
          where p.id = new.pallet_id)
        """,
    ).ignorable(),
    db.step(
      "create_return",
      """
        create table site_return (
          id bigserial primary key,
          site_id bigint not null references site,
          reason text not null,
          recorded_at timestamptz not null default now(),
          recorded_by bigint not null references account);
        create index return_by_site on site_return (site_id, id);
        create table return_line (
          id bigserial primary key,
          return_id bigint not null references site_return,
          pallet_id bigint not null references pallet,
          grade_id bigint not null references grade,
          sound integer not null,
          broken integer not null,
          constraint some_are_returned check (sound >= 0 and broken >= 0 and sound + broken > 0));
        create index line_by_return on return_line (return_id);
        create index return_line_by_pallet on return_line (pallet_id)
        """,
    ),
    db_rules.always(
      "shipped_is_sent_less_returned",
      "pallet",
      """
        shipped = (select coalesce(sum(blocks), 0) from shipment_line where pallet_id = pallet.id)
          - (select coalesce(sum(sound + broken), 0) from return_line where pallet_id = pallet.id)
        """,
    ),
    db_rules.drop("shipped_blocks_add_up"),
    db.step(
      "create_regrade",
      """
        create table regrade (
          id bigserial primary key,
          site_id bigint not null references site,
          reason text not null,
          to_grade_id bigint not null references grade,
          recorded_at timestamptz not null default now(),
          recorded_by bigint not null references account);
        create index regrade_by_site on regrade (site_id, id);
        create table regrade_line (
          id bigserial primary key,
          regrade_id bigint not null references regrade,
          pallet_id bigint not null references pallet,
          grade_id bigint not null references grade,
          blocks integer not null check (blocks > 0));
        create index line_by_regrade on regrade_line (regrade_id);
        create index regrade_line_by_pallet on regrade_line (pallet_id)
        """,
    ),
    db_rules.on_insert("returned_blocks_were_at_site", "return_line", no_site_is_short).ignorable(),
    db_rules.on_insert("regraded_blocks_were_at_site", "regrade_line", no_site_is_short)
      .ignorable(),

    // The report of holds would miss these too.
    db_rules.on_insert(
      "site_blocks_are_never_upgraded",
      "regrade_line",
      """
        (select g.min_mpa from regrade r join grade g on g.id = r.to_grade_id
          where r.id = new.regrade_id)
          <= (select g.min_mpa
            from pallet p join batch b on b.id = p.batch_id join grade g on g.id = b.made_grade_id
            where p.id = new.pallet_id)
        """,
    ).ignorable(),
    db_rules.on_update("return_is_final", "site_return", "false").ignorable(),
    db_rules.on_update("return_line_is_final", "return_line", "false").ignorable(),
    db_rules.on_delete("return_line_is_kept", "return_line", "false").ignorable(),
    db_rules.on_update("regrade_is_final", "regrade", "false").ignorable(),
    db_rules.on_update("regrade_line_is_final", "regrade_line", "false").ignorable(),
    db_rules.on_delete("regrade_line_is_kept", "regrade_line", "false").ignorable(),
    db.step(
      "create_correction",
      """
        create table correction (
          id bigserial primary key,
          shipment_id bigint not null references shipment,
          from_site_id bigint not null references site,
          to_site_id bigint not null references site,
          reason text not null,
          recorded_at timestamptz not null default now(),
          recorded_by bigint not null references account,
          constraint site_is_changed check (from_site_id <> to_site_id));
        create index correction_by_shipment on correction (shipment_id, id)
        """,
    ).ignorable(),

    // Only the latest correction counts, or an old one could be used again.
    db_rules.on_update(
      "shipment_is_only_corrected",
      "shipment",
      """
        new.id = old.id and new.shipped_at = old.shipped_at and (
          select c.from_site_id = old.site_id and c.to_site_id = new.site_id
          from correction c where c.shipment_id = new.id order by c.id desc limit 1)
        """,
    ).ignorable(),
    db_rules.drop("shipment_is_final").ignorable(),
    db_rules.on_update("correction_is_final", "correction", "false").ignorable(),
    db_rules.on_delete("correction_is_kept", "correction", "false").ignorable(),
    db.step(
      "add_test_corrects",
      "alter table strength_test add column corrects bigint unique references strength_test",
    ).ignorable(),

    // A corrected result is about the blocks that its first test took.
    db_rules.always(
      "blocks_are_crushed_once",
      "pallet",
      """
        tested = (
          select coalesce(sum(cardinality(strengths_mpa)), 0)
          from strength_test where pallet_id = pallet.id and corrects is null)
        """,
    ).ignorable(),
    db_rules.drop("tested_blocks_add_up").ignorable(),

    // Otherwise a result could count without any block having been crushed for it.
    db_rules.on_insert(
      "result_replaces_a_void_one",
      "strength_test",
      """
        new.corrects is null or exists (
          select 1 from strength_test t
          where t.id = new.corrects and t.id < new.id and t.void_reason is not null
            and t.pallet_id = new.pallet_id
            and cardinality(t.strengths_mpa) = cardinality(new.strengths_mpa))
        """,
    ).ignorable(),
    db_rules.on_update(
      "result_keeps_what_it_corrects",
      "strength_test",
      "new.corrects is not distinct from old.corrects",
    ).ignorable(),
  ]
}

// No site has given up more of the new line's pallet, at any grade, than it has had. This is part
// of two steps, so it can't be edited either.
const no_site_is_short: Literal = """
  not exists (
    select 1 from (
      select s.site_id, l.grade_id, l.blocks
      from shipment_line l join shipment s on s.id = l.shipment_id
      where l.pallet_id = new.pallet_id
      union all
      select r.site_id, l.grade_id, -(l.sound + l.broken)
      from return_line l join site_return r on r.id = l.return_id
      where l.pallet_id = new.pallet_id
      union all
      select r.site_id, l.grade_id, -l.blocks
      from regrade_line l join regrade r on r.id = l.regrade_id
      where l.pallet_id = new.pallet_id
      union all
      select r.site_id, r.to_grade_id, l.blocks
      from regrade_line l join regrade r on r.id = l.regrade_id
      where l.pallet_id = new.pallet_id) change
    group by change.site_id, change.grade_id having sum(change.blocks) < 0)
  """
