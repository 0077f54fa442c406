// The tables, and the rules that the database keeps for every route and job.
import server/db
import server/db_rules
import server/idempotency_sql
import server/jobs_sql

pub type Migrations {}

// At startup the server runs any of these that it hasn't run before. To change a table, add a step
// at the end, and never edit one that has run.
pub Migrations is db.Schema {
  steps = [
    // Another app has another id, so neither starts on the other's database. Only change it if you
    // copy this project to begin a new app.
    db.app_id("d65f6f2bd1e270ea"),
    idempotency_sql.create_table,
    db.step(
      "create_employer",
      "create table employer (id bigserial primary key, name text not null)",
    ),
    db.step(
      "create_account",
      """
        create table account (
          id bigserial primary key,
          name text not null,
          role text not null check (role in ('employer', 'reviewer', 'specialist', 'admin')),
          employer_id bigint references employer,
          token_hash bytea unique,
          check ((role = 'employer') = (employer_id is not null)));
        insert into account (name, role) values ('admin', 'admin')
        """,
    ),
    db.step(
      "create_tax",
      """
        create table tax (
          id bigserial primary key,
          year integer not null,
          code text not null,
          name text not null,
          rate numeric(7, 6) not null check (rate between 0 and 1),
          ceiling numeric(12, 2) check (ceiling >= 0),
          unique (year, code))
        """,
    ),
    db.step(
      "create_employee",
      """
        create table employee (
          id bigserial primary key,
          employer_id bigint not null references employer,
          reference text not null,
          name text not null,
          unique (employer_id, id),
          unique (employer_id, reference))
        """,
    ),
    db.step(
      "create_pay_run",
      """
        create table pay_run (
          id bigserial primary key,
          employer_id bigint not null references employer,
          reference text not null,
          kind text not null,
          paid_on date not null,
          year integer not null check (year = extract(year from paid_on)),
          quarter integer not null check (quarter = extract(quarter from paid_on)),
          check_count integer not null,
          submitted_by bigint not null references account,
          submitted_at timestamptz not null default now(),
          unique (employer_id, id),
          unique (employer_id, reference));
        create index pay_run_by_year on pay_run (employer_id, year);
        create table pay_check (
          id bigserial primary key,
          employer_id bigint not null,
          pay_run_id bigint not null,
          employee_id bigint not null,
          gross numeric(12, 2) not null check (gross > 0),
          unique (employer_id, pay_run_id, employee_id),
          foreign key (employer_id, pay_run_id) references pay_run (employer_id, id),
          foreign key (employer_id, employee_id) references employee (employer_id, id));
        create index pay_check_by_employer on pay_check (employer_id, id);
        create index pay_check_by_employee on pay_check (employer_id, employee_id)
        """,
    ),

    // This is dropped below, where only_a_runs_date_changes takes its place.
    db_rules.on_update("pay_run_is_final", "pay_run", "false"),
    db.step(
      "create_filing",
      """
        create table filing (
          id bigserial primary key,
          employer_id bigint not null references employer,
          year integer not null,
          quarter integer not null check (quarter between 1 and 4),
          number integer not null check (number >= 0),
          reason text,
          line_count integer not null,
          filed_by bigint not null references account,
          filed_at timestamptz not null default now(),
          unique (employer_id, id),
          unique (employer_id, year, quarter, number),
          constraint amendment_has_reason check ((number > 0) = (reason is not null)),
          constraint amendment_has_lines check (number = 0 or line_count > 0));
        create table filing_line (
          employer_id bigint not null,
          filing_id bigint not null,
          employee_id bigint not null,
          tax_id bigint not null references tax,
          wages_before numeric(12, 2) not null,
          taxable_before numeric(12, 2) not null,
          tax_before numeric(12, 2) not null,
          wages_after numeric(12, 2) not null,
          taxable_after numeric(12, 2) not null,
          tax_after numeric(12, 2) not null,
          primary key (filing_id, employee_id, tax_id),
          foreign key (employer_id, filing_id) references filing (employer_id, id),
          foreign key (employer_id, employee_id) references employee (employer_id, id),
          constraint line_changes_something check (
            (wages_before, taxable_before, tax_before) <> (wages_after, taxable_after, tax_after)))
        """,
    ),
    db_rules.on_update("filing_is_final", "filing", "false"),
    db_rules.on_delete("filing_is_kept", "filing", "false"),
    db_rules.on_update("filing_line_is_final", "filing_line", "false"),

    // So a line can't be added to a filing later, or taken from it.
    db_rules.always(
      "filing_has_its_lines",
      "filing",
      "line_count = (select count(*) from filing_line where filing_id = filing.id)",
    ),
    db_rules.on_delete("filing_line_is_kept", "filing_line", "false"),
    db_rules.on_insert(
      "filing_takes_next_number",
      "filing",
      """
        new.number = (
          select count(*) from filing earlier
          where earlier.employer_id = new.employer_id and earlier.year = new.year
            and earlier.quarter = new.quarter and earlier.number < new.number)
        """,
    ),

    // This is checked at the commit, so it sees all the amendments that are filed together.
    db_rules.on_insert(
      "filed_wages_within_ceiling",
      "filing",
      """
        not exists (
          select 1 from filing filed
            join filing_line line on line.filing_id = filed.id
            join tax on tax.id = line.tax_id
          where filed.employer_id = new.employer_id and filed.year = new.year
          group by line.employee_id, line.tax_id, tax.ceiling
          having sum(line.taxable_after - line.taxable_before) > tax.ceiling)
        """,
    ),
    db.step(
      "void_checks",
      """
        alter table pay_check
          add voided_at timestamptz,
          add voided_by bigint references account,
          add void_reason text,
          add check (num_nulls(voided_at, voided_by, void_reason) in (0, 3))
        """,
    ),
    db_rules.on_update(
      "check_can_only_be_voided",
      "pay_check",
      """
        old.voided_at is null and new.voided_at is not null and new.gross = old.gross
          and new.employee_id = old.employee_id and new.pay_run_id = old.pay_run_id
        """,
    ),
    db_rules.on_delete("check_is_kept", "pay_check", "false"),
    db.step(
      "create_statement",
      """
        create table statement (
          employer_id bigint not null,
          year integer not null,
          employee_id bigint not null,
          number integer not null check (number >= 1),
          entry_count integer not null,
          released_by bigint not null references account,
          released_at timestamptz not null default now(),
          primary key (employer_id, year, employee_id, number),
          foreign key (employer_id, employee_id) references employee (employer_id, id));
        create table statement_entry (
          employer_id bigint not null,
          year integer not null,
          employee_id bigint not null,
          number integer not null,
          tax_id bigint not null references tax,
          wages numeric(12, 2) not null,
          taxable numeric(12, 2) not null,
          tax numeric(12, 2) not null,
          primary key (employer_id, year, employee_id, number, tax_id),
          foreign key (employer_id, year, employee_id, number) references statement);
        create index filing_line_by_employee on filing_line (employer_id, employee_id)
        """,
    ),
    db_rules.on_update("statement_is_final", "statement", "false"),
    db_rules.on_update("statement_entry_is_final", "statement_entry", "false"),
    db_rules.on_delete("statement_entry_is_kept", "statement_entry", "false"),
    db_rules.always(
      "statement_has_its_entries",
      "statement",
      """
        entry_count = (
          select count(*) from statement_entry entry
          where entry.employer_id = statement.employer_id and entry.year = statement.year
            and entry.employee_id = statement.employee_id and entry.number = statement.number)
        """,
    ),

    // For each tax, what was filed less what the statement shows has to come to nothing.
    db_rules.on_insert(
      "statement_equals_quarters",
      "statement",
      """
        4 = (
          select count(*) from filing
          where filing.employer_id = new.employer_id and filing.year = new.year
            and filing.number = 0)
        and not exists (
          select 1 from (
            select line.tax_id, line.wages_after - line.wages_before as wages,
              line.taxable_after - line.taxable_before as taxable,
              line.tax_after - line.tax_before as tax
            from filing_line line join filing on filing.id = line.filing_id
            where line.employer_id = new.employer_id and line.employee_id = new.employee_id
              and filing.employer_id = new.employer_id and filing.year = new.year
            union all
            select entry.tax_id, -entry.wages, -entry.taxable, -entry.tax
            from statement_entry entry
            where entry.employer_id = new.employer_id and entry.year = new.year
              and entry.employee_id = new.employee_id and entry.number = new.number) amount
          group by amount.tax_id
          having sum(amount.wages) <> 0 or sum(amount.taxable) <> 0 or sum(amount.tax) <> 0)
        """,
    ),
    jobs_sql.create_calls_table,
    db.step(
      "create_summary",
      """
        create table summary (
          id bigserial primary key,
          employer_id bigint not null references employer,
          year integer not null,
          draft_lines integer,
          outdated_statements integer,
          recalculate_at timestamptz,
          unique (employer_id, year),
          check ((recalculate_at is null) = (draft_lines is not null)),
          check ((recalculate_at is null) = (outdated_statements is not null)));
        create index summary_due on summary (recalculate_at, id) where recalculate_at is not null;
        insert into summary (employer_id, year, recalculate_at)
        select distinct employer_id, year, now() from pay_run
        """,
    ),

    // loader.stet takes a count of the originals to say which quarters are filed.
    db_rules.on_insert(
      "quarters_are_filed_in_order",
      "filing",
      """
        new.quarter - 1 = (
          select count(*) from filing earlier
          where earlier.employer_id = new.employer_id and earlier.year = new.year
            and earlier.number = 0 and earlier.quarter < new.quarter)
        """,
    ),

    // loader.stet also adds up each line's change. That only comes to the latest line's `after` if
    // each `before` is what the earlier lines add up to, which is zero for an original.
    db_rules.on_insert(
      "lines_start_from_what_was_filed",
      "filing",
      """
        not exists (
          select 1 from (
            select line.employee_id, line.tax_id, filed.number,
              case when filed.number < new.number then line.wages_after else 0 end
                - line.wages_before as wages,
              case when filed.number < new.number then line.taxable_after else 0 end
                - line.taxable_before as taxable,
              case when filed.number < new.number then line.tax_after else 0 end
                - line.tax_before as tax
            from filing filed join filing_line line on line.filing_id = filed.id
            where filed.employer_id = new.employer_id and filed.year = new.year
              and filed.quarter = new.quarter and filed.number <= new.number) amount
          group by amount.employee_id, amount.tax_id
          having max(amount.number) = new.number
            and (sum(amount.wages) <> 0 or sum(amount.taxable) <> 0 or sum(amount.tax) <> 0))
        """,
    ),

    // A year only has ledgers for its own taxes. If one moved, its filed lines would be in none,
    // and loader.stet would refuse to load that year.
    db_rules.on_update("tax_keeps_its_year", "tax", "new.year = old.year"),

    // Otherwise one quarter's negative wages could make room under the ceiling for another's.
    db.step(
      "line_figures_are_possible",
      """
        alter table filing_line add constraint line_figures_are_possible
          check (0 <= tax_after and tax_after <= taxable_after and taxable_after <= wages_after)
        """,
    ),
    db_rules.on_insert(
      "statement_takes_next_number",
      "statement",
      """
        new.number - 1 = (
          select count(*) from statement earlier
          where earlier.employer_id = new.employer_id and earlier.year = new.year
            and earlier.employee_id = new.employee_id and earlier.number < new.number)
        """,
    ),
    db_rules.on_delete("statement_is_kept", "statement", "false"),

    // Years whose four quarters are already filed go back to the job, and are listed until it has
    // counted them. The column has no default, so a build that doesn't know of it can't lock a
    // year, and so can't file a fourth quarter without listing it.
    db.step(
      "count_unreleased_statements",
      """
        alter table summary add unreleased_statements integer;
        update summary set draft_lines = null, outdated_statements = null, recalculate_at = now()
        where exists (
          select 1 from filing
          where filing.employer_id = summary.employer_id and filing.year = summary.year
            and filing.quarter = 4);
        update summary set unreleased_statements = 0 where recalculate_at is null;
        alter table summary add constraint summary_is_counted_whole
          check ((recalculate_at is null) = (unreleased_statements is not null))
        """,
    ).block_rollback(),

    // Who has a check in each year, even a voided one. Finding that from the checks can mean
    // reading millions of them. A trigger adds the rows, so that no writer of checks can leave one
    // out.
    db.step(
      "create_payee",
      """
        create table payee (
          employer_id bigint not null,
          year integer not null,
          employee_id bigint not null,
          primary key (employer_id, year, employee_id));
        create function add_payees() returns trigger language plpgsql as $$
          begin
            insert into payee
            select employer_id, (select year from pay_run where id = pay_run_id), employee_id
            from added on conflict do nothing;
            return null;
          end $$;
        create trigger add_payees after insert on pay_check referencing new table as added
          for each statement execute function add_payees();
        insert into payee
        select distinct pay_check.employer_id, year, employee_id
        from pay_check join pay_run on pay_run.id = pay_run_id
        """,
    ),
    db_rules.on_update("payee_is_final", "payee", "false"),

    // This is dropped below, where move_payees puts payee_is_kept_while_needed in its place.
    db_rules.on_delete("payee_is_kept", "payee", "false"),
    db_rules.always(
      "payees_within_yearly_limit",
      "employer",
      """
        not exists (
          select 1 from payee where payee.employer_id = employer.id
          group by payee.year having count(*) > 5000)
        """,
    ),

    // A statement that only lacks an entry of zeros used to be outdated. No release would replace
    // it now, so its year would stay listed if the job didn't count it again.
    db.step(
      "recount_outdated_statements",
      """
        update summary
        set draft_lines = null, outdated_statements = null, unreleased_statements = null,
          recalculate_at = now()
        where outdated_statements > 0
        """,
    ),

    // The taxes that are in each employer's filings or statements. As with payees, triggers add the
    // rows, so that nobody has to read a whole year's lines to find them.
    db.step(
      "create_tax_on_file",
      """
        create table tax_on_file (
          employer_id bigint not null,
          year integer not null,
          tax_id bigint not null,
          primary key (year, employer_id, tax_id));
        create function add_filed_taxes() returns trigger language plpgsql as $$
          begin
            insert into tax_on_file
            select employer_id, (select year from filing where id = filing_id), tax_id
            from (select distinct employer_id, filing_id, tax_id from added) line
            on conflict do nothing;
            return null;
          end $$;
        create trigger add_filed_taxes after insert on filing_line referencing new table as added
          for each statement execute function add_filed_taxes();
        create function add_released_taxes() returns trigger language plpgsql as $$
          begin
            insert into tax_on_file select distinct employer_id, year, tax_id from added
            on conflict do nothing;
            return null;
          end $$;
        create trigger add_released_taxes after insert on statement_entry
          referencing new table as added for each statement execute function add_released_taxes();
        insert into tax_on_file
        select filing.employer_id, year, tax_id from filing_line join filing on filing.id = filing_id
        union select employer_id, year, tax_id from statement_entry
        """,
    ),
    db_rules.on_update("tax_on_file_is_final", "tax_on_file", "false"),
    db_rules.on_delete("tax_on_file_is_kept", "tax_on_file", "false"),

    // `rates` has an entry for each quarter, which is a number, "standard" or "exempt". A build
    // that doesn't know of them would file the wrong figures.
    db.step(
      "create_employer_rate",
      """
        alter table tax add unique (year, id);
        create table employer_rate (
          employer_id bigint not null references employer,
          year integer not null,
          tax_id bigint not null,
          rates jsonb not null check (jsonb_array_length(rates) = 4),
          primary key (year, employer_id, tax_id),
          foreign key (year, tax_id) references tax (year, id) on delete cascade)
        """,
    ).block_rollback(),
    db.step(
      "add_applies_to",
      """
        alter table tax
          add applies_to text not null default 'all' check (applies_to in ('all', 'assigned'))
        """,
    ).block_rollback(),
    db.step(
      "index_taxes_for_all",
      "create index tax_for_all on tax (year) where applies_to = 'all'",
    ),

    // Either its own rates have it owe one, or there's a tax for all for which it has none.
    db_rules.always(
      "filed_quarter_has_tax",
      "filing",
      """
        number > 0
          or exists (
            select 1 from employer_rate own
            where own.year = filing.year and own.employer_id = filing.employer_id
              and own.rates ->> (filing.quarter - 1) <> 'exempt')
          or (select count(*) from tax where tax.year = filing.year and tax.applies_to = 'all') > (
            select count(*) from employer_rate own join tax on tax.id = own.tax_id
            where own.year = filing.year and own.employer_id = filing.employer_id
              and tax.year = filing.year and tax.applies_to = 'all')
        """,
    ),

    // A build that takes a run's date to be fixed would lock the wrong year for a void, and
    // couldn't work out a year that someone's only check has left.
    db.step(
      "correct_dates",
      """
        alter table pay_run
          add first_paid_on date,
          add date_changed_by bigint references account,
          add date_changed_at timestamptz,
          add date_change_reason text,
          add constraint correction_is_whole check (
            num_nulls(first_paid_on, date_changed_by, date_changed_at, date_change_reason) in (0, 4))
        """,
    ).block_rollback(),
    db_rules.on_update(
      "only_a_runs_date_changes",
      "pay_run",
      """
        new.paid_on <> old.paid_on and new.id = old.id and new.employer_id = old.employer_id
          and new.reference = old.reference and new.kind = old.kind
          and new.check_count = old.check_count and new.submitted_by = old.submitted_by
          and new.submitted_at = old.submitted_at
        """,
    ),
    db_rules.on_update(
      "first_date_is_kept",
      "pay_run",
      "new.first_paid_on = coalesce(old.first_paid_on, old.paid_on)",
    ),

    // A run that moves to another year takes its people along. They also stay in the old year if
    // they have another check there, or anything on file that may need amending.
    //
    // Postgres may know nothing of either year, so these compare whole sets, which reads a year
    // once. A rule on each deleted payee would read all that they were ever paid.
    db.step(
      "move_payees",
      """
        create function people_of(bigint, integer) returns setof bigint language sql stable as $$
          select employee_id from pay_check join pay_run on pay_run.id = pay_run_id
          where pay_check.employer_id = $1 and pay_run.employer_id = $1 and year = $2
          union
          select employee_id from filing_line join filing on filing.id = filing_id
          where filing.employer_id = $1 and year = $2
          union
          select employee_id from statement where employer_id = $1 and year = $2 $$;
        create function move_payees() returns trigger language plpgsql as $$
          begin
            insert into payee
            select employer_id, new.year, employee_id from pay_check
            where employer_id = new.employer_id and pay_run_id = new.id on conflict do nothing;
            delete from payee
            where employer_id = old.employer_id and year = old.year and employee_id = any(array(
              select employee_id from pay_check
              where employer_id = old.employer_id and pay_run_id = old.id
              except select * from people_of(old.employer_id, old.year)));
            return null;
          end $$;
        create trigger move_payees after update on pay_run
          for each row when (new.year <> old.year) execute function move_payees();
        create function keep_payees() returns trigger language plpgsql as $$
          begin
            if exists (
              select employer_id, year, employee_id from removed
              intersect
              select employer_id, year, people_of(employer_id, year)
              from (select distinct employer_id, year from removed) years)
            then raise check_violation using constraint = 'payee_is_kept_while_needed';
            end if;
            return null;
          end $$;
        create trigger keep_payees after delete on payee referencing old table as removed
          for each statement execute function keep_payees()
        """,
    ),

    // These two would keep a run from moving. Their replacements are in the three steps above.
    db_rules.drop("payee_is_kept"),
    db_rules.drop("pay_run_is_final"),

    // Postgres takes a column with a plain unique index for a key, and changing a key waits for
    // every transaction that has saved a row which names that account. A partial index keeps tokens
    // just as unique, and lets one be revoked while it's in use.
    db.step(
      "token_is_not_a_key",
      """
        alter table account drop constraint account_token_hash_key;
        create unique index account_token_hash_key on account (token_hash)
          where token_hash is not null
        """,
    ),
  ]
}
