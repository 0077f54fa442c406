"""The setup for the scripts that time a large payroll when Postgres has little to plan by."""
import time

from harness import call, server, sql

# Each is followed by a `select` of those columns.
INSERT_EMPLOYEES = "insert into employee (id, employer_id, reference, name)"
INSERT_RUNS = """insert into pay_run
  (employer_id, reference, kind, paid_on, year, quarter, check_count, submitted_by)"""
INSERT_CHECKS = "insert into pay_check (employer_id, pay_run_id, employee_id, gross)"

ONE_TAX = {"name": "A", "rate": 0.1, "ceiling": None}


def add_small_employers(year, large_ones):
    """Adds 300 employers. All but the first few, which are left empty, pay ten people 12 times."""
    sql(f"""
      insert into employer (name) select n from generate_series(1, 300) n;
      {INSERT_EMPLOYEES} select 100000 + 10 * id + n, id, n, 'Ann'
      from employer, generate_series(0, 9) n where id > {large_ones};
      {INSERT_RUNS} select id, n, 'regular', '{year}-01-01', {year}, 1, 10, 1
      from employer, generate_series(1, 12) n where id > {large_ones};
      {INSERT_CHECKS} select employer_id, pay_run.id, employee.id, 1
      from pay_run join employee using (employer_id)
    """)


def pay(token, employer_id, employee_ids, paid_on="2025-01-15", kind="bonus"):
    """Pays each of them 100, and returns the run's id."""
    checks = [{"employee_id": each, "gross": 100} for each in employee_ids]
    run = {"reference": str(time.time_ns()), "kind": kind, "paid_on": paid_on, "checks": checks}
    return call(token, "POST", f"/employers/{employer_id}/pay-runs", run)["id"]


def freeze_statistics(tables, analyze=True):
    """Postgres won't learn of rows that are added later. Unless `analyze`, it knows of none."""
    for table in tables:
        sql(f"alter table {table} set (autovacuum_enabled = off)")
        if analyze:
            sql(f"analyze {table}")


def with_each_plan(work):
    """Calls `work` on a server whose plans are all "custom", and then on one whose are "generic".

    A generic plan is made without seeing a statement's values. `work` is told which kind it has, and
    its two results are returned.
    """
    results = []
    for plans in ["custom", "generic"]:
        sql(f"""do $$ begin
          execute format('alter role current_user in database %I set plan_cache_mode = force_{plans}_plan',
            current_database());
        end $$""")
        with server():
            results.append(work(plans))
    return results


def before_and_after_analyzing(tables, work):
    """Calls `work` with each kind of plan, then refreshes the statistics, and does so again."""
    with_each_plan(lambda plans: work(f"unknown, {plans}"))
    sql(f"vacuum analyze {', '.join(tables)}")
    with_each_plan(lambda plans: work(f"known, {plans}"))
