# Payroll filing corrections

An HTTP service on Postgres that matches pay runs to quarterly filings and annual statements, and
works out every amendment that a late correction requires.
