# Gross to Net Payroll

A command that turns a large workforce's hours and rates into pay slips. It's being built.
