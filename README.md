# Sales Tax as Paid

An HTTP invoicing service on Postgres, for a small business that owes sales tax only when its
customers pay. SPEC.md has the brief, and NOTES.md has the rules.
