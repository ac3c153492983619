# Downtime Budget Keeper

An HTTP service that charges outages against each customer's promised availability. SPEC.md says what it's for, and NOTES.md has its rules.
