# Notes

## Open questions
SPEC.md is a brief, so these are decisions that its owner may want to change.
- **What is a copying budget?** A number of extent copies, since all extents are one size.
- **What does an exchange cost?** The time that its copies keep the disks busy: each one reads an
  extent from one tier and writes it to another. That is set against the read delay that the
  exchange is predicted to save over the next few days.
- **Where does the traffic come from?** It is simulated from a description of the site and a seed.
  No recorded trace is read. Only random reads are simulated, and they never queue.

## Rules that must always hold
1. No tier ever holds more extents than it has slots, even halfway through an exchange.
2. No copy overwrites another extent.
3. No night makes more copies than its budget.
4. No exchange is made unless it is predicted to save more than it costs.
5. An extent that is pinned to a tier stays there.
6. While the budget lasts, the most valuable exchange is made next.
7. A workload that came at the last month's end is expected at the next.
