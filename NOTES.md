# Notes

## Open questions
- **Should dispatch go on while the approvals service can't be read?** It doesn't: no offer or award goes out until the approval is read again. Cancellations still do. An outage delays an urgent repair, but doesn't spend money that the landlord may have withdrawn.
- **Must a contractor who accepted, but lost to another, acknowledge too?** Yes, since they might turn up otherwise. Their silence is flagged in the same way.
- **What if the winner backs out?** "Only one contractor ever gets the job" is taken literally, so the job is never passed on. The manager withdraws the approval and approves a new repair, with a new id.

## Rules that must always hold
1. Only one contractor ever gets the job, and it's one who accepted it.
2. A repair is only offered to contractors in its trade. Preferred ones come first, and a wider group only once the stage has timed out or everyone asked has declined.
3. Once the worker sees that approval is withdrawn, nobody else is offered or given the job, and every offer is canceled.
4. A visit that was accepted isn't called canceled until its contractor acknowledges that, even if the acceptance was still on its way at the withdrawal.
5. The manager is told when a contractor stays silent about a cancellation, or when nobody takes a repair.
6. No repair is lost or started over because a call failed or the worker stopped.
