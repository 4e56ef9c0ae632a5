# Notes

## Open questions
None.

## Rules that must always hold
1. Only one contractor ever gets the job, and it's one who accepted it.
2. A repair is only offered to contractors in its trade. Preferred ones come first, and a wider group only once the stage has timed out or everyone asked has declined or backed out.
3. Once the worker sees that approval is withdrawn, nobody else is offered or given the job, and every offer is canceled.
4. A visit that was accepted isn't called canceled until its contractor acknowledges that, even if the acceptance was still on its way at the withdrawal.
5. The manager is told when a contractor stays silent about a cancellation, or when nobody takes a repair.
6. No repair is lost or started over because a call failed or the worker stopped.
7. However far a repair has got, the manager is alerted once the worker has been unable to read, load or save it for `--patience`, and until that's over. The exception is a disk that hangs instead of failing, which raises no alert.
8. An alert, even one that fails, changes no offer, award, cancellation or report.
9. Every report is saved before it's sent.
10. If the winner of a repair that's still approved backs out, or hasn't arrived by the due time, the manager is told. No delays or restarts put that time more than two allowances after the award was confirmed.
11. Lateness and backing out never give a job to a second contractor, or call off a visit that's still approved.
12. A report says that the winner arrived only if the offers service said so, and no later report takes that back.
13. Clearing out deletes nothing but repairs' files in done/ that are at least `--keep` old.
14. No offer, award or cancellation waits for a backlog of old files to be cleared.
15. `--keep` leaves the file of a repair that's still listed as open, however old it is.
16. A clean stop never loses a confirmation that the worker had received, so long as it can save.
17. A repair that failures have kept from getting a contractor for `--patience` is flagged at its next try.
18. Once an acceptance is read, that contractor's award or cancellation doesn't wait for the repair's notices to people who haven't accepted.
19. Whatever goes first, no repair and no notice is put off for ever.

## Other rules
- Nothing is offered or awarded while the approval can't be read. Cancellations still go out.
- A tier that can't be reached holds up the next for its own time only. So if every offer fails with a 500 or a timeout for longer than a stage, while the events can be read, several tiers get their offers together when that ends.
- A contractor who accepted and lost has to acknowledge the cancellation, and their silence is flagged like a winner's.
- A job is never passed on from its winner. Once their backing out is read, no award is sent, and a withdrawal or a completion calls the repair off.
- Someone whose backing out is read before a winner is chosen can't win, and counts as having declined. Backing out isn't an acknowledgment.
- An arrival confirms the award. A repair that's completed with its award unconfirmed is called off, unless its winner arrived and didn't back out. If it has a winner who isn't known to have backed out, that's decided by events read after the completion.
- A repair that's completed with its award confirmed doesn't wait for the events. An arrival that's read afterwards goes in a second `completed` report, and a backing out that's read afterwards doesn't call it off.
- The winner is due an allowance after the award is confirmed, or after they were chosen if an older worker assigned the repair. Their delays add one more allowance at most, and changing `--arrival` moves no due time that's been set.
- If the worker stops while an award is waiting for its answer, or is killed before saving it, the next run sends it again. The winner is timed from that confirmation, but is never due more than two allowances after the award that was cut short. So after a long stop they can be `late` at once, even if the first award never reached them.
- A withdrawn repair whose winner has arrived needs the manager at once, until they acknowledge or back out.
- A withdrawal's cancellations don't wait for a save.
- An earlier stage's offers stay open as the stages widen. Of acceptances that come together, the first in the offers service's list wins.
- A repair's trade, summary, contractors and `arrival_minutes` are read once, when the worker first sees it. So one that an older worker started goes by `--arrival`. A contractor who is listed twice is asked once, at the lower tier. One whose entry can't be read is logged and left out, and the others are asked.
- A stage is timed from when the offers service first confirms one of its offers. Until then the next stage waits, unless one of those offers still fails a stage's length after it opened, and not for an outage. An outage is a 503, a 429, or events that can't be read. The last stage is never passed over.
- A hold-up is timed from the start of the first call that failed, so a call that hangs counts. It ends with a try that reads both services and is left with no award or stage to confirm.
- A silence is timed from when the worker decides to cancel, whether or not the notice gets through. Stages and silences run on while the worker is stopped, but no stage is skipped.
- Everyone who was asked gets a cancellation, even if they declined. One that the offers service doesn't confirm or close is flagged like a contractor's silence. A flag clears when its cause does.
- An offer or an award can cross with a withdrawal that the worker hasn't read yet. It's then canceled like any other.
- Any status but a 2xx, even a 404, is a failed call. A call has 10 s, and is retried without end, after waits that grow from at most 1 s to at most 30 s. Retry-After isn't read.
- Cancellations to people who haven't accepted are sent and retried on their own. The turn that decides on them pauses for 250 ms at most, after its own notices. Among those who accepted, the winner's notice goes first.
- While any of a repair's other calls keep failing, it's looked at as often as it's retried, and not at every `--poll`. 32 repairs are retried at once, apart from the others, so if hundreds have calls that hang, a retry can wait minutes. So can any repair while they're first failing. Alerts follow retries, so they come further apart then too.
- Under a rate limit, a retry waits in line too. The time in line counts toward a hold-up if the try that follows meets one. A withdrawal or a completion waits in line for 30 s at most.
- While a job can't be saved, nothing is sent for it but alerts, cancellations that were already saved, and those after a withdrawal. Nothing is sent to the contractors of a job whose file is damaged. Other repairs go on.
- A try counts as meeting a problem if it ends with one, so not if a withdrawn job's first save fails and its second works. A failure to look in done/ is `cannot_load`, and a failure to move a finished job there is `cannot_save`.
- No turn waits for an alert. 32 alerts are sent at once, and a repair's go one at a time. One that has to wait is replaced by the next try's, or dropped if that try meets no problem.
- A repair whose own id is invalid, or isn't a string, shows only in the log.
- A finished repair is never started again while its file is in done/. Only `--keep` removes those files, and after that the worker would take the same id for a new repair.
