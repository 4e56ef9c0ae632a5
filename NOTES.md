# Notes

## Open questions
None.

## Rules that must always hold
1. Only one contractor ever gets the job, and it's one who accepted it. Lateness and backing out never pass it on, or call off a visit that's still approved.
2. A repair is only offered to contractors in its trade. Preferred ones come first, and a wider group only once the stage has timed out or everyone asked has declined or backed out.
3. Once the worker sees that approval is withdrawn, nobody else is offered or given the job, and every offer is canceled.
4. A visit that was accepted isn't called canceled until its contractor acknowledges that, even if the acceptance was still on its way at the withdrawal.
5. The report flags a repair for the manager:
   - when a contractor stays silent about a cancellation, or nobody takes the repair;
   - at its next try, once failures have kept it from getting a contractor for `--patience`;
   - when it's still approved, and the worker has read no arrival by the due time. No delays or restarts put that time more than two allowances after the award was confirmed;
   - when it's still approved, and the worker reads that its winner has backed out. If the winner is `on_site` and the events can't be read, nothing is flagged until they can be.
6. However far a repair has got, the manager is alerted once the worker has been unable to read its details, load its file or save it for `--patience`, and until that's over. An unreadable approval, unreadable events and a disk that hangs raise no alert. An alert, even one that fails, changes no offer, award, cancellation or report.
7. No repair is lost or started over because a call failed or the worker stopped. Every report is saved before it's sent, and a clean stop keeps every confirmation that the worker had received, so long as it can save.
8. A report says that the winner arrived only if the offers service said so, and no later report takes that back.
9. Clearing out deletes nothing but repairs' files in done/ that are at least `--keep` old, and never that of a repair that's still listed as open.
10. Whatever goes first, no repair and no notice is put off for ever. No offer, award or cancellation waits for old files to be cleared. Once an acceptance is read, that contractor's notice doesn't wait for the repair's notices to people who haven't accepted.

## Other rules
### Stages
- A repair's trade, summary, contractors and `arrival_minutes` are read once, when the worker first sees it, so one that an older worker started goes by `--arrival`.
- A contractor who is listed twice is asked once, at the lower tier. One whose entry can't be read is logged and left out, and the others are asked.
- An earlier stage's offers stay open as the stages widen. Of acceptances that come together, the first in the offers service's list wins.
- A stage with no confirmed offer is passed over if one of its offers still fails a stage's length after it opened, unless that's a 503 or a 429, or the events can't be read. So after a long spell of 500s or timeouts, several tiers can get their offers together. The last stage is never passed over.
- Stages and silences run on while the worker is stopped, but no stage is skipped.

### Cancellations and completions
- Everyone who was asked gets a cancellation, even if they declined, and even while the approval can't be read. So does someone whose offer or award crossed with a withdrawal that the worker hadn't read yet.
- A silence is timed from when the worker decides to cancel, whether or not the notice gets through. A cancellation that the offers service doesn't confirm or close is flagged in the same way. A flag clears when its cause does.
- Cancellations to people who haven't accepted are sent and retried on their own. The turn that decides on them pauses for 250 ms at most, after its own notices.
- If a repair is completed with its award unconfirmed, and its winner isn't known to have backed out, its ending is decided by events that are read after the completion. Once a completion stands, a backing out that's read afterwards doesn't call it off.

### Failures
- Any status but a 2xx, even a 404, is a failed call. A call has 10 s, and is retried without end, after waits that grow from at most 1 s to at most 30 s. Retry-After isn't read.
- While any call of a repair's turn keeps failing, the repair is looked at as often as it's retried, and not at every `--poll`. 32 repairs are retried at once, apart from the others. Alerts follow retries, so they come further apart when those have to wait.
- A hold-up is timed from the start of the first call that failed, so a call that hangs counts. It ends with a try that reads both services and is left with no award or stage to confirm.
- Under a rate limit, a retry waits in line too. The time in line counts toward a hold-up if the try that follows meets one. A withdrawal or a completion waits in line for 30 s at most.
- While a job can't be saved, cancellations that were already saved still go out.
- A try counts as meeting a problem if it ends with one, so not if a withdrawn job's first save fails and its second works. A failure to look in done/ is `cannot_load`, and a failure to move a finished job there is `cannot_save`.
- 32 alerts are sent at once, and a repair's go one at a time. One that has to wait is replaced by the next try's, or dropped if that try meets no problem.
