# Reviews

## 2027-01-06, after `--keep`

I ran the built worker against fakes of both services, and found three bugs. I found no way to get a second winner, an early `canceled` or a wrongly deleted file.

These all went right:
- 1,500 repairs with tied acceptances, 2% of replies lost and 11 kills, under `--keep 1s`. Each had one winner and the right ending, and no file was left, not even a temporary one.
- Clearing out among odd names, a link, a pipe, a nested folder, and dates in the future or before 1970, and 13 spellings of `--keep`. A damaged file that was set aside stayed until its final report.
- A backlog of 200,000 files. It went in under 5 s, and a cancellation and a new offer each took under 0.1 s meanwhile.
- Restarts with huge delays and durations, and with empty, odd or 5 MB summaries.
- A redirect, extra fields in replies, a second worker, a linked state folder, and one that was moved away during a withdrawal.

### Bugs, worst first

1. **The manager hears of a held-up repair as much as a whole stage late.**
   - Input: `--stage 2m --patience 5s --poll 100ms`, with ann and bob in tier 1, cat in tier 2 and dan in tier 3. Either (a) every `PUT` of an offer gets a 503 from the start, while the events can be read, or (b) the offers go out, `GET /repairs/r1/approval` begins to answer 500, and ann accepts at once.
   - Right answer: `stalled`, with `needs_manager`, at the first retry after 5 s. README.md says that `stalled` is when "failures have held up a stage or the award past `--patience`". If the events get a 503 too, (a) is flagged after 10 s.
   - What it did: the report stayed `offering`, with no flag or alert, for 149 s in (a) and 128 s in (b). With the defaults that comes to 25 minutes instead of 15, in which nobody has been asked, or ann hasn't been told to go. The test "a stage or an award that's held up is flagged" expects the 25.

2. **The one notice that matters can wait minutes for cancellations to people who never replied.**
   - Input: the default options, and ten repairs, each offered to ann and 30 others. Then notices to the 30 begin to hang, while ann's still work, and she accepts.
   - Right answer: her award goes out within a poll or so. The spec wants someone there fast, and none of the calls that her award needs is failing.
   - What it did: the ten awards came 4, 5, 5, 40, 40, 57, 106, 117, 149 and 202 s after she accepted, with no flag. It needs no failure: with 200 others, and every notice confirmed in 2 s, they took up to 93 s. And when her acceptance crossed a withdrawal, with the 30 hanging, her cancellation took up to 113 s.

3. **A repair that nobody was offered is reported as `unfilled`.**
   - Input: `--stage 5s --patience 10s --poll 100ms`, with ann and bob in the only tier. Every `PUT` of an offer gets a 503 for 170 s, while the events can be read.
   - Right answer: `offering` and then `stalled`, as with more tiers. `unfilled` means that the last stage's time is up and the offers stay open. But NOTES.md times a stage from its first confirmed offer, and there was none.
   - What it did: it was `unfilled` from 6 s to 170 s, and never `stalled`, and went back to `offering` when the outage ended. So the manager is told that nobody took the job, when the offers service is down.

### Gaps for the owner to decide

I saw each of these. README.md or NOTES.md allows them, or doesn't say.

- **A withdrawal can go unseen with no flag.** With the winner `on_site` and the approval answering 404, she got no cancellation and the manager no flag or alert, in 90 s with `--patience 2s`. Rule 7 in NOTES.md can be read as promising an alert.
- **A preferred contractor can lose their head start.** When ann's offer was confirmed and bob's got 429s for over a stage, bob was asked together with tier 2. After 500s on every offer, all three tiers were asked together.
- **A winner who did the work can be canceled,** if the award's reply is lost, the worker is down until the completion, and they never sent `arrived`.
- **A winner can be `late` as the award first reaches them,** after a clean stop during an award that never arrived, and a restart over two allowances later.
- **A `completed` report can lack `arrived` for good,** and with it the call-out fee, if the arrival and the completion both come between a turn's two reads.
- **An address can be held past `--keep`, with no alert.** A completed repair stays in open/ while its events answer 404. One in done/ stays while `GET /repairs` fails, if the last list that was read had it. A damaged file that was set aside stays until its final report.
- **One event of an unknown kind,** such as `viewed`, hides all of a repair's events. Ann's acceptance won nothing, and the repair became `stalled`.
- **A log that nobody reads stops the worker, and a backlog fills it at once.** With standard error on an unread pipe, it stopped after clearing about 2,300 files, and sent no cancellation for a withdrawal. A slow reader did no harm.

I didn't try two limits that README.md names: a disk that hangs, and a power cut during a look.
