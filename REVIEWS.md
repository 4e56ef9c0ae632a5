# Reviews

## 2027-01-06, after `--keep`

I ran the built worker against fakes of both services, and found three bugs. I found no way to get a second winner, an early `canceled` or a wrongly deleted file.

These all went right:
- 1,500 repairs with tied acceptances, 2% of replies lost and 11 kills, under `--keep 1s`. Each had one winner and the right ending, and no file was left, not even a temporary one.
- Clearing out among odd names, a link, a pipe, a nested folder, and dates in the future or before 1970, and 13 spellings of `--keep`. A damaged file that was set aside stayed until its final report.
- A backlog of 200,000 files. It went in under 5 s, and a cancellation and a new offer each took under 0.1 s meanwhile.
- Restarts with huge delays and durations, and with empty, odd or 5 MB summaries.
- A redirect, extra fields in replies, a second worker, a linked state folder, and one that was moved away during a withdrawal.

### Bugs, worst first

1. **The manager hears of a held-up repair as much as a whole stage late.**
   - Input: `--stage 2m --patience 5s --poll 100ms`, with ann and bob in tier 1, cat in tier 2 and dan in tier 3. Either (a) every `PUT` of an offer gets a 503 from the start, while the events can be read, or (b) the offers go out, `GET /repairs/r1/approval` begins to answer 500, and ann accepts at once.
   - Right answer: `stalled`, with `needs_manager`, at the first retry after 5 s. README.md says that `stalled` is when "failures have held up a stage or the award past `--patience`". If the events get a 503 too, (a) is flagged after 10 s.
   - What it did: the report stayed `offering`, with no flag or alert, for 149 s in (a) and 128 s in (b). With the defaults that comes to 25 minutes instead of 15, in which nobody has been asked, or ann hasn't been told to go. The test "a stage or an award that's held up is flagged" expects the 25.

2. **The one notice that matters can wait minutes for cancellations to people who never replied.**
   - Input: the default options, and ten repairs, each offered to ann and 30 others. Then notices to the 30 begin to hang, while ann's still work, and she accepts.
   - Right answer: her award goes out within a poll or so. The spec wants someone there fast, and none of the calls that her award needs is failing.
   - What it did: the ten awards came 4, 5, 5, 40, 40, 57, 106, 117, 149 and 202 s after she accepted, with no flag. It needs no failure: with 200 others, and every notice confirmed in 2 s, they took up to 93 s. And when her acceptance crossed a withdrawal, with the 30 hanging, her cancellation took up to 113 s.

3. **A repair that nobody was offered is reported as `unfilled`.**
   - Input: `--stage 5s --patience 10s --poll 100ms`, with ann and bob in the only tier. Every `PUT` of an offer gets a 503 for 170 s, while the events can be read.
   - Right answer: `offering` and then `stalled`, as with more tiers. `unfilled` means that the last stage's time is up and the offers stay open. But NOTES.md times a stage from its first confirmed offer, and there was none.
   - What it did: it was `unfilled` from 6 s to 170 s, and never `stalled`, and went back to `offering` when the outage ended. So the manager is told that nobody took the job, when the offers service is down.

### Gaps for the owner to decide

I saw each of these. README.md or NOTES.md allows them, or doesn't say.

- **A withdrawal can go unseen with no flag.** With the winner `on_site` and the approval answering 404, she got no cancellation and the manager no flag or alert, in 90 s with `--patience 2s`. Rule 7 in NOTES.md can be read as promising an alert.
- **A preferred contractor can lose their head start.** When ann's offer was confirmed and bob's got 429s for over a stage, bob was asked together with tier 2. After 500s on every offer, all three tiers were asked together.
- **A winner who did the work can be canceled,** if the award's reply is lost, the worker is down until the completion, and they never sent `arrived`.
- **A winner can be `late` as the award first reaches them,** after a clean stop during an award that never arrived, and a restart over two allowances later.
- **A `completed` report can lack `arrived` for good,** and with it the call-out fee, if the arrival and the completion both come between a turn's two reads.
- **An address can be held past `--keep`, with no alert.** A completed repair stays in open/ while its events answer 404. One in done/ stays while `GET /repairs` fails, if the last list that was read had it. A damaged file that was set aside stays until its final report.
- **One event of an unknown kind,** such as `viewed`, hides all of a repair's events. Ann's acceptance won nothing, and the repair became `stalled`.
- **A log that nobody reads stops the worker, and a backlog fills it at once.** With standard error on an unread pipe, it stopped after clearing about 2,300 files, and sent no cancellation for a withdrawal. A slow reader did no harm.

I didn't try two limits that README.md names: a disk that hangs, and a power cut during a look.

## 2027-01-06, a second look

I ran the built worker against fakes, on cases that the review above left out: clean stops in the middle of a turn, rate limits, odd HTTP and JSON, https, and running short of resources. I found four more bugs.

These all went right:
- https, with 100 repairs at once, and refusing a certificate that isn't trusted. Addresses with a path, a query or a last slash. Each token went to its own service's calls.
- Replies that are chunked, have no length, are cut short or trickle in, a 204, a 103, and a server that closes idle connections. A redirected `PUT` counts as failed, and an error that quotes the summary doesn't put it in the log.
- Restarts with huge or negative tiers, ids like `007` and `null`, ids of 128 letters, a contractor listed twice, and half an emoji in a summary.
- 10,000 open repairs, in under 200 MB, and one with 10,000 contractors. Each lot was withdrawn during a stop, and was `canceled` within 25 s of the restart.
- 200 repairs with only 64 file descriptors, saves that fail halfway, a log that's closed or on a full disk, and a hangup under `nohup`.

### Bugs, worst first

1. **A clean stop forgets notices that the offers service has confirmed, so a finished repair can end as `canceled`.**
   - Input (a): the default options, with ann and bob in tier 1. Notices to bob take 3 s, and no call fails. Ann accepts, and her award gets its 200 at once. Send SIGTERM 2 s later. She does the work without sending `arrived`, the landlord marks it `completed`, and the worker is started again.
   - Right answer: `completed`, and nothing more for ann, as happens if the stop comes 12 s after the award. The spec says that a clean stop leaves jobs ready to resume, and NOTES.md that a completion stands once the award is confirmed. README.md's limit, and the gap above, only allow this ending if the award's reply is lost.
   - What it did: it logged `assigned, contractor ann`, and exited with 0. The next run sent ann a cancellation, and the final report was `canceled`, with no flag.
   - Input (b): the same two, with cat in tier 2 and `--stage 2m`. Send SIGTERM 2 s after ann's offer is confirmed, and restart 150 s later.
   - Right answer: cat is asked at the restart. NOTES.md times a stage from its first confirmed offer, and says that it runs on while the worker is stopped.
   - What it did: the stage began again, and cat was asked 123 s after the restart.

2. **Under a rate limit, new repairs wait many minutes while the worker spends its calls on repairs that have no news.**
   - Input: the default options, and 200 repairs that are `on_site`. The offers service then allows 10 calls a second (a bucket of 10 that refills steadily), and answers 429 to the rest. After 30 s, 20 new repairs are approved, 5 s apart. Each has one contractor, who accepts at once.
   - Right answer: each is offered and awarded within a few retries. The spec wants someone there fast, README.md expects 429s, and all 20 need only about 100 calls. With no old repairs, each was awarded in 5 s.
   - What it did: 400 s after the last was approved, 16 of the 20 had been offered to nobody, and only two were awarded, after 356 and 446 s. None was flagged yet. The service had let through 5,170 calls for the old repairs, and 6 of the 424 notices. Even with just 50 old repairs, nine of the awards took over 2 minutes, and one took 348 s.

3. **One listed id that isn't a string keeps every new repair from being offered, and the manager isn't told.**
   - Input: `GET /repairs` answers `{"open": ["r1", 1042]}` or `{"open": ["r1", null]}`, and r1 is a sound, approved repair.
   - Right answer: r1 is offered and the other is logged, as with a string that's an invalid id. NOTES.md says that a repair whose id is invalid "shows only in the log".
   - What it did: it logged the list as unreadable at each retry. With `1042` and `--patience 2s`, r1 had no offer, report or alert in 120 s. It was offered once that entry was taken out.

4. **A repair that couldn't be read goes on raising alerts after it has been closed by hand.**
   - Input: `--patience 2s`, and `GET /repairs/r1` answers 500. After the first `cannot_read` alert, the manager withdraws r1 and sends a final `canceled` report, as README.md describes for a damaged file. So r1 is no longer listed.
   - Right answer: the alerts end. The repair is over, nobody was asked, and it has no file.
   - What it did: it sent 16 more in the 330 s that I watched. In another run the manager sent a final `completed` report and left the approval alone. When the call was mended 70 s later, ann was offered the finished repair.

### Gaps for the owner to decide

I saw each of these. README.md or NOTES.md allows them, or doesn't say.

- **Moving a damaged file aside before putting the whole one back can leave a withdrawn visit standing.** README.md warns against deleting it, but it's enough for the file to be away at one retry. The repair started over, the alerts ended, and the file that I put back a second later was ignored. After a withdrawal, the winner, who was in tier 2, got no cancellation. The job went to done/, and the manager still saw `assigned`.
- **One contractor whose notices hang can hold up a repair that they aren't part of.** With that contractor on 500 other repairs, a single 500 on reading the approval put off an accepted visit's cancellation for 141 s.
- **Slow services make a new repair wait behind the old ones.** With 500 `assigned` repairs and every call taking 2 s, its offer took 116 s, and its award 68 s more.
- **A completed repair never ends if a loser's notices always get a 404,** as they might once a contractor's account is closed. It stayed `on_site` and flagged. Even after a final report by hand, the worker went on retrying, and the tenant's address stayed in open/ past `--keep`.
- **A winner's backing out can go unseen with no flag.** With her `on_site` and the events answering 500, there was no flag or alert in 90 s with `--patience 2s`. Rule 10 in NOTES.md can be read as promising one.
- **One 502 at the end of an outage costs the preferred tier its whole stage.** After 503s on offers for longer than a stage, and then a single 502, tiers 1 and 2 were asked together.

I didn't try a disk that hangs, a power cut, or a clock that jumps.
