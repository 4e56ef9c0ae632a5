#!/usr/bin/env python3
# Runs the built worker on many repairs, over real sockets and a real disk. One server stands in for
# both services, and loses some replies. Along the way, the worker is stopped, killed, and started
# on damaged files. Last, it clears out a backlog of old ones.
import collections
import http.server
import json
import os
import pathlib
import random
import subprocess
import threading
import time

REPAIRS = int(os.environ.get("REPAIRS", 300))
CONTRACTORS = int(os.environ.get("CONTRACTORS", 4))
OLD_FILES = int(os.environ.get("OLD_FILES", 20_000))
STATUS_AFTER = {"arrived": "on_site", "delayed": "late", "backed_out": "abandoned"}

roster = [{"id": f"c{n}", "trades": ["plumbing"], "tier": 1} for n in range(CONTRACTORS)]


class Repair:
    """Everyone who is offered it accepts. Once the winner's conduct is reported, the landlord ends it."""

    def __init__(self, ending, conduct):
        self.ending, self.conduct, self.approval, self.arrived = ending, conduct, "approved", None
        self.notices, self.told_at, self.events, self.winners = {}, {}, [], set()
        self.revision, self.status, self.alerts = 0, None, set()

    def is_open(self):
        return self.status not in ("canceled", "completed")

    def take_notice(self, contractor, notice):
        if notice == "awarded":
            self.winners.add(contractor)
        order = [None, "offered", "awarded", "canceled"]
        if order.index(notice) > order.index(self.notices.get(contractor)):
            self.notices[contractor], self.told_at[contractor] = notice, time.monotonic()
            kinds = {"offered": ["accepted"], "awarded": [self.conduct], "canceled": ["closed", "cancel_acknowledged"]}
            self.events += [{"contractor": contractor, "kind": kind, "minutes": 20} for kind in kinds[notice]]

    def take_report(self, body):
        if body["revision"] > self.revision:
            self.revision, self.status = body["revision"], body["report"]["status"]
            self.arrived = body["report"].get("arrived")
            if self.status == STATUS_AFTER[self.conduct]:
                self.approval = self.ending


repairs = {f"r{n}": Repair("withdrawn" if n % 2 else "completed", list(STATUS_AFTER)[n % 3]) for n in range(REPAIRS)}
lock = threading.Lock()
chance, loss_rate = random.Random(1), 0.01
losses = collections.Counter()


def answer(route, body):
    match route:
        case ["GET", "repairs"]:
            return {"open": [id for id, repair in repairs.items() if repair.is_open()]}
        case ["GET", "repairs", _]:
            return {"trade": "plumbing", "summary": "Burst pipe", "contractors": roster}
        case ["GET", "repairs", id, "approval"]:
            return {"approval": repairs[id].approval}
        case ["GET", "repairs", id, "events"]:
            return {"events": repairs[id].events}
        case ["PUT", "repairs", id, "offers", contractor]:
            repairs[id].take_notice(contractor, body["notice"])
        case ["PUT", "repairs", id, "report"]:
            repairs[id].take_report(body)
        case ["PUT", "repairs", id, "alert"]:
            repairs[id].alerts.add(body["problem"])
        case _:
            raise ValueError(route)


class Services(http.server.BaseHTTPRequestHandler):
    protocol_version = "HTTP/1.1"
    disable_nagle_algorithm = True

    def do_GET(self):
        body = self.rfile.read(int(self.headers.get("Content-Length", 0)))
        with lock:
            reply = json.dumps(answer([self.command, *self.path.split("/")[1:]], body and json.loads(body)))
            is_lost = chance.random() < loss_rate
            losses[self.path] += is_lost
        self.send_response(500 if is_lost else 200)
        self.send_header("Content-Length", str(len(reply)))
        self.end_headers()
        self.wfile.write(reply.encode())

    do_PUT = do_GET

    def handle(self):
        try:
            super().handle()
        except ConnectionError:
            pass  # The worker was stopped in the middle of a call.

    def log_message(self, *_):
        pass


class Server(http.server.ThreadingHTTPServer):
    request_queue_size = 1024


server = Server(("127.0.0.1", int(os.environ["PORT"])), Services)
threading.Thread(target=server.serve_forever, daemon=True).start()
url = f"http://127.0.0.1:{server.server_port}"
settings = {"APPROVALS_URL": url, "OFFERS_URL": url, "APPROVALS_TOKEN": "fake", "OFFERS_TOKEN": "fake"}


def work_until(is_done, stop, *options, log=None):
    """Runs the worker until is_done(), stops it, and returns its exit code."""
    command = [os.environ["PROGRAM"], "--state", "state", "--poll", "200ms", "--arrival", "500ms", *options]
    worker = subprocess.Popen(command, env={**os.environ, **settings}, stderr=log)
    try:
        deadline = time.monotonic() + 120
        while not is_done():
            assert worker.poll() is None, "the worker quit"
            assert time.monotonic() < deadline, collections.Counter(r.status for r in repairs.values())
            time.sleep(0.02)
        stop(worker)
        return worker.wait(timeout=15)
    finally:
        worker.kill()


def is_all_over():
    return not any(repair.is_open() for repair in repairs.values()) and len(os.listdir("state/done")) >= REPAIRS


assert work_until(lambda: any(r.notices for r in repairs.values()), subprocess.Popen.terminate) == 0
work_until(lambda: any(r.winners for r in repairs.values()), subprocess.Popen.kill)

whole = {path: path.read_bytes() for path in pathlib.Path("state/open").glob("*.json")}
for path, contents in whole.items():
    path.write_bytes(contents[:40])
damaged = {path.stem for path in whole}
assert damaged
assert work_until(lambda: all(repairs[id].alerts for id in damaged), subprocess.Popen.terminate, "--patience", "1s") == 0
for path, contents in whole.items():
    path.write_bytes(contents)

assert work_until(is_all_over, subprocess.Popen.terminate) == 0

for id, repair in repairs.items():
    standing = {contractor for contractor, notice in repair.notices.items() if notice != "canceled"}
    is_done = repair.ending == "completed" and repair.conduct != "backed_out"
    expected = ("completed", repair.winners) if is_done else ("canceled", set())
    assert repair.arrived == (True if repair.conduct == "arrived" else None), (id, vars(repair))
    if losses[f"/repairs/{id}"] >= 2:
        repair.alerts.discard("cannot_read")  # Two lost reads in a row can outlast a patience of 1 s.
    assert repair.alerts == ({"cannot_load"} if id in damaged else set()), (id, repair.alerts)
    assert len(repair.winners) == 1 and (repair.status, standing) == expected, (id, vars(repair))

# A repair is assigned, and withdrawn while the worker is stopped. It restarts on a backlog.
loss_rate = 0
urgent = repairs["urgent"] = Repair("approved", "delayed")
assert work_until(lambda: urgent.status in ("assigned", "late"), subprocess.Popen.terminate) == 0
[winner] = urgent.winners
assert urgent.notices[winner] == "awarded"
urgent.approval = "withdrawn"

done = pathlib.Path("state/done")
recent, contents = set(os.listdir(done)), (done / "r0.json").read_bytes()
old_files = sorted(done / f"old{n}.json" for n in range(OLD_FILES))
modified = time.time() - 31 * 24 * 3600
for path in old_files:
    path.write_bytes(contents)
    os.utime(path, (modified, modified))

started = time.monotonic()
log_path = pathlib.Path("clearing.log")
with log_path.open("w") as log:
    is_cleared = lambda: not urgent.is_open() and not old_files[-1].exists()
    assert work_until(is_cleared, subprocess.Popen.terminate, "--keep", "30d", log=log) == 0

waited = urgent.told_at[winner] - started
print(f"canceled after {waited:.2f} s, and cleared {OLD_FILES} files in {time.monotonic() - started:.2f} s")
assert urgent.notices[winner] == "canceled" and waited < 5
assert set(os.listdir(done)) - {"urgent.json"} == recent
deletions = [line for line in log_path.read_text().splitlines() if "cleared out" in line]
assert deletions == [f"repair {path.stem}: cleared out" for path in old_files]
