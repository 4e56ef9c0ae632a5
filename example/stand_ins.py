#!/usr/bin/env python3
# Usage: stand_ins.py WORKER [OPTION...]
#
# Runs the worker against local stand-ins for both services, which hold one approved repair. Ann is
# preferred and never answers, and Cat accepts at once. It stops the worker once Cat has the job and
# Ann's offer is canceled, or after a minute.
import http.server
import json
import os
import subprocess
import sys
import threading

REPAIR = {
    "trade": "plumbing",
    "summary": "Burst pipe in 4B",
    "contractors": [
        {"id": "ann", "trades": ["plumbing"], "tier": 1},
        {"id": "cat", "trades": ["plumbing"], "tier": 2},
    ],
}
NOTICES = [None, "offered", "awarded", "canceled"]

notices, events, latest = {}, [], {"revision": 0}
lock, is_assigned = threading.Lock(), threading.Event()


def say(line):
    print(line, flush=True)


def approvals(route, body):
    match route:
        case ["GET", "repairs"]:
            return {"open": ["r1"]}
        case ["GET", "repairs", "r1"]:
            say("approvals: r1 is approved: Burst pipe in 4B")
            return REPAIR
        case ["GET", "repairs", "r1", "approval"]:
            return {"approval": "approved"}
        case ["PUT", "repairs", "r1", "report"]:
            if body["revision"] > latest["revision"]:
                latest.update(body)
            if latest["report"]["status"] == "assigned" and not latest["report"]["awaiting"]:
                is_assigned.set()
            return {}
        case ["PUT", "repairs", "r1", "alert"]:
            say(f"approvals: alert: {body['problem']}")
            return {}


def offers(route, body):
    match route:
        case ["GET", "repairs", "r1", "events"]:
            return {"events": events}
        case ["PUT", "repairs", "r1", "offers", contractor]:
            if NOTICES.index(body["notice"]) > NOTICES.index(notices.get(contractor)):
                take_notice(contractor, body["notice"])
            return {}


def take_notice(contractor, notice):
    notices[contractor] = notice
    if notice == "offered" and contractor == "cat":
        say("offers: cat is offered the job, and accepts")
        events.append({"contractor": contractor, "kind": "accepted"})
    elif notice == "offered":
        say(f"offers: {contractor} is offered the job, and doesn't answer")
    elif notice == "canceled":
        events.append({"contractor": contractor, "kind": "closed"})


def serve(answer):
    """Starts a service on a free port, and returns its address."""

    class Handler(http.server.BaseHTTPRequestHandler):
        def do_GET(self):
            body = self.rfile.read(int(self.headers.get("Content-Length", 0)))
            with lock:
                reply = answer([self.command, *self.path.split("/")[1:]], body and json.loads(body))
                text = json.dumps(reply).encode()
            self.send_response(404 if reply is None else 200)
            self.send_header("Content-Length", str(len(text)))
            self.end_headers()
            self.wfile.write(text)

        do_PUT = do_GET

        def handle(self):
            try:
                super().handle()
            except ConnectionError:
                pass  # The worker was stopped in the middle of a call.

        def log_message(self, *_):
            pass

    server = http.server.ThreadingHTTPServer(("127.0.0.1", 0), Handler)
    threading.Thread(target=server.serve_forever, daemon=True).start()
    return f"http://127.0.0.1:{server.server_port}"


if len(sys.argv) < 2:
    sys.exit("usage: stand_ins.py WORKER [OPTION...]")

settings = {
    "APPROVALS_URL": serve(approvals),
    "APPROVALS_TOKEN": "example",
    "OFFERS_URL": serve(offers),
    "OFFERS_TOKEN": "example",
}
worker = subprocess.Popen(sys.argv[1:], env={**os.environ, **settings})
try:
    for _ in range(600):
        if is_assigned.wait(0.1) or worker.poll() is not None:
            break
finally:
    worker.terminate()
    exit_code = worker.wait()

if not is_assigned.is_set():
    sys.exit("r1 wasn't assigned")

say("offers: in the end, " + " and ".join(f"{who}'s offer is {notice}" for who, notice in sorted(notices.items())))
sys.exit(exit_code)
