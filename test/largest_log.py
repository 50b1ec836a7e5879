#!/usr/bin/env python3
# Runs the built program over real sockets on the largest log that 16 bits can number, and reads its
# upload with Python's own form parser. One small server stands in for the device and the desk.
import email
import email.policy
import http.server
import json
import os
import subprocess
import threading
import time

LAP = 65536
OLDEST = 60000
PAGE_SIZE = 1000
OVERLAP = 24
INTERVAL_MS = 20


def event_of(count):
    return f'température "{count}"\r\n--' + "x" * 200


def fields_of(count):
    if count % 3 == 0:
        return {}
    return {"time": 1799331738123456789 + count, "probe": {"volts": [3.3, None]}}


def line_of(count):
    fields = fields_of(count)
    return {"sequence": count, "event": event_of(count), **({"fields": fields} if fields else {})}


class Services(http.server.BaseHTTPRequestHandler):
    protocol_version = "HTTP/1.1"

    def do_GET(self):
        arrivals.append(time.monotonic())
        after = self.path.partition("?after=")[2]
        start = 0 if not after else positions[int(after)] + 1
        page = log[max(start - OVERLAP, 0) : start + PAGE_SIZE]
        records = [{"seq": n % LAP, "event": event_of(n), **fields_of(n)} for n in page]
        self.reply(200, {"newest": log[-1] % LAP, "records": records})

    def do_POST(self):
        body = self.rfile.read(int(self.headers["Content-Length"]))
        uploads.append((self.path, self.headers, body))
        self.reply(201, {})

    def reply(self, status, value):
        body = json.dumps(value).encode()
        self.send_response(status)
        self.send_header("Content-Length", str(len(body)))
        self.end_headers()
        self.wfile.write(body)

    def log_message(self, *_):
        pass


def parts_of(headers, body):
    head = f"Content-Type: {headers['Content-Type']}\r\n\r\n".encode()
    form = email.message_from_bytes(head + body, policy=email.policy.HTTP)
    assert not form.defects, form.defects
    return {
        part.get_param("name", header="content-disposition"): part.get_payload(decode=True)
        for part in form.iter_parts()
    }


server = http.server.ThreadingHTTPServer(("127.0.0.1", int(os.environ["PORT"])), Services)
threading.Thread(target=server.serve_forever, daemon=True).start()
url = f"http://127.0.0.1:{server.server_port}"

# First the most records, and then the most gaps.
for step in [1, 2]:
    log = range(OLDEST, OLDEST + LAP, step)
    positions = {count % LAP: position for position, count in enumerate(log)}
    arrivals, uploads = [], []

    began = time.monotonic()
    subprocess.run(
        [os.environ["PROGRAM"], "--device", url, "--interval", f"{INTERVAL_MS}ms", "C-1042"],
        env={**os.environ, "DESK_URL": url, "DESK_TOKEN": "placeholder-token"},
        check=True,
        timeout=120,
    )
    assert arrivals[-1] - began >= (len(arrivals) - 1) * INTERVAL_MS / 1000

    [(path, headers, body)] = uploads
    assert path == "/uploads" and headers["Authorization"] == "Bearer placeholder-token"
    parts = parts_of(headers, body)
    assert list(parts) == ["case", "summary", "archive"] and parts["case"] == b"C-1042"

    records = [json.loads(line) for line in parts["archive"].splitlines()]
    assert records == [line_of(count) for count in log]

    gaps = [{"first": n, "last": n, "size": 1} for n in range(log[0], log[-1]) if n not in log]
    summary = {"records": len(log), "missing": len(gaps), "overwritten": gaps}
    assert json.loads(parts["summary"]) == summary
