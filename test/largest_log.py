#!/usr/bin/env python3
# Runs the built program over real sockets on the largest log that 16 bits can number, and reads its
# upload with Python's own form parser. One small server stands in for the device and the desk.
# Then it reads that log into a file, through a write that fails and a kill, and uploads the file.
# Last, it keeps a file up to date with repeated reads.
import email
import email.policy
import http.server
import json
import os
import resource
import select
import subprocess
import tempfile
import threading
import time

LAP = 65536
OLDEST = 60000
PAGE_SIZE = 1000
OVERLAP = 24
INTERVAL_MS = 20


def event_of(count):
    return f'température "{count}"\r\n--' + "x" * 200


def fields_of(count):
    if count % 3 == 0:
        return {}
    return {"time": 1799331738123456789 + count, "probe": {"volts": [3.3, None]}}


def line_of(count):
    fields = fields_of(count)
    return {"sequence": count, "event": event_of(count), **({"fields": fields} if fields else {})}


class Services(http.server.BaseHTTPRequestHandler):
    protocol_version = "HTTP/1.1"

    def do_GET(self):
        arrivals.append(time.monotonic())
        if len(arrivals) == stall_at:
            stalled.set()
            self.rfile.read()  # This waits until the program has gone.
            self.close_connection = True
            return

        after = self.path.partition("?after=")[2]
        start = 0 if not after else positions[int(after)] + 1
        page = log[max(start - OVERLAP, 0) : start + PAGE_SIZE]
        records = [{"seq": n % LAP, "event": event_of(n), **fields_of(n)} for n in page]
        self.reply(200, {"newest": log[-1] % LAP, "records": records})

    def do_POST(self):
        body = self.rfile.read(int(self.headers["Content-Length"]))
        uploads.append((self.path, self.headers, body))
        self.reply(201, {})

    def reply(self, status, value):
        body = json.dumps(value).encode()
        self.send_response(status)
        self.send_header("Content-Length", str(len(body)))
        self.end_headers()
        self.wfile.write(body)

    def log_message(self, *_):
        pass


def parts_of(headers, body):
    head = f"Content-Type: {headers['Content-Type']}\r\n\r\n".encode()
    form = email.message_from_bytes(head + body, policy=email.policy.HTTP)
    assert not form.defects, form.defects
    return {
        part.get_param("name", header="content-disposition"): part.get_payload(decode=True)
        for part in form.iter_parts()
    }


server = http.server.ThreadingHTTPServer(("127.0.0.1", int(os.environ["PORT"])), Services)
threading.Thread(target=server.serve_forever, daemon=True).start()
url = f"http://127.0.0.1:{server.server_port}"
env = {**os.environ, "DESK_URL": url, "DESK_TOKEN": "placeholder-token"}
program = os.environ["PROGRAM"]
read = [program, "--device", url, "--interval", f"{INTERVAL_MS}ms"]
stall_at, stalled = None, threading.Event()


def run(command, **options):
    return subprocess.run(command, env=env, capture_output=True, text=True, timeout=120, **options)


def check_upload(counts, **marks):
    [(path, headers, body)] = uploads
    uploads.clear()
    assert path == "/uploads" and headers["Authorization"] == "Bearer placeholder-token"
    parts = parts_of(headers, body)
    assert list(parts) == ["case", "summary", "archive"] and parts["case"] == b"C-1042"

    records = [json.loads(line) for line in parts["archive"].splitlines()]
    assert records == [line_of(count) for count in counts]

    missing = [n for n in range(counts[0], counts[-1]) if n not in counts]
    gaps = [{"first": n, "last": n, "size": 1} for n in missing]
    summary = {"records": len(counts), "missing": len(gaps), "overwritten": gaps, **marks}
    assert json.loads(parts["summary"]) == summary


def limit_file_size():
    resource.setrlimit(resource.RLIMIT_FSIZE, (500_000, 500_000))


# First the most records, and then the most gaps.
for step in [1, 2]:
    log = range(OLDEST, OLDEST + LAP, step)
    positions = {count % LAP: position for position, count in enumerate(log)}
    arrivals, uploads = [], []

    began = time.monotonic()
    run([*read, "C-1042"], check=True)
    assert arrivals[-1] - began >= (len(arrivals) - 1) * INTERVAL_MS / 1000
    check_upload(log)

    with tempfile.TemporaryDirectory() as folder:
        file = ["--file", f"{folder}/read"]

        # There's room for one page.
        full = run([*read, *file], preexec_fn=limit_file_size)
        assert full.returncode == 1 and "holds 1,000 records" in full.stderr, full

        # The next run gets three pages, the first of which repeats a record, and is killed.
        arrivals, stall_at = [], 4
        with subprocess.Popen([*read, *file]) as reader:
            try:
                assert stalled.wait(60)
                assert run([program, *file, "--partial", "C-1042"]).returncode == 2
            finally:
                reader.kill()

        stall_at = None
        stalled.clear()
        assert run([program, *file, "C-1042"]).returncode == 1 and not uploads
        run([program, *file, "--partial", "C-1042"], check=True)
        check_upload(log[:3999], partial=True)

        assert run([*read, *file], check=True).stdout.startswith(f"Saved {len(log):,} records")
        run([program, *file, "C-1042"], check=True)
        check_upload(log)


def turn_over_to(oldest):
    global log, positions
    log = range(oldest, oldest + LAP)
    positions = {count % LAP: position for position, count in enumerate(log)}


def receipt(verb, size):
    return f"{verb} {size:,} records, with no gaps.\n"


with tempfile.TemporaryDirectory() as folder:
    file = ["--file", f"{folder}/read"]

    # The receipt comes through a pipe while the run waits, and it holds the file until it's killed.
    turn_over_to(OLDEST)
    overnight = [*read, *file, "--reads", "10000", "--every", "1h"]
    with subprocess.Popen(overnight, stdout=subprocess.PIPE, text=True) as reader:
        try:
            assert select.select([reader.stdout], [], [], 60)[0]
            assert reader.stdout.readline() == receipt("Saved", LAP)
            assert run([program, *file, "C-1042"]).returncode == 2
        finally:
            reader.kill()

    # Only the file's last record is left in the log.
    turn_over_to(OLDEST + LAP - 1)
    size = 2 * LAP - 1
    done = run([*read, *file, "--reads", "3", "--every", "100ms", "C-1042"], check=True)
    assert done.stdout == 3 * receipt("Saved", size) + receipt("Uploaded", size), done
    check_upload(range(OLDEST, OLDEST + size))
