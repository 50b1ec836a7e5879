#!/usr/bin/env python3
# Runs the built program against a real disk and real sockets, for what the fakes don't show.
import http.server
import json
import os
import subprocess
import threading
import time

LAP = 65536
OLDEST = 65530
program, port = os.environ["PROGRAM"], int(os.environ["PORT"])


class Quiet(http.server.BaseHTTPRequestHandler):
    protocol_version = "HTTP/1.1"

    def reply(self, status, body=b"", headers={}):
        self.send_response(status)
        for name, value in {"Content-Length": len(body), **headers}.items():
            self.send_header(name, value)
        self.end_headers()
        self.wfile.write(body)

    def log_message(self, *_):
        pass


class Device(Quiet):
    size, page_size, is_busy = 12, 4, False

    def do_GET(self):
        if Device.is_busy:
            Device.is_busy = False
            return self.reply(503, headers={"Retry-After": 12})

        after = self.path.partition("?after=")[2]
        start = (int(after) - OLDEST) % LAP + 1 if after else 0
        log = range(OLDEST, OLDEST + self.size)
        records = [{"seq": n % LAP, "event": f"e{n}"} for n in log[start : start + self.page_size]]
        self.reply(200, json.dumps({"newest": log[-1] % LAP, "records": records}).encode())


# It files the first upload, but that reply is lost. It answers a repeat from the headers alone.
class Desk(Quiet):
    keys, tries = set(), 0

    def do_POST(self):
        Desk.tries += 1
        if self.headers["Idempotency-Key"] in self.keys:
            self.reply(409, headers={"x-already-done": 1})
        self.keys.add(self.headers["Idempotency-Key"])
        self.rfile.read(int(self.headers["Content-Length"]))
        self.close_connection = True


# A plain HTTPServer serves one connection at a time, for as long as its caller keeps it open.
def serve(handler, at):
    server = http.server.HTTPServer(("127.0.0.1", at), handler)
    threading.Thread(target=server.serve_forever, daemon=True).start()
    return f"http://127.0.0.1:{at}"


read = [program, "--device", serve(Device, port), "--interval", "10ms"]
saved = "Saved 12 records, with no gaps.\n"


def start(command):
    return subprocess.Popen(command, stdout=subprocess.PIPE, stderr=subprocess.PIPE, text=True)


# The runtime has warnings of its own for a removed file, which a scenario's stderr leaves out.
with start([*read, "--file", "removed", "--reads", "2", "--every", "3s"]) as reader:
    assert reader.stdout.readline() == saved
    os.remove("removed")
    message = '"removed": it was changed or removed by something else'
    assert reader.stderr.read() == f"flashpager: the read didn't finish: {message}\n"
    assert reader.stdout.read() == "" and reader.wait() == 1


def check_device_is_free(file):
    time.sleep(3)
    other = subprocess.run([*read, "--file", file], capture_output=True, text=True, timeout=3)
    assert other.stdout == saved, other


# Another run can use the device while one waits for its next read, or for a Retry-After.
with start([*read, "--file", "repeated", "--reads", "2", "--every", "12s"]) as reader:
    assert reader.stdout.readline() == saved
    check_device_is_free("between")
    assert reader.stdout.read() == saved and reader.wait() == 0

Device.is_busy = True
with start([*read, "--file", "put_off"]) as reader:
    assert "asked for a wait" in reader.stderr.readline()
    check_device_is_free("meanwhile")
    assert reader.stdout.read() == saved and reader.wait() == 0

# A large upload is confirmed at its second try, and then by another run at its first.
Device.size, Device.page_size = 20_000, 5000
subprocess.run([*read, "--file", "large"], capture_output=True, check=True)
env = {**os.environ, "DESK_URL": serve(Desk, port + 1), "DESK_TOKEN": "placeholder-token"}
for tries in [2, 3]:
    done = subprocess.run([program, "--file", "large", "C-1"], env=env, capture_output=True)
    assert done.stdout == b"Uploaded 20,000 records, with no gaps.\n", done
    assert done.returncode == 0 and Desk.tries == tries
