#!/usr/bin/env python3
# Runs the built program on the largest log that 16 bits can number, with and without a file.
import json
import resource
import select
import threading
import time

from fakes import LAP, Desk, Device, parts_of
from program import TOKEN, receipt, run, start

OLDEST = 60000
INTERVAL_MS = 20


def event_of(count):
    return f'température "{count}"\r\n--' + "x" * 200


def fields_of(count):
    if count % 3 == 0:
        return {}
    return {"time": 1799331738123456789 + count, "probe": {"volts": [3.3, None]}}


def members_of(count):
    return {"event": event_of(count), **fields_of(count)}


def line_of(count):
    fields = fields_of(count)
    return {"sequence": count, "event": event_of(count), **({"fields": fields} if fields else {})}


def read_options(device):
    return ["--device", device.url, "--interval", f"{INTERVAL_MS}ms"]


def check_upload(desk, counts, **marks):
    [(path, headers, body)] = desk.uploads
    desk.uploads.clear()
    assert path == "/uploads" and headers["Authorization"] == f"Bearer {TOKEN}"
    parts = parts_of(headers, body)
    assert list(parts) == ["case", "summary", "archive"] and parts["case"] == b"C-1042"

    records = [json.loads(line) for line in parts["archive"].splitlines()]
    assert records == [line_of(count) for count in counts]

    missing = [n for n in range(counts[0], counts[-1]) if n not in counts]
    gaps = [{"first": n, "last": n, "size": 1} for n in missing]
    summary = {"records": len(counts), "missing": len(gaps), "overwritten": gaps, **marks}
    assert json.loads(parts["summary"]) == summary


def check_read_with_no_file(device, desk):
    began, earlier = time.monotonic(), len(device.arrivals)
    run([*read_options(device), "C-1042"], desk, check=True)
    arrivals = device.arrivals[earlier:]
    assert arrivals[-1] - began >= (len(arrivals) - 1) * INTERVAL_MS / 1000
    check_upload(desk, device.log)


def limit_file_size():
    resource.setrlimit(resource.RLIMIT_FSIZE, (500_000, 500_000))


def check_failed_write_and_kill(device, desk, file):
    read = [*read_options(device), "--file", file]
    upload = ["--file", file, "C-1042"]
    stalled = threading.Event()

    def stall(request):
        stalled.set()
        request.rfile.read()  # This waits until the program has gone.
        request.close_connection = True

    # There's room for one page.
    full = run(read, preexec_fn=limit_file_size)
    assert full.returncode == 1 and "holds 1,000 records" in full.stderr, full

    # The next run gets three pages, the first of which repeats a record, and is killed.
    device.script(stall, after=3)
    with start(read) as reader:
        try:
            assert stalled.wait(60)
            assert run(["--partial", *upload], desk).returncode == 2
        finally:
            reader.kill()

    assert run(upload, desk).returncode == 1 and not desk.uploads
    run(["--partial", *upload], desk, check=True)
    check_upload(desk, device.log[:3999], partial=True)

    assert run(read, check=True).stdout.startswith(f"Saved {len(device.log):,} records")
    run(upload, desk, check=True)
    check_upload(desk, device.log)


def check_repeated_reads(device, desk, file):
    read = [*read_options(device), "--file", file]

    # The receipt comes through a pipe while the run waits, and it holds the file until it's killed.
    device.set_log(range(OLDEST, OLDEST + LAP))
    with start([*read, "--reads", "10000", "--every", "1h"]) as reader:
        try:
            assert select.select([reader.stdout], [], [], 60)[0]
            assert reader.stdout.readline() == receipt("Saved", LAP)
            assert run(["--file", file, "C-1042"], desk).returncode == 2
        finally:
            reader.kill()

    # Only the file's last record is left in the log.
    size = 2 * LAP - 1
    device.set_log(range(OLDEST + LAP - 1, OLDEST + size))
    done = run([*read, "--reads", "3", "--every", "100ms", "C-1042"], desk, check=True)
    assert done.stdout == 3 * receipt("Saved", size) + receipt("Uploaded", size), done
    check_upload(desk, range(OLDEST, OLDEST + size))


def main():
    device = Device(page_size=1000, overlap=24, members_of=members_of)
    desk = Desk()
    for file, step in [("most_records", 1), ("most_gaps", 2)]:
        device.set_log(range(OLDEST, OLDEST + LAP, step))
        check_read_with_no_file(device, desk)
        check_failed_write_and_kill(device, desk, file)

    check_repeated_reads(device, desk, "repeated")


main()
