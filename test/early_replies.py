#!/usr/bin/env python3
# Uploads a large file over real sockets, to a desk that answers before it has the whole form.
import time

from fakes import Desk, Device
from program import receipt, run


class RememberingDesk(Desk):
    """Files the first upload, but that reply is lost. It answers a repeat from its headers."""

    def __init__(self):
        self.keys = set()
        super().__init__()

    def answer(self, request):
        key = request.headers["Idempotency-Key"]
        if key in self.keys:
            request.reply(409, headers={"x-already-done": 1})
        self.keys.add(key)
        request.read_body()
        request.close_connection = True


class DeafDesk(Desk):
    """Answers from the headers alone, takes no more of the form, and hangs up a second later."""

    def __init__(self, status):
        self.status = status
        super().__init__()

    def answer(self, request):
        request.reply(self.status, b"{}", {"Content-Type": "application/json"})
        time.sleep(1)
        request.close_connection = True


def save(device, file):
    run(["--device", device.url, "--interval", "10ms", "--file", file], check=True)


def check_already_filed():
    """The upload is confirmed at its second try, and then by another run at its first."""
    save(Device(range(65530, 65530 + 20_000), page_size=5000), "large")
    desk = RememberingDesk()
    for tries in [2, 3]:
        done = run(["--file", "large", "C-1"], desk)
        assert done.stdout == receipt("Uploaded", 20_000), done
        assert done.returncode == 0 and desk.tries == tries


def check_form_not_taken():
    """A 200 may be a web page, so it gets one try. A 201 counts as a lost connection."""
    device = Device(range(60_000), page_size=5000, members_of=lambda _: {"event": "x" * 200})
    save(device, "larger")
    for status, tries in [(200, 1), (201, 5)]:
        desk = DeafDesk(status)
        done = run(["--file", "larger", "C-1"], desk)
        assert (done.returncode, done.stdout, desk.tries) == (4, "", tries), (done, desk.tries)


check_already_filed()
check_form_not_taken()
