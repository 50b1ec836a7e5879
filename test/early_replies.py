#!/usr/bin/env python3
# Uploads a large file over real sockets, to a desk that answers before it has the whole form.
from fakes import Desk, Device
from program import PORT, receipt, run


class RememberingDesk(Desk):
    """Files the first upload, but that reply is lost. It answers a repeat from the headers alone."""

    def __init__(self, port):
        self.keys = set()
        super().__init__(port)

    def answer(self, request):
        key = request.headers["Idempotency-Key"]
        if key in self.keys:
            request.reply(409, headers={"x-already-done": 1})
        self.keys.add(key)
        request.read_body()
        request.close_connection = True


def save(device, file):
    run(["--device", device.url, "--interval", "10ms", "--file", file], check=True)


def check_already_filed():
    """The upload is confirmed at its second try, and then by another run at its first."""
    save(Device(PORT, range(65530, 65530 + 20_000), page_size=5000), "large")
    desk = RememberingDesk(PORT + 1)
    for tries in [2, 3]:
        done = run(["--file", "large", "C-1"], desk)
        assert done.stdout == receipt("Uploaded", 20_000), done
        assert done.returncode == 0 and desk.tries == tries


check_already_filed()
