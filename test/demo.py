# A device and a desk for README.md's first example, which stop after ten minutes. This has no #!
# line, so that `stet test --scripts` doesn't run it.
import time

from fakes import Desk, Device, parts_of


class PrintingDesk(Desk):
    def answer(self, request):
        for name, part in parts_of(request.headers, request.read_body()).items():
            for line in part.decode().splitlines():
                print(f"desk: {name}: {line}", flush=True)
        request.reply(201)


# The log rolls over, and lacks the two records from 65535 to 65536.
Device(log=[65533, 65534, 65537, 65538], page_size=2, port=8470)
PrintingDesk(port=8471)
time.sleep(600)
