#!/usr/bin/env python3
# A run that's waiting doesn't keep another from a device that serves one connection at a time.
import time

from fakes import Device
from program import receipt, run, start

device = Device(one_at_a_time=True)
read = ["--device", device.url, "--interval", "10ms"]
saved = receipt("Saved", 12)


def check_device_is_free(file):
    time.sleep(3)
    other = run([*read, "--file", file], timeout=3)
    assert other.stdout == saved, other


# The run is waiting for its next read.
with start([*read, "--file", "repeated", "--reads", "2", "--every", "12s"]) as reader:
    assert reader.stdout.readline() == saved
    check_device_is_free("between")
    assert reader.stdout.read() == saved and reader.wait() == 0

# The run is waiting because the device asked it to.
device.script(lambda request: request.reply(503, headers={"Retry-After": 12}))
with start([*read, "--file", "put_off"]) as reader:
    assert "asked for a wait" in reader.stderr.readline()
    check_device_is_free("meanwhile")
    assert reader.stdout.read() == saved and reader.wait() == 0
