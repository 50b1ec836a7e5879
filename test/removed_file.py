#!/usr/bin/env python3
# A file that's removed between reads gets just the program's own message. The runtime has warnings
# for a removed file, which a scenario's stderr leaves out, so this takes a real disk.
import os

from fakes import Device
from program import receipt, start

read = ["--device", Device().url, "--interval", "10ms"]
with start([*read, "--file", "removed", "--reads", "2", "--every", "3s"]) as reader:
    assert reader.stdout.readline() == receipt("Saved", 12)
    os.remove("removed")
    message = '"removed": it was changed or removed by something else'
    assert reader.stderr.read() == f"flashpager: the read didn't finish: {message}\n"
    assert reader.stdout.read() == "" and reader.wait() == 1
