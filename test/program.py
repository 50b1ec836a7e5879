# Runs the built program, for the scripts in this folder.
import os
import subprocess

PROGRAM = os.environ["PROGRAM"]
TOKEN = "placeholder-token"


def run(arguments, desk=None, timeout=120, **options):
    settings = {"DESK_URL": desk.url, "DESK_TOKEN": TOKEN} if desk else {}
    return subprocess.run(
        [PROGRAM, *arguments],
        env={**os.environ, **settings},
        capture_output=True,
        text=True,
        timeout=timeout,
        **options,
    )


def start(arguments):
    pipe = subprocess.PIPE
    return subprocess.Popen([PROGRAM, *arguments], stdout=pipe, stderr=pipe, text=True)


def receipt(verb, size):
    return f"{verb} {size:,} records, with no gaps.\n"
