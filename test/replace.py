#!/usr/bin/env python3
"""Has the built program, $PROGRAM, replace a copy of 100 million bits, and kills it as it writes."""
import os
import subprocess
from pathlib import Path

from made_up import HAMMING, SYNC, add_noise, transmit

heard = bytes(add_noise(transmit(HAMMING, 8, SYNC, 1_400_000), 0.001, b"01"))
Path("heard").write_bytes(heard)
beacon = [os.environ["PROGRAM"], "--max-width", "80"]
report = subprocess.check_output([*beacon, "heard", "-o", "new"])
new = Path("new").read_bytes()

# Only its last byte tells the old file from the recording.
old = heard[:-1] + b"\n"
os.mkdir("copies")
copy = Path("copies/last")
copy.write_bytes(old)


def look():
    return os.listdir("copies"), copy.stat().st_mtime_ns


before = look()
run = subprocess.Popen([*beacon, "heard", "-o", copy, "--replace"], stdout=subprocess.DEVNULL)
while run.poll() is None and look() == before:
    pass
run.kill()
print("the killed run ended with", run.wait())
assert copy.read_bytes() in (old, new)

# The next run does the whole job, and clears up after that one.
assert subprocess.check_output([*beacon, "-", "-o", copy, "--replace"], input=heard) == report
assert copy.read_bytes() == new and os.listdir("copies") == ["last"]

refused = subprocess.run([*beacon, "-", "-o", "heard", "--replace"], input=heard, capture_output=True)
assert (refused.returncode, refused.stdout) == (3, b""), refused.stderr
assert Path("heard").read_bytes() == heard
