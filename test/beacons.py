#!/usr/bin/env python3
"""Runs the built program, $PROGRAM, on long recordings of known codes."""
import os
import subprocess

from checks import check, silent_frames
from made_up import HAMMING, SYNC, Recording, cyclic, rng


def check_uncoded(snatches, gaps):
    """Leaves snatches of a sync word, a counter and noise between zeros. Sizes are in frames."""
    frames = (f"{SYNC}{count % 256:08b}{rng.getrandbits(16):016b}" for count in range(8000))
    heard, at = bytearray("".join(frames).encode()), 0
    while (at := at + rng.randint(40 * snatches[0], 40 * snatches[1])) <= len(heard) - 80:
        size = min(rng.randint(40 * gaps[0], 40 * gaps[1]), len(heard) - at)
        heard[at : at + size] = b"0" * size
        at += size

    command = [os.environ["PROGRAM"], "-", "--max-width", "200"]
    run = subprocess.run(command, input=heard.decode(), capture_output=True, text=True)
    assert run.returncode == 1 and "Frame      40 bits" in run.stdout, run.stdout
    assert f"bits 0-15 = {SYNC}\n" in run.stdout, run.stdout
    left_out = silent_frames(heard, 40, 0).count(b"1")
    assert f"Silence    {left_out:,} frames left out\n" in run.stdout, run.stdout


def longest(code=HAMMING):
    """Returns about 100 million bits."""
    return Recording(code, 8, SYNC, 1_400_000)


golay, widest = cyclic(23, 0xC75), cyclic(496, 0x11021)
check("hamming", Recording(HAMMING, 1, "", 200_000).with_noise(0.02), share_left=0.2)
check("deep", Recording(HAMMING, 64, SYNC, 4000).with_noise(0.02), share_left=0.2)
check("golay", Recording(golay, 4, SYNC, 10_000).with_noise(0.005), share_left=0.15)
check("bch", Recording(cyclic(63, 0o12471), 1, "", 20_000).with_noise(0.001), share_left=0.1)
check("crc", Recording(cyclic(200, 0x11021), 1, SYNC, 10_000).with_noise(0.0001), share_left=0.1)
check("widest", Recording(widest, 1, SYNC, 3000), share_left=0)
check("long", longest().with_noise(0.001), share_left=0.02)
check("weak", longest().with_noise(0.005, struck=b"1"), share_left=0.05)
check("strong", Recording(golay, 4, SYNC, 10_000).with_noise(0.005, struck=b"0"), share_left=0.15)

# A gap of ones passes this code's first equation, and fails the others.
shortened = (3, [[0, 1, 2], [0, 1], [0, 2]])
gap = [(30_000_001, 448_000, b"1")]
check("gap", longest(shortened).with_noise(0.0001).with_gaps(gap), share_left=0.02)
check("half", longest().with_noise(0.001).with_gaps([(0, 50_400_000, b"1")]), share_left=0.02)
fades = [(at, rng.randint(144, 1850), rng.choice([b"0", b"1"])) for at in range(5, 10**8, 2000)]
check("fades", longest().with_noise(0.001).with_gaps(fades), share_left=0.02)
ends = [(0, 5_500_000, b"0"), (5_740_000, 6_259_992, b"0")]
check("brief", Recording(HAMMING, 2, SYNC, 400_000).with_gaps(ends), share_left=0)
middle = [(400_000, 768_000, b"0")]
check("widest-half", Recording(widest, 1, SYNC, 3000).with_gaps(middle), share_left=0)

for _ in range(12):
    check_uncoded((7, 8), (2, 9))
    check_uncoded((9, 10), (2, 11))

noise = subprocess.run(
    [os.environ["PROGRAM"], "-", "-f", "packed"], input=rng.randbytes(1 << 20), capture_output=True
)
assert noise.returncode == 1 and b"No code found" in noise.stdout, noise
