#!/usr/bin/env python3
"""Runs the built program, $PROGRAM, on long recordings of known codes.

Every pass count that it prints is counted again here, from the words of the report alone.
"""
import os
import re
import subprocess
import time

from made_up import HAMMING, SYNC, add_noise, cyclic, pack, rng, transmit


def silent_frames(digits, width, offset):
    """Returns a 1 for each whole frame that has a bit in a run of two frames or more."""
    silent = bytearray(b"0" * ((len(digits) - offset) // width))
    for digit, other in (b"0", b"1"), (b"1", b"0"):
        end = 0
        while (start := digits.find(digit * 2 * width, end)) >= 0:
            end = digits.find(other, start) % (len(digits) + 1)
            first = max((start - offset) // width, 0)
            count = min((end - 1 - offset) // width + 1, len(silent)) - first
            silent[first : first + count] = b"1" * count
    return silent


def count_by_hand(digits, stretch, width, offset, bits, value, silent):
    passes = frames = 0
    for start in range(stretch, len(digits), 2 * stretch):
        first = start + (offset - start) % width
        count = (min(start + stretch, len(digits)) - first) // width
        failed = value * ((1 << count) - 1)
        for bit in bits:
            failed ^= int(digits[first + bit : first + count * width : width], 2)
        left_out = int(silent[first // width :][:count], 2)
        frames += count - bin(left_out).count("1")
        passes += count - bin(failed | left_out).count("1")
    return passes, frames


def check(name, code, depth, sync, frame_count, error_rate, share_left, gaps=(), struck=b"01"):
    """`share_left` is the most of the codewords' errors that may be left after mending.

    Each gap is a start, a size and the digit that fills it. Noise changes only the `struck` digits.
    """
    data_size, rules = code
    size = data_size + len(rules)
    width = len(sync) + depth * size
    sent = transmit(code, depth, sync, frame_count)[8:]
    heard = add_noise(sent, error_rate, struck)
    for start, length, digit in gaps:
        heard[start : start + length] = digit * length
    with open(name, "wb") as file:
        file.write(pack(heard))

    began = time.monotonic()
    command = [os.environ["PROGRAM"], name, "--format", "packed", "--mended", f"{name}.mended"]
    report = subprocess.run(command, check=True, capture_output=True, text=True).stdout
    print(f"{name}: {len(heard):,} bits in {time.monotonic() - began:.1f} s")

    offset = -8 % width
    assert f"{width} bits, and the first whole one begins at bit {offset}\n" in report, report
    assert re.search(rf" {depth} codewords? of {size} bits \({data_size} data, \d+ parity\)\n", report)
    assert f"Interleave {'none' if depth == 1 else f'depth {depth}'}\n" in report, report
    assert (f"bits 0-15 = {sync}\n" in report) if sync else ("padding" not in report), report

    silent = silent_frames(heard, width, offset) if sync else b"0" * frame_count
    left_out = silent.count(b"1")
    shown = re.findall(r"Silence    (.*) frames left out\n", report)
    assert shown == ([f"{left_out:,}"] if gaps else []), report

    stretch = int(re.search(r"every second stretch of (\d+)", report)[1])
    equations = re.findall(r"(\d+)/(\d+)  (b\d+ = .*)", report)
    assert len(equations) == depth * len(rules), report
    for passes, frames, equation in equations:
        bits = [int(bit) for bit in re.findall(r"b(\d+)", equation)]
        value = int(equation.endswith("+ 1"))
        counted = count_by_hand(heard, stretch, width, offset, bits, value, silent)
        assert (int(passes), int(frames)) == counted, (equation, counted)

    with open(f"{name}.mended", "rb") as file:
        mended = int.from_bytes(file.read(), "big")
    masks = {ord("0"): b"0" * len(sync) + b"1" * (depth * size), ord("1"): b"0" * width}
    coded = int(b"".join(masks[flag] for flag in silent[: frame_count - 1]), 2)
    sent, heard = int(sent, 2), int(heard, 2)
    assert (mended ^ heard) & ~coded == 0, "only codewords in whole frames with a signal may change"
    before, after = (bin((bits ^ sent) & coded).count("1") for bits in (heard, mended))
    assert after <= share_left * before, (before, after)


def check_uncoded(bursts, gaps):
    """Leaves bursts of a sync word, a counter and noise between zeros. Sizes are in frames."""
    frames = (f"{SYNC}{count % 256:08b}{rng.getrandbits(16):016b}" for count in range(8000))
    heard, at = bytearray("".join(frames).encode()), 0
    while (at := at + rng.randint(40 * bursts[0], 40 * bursts[1])) <= len(heard) - 80:
        size = min(rng.randint(40 * gaps[0], 40 * gaps[1]), len(heard) - at)
        heard[at : at + size] = b"0" * size
        at += size

    command = [os.environ["PROGRAM"], "-", "--max-width", "200"]
    run = subprocess.run(command, input=heard.decode(), capture_output=True, text=True)
    assert run.returncode == 1 and "Frame      40 bits" in run.stdout, run.stdout
    assert f"bits 0-15 = {SYNC}\n" in run.stdout, run.stdout
    left_out = silent_frames(heard, 40, 0).count(b"1")
    assert f"Silence    {left_out:,} frames left out\n" in run.stdout, run.stdout


check("hamming", HAMMING, 1, "", 200_000, 0.02, 0.2)
check("deep", HAMMING, 64, SYNC, 4000, 0.02, 0.2)
check("golay", cyclic(23, 0xC75), 4, SYNC, 10_000, 0.005, 0.15)
check("bch", cyclic(63, 0o12471), 1, "", 20_000, 0.001, 0.1)
check("crc", cyclic(200, 0x11021), 1, SYNC, 10_000, 0.0001, 0.1)
check("widest", cyclic(496, 0x11021), 1, SYNC, 3000, 0, 0)
check("long", HAMMING, 8, SYNC, 1_400_000, 0.001, 0.02)
check("weak", HAMMING, 8, SYNC, 1_400_000, 0.005, 0.05, struck=b"1")
check("strong", cyclic(23, 0xC75), 4, SYNC, 10_000, 0.005, 0.15, struck=b"0")

# A gap of ones passes this code's first equation, and fails the others.
shortened = (3, [[0, 1, 2], [0, 1], [0, 2]])
check("gap", shortened, 8, SYNC, 1_400_000, 0.0001, 0.02, [(30_000_001, 448_000, b"1")])
check("half", HAMMING, 8, SYNC, 1_400_000, 0.001, 0.02, [(0, 50_400_000, b"1")])
fades = [(at, rng.randint(144, 1850), rng.choice([b"0", b"1"])) for at in range(5, 10**8, 2000)]
check("fades", HAMMING, 8, SYNC, 1_400_000, 0.001, 0.02, fades)
ends = [(0, 5_500_000, b"0"), (5_740_000, 6_259_992, b"0")]
check("brief", HAMMING, 2, SYNC, 400_000, 0, 0, ends)
check("widest-half", cyclic(496, 0x11021), 1, SYNC, 3000, 0, 0, [(400_000, 768_000, b"0")])

for _ in range(12):
    check_uncoded((7, 8), (2, 9))
    check_uncoded((9, 10), (2, 11))

noise = subprocess.run(
    [os.environ["PROGRAM"], "-", "-f", "packed"], input=rng.randbytes(1 << 20), capture_output=True
)
assert noise.returncode == 1 and b"No code found" in noise.stdout, noise
