"""Checks the built program, $PROGRAM, on a known code, for the scripts beside this file.

Every pass count that it prints is counted again here, from the words of the report alone.
"""
import os
import re
import subprocess
import time

from made_up import INVERT, add_noise, pack, rng, transmit


def silent_frames(digits, width, offset):
    """Returns a 1 for each whole frame that has a bit in a run of two frames or more."""
    silent = bytearray(b"0" * ((len(digits) - offset) // width))
    for digit, other in (b"0", b"1"), (b"1", b"0"):
        end = 0
        while (start := digits.find(digit * 2 * width, end)) >= 0:
            end = digits.find(other, start) % (len(digits) + 1)
            first = max((start - offset) // width, 0)
            count = min((end - 1 - offset) // width + 1, len(silent)) - first
            silent[first : first + count] = b"1" * count
    return silent


def count_by_hand(digits, stretch, width, offset, bits, value, silent):
    passes = frames = 0
    for start in range(stretch, len(digits), 2 * stretch):
        first = start + (offset - start) % width
        count = (min(start + stretch, len(digits)) - first) // width
        failed = value * ((1 << count) - 1)
        for bit in bits:
            failed ^= int(digits[first + bit : first + count * width : width], 2)
        left_out = int(silent[first // width :][:count], 2)
        frames += count - bin(left_out).count("1")
        passes += count - bin(failed | left_out).count("1")
    return passes, frames


def check(
    name, code, depth, sync, frame_count, error_rate, share_left,
    gaps=(), struck=b"01", fields=(), bursts=(), static=(),
):
    """`share_left` is the most of the codewords' errors that may be left after mending.

    Each gap is a start, a size and the digit that fills it. Noise changes only the `struck` digits.
    Each burst is a slice, whose digits are inverted. Each spell of static is a range of frames.
    """
    data_size, rules = code
    size = data_size + len(rules)
    width = len(sync) + depth * size
    sent = transmit(code, depth, sync, frame_count, fields)[8:]
    heard = add_noise(sent, error_rate, struck)
    for start, length, digit in gaps:
        heard[start : start + length] = digit * length
    for burst in bursts:
        heard[burst] = heard[burst].translate(INVERT)
    offset = -8 % width
    for spell in static:
        start, length = offset + spell.start * width, len(spell) * width
        heard[start : start + length] = format(rng.getrandbits(length), f"0{length}b").encode()
    with open(name, "wb") as file:
        file.write(pack(heard))

    began = time.monotonic()
    command = [os.environ["PROGRAM"], name, "--format", "packed", "--mended", f"{name}.mended"]
    report = subprocess.run(command, check=True, capture_output=True, text=True).stdout
    print(f"{name}: {len(heard):,} bits in {time.monotonic() - began:.1f} s")

    assert f"{width} bits, and the first whole one begins at bit {offset}\n" in report, report
    assert re.search(rf" {depth} codewords? of {size} bits \({data_size} data, \d+ parity\)\n", report)
    assert f"Interleave {'none' if depth == 1 else f'depth {depth}'}\n" in report, report
    padding = f"bits 0-{len(sync) - 1} = {sync}\n"
    assert (padding in report) if sync else ("padding" not in report), report

    silent = silent_frames(heard, width, offset) if sync else b"0" * frame_count
    left_out = silent.count(b"1")
    shown = re.findall(r"Silence    (.*) frames left out\n", report)
    assert shown == ([f"{left_out:,}"] if gaps else []), report

    stretch = int(re.search(r"every second stretch of (\d+)", report)[1])
    equations = re.findall(r"(\d+)/(\d+)  (b\d+ = .*)", report)
    assert len(equations) == depth * len(rules), report
    for passes, frames, equation in equations:
        bits = [int(bit) for bit in re.findall(r"b(\d+)", equation)]
        value = int(equation.endswith("+ 1"))
        counted = count_by_hand(heard, stretch, width, offset, bits, value, silent)
        assert (int(passes), int(frames)) == counted, (equation, counted)

    with open(f"{name}.mended", "rb") as file:
        mended = int.from_bytes(file.read(), "big")
    masks = {ord("0"): b"0" * len(sync) + b"1" * (depth * size), ord("1"): b"0" * width}
    coded = int(b"".join(masks[flag] for flag in silent[: frame_count - 1]), 2)
    sent, heard = int(sent, 2), int(heard, 2)
    assert (mended ^ heard) & ~coded == 0, "only codewords in whole frames with a signal may change"
    for spell in static:
        coded &= ~((1 << len(spell) * width) - 1 << (frame_count - 1 - spell.stop) * width)
    before, after = (bin((bits ^ sent) & coded).count("1") for bits in (heard, mended))
    assert after <= share_left * before, (before, after)
