"""Checks the built program, $PROGRAM, on a made-up recording, for the scripts beside this file.

Every pass count that it prints is counted again here, from the words of the report alone.
"""
import os
import re
import subprocess
import time

from made_up import pack


def silent_frames(digits, width, offset):
    """Returns a 1 for each whole frame that has a bit in a run of two frames or more."""
    silent = bytearray(b"0" * ((len(digits) - offset) // width))
    for digit, other in (b"0", b"1"), (b"1", b"0"):
        end = 0
        while (start := digits.find(digit * 2 * width, end)) >= 0:
            end = digits.find(other, start) % (len(digits) + 1)
            first = max((start - offset) // width, 0)
            count = min((end - 1 - offset) // width + 1, len(silent)) - first
            silent[first : first + count] = b"1" * count
    return silent


def count_by_hand(digits, stretch, width, offset, bits, value, silent):
    passes = frames = 0
    for start in range(stretch, len(digits), 2 * stretch):
        first = start + (offset - start) % width
        count = (min(start + stretch, len(digits)) - first) // width
        failed = value * ((1 << count) - 1)
        for bit in bits:
            failed ^= int(digits[first + bit : first + count * width : width], 2)
        left_out = int(silent[first // width :][:count], 2)
        frames += count - bin(left_out).count("1")
        passes += count - bin(failed | left_out).count("1")
    return passes, frames


def check(name, recording, share_left):
    """`share_left` is the most of the codewords' errors that may be left after mending."""
    report, mended = run(name, recording.heard)
    if recording.sync:
        silent = silent_frames(recording.heard, recording.width, recording.offset)
    else:
        silent = b"0" * recording.frame_count

    check_heading(report, recording, silent)
    check_pass_counts(report, recording, silent)
    check_mending(mended, recording, silent, share_left)


def run(name, digits):
    """Returns the report, and the mended copy as one number."""
    with open(name, "wb") as file:
        file.write(pack(digits))

    began = time.monotonic()
    command = [os.environ["PROGRAM"], name, "--format", "packed", "--mended", f"{name}.mended"]
    report = subprocess.run(command, check=True, capture_output=True, text=True).stdout
    print(f"{name}: {len(digits):,} bits in {time.monotonic() - began:.1f} s")
    with open(f"{name}.mended", "rb") as file:
        return report, int.from_bytes(file.read(), "big")


def check_heading(report, recording, silent):
    """Checks the frame, the code, the sync word and the silence."""
    depth, sync = recording.depth, recording.sync
    frame = f"{recording.width} bits, and the first whole one begins at bit {recording.offset}\n"
    assert frame in report, report
    sizes = rf"{recording.block_size} bits \({recording.data_size} data, \d+ parity\)"
    assert re.search(rf" {depth} codewords? of {sizes}\n", report), report
    assert f"Interleave {'none' if depth == 1 else f'depth {depth}'}\n" in report, report
    padding = f"bits 0-{len(sync) - 1} = {sync}\n"
    assert (padding in report) if sync else ("padding" not in report), report

    left_out = silent.count(b"1")
    shown = re.findall(r"Silence    (.*) frames left out\n", report)
    assert shown == ([f"{left_out:,}"] if recording.has_gaps else []), report


def check_pass_counts(report, recording, silent):
    heard, width, offset = recording.heard, recording.width, recording.offset
    stretch = int(re.search(r"every second stretch of (\d+)", report)[1])
    equations = re.findall(r"(\d+)/(\d+)  (b\d+ = .*)", report)
    assert len(equations) == recording.depth * len(recording.rules), report
    for passes, frames, equation in equations:
        bits = [int(bit) for bit in re.findall(r"b(\d+)", equation)]
        value = int(equation.endswith("+ 1"))
        counted = count_by_hand(heard, stretch, width, offset, bits, value, silent)
        assert (int(passes), int(frames)) == counted, (equation, counted)


def check_mending(mended, recording, silent, share_left):
    width, whole_frames = recording.width, recording.frame_count - 1
    masks = {ord("0"): (b"0" * len(recording.sync)).ljust(width, b"1"), ord("1"): b"0" * width}
    coded = int(b"".join(masks[flag] for flag in silent[:whole_frames]), 2)
    sent, heard = int(recording.sent, 2), int(recording.heard, 2)
    assert (mended ^ heard) & ~coded == 0, "only codewords in whole frames with a signal may change"
    for spell in recording.static:
        coded &= ~((1 << len(spell) * width) - 1 << (whole_frames - spell.stop) * width)
    before, after = (bin((bits ^ sent) & coded).count("1") for bits in (heard, mended))
    assert after <= share_left * before, (before, after)
