#!/usr/bin/env python3
"""Runs the built program, $PROGRAM, with --follow on long passes of known codes.

Its locks and pass counts are worked out again here, from the printed width and sync word alone.
"""
import os
import re
import subprocess
import time

from made_up import HAMMING, INVERT, SYNC, add_noise, cyclic, pack, rng, transmit


def as_pass(sent, spacing, static):
    """Slips about every `spacing` bits, inverts now and then, and adds static at both ends."""
    rise = rng.randint(1, static - 1)
    heard, at, is_inverted = bytearray(format(rng.getrandbits(rise), f"0{rise}b").encode()), 0, False
    while at < len(sent):
        end = at + rng.randint(spacing // 2, spacing * 3 // 2)
        heard += sent[at:end].translate(INVERT) if is_inverted else sent[at:end]
        at = end + rng.choice([-3, -2, -1, 1, 2])
        is_inverted ^= rng.random() < 0.2
    rest = static - rise + -(len(heard) + static - rise) % 8
    return heard + format(rng.getrandbits(rest), f"0{rest}b").encode()


def fits_by_hand(digits, word):
    """Returns each place where the word stands with at most one wrong bit in eight."""
    count = len(digits) - len(word) + 1
    bits, everywhere = int(digits, 2), (1 << count) - 1
    at_least = [everywhere] + [0] * (len(word) // 8 + 1)  # The places with so many wrong bits.
    for shift, digit in enumerate(reversed(word)):
        wrong = (bits >> shift) ^ (everywhere if digit == ord("1") else 0)
        for errors in reversed(range(1, len(at_least))):
            at_least[errors] |= at_least[errors - 1] & wrong
    return [hit.start() for hit in re.finditer("0", format(at_least[-1], f"0{count}b"))]


def hits_by_hand(digits, word):
    """Returns the upright hits and the inverted ones: the fits that have no better one nearby."""
    size, patterns = len(word), [word, word.translate(INVERT)]
    fits = [fits_by_hand(digits, pattern) for pattern in patterns]
    errors = {
        at: bin(int(digits[at : at + size], 2) ^ int(pattern, 2)).count("1")
        for places, pattern in zip(fits, patterns)
        for at in places
    }

    def is_beaten(at):
        nearby = range(at - size // 2, at + size // 2 + 1)
        return any(errors[other] < errors[at] for other in nearby if other in errors)

    return [[at for at in places if not is_beaten(at)] for places in fits]


def locks_by_hand(digits, word, width):
    """Returns each lock's start, its end, and whether it's inverted."""
    chains, all_hits = [], hits_by_hand(digits, word)
    for is_inverted, pattern in enumerate([word, word.translate(INVERT)]):
        latest = {}
        for at in all_hits[is_inverted]:
            if at % width not in latest or at - latest[at % width][-1] > 3 * width:
                latest[at % width] = []
                chains.append((latest[at % width], is_inverted, pattern))
            latest[at % width].append(at)

    ranked = sorted(
        (-sum(digits.startswith(pattern, at) for at in hits), hits[0], hits[-1], is_inverted)
        for hits, is_inverted, pattern in chains
        if any(ninth - first == 8 * width for first, ninth in zip(hits, hits[8:]))
    )
    locks, kept = [], bytearray(len(digits))
    for _, first, last, is_inverted in ranked:
        frames = "".join("x" if 1 in kept[at : at + width] else "." for at in range(first, last, width))
        for run in re.finditer(r"\.{8,}", frames):
            start, end = first + run.start() * width, first + run.end() * width
            kept[start:end] = b"\1" * (end - start)
            locks.append((start, end, is_inverted))
    return sorted(locks)


def check_pass(name, code, depth, frame_count, error_rate, sync=SYNC):
    """Follows a pass that slips every 50 frames, and is two thirds static."""
    data_size, rules = code
    width = len(sync) + depth * (data_size + len(rules))
    sent = add_noise(transmit(code, depth, sync, frame_count), error_rate, b"01")
    heard = as_pass(sent, 50 * width, 2 * len(sent))
    with open(name, "wb") as file:
        file.write(pack(heard))

    began = time.monotonic()
    command = [os.environ["PROGRAM"], name, "-f", "packed", "--follow", "-o", f"{name}.mended"]
    report = subprocess.run(command, check=True, capture_output=True, text=True).stdout
    print(f"{name}: {len(heard):,} bits in {time.monotonic() - began:.1f} s")

    word = re.search(r" frames on ([01]+),", report)[1].encode()
    assert sync.encode() in (word, word.translate(INVERT)) and f"Frame      {width} bits" in report
    locks = locks_by_hand(heard, word, width)
    listed = re.findall(r"bits (\d+)-(\d+), .* frames(, inverted)?", report)
    assert locks == [(int(first), int(last) + 1, bool(mark)) for first, last, mark in listed]

    stretch = int(re.search(r"every second stretch of (\d+)", report)[1])
    held_out, is_locked = bytearray(), bytearray(b"0" * len(heard))
    for start, end, is_inverted in locks:
        is_locked[start:end] = b"1" * (end - start)
        for at in range(start, end, width):
            if at // stretch % 2 == (at + width - 1) // stretch % 2 == 1:
                held_out += heard[at : at + width].translate(INVERT if is_inverted else None)

    count = len(held_out) // width
    equations = re.findall(r"(\d+)/(\d+)  (b\d+ = .*)", report)
    assert len(equations) == depth * len(rules), equations
    for passes, frames, equation in equations:
        failed = int(equation.endswith("+ 1")) * ((1 << count) - 1)
        for bit in re.findall(r"b(\d+)", equation):
            failed ^= int(held_out[int(bit) :: width], 2)
        assert (int(passes), int(frames)) == (count - bin(failed).count("1"), count), equation

    with open(f"{name}.mended", "rb") as file:
        changed = int.from_bytes(file.read(), "big") ^ int(heard, 2)
    assert changed & ~int(is_locked, 2) == 0, "only locked frames may change"
    assert f"    {bin(changed).count('1'):,} isolated error" in report


def check_clean_pass(name, sync, depth, size):
    """Follows about `size` bits with slips and inversions, but no errors to mend."""
    width = len(sync) + 7 * depth
    heard = as_pass(transmit(HAMMING, depth, sync, size // width), 50 * width, 1000)
    began = time.monotonic()
    command = [os.environ["PROGRAM"], "-", "-f", "packed", "--follow"]
    report = subprocess.run(command, input=pack(heard), check=True, capture_output=True).stdout
    print(f"{name}: {len(heard):,} bits in {time.monotonic() - began:.1f} s")

    word = re.search(rb" frames on ([01]+),", report)[1]
    assert sync.encode() in (word, word.translate(INVERT)), word
    counts = re.findall(rb"(\d+)/(\d+)  b\d+ = ", report)
    assert len(counts) == 3 * depth and all(passes == frames for passes, frames in counts), counts
    assert b"    0 isolated errors" in report


check_pass("long-pass", HAMMING, 8, 465_000, 0.001)
check_pass("golay-pass", cyclic(23, 0xC75), 4, 1000, 0.002)
check_pass("widest-pass", cyclic(496, 0x11021), 1, 2650, 0)
check_pass("padded-pass", HAMMING, 4, 1300, 0.005, "0" * 128 + SYNC)
check_pass("preamble-pass", HAMMING, 8, 1400, 0.005, "10" * 64 + SYNC)
check_clean_pass("long-padded-pass", "0" * 128 + SYNC, 8, 10**8)
check_clean_pass("long-preamble-pass", "10" * 64 + SYNC, 4, 10**8)
