#!/usr/bin/env python3
"""Runs the built program, $PROGRAM, on 100 million bits: flags, bursts, a counter, fill, static."""
from checks import check
from made_up import HAMMING, SYNC, counter, cyclic, flag

flags = [flag(share, 1_250_000) for share in (0.03, 0.03, 0.01, 0.03)]
check("flags", cyclic(64, 0x11021), 1, SYNC, 1_250_000, 0.001, 0.1, fields=flags)

bursts = [slice(at, at + 16) for at in range(5000, 10**8, 4001)]
check("bursts", HAMMING, 16, SYNC, 800_000, 0, 0, bursts=bursts)

# Each stretch is a power of two frames long.
count = counter(21, 15 << 17)
check("count", cyclic(48, 0x11021), 1, SYNC, 15 << 17, 0.0005, 0.1, fields=count)

check("fill", HAMMING, 2, ("0011" * 79)[:314] + SYNC, 300_000, 0, 0)

ends = [range(31_250), range(1_218_750, 1_249_999)]
check("static", cyclic(64, 0x11021), 1, SYNC, 1_250_000, 0.001, 0.1, static=ends)
