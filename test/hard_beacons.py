#!/usr/bin/env python3
"""Runs the built program, $PROGRAM, on 100 million bits: flags, bursts, a counter, fill, static."""
from checks import check
from made_up import HAMMING, SYNC, Recording, counter, cyclic, flag

crc = cyclic(64, 0x11021)
flags = [flag(share, 1_250_000) for share in (0.03, 0.03, 0.01, 0.03)]
check("flags", Recording(crc, 1, SYNC, 1_250_000, flags).with_noise(0.001), share_left=0.1)

bursts = [slice(at, at + 16) for at in range(5000, 10**8, 4001)]
check("bursts", Recording(HAMMING, 16, SYNC, 800_000).with_bursts(bursts), share_left=0)

# Each stretch is a power of two frames long.
counted = Recording(cyclic(48, 0x11021), 1, SYNC, 15 << 17, counter(21, 15 << 17))
check("count", counted.with_noise(0.0005), share_left=0.1)

check("fill", Recording(HAMMING, 2, ("0011" * 79)[:314] + SYNC, 300_000), share_left=0)

ends = [range(31_250), range(1_218_750, 1_249_999)]
with_static = Recording(crc, 1, SYNC, 1_250_000).with_noise(0.001).with_static(ends)
check("static", with_static, share_left=0.1)
