"""Made-up beacons, for the scripts beside this file."""
import math
import random

rng = random.Random(1)
SYNC = "1110101110010000"
HAMMING = (4, [[0, 1, 2], [0, 1, 3], [0, 2, 3]])
INVERT = bytes.maketrans(b"01", b"10")


def cyclic(size, generator):
    """Returns a cyclic code's number of data bits, and those that each parity bit sums."""
    degree = generator.bit_length() - 1
    rules = [[] for _ in range(degree)]
    for bit in range(size - degree):
        rest = 1 << (size - 1 - bit)
        while rest.bit_length() > degree:
            rest ^= generator << (rest.bit_length() - 1 - degree)
        for place in range(degree):
            if rest >> (degree - 1 - place) & 1:
                rules[place].append(bit)
    return size - degree, rules


def transmit(code, depth, sync, frame_count, fields=()):
    """Returns frames of a sync word and `depth` interleaved codewords, as the digits 0 and 1.

    The data is random, after any `fields`. Each of those gives one bit's digit in every frame.
    """
    data_size, rules = code
    words = []
    for _ in range(depth):
        word = [int(field, 2) for field in fields]
        word += [rng.getrandbits(frame_count) for _ in range(data_size - len(fields))]
        for rule in rules:
            word.append(0)
            for bit in rule:
                word[-1] ^= word[bit]
        words.append(word)
    columns = [int(digit) * ((1 << frame_count) - 1) for digit in sync]
    columns += [column for turn in zip(*words) for column in turn]
    digits = bytearray(len(columns) * frame_count)
    for at, column in enumerate(columns):
        digits[at :: len(columns)] = format(column, f"0{frame_count}b").encode()
    return digits


def add_noise(digits, error_rate, struck):
    heard, at = bytearray(digits), -1
    while error_rate > 0:
        at += 1 + int(math.log(1 - rng.random()) / math.log(1 - error_rate))
        if at >= len(heard):
            break
        if heard[at] in struck:
            heard[at] ^= 1
    return heard


class Recording:
    """What a beacon sent and what was heard of it, which begins 8 bits into a frame.

    Each `with_` method spoils what was heard, and returns the recording.
    """

    def __init__(self, code, depth, sync, frame_count, fields=()):
        self.data_size, self.rules = code
        self.depth, self.sync, self.frame_count = depth, sync, frame_count
        self.block_size = self.data_size + len(self.rules)
        self.width = len(sync) + depth * self.block_size
        self.offset = -8 % self.width
        self.sent = transmit(code, depth, sync, frame_count, fields)[8:]
        self.heard = bytearray(self.sent)
        self.has_gaps, self.static = False, []

    def with_noise(self, error_rate, struck=b"01"):
        """Noise changes only the `struck` digits."""
        self.heard = add_noise(self.heard, error_rate, struck)
        return self

    def with_gaps(self, gaps):
        """Each gap is a start, a size and the digit that fills it."""
        for start, size, digit in gaps:
            self.heard[start : start + size] = digit * size
        self.has_gaps = True
        return self

    def with_bursts(self, bursts):
        """Each burst is a slice, whose digits are inverted."""
        for burst in bursts:
            self.heard[burst] = self.heard[burst].translate(INVERT)
        return self

    def with_static(self, spells):
        """Each spell is a range of frames."""
        for spell in spells:
            start, size = self.offset + spell.start * self.width, len(spell) * self.width
            self.heard[start : start + size] = format(rng.getrandbits(size), f"0{size}b").encode()
        self.static += spells
        return self


def flag(share, frame_count):
    return add_noise(b"0" * frame_count, share, b"0")


def counter(size, frame_count):
    """Returns the fields of a count, highest bit first."""
    runs = [min(1 << place, frame_count) for place in reversed(range(size))]
    return [(("0" * run + "1" * run) * (frame_count // run))[:frame_count] for run in runs]


def pack(digits):
    return int(digits, 2).to_bytes(len(digits) // 8, "big")
