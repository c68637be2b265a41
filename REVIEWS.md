# Reviews

## 2027-01-08, after `--replace`

Four bugs, and some stated gaps for the owner to decide. Nothing panicked, no run took over 20
seconds, and every pass count that I counted again was exact.

I tried:
- About 3,700 made-up beacons with a known answer: 13 codes, several depths and sync words, counters,
  slow readings and text as data, padding, noise, silence, static, slips and inversions.
- 6,000 odd recordings with odd options, and tones, test patterns, bursts, idle frames, Manchester
  coding, the same recording twice, and recordings of up to 70 million bits.
- `--replace` with links, other spellings, pipes, devices, a file size limit, 40 runs at once, and
  files that change during the run. I didn't try a power cut, or a file that I may not write.

`beacon` below is the built program. This script makes the recordings for bugs 2 to 4:

```python
import random
r = random.Random(1)
SYNC = "1110101110010000"
def bits(n): return f"{r.getrandbits(n):0{n}b}"
def word(d): return d + "".join(str(sum(d[i] == "1" for i in rule) % 2) for rule in ([0,1,2], [0,1,3], [0,2,3]))
def body(depth): return "".join(map("".join, zip(*[word(bits(4)) for _ in range(depth)])))
def invert(s): return s.translate(str.maketrans("01", "10"))
def save(name, s): open(name, "w").write(s)

save("turns", "".join(SYNC + body(4) + invert(SYNC) + body(4) for _ in range(3000)))

frames = ["0" * 64 + SYNC + body(8) for _ in range(6000)]
for name, fill in ("gap1", "1"), ("gap0", "0"):
    save(name, "".join(frames[:2000]) + fill * 136 * 6000 + "".join(frames[2000:]))

sent = "".join(SYNC + body(16) for _ in range(6000))
heard = list(sent)
for at in range(5000, len(sent) - 16, 4001): heard[at:at + 16] = invert(sent[at:at + 16])
save("bursts", "".join(heard))
```

### 1. `--replace` can overwrite the recording

Begin each of these with `cp demo/pass.bits rec`, which is 9,001 bytes. The samples are only there to
make the search last a second or two.

    # a. The receiver is still adding to it.
    (sleep 0.3; cat demo/pass.bits >> rec) &
    cat rec | beacon - -f packed --samples 2000 -o rec --replace

    # b. A link to the latest pass moves on during the search.
    ln -s rec latest; (sleep 0.3; ln -sf demo/whole-pass.bits latest) &
    beacon latest -f packed --samples 2000 -o rec --replace

    # c. A header is skipped first. There's no pipe.
    { head -c 100 > /dev/null; beacon - -f packed -o rec --replace; } < rec

**Right:** nothing is saved, and it exits with 3. Rule 7 says that the recording is never
overwritten, and README.md that it's refused "under any name or link, and after `- < FILE`". The
stated exception is a file that's trimmed or converted on its way into a pipe.

**Seen:** each exits with 0, with no warning, and `rec` is replaced. In (a) it goes from 18,002 bytes
to 9,001, so the newer half is lost. In (b) 132 of its bytes change, and the same happens if the
recording is renamed to the `--mended` name and a new one is begun. In (c) it loses its first 100
bytes. All of them need the user to give the recording to `--mended`.

### 2. Short bursts of errors give a wrong code, and "Interleave none"

`beacon bursts`. It's a sync word and 16 interleaved (7,4) Hamming codewords. Every 4,001 bits, 16 in
a row are inverted. That's 0.4% of the bits, and no codeword has more than one error, which is just
what interleaving is for.

**Right:** 16 codewords of 7 bits, depth 16, and the errors mended, by rule 5. Without the bursts it
finds that code. The accepted limit lets a real equation be left out, but not a false structure be
given in its place.

**Seen:** exit 0, `1 codeword of 96 bits (66 data, 30 parity)`, `Interleave none`, and
`0 isolated errors can be mended`. Each equation that I looked at is the sum of two from different
codewords. `--follow --samples 256` is no better. With bursts at random places, it also happens at
depths 8 and 32, with no sync word, and at 0.1%. Bursts of random bits or of zeros didn't do it.

### 3. One silence can hide a clean code that has long padding

`beacon gap1` and `beacon gap0`. There's no noise. A frame is 64 zeros, a sync word and 8 Hamming
codewords, and half of the recording is one silence.

**Right:** a frame of 136 bits, depth 8, the whole sync word, and a "Silence" line, by rules 5
and 10. README.md says that half of a recording may be silent. With the silence ten frames shorter,
`gap1` gets just that.

**Seen:** `gap1` exits with 1: "No code found. Bits do depend on their neighbors, but at every
alignment". `gap0` gets the code, but has no "Silence" line, counts the silent frames as passes
(5593/5593), and calls the sync word's ones "Unchecked". In 1,500 clean recordings with one gap of
random size and place, this happened 6 times, with as little as 22% silent. All six had depth 8, and
64 or 128 bits of padding.

### 4. A sync word that's inverted in every second frame hides the code

`beacon turns`. There's no noise. The sync word and its complement take turns, as they do in some
real telemetry, and each is followed by 4 Hamming codewords.

**Right:** the code, by rule 5. `--min-width 45` and `--follow` both find it, in a frame of 88 bits
with a fixed sync word. NOTES.md says that if bits depend on one another at every alignment, a width
that shows a sync word is preferred.

**Seen:** exit 1, "No code found. Bits do depend on their neighbors, but at every alignment, and not
in blocks. That suggests a convolutional code". It was the same for all 12 layouts that I tried, with
words of 7, 16 and 32 bits, and Hamming, Golay and CRC codes.

### Stated gaps that could hurt, for the owner to decide

- **Mending can do more harm than good, with no warning.** With 0.5% noise, and one frame in 16
  uncoded, it mended 524 bits and spoiled 855. With English text under a CRC-8 and 0.05% noise, it
  mended 35 and spoiled 63. It spoiled 5 bits of a clean recording of slow readings. Should the
  report warn when equations fail more often than the padding accounts for?
- **A counter can hide a code that has no sync word.** Take 5,000 clean frames of an 8-bit count, 24
  random bits and a CRC-8. The report says no code, and suggests a convolutional one. README.md
  only warns of "slow data", and this isn't among the six accepted limits.
- **Other kinds of frame can give a wrong code, with exit 0.** One idle frame in 16, with a fixed
  fill that's no codeword, turned depth 4 into depth 3. One uncoded frame in 10 gave "1 codeword of
  8 bits" and "Interleave none" for 4 Hamming codewords.
- **So can one slip, without `--follow`.** Two clean passes, joined 5 bits out of step, gave three
  codewords of 11, 5 and 5 bits at depth 3, in place of four of 7. Nothing suggests `--follow`.
- **A looping message can be a code in a short recording.** One that repeats every 12 frames was, in
  700 uncoded frames, and wasn't in 1,000. NOTES.md says both that a loop may be reported, and that
  bits that repeat within 16 frames aren't.
- **`cat a b | beacon - -o a --replace` overwrites `a`,** as NOTES.md's open question foresees for a
  file that's changed on its way into the pipe.

## 2027-01-08, a second look

Four more bugs, and more gaps for the owner to decide. The code is the same as in the review above,
whose bugs I didn't try again. Nothing panicked, and no run that I timed took over 10 seconds.

I tried about 2,700 made-up recordings with a known answer, and compared their mended copies with
what was sent:
- Other codes: Reed-Solomon, Reed-Muller, product, concatenated and dense random ones, checksums, and
  interleaving by bytes or by delay lines.
- Other layouts and data: scramblers, NRZI, long idle fill, a sync word in mid-frame, frames that are
  wider than the search, status flags, clocks, Gray counts, and repeated frames.
- One beacon at many lengths, up to 500,000 frames. Errors in pairs, at a fixed period, and rising
  toward the ends of a pass.
- Odd ranges of widths, odd file names, and closed or full streams. Those showed no bug.

This script makes the recordings:

```python
import random
r = random.Random()
SYNC = "1110101110010000"
def bits(n): return f"{r.getrandbits(n):0{n}b}"
def word(d): return d + "".join(str(sum(d[i] == "1" for i in rule) % 2) for rule in ([0,1,2], [0,1,3], [0,2,3]))
def body(depth): return "".join(map("".join, zip(*[word(bits(4)) for _ in range(depth)])))
def crc(d, poly=0x11021):
    k = poly.bit_length() - 1
    v = int(d, 2) << k
    while v >> k: v ^= poly << (v.bit_length() - k - 1)
    return d + f"{v:0{k}b}"
def noisy(s, rate): return "".join("10"[int(c)] if r.random() < rate else c for c in s)
def save(name, count, frame, noise=0):
    r.seed(1)
    sent = "".join(frame(i) for i in range(count))
    open(name, "w").write(noisy(sent, noise))

save("idle", 3000, lambda i: SYNC + body(4) + "01" * 230)
save("idle-uncoded", 3000, lambda i: "0011" * 112 + SYNC + bits(32))
for name, noise in ("flags", 0.001), ("flags-clean", 0):
    save(name, 5000, lambda i: SYNC + crc(noisy("0000", 0.03) + bits(44)), noise)
for count in 60000, 61440, 245760:
    save(f"count{count}", count, lambda i: SYNC + crc(f"{i % 65536:016b}" + bits(16)))
def bytewise(words): return "".join(w[at:at + 8] for at in range(0, 64, 8) for w in words)
save("bytes", 4000, lambda i: SYNC + bytewise([crc(bits(48)) for _ in range(3)]), 0.002)
```

### 1. A few rare flags under a CRC cost half of the code, and mending spoils good frames

`beacon flags -o out`. It's a sync word, then 48 data bits under a CRC-16. The first four are flags,
each set in 3% of the frames, and the rest are random. The noise is even, at 0.1%.

**Right:** one codeword of 64 bits with 16 equations, by rule 5, and no change to a frame that has no
error, by rule 6. README.md says that codes are found beside rare flags. `flags-clean` gets that
code, and with random bits in place of the flags, so did 40 of 40 recordings with this noise.

**Seen:** exit 0, and `1 codeword of 53 bits (46 data, 7 parity)`. Of 389 errors it mends 116, and it
spoils 141 good bits, 133 of them in frames with no error at all. So the copy is worse than the
recording, with no warning. `--follow` and `--samples 256` are no better. In 40 such recordings it
always found just 5 to 10 equations, and in 25 it spoiled more than it mended. Two flags can be
enough, and so can flags in the middle of the data.

### 2. Long idle fill gives a false code, and mending damages a clean recording

`beacon idle -o out`. There's no noise. A frame is a sync word, 4 Hamming codewords, and 460 bits of
`0101...` until the next. Its 504 bits are among the widths tried.

**Right:** a frame of 504 bits, depth 4, and no errors, by rules 4 to 6. `--follow` and
`--min-width 504` both find that code.

**Seen:** exit 0, a frame of 48 bits, and
`1 codeword of 11 bits (1 data, 10 parity), 1 codeword of 10 bits (1 data, 9 parity)`. The copy has
760 good bits flipped. `beacon idle-uncoded`, which has no code at all, also exits with 0, with a code
in a frame of 24 bits. Of 300 clean layouts with 64 to 448 bits of fill, 13 got a wrong width, and a
false code or none. In all 13, the fill was `01`, `0011` or `01111110`, and about nine tenths of the
frame. The shortest was 192 bits.

### 3. At some lengths of recording, a frame counter hides most of a CRC

`beacon count61440` and `beacon count245760`. There's no noise. It's a sync word, then a 16-bit count
and 16 random bits under a CRC-16.

**Right:** `1 codeword of 48 bits (32 data, 16 parity)`, by rule 5. `count60000`, which is just the
first 60,000 frames of either, gets that.

**Seen:** exit 0, with `1 codeword of 27 bits (24 data, 3 parity)` for the first, and
`1 codeword of 12 bits (11 data, 1 parity)` for the second. `--follow` and `--samples 256` are no
better. Part of the code was lost at 6 of 100 random lengths from 10,000 to 200,000 frames, and at 2
of 100 with an 8-bit count and a CRC-8. With a 24-bit count and 0.05% noise, 245,760 frames gave no
code.

### 4. Under even noise, codewords that are interleaved by bytes get the wrong depth

`beacon bytes`. It's a sync word, then three CRC-16 codewords of 64 bits that take turns a byte at a
time. The data is random, and the noise is 0.2%.

**Right:** three codewords and depth 3, as at 8 of the 10 lengths that I tried. README.md lets noise
cost part of the code, but all three codewords are seen here, and nothing ties one to another.

**Seen:** exit 0, `Interleave depth 2`, and a codeword `of 128 bits (98 data, 30 parity)`. Three
Reed-Solomon (15,11) codewords that were interleaved by symbols got "none", depth 2 and depth 6, at
0.2% to 1%. It looks like bug 2 of the review above, but needs no bursts.

### More gaps that could hurt, for the owner to decide

- **A frame that's wider than the search can give a wrong code, and nothing suggests `--max-width`.**
  A 32-bit sync word and 124 (8,4) codewords, at 0.2% noise, gave a frame of 8 bits. It mended 1,980
  bits and spoiled 1,019. With no noise, the report suggests a convolutional code. A frame of 1,008
  bits came out as 504, with a "codeword of 28 bits" where its sync word is.
- **Errors in pairs,** as a differential decoder makes them, are mended for the worse. At 0.2%, on
  Hamming codewords that aren't interleaved, it mended 279 bits and spoiled 934. The same noise cut a
  CRC-16 down to "79 data, 1 parity".
- **A tie between frames outranks the sync word.** If each frame has the last reading and then a new
  one, under a CRC-8, the report is "16 codewords of 2 bits" at depth 40, with no CRC. An uncoded Gray
  count beside 4 Hamming codewords becomes a fifth, and gives depth 5. `--follow` gets both right.
- **`--follow` loses a code that spans its sync word,** since frames begin at the word. With a word in
  mid-frame it says "No code found", though the code is found without the option. So it does if two
  codes take turns under one sync word.
- **A Hamming code that's interleaved by delay lines** (a convolutional interleaver) gets no code.
  README.md only says that convolutional codes aren't solved.
