# Reviews

## 2027-01-09, at 7d5c18a
One bug, which is in speed. I found no wrong answer, lost entry or panic in the map.

### Bug: retiring one bit of a large window takes minutes where seconds would do
**Input.** A stream of plain packets, with no mixes and no losses, on `w` positions. A receiver that
keys packets by a 14- or 16-bit sequence number has such a window.

```stet
w = 16_384
var map = XorMap.new(1)
for n in 0..w { _ = map.insert(Bits.of([n]), [u8(n % 251)]) }
for n in w..2 * w {  // This loop is what's timed.
  _ = map.retire(Bits.of([n % w]))
  _ = map.insert(Bits.of([n % w]), [u8(n % 251)])
}
```

**The right result** is a few seconds. README.md says that retiring takes a pass over the entries, and
then about a removal, two lookups and two insertions for each one that leaves. Here one entry leaves,
and nothing replaces it. Using `get` and `remove` in place of `retire` gives the same values and
removes the same entries in 3.9 s. It takes 12 s if the caller also sorts `ids()` and looks at every
entry's key, for every packet.

**The program** gave the right answers in **179 s**. Doubling the window makes each call three to four
times slower, where a pass would be twice as slow. Retiring no bits at all is nearly as slow. These are
the times per packet, over 200 packets, from `stet build`:

| Positions | `retire`, `insert` | `get`, `remove`, `insert` | Just `retire(Bits.new())` |
|-|-|-|-|
| 4,096 | 0.35 ms | 0.05 ms | 0.17 ms |
| 16,384 | 6.6 ms | 0.34 ms | 6.3 ms |
| 65,536 | 70 ms | 1.9 ms | 54 ms |

So with 16-bit sequence numbers, a receiver handles 14 packets a second.

### For the owner to decide
None of these is against README.md or NOTES.md, which name most of them. I tried each, and each could
hurt a user.
1. **A confirmed mistake can't be corrected** (the open question in NOTES.md). After {0}=09 twice,
   correcting either entry is refused, and names the other. README.md's way out is to remove what's
   named and try again, which takes 18 s for 100,000 copies. Removing the oldest of those and then
   the rest newest first takes 36 s.
2. **Retiring can leave one copy of what I had twice.** Insert {0,1}=03, {0,2}=05 and {0,2}=05, retire
   {0}, and remove the one replacement: {1,2} has no answer. This follows from the ticket's ruling.
3. **A late packet gives a wrong value without warning.** Insert {0}=0a, retire {0}, and insert the
   next packet there, {0}=0e. A late mix of the first packet with 0b, {0,1}=01, announces bit 1 as 0f.
4. **README.md's `Receiver`, which callers will copy, trusts its packet numbers.** One packet numbered
   100,000,000 prints that many "lost" lines in 12 s, and the real stream is dropped from then on. A
   number that's listed twice doesn't cancel, since a key is a set: after `receive([0, 1, 1], 10)` and
   `receive([0], 10)`, it prints "packet 1 is 0", and refuses the real packet 1.
5. **A position that's never retired makes a stream grow.** Retire n % 8, and insert {n % 8} and
   {n % 8, 8}. After 10,000 packets the map has 10,008 entries, and a rank of 9.
6. **An entry that shares a bit with many others is slow to retire.** Insert {0,n} for each n from 1 to
   8,191, and retire 0, 1, 2 and so on, one at a time. Each call replaces every entry, and takes 0.5 s.
7. **Solving a long chain takes quadratic time.** With 16,384 packets of 1,400 bytes, the last
   insertion takes 17 s, and correcting the first link takes 16 s.
8. **Far bits cost memory.** Bit 2^55 ends the program as the key is made. 200,000 copies of
   {0, 16383}, beside 16,384 single bits, take 880 MB.

### What I tried
- 246,000 random calls from a program that imports the package, with every result compared with a model
  that I wrote from README.md and NOTES.md. That includes the ids cited by answers, replacements and
  both kinds of conflict. It had up to 140 positions, some at the edges of words and powers of two,
  values of 0 to 65 bytes, wrong sizes, empty keys, repeats, and negative and huge ids. All agreed.
- Streams on 64 to 2,048 positions, with losses, repeats, parity packets, and sparse and dense mixes.
  Their sizes and speeds stayed level.
- Filling, removing in both orders and retiring, for chains, bands and stars of up to 8,192 keys, and
  filling a Lights Out board of 100 by 100.
- README.md's `Receiver` with empty, repeated, conflicting, late and too wide packets.
