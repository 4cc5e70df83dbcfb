# Reviews

## 2027-01-09, at 7d5c18a
One bug, which is in speed. I found no wrong answer, lost entry or panic in the map.

### Bug: retiring one bit of a large window takes minutes where seconds would do
**Input.** A stream of plain packets, with no mixes and no losses, on `w` positions. A receiver that
keys packets by a 14- or 16-bit sequence number has such a window.

```stet
w = 16_384
var map = XorMap.new(1)
for n in 0..w { _ = map.insert(Bits.of([n]), [u8(n % 251)]) }
for n in w..2 * w {  // This loop is what's timed.
  _ = map.retire(Bits.of([n % w]))
  _ = map.insert(Bits.of([n % w]), [u8(n % 251)])
}
```

**The right result** is a few seconds. README.md says that retiring takes a pass over the entries, and
then about a removal, two lookups and two insertions for each one that leaves. Here one entry leaves,
and nothing replaces it. Using `get` and `remove` in place of `retire` gives the same values and
removes the same entries in 3.9 s. It takes 12 s if the caller also sorts `ids()` and looks at every
entry's key, for every packet.

**The program** gave the right answers in **179 s**. Doubling the window makes each call three to four
times slower, where a pass would be twice as slow. Retiring no bits at all is nearly as slow. These are
the times per packet, over 200 packets, from `stet build`:

| Positions | `retire`, `insert` | `get`, `remove`, `insert` | Just `retire(Bits.new())` |
|-|-|-|-|
| 4,096 | 0.35 ms | 0.05 ms | 0.17 ms |
| 16,384 | 6.6 ms | 0.34 ms | 6.3 ms |
| 65,536 | 70 ms | 1.9 ms | 54 ms |

So with 16-bit sequence numbers, a receiver handles 14 packets a second.

### For the owner to decide
None of these is against README.md or NOTES.md, which name most of them. I tried each, and each could
hurt a user.
1. **A confirmed mistake can't be corrected** (the open question in NOTES.md). After {0}=09 twice,
   correcting either entry is refused, and names the other. README.md's way out is to remove what's
   named and try again, which takes 18 s for 100,000 copies. Removing the oldest of those and then
   the rest newest first takes 36 s.
2. **Retiring can leave one copy of what I had twice.** Insert {0,1}=03, {0,2}=05 and {0,2}=05, retire
   {0}, and remove the one replacement: {1,2} has no answer. This follows from the ticket's ruling.
3. **A late packet gives a wrong value without warning.** Insert {0}=0a, retire {0}, and insert the
   next packet there, {0}=0e. A late mix of the first packet with 0b, {0,1}=01, announces bit 1 as 0f.
4. **README.md's `Receiver`, which callers will copy, trusts its packet numbers.** One packet numbered
   100,000,000 prints that many "lost" lines in 12 s, and the real stream is dropped from then on. A
   number that's listed twice doesn't cancel, since a key is a set: after `receive([0, 1, 1], 10)` and
   `receive([0], 10)`, it prints "packet 1 is 0", and refuses the real packet 1.
5. **A position that's never retired makes a stream grow.** Retire n % 8, and insert {n % 8} and
   {n % 8, 8}. After 10,000 packets the map has 10,008 entries, and a rank of 9.
6. **An entry that shares a bit with many others is slow to retire.** Insert {0,n} for each n from 1 to
   8,191, and retire 0, 1, 2 and so on, one at a time. Each call replaces every entry, and takes 0.5 s.
7. **Solving a long chain takes quadratic time.** With 16,384 packets of 1,400 bytes, the last
   insertion takes 17 s, and correcting the first link takes 16 s.
8. **Far bits cost memory.** Bit 2^55 ends the program as the key is made. 200,000 copies of
   {0, 16383}, beside 16,384 single bits, take 880 MB.

### What I tried
- 246,000 random calls from a program that imports the package, with every result compared with a model
  that I wrote from README.md and NOTES.md. That includes the ids cited by answers, replacements and
  both kinds of conflict. It had up to 140 positions, some at the edges of words and powers of two,
  values of 0 to 65 bytes, wrong sizes, empty keys, repeats, and negative and huge ids. All agreed.
- Streams on 64 to 2,048 positions, with losses, repeats, parity packets, and sparse and dense mixes.
  Their sizes and speeds stayed level.
- Filling, removing in both orders and retiring, for chains, bands and stars of up to 8,192 keys, and
  filling a Lights Out board of 100 by 100.
- README.md's `Receiver` with empty, repeated, conflicting, late and too wide packets.

## 2027-01-09, at 0f71f3c
A second look at the same code. One more bug, which is also in speed, and the one above is still open.
I found no wrong answer, lost entry or panic.

### Bug: a stream on fixed positions piles up entries, and gets hundreds of times slower
**Input.** A stream on 1,024 positions, each retired in its turn, with no losses and no empty keys.
Each packet comes in two mixes: one with the packet 500 before it, and one with a random packet from
the older half of the window.

```stet
w = 1024
var map = XorMap.new(1), rng = random.new(1)
for n in 0..w { _ = map.insert(Bits.of([n]), [u8(n % 251)]) }
for n in w..300_000 {
  _ = map.retire(Bits.of([n % w]))
  for m in [n - 500, n - 512 - rng.below(512)] {
    _ = map.insert(Bits.of([m % w, n % w]), [u8(m % 251) ^ u8(n % 251)])
  }
}
```

**The right result** is a few thousand entries throughout, and seconds of work. README.md says that "a
stream on a fixed set of positions, which are each retired in their turn, runs in level memory and at a
level speed", and its only exception is empty keys. The ticket says that such a stream should "stay
level without the caller's help". A caller who removes each insertion that's `:redundant` recovers the
same packets in 5 s, with 1,024 entries.

**The program** recovered every packet rightly, but took **14 minutes**, and ended with **100,179
entries** for a rank of 1,024. It was still growing. The start gives little warning, so a short trial
would pass. These are from `stet build`. A release build took 150 s for the first 200,000 packets.

| Packets so far | Entries | Time for the last 10,000 |
|-|-|-|
| 10,000 | 2,066 | 0.25 s |
| 50,000 | 2,774 | 0.46 s |
| 100,000 | 6,450 | 1.4 s |
| 150,000 | 40,540 | 12 s |
| 200,000 | 68,742 | 40 s |
| 300,000 | 100,179 | 88 s |

The growth does have a limit. A like stream on 256 positions, with 100 in place of 500, leveled off at
5,400 entries, which is 21 for each position. Losses hold it back: on 1,024 positions, I saw 19,500
entries with one mix in 1,000 lost, and 3,600 with one in 100.

Which replacements are stored is the ticket's own rule, and is proved. So that rule and the ticket's
"stay level" conflict on this stream, and **the owner may have to choose between them.**

### For the owner to decide
These follow from README.md or NOTES.md, and the first review didn't list them. I tried each.
1. **README.md's way to get memory back makes ids name other entries.** It says to insert the entries
   into a new map, and doesn't warn that this renumbers them. Insert {0}, {1} and {2}, remove entry 0,
   and rebuild. Correcting entry 1, which was {1}, succeeds and changes {2}. Copies share ids too: a map
   and its copy each give the same next id to a different entry.
2. **Retiring spreads a mistake, and it can't be corrected in one call.** Insert {0}=09 in place of 01,
   then {0,1}=03 and {0,2}=05, and retire {0}. Entry 0 is now missing, and both replacements are wrong.
   Correcting one leaves the other at {2}=0c, and only the `sources` that the caller kept can say so.
3. **A good entry that a mistake kept out stays out.** Insert {0}=09 and {0,1}=03, so that the true
   {1}=02 is refused. Correct entry 0 to 01, and remove entry 1: {1} has no answer.
4. **Retiring can copy one far bit into every replacement.** Insert {0, 2^23}, and then {0,n} for each
   n from 1 to 1,000. That takes under 13 MB. Retiring {0} removes the far entry, and takes 2 GB.
5. **An answer can cite far more than it needs to.** Insert a chain of 1,000 links from {0,1} on, and
   then {0,1000}. Looking up {0,1000} cites all 1,000 links, and not the entry with that key. For
   switches, that's 1,000 presses where one would do.
6. **Empty keys pile up.** A stream on eight positions with one empty mix for each packet has 30,008
   entries after 30,000 packets.

### What I tried
- About 25 streams of up to 400,000 packets on 256 to 4,096 positions, with mixes of two to four packets
  at fixed and random distances. I checked each retired value. The streams that drew their distances
  from the whole window stayed under seven entries for each position, where I sampled them.
- 3,000 pairs of maps built from known values, with up to 200 bits. The two had their entries in
  different orders, and one retired its bits at once and the other one by one. Their ranks, known bits
  and 295,000 lookups agreed. Correcting each entry and changing it back restored the known bits.
- Passing an entry's own key or value back to `insert`, `correct` and `retire`, editing a map that had
  been copied, and comparing keys and entries that once had a far bit. All were right.
- `stet release` of the package and of a program that imports it, and `stet prove deps` in that program.
  All passed.
