# xormap
A map from bit vectors to bytes that answers for any exclusive-or of its keys. If you know the
values of two bit patterns, you know the value of their exclusive-or, and this map keeps track of all
that follows and of which entries it follows from. It suits packet recovery, parity puzzles and
toggle switches.

Add it to a Stet program with `stet add PATH/TO/THIS/FOLDER local/xormap`. Then make a map, insert
each pattern that you know with its value, and look up the patterns that you want. A pattern and its
value are an *entry*, and a single bit is *known* once the map has an answer for it alone.

```stet
import local/xormap { Bits, XorMap }

fn main() {
  var map = XorMap.new(1)  // Every value is one byte.
  _ = map.insert(Bits.of([0, 1]), [3])
  _ = map.insert(Bits.of([1, 2]), [6])

  if map.get(Bits.of([0, 2])) is some(answer) {
    Console.print("{answer.value[0]} from entries {answer.sources}")
  }

  match map.insert(Bits.of([2]), [4]) {
    :new(_, known) => for each in known { Console.print("bit {each.bit} is {each.value[0]}") }
    :redundant(id) => Console.print("entry {id} adds nothing")
    :contradictory(conflict) => Console.print("that conflicts with entries {conflict.sources}")
  }
}
```

The last insertion makes three bits known, so this prints:

```text
5 from entries [0, 1]
bit 0 is 1
bit 1 is 2
bit 2 is 4
```

demo/main.stet is a longer program, which recovers lost packets and solves Lights Out.

## Calls
A key is a `Bits`, the set of the positions of its 1 bits, which is the standard `bitset.BitSet`.
Keys can be of any width. Entries get the ids 0, 1, 2 and so on, and an id is never reused.

| Call | What it does |
|-|-|
| `XorMap.new(value_size)` | Makes an empty map whose values all have that many bytes. With 0, answers are just their sources. |
| `insert(key, value)` | Returns one of the three cases below. It fails with `WrongValueSize` if the value has another size, and never pads one. |
| `get(key)` | Returns the implied `value` and its `sources`, oldest first, or none if no entries combine to the key. |
| `correct(id, value)` | Gives an entry another value, in place. See below. |
| `remove(id)` | Takes an entry out and returns it, or returns none if it isn't there. |
| `retire(bits)` | Forgets these bits and nothing else, so that their positions can be reused. See below. |
| `known_bits()` | Lists every single bit that's known, with its value. |
| `entry(id)`, `ids()` | Return an entry as it was inserted or last corrected, and the ids of all of them, oldest first. |
| `size()`, `rank()` | Count all the entries, and the independent ones. |

| An insertion is | If the key had | And then |
|-|-|-|
| `:new(id, known)` | no answer | It's stored. `known` has the single bits that have just become known, in ascending order. |
| `:redundant(id)` | the same value | It's stored under an id of its own, even if it repeats an entry, and can stand in for an entry that's removed later. |
| `:contradictory(conflict)` | another value | Nothing changes. `conflict` has that other value, and one combination of entries that gives it. |

## Correcting an entry
`correct(id, value)` gives an entry another value. The entry keeps its id, its key and its age, and no
id is used up. The same keys have answers and cite the same entries, and those that cite this one
follow its new value. A replacement can be corrected like any other entry.

The call fails with `WrongValueSize` if the value has another size, whatever the id. Otherwise it
returns one of these cases. A correction that isn't made changes nothing.

| A correction is | If | And then |
|-|-|-|
| `:corrected(old_value, changed)` | no other entries combine to the entry's key, or it has this value already | `changed` has the known single bits whose values changed, in ascending order, with their new values. |
| `:missing` | the id isn't in the map | |
| `:contradictory(conflict)` | other entries combine to the entry's key, and so to its old value | `conflict` has that value, and one combination of other entries that gives it. |

**An entry that others confirm can't be corrected,** since its key would then have two values. Remove
the ones that are wrong too, and try again. The combination that's named is the one that would be cited
for the key if the entry were removed, and there may be others.

```stet
import local/xormap { Bits, Id, XorMap }

fn fix(edit map: XorMap, id: Id, value: u8) {
  match map.correct(id, [value]) {
    :corrected(old_value, changed) => {
      Console.print("entry {id} was {old_value[0]}")
      for each in changed { Console.print("bit {each.bit} is now {each.value[0]}") }
    }
    :missing => Console.print("there's no entry {id}")
    :contradictory(conflict) => Console.print("that conflicts with entries {conflict.sources}")
  }
}

fn main() {
  var map = XorMap.new(1)
  _ = map.insert(Bits.of([0]), [1])
  _ = map.insert(Bits.of([0, 1]), [3])
  _ = map.insert(Bits.of([1, 2]), [6])
  fix(edit map, 1, 11)

  _ = map.insert(Bits.of([1]), [10])  // This confirms entries 0 and 1.
  fix(edit map, 1, 3)
}
```

```text
entry 1 was 3
bit 1 is now 10
bit 2 is now 12
that conflicts with entries [0, 3]
```

## Retiring bits
After `retire(bits)`, a key that has one of those bits has no answer, and every other key has the
value that it had. A retired position is free to take another value, and is announced when it's known
again. The call never fails, and changes nothing if no entry has the bits.

Every entry that has a retired bit leaves the map. Taking those oldest first, one is a *canceller* if
no combination of older ones has the same retired bits. Each of the rest is replaced by its
exclusive-or with the cancellers that have them. That replacement is dropped if its key has no bits
or other replacements combine to it: those from earlier calls that stay in the map, together with
those that this call has already kept. A dropped one uses no id, and isn't reported. Any other is
stored, even if entries that you inserted make it redundant. The map ends up as if you had removed the
leaving entries and then inserted the replacements, both in that order.

So the map never has more replacements than its rank, and **removing a replacement may lose something
that you had twice.** A replacement is still one after you correct it. An entry that you insert never
is, whatever its key.

| The result's field | Has |
|-|-|
| `known` | The retired bits that were known just before, in ascending order, with their values. The others are forgotten without being listed. |
| `removed` | The ids that left, oldest first. |
| `replacements` | Each one's `id`, and the `sources` that it was made from, oldest first. Those have all left, and the map doesn't remember them, so keep them if you want to trace an answer to the original packets. |

This receives an endless stream on four positions. **You must drop a late packet that covers a
position that has been reused.** The map can't tell the old packet from the new one at that position,
and would give wrong values.

```stet
import local/xormap { Bits, XorMap }

const window = 4

// A number this far past the start of the window is taken for a mistake.
const too_far = 1000

// The map holds the packets from `oldest` on. Packet n has the position n % window.
type Receiver { map: XorMap = XorMap.new(1), oldest: Size = 0 }

// Takes the exclusive-or of the packets that have these numbers.
fn Receiver.receive(edit self, numbers: [Size], value: u8) {
  packets = without_pairs(numbers)
  first = packets.min() else return
  if first < @oldest or packets.any(n => n >= first + window or n >= @oldest + too_far) {
    Console.print("dropped {numbers}, which doesn't fit the window")
    return
  }

  while packets.any(n => n >= @oldest + window) { @retire_oldest() }
  match @map.insert(Bits.of(packets.map(n => n % window)), [value]) {
    :new(_, known) => for each in known {
      n = @oldest + (each.bit - @oldest).floor_mod(window)
      Console.print("packet {n} is {each.value[0]}")
    }
    :redundant(_) => {}
    :contradictory(_) => Console.print("{numbers} conflicts with earlier packets")
  }
}

// A packet that's mixed in twice cancels out, but `Bits.of` would count it once.
fn without_pairs(numbers: [Size]) -> List<Size> {
  var left = Set<Size>()
  for n in numbers {
    if not left.swap_remove(n) { left.add(n) }
  }

  left.keys()
}

fn Receiver.retire_oldest(edit self) {
  retirement = @map.retire(Bits.of([@oldest % window]))
  if retirement.known.is_empty() { Console.print("packet {@oldest} is lost") }
  @oldest += 1
}

fn main() {
  var receiver = Receiver {}  // Packet n is 10 + n.
  receiver.receive([0, 1, 2], 10 ^ 11 ^ 12)
  receiver.receive([0, 1, 3], 10 ^ 11 ^ 13)
  receiver.receive([4], 14)
  receiver.receive([3, 5], 13 ^ 15)
  receiver.receive([0], 10)  // This is late, and packet 4 has its position.
  receiver.receive([4, 5], 14 ^ 15)
}
```

The first two entries leave with packet 0, but what they said about packets 2 and 3 is kept:

```text
packet 0 is lost
packet 4 is 14
packet 1 is lost
dropped [0], which doesn't fit the window
packet 5 is 15
packet 2 is 12
packet 3 is 13
```

The receiver can't tell a bad number from a long outage, so **it drops a mix with a number that's 1,000
or more past the start of its window.** A bad number that's nearer still moves the window, and the real
packets are dropped until they catch up. After a longer outage every mix is dropped, so start again
with `receiver = Receiver { oldest: n }`, where n is the next packet's number from a source that you
trust. The packets before n that weren't recovered are lost, and aren't reported.

## Cost
### Time
| Call | What it takes |
|-|-|
| `get` | It does one exclusive-or for each bit of the key and each source. |
| `insert` | It does up to one exclusive-or for each independent key, so filling a map with n dense keys of n bits takes cubic time. |
| `remove` | It also does up to one for each independent key. Removing a replacement can take twice that, since their keys have an elimination of their own. |
| `correct` | It does no elimination. It takes at most a pass over the entries, and a lookup for each bit that it lists or for its conflict. |
| `retire` | It takes a pass over the entries, which tests just the retired bits, or compares whole keys if you retire more than 64 at once. Then each entry that leaves takes a removal, and up to about two lookups and three insertions. |

test/scale.stet took these times on one x86-64 core, in 65 MB:

| Load | Time |
|-|-|
| Decode 1,024 packets of 1,400 bytes from random mixes of them | 0.07 s |
| Decode 4,096 packets of 16 bytes | 0.9 s |
| Then remove half of those entries | 0.25 s |
| Retire half of 4,096 decoded packets in one call | 1.5 s |
| Correct the first link of a solved chain of 4,096 bits | 0.1 s |
| Slide a window of 100,000 entries over 300,000, with 64-bit keys | 0.9 s |
| Stream 150,000 packets on 1,024 positions, in two mixes each | 9 s |
| Stream a lap of single packets on 16,384 positions | 2 s |

### Memory
Each value is stored once. Keys are dense: a key takes a byte for every eight positions up to the
highest bit that it has ever had, so one with bit 2^32 takes 512 MB. The map keeps a few times that
until the entry is removed or the bit is retired. So **number your bits from 0, and check a position
that comes from outside.** In a long stream, retire positions and reuse them.

Two things can take more memory than you'd expect:
- **Retiring can copy one far bit into every replacement.** If you insert {0, 2^23}, and then {0, n}
  for each n from 1 to 1,000, retiring {0} takes about 1 GB.
- **Every entry can take a bit for each independent entry that the map had at its fullest.** "Getting
  memory back", below, says what to do about that.

### Streams
A stream on a fixed set of positions runs in level memory and at a level speed, as long as each entry
that you insert has a bit that's retired in its turn. The map then holds the entries of one round, and
no more replacements than its rank. An entry with no such bit, such as an empty key, never leaves, so
don't keep inserting those.

In a stream of single packets, doubling the window about doubles the time that retiring takes. A call
takes 0.04 ms on 8,192 positions, and 0.7 ms on 65,536. At the one size where the map outgrows the
processor's cache, the time goes up as much as four times.

### What can be slow
- **Removing or retiring a link of a long chain** takes an exclusive-or for each key that depends on
  it, so there a doubled window takes four times as long or more. A stream that mixes each packet with
  the one before takes 3 ms a packet on 8,192 positions. Replacements that form a chain cost about the
  same.
- **Retiring a bit that every entry shares** replaces them all, which takes about 0.2 s a call for 8,191
  entries.
- **Making many bits known at once** costs a lookup for each bit that's announced, and so does listing
  them with `known_bits`. The insertion that solves a chain of 8,192 packets of 1,400 bytes takes 3 s.
- **Removing an independent entry** takes a pass over the redundant ones. That's rare if you remove
  oldest first or at random, but it happens each time if you keep removing the entry that has just
  stood in. Removing the oldest of 100,000 entries and then the rest newest first takes 25 s, where
  oldest first takes 0.1 s. Removing whatever a conflict names, until none is left, is slow too.

## Getting memory back
Insert the entries into a new map. **They get new ids there, so translate every id that you kept.** An
old id would silently name another entry, or none. Answers may cite other entries than before, and a
replacement becomes an entry that you inserted, so it no longer counts toward dropping others.

```stet
import local/xormap { Bits, Id, XorMap }

// Returns the new map, and each entry's new id under its old one.
fn rebuilt(map: XorMap) -> (XorMap, Map<Id, Id>) {
  var fresh = XorMap.new(map.value_size), new_ids = Map<Id, Id>()
  for id in map.ids() {
    entry = map.entry(id) else panic("each id has an entry")
    match fresh.insert(entry.key, entry.value) {
      :new(new_id, _) | :redundant(new_id) => new_ids[id] = new_id
      :contradictory(_) => panic("the entries of one map agree")
    }
  }

  (fresh, new_ids)
}

fn main() {
  var map = XorMap.new(1)
  for bit in 0..3 { _ = map.insert(Bits.of([bit]), [10]) }
  _ = map.remove(0)
  var kept = Id(1)  // This is the entry for bit 1.

  (fresh, new_ids) = rebuilt(map)
  map = fresh
  kept = new_ids[kept]
  if map.correct(kept, [11]) is :corrected(_, changed) {
    Console.print("corrected bit {changed[0].bit}")
  }
}
```

```text
corrected bit 1
```

## What's proved
These hold for keys and values of any size, after any sequence of the calls above. Entries *combine to*
the exclusive-or of their keys and of their values. The claims are in xormap.stet and proved.stet,
and the terms that they use are defined in parts/.

**Looking up**
- The entries that an answer cites are in the map, are each cited once, and combine exactly to the key
  and the value.
- If any entries combine to a key, redundant ones included, `get` gives the value that they combine to.
- `known_bits` lists exactly the single bits that have an answer, with their values.
- `ids` lists exactly the entries that are in the map, oldest first, and `size` counts them.

**Inserting**
- An insertion is new, redundant or contradictory just as its table says. It fails only for a value of
  the wrong size.
- A stored entry gets the next id, and reads back as you gave it. No other entry changes, and every key
  that had a value keeps it.
- A contradictory or failed insertion changes nothing. The entries that a contradiction names combine
  to your key, with another value.
- An insertion announces exactly the single bits that it makes known, each once and with its value.

**Removing**
- A removal takes out only the entry that you name, and its id is never reused. If the id isn't in the
  map, nothing changes.
- Whatever the other entries combine to is still found, and no answer cites the removed one.

**Correcting**
- A correction is made, missing or contradictory just as its table says. It fails only for a value of
  the wrong size.
- One that's made returns the old value, and changes only that entry's value. It uses no id. The same
  keys have answers, and cite the same entries.
- It lists exactly the known bits whose values changed, in ascending order, with their new values.
- One that isn't made changes nothing. Nor does giving an entry the value that it already has.
- The entries that a contradiction names don't include the one that you tried to correct. They combine
  to its key, with its old value.

**Retiring**
- Afterward, a key with a retired bit has no answer. Any other key keeps its value, or still has none.
- The call reports exactly the retired bits that were known, with their values.
- It removes and reports exactly the entries that have a retired bit, and changes no other entry. If
  there are none, nothing changes. The number of entries never goes up.
- Replacements are made, dropped and numbered just as "Retiring bits" says. Each is exactly the
  exclusive-or of the sources that are reported for it.
- No combination of the replacements in the map cancels out, and there are never more of them than the
  rank. An entry is a replacement just if retiring stored it, and no other call changes that.
- The entries that you inserted lose no backup. If you later remove some of those that stayed, a key
  with no retired bit has the value that it would have had without the retiring. This doesn't cover
  removing a replacement, from this call or an earlier one.

**Which entries are cited**
- The map keeps some entries as its *independent* ones. No combination of those cancels out, `rank`
  counts them, and `get` cites no others.
- An insertion adds its entry to them just when it's new, and a removal takes out only the one that you
  name. If redundant entries could stand in for that one, just the newest does. Which entries are
  independent after retiring is only tested.

**Ending**
- `get`, `insert`, `correct`, `remove`, `retire`, `known_bits` and `ids` always end.
- No call panics, unless `insert` or `retire` needs an id once the map has stored 2^56 entries.

The proofs say what follows from your entries, and not that those are right. A wrong value is accepted
if no other entries contradict it. They cover the map's own calls, and not the making of a key or the
examples above. They say nothing of time or memory, and a huge bit position can still use up memory
(see Cost). They rely on the claims of the standard library and `bitset`.

## What's only tested
**Answers.** Two slow models check the rules above again, and say exactly which entries are cited.
tests/model.tests lists every combination of five bits, and tests/wide.tests does plain elimination
with up to 160 independent entries. They also check three rules that aren't proved:
- The map answers for 2^rank keys. Only the first model checks this.
- After retiring, the same entries are independent, and so cited, as if the leaving entries had been
  removed and the replacements inserted.
- A contradictory correction names the combination that would be cited if the entry were removed.

**Time and memory.** Nothing in "Cost" is proved. The tests check these parts of it:
- Chains of linked bits take little more work than single bits, whether they run upward, downward or
  shuffled. The work of retiring a few bits grows no faster than a window of unchained packets
  (tests/work.tests).
- A far bit gives its memory back once it's retired, or once the entries and replacements that have it
  are removed (tests/memory.tests). A steady turnover of entries reuses the map's slots (xormap.tests).
- A chain of a million packets on eight positions takes level memory and work, and so does a stream
  with repeats. A stream of mixes from across its window takes level work. Random streams don't pile
  up entries, even with bits that are never retired (tests/streams.tests).
- The map works on the loads in the table of times. test/scale.stet checks their values and a sample of
  their sources. It prints the times, but doesn't hold them to a limit.

**Examples.** Each example above builds in a new project and prints what's shown (test/readme.sh). The
receiver cancels numbers in pairs, keeps to its limit and can be started again (demo/receiver.tests),
and a rebuilt replacement is an inserted entry (demo/rebuild.tests). The demo's output and the wording
of `WrongValueSize` are tested too.

## Where the code is
Start with xormap.stet, which has the public types and calls, with their claims.

| Path | What's there |
|-|-|
| parts/ | Each file has the helpers and definitions for one subject, such as storing or retiring. |
| basis.stet | This keeps some independent entries in numbered slots, and echelon.stet eliminates their keys. |
| replacement_keys.stet | This keeps a second basis, of just the replacements, which decides when one is dropped. |
| extent.stet, floored_set.stet | These keep the bounds that let a pass skip a key or a row unread. |
| proved.stet, proofs/ | The first has the laws about several calls, and the second has the lemmas. |
| tests/, test/ | The first has the examples, models and tests of cost, and the second has the scripts. |
