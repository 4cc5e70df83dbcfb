# Notes

## Open questions about the spec
- **Is a "byte value" one byte, or several?** Packet recovery needs several, so a value is a string
  of bytes whose size is chosen when the map is made. A size of 1 gives the other reading. A value
  of another size is refused and not padded, since padding would hide where a packet ends.
- **Is a contradictory insertion remembered?** It "changes nothing", so it isn't. Removing the
  entries that it conflicted with doesn't bring it in, and the caller has to insert it again.
- **Should a contradiction name every entry that's involved?** It names one combination. If an entry
  was inserted twice, only one copy is named, and removing that leaves the conflict in place. Naming
  the redundant ones too would take a pass over them, and the list wouldn't combine to the key.
- **Does it matter which redundant entry stands in?** The newest does, which suits a sliding window,
  but can make removing newest first quadratic (README.md, Cost). If the one of middle age did, both
  orders would be quick, though oldest first would take about twice as long as it does.
- **Should far bit positions be cheap, or refused?** They're neither. A key with bit 2^32 takes
  512 MB, a higher one can end the program by using up its memory, and a stream whose positions keep
  rising slows down as it goes. The spec gives no limit, and sparse keys would slow the dense ones.

## Rules that must always hold
1. The entries cited for an answer are in the map, and combine exactly to the key that I asked for
   and the value that I got.
2. If some of my entries combine to a key, I get an answer for it, and it's the value that they
   combine to.
3. An insertion is new if its key had no answer, redundant if it had that value, and contradictory
   if it had another.
4. A contradictory insertion changes nothing, and names the entries that it conflicts with.
5. I'm told of a single bit, with its value, by exactly the insertion that makes it known.
6. A removal takes out only the entry that I named. Everything that follows from the others,
   including those that were redundant, is still found, and nothing else is.
7. The entries that answers cite are independent, so no combination of them cancels out, and `rank`
   counts them.
8. No key, value or id that I pass makes the map panic, as long as there's memory for it.
9. A key with a far bit takes memory only while its entry is in the map.

## Other rules
- The key with no bits always has the value zero, and no sources. Inserting it is redundant with that
  value, and with any other it's a contradiction that names no entries.
- If several combinations give a key, an answer cites one, which needn't be the shortest. A redundant
  entry isn't cited until it has stood in for a removed one, even when its own key is looked up.
- A contradiction names one combination too. Removing one of those entries may leave the conflict in
  place, if a redundant entry stands in for it.
- A redundant entry could stand in for a removed one if the remaining independent entries don't give
  its key. When several could, the newest does.
- Inserting the same entry twice stores it twice, under two ids.
- A contradictory or failed insertion uses up no id.
- A removal doesn't report the bits that it makes unknown. They're announced again if they become
  known again.
- An id means something only to the map that gave it, and to later copies of that map.
