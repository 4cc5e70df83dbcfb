# Notes

## Open questions about the spec
- **Should retiring from a long chain be as quick as from single packets?** Doubling the window is to
  at most about double the time of a call. It does where few keys depend on the entries that leave. In
  a chain they all do, and each is rewritten, just as by `remove`, so the time goes up four times or
  more. I took the limit to be about finding the entries, since getting below `remove` would take
  another kind of elimination. README.md gives the cost.

## Rules that must always hold
1. The entries cited for an answer are in the map, and combine exactly to the key that I asked for
   and the value that I got.
2. If some of my entries combine to a key, I get an answer for it, and it's the value that they
   combine to.
3. An insertion is new if its key had no answer, redundant if it had that value, and contradictory
   if it had another.
4. A contradictory insertion changes nothing, and names the entries that it conflicts with.
5. I'm told of a single bit, with its value, by exactly the insertion that makes it known.
6. A removal takes out only the entry that I named. Everything that follows from the others,
   including those that were redundant, is still found, and nothing else is.
7. The entries that answers cite are independent, so no combination of them cancels out, and `rank`
   counts them.
8. No key, value, id or set of bits that I pass makes the map panic, as long as there's memory for it.
9. A key with a far bit takes memory only while its entry is in the map. A replacement keeps no room
   for a bit that was retired or canceled.
10. Retiring forgets the retired bits and nothing else. A key that has one has no answer. Any other
    key has the same value as before, or still has none.
11. Each replacement is exactly the exclusive-or of the entries reported for it, and retiring never
    increases the number of entries.
12. Retiring costs the entries that I inserted no backup. If I then remove some of those that stayed,
    a key with no retired bit has an answer just when it would have had one without the retiring.
13. A correction changes that one entry's value and nothing else. The same keys have answers, and cite
    the same entries.
14. I'm told of exactly the known bits whose values a correction changed.
15. A correction that isn't made changes nothing.
16. No combination of the replacements in the map cancels out, so there are never more of them than
    the rank.

## Other rules
- A value of the wrong size is refused and not padded, since padding would hide where a packet ends.
- A contradictory insertion isn't remembered. Removing or retiring what it conflicted with doesn't
  bring it in.
- No position is refused, however far. A key with bit 2^32 takes 512 MB.
- The key with no bits always has the value zero, and no sources. Inserting it is redundant with that
  value, and with any other it's a contradiction that names no entries.
- If several combinations give a key, an answer cites one, which needn't be the shortest. A redundant
  entry isn't cited until it has stood in for a removed one, even when its own key is looked up.
- A contradiction names one combination too. Removing one of those entries may leave the conflict in
  place, if a redundant entry stands in for it.
- A redundant entry could stand in for a removed one if the remaining independent entries don't give
  its key. When several could, the newest does.
- Inserting the same entry twice stores it twice, under two ids.
- A contradictory or failed insertion uses up no id.
- A removal doesn't report the bits that it makes unknown. They're announced again if they become
  known again.
- An id means something only to the map that gave it, and to later copies of that map.
- A retired bit that wasn't known is forgotten without being reported.
- An entry whose key has no bits never leaves in a retirement.
- A replacement that's dropped isn't reported.
- A replacement's sources have all left the map, so `entry` no longer finds them.
- Retiring can't fail, but a replacement needs an id, so it panics as `insert` does once the map has
  stored 2^56 entries.
- A correction keeps the entry's id, key and age, and uses up no id. One with both a wrong size and an
  id that isn't in the map is refused for its size.
- Giving an entry the value that it has succeeds, even if other entries combine to its key.
- A correction that's contradictory names the combination that would be cited for the entry's key if
  the entry were removed. For an entry whose key has no bits, that's no entries.
- README.md's receiver cancels a mix's numbers in pairs before it decides anything, and ignores a mix
  with none left, whatever its value. Its messages show the numbers as they were given.
