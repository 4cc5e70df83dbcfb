# Notes

## Rules that must always hold
1. A key has an answer just when some of my entries combine to it, and its value is the one that they
   combine to. The entries that it cites are in the map, and combine exactly to that key and value.
2. The entries that answers cite are independent, so no combination of them cancels out, and `rank`
   counts them.
3. An insertion is new if its key had no answer, redundant if it had that value, and contradictory
   if it had another. A contradiction names the entries that it conflicts with.
4. An insertion or a correction that isn't made changes nothing. It uses no id and isn't remembered,
   so removing or retiring what it conflicted with doesn't bring it in.
5. An insertion tells me of exactly the single bits that it makes known, and a correction of exactly
   the known bits whose values it changes. Each comes with its value.
6. A correction changes that one entry's value and nothing else. The same keys have answers, and cite
   the same entries.
7. A removal takes out only the entry that I named. Everything that follows from the others,
   including those that were redundant, is still found, and nothing else is.
8. Retiring forgets the retired bits and nothing else. A key that has one has no answer. Any other key
   has the value that it would have had without the retiring, or still has none, even once I've
   removed some of the inserted entries that stayed.
9. Each replacement is exactly the exclusive-or of the entries reported for it. No combination of the
   replacements in the map cancels out, so there are never more of them than the rank. Retiring never
   increases the number of entries.
10. No key, value, id or set of bits that I pass makes the map panic, as long as there's memory for it.
    No position is refused, however far.
11. A key with a far bit takes memory only while its entry is in the map. A replacement keeps no room
    for a bit that was retired or canceled.

## Other rules
- The key with no bits always has the value zero, and no sources. Inserting it with zero is redundant.
  Giving it any other value, by an insertion or a correction, is a contradiction that names no entries.
- If several combinations give a key, the one that an answer or a contradiction names needn't be the
  shortest. A redundant entry isn't cited even for its own key, until it has stood in for another.
- A redundant entry could stand in for a removed one if the remaining independent entries don't give
  its key. So removing an entry that a contradiction names may leave the conflict in place.
- A removal doesn't report the bits that it makes unknown. They're announced again if they become
  known again.
- An id means something only to the map that gave it, and to later copies of that map.
- README.md's receiver ignores a mix whose numbers all cancel in pairs, whatever its value. Its messages
  show the numbers as they were given.
