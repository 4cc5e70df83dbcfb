// Turns the slots that elimination finds into answers and known bits.
part of xormap

fn XorMap.answer(self, slots: FlooredSet) -> Answer {
  proved require are_occupied(@basis.echelon.held, slots)
  claim result.value.size == @value_size and every id in result.sources { @entries.has(id) }
  claim every place: Place {
    combined_bit(@entries, result.sources, place) == sum(@basis.echelon.held, members(slots), place)
  }

  claim values_combine_to(@entries, result.sources, result.value)
  claim is_ascending(result.sources) and @are_independent(result.sources)
  claim every id in result.sources { @basis.slot_of(id) is some(slot) and slots.has(slot) }

  cited = slots.list()
  var sources = cited.map(slot => @basis.occupants[slot] else panic("a cited slot is occupied"))
  proof ids_combine_as_slots(@entries, @basis.echelon.held, members(slots), cited, sources)
  sources.sort()
  Answer { value: combine_values(@entries, sources, @value_size), sources }
}

fn XorMap.known(self, solved: [Size]) -> List<KnownBit> {
  proved require are_distinct(solved) and every bit in solved { @knows_bit(bit) }
  claim every bit: Size { lists_bit(result, bit) == solved.has(bit) }
  claim @are_right(result)

  solved.sorted().map(bit => KnownBit { bit, value: @bit_value(bit) })
}

fn XorMap.bit_value(self, bit: Size) -> List<u8> {
  proved require @knows_bit(bit)
  claim @implies_bit(bit, result)

  answer = @answer(@basis.echelon.rows[bit].slots)
  prove @gives_bit(answer.sources, bit, answer.value)
  answer.value
}

// Claims are written in terms of the definitions below, which are never compiled.

pub spec fn is_ascending(ids: [Id]) -> Bool {
  every at in 1..ids.size { ids[at - 1] < ids[at] }
}

// Whether the entry is in the independent set, as opposed to being redundant or absent. That the
// set deserves its name is a law in proved.stet.
pub spec fn XorMap.is_independent(self, id: Id) -> Bool { @basis.has(id) }

pub spec fn XorMap.are_independent(self, ids: [Id]) -> Bool {
  every id in ids { @is_independent(id) }
}

pub spec fn is_only(key: Bits, bit: Size) -> Bool {
  every each: Int { key.has(each) == (each == bit) }
}

// By the last claim of `get`, this is true exactly when the key with only this bit has an answer.
pub spec fn XorMap.knows_bit(self, bit: Size) -> Bool { echelon.solves(@basis.echelon.rows, bit) }

pub spec fn lists_bit(known: [KnownBit], bit: Size) -> Bool {
  any each in known { each.bit == bit }
}

// Each bit is listed once, in ascending order, with a value that the entries imply.
pub spec fn XorMap.are_right(self, known: [KnownBit]) -> Bool {
  (every at in 1..known.size { known[at - 1].bit < known[at].bit })
    and every each in known { @implies_bit(each.bit, each.value) }
}

pub spec fn XorMap.implies_bit(self, bit: Size, value: [u8]) -> Bool {
  any ids: [Id] { @gives_bit(ids, bit, value) }
}

// These entries are all in the map, and combine to just this bit and this value.
pub spec fn XorMap.gives_bit(self, ids: [Id], bit: Size, value: [u8]) -> Bool {
  (every id in ids { @entries.has(id) })
    and (every each: Int { combined_bit(@entries, ids, :key_bit(each)) == (each == bit) })
    and value.size == @value_size
    and values_combine_to(@entries, ids, value)
}
