// The exclusive-or of some entries' keys, and of their values.
part of xormap

fn combine_keys(entries: Map<Id, Entry>, ids: [Id]) -> Bits {
  proved require every id in ids { entries.has(id) }
  claim keys_combine_to(entries, ids, result)

  var key = Bits.new()
  for done, id in ids {
    invariant keys_combine_to(entries, ids[..done], key)

    key.toggle_all(entries[id].key)
  }

  // A new set keeps no room for the far bits that have canceled.
  Bits.of(key.list())
}

fn combine_values(entries: Map<Id, Entry>, ids: [Id], size: Size) -> List<u8> {
  proved require every id in ids { entries.has(id) and entries[id].value.size == size }
  claim result.size == size and values_combine_to(entries, ids, result)

  var value = List.filled(size, u8(0))
  for done, id in ids {
    spec before = value
    xor_bytes(edit value, entries[id].value)
    proof one_more_value(entries, ids[..done + 1], before, value)
  }

  value
}

simd fn xor_bytes(edit target: [u8], other: [u8]) {
  require other.size == target.size
  claim every at, byte in target { byte == (old target)[at] ^ other[at] }

  for at in 0..target.size { target[at] ^= other[at] }
}

// Claims are written in terms of the definitions below, which are never compiled.

// One bit of an entry: a position in its key, or a byte of its value and a bit of that byte.
pub type Place = key_bit(Int) | value_bit(Int, BitInByte)
pub type BitInByte = Int where 0 <= it < 8

pub spec fn has_bit(key: Bits, value: [u8], place: Place) -> Bool {
  match place {
    :key_bit(bit) => key.has(bit)
    :value_bit(at, bit) => value_has(value, at, bit)
  }
}

pub spec fn value_has(value: [u8], at: Int, bit: BitInByte) -> Bool {
  0 <= at < value.size and ((value[at] >> bit) & 1) == 1
}

// A bit is set in the exclusive-or of some entries if an odd number of them have it.
pub spec fn combined_bit(entries: Map<Id, Entry>, ids: [Id], place: Place) -> Bool {
  ids.count(id => entries.get(id) is some(entry) and has_bit(entry.key, entry.value, place)) % 2
    == 1
}

internal spec fn keys_combine_to(entries: Map<Id, Entry>, ids: [Id], key: Bits) -> Bool {
  every bit: Int { key.has(bit) == combined_bit(entries, ids, :key_bit(bit)) }
}

spec fn values_combine_to(entries: Map<Id, Entry>, ids: [Id], value: [u8]) -> Bool {
  every at: Int {
    every bit: BitInByte {
      value_has(value, at, bit) == combined_bit(entries, ids, :value_bit(at, bit))
    }
  }
}

// These entries are all in the map, and their keys combine to this one.
pub spec fn XorMap.gives_key(self, ids: [Id], key: Bits) -> Bool {
  (every id in ids { @entries.has(id) }) and keys_combine_to(@entries, ids, key)
}

// The same, and their values combine to this one.
pub spec fn XorMap.combines_to(self, ids: [Id], key: Bits, value: [u8]) -> Bool {
  @gives_key(ids, key) and value.size == @value_size and values_combine_to(@entries, ids, value)
}

// An `any` or an `every` over this covers lists of any length, which one over `[Id]` doesn't.
pub spec data Chosen { ids: List<Id> }
