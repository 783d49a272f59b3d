// A set of rules' ids, which is small if it has few and quick to combine if it has many.

import bitset { BitSet }

// A BitSet takes a bit for every id up to its largest, which is too much for each rare name.
pub type IdSet = few(List<Size>) | many(BitSet)

pub spec fn IdSet.has(self, id: Size) -> Bool {
  match self {
    :few(ids) => ids.has(id)
    :many(bits) => bits.has(id)
  }
}

pub fn IdSet.add(edit self, id: Size) {
  claim every other: Size { @has(other) == ((old self).has(other) or other == id) }

  match edit self {
    :many(bits) => bits.add(id)
    :few(ids) => {
      ids.push(id)

      // The list is now larger than the bits would be, by enough to show that it's growing.
      if ids.size > id / 64 + 64 { self = :many(BitSet.of(ids)) }
    }
  }
}

pub fn IdSet.bits(self) -> BitSet {
  claim every id: Size { result.has(id) == @has(id) }

  match self {
    :few(ids) => BitSet.of(ids)
    :many(bits) => bits
  }
}
