// A set of rules' ids, which is small if it has few and quick to combine if it has many.

import bitset { BitSet }
import ./index_tuning { bits_per_listed_id, listed_ids_margin }

pub type IdSet { pub readonly size: Size, ids: Ids }
  claim if @ids is :few(list) { list.is_sorted() }

// A BitSet takes a bit for every id up to its largest, which is too much for each rare name.
type Ids = few(List<Size>) | many(BitSet)

pub fn IdSet.new() -> IdSet { IdSet { size: 0, ids: :few([]) } }

pub fn IdSet.has(self, id: Size) -> Bool {
  match @ids {
    :few(list) => list.get(list.partition_point(other => other < id)) == id
    :many(bits) => bits.has(id)
  }
}

// Adds an id that the set doesn't have yet.
pub fn IdSet.add(edit self, id: Size) {
  claim every other: Size { @has(other) == ((old self).has(other) or other == id) }

  @size += 1
  match edit @ids {
    :many(bits) => bits.add(id)
    :few(list) => {
      list.insert(list.partition_point(other => other < id), id)
      if list.size > id / bits_per_listed_id + listed_ids_margin { @ids = :many(BitSet.of(list)) }
    }
  }
}

pub fn IdSet.list(self) -> List<Size> {
  claim every id: Size { result.has(id) == @has(id) }

  match @ids {
    :few(list) => list
    :many(bits) => bits.list()
  }
}

pub fn IdSet.bits(self) -> BitSet {
  claim every id: Size { result.has(id) == @has(id) }

  match @ids {
    :few(list) => BitSet.of(list)
    :many(bits) => bits
  }
}
