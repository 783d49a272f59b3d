// Finds the few heads that a new one may overlap, so that it isn't compared with all the others.
//
// For each place in a head, it knows which heads have each name there, and which have a variable (a
// path index). A search intersects those sets, 64 heads at a time, and ignores the places where the
// new head has a variable. A trie would have to walk past all that the other heads have there.
//
// It treats all variables and blanks alike, so it may offer a head that doesn't overlap, but it
// never leaves out one that does.

import bitset { BitSet }
import ./id_set { IdSet }
import ./matching { matches, share_a_request }
import ./pattern { Pattern }
import ./request { Request }

part lemmas/place_index

pub type PlaceIndex { all: BitSet, root: Place }

// What the heads have at one place. `named` is by the name and its number of arguments.
type Place { variables: IdSet = :few([]), named: Map<(Text, Size), Named> = Map() }

// The heads that have one name at a place, and a place for each of its arguments.
type Named { ids: IdSet = :few([]), arguments: List<Place> }

// Whether the head has been added under this id.
pub spec fn PlaceIndex.holds(self, head: Pattern, id: Size) -> Bool {
  @all.has(id) and holds(@root, head, id)
}

pub fn PlaceIndex.new() -> PlaceIndex { PlaceIndex { all: BitSet(), root: Place {} } }

pub fn PlaceIndex.add(edit self, head: Pattern, id: Size) {
  claim @holds(head, id)
  claim every other: Pattern {
    every other_id: Size {
      if (old self).holds(other, other_id) { @holds(other, other_id) }
    }
  }

  @all.add(id)
  add_at(edit @root, head, id)
}

fn add_at(edit place: Place, pattern: Pattern, id: Size) {
  claim holds(place, pattern, id)
  claim every other: Pattern {
    every other_id: Size {
      if holds(old place, other, other_id) { holds(place, other, other_id) }
    }
  }

  match pattern {
    :variable(_) | :blank => place.variables.add(id)
    :node(name, arguments) => {
      edit named = place.named.get_or_insert_by((name, arguments.size), () => {
        Named { arguments: List.filled(arguments.size, Place {}) }
      })

      named.ids.add(id)
      for at, argument in arguments { add_at(edit named.arguments[at], argument, id) }
    }
  }
}

// Returns the ids of the heads that may overlap this one, in increasing order.
pub fn PlaceIndex.may_overlap(self, head: Pattern) -> List<Size> {
  claim result.is_sorted()
  claim every other: Pattern {
    every id: Size {
      if @holds(other, id) and share_a_request(other, head) { result.has(id) }
    }
  }

  (overlaps_at(@root, head) else @all).list()
}

// Returns the heads whose part at this place may overlap the pattern, or none if any would.
fn overlaps_at(place: Place, pattern: Pattern) -> BitSet? {
  claim if result is some(found) {
    every other: Pattern {
      every id: Size {
        if holds(place, other, id) and agree(other, pattern) { found.has(id) }
      }
    }
  }

  :node(name, arguments) = pattern else return none
  named = place.named.get((name, arguments.size)) else return place.variables.bits()
  var shared: BitSet? = none
  for at, argument in arguments {
    invariant if shared is some(found) {
      every other: Pattern {
        every id: Size {
          if other is :node(_, _) and holds(place, other, id) and agree(other, pattern) {
            found.has(id)
          }
        }
      }
    }

    var kept = overlaps_at(named.arguments[at], argument) else continue
    if shared is some(earlier) { kept.retain_all(earlier) }
    shared = kept
  }

  var found = shared else named.ids.bits()
  found.add_all(place.variables.bits())
  found
}
