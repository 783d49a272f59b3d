// Finds the heads that agree with a term, by the names that they have in each place.
//
// For each place in a head, it knows which heads have each name there, and which have a variable (a
// path index). A search can start from the term's rarest name, wherever that is. If none is rare,
// it intersects the sets for all of them, 64 heads at a time.

import bitset { BitSet }
import ./id_set { IdSet }
import ./index_tuning { heads_intersected_per_check, short_enough }
import ./pattern { Pattern }
import ./term { Signature, Term, agree }

pub type PlaceIndex { all: IdSet, root: Place }

// What the heads have at one place.
type Place { variables: IdSet = IdSet(), named: Map<Signature, Named> = Map() }

// The heads that have one name at a place, and a place for each of its arguments.
type Named { ids: IdSet = IdSet(), arguments: List<Place> }

fn Place.with_name(self, name: Str, argument_count: Size) -> read Named? {
  @named.get(Signature { name, argument_count })
}

// Whether the head has been added under this id.
pub spec fn PlaceIndex.holds(self, head: Pattern, id: Size) -> Bool {
  @all.has(id) and holds(@root, head, id)
}

// Whether each part of the pattern is recorded under this id, at the place where it stands.
spec fn holds(place: Place, pattern: Pattern, id: Size) -> Bool {
  match pattern {
    :variable(_) | :blank => place.variables.has(id)
    :node(name, arguments) => {
      place.named.get(Signature { name, argument_count: arguments.size }) is some(named)
        and named.ids.has(id)
        and every at, argument in arguments {
          at < named.arguments.size and holds(named.arguments[at], argument, id)
        }
    }
  }
}

// Whether the ids include those of all the heads that agree with the term.
pub spec fn PlaceIndex.is_complete<T: Term>(self, ids: [Size], term: T) -> Bool {
  every head: Pattern {
    every id: Size {
      if @holds(head, id) and agree(head, term) { ids.has(id) }
    }
  }
}

pub fn PlaceIndex.new() -> PlaceIndex { PlaceIndex { all: IdSet(), root: Place {} } }

pub fn PlaceIndex.add(edit self, head: Pattern, id: Size) {
  claim @holds(head, id)
  claim every other: Pattern {
    every other_id: Size {
      if (old self).holds(other, other_id) { @holds(other, other_id) }
    }
  }

  @all.add(id)
  add_at(edit @root, head, id)
}

fn add_at(edit place: Place, pattern: Pattern, id: Size) {
  claim holds(place, pattern, id)
  claim every other: Pattern {
    every other_id: Size {
      if holds(old place, other, other_id) { holds(place, other, other_id) }
    }
  }

  match pattern {
    :variable(_) | :blank => place.variables.add(id)
    :node(name, arguments) => {
      argument_count = arguments.size
      edit named = place.named.get_or_insert_by(Signature { name, argument_count }, () => {
        Named { arguments: List.filled(argument_count, Place {}) }
      })

      named.ids.add(id)
      for at, argument in arguments { add_at(edit named.arguments[at], argument, id) }
    }
  }
}

// Checking this many heads one by one takes about as long as intersecting the sets.
pub fn PlaceIndex.max_shortlist(self) -> Size {
  short_enough + @all.size / heads_intersected_per_check
}

// Returns the heads that the term's rarest name doesn't rule out, or none if they're too many.
pub fn PlaceIndex.shortlist<T: Term>(self, term: T) -> List<Size>? {
  claim if result is some(found) { @is_complete(found, term) }

  shortlist_at(@root, term, @max_shortlist())
}

fn shortlist_at<T: Term>(place: Place, term: T, max_size: Int) -> List<Size>? {
  claim if result is some(found) {
    every head: Pattern {
      every id: Size {
        if holds(place, head, id) and agree(head, term) { found.has(id) }
      }
    }
  }

  name = try term.known_name()
  var room = max_size - place.variables.size
  if room < 0 { return none }
  named = place.with_name(name, term.children().size) else return place.variables.list()
  var best = if named.ids.size <= room { some(named.ids.list()) } else { none }
  for at, argument in term.children() {
    invariant if best is some(found) {
      every head: Pattern {
        every id: Size {
          if head is :node(_, _) and holds(place, head, id) and agree(head, term) { found.has(id) }
        }
      }
    }

    if best is some(ids) {
      if ids.size <= short_enough { break }
      room = ids.size - 1
    }

    best = shortlist_at(named.arguments[at], argument, room) else continue
  }

  (try best) + place.variables.list()
}

// Returns the ids of the heads that agree with the term, out of the shortlist if there is one.
pub fn PlaceIndex.search<T: Term>(self, term: T, take shortlist: List<Size>?) -> List<Size> {
  claim if shortlist is none { @is_complete(result, term) }
  claim if shortlist is some(ids) and @is_complete(ids, term) { @is_complete(result, term) }

  if take shortlist is some(ids) { return sift(@root, term, ids) }
  intersect(@root, term)?.list() else @all.list()
}

// Returns those of the heads whose part at this place agrees with the term.
fn sift<T: Term>(place: Place, term: T, take ids: List<Size>) -> List<Size> {
  claim every head: Pattern {
    every id in old ids {
      if holds(place, head, id) and agree(head, term) { result.has(id) }
    }
  }

  name = term.known_name() else return ids
  with_variable = ids.filter(id => place.variables.has(id))
  named = place.with_name(name, term.children().size) else return with_variable
  ids.retain(id => named.ids.has(id))
  for at, argument in term.children() {
    invariant every head: Pattern {
      every id in old ids {
        if head is :node(_, _) and holds(place, head, id) and agree(head, term) { ids.has(id) }
      }
    }

    if ids.is_empty() { break }
    ids = sift(named.arguments[at], argument, ids)
  }

  ids + with_variable
}

// Returns the heads whose part at this place agrees with the term, or none if any would.
fn intersect<T: Term>(place: Place, term: T) -> BitSet? {
  claim if result is some(found) {
    every head: Pattern {
      every id: Size {
        if holds(place, head, id) and agree(head, term) { found.has(id) }
      }
    }
  }

  name = try term.known_name()
  named = place.with_name(name, term.children().size) else return place.variables.bits()
  var shared: BitSet? = none
  for at, argument in term.children() {
    invariant if shared is some(found) {
      every head: Pattern {
        every id: Size {
          if head is :node(_, _) and holds(place, head, id) and agree(head, term) { found.has(id) }
        }
      }
    }

    var kept = intersect(named.arguments[at], argument) else continue
    if shared is some(earlier) { kept.retain_all(earlier) }
    shared = kept
  }

  var found = shared else named.ids.bits()
  found.add_all(place.variables.bits())
  found
}
