// Finds the heads that agree with a term, by the names that they have in each place.
//
// For each place in a head, it knows which heads have each name there, and which have a variable (a
// path index). A search can start from the term's rarest name, wherever that is. If none is rare,
// it intersects the sets for all of them, 64 heads at a time.

import bitset { BitSet }
import ./id_set { IdSet }
import ./index_tuning { heads_intersected_per_check, short_enough }
import ./pattern { Pattern }
import ./term { Signature, Term, agree }

pub type PlaceIndex { all: IdSet, root: Place }

// What the heads have at one place.
type Place { variables: IdSet = IdSet(), named: Map<Signature, Named> = Map() }

// The heads that have one name at a place, and a place for each of its arguments.
type Named { ids: IdSet = IdSet(), arguments: List<Place> }

fn Place.with_name(self, name: Str, argument_count: Size) -> read Named? {
  @named.get(Signature { name, argument_count })
}

// Whether the head has been added under this id.
pub spec fn PlaceIndex.holds(self, head: Pattern, id: Size) -> Bool {
  @all.has(id) and holds(@root, head, id)
}

// Whether each part of the pattern is recorded under this id, at the place where it stands.
spec fn holds(place: Place, pattern: Pattern, id: Size) -> Bool {
  match pattern {
    :variable(_) | :blank => place.variables.has(id)
    :node(name, arguments) => {
      place.named.get(Signature { name, argument_count: arguments.size }) is some(named)
        and named.ids.has(id)
        and every at, argument in arguments {
          at < named.arguments.size and holds(named.arguments[at], argument, id)
        }
    }
  }
}

// Whether the ids include those of all the heads that agree with the term.
pub spec fn PlaceIndex.is_complete<T: Term>(self, ids: [Size], term: T) -> Bool {
  every head: Pattern {
    every id: Size {
      if @holds(head, id) and agree(head, term) { ids.has(id) }
    }
  }
}

pub fn PlaceIndex.new() -> PlaceIndex { PlaceIndex { all: IdSet(), root: Place {} } }

pub fn PlaceIndex.add(edit self, head: Pattern, id: Size) {
  claim @holds(head, id)
  claim every other: Pattern {
    every other_id: Size {
      if (old self).holds(other, other_id) { @holds(other, other_id) }
    }
  }

  @all.add(id)
  add_at(edit @root, head, id)
}

fn add_at(edit place: Place, pattern: Pattern, id: Size) {
  claim holds(place, pattern, id)
  claim every other: Pattern {
    every other_id: Size {
      if holds(old place, other, other_id) { holds(place, other, other_id) }
    }
  }

  match pattern {
    :variable(_) | :blank => place.variables.add(id)
    :node(name, arguments) => {
      argument_count = arguments.size
      edit named = place.named.get_or_insert_by(Signature { name, argument_count }, () => {
        Named { arguments: List.filled(argument_count, Place {}) }
      })

      named.ids.add(id)
      for at, argument in arguments { add_at(edit named.arguments[at], argument, id) }
    }
  }
}

// The heads that a term's rarest name doesn't rule out, if they're few enough to check one by one.
type Shortlist = listed(List<Size>) | too_many

// A search that hasn't been run yet, so that its cost can be weighed first.
pub type Plan<T: Term> { index: read PlaceIndex, term: read T, shortlist: Shortlist }

pub fn PlaceIndex.plan<T: Term>(self, term: T) -> Plan<T> {
  claim if result.shortlist is :listed(ids) { @is_complete(ids, term) }

  Plan { index: self, term, shortlist: shortlist_at(@root, term, @intersection_cost()) }
}

// Intersecting the sets takes about as long as checking this many heads one by one.
fn PlaceIndex.intersection_cost(self) -> Size {
  short_enough + @all.size / heads_intersected_per_check
}

// Running the plan takes about as long as checking this many heads one by one.
pub fn Plan.cost(self) -> Size {
  match @shortlist {
    :listed(ids) => ids.size
    :too_many => @index.intersection_cost()
  }
}

// Returns the ids of the heads that agree with the term.
pub fn Plan.run(take self) -> List<Size> {
  proved require if @shortlist is :listed(ids) { @index.is_complete(ids, @term) }
  claim @index.is_complete(result, @term)

  Plan { index, term, shortlist } = take self
  if take shortlist is :listed(ids) { return sift(index.root, term, ids) }
  match intersect(index.root, term) {
    :only(ids) => ids.list()
    :every_head => index.all.list()
  }
}

// The shortlist for the term's part at this place, which may have up to `max_size` heads.
fn shortlist_at<T: Term>(place: Place, term: T, max_size: Int) -> Shortlist {
  claim if result is :listed(found) {
    every head: Pattern {
      every id: Size {
        if holds(place, head, id) and agree(head, term) { found.has(id) }
      }
    }
  }

  name = term.known_name() else return :too_many
  var room = max_size - place.variables.size
  if room < 0 { return :too_many }
  named = place.with_name(name, term.children().size) else return :listed(place.variables.list())
  var best: Shortlist = if named.ids.size <= room { :listed(named.ids.list()) } else { :too_many }
  for at, argument in term.children() {
    invariant if best is :listed(found) {
      every head: Pattern {
        every id: Size {
          if head is :node(_, _) and holds(place, head, id) and agree(head, term) { found.has(id) }
        }
      }
    }

    if best is :listed(ids) {
      if ids.size <= short_enough { break }
      room = ids.size - 1
    }

    shorter = shortlist_at(named.arguments[at], argument, room)
    if shorter is :listed(_) { best = shorter }
  }

  :listed(ids) = take best else return :too_many
  :listed(ids + place.variables.list())
}

// Returns those of the heads whose part at this place agrees with the term.
fn sift<T: Term>(place: Place, term: T, take ids: List<Size>) -> List<Size> {
  claim every head: Pattern {
    every id in old ids {
      if holds(place, head, id) and agree(head, term) { result.has(id) }
    }
  }

  name = term.known_name() else return ids
  with_variable = ids.filter(id => place.variables.has(id))
  named = place.with_name(name, term.children().size) else return with_variable
  ids.retain(id => named.ids.has(id))
  for at, argument in term.children() {
    invariant every head: Pattern {
      every id in old ids {
        if head is :node(_, _) and holds(place, head, id) and agree(head, term) { ids.has(id) }
      }
    }

    if ids.is_empty() { break }
    ids = sift(named.arguments[at], argument, ids)
  }

  ids + with_variable
}

// A variable or a blank in a term agrees with every head, and those aren't worth making a set of.
type Agreeing = only(BitSet) | every_head

// Returns the heads whose part at this place agrees with the term.
fn intersect<T: Term>(place: Place, term: T) -> Agreeing {
  claim if result is :only(found) {
    every head: Pattern {
      every id: Size {
        if holds(place, head, id) and agree(head, term) { found.has(id) }
      }
    }
  }

  name = term.known_name() else return :every_head
  named = place.with_name(name, term.children().size) else return :only(place.variables.bits())
  var shared = Agreeing.every_head
  for at, argument in term.children() {
    invariant if shared is :only(found) {
      every head: Pattern {
        every id: Size {
          if head is :node(_, _) and holds(place, head, id) and agree(head, term) { found.has(id) }
        }
      }
    }

    :only(ids) = intersect(named.arguments[at], argument) else continue
    var kept = ids
    if shared is :only(earlier) { kept.retain_all(earlier) }
    shared = :only(kept)
  }

  var found = if take shared is :only(ids) { ids } else { named.ids.bits() }
  found.add_all(place.variables.bits())
  :only(found)
}
