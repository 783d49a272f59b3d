// The numbers that decide how a HeadIndex stores and finds heads. They change its speed and its
// memory, but never which rule is chosen or refused. The scripts in test/ show their effect.

// The trie only has this many of a head's symbols, which bounds its search's recursion.
pub const max_trie_depth = 256

// A search of the trie that forks this often is still about as quick as any.
pub const few_forks = 4

// About how many heads the places can check in the time that the trie takes for one fork. A new
// head's variables and blanks make more work for the trie, and less for the places.
pub const checks_per_fork_for_request = 1
pub const checks_per_fork_for_head = 8

// Once a shortlist is this short, it isn't worth looking for a rarer name.
pub const short_enough = 8

// Intersecting the sets for this many heads takes about as long as checking one on a shortlist.
pub const heads_intersected_per_check = 2_048

// How many bits an IdSet's list takes for each id.
pub const bits_per_listed_id = 64

// An IdSet changes to bits once its list is larger than they would be by this many ids, which is
// enough to show that it's growing.
pub const listed_ids_margin = 64
