import ./matching { bindings_for }
import ./small_world

test "one pattern covers another exactly when it matches all that the other does" {
  requests = small_world.requests(3)
  patterns = small_world.patterns(2)
  for general in patterns {
    for specific in patterns {
      expect covers(general, specific) == requests.all(request => {
        bindings_for(specific, request) is none or bindings_for(general, request) is not none
      })
    }
  }
}
