// Why a head agrees with each request that it matches, and with each head that it overlaps.

part of term

pub proof fn match_agrees(head: Pattern, request: Request) {
  about matches(head, request), agree(head, request)
  claim if matches(head, request) { agree(head, request) }

  if matches(head, request) and head is :node(_, arguments) {
    prove every at, argument in arguments { agree(argument, request.arguments[at]) } by {
      match_agrees(argument, request.arguments[at])
    }
  }
}

pub proof fn overlaps_agree(first: Pattern, second: Pattern) {
  about share_a_request(first, second), agree(first, second)
  claim if share_a_request(first, second) { agree(first, second) }

  prove every request: Request {
    if matches(first, request) and matches(second, request) { agree(first, second) }
  } by {
    matches_agree(first, second, request)
  }
}

proof fn matches_agree(first: Pattern, second: Pattern, request: Request) {
  require matches(first, request), matches(second, request)
  claim agree(first, second)

  if first is :node(_, arguments) and second is :node(_, others) {
    prove every at, argument in arguments { agree(argument, others[at]) } by {
      matches_agree(argument, others[at], request.arguments[at])
    }
  }
}
