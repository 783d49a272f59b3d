// What it means for a failure to be true. The claims on `resolve` are stated with this.

part of unresolved

// Whether this is a real chain from the request, and its reason is true of its end.
pub spec fn Unresolved.is_true_of<Provider: Owned>(
  self,
  stack: StackView<Provider>,
  root: Request,
  limits: Limits,
) -> Bool {
  @is_chain_from(stack, root) and @has_true_reason(stack, root, limits)
}

// Whether the chain starts at the request, and each place that should have a layer has the right
// one and is a premise of the one before.
pub spec fn Unresolved.is_chain_from<Provider: Owned>(
  self,
  stack: StackView<Provider>,
  root: Request,
) -> Bool {
  identical(@chain[0], root)
    and @layers.size == (if @reason is :circular { @chain.size } else { @chain.size - 1 })
    and every at in 0..@layers.size { stack.leads_to(root, @before(at), @provided(at)) }
}

// Whether the last request is one that's asked for there, and has the trouble that's reported.
pub spec fn Unresolved.has_true_reason<Provider: Owned>(
  self,
  stack: StackView<Provider>,
  root: Request,
  limits: Limits,
) -> Bool {
  require @layers.size == if @reason is :circular { @chain.size } else { @chain.size - 1 }

  end = @chain.size - 1
  last = @chain[end]
  (@reason is :missing or @beneath is none) and match @reason {
    :missing => {
      stack.calls_for(root, @before(end), last, @beneath) and stack.is_highest(none, last, @beneath)
    }
    :circular => any start in 0..end {
      @provided(start) == @provided(end)
        and every at in start..end { stack.forbids_cycles_at(@provided(at)) }
    }
    :growing(limit) => {
      limit == limits.max_growth
        and last.depth > root.depth + limit
        and any beneath: Size? { stack.calls_for(root, @before(end), last, beneath) }
    }
    :too_many(limit) => limit == limits.max_requests and any beneath: Size? {
      stack.calls_for(root, @before(end), last, beneath)
        and is_one_more_than(limit, last, beneath, root, stack)
    }
  }
}

pub spec fn Unresolved.provided(self, at: Int) -> Provided {
  require 0 <= at < min(@chain.size, @layers.size)

  Provided { request: @chain[at], layer: @layers[at] }
}

pub spec fn Unresolved.before(self, at: Int) -> Provided? {
  require 0 <= at <= min(@chain.size, @layers.size)

  if at == 0 { none } else { @provided(at - 1) }
}

// Whether the root leads to this many different steps, and `next` comes to none of them.
pub spec fn is_one_more_than<Provider: Owned>(
  count: Size,
  next: Request,
  beneath: Size?,
  root: Request,
  stack: StackView<Provider>,
) -> Bool {
  opaque

  any others: List<Provided> {
    others.size == count
      and all_come_from(others, root, stack)
      and not has_step_for(others, next, beneath, stack)
  }
}

// Whether the steps are all different, and each is the root or is needed by an earlier one.
pub spec fn all_come_from<Provider: Owned>(
  steps: [Provided],
  root: Request,
  stack: StackView<Provider>,
) -> Bool {
  every at, step in steps {
    (every earlier in 0..at { steps[earlier] != step })
      and (stack.leads_to(root, none, step)
        or any earlier in 0..at { stack.leads_to(root, steps[earlier], step) })
  }
}

// Whether looking up the request would come to one of the steps.
pub spec fn has_step_for<Provider: Owned>(
  steps: [Provided],
  request: Request,
  beneath: Size?,
  stack: StackView<Provider>,
) -> Bool {
  any step in steps {
    step.request == request and stack.is_highest(step.layer, request, beneath)
  }
}
