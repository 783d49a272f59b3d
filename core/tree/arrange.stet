// Makes a tree of a search's steps, by putting them in a new order.

part of tree

// Makes a tree of the steps at the positions in `order`, which has each of them once. The first of
// `steps` is the root.
pub fn arrange<Provider: Owned>(steps: [Step<Provider>], order: [u32]) -> Tree<Provider> {
  proved require order.size == steps.size and are_different(steps)
  proved require steps.size > 0 and every position in order { position < steps.size }
  proved require every position in 0..steps.size {
    any at in 0..order.size { order[at] == position }
  }

  proved require every step in steps { step.is_complete() and step.follows_its_rule(steps) }
  claim result.is_made_of(steps)

  var new_positions = List<Size>.filled(steps.size, 0)
  for new_position, position in order {
    invariant every at in 0..new_position {
      new_positions[order[at]] < order.size and order[new_positions[order[at]]] == order[at]
    }

    new_positions[position] = new_position
  }

  prove every position in 0..steps.size {
    new_positions[position] < order.size and order[new_positions[position]] == position
  }

  // There are only as many places as steps, so none is there twice.
  proof pigeonhole_in_range(new_positions, place => place, 0, order.size)
  prove every place, position in order { new_positions[position] == place }

  arranged = order.map(position => {
    step = steps[position]
    Step { ..step, premises: step.premises.map(premise => new_positions[premise]) }
  })

  Tree { steps: arranged, root: new_positions[0] }
}

// Whether the tree has these steps with the same premises, and the first as its root.
pub spec fn Tree.is_made_of(self, steps: [Step<Provider>]) -> Bool {
  @steps.size == steps.size and @steps[@root].stands_for(steps[0]) and every step in @steps {
    any original in steps {
      step.stands_for(original) and every at, premise in original.premises {
        premise < steps.size
          and step.premises[at] < @steps.size
          and @steps[step.premises[at]].stands_for(steps[premise])
      }
    }
  }
}

// Whether these are the same step, wherever their premises have been put.
spec fn Step.stands_for(self, original: Step<Provider>) -> Bool {
  identical(@request, original.request)
    and identical(@rule, original.rule)
    and @layer == original.layer
    and @premises.size == original.premises.size
}
