import graph { Graph }
import random

test "it gives the graph library's order, or a cycle if that finds one" (seed: Int) {
  var rng = random.new(seed)
  (size, most) = (rng.below(12), each(1, 3))
  names = rng.sample(List<Size>.filled_by(size, node => node), size)
  may_loop = each(false, true)
  var needs = List.filled(size, List<Size>())
  for at, node in names {
    needs[node] = rng.sample(if may_loop { names[..] } else { names[..at] }, rng.between(0, most))
  }

  made = Graph.of_lists(needs.map(nodes => nodes.map(node => Int(node))))
  expected = made.reverse_toposort() catch _ {
    expect needs_first(needs) is :cycle(_)
    return
  }

  expect needs_first(needs) == :sorted(expected.map(node => Size(node)))
}
