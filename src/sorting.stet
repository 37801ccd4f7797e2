// A topological sort. The graph library's gives the same order, but can't be proved not to panic.

// In a cycle, each node needs the next, and the last needs the first.
pub type Sorting = sorted(List<Size>) | cycle(List<Size>)

type Mark = unseen | on_path | done

// Keeps the nodes in their order, except that what a node needs is moved up to just before it.
internal fn needs_first(needs: [List<Size>]) -> Sorting {
  proved require every needed in needs {
    every node in needed { node < needs.size }
  }

  claim terminates
  claim if result is :sorted(order) {
    is_sorted(order, needs)
      and order.size == needs.size
      and every node in 0..needs.size { order.has(node) }
  }

  claim if result is :cycle(nodes) {
    nodes.size > 0 and is_chain(nodes, needs) and needs[nodes[nodes.size - 1]].has(nodes[0])
  }

  var order = List<Size>(), marks = List.filled(needs.size, Mark.unseen)
  for root in 0..needs.size {
    invariant marks.size == needs.size and is_sorted(order, needs) and are_marked(marks, order, [])
    invariant every node in 0..root { marks[node] is :done }

    if marks[root] is :done { continue }
    var path: List<Size> = [root]
    marks[root] = :on_path
    while path.last() is some(node) {
      decreases 2 * marks.count(mark => mark is :unseen) + path.size
      invariant marks.size == needs.size
        and is_sorted(order, needs)
        and are_marked(marks, order, path)
      invariant is_chain(path, needs)
      invariant marks[root] is not :unseen and every earlier in 0..root { marks[earlier] is :done }

      if needs[node].first_where(each => marks[each] is not :done) is some(next) {
        if marks[next] is :on_path { return :cycle(path[(path.find(next) else never)..]) }
        marks[next] = :on_path
        path.push(next)
      } else {
        marks[node] = :done
        order.push(node)
        _ = path.pop()
      }
    }
  }

  proof pigeonhole_in_range(order, node => node, 0, needs.size)
  proof pigeonhole(range_list(0, needs.size), node => node, order.map(node => Int(node)))
  :sorted(order)
}

// No node comes twice, or before one that it needs.
pub spec fn is_sorted(order: [Size], needs: [List<Size>]) -> Bool {
  order.all_distinct(node => node) and every at, node in order {
    node < needs.size and every each in needs[node] {
      any before in 0..at { order[before] == each }
    }
  }
}

// Each node but the last needs the next.
pub spec fn is_chain(nodes: [Size], needs: [List<Size>]) -> Bool {
  (every node in nodes { node < needs.size })
    and every at in 1..nodes.size { needs[nodes[at - 1]].has(nodes[at]) }
}

spec fn are_marked(marks: [Mark], order: [Size], path: [Size]) -> Bool {
  path.all_distinct(node => node)
    and (every node in path { node < marks.size })
    and every node, mark in marks {
      (mark is :done) == order.has(node) and (mark is :on_path) == path.has(node)
    }
}
