// Checks that the nodes which the graph library puts in one component do lead to each other.

// Some nodes. One node leads to another if every closed region that has the first has the second.
pub spec data Region { nodes: List<Int> }

// Whether no edge leaves the region.
pub spec fn has_no_exit(region: Region, edges: [List<Int>]) -> Bool {
  every from, targets in edges {
    every to in targets {
      if region.nodes.has(from) { region.nodes.has(to) }
    }
  }
}

spec fn has_no_entry(region: Region, edges: [List<Int>]) -> Bool {
  every from, targets in edges {
    every to in targets {
      if region.nodes.has(to) { region.nodes.has(from) }
    }
  }
}

// `edges` has each node's targets, and `labels` has its component.
pub fn are_connected(edges: [List<Int>], labels: [u32]) -> Bool {
  require labels.size == edges.size
  claim every region: Region {
    if result and has_no_exit(region, edges) {
      every one, label in labels {
        every other in 0..labels.size {
          if labels[other] == label and region.nodes.has(one) { region.nodes.has(other) }
        }
      }
    }
  }

  var last_with_label = List.filled(labels.size, 0)
  for node, label in labels { last_with_label[label] = node }
  roots = labels.map(label => last_with_label[label])
  roots_reach_all(edges, roots) and roots_reach_all(reversed(edges), roots)
}

fn reversed(edges: [List<Int>]) -> List<List<Int>> {
  claim result.size == edges.size
  claim every to, sources in result {
    every from in sources { 0 <= from < edges.size and edges[from].has(to) }
  }

  var sources = List.filled(edges.size, List<Int>())
  for from, targets in edges {
    for to in targets { sources[to].push(from) }
  }

  sources
}

// Whether a search from each node's root finds that node.
fn roots_reach_all(edges: [List<Int>], roots: [Int]) -> Bool {
  require roots.size == edges.size
  claim if result {
    every node in 0..roots.size { is_led_to(edges, roots[node], node) }
  }

  var is_reached = List.filled_by(roots.size, node => roots[node] == node), pending = List<Int>()
  for node, root in roots {
    if root == node { pending.push(node) }
  }

  while pending.pop() is some(node) {
    invariant every each in pending { 0 <= each < roots.size and is_reached[each] }
    invariant every each in 0..roots.size {
      if is_reached[each] { is_led_to(edges, roots[each], each) }
    }

    for next in edges[node] {
      if roots[next] == roots[node] and not is_reached[next] {
        is_reached[next] = true
        pending.push(next)
      }
    }
  }

  is_reached.all(each => each)
}

spec fn is_led_to(edges: [List<Int>], from: Int, to: Int) -> Bool {
  every region: Region {
    (if has_no_exit(region, edges) and region.nodes.has(from) { region.nodes.has(to) })
      and if has_no_entry(region, edges) and region.nodes.has(to) { region.nodes.has(from) }
  }
}
