// Why a theorem that is marked proved is true, and is on no circle.
part of collection

pub spec data Truths { names: List<Text> }

// Whether the summary's proof is complete, in a way that needs only truths.
pub spec fn needs_only(summary: Summary, truths: Truths) -> Bool {
  summary.progress is :complete(ways) and any way in ways {
    every at, cited in summary.cites {
      if way.has(at) { truths.names.has(cited) }
    }
  }
}

// Whether `truths` has every theorem whose proof needs only truths.
pub spec fn is_closed(truths: Truths, summaries: Map<Text, Summary>) -> Bool {
  every name, summary in summaries {
    if needs_only(summary, truths) { truths.names.has(name) }
  }
}

// Whether each proved theorem follows from the ground up, so that it's in any closed set of truths.
pub spec fn is_grounded(found: Map<Text, Verdict>, summaries: Map<Text, Summary>) -> Bool {
  every truths: Truths {
    if is_closed(truths, summaries) {
      every name, verdict in found {
        if verdict is :proved { truths.names.has(name) }
      }
    }
  }
}

proof fn ranks_fall(summaries: Map<Text, Summary>, ranks: Map<Text, Int>, path: [Text], at: Int) {
  require never_cites_upward(summaries, ranks),
    is_path(SpecMap.of(summaries), path),
    1 <= at < path.size
  claim ranks.get(path[at]) is some(last) and ranks.get(path[1]) is some(second) and last <= second

  if at > 1 { ranks_fall(summaries, ranks, path, at - 1) }
}

proof fn circles_share_a_rank(summaries: Map<Text, Summary>, ranks: Map<Text, Int>, name: Text) {
  require never_cites_upward(summaries, ranks), leads(SpecMap.of(summaries), name, name)
  claim summaries.get(name) is some(summary)
    and summary.cites.any(cited => ranks.get(cited) == ranks.get(name))

  prove every chain: Chain {
    path = chain.names
    if path.size > 1
        and path[0] == name
        and path[path.size - 1] == name
        and is_path(SpecMap.of(summaries), path) {
      cites(SpecMap.of(summaries), name, path[1]) and ranks.get(path[1]) == ranks.get(name)
    }
  } by {
    ranks_fall(summaries, ranks, chain.names, chain.names.size - 1)
  }
}

pub proof fn follow(summaries: Summaries, path: [Text]) {
  require path.size > 1, is_path(summaries, path)
  claim leads(summaries, path[0], path[path.size - 1])
}

proof fn go_further(summaries: Summaries, from: Text, via: Text, to: Text) {
  require from == via or leads(summaries, from, via), cites(summaries, via, to)
  claim leads(summaries, from, to)

  if from == via { follow(summaries, [from, to]) }
  prove every chain: Chain {
    path = chain.names
    if path.size > 1
        and path[0] == from
        and path[path.size - 1] == via
        and is_path(summaries, path) {
      leads(summaries, from, to)
    }
  } by {
    follow(summaries, chain.names + [to])
  }
}

// The nodes of the theorems that this one leads to.
spec fn region_ahead(summaries: Summaries, names: [Text], from: Text) -> Region {
  claim every node, name in names { result.nodes.has(node) == leads(summaries, from, name) }

  Region {
    nodes: range_list(0, names.size)
      .filter(node => names.get(node) is some(name) and leads(summaries, from, name)),
  }
}

proof fn is_closed_ahead(summaries: Summaries, names: [Text], edges: [List<Int>], from: Text) {
  require edges.size == names.size
  require every node, targets in edges {
    every to in targets {
      0 <= to < names.size and cites(summaries, names[node], names[to])
    }
  }

  claim has_no_exit(region_ahead(summaries, names, from), edges)
  claim every name in names {
    if cites(summaries, from, name) { leads(summaries, from, name) }
  }

  prove every via in names + [from] {
    every to in names {
      if (via == from or leads(summaries, from, via)) and cites(summaries, via, to) {
        leads(summaries, from, to)
      }
    }
  } by {
    go_further(summaries, from, via, to)
  }
}

// Whether the summaries are the same, apart from that of one theorem which no other cites.
pub spec fn differ_only_at(was: Summaries, now: Summaries, odd: Text?) -> Bool {
  every name: Text {
    if odd != name {
      was.get(name) == now.get(name) and if odd is some(uncited) { not cites(was, name, uncited) }
    }
  }
}

pub proof fn keeps_circles(was: Summaries, now: Summaries, odd: Text?) {
  claim if differ_only_at(was, now, odd) {
    every name: Text {
      if odd != name { leads(was, name, name) == leads(now, name, name) }
    }
  }

  if differ_only_at(was, now, odd) {
    prove every chain: Chain {
      if chain.names.size > 1 and odd != chain.names[0] {
        is_path(was, chain.names) == is_path(now, chain.names)
      }
    } by {
      // Each direction of the equality takes one call.
      keeps_path(was, now, odd, chain.names)
      keeps_path(now, was, odd, chain.names)
    }
  }
}

proof fn keeps_path(was: Summaries, now: Summaries, odd: Text?, path: [Text]) {
  require differ_only_at(was, now, odd), path.size > 0, odd != path[0]
  claim if is_path(was, path) { is_path(now, path) }

  if is_path(was, path) {
    prove every at in 0..path.size { odd != path[at] }
  }
}
