// Decides which theorems are proved, from a summary of each one's proof.
part older_data/summary, proofs/collection

import graph { Graph }
import json { Json }
import server/store
import ./checker { Progress }
import ./components { Region, are_connected, has_no_exit }
import ./subset { Subset }

// `cites` has every theorem that some line cites, whether or not the conclusion depends on it.
pub data Summary {
  cites: List<Text> = [],
  progress: Progress = :no_conclusion,
  is_outdated: Bool = false,  // Only older_data/ uses this.
}

pub type Verdict =
  | proved
  | unfinished  // No line concludes the proof.
  | flawed      // The conclusion is a wrong step, or rests on one.
  | waiting     // The conclusion rests on a theorem that isn't proved.
  | circular    // The theorem cites itself, directly or through others.

pub Verdict is Json

pub type Summaries = SpecMap<Text, Summary>

pub spec fn cites(summaries: Summaries, name: Text, cited: Text) -> Bool {
  summaries.get(name) is some(summary) and summary.cites.has(cited)
}

// Whether each theorem on the path cites the next.
pub spec fn is_path(summaries: Summaries, path: [Text]) -> Bool {
  every at in 1..path.size { cites(summaries, path[at - 1], path[at]) }
}

pub spec data Chain { names: List<Text> }

// Whether one or more citations lead from one theorem to the other.
pub spec fn leads(summaries: Summaries, from: Text, to: Text) -> Bool {
  any chain: Chain {
    path = chain.names
    path.size > 1 and path[0] == from and path[path.size - 1] == to and is_path(summaries, path)
  }
}

// Whether this is the theorem's one right verdict, given those of the theorems that it needs.
pub spec fn is_right(
  verdict: Verdict,
  name: Text,
  summaries: Summaries,
  found: SpecMap<Text, Verdict>,
) -> Bool {
  summaries.get(name) is some(summary)
    and if leads(summaries, name, name) {
      verdict is :circular
    } else {
      is_judged(verdict, summary, found)
    }
}

// The same for a theorem that's on no circle.
spec fn is_judged(verdict: Verdict, summary: Summary, found: SpecMap<Text, Verdict>) -> Bool {
  match summary.progress {
    :no_conclusion => verdict is :unfinished
    :flawed => verdict is :flawed
    :complete(_) => if is_backed(summary, found) { verdict is :proved } else { verdict is :waiting }
  }
}

// Whether the summary's proof is complete, in a way that needs only theorems found to be proved.
pub spec fn is_backed(summary: Summary, found: SpecMap<Text, Verdict>) -> Bool {
  summary.progress is :complete(ways) and any way in ways {
    every at, cited in summary.cites {
      if way.has(at) { found.get(cited) == :proved }
    }
  }
}

// Every theorem that's cited has to be in `summaries`.
pub fn verdicts(summaries: Map<Text, Summary>) -> Map<Text, Verdict> {
  claim is_grounded(result, summaries)

  // Every theorem gets a verdict, and it's the right one.
  claim every name: Text { result.has(name) == summaries.has(name) }
  claim every name, verdict in result {
    is_right(verdict, name, SpecMap.of(summaries), SpecMap.of(result))
  }

  // No chain of citations leads from a proved theorem back to itself.
  claim every path: List<Text> {
    if path.size > 1 and is_path(SpecMap.of(summaries), path) and path[0] == path[path.size - 1] {
      result.get(path[0]) != :proved
    }
  }

  ranks = ranked(summaries)
  var found = Map<Text, Verdict>()
  for name, rank in ranks {
    invariant every done: Text { found.has(done) == (ranks.has(done) and not _rest.has(done)) }
    invariant every done, verdict in found {
      (verdict is :circular) == leads(SpecMap.of(summaries), done, done)
    }

    invariant every done, verdict in found {
      summaries.get(done) is some(each)
        and (verdict is :circular
          or (each.cites.all(cited => found.has(cited))
            and is_judged(verdict, each, SpecMap.of(found))))
    }

    invariant is_grounded(found, summaries)

    summary = summaries[name]
    is_circular = summary.cites.any(cited => ranks[cited] == rank)
    prove is_circular or summary.cites.all(cited => found.has(cited))
    found[name] = if is_circular { :circular } else { judged(summary, found) }
  }

  prove every path: List<Text> {
    if path.size > 1 and is_path(SpecMap.of(summaries), path) {
      leads(SpecMap.of(summaries), path[0], path[path.size - 1])
    }
  } by {
    follow(SpecMap.of(summaries), path)
  }

  found
}

fn judged(summary: Summary, found: Map<Text, Verdict>) -> Verdict {
  claim is_judged(result, summary, SpecMap.of(found))

  match summary.progress {
    :no_conclusion => :unfinished
    :flawed => :flawed
    :complete(ways) => {
      unproved = Subset.of(summary.cites.map(cited => found.get(cited) != :proved))
      if ways.all(way => way.overlaps(unproved)) { :waiting } else { :proved }
    }
  }
}

// Lists the theorems, each after those that it cites. Only those in one circle share a rank.
fn ranked(summaries: Map<Text, Summary>) -> Map<Text, Int> {
  claim never_cites_upward(summaries, result) and is_rising(result)
  claim every name, summary in summaries {
    leads(SpecMap.of(summaries), name, name)
      == summary.cites.any(cited => result.get(cited) == result.get(name))
  }

  names = summaries.keys()
  nodes = Map.of_pairs(List.filled_by(names.size, node => (names[node], node)))
  edges: List<List<Int>> = names.map(name => summaries[name].cites.map(cited => nodes[cited]))
  circles = Graph.of_lists(edges).strongly_connected_components()
  ranks = Map.of(circles.order, node => (names[node], Int(circles.labels[node])))

  // The library proves neither its order nor its components, and the verdicts rest on both.
  if not never_cites_upward(summaries, ranks) or not is_rising(ranks) {
    panic("the theorems were ranked out of order")
  }

  if not are_connected(edges, circles.labels) { panic("theorems share a rank but not a circle") }

  prove every node, targets in edges {
    every to in targets {
      0 <= to < names.size and cites(SpecMap.of(summaries), names[node], names[to])
    }
  }

  prove every node, name in names { ranks.get(name) == Int(circles.labels[node]) }
  prove every node, name in names {
    if summaries[name].cites.any(cited => ranks.get(cited) == ranks.get(name)) {
      leads(SpecMap.of(summaries), name, name)
    }
  } by {
    ahead = region_ahead(SpecMap.of(summaries), names, name)
    is_closed_ahead(SpecMap.of(summaries), names, edges, name)
    prove has_no_exit(ahead, edges)
    prove every cited in summaries[name].cites {
      nodes.get(cited) is some(next) and names[next] == cited and ahead.nodes.has(next)
    }

    prove ahead.nodes.has(node)
  }

  prove every name, summary in summaries {
    if leads(SpecMap.of(summaries), name, name) {
      summary.cites.any(cited => ranks.get(cited) == ranks.get(name))
    }
  } by {
    circles_share_a_rank(summaries, ranks, name)
  }

  ranks
}

fn is_rising(ranks: Map<Text, Int>) -> Bool { ranks.values().is_sorted() }

fn never_cites_upward(summaries: Map<Text, Summary>, ranks: Map<Text, Int>) -> Bool {
  every name, summary in summaries {
    ranks.get(name) is some(rank)
      and summary.cites.all(cited => ranks.get(cited) is some(lower) and lower <= rank)
  }
}
