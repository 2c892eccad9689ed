// Decides which theorems are proved, from a summary of each one's proof.
part proofs/collection

import graph { Graph }
import json { Json }
import ./checker { Progress, cites_truths, progress }
import ./formula { Formula }
import ./steps { Step }
import ./truth { is_tautology }

// `cites` has every theorem that some line cites, whether or not the conclusion depends on it.
pub data Summary { cites: List<Text> = [], progress: Progress = :no_conclusion }

pub type Verdict =
  | proved
  | unfinished  // No line concludes the proof.
  | flawed      // The conclusion is a wrong step, or rests on one.
  | waiting     // The conclusion rests on a theorem that isn't proved.
  | circular    // The theorem cites itself, directly or through others.

pub Verdict is Json

// Whether each theorem on the path cites the next.
spec fn is_path(summaries: Map<Text, Summary>, path: [Text]) -> Bool {
  every at in 1..path.size {
    summaries.get(path[at - 1]) is some(summary) and summary.cites.has(path[at])
  }
}

// Whether the summary's proof is complete, and needs only theorems that were found to be proved.
spec fn is_backed(summary: Summary?, found: Map<Text, Verdict>) -> Bool {
  summary?.progress is some(:complete(needs)) and needs.all(need => found.get(need) == :proved)
}

// Every theorem that's cited has to be in `summaries`.
pub fn verdicts(summaries: Map<Text, Summary>) -> Map<Text, Verdict> {
  claim every name, verdict in result {
    if verdict is :proved { is_backed(summaries.get(name), result) }
  }

  claim is_grounded(result, summaries)

  // No chain of citations leads from a proved theorem back to itself.
  claim every path: List<Text> {
    if path.size > 1 and is_path(summaries, path) and path[0] == path[path.size - 1] {
      result.get(path[0]) != :proved
    }
  }

  ranks = ranked(summaries)
  var found = Map<Text, Verdict>()
  for name, rank in ranks {
    invariant every done, _ in found { not _rest.has(done) }
    invariant every done, verdict in found {
      if verdict is :proved { is_backed(summaries.get(done), found) }
    }

    invariant every done, verdict in found {
      if verdict is :proved { outranks_cited(done, summaries, ranks) }
    }

    invariant is_grounded(found, summaries)

    summary = summaries[name]
    is_circular = summary.cites.any(cited => ranks[cited] == rank)
    found[name] = if is_circular { :circular } else { judged(summary.progress, found) }
  }

  prove every path: List<Text> {
    if path.size > 1 and is_path(summaries, path) {
      ranks.get(path[path.size - 1]) is some(last)
        and ranks.get(path[1]) is some(second)
        and last <= second
    }
  } by {
    ranks_fall(summaries, ranks, path, path.size - 1)
  }

  found
}

fn judged(progress: Progress, found: Map<Text, Verdict>) -> Verdict {
  match progress {
    :no_conclusion => :unfinished
    :flawed => :flawed
    :complete(needs) => if needs.all(need => found.get(need) == :proved) {
      :proved
    } else {
      :waiting
    }
  }
}

// Lists the theorems, each after those that it cites. Only those in one circle share a rank.
fn ranked(summaries: Map<Text, Summary>) -> Map<Text, Int> {
  claim never_cites_upward(summaries, result)

  names = summaries.keys()
  nodes = Map.of_pairs(List.filled_by(names.size, node => (names[node], node)))
  edges = names.map(name => summaries[name].cites.map(cited => nodes[cited]))
  circles = Graph.of_lists(edges).strongly_connected_components()
  ranks = Map.of(circles.order, node => (names[node], Int(circles.labels[node])))

  // The library doesn't prove its order, and the rule about circles rests on it.
  if not never_cites_upward(summaries, ranks) { panic("the theorems were ranked out of order") }
  ranks
}

fn never_cites_upward(summaries: Map<Text, Summary>, ranks: Map<Text, Int>) -> Bool {
  every name, summary in summaries {
    ranks.get(name) is some(rank)
      and summary.cites.all(cited => ranks.get(cited) is some(lower) and lower <= rank)
  }
}
