// Why a theorem that is marked proved is true, and is on no circle.
part of collection

pub data Proof { statement: Formula, steps: List<Step> }

// Nothing false is marked proved: if the summaries come from the proofs, and each step that cites a
// theorem was given its real statement, then a proved theorem is true in every row of its truth
// table.
pub proof fn only_truths_are_proved(proofs: Map<Text, Proof>, summaries: Map<Text, Summary>) {
  require every name, summary in summaries {
    proofs.get(name) is some(each)
      and progress(each.steps, each.statement) returns _
      and summary.progress == progress(each.steps, each.statement)
  }

  require every _, each in proofs {
    every step in each.steps {
      if step.reason is :theorem(name, statement) { proofs.get(name)?.statement == statement }
    }
  }

  claim if verdicts(summaries) returns found {
    every name, verdict in found {
      if verdict is :proved {
        proofs.get(name) is some(each) and is_tautology(each.statement)
      }
    }
  }

  truths = Truths {
    names: proofs.keys()
      .filter(name => proofs.get(name) is some(each) and is_tautology(each.statement)),
  }

  prove is_closed(truths, summaries)
}

spec data Truths { names: List<Text> }

// Whether `truths` has every theorem whose complete proof needs only truths.
spec fn is_closed(truths: Truths, summaries: Map<Text, Summary>) -> Bool {
  every name, summary in summaries {
    if summary.progress is :complete(needs) and needs.all(need => truths.names.has(need)) {
      truths.names.has(name)
    }
  }
}

// Whether each proved theorem follows from the ground up, so that it's in any closed set of truths.
spec fn is_grounded(found: Map<Text, Verdict>, summaries: Map<Text, Summary>) -> Bool {
  every truths: Truths {
    if is_closed(truths, summaries) {
      every name, verdict in found {
        if verdict is :proved { truths.names.has(name) }
      }
    }
  }
}

spec fn outranks_cited(name: Text, summaries: Map<Text, Summary>, ranks: Map<Text, Int>) -> Bool {
  summaries.get(name) is some(summary)
    and summary.cites.all(cited => ranks.get(cited) != ranks.get(name))
}

proof fn ranks_fall(summaries: Map<Text, Summary>, ranks: Map<Text, Int>, path: [Text], at: Int) {
  require never_cites_upward(summaries, ranks), is_path(summaries, path), 1 <= at < path.size
  claim ranks.get(path[at]) is some(last) and ranks.get(path[1]) is some(second) and last <= second

  if at > 1 { ranks_fall(summaries, ranks, path, at - 1) }
}
