fn needing(names: List<Text>) -> Summary {
  Summary { cites: names, progress: :complete([Subset.of(names.map(_ => true))]) }
}

fn verdicts_of(summaries: List<(Text, Summary)>) -> List<Verdict> {
  found = verdicts(Map.of_pairs(summaries))
  summaries.map(((name, _)) => found[name])
}

test "a theorem is proved once those that it needs are, in whatever order they're listed" {
  chain: List<(Text, Summary)> = [("a", needing(["b"])), ("b", needing(["c"]))]
  expect verdicts_of(chain + [("c", needing([]))]) == [:proved, :proved, :proved]
  expect verdicts_of(chain + [("c", Summary {})]) == [:waiting, :waiting, :unfinished]
}

test "a circle is never proved, and nor is what rests on it" {
  expect verdicts_of([("a", needing(["a"]))]) == [:circular]
  expect verdicts_of([("a", needing(["b"])), ("b", needing(["a"])), ("c", needing(["a"]))])
    == [:circular, :circular, :waiting]
}

test "an unused citation only matters if it closes a circle" {
  mentions_b = Summary { cites: ["b"], progress: :complete([Subset.of([false])]) }
  expect verdicts_of([("a", mentions_b), ("b", Summary { progress: :flawed })])
    == [:proved, :flawed]
  expect verdicts_of([("a", mentions_b), ("b", needing(["a"]))]) == [:circular, :circular]
}

type Topic = a | b | c | d | e

// A proof has two ways to its statement, and each may use any of its references.
data Reference { from: Topic, to: Topic, is_used: [Bool; 2] }

fn reaches(references: [Reference], from: Topic, to: Topic, steps: Int) -> Bool {
  steps > 0 and Topic.all.any(next => {
    references.any(each => each.from == from and each.to == next)
      and (next == to or reaches(references, next, to, steps - 1))
  })
}

fn plain_verdict(references: [Reference], flawed: [Topic], topic: Topic) -> Verdict {
  if reaches(references, topic, topic, Topic.all.size) { return :circular }
  if flawed.has(topic) { return :flawed }

  has_way = [0, 1].any(way => {
    used = references.filter(each => each.from == topic and each.is_used[way])
    used.all(each => plain_verdict(references, flawed, each.to) == :proved)
  })

  if has_way { :proved } else { :waiting }
}

test "the verdicts agree with a plain search" (references: List<Reference>, flawed: Topic?) {
  spoiled = Topic.all.filter(topic => flawed == topic)
  summaries: List<(Text, Summary)> = Topic.all.map(topic => {
    own = references.filter(each => each.from == topic)
    cited = Topic.all.filter(to => own.any(each => each.to == to))
    ways: List<Subset> = [0, 1].map(way => {
      Subset.of(cited.map(to => own.any(each => each.to == to and each.is_used[way])))
    })

    progress: Progress = if flawed == topic { :flawed } else { :complete(ways) }
    ("{topic.name}", Summary { cites: cited.map(to => "{to.name}"), progress })
  })

  expect verdicts_of(summaries) == Topic.all.map(topic => plain_verdict(references, spoiled, topic))
}
