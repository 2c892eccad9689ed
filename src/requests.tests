// Returns what a line by this rule with this many citations is told, or none if it's accepted.
fn refusal(rule: Str, count: Size) -> Text? {
  body = json.object().put("formula", "A").put("rule", rule).put("cites", List.filled(count, "L1"))
  named = if rule == "theorem" { body.put("theorem", "t") } else { body }
  sent = json.decode<SentWording>(named.finish())
  _ = sent.by("ann") catch e { return e.public_message() }
  none
}

test "whatever the rule and the count, a refusal gives the most citations that the rule accepts" {
  rule = each(Rule.all.map(rule => "{rule.name}") + ["assume", "premise", "theorem"])
  counts = List.filled_by(30, count => count) + [1_000]
  most = counts.last_where(count => refusal(rule, count) is none) else panic("none is accepted")
  told: Text = if most == 0 { "be empty for this rule" } else { "have at most {most} items" }
  for count in counts {
    expect refusal(rule, count) == if count <= most { none } else { some("cites: must {told}") }
  }
}
