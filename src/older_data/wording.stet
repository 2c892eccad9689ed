// Reads a wording that was saved before derived rules, when a line that cited a theorem couldn't
// cite lines too.
part of line

data WordingV1 {
  source: Source,
  justification: JustificationV1,
  author: Text,
  cited_edition: Size = 0,
}

type JustificationV1 = assume | inference(Rule, List<Link>) | theorem(Text)
pub WordingV1 is store.Row

pub Wording is store.Row {
  version = 2

  fn upgrade(take old: WordingV1) -> Wording {
    justification: Justification = match old.justification {
      :assume => :assume
      :inference(rule, links) => :inference(rule, links)
      :theorem(name) => :theorem(name, [])
    }

    Wording {
      source: old.source,
      justification,
      author: old.author,
      cited_edition: old.cited_edition,
    }
  }
}
