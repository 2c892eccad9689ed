// Editions tell apart the theorems that have had one name. The first is edition 0, and each removal
// adds one, in the draft that's kept under that name.
//
// They matter for rivals alone. Earlier releases would remove a theorem that only a rival cited, so
// their data may have a rival whose theorem is gone, and another theorem may have taken the name.
// That rival is spoiled: it mustn't win, and mustn't hold up the other theorem's removal.
//
// So a rewrite, which may become a rival, notes the edition that it cites. An insertion needn't,
// since a line's own wording never becomes a rival, and no release has removed a theorem that such
// a wording cites. A rival that was saved before editions were counted is read as citing edition 0,
// which is what every theorem of that time is read as.
part of state

fn State.edition(self, name: Str) -> Size {
  @drafts.read(name, draft => draft.edition) else panic("every theorem has a draft")
}

// Returns the wording with the edition of the theorem that it cites, if any. A rival isn't checked
// until it wins, so this refuses one that never could.
fn State.with_cited_edition(self, wording: Wording) -> Wording {
  cited = wording.cited_theorem() else return wording
  if not @theorems.has(cited) { fail Refusal.unknown_theorem }
  Wording { ..wording, cited_edition: @edition(cited) }
}

// Whether the theorem that a rival was written for has been removed.
fn State.is_spoiled(self, rival: Wording) -> Bool {
  cited = rival.cited_theorem() else return false
  not @theorems.has(cited) or @edition(cited) != rival.cited_edition
}

// Finds the drafts in which a rival cites a theorem, by that theorem's name and edition. Looking
// up the current edition leaves out the spoiled rivals.
pub data DraftIndexes { rival_cites: store.Index<(Text, Int)> }

pub DraftIndexes is store.Indexes<Text, Draft> {
  fn add_keys(edit self, _name: Text, draft: Draft) {
    claim every cited: (Text, Int) {
      @rival_cites.has(cited)
        == ((old @rival_cites).has(cited) or has_rival_citing(draft.lines, cited.0, cited.1))
    }

    for cited in draft.cited_by_rivals() { @rival_cites.add(cited) }
  }
}
