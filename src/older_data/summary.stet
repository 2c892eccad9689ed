// Reads a summary that was saved when only the last line that states a theorem could conclude it.
// Today's can only be worked out from the draft, so this marks it for statuses.stet to replace.
part of collection

data SummaryV1 { cites: List<Text> = [], progress: ProgressV1 = :no_conclusion }
type ProgressV1 = no_conclusion | flawed | complete(needs: List<Text>)
pub SummaryV1 is store.Row

pub Summary is store.Row {
  version = 2

  fn upgrade(take old: SummaryV1) -> Summary {
    _ = old.progress  // It tells of just that one line.
    Summary { cites: old.cites, is_outdated: true }
  }
}
