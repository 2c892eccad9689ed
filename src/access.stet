// Who may do what. The faculty shares one collection, so every member may read all of it.
import json { Json }
import server/http
import server/verbs

pub const contributor_rank = 1
pub const maintainer_rank = 2

// The account that the operator sets up. It outranks the other maintainers, so it can demote them.
// It's retired when the operator sets up another.
pub const first_maintainer_rank = 3

// A member joins as a reader. Each role includes those with a lower rank.
pub table Role | rank: Int {
  reader       | 0
  contributor  | contributor_rank
  maintainer   | maintainer_rank
}

pub Role is Json

// A first maintainer's role is a maintainer's.
pub fn Role.of(rank: Int) -> Role {
  if rank >= maintainer_rank {
    :maintainer
  } else if rank >= contributor_rank {
    :contributor
  } else {
    :reader
  }
}

// A handler's first parameter is one of these, and anyone with a lower rank gets 403.
pub type Reader = http.SignedIn<Text>
pub type Contributor = verbs.HasRole<Text, contributor_rank>
pub type Maintainer = http.Staff<Text>
