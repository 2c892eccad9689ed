// Why a line's standing depends on every step behind it.
part of checker

// Whether no step that line `last` depends on is wrong or cites a theorem that isn't proved.
spec fn is_clear(steps: [Step], found: [Standing], proved: Set<Text>, last: Int) -> Bool {
  every at, step in steps {
    if depends_on(steps, last, at) {
      found.get(at) is some(:valid | :unsupported(_))
        and if step.reason is :theorem(name, ..) { proved.has(name) }
    }
  }
}

proof fn validity_spreads(
  steps: [Step],
  premises: [Formula],
  found: [Standing],
  proved: Set<Text>,
  last: Int,
) {
  require found.size == steps.size, 0 <= last < steps.size
  require every at, standing in found {
    is_right(standing, steps, premises, at, found[..at], proved)
  }

  claim (found[last] is :valid) == is_clear(steps, found, proved, last)

  if found[last] is :valid {
    prove every back in 0..=last {
      every at in last - back..=last {
        if depends_on(steps, last, at) { found[at] is :valid }
      }
    }
  }

  if is_clear(steps, found, proved, last) {
    prove every count in 0..=last + 1 {
      every at in 0..count {
        if depends_on(steps, last, at) { found[at] is :valid }
      }
    }
  }
}

// A line depends on itself, and on all that the earlier lines which it cites do.
proof fn depends_through_citations(steps: [Step], last: Int) {
  require 0 <= last < steps.size
  claim every at in 0..steps.size {
    depends_on(steps, last, at) == (at == last or is_behind(steps, last, at))
  }

  prove every citation in steps[last].citations() {
    every back in 0..=last {
      every at in last - back..=last {
        if citation.line < last and depends_on(steps, citation.line, at) {
          depends_on(steps, last, at)
        }
      }
    }
  }

  prove every back in 0..=last {
    every at in last - back..last {
      if depends_on(steps, last, at) { is_behind(steps, last, at) }
    }
  }
}

spec fn is_behind(steps: [Step], last: Int, at: Int) -> Bool {
  0 <= last < steps.size and any citation in steps[last].citations() {
    citation.line < last and depends_on(steps, citation.line, at)
  }
}
