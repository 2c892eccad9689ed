// Why a line's standing depends on every step behind it.
part of checker

// Whether no step that line `last` depends on is wrong or cites a theorem that isn't proved.
spec fn is_clear(steps: [Step], found: [Standing], proved: Set<Text>, last: Int) -> Bool {
  every at, step in steps {
    if depends_on(steps, last, at) {
      found.get(at) is some(:valid | :unsupported(_))
        and if step.reason is :theorem(name, ..) { proved.has(name) }
    }
  }
}

proof fn validity_spreads(
  steps: [Step],
  premises: [Formula],
  found: [Standing],
  proved: Set<Text>,
  last: Int,
) {
  require found.size == steps.size, 0 <= last < steps.size
  require every at, standing in found {
    is_right(standing, steps, premises, at, found[..at], proved)
  }

  claim (found[last] is :valid) == is_clear(steps, found, proved, last)

  if found[last] is :valid {
    prove every back in 0..=last {
      every at in last - back..=last {
        if depends_on(steps, last, at) { found[at] is :valid }
      }
    }
  }

  if is_clear(steps, found, proved, last) {
    prove every count in 0..=last + 1 {
      every at in 0..count {
        if depends_on(steps, last, at) { found[at] is :valid }
      }
    }
  }
}
