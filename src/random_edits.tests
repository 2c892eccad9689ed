// Makes random edits to the State and to a plain model, and compares all that's shown after each.
import random
import ./draft { Place }
import ./formula { Formula, Source, parse }
import ./inference { Rule }
import ./line { Justification, LineId, Link, Winner, Wording }
import ./model { Model, Node, Said, Tree, parts, replaced }
import ./refusal { Refusal }
import ./samples
import ./state { State }
import ./views { CauseView, WordingView }

const names: List<Text> = ["a", "b", "c"]
const authors: List<Text> = ["ann", "bob"]  // Ann inserts every line, and either may rewrite it.

// Random steps seldom add up to a proof, so most theorems start with one of these. Between them
// they use every rule. The last line is the statement, and the last proof's is false. The
// theorem's premises are the lines that say so.
const first_drafts: List<Text> = [
  """
    A & B: assume
      A: and_elim 1
      B: and_elim 1
      B & A: and_intro 3 2
    A & B -> B & A: implies_intro 1-4
    """,
  """
    A | A: assume
      A: assume
        A: repeat 2
      A: or_elim 1 2-2 2-3
    A | A -> A: implies_intro 1-4
    """,
  """
    A & ~A: assume
      A & ~A: repeat 1
    ~(A & ~A): not_intro 1-2
    """,
  """
    ~~A: assume
      ~~A: repeat 1
      A: double_not 2
      A -> B: assume
        B: implies_elim 4 3
      (A -> B) -> B: implies_intro 4-5
    ~~A -> (A -> B) -> B: implies_intro 1-6
    """,
  """
    A: assume
      ~A: assume
        B: not_elim 1 2
      ~A -> B: implies_intro 2-3
    A -> ~A -> B: implies_intro 1-4
    """,
  """
    A -> B: premise
    ~B: premise
    A: assume
      B: implies_elim 1 3
      B & ~B: and_intro 4 2
    ~A: not_intro 3-5
    """,
  """
    A -> B: premise
    (A -> B) | A: or_intro 1
    """,
  """
    A: premise
    B: premise
    A: premise
    B & A: and_intro 2 3
    """,
  """
    A: assume
    A | B: or_intro 1
    """,
]

// The version that a reader was shown, and how many changes its name had had by then.
data Reading { version: Int, changes: Int }

type Run {
  state: State,
  rng: random.Rng,
  model: Model = Model {},
  given_ids: Set<(Text, LineId)> = Set(),
  readings: Map<Text, List<Reading>> = Map(),
  seen: Set<Text> = Set(),  // the kinds of thing that came up, so a test can tell that all did
}

// Makes a change, and returns whether it was accepted. Each of `grounds` is a refusal and whether
// it applies. If several do, the State may give any of them.
fn Run.attempt(
  edit self,
  grounds: [(Refusal, Bool)],
  change: fn(edit State) fails Refusal,
) -> Bool {
  expected = grounds.filter(ground => ground.1).map(ground => ground.0)
  change(edit @state) catch refusal {
    expect expected.has(refusal)
    @seen.add(refusal.name)
    return false
  }

  expect expected.is_empty()
  true
}

fn pick<T: Copy + Owned>(edit rng: random.Rng, choices: [T]) -> T {
  choices[rng.below(choices.size)]
}

fn source(formula: Formula) -> Source {
  Source(samples.grouped(formula)) catch _ { panic("a formula is too long") }
}

fn wording(said: Said) -> Wording { samples.worded(samples.grouped(said.formula), said.why) }

fn any_place(edit rng: random.Rng, tree: Tree) -> Place {
  var places: List<Place> = [:end, :end]
  for node in tree.nodes {
    places.extend([:before(node.id), :after(node.id)])
    if node.said.why is :assume { places.extend([:inside(node.id), :inside(node.id)]) }
  }

  pick(edit rng, places)
}

fn any_formula(edit rng: random.Rng, tree: Tree) -> Formula {
  if rng.below(3) == 0 { tree.statement } else { pick(edit rng, parts(tree.statement)) }
}

fn any_link(edit rng: random.Rng, tree: Tree) -> Link {
  line = pick(edit rng, tree.nodes).id
  match rng.below(8) {
    0 => Link { assumption: pick(edit rng, tree.nodes).id, line }
    1..=3 => Link { assumption: tree.assumptions(line).first(), line }
    else => Link { line }
  }
}

// Usually a step that fits its rule, though it may not be in reach of what it cites.
fn any_inference(edit rng: random.Rng, tree: Tree) -> Said {
  (rule, free) = (pick(edit rng, Rule.all), any_formula(edit rng, tree))
  var links = List<Link>()
  for _ in 0..pick(edit rng, [1, 30, 30]) {
    links = List.filled_by(rng.below(4), _ => any_link(edit rng, tree))
    given = tree.gives(rule, links, free).filter(formula => parts(formula).size <= 20)
    if not given.is_empty() {
      return Said { formula: pick(edit rng, given), why: :inference(rule, links) }
    }
  }

  Said { formula: free, why: :inference(rule, links) }
}

// Often a step that fits the theorem, and sometimes one with too few citations or too many.
fn any_derivation(edit rng: random.Rng, tree: Tree, name: Str, theorem: Tree) -> Said {
  free = any_formula(edit rng, tree)
  count = if rng.below(5) == 0 { rng.below(4) } else { theorem.premises.size }
  var links = List<Link>()
  for _ in 0..pick(edit rng, [1, 10, 10]) {
    links = List.filled_by(count, _ => any_link(edit rng, tree))
    given = tree.derives(theorem, links, free).filter(formula => parts(formula).size <= 20)
    if not given.is_empty() {
      return Said { formula: pick(edit rng, given), why: :theorem(name, links) }
    }
  }

  Said { formula: free, why: :theorem(name, links) }
}

fn Run.any_said(edit self, tree: Tree) -> Said {
  formula = any_formula(edit @rng, tree)
  kind = @rng.below(13)
  if kind < 2 {
    cited = pick(edit @rng, names)
    instance = replaced(@model.trees.get(cited)?.statement else formula, parse("~B"), parse("A"))
    return Said { formula: if kind == 0 { formula } else { instance }, why: :theorem(cited, []) }
  }

  if kind < 4 or tree.nodes.is_empty() { return Said { formula, why: :assume } }
  if kind == 4 {
    return Said { formula: pick(edit @rng, tree.premises + [formula]), why: :premise }
  }

  name = pick(edit @rng, names)
  if kind < 7 and @model.trees.get(name) is some(theorem) {
    return any_derivation(edit @rng, tree, name, theorem)
  }

  any_inference(edit @rng, tree)
}

fn Run.insert(edit self, name: Str, said: Said, place: Place) -> LineId {
  id = @state.edit_draft(name, draft => draft.insert(place, wording(said)))
  expect @given_ids.add((name, id))
  @model.trees[name].put(Node { id, said }, place)
  @model.changes.increment(name)
  id
}

// Inserts a premise, and cites its line or, for some implications, a block that stands for it.
fn Run.offer(edit self, name: Str, premise: Formula) -> Link {
  given = Link { line: @insert(name, Said { formula: premise, why: :premise }, :end) }
  :implication(assumed, reached) = premise else return given
  if @rng.below(2) == 0 { return given }

  first = @insert(name, Said { formula: assumed, why: :assume }, :end)
  last = Said { formula: reached, why: :inference(:implies_elim, [given, Link { line: first }]) }
  Link { assumption: first, line: @insert(name, last, :inside(first)) }
}

// The proof is a first draft, or derives the statement by another theorem that says the same.
fn Run.add_theorem(edit self, name: Str) {
  steps = samples.written(pick(edit @rng, first_drafts))
  cited = pick(edit @rng, names)
  other = copy @model.trees.get(cited)
  statement = other?.statement else steps[steps.size - 1].formula
  premises =
    other?.premises else steps.filter(step => step.reason is :premise).map(step => step.formula)
  @state.add_theorem(name, source(statement), premises.map(premise => source(premise)))
  @model.trees[name] = Tree { premises, statement }
  @model.changes.increment(name)
  @read_version(name)
  if other is not none {
    var links = List<Link>()
    for premise in premises { links.push(@offer(name, premise)) }
    if @rng.below(3) == 0 { links.reverse() }
    _ = @insert(name, Said { formula: statement, why: :theorem(cited, links) }, :end)
    return
  }

  var ids = List<LineId>()
  for at, step in steps {
    why: Justification = if step.reason is :inference(rule, citations) {
      :inference(rule, citations.map(each => Link {
        assumption: each.assumption.map(first => ids[first]),
        line: ids[each.line],
      }))
    } else if step.reason is :premise {
      :premise
    } else {
      :assume
    }

    block = steps[..at].find_last_where(earlier => earlier.level < step.level)
    place: Place = if block is some(first) { :inside(ids[first]) } else { :end }
    ids.push(@insert(name, Said { formula: step.formula, why }, place))
  }
}

// The latest reading, the one before, or any at all, even of an earlier theorem of this name.
fn Run.any_reading(edit self, name: Str) -> Reading {
  pick(edit @rng, @readings[name].last_items(pick(edit @rng, [1, 1, 2, 1_000])))
}

fn Run.remove_theorem(edit self, name: Str) {
  reading = @any_reading(name)
  is_late = reading.changes != @model.changes[name]
  citers = @model.citers(name)
  if is_late {
    expect @state.remove_theorem(name, reading.version) fails Refusal.out_of_date
    if citers.is_empty() { @seen.add("theorem spared") }
  } else if not citers.is_empty() {
    expect @state.remove_theorem(name, reading.version) fails Refusal.theorem_is_cited(by)
      and citers.has(by)
    is_by_line = citers.any(other => @model.trees[other].cites(name))
    @seen.add(if is_by_line { "held by a line" } else { "held by a rival" })
  } else {
    @state.remove_theorem(name, reading.version)
    @model.trees.retain((other, _) => other != name)
    @seen.add("theorem removed")
  }
}

fn Run.move(edit self, name: Str, node: Node, place: Place) {
  is_inside = place is :before(anchor) | :after(anchor) | :inside(anchor)
    and (anchor == node.id or @model.trees[name].assumptions(anchor).has(node.id))

  is_moved = @attempt([(:into_itself, is_inside)], state => {
    state.edit_draft(name, draft => draft.move(node.id, place))
  })

  if not is_moved { return }
  @model.trees[name].put(node, place)
  @model.changes.increment(name)
}

fn Run.rewrite(edit self, name: Str, node: Node, version: Int, said: Said) {
  // These tests spell each formula in one way, so the same words are the line as it stands.
  is_first = version == node.version and node.rivals.is_empty() and said != node.said
  is_rival = not is_first and said != node.said
  is_new_rival = is_rival and not node.rivals.has(said)
  grounds: List<(Refusal, Bool)> = [
    (:unknown_version, version > node.version),
    (:changes_kind, (said.why is :assume) != (node.said.why is :assume)),
    (:unknown_theorem, @model.lacks_cited(said)),
    (:too_many_rivals, is_new_rival and node.rivals.size == 10),
  ]

  author = pick(edit @rng, authors)
  is_accepted = @attempt(grounds, state => {
    merge = state.rewrite_line(name, node.id, version, Wording { ..wording(said), author })
    expect (merge is :disputed) == is_rival
  })

  if not is_accepted { return }
  edit now = @model.trees[name].node(node.id)
  if said == node.said { @seen.add("sent back") }
  if is_first { now = Node { ..node, said, author } }
  if is_new_rival {
    now.rivals.push(said)
    now.rival_authors.push(author)
  }

  if is_first or is_new_rival {
    now.version += 1
    @model.changes.increment(name)
  }
}

// `choice` is a rival's number, or 0 for the current wording.
fn Run.settle(edit self, name: Str, node: Node, version: Int, choice: Int) {
  rival = node.rivals.get(choice - 1)
  grounds: List<(Refusal, Bool)> = [
    (:not_disputed, node.rivals.is_empty()),
    (:out_of_date, version != node.version),
    (:unknown_rival, choice > node.rivals.size),
  ]

  winner: Winner = if choice == 0 { :current } else { :rival(choice) }
  if @attempt(grounds, state => state.settle_line(name, node.id, version, winner)) {
    said = rival else node.said
    author = node.rival_authors.get(choice - 1) else node.author
    @model.trees[name].node(node.id) = Node {
      ..node,
      said,
      author,
      rivals: [],
      rival_authors: [],
      version: version + 1,
    }

    @model.changes.increment(name)
    @seen.add(if choice == 0 { "current won" } else { "rival won" })
  }
}

fn Run.remove_line(edit self, name: Str, node: Node, version: Int) {
  others = @model.trees[name].nodes.filter(other => other.id != node.id)
  grounds: List<(Refusal, Bool)> = [
    (:disputed, not node.rivals.is_empty()),
    (:out_of_date, version != node.version),
    (:block_not_empty, others.any(other => other.parent == node.id)),
    (:line_is_cited, others.any(other => other.said.cites_line(node.id))),
    (:line_is_cited, others.any(other => other.rivals.any(it => it.cites_line(node.id)))),
  ]

  if @attempt(grounds, state => state.edit_draft(name, draft => draft.remove(node.id, version))) {
    @model.trees[name].nodes = others
    @model.changes.increment(name)
    @seen.add("line removed")
  }
}

fn Run.remove_block(edit self, name: Str, node: Node, is_maintainer: Bool) {
  tree = copy @model.trees[name]
  inside = tree.nodes.filter(each => tree.assumptions(each.id).has(node.id))
  outside = tree.nodes.filter(each => not inside.has(each))
  said_outside = outside.flat_map(each => each.rivals + [each.said])
  is_disputed = inside.any(each => not each.rivals.is_empty())
  reading = @any_reading(name)
  grounds: List<(Refusal, Bool)> = [
    (:out_of_date, reading.changes != @model.changes[name]),
    (:not_a_block, node.said.why is not :assume),
    (:line_is_cited, said_outside.any(said => inside.any(each => said.cites_line(each.id)))),
    (:disputed, is_disputed and not is_maintainer),
  ]

  // Only the first ground that applies may be given.
  first = grounds.filter(ground => ground.1).first_items(1)
  is_removed = @attempt(first, state => {
    state.edit_draft(name, draft => draft.remove_block(node.id, reading.version, is_maintainer))
  })

  if not is_removed {
    @seen.add("block {first[0].0}")
    return
  }

  expect @state.version(name) == reading.version + 1
  @model.trees[name].nodes = outside
  @model.changes.increment(name)
  @seen.add(if inside.size == 1 { "empty block removed" } else { "full block removed" })
  if is_disputed { @seen.add("disputed block removed") }
}

fn Run.make_any_edit(edit self) {
  name = pick(edit @rng, names)
  tree = copy @model.trees.get(name) else return @add_theorem(name)
  (said, place) = (@any_said(tree), any_place(edit @rng, tree))
  if tree.nodes.is_empty() or (tree.nodes.size < 12 and @rng.below(5) == 0) {
    if @model.lacks_cited(said) {
      expect @insert(name, said, place) fails Refusal.unknown_theorem
    } else {
      _ = @insert(name, said, place)
    }

    return
  }

  node = pick(edit @rng, tree.nodes)
  version = max(node.version + pick(edit @rng, [-1, -1, 0, 0, 0, 0, 0, 1]), 1)
  match @rng.below(19) {
    0..=3 => @rewrite(name, node, version, said)
    4..=6 => @rewrite(name, node, version, Said { ..node.said, why: said.why })
    7 => for _ in 0..3 {  // Several people start from the same version.
      @rewrite(name, copy @model.trees[name].node(node.id), node.version, @any_said(tree))
    }
    8 | 9 => @move(name, node, place)
    10 | 11 => @remove_line(name, node, version)
    12 => @remove_theorem(name)
    13 | 14 => {
      assumptions = tree.nodes.filter(each => each.said.why is :assume)
      @remove_block(name, pick(edit @rng, assumptions + [node]), @rng.below(2) == 0)
    }
    15 => @rewrite(name, node, version, node.said)
    else => {
      disputed = tree.nodes.first_where(each => not each.rivals.is_empty()) else node
      seen = disputed.version + version - node.version
      @settle(name, disputed, seen, @rng.below(disputed.rivals.size + 2))
    }
  }
}

fn expect_wording(shown: WordingView, said: Said, tree: Tree) {
  expect parse(shown.formula) == said.formula
  match said.why {
    :assume => expect shown.reason == "assume"
    :premise => expect shown.reason == "premise"
    :theorem(name, links) => {
      expect shown.reason == "theorem {name} {numbers(links, tree)}".trim_end()
      expect shown.theorem == name and shown.cites == links
    }
    :inference(rule, links) => expect shown.reason
        == "{rule.name} {numbers(links, tree)}".trim_end()
      and shown.cites == links
  }
}

fn numbers(links: [Link], tree: Tree) -> Text {
  links
    .map(link => {
      last = tree.number(link.line)
      if link.assumption is some(first) { "{tree.number(first)}-{last}" } else { "{last}" }
    })
    .join(", ")
}

// The version has risen since the last reading if anything has changed, and is otherwise the same.
fn Run.read_version(edit self, name: Str) {
  now = Reading { version: views.theorem(@state, name).version, changes: @model.changes[name] }
  edit readings = @readings.get_or_insert(name, [Reading { version: 0, changes: 0 }])
  last = readings[readings.size - 1]
  if now == last { return }
  expect now.version > last.version and now.changes > last.changes
  readings.push(now)
}

fn Run.compare(edit self) {
  for name in names.filter(each => not @model.trees.has(each)) {
    expect views.theorem(@state, name) fails :no_such_theorem
  }

  for name in @model.trees.keys() { @read_version(name) }
  proved = @model.proved()
  for name, tree in @model.trees {
    shown = views.theorem(@state, name)
    expect shown.status == @model.status(name, proved)
    expect not (shown.status is :proved and tree.is_refuted())
    expect shown.premises.map(text => parse(text)) == tree.premises
    expect shown.conclusion == @model.conclusion(tree, proved).map(id => tree.number(id))
    expect shown.lines.map(line => line.id) == tree.order()
    expect @state.theorem(name).summary.cites == names.filter(other => tree.cites(other))
    expect @state.theorem(name).disputed_lines == tree.nodes.count(it => not it.rivals.is_empty())
    @seen.add(shown.status.name)

    for at, line in shown.lines {
      (status, rests_on): (Text, CauseView?) = match @model.blame(tree, line.id, proved) {
        none => ("valid", none)
        some(cause) if cause.line == at + 1 => ("wrong", none)
        some(cause) => ("unsupported", cause)
      }

      expect line.number == at + 1 and line.depth == tree.assumptions(line.id).size
      expect line.status == status and line.rests_on == rests_on
      expect (line.mistake is not none) == (status == "wrong")
      @seen.add("{status} {line.wording.value.rule}")

      node = tree.node(line.id)
      if node.said.why is :theorem(_, links) {
        @seen.add("{status} theorem of {links.size}")
        if links.any(link => link.assumption is not none) {
          @seen.add("{status} theorem of a block")
        }
      }

      expect line.version == node.version and line.rivals.size == node.rivals.size
      expect line.wording.value.author == node.author
      expect line.rivals.map(rival => rival.wording.value.author) == node.rival_authors
      expect_wording(line.wording.value, node.said, tree)
      for before, rival in line.rivals {
        expect rival.number == before + 1
        expect_wording(rival.wording.value, node.rivals[before], tree)
      }
    }
  }
}

// Starts from an empty State, and returns the kinds of thing that came up.
pub fn run(take state: State, seed: u64) -> Set<Text> {
  var run = Run { state, rng: random.new(seed) }
  for name in names { run.add_theorem(name) }
  run.compare()
  for _ in 0..118 {
    run.make_any_edit()
    run.compare()
  }

  run.seen
}
