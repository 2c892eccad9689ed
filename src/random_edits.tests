// Makes random edits to the State and to a plain model, and compares all that's shown after each.
import random
import ./draft { Place }
import ./formula { Formula, Source, parse }
import ./inference { Rule }
import ./line { Justification, LineId, Link, Wording }
import ./model { Model, Node, Said, Tree, parts, replaced }
import ./samples
import ./state { State }
import ./views { CauseView, WordingView }

const names: List<Text> = ["a", "b", "c"]

// Random steps seldom add up to a proof, so most theorems start with one of these. Between them
// they use every rule. The last line is the statement, and the last proof's is false.
const first_drafts: List<Text> = [
  """
    A & B: assume
      A: and_elim 1
      B: and_elim 1
      B & A: and_intro 3 2
    A & B -> B & A: implies_intro 1-4
    """,
  """
    A | A: assume
      A: assume
        A: repeat 2
      A: or_elim 1 2-2 2-3
    A | A -> A: implies_intro 1-4
    """,
  """
    A & ~A: assume
      A & ~A: repeat 1
    ~(A & ~A): not_intro 1-2
    """,
  """
    ~~A: assume
      A: double_not 1
      A -> B: assume
        B: implies_elim 3 2
      (A -> B) -> B: implies_intro 3-4
    ~~A -> (A -> B) -> B: implies_intro 1-5
    """,
  """
    A: assume
      ~A: assume
        B: not_elim 1 2
      ~A -> B: implies_intro 2-3
    A -> ~A -> B: implies_intro 1-4
    """,
  """
    A: assume
    A | B: or_intro 1
    """,
]

// `seen` names the kinds of thing that came up, so that a test can tell that none is left out.
type Run { state: State, rng: random.Rng, model: Model = Model {}, seen: Set<Text> = Set() }

fn pick<T: Copy + Owned>(edit rng: random.Rng, choices: [T]) -> T {
  choices[rng.below(choices.size)]
}

fn wording(said: Said) -> Wording {
  source = Source(samples.grouped(said.formula)) catch _ { panic("a formula is too long") }
  Wording { source, justification: said.why, author: "ann" }
}

fn any_place(edit rng: random.Rng, tree: Tree) -> Place {
  var places: List<Place> = [:end, :end]
  for node in tree.nodes {
    places.extend([:before(node.id), :after(node.id)])
    if node.said.why is :assume { places.extend([:inside(node.id), :inside(node.id)]) }
  }

  pick(edit rng, places)
}

fn any_formula(edit rng: random.Rng, tree: Tree) -> Formula {
  if rng.below(3) == 0 { tree.statement } else { pick(edit rng, parts(tree.statement)) }
}

fn any_link(edit rng: random.Rng, tree: Tree) -> Link {
  line = pick(edit rng, tree.nodes).id
  match rng.below(8) {
    0 => Link { assumption: pick(edit rng, tree.nodes).id, line }
    1..=3 => Link { assumption: tree.assumptions(line).first(), line }
    else => Link { line }
  }
}

// Usually a step that fits its rule, though it may not be in reach of what it cites.
fn any_inference(edit rng: random.Rng, tree: Tree) -> Said {
  (rule, free) = (pick(edit rng, Rule.all), any_formula(edit rng, tree))
  var links = List<Link>()
  for _ in 0..pick(edit rng, [1, 30, 30]) {
    links = List.filled_by(rng.below(4), _ => any_link(edit rng, tree))
    given = tree.gives(rule, links, free).filter(formula => parts(formula).size <= 20)
    if not given.is_empty() {
      return Said { formula: pick(edit rng, given), why: :inference(rule, links) }
    }
  }

  Said { formula: free, why: :inference(rule, links) }
}

fn Run.any_said(edit self, tree: Tree) -> Said {
  formula = any_formula(edit @rng, tree)
  kind = @rng.below(10)
  if kind < 2 {
    cited = pick(edit @rng, names)
    instance = replaced(@model.trees[cited].statement, parse("~B"), parse("A"))
    return Said { formula: if kind == 0 { formula } else { instance }, why: :theorem(cited) }
  }

  if kind < 4 or tree.nodes.is_empty() { return Said { formula, why: :assume } }
  any_inference(edit @rng, tree)
}

fn Run.insert(edit self, name: Str, said: Said, place: Place) -> LineId {
  id = @state.edit_draft(name, draft => draft.insert(place, wording(said)))
  @model.trees[name].put(Node { id, said }, place)
  id
}

// The proof is a first draft, or a line that cites another theorem for the same statement.
fn Run.add_theorem(edit self, name: Str) {
  steps = samples.written(pick(edit @rng, first_drafts))
  cited = pick(edit @rng, names)
  other = copy @model.trees.get(cited)
  statement = other?.statement else steps[steps.size - 1].formula
  @state.add_theorem(name, Source(samples.grouped(statement)))
  @model.trees[name] = Tree { statement }
  if other is not none {
    _ = @insert(name, Said { formula: statement, why: :theorem(cited) }, :end)
    return
  }

  var ids = List<LineId>()
  for at, step in steps {
    why: Justification = if step.reason is :inference(rule, citations) {
      :inference(rule, citations.map(each => Link {
        assumption: each.assumption.map(first => ids[first]),
        line: ids[each.line],
      }))
    } else {
      :assume
    }

    block = steps[..at].find_last_where(earlier => earlier.level < step.level)
    place: Place = if block is some(first) { :inside(ids[first]) } else { :end }
    ids.push(@insert(name, Said { formula: step.formula, why }, place))
  }
}

fn Run.move(edit self, name: Str, node: Node, place: Place) {
  if place is :before(anchor) | :after(anchor) | :inside(anchor)
      and (anchor == node.id or @model.trees[name].assumptions(anchor).has(node.id)) {
    expect @state.edit_draft(name, draft => draft.move(node.id, place)) fails :into_itself
  } else {
    @state.edit_draft(name, draft => draft.move(node.id, place))
    @model.trees[name].put(node, place)
  }
}

fn Run.rewrite(edit self, name: Str, node: Node, said: Said) {
  if (said.why is :assume) != (node.said.why is :assume) { return }
  version = @state.draft(name).lines[@model.trees[name].number(node.id) - 1].version
  expect @state.rewrite_line(name, node.id, version, wording(said)) == :merged
  @model.trees[name].node(node.id).said = said
}

fn Run.make_any_edit(edit self) {
  name = pick(edit @rng, names)
  tree = copy @model.trees[name]
  (said, place) = (@any_said(tree), any_place(edit @rng, tree))
  if tree.nodes.is_empty() or (tree.nodes.size < 12 and @rng.below(3) == 0) {
    _ = @insert(name, said, place)
    return
  }

  node = pick(edit @rng, tree.nodes)
  match @rng.below(3) {
    0 => @rewrite(name, node, said)
    1 => @rewrite(name, node, Said { ..node.said, why: said.why })  // What cites it still fits.
    else => @move(name, node, place)
  }
}

fn expect_wording(shown: WordingView, said: Said, tree: Tree) {
  expect parse(shown.formula) == said.formula
  match said.why {
    :assume => expect shown.reason == "assume"
    :theorem(name) => expect shown.reason == "theorem {name}" and shown.theorem == name
    :inference(rule, links) => {
      numbers = links.map(link => {
        last = tree.number(link.line)
        if link.assumption is some(first) { "{tree.number(first)}-{last}" } else { "{last}" }
      })

      expect shown.reason == "{rule.name} {numbers.join(", ")}".trim_end() and shown.cites == links
    }
  }
}

fn Run.compare(edit self) {
  proved = @model.proved()
  for name, tree in @model.trees {
    shown = views.theorem(@state, name)
    expect shown.status == @model.status(name, proved)
    expect shown.conclusion == tree.conclusion().map(id => tree.number(id))
    expect shown.lines.map(line => line.id) == tree.order()
    expect @state.theorem(name).summary.cites == names.filter(other => tree.cites(other))
    @seen.add(shown.status.name)

    for at, line in shown.lines {
      (status, rests_on): (Text, CauseView?) = match @model.blame(tree, line.id, proved) {
        none => ("valid", none)
        some(cause) if cause.line == at + 1 => ("wrong", none)
        some(cause) => ("unsupported", cause)
      }

      expect line.number == at + 1 and line.depth == tree.assumptions(line.id).size
      expect line.status == status and line.rests_on == rests_on
      expect (line.mistake is not none) == (status == "wrong")
      expect_wording(line.wording.value, tree.node(line.id).said, tree)
      @seen.add("{status} {line.wording.value.rule}")
    }
  }
}

// Starts from an empty State, and returns the kinds of thing that came up.
pub fn run(take state: State, seed: u64) -> Set<Text> {
  var run = Run { state, rng: random.new(seed) }
  for name in names { run.add_theorem(name) }
  run.compare()
  for _ in 0..60 {
    run.make_any_edit()
    run.compare()
  }

  run.seen
}
