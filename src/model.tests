// Runs generated edits on the State and on a plain model, and compares all that's shown after each.
// The model keeps a tree where the code keeps levels, and works everything out afresh by recursion.
import random
import ./collection { Verdict }
import ./draft { Place }
import ./formula { Source }
import ./line { Justification, LineId, Link, Wording }
import ./state { State }
import ./views

// Every theorem states "A -> A". With so few formulas and rules, many random steps are right.
const names: List<Text> = ["a", "b", "c"]
const formulas: List<Text> = ["A", "A", "A -> A", "A -> A", "B"]

data Node { id: LineId, parent: LineId?, formula: Text, why: Justification }

// Siblings are in their order. A node's position among the others means nothing.
data Tree { nodes: List<Node> = [] }
type Model = Map<Text, Tree>

fn Tree.node(self, id: LineId) -> Node { @nodes[@position(id)] }

fn Tree.position(self, id: LineId) -> Size {
  @nodes.find_where(node => node.id == id) else panic("the model has no such line")
}

fn Tree.order(self, parent: LineId? = none) -> List<LineId> {
  @nodes.filter(node => node.parent == parent).flat_map(node => [node.id] + @order(node.id))
}

fn Tree.number(self, id: LineId) -> Int { (@order().find(id) else panic("a line is lost")) + 1 }

// The assumptions in force at a line, innermost first.
fn Tree.assumptions(self, id: LineId) -> List<LineId> {
  node = @node(id)
  outer: List<LineId> = if node.parent is some(parent) { @assumptions(parent) } else { [] }
  if node.why is :assume { [id] + outer } else { outer }
}

fn Tree.put(edit self, take node: Node, place: Place) {
  @nodes.retain(other => other.id != node.id)
  (at, parent): (Int, LineId?) = match place {
    :end => (@nodes.size, none)
    :inside(id) => (@nodes.size, id)
    :before(id) => (@position(id), @node(id).parent)
    :after(id) => (@position(id) + 1, @node(id).parent)
  }

  @nodes.insert(at, Node { ..node, parent })
}

fn Tree.is_wrong(self, id: LineId) -> Bool {
  (node, open) = (@node(id), @assumptions(id))
  match node.why {
    :assume => false
    :theorem(_) => node.formula != "A -> A"
    :inference(:repeat, [Link { assumption: none, line }]) => @number(line) >= @number(id)
      or @node(line).formula != node.formula
      or @assumptions(line).any(each => not open.has(each))
    :inference(:implies_intro, [Link { assumption: some(first), line }]) => @number(line)
        >= @number(id)
      or node.formula != "{@node(first).formula} -> {@node(line).formula}"
      or @assumptions(line).first() != first
      or open.has(first)
      or @assumptions(line)[1..].any(each => not open.has(each))
    else => true
  }
}

// Whether a line rests on no wrong step, and only on theorems that are `trusted`.
fn Tree.is_valid(self, id: LineId, trusted: [Text]) -> Bool {
  not @is_wrong(id) and match @node(id).why {
    :assume => true
    :theorem(name) => trusted.has(name)
    :inference(_, links) => links.all(link => @is_valid(link.line, trusted))
  }
}

fn Tree.conclusion(self) -> LineId? {
  @order().filter(id => @assumptions(id).is_empty() and @node(id).formula == "A -> A").last()
}

fn reaches(model: Model, from: Str, to: Str, steps: Int) -> Bool {
  steps > 0 and model[from].nodes.any(node => {
    node.why is :theorem(next) and (next == to or reaches(model, next, to, steps - 1))
  })
}

fn model_status(model: Model, name: Str, proved: [Text]) -> Verdict {
  if reaches(model, name, name, names.size) { return :circular }
  last = model[name].conclusion() else return :unfinished
  if not model[name].is_valid(last, names) { return :flawed }
  if model[name].is_valid(last, proved) { :proved } else { :waiting }
}

fn expect_agreement(state: State, model: Model) -> List<Verdict> {
  var proved = List<Text>()
  for _ in names {
    proved = names.filter(name => model_status(model, name, proved) is :proved)
  }

  for name, tree in model {
    shown = views.theorem(state, name)
    expect shown.status == model_status(model, name, proved)
    expect shown.conclusion == tree.conclusion().map(id => tree.number(id))
    expect shown.lines.map(line => line.id) == tree.order()
    for line in shown.lines {
      expect line.depth == tree.assumptions(line.id).size
      expect (line.status == "wrong") == tree.is_wrong(line.id)
      expect (line.status == "valid") == tree.is_valid(line.id, proved)
      if tree.node(line.id).why is :inference(:repeat, [link]) {
        expect line.wording.value.reason == "repeat {tree.number(link.line)}"
      }
    }
  }

  names.map(name => state.verdict(name))
}

fn pick<T: Copy + Owned>(edit rng: random.Rng, choices: [T]) -> T {
  choices[rng.below(choices.size)]
}

fn any_place(edit rng: random.Rng, tree: Tree) -> Place {
  var places: List<Place> = [:end, :end]
  for node in tree.nodes {
    places.extend([:before(node.id), :after(node.id)])
    if node.why is :assume { places.extend([:inside(node.id), :inside(node.id)]) }
  }

  pick(edit rng, places)
}

fn any_wording(edit rng: random.Rng, tree: Tree) -> Wording {
  var why = Justification.assume
  if not tree.nodes.is_empty() {
    (first, line) = (pick(edit rng, tree.nodes).id, pick(edit rng, tree.nodes).id)
    own_block = tree.assumptions(line).first() else first
    why = match rng.below(12) {
      0 => :theorem(pick(edit rng, names))
      1 => :inference(:implies_intro, [Link { assumption: first, line }])
      2..=5 => :inference(:implies_intro, [Link { assumption: own_block, line }])
      6..=8 => :inference(:repeat, [Link { line }])
      else => :assume
    }
  }

  Wording { source: Source(pick(edit rng, formulas)), justification: why, author: "ann" }
}

fn make_any_edit(edit rng: random.Rng, edit state: State, name: Str, edit tree: Tree) {
  (wording, place) = (any_wording(edit rng, tree), any_place(edit rng, tree))
  (formula, why) = (wording.source.text, wording.justification)
  if tree.nodes.size < 2 + rng.below(8) {
    id = state.edit_draft(name, draft => draft.insert(place, wording))
    return tree.put(Node { id, parent: none, formula, why }, place)
  }

  node = copy pick(edit rng, tree.nodes)
  if rng.below(2) == 0 and (why is :assume) == (node.why is :assume) {
    version = state.draft(name).lines[tree.number(node.id) - 1].version
    expect state.edit_draft(name, draft => draft.rewrite(node.id, version, wording)) == :merged
    at = tree.position(node.id)
    tree.nodes[at] = Node { ..node, formula, why }
  } else if place is :before(anchor) | :after(anchor) | :inside(anchor)
      and (anchor == node.id or tree.assumptions(anchor).has(node.id)) {
    expect state.edit_draft(name, draft => draft.move(node.id, place)) fails :into_itself
  } else {
    state.edit_draft(name, draft => draft.move(node.id, place))
    tree.put(node, place)
  }
}

// Starts from an empty State, and returns the statuses that came up.
pub fn run_edits(take state: State, seed: u64) -> List<Verdict> {
  var rng = random.new(seed), model = Model(), seen = List<Verdict>()
  for name in names {
    state.add_theorem(name, Source("A -> A"))
    model[name] = Tree {}
  }

  for _ in 0..60 {
    name = pick(edit rng, names)
    make_any_edit(edit rng, edit state, name, edit model[name])
    for verdict in expect_agreement(state, model) { seen.push_unique(verdict) }
  }

  seen
}
