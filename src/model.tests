// A plain model of the collection, for random_edits.tests to compare the State with. It keeps a
// tree where the code keeps levels, and works everything out afresh by recursion.
import ./collection { Verdict }
import ./draft { Place }
import ./formula { Formula }
import ./inference { Rule }
import ./line { Justification, LineId, Link }
import ./views { CauseView }

pub data Said { formula: Formula, why: Justification }

pub data Node {
  id: LineId,
  parent: LineId? = none,
  said: Said,
  author: Text = "ann",
  rivals: List<Said> = [],
  rival_authors: List<Text> = [],
  version: Int = 1,
}

// Siblings are in their order. A node's position among the others means nothing.
pub data Tree { premises: List<Formula> = [], statement: Formula, nodes: List<Node> = [] }

// `changes` counts all that's been done under each name, whichever theorem had it.
pub data Model { trees: Map<Text, Tree> = Map(), changes: Map<Text, Int> = Map() }

pub fn Tree.node(self, id: LineId) -> edit Node { @nodes[@position(id)] }

fn Tree.position(self, id: LineId) -> Size {
  @nodes.find_where(node => node.id == id) else panic("the model has no such line")
}

pub fn Tree.order(self, parent: LineId? = none) -> List<LineId> {
  var ids = List<LineId>()
  for node in @nodes {
    if node.parent == parent { ids += [node.id] + @order(node.id) }
  }

  ids
}

pub fn Tree.number(self, id: LineId) -> Int { (@order().find(id) else panic("a line is lost")) + 1 }

// The assumptions in force at a line, innermost first.
pub fn Tree.assumptions(self, id: LineId) -> List<LineId> {
  node = @node(id)
  outer: List<LineId> = if node.parent is some(parent) { @assumptions(parent) } else { [] }
  if node.said.why is :assume { [id] + outer } else { outer }
}

pub fn Tree.put(edit self, take node: Node, place: Place) {
  @nodes.retain(other => other.id != node.id)
  (at, parent): (Int, LineId?) = match place {
    :end => (@nodes.size, none)
    :inside(id) => (@nodes.size, id)
    :before(id) => (@position(id), @node(id).parent)
    :after(id) => (@position(id) + 1, @node(id).parent)
  }

  @nodes.insert(at, Node { ..node, parent })
}

fn Tree.can_cite(self, id: LineId, link: Link) -> Bool {
  (open, behind) = (@assumptions(id), @assumptions(link.line))
  if @number(link.line) >= @number(id) { return false }
  first = link.assumption else return behind.all(each => open.has(each))
  behind.first() == first and not open.has(first) and behind[1..].all(each => open.has(each))
}

// All that README.md's table lets a rule give. `free` is the part that the author may choose.
pub fn Tree.gives(self, rule: Rule, links: [Link], free: Formula) -> List<Formula> {
  cited = links.map(link => {
    (link.assumption.map(id => copy @node(id).said.formula), copy @node(link.line).said.formula)
  })

  match (rule, cited[..]) {
    (:repeat, [(none, a)]) => [a]
    (:and_intro, [(none, a), (none, b)]) => [:conjunction(a, b), :conjunction(b, a)]
    (:and_elim, [(none, :conjunction(a, b))]) => [a, b]
    (:or_intro, [(none, a)]) => [:disjunction(a, free), :disjunction(free, a)]
    (:or_elim, [(none, :disjunction(a, b)), (some(x), c), (some(y), d)])
      if c == d and ((x == a and y == b) or (x == b and y == a)) => [c]
    (:implies_intro, [(some(a), b)]) => [:implication(a, b)]
    (:implies_elim, [(none, :implication(a, b)), (none, x)]) if x == a => [b]
    (:implies_elim, [(none, x), (none, :implication(a, b))]) if x == a => [b]
    (:not_intro, [(some(a), :conjunction(b, :negation(x)))]) if x == b => [:negation(a)]
    (:not_intro, [(some(a), :conjunction(:negation(x), b))]) if x == b => [:negation(a)]
    (:not_elim, [(none, a), (none, :negation(x))]) if x == a => [free]
    (:not_elim, [(none, :negation(x)), (none, a)]) if x == a => [free]
    (:double_not, [(none, :negation(:negation(a)))]) => [a]
    else => []
  }
}

// A formula and all the formulas inside it.
pub fn parts(formula: Formula) -> List<Formula> {
  inner: List<Formula> = match formula {
    :atom(_) => []
    :negation(a) => parts(a)
    :conjunction(a, b) | :disjunction(a, b) | :implication(a, b) => parts(a) + parts(b)
  }

  inner + [formula]
}

// The theorems in these tests have no atoms but A and B.
pub fn replaced(formula: Formula, a: Formula, b: Formula) -> Formula {
  match formula {
    :atom(name) => if name == "A" { a } else { b }
    :negation(x) => :negation(replaced(x, a, b))
    :conjunction(x, y) => :conjunction(replaced(x, a, b), replaced(y, a, b))
    :disjunction(x, y) => :disjunction(replaced(x, a, b), replaced(y, a, b))
    :implication(x, y) => :implication(replaced(x, a, b), replaced(y, a, b))
  }
}

// All that a theorem gives from these citations, if each atom is a part of them or of `free`.
pub fn Tree.derives(self, theorem: Tree, links: [Link], free: Formula) -> List<Formula> {
  if links.size != theorem.premises.size { return [] }
  cited: List<Formula> = links.map(link => {
    reached = copy @node(link.line).said.formula
    if link.assumption is some(id) {
      Formula.implication(@node(id).said.formula, reached)
    } else {
      reached
    }
  })

  var choices = List<Formula>(), given = List<Formula>()
  for part in (cited + [free]).flat_map(each => parts(each)) { choices.push_unique(part) }
  for a in choices {
    for b in choices {
      needed = theorem.premises.map(premise => replaced(premise, a, b))
      if needed == cited or (cited.size == 2 and needed == cited.reversed()) {
        given.push(replaced(theorem.statement, a, b))
      }
    }
  }

  given
}

pub fn Model.is_wrong(self, tree: Tree, id: LineId) -> Bool {
  Said { formula, why } = tree.node(id).said
  match why {
    :assume => false
    :premise => not tree.premises.has(formula)
    :theorem(name, links) => not links.all(link => tree.can_cite(id, link))
      or not tree.derives(@trees[name], links, formula).has(formula)
    :inference(rule, links) => not links.all(link => tree.can_cite(id, link))
      or not parts(formula).any(free => tree.gives(rule, links, free).has(formula))
  }
}

// The first wrong step, or theorem that isn't `trusted`, among this line and all that it rests on.
pub fn Model.blame(self, tree: Tree, id: LineId, trusted: [Text]) -> CauseView? {
  if @is_wrong(tree, id) { return CauseView { line: tree.number(id) } }
  match tree.node(id).said.why {
    :assume | :premise => none
    :theorem(name, _) if not trusted.has(name) => CauseView { theorem: name }
    :inference(_, links) | :theorem(_, links) =>
      links.filter_map(link => @blame(tree, link.line, trusted)).first()
  }
}

fn is_true(formula: Formula, a: Bool, b: Bool) -> Bool {
  match formula {
    :atom(name) => if name == "A" { a } else { b }
    :negation(x) => not is_true(x, a, b)
    :conjunction(x, y) => is_true(x, a, b) and is_true(y, a, b)
    :disjunction(x, y) => is_true(x, a, b) or is_true(y, a, b)
    :implication(x, y) => not is_true(x, a, b) or is_true(y, a, b)
  }
}

// Whether some row of the truth table has true premises and a false statement.
pub fn Tree.is_refuted(self) -> Bool {
  [false, true].any(a => [false, true].any(b => {
    @premises.all(premise => is_true(premise, a, b)) and not is_true(@statement, a, b)
  }))
}

// Of the lines outside every block that state the theorem, this is the last that's valid, or else
// the last that depends on no wrong step, or else the last.
pub fn Model.conclusion(self, tree: Tree, proved: [Text]) -> LineId? {
  stated = tree.order().filter(id => {
    tree.assumptions(id).is_empty() and tree.node(id).said.formula == tree.statement
  })

  valid = stated.filter(id => @blame(tree, id, proved) is none)
  faultless = stated.filter(id => @blame(tree, id, @trees.keys()) is none)
  (stated + faultless + valid).last()
}

pub fn Said.cites(self, name: Str) -> Bool { @why is :theorem(cited, _) and cited == name }

pub fn Said.cites_line(self, id: LineId) -> Bool {
  @why is :inference(_, links) | :theorem(_, links)
    and links.any(link => link.line == id or link.assumption == id)
}

pub fn Tree.cites(self, name: Str) -> Bool { @nodes.any(node => node.said.cites(name)) }

pub fn Model.lacks_cited(self, said: Said) -> Bool {
  said.why is :theorem(name, _) and not @trees.has(name)
}

// The other theorems in whose proofs a line or a rival cites this one.
pub fn Model.citers(self, name: Str) -> List<Text> {
  @trees.keys().filter(other => {
    other != name and @trees[other].nodes.any(node => {
      node.said.cites(name) or node.rivals.any(rival => rival.cites(name))
    })
  })
}

fn Model.reaches(self, from: Str, to: Str, steps: Int) -> Bool {
  steps > 0 and @trees.keys().any(next => {
    @trees[from].cites(next) and (next == to or @reaches(next, to, steps - 1))
  })
}

pub fn Model.status(self, name: Str, proved: [Text]) -> Verdict {
  tree = @trees[name]
  if @reaches(name, name, @trees.size) { return :circular }
  last = @conclusion(tree, proved) else return :unfinished
  if @blame(tree, last, proved) is none { return :proved }
  if @blame(tree, last, @trees.keys()) is none { :waiting } else { :flawed }
}

pub fn Model.proved(self) -> List<Text> {
  var proved = List<Text>()
  loop {
    more = @trees.keys().filter(name => @status(name, proved) is :proved)
    if more == proved { return proved }
    proved = more
  }
}
