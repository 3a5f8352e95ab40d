// Checks that a template's fragments and the tags that include them fit together.

import graph
import ./problem { Label, Problem }
import ./tree { Fragment, Include, Node, lie_in }

type ByName = Map<Str, read Fragment>

// Each name is defined once, each include matches its fragment, and no fragment includes itself.
internal type Fragments { by_name: ByName, internal readonly tree: ProofOnly<List<Node>> }
  claim every name: Text { @by_name.get(name) == definition(@tree, name) }
  claim are_matched(@tree, @tree)

pub fn check(nodes: [Node]) fails Problem { _ = collect(nodes) }

internal fn collect(nodes: [Node]) -> Fragments fails Problem {
  claim if succeeds { result.tree == nodes }
  claim if fails Problem(problem) { problem.kind == :bad_fragment }
  claim if fails Problem(problem) {
    every source: List<u8> {
      if lie_in(nodes, source) { problem.lies_in(source) }
    }
  }

  claim terminates

  var by_name: ByName = Map()
  for i, node in nodes {
    invariant every name: Text { by_name.get(name) == definition(nodes[..i], name) }

    if node is :fragment(fragment) {
      if by_name.get(fragment.name) is some(first) { fail defined_twice(first, fragment) }
      by_name[fragment.name] = fragment
    }
  }

  for include in includes_in(nodes) { check_include(by_name, include) }
  check_for_cycles(by_name)
  Fragments { by_name, tree: proof_only(nodes) }
}

internal fn Fragments.target_of(self, include: Include) -> read Fragment {
  from self
  proved require is_matched(@tree, include)

  claim definition(@tree, include.name) == result and are_matched(@tree, result.body)

  @by_name[include.name]
}

fn check_include(by_name: ByName, include: Include) fails Problem {
  fragment = by_name.get(include.name)
    else fail problem.at(include.tag, :bad_fragment, "there's no fragment named \"{include.name}\"")

  if include.arguments.size != fragment.parameters.size {
    wanted = fragment.parameters.size.with_noun("argument", "arguments")
    fail Problem {
      kind: :bad_fragment,
      message: "\"{include.name}\" takes {wanted}, but is given {include.arguments.size}",
      labels: [Label { span: include.tag }, Label { span: fragment.tag, note: "defined here" }],
    }
  }
}

fn check_for_cycles(by_name: ByName) fails Problem {
  claim if fails Problem(problem) { problem.kind == :bad_fragment }
  claim if fails Problem(problem) {
    every source: List<u8> {
      if bodies_lie_in(by_name, source) { problem.lies_in(source) }
    }
  }

  // The graph is of positions, since a long name would be copied for each include under it.
  fragments = by_name.values()
  var edges = List<(Int, Int)>()
  for from, fragment in fragments {
    for include in includes_in(fragment.body) {
      if by_name.position(include.name) is some(to) { edges.push((from, to)) }
    }
  }

  positions = List.filled_by(fragments.size, i => i)
  :cycle(found) = graph.dependency_order(positions, edges) else return
  cycle = found.map(position => fragments.get(position) else not_a_cycle())
  if cycle.is_empty() { not_a_cycle() }

  var labels = List<Label>()
  for i, fragment in cycle {
    next = cycle[(i + 1) % cycle.size].name
    include = includes_in(fragment.body).first_where(each => each.name == next) else not_a_cycle()
    labels.push(Label { span: include.tag, note: "\"{fragment.name}\" includes \"{next}\"" })
  }

  fail Problem { kind: :bad_fragment, message: "\"{cycle[0].name}\" includes itself", labels }
}

// The graph library has no claims, so this can't be proved to be out of reach.
fn not_a_cycle() -> never {
  panic("dependency_order returns a cycle of the edges that it's given")
}

fn defined_twice(first: Fragment, second: Fragment) -> Problem {
  Problem {
    kind: :bad_fragment,
    message: "there are two fragments named \"{second.name}\"",
    labels: [Label { span: second.tag }, Label { span: first.tag, note: "first defined here" }],
  }
}

fn includes_in(nodes: [Node]) -> List<read Include> {
  claim every tree: List<Node> {
    if all_matched(tree, result) { are_matched(tree, nodes) }
  }

  claim every source: List<u8> {
    if lie_in(nodes, source) { tags_lie_in(result, source) }
  }

  var includes = List<read Include>()
  for i, node in nodes {
    match node {
      :literal(_) | :variable(_) | :comment(_) => {}
      :each(each) => {
        includes.append(includes_in(each.body))
        includes.append(includes_in(each.otherwise))
      }
      :choice(choice) => {
        for j, branch in choice.branches {
          invariant every tree: List<Node> {
            if all_matched(tree, includes) {
              are_matched(tree, nodes[..i])
                and choice.branches[..j].all(done => are_matched(tree, done.body))
            }
          }

          invariant every source: List<u8> {
            if lie_in(nodes, source) { tags_lie_in(includes, source) }
          }

          includes.append(includes_in(branch.body))
        }

        includes.append(includes_in(choice.otherwise))
      }
      :fragment(fragment) => includes.append(includes_in(fragment.body))
      :include(include) => includes.push(include)
    }
  }

  includes
}

spec fn all_matched(tree: [Node], includes: [read Include]) -> Bool {
  every include in includes { is_matched(tree, include) }
}

spec fn tags_lie_in(includes: [read Include], source: [u8]) -> Bool {
  every include in includes { include.tag.lies_in(source) }
}

spec fn bodies_lie_in(by_name: ByName, source: [u8]) -> Bool {
  every _, fragment in by_name { lie_in(fragment.body, source) }
}

// The fragment that a name stands for.
internal spec fn definition(tree: [Node], name: Str) -> Fragment? {
  claim if result is some(fragment) { tree.has(:fragment(fragment)) }

  last = tree.last() else return none
  if last is :fragment(fragment) and fragment.name == name { return fragment }
  definition(tree[..tree.size - 1], name)
}

// The include has a fragment in `tree`, and an argument for each of its parameters.
internal spec fn is_matched(tree: [Node], include: Include) -> Bool {
  definition(tree, include.name) is some(fragment)
    and fragment.parameters.size == include.arguments.size
}

internal spec fn are_matched(tree: [Node], nodes: [Node]) -> Bool {
  every node in nodes { is_matched_in(tree, node) }
}

internal spec fn is_matched_in(tree: [Node], node: Node) -> Bool {
  match node {
    :literal(_) | :variable(_) | :comment(_) => true
    :each(each) => are_matched(tree, each.body) and are_matched(tree, each.otherwise)
    :choice(choice) => choice.branches.all(branch => are_matched(tree, branch.body))
      and are_matched(tree, choice.otherwise)
    :fragment(fragment) => are_matched(tree, fragment.body)
    :include(include) => is_matched(tree, include)
  }
}
