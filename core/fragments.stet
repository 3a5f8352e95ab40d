// Checks that a template's fragments and the tags that include them fit together.

import graph
import ./problem { Label, Problem }
import ./tree { Fragment, Include, Node }

// Each name is defined once, each include matches its fragment, and no fragment includes itself.
internal type Fragments { by_name: Map<Str, read Fragment> }

pub fn check(nodes: [Node]) fails Problem { _ = collect(nodes) }

internal fn collect(nodes: [Node]) -> Fragments fails Problem {
  var fragments = Fragments { by_name: Map() }
  for node in nodes {
    if node is :fragment(fragment) {
      if fragments.by_name.get(fragment.name) is some(first) { fail defined_twice(first, fragment) }
      fragments.by_name[fragment.name] = fragment
    }
  }

  for include in includes_in(nodes) { fragments.check_include(include) }
  fragments.check_for_cycles()
  fragments
}

// `include` has to be from the tree that these fragments were collected from.
internal fn Fragments.target_of(self, include: Include) -> read Fragment {
  from self

  @by_name.get(include.name) else panic("collect has checked each include")
}

fn Fragments.check_include(self, include: Include) fails Problem {
  fragment = @by_name.get(include.name)
    else fail problem.at(include.tag, :bad_fragment, "there's no fragment named \"{include.name}\"")

  if include.arguments.size != fragment.parameters.size {
    wanted = fragment.parameters.size.with_noun("argument", "arguments")
    fail Problem {
      kind: :bad_fragment,
      message: "\"{include.name}\" takes {wanted}, but is given {include.arguments.size}",
      labels: [Label { span: include.tag }, Label { span: fragment.tag, note: "defined here" }],
    }
  }
}

fn Fragments.check_for_cycles(self) fails Problem {
  var edges = List<(Text, Text)>()
  for name, fragment in @by_name {
    for include in includes_in(fragment.body) { edges.push((name, include.name)) }
  }

  names: List<Text> = @by_name.map((name, _) => copy name)
  :cycle(cycle) = graph.dependency_order(names, edges) else return

  var labels = List<Label>()
  for i, name in cycle {
    next = cycle[(i + 1) % cycle.size]
    includes = includes_in(@by_name.get(name)?.body else panic("the cycle is of these fragments"))
    include = includes.first_where(each => each.name == next) else panic("the cycle has this edge")
    labels.push(Label { span: include.tag, note: "\"{name}\" includes \"{next}\"" })
  }

  fail Problem { kind: :bad_fragment, message: "\"{cycle[0]}\" includes itself", labels }
}

fn defined_twice(first: Fragment, second: Fragment) -> Problem {
  Problem {
    kind: :bad_fragment,
    message: "there are two fragments named \"{second.name}\"",
    labels: [Label { span: second.tag }, Label { span: first.tag, note: "first defined here" }],
  }
}

fn includes_in(nodes: [Node]) -> List<read Include> {
  var includes = List<read Include>()
  for node in nodes {
    match node {
      :literal(_) | :variable(_) | :comment(_) => {}
      :each(each) => {
        includes.append(includes_in(each.body))
        includes.append(includes_in(each.otherwise))
      }
      :choice(choice) => {
        for branch in choice.branches { includes.append(includes_in(branch.body)) }
        includes.append(includes_in(choice.otherwise))
      }
      :fragment(fragment) => includes.append(includes_in(fragment.body))
      :include(include) => includes.push(include)
    }
  }

  includes
}
