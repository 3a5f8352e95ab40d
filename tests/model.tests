// A slow, plain version of the inference and the comparison. It spells each value out as text, such
// as "l[3].t" for the field t of the item of the third loop, and passes its guards down as a list.

import random
import templateshape {
  Comparison, Condition, DataPath, Label, Node, Problem, ProblemKind, Record, Shape, Span, analyze,
  parse,
}
import ./samples { sample_template, sample_values, vary_fields }

// The kind is "flag" for a use that accepts anything.
table Role  | kind: Str | note: Str {
  printed   | "text"    | "printed as text"
  defaulted | "text"    | "printed as text"
  looped    | "list"    | "looped over as a list"
  opened    | "record"  | "used as a record"
  compared  | "text"    | "compared as text"
  tested    | "flag"    | "tested"
  passed    | "flag"    | "passed to a fragment"
}

data Use { path: Text, kind: Text, is_safe: Bool, label: Label }

// `right` is a path, or text in its quotes. It's reached once there have been `after` uses.
data Compared { left: Text, right: Text, label: Label, after: Int }

// An include that's being followed, and the argument of each parameter that no loop hides.
data Call { tag: Span, arguments: Map<Text, DataPath> }

data Scope {
  variables: Map<Text, Text> = Map(),
  guards: List<Text> = [],
  includes: List<Call> = [],
}

type Model {
  tree: List<Node>,
  uses: List<Use> = [],
  comparisons: List<Compared> = [],
  loops: Int = 0,
  most_operands: Int = 0,
  most_includes: Int = 0,
}

fn Scope.value(self, names: [Text]) -> Text {
  ([@variables.get(names[0]) else ".{names[0]}"] + names[1..]).join(".")
}

// Goes outward from a use, one include at a time. `depth` counts the includes around `reached`.
fn Scope.passed_at(self, path: DataPath) -> Span? {
  var reached = copy path, depth = @includes.size
  while @includes.get(depth - 1)?.arguments.get(reached.names[0]) is some(argument) {
    reached = argument
    depth -= 1
    if reached.names.size > 1 { break }
  }

  if 0 < depth < @includes.size { reached.span } else { none }
}

fn Scope.label(self, span: Span, note: Str, followed: DataPath) -> Label {
  Label { span, note, included_at: @includes.first()?.tag, passed_at: @passed_at(followed) }
}

fn Scope.given(self, condition: Condition, outcome: Bool) -> Scope {
  Scope { ..self, guards: @guards + @shown_by(condition, outcome) }
}

fn Scope.shown_by(self, condition: Condition, outcome: Bool) -> List<Text> {
  match condition {
    :test_of(path) => if outcome { [@value(path.names)] } else { [] }
    :compared(comparison) => match (comparison.sign, outcome) {
      (:equal, true) | (:unequal, false) => paths_in(comparison).map(path => @value(path.names))
      else => []
    }
    :negated(inner) => @shown_by(inner, not outcome)
    :all_of(operands) | :any_of(operands) => {
      shown = operands.map(operand => @shown_by(operand, outcome))
      is_each = (condition is :all_of(_)) == outcome
      shown
        .flat_map(values => copy values)
        .filter(value => is_each or shown.all(values => values.has(value)))
    }
  }
}

fn paths_in(comparison: Comparison) -> List<DataPath> {
  if comparison.right is :path(right) { [comparison.left, right] } else { [comparison.left] }
}

fn Model.note(edit self, path: DataPath, last_role: Role, scope: Scope) {
  for size in 1..=path.names.size {
    value = scope.value(path.names[..size])
    role = if size < path.names.size { Role.opened } else { last_role }
    span = Span { ..path.span, end: path.span.start + path.names[..size].join(".").size }
    without_loops = copy value.bytes.filter(byte => not byte.is_digit()).utf8_lossy()
    @uses.push(Use {
      path: without_loops,
      kind: role.kind,
      is_safe: role.kind == "flag" or role is :compared | :defaulted or scope.guards.has(value),
      label: scope.label(span, role.note, path),
    })
  }
}

fn Model.test(edit self, condition: Condition, outer: Scope) {
  match condition {
    :test_of(path) => @note(path, :tested, outer)
    :compared(comparison) => {
      @note(comparison.left, :compared, outer)
      left = copy @uses[@uses.size - 1].path
      (right, span) = match comparison.right {
        :quoted(quoted) => ("\"{quoted.text}\"", quoted.span)
        :path(path) => {
          @note(path, :compared, outer)
          (copy @uses[@uses.size - 1].path, path.span)
        }
      }

      label = outer.label(span, "compared as text", comparison.left)
      @comparisons.push(Compared { left, right, label, after: @uses.size })
    }
    :negated(inner) => @test(inner, outer)
    :all_of(operands) | :any_of(operands) => {
      @most_operands = max(@most_operands, operands.size)
      var scope = copy outer
      for operand in operands {
        @test(operand, scope)
        scope = scope.given(operand, condition is :all_of(_))
      }
    }
  }
}

fn Model.walk(edit self, nodes: [Node], scope: Scope) {
  for node in nodes {
    var inner = copy scope
    match node {
      :literal(_) | :comment(_) | :fragment(_) => {}
      :variable(variable) => @note(
        variable.path,
        if variable.fallback is not none { :defaulted } else { :printed },
        scope,
      )
      :each(each) => {
        @note(each.list, :looped, scope)
        @loops += 1
        inner.variables[each.variable] = "{scope.value(each.list.names)}[{@loops}]"
        if edit inner.includes.last() is some(call) { call.arguments.swap_remove(each.variable) }
        @walk(each.body, inner)
        @walk(each.otherwise, scope)
      }
      :choice(choice) => {
        for branch in choice.branches {
          @test(branch.condition, inner)
          @walk(branch.body, inner.given(branch.condition, true))
          inner = inner.given(branch.condition, false)
        }

        @walk(choice.otherwise, inner)
      }
      :include(include) => for definition in copy @tree {
        if definition is :fragment(fragment) and fragment.name == include.name {
          var call = Call { tag: include.tag, arguments: Map() }
          inner.variables = Map()
          for i, argument in include.arguments {
            @note(argument, :passed, scope)
            inner.variables[fragment.parameters[i]] = scope.value(argument.names)
            call.arguments[fragment.parameters[i]] = argument
          }

          inner.includes.push(call)
          @most_includes = max(@most_includes, inner.includes.size)
          @walk(fragment.body, inner)
        }
      }
    }
  }
}

// A problem without its message.
data Report { kind: ProblemKind, path: Text, labels: List<Label> }

fn report_of(problem: Problem) -> Report {
  Report { kind: problem.kind, path: ".{problem.path else "none"}", labels: problem.labels }
}

// The first use that can't share its path with an earlier one.
fn Model.conflict(self) -> Report? {
  uses = @uses.filter(use => use.kind != "flag")
  for i, later in uses {
    if uses[..i].first_where(use => use.path == later.path and use.kind != later.kind)
        is some(earlier) {
      return Report { kind: :conflict, path: later.path, labels: [earlier.label, later.label] }
    }
  }

  none
}

fn Model.shape(self, path: Str) -> Shape {
  uses = @uses.filter(use => use.path == path)
  kinds = Set.of(uses.map(use => use.kind).filter(kind => kind != "flag")).keys()
  shape: Shape = match kinds {
    [] => :flag
    ["text"] => :text
    ["list"] => :list(@shape("{path}[]"))
    ["record"] => :record(@record(path))
    else => panic("the conflict at {path} wasn't reported")
  }

  if uses.all(use => use.is_safe) { :optional(shape) } else { shape }
}

fn Model.record(self, path: Str) -> Record {
  var fields = Map<Text, Shape>()
  for use in @uses {
    if use.path.strip_prefix("{path}.") is some(name)
        and not name.has('.')
        and not name.has('[')
        and not fields.has(name) {
      fields[name] = @shape(use.path)
    }
  }

  Record { fields }
}

fn model_of(source: Str) -> Model {
  tree = parse(source)
  var model = Model { tree }
  model.walk(tree, Scope {})
  model
}

test "the shape and the conflicts are those of the plain model" (seed: u64) {
  source = sample_template(seed)
  model = model_of(source)
  template = analyze(source) catch problem {
    expect report_of(problem) == model.conflict()
    return
  }

  expect model.conflict() is none and template.shape == model.record("")
}

data Offer { kind: Text, is_optional: Bool, values: List<Text>? = none }

// Spells out each path that's provided.
fn add_offers(edit offers: Map<Text, Offer>, path: Str, shape: Shape, is_optional: Bool) {
  match shape {
    :optional(inner) => add_offers(edit offers, path, inner, true)
    :flag => offers[path] = Offer { kind: "flag", is_optional }
    :text => offers[path] = Offer { kind: "text", is_optional }
    :one_of(listed) => offers[path] = Offer { kind: "text", is_optional, values: listed.keys() }
    :list(item) => {
      offers[path] = Offer { kind: "list", is_optional }
      add_offers(edit offers, "{path}[]", item, false)
    }
    :record(record) => {
      offers[path] = Offer { kind: "record", is_optional }
      for name, field in record.fields { add_offers(edit offers, "{path}.{name}", field, false) }
    }
  }
}

// The disagreement that a use is a cause of, if any.
fn Model.blame(self, use: Use, offers: Map<Text, Offer>) -> ProblemKind? {
  uses = @uses.filter(other => other.path == use.path)
  offer = offers.get(use.path) else {
    // Below a path that's missing or of the wrong kind, nothing more is said.
    if use.path.ends_with("[]") or offers.get(use.path.cut_last('.').0)?.kind != "record" {
      return none
    }

    return if uses.all(other => other.is_safe) { :never_provided } else { :missing }
  }

  if uses.any(other => other.kind != "flag" and other.kind != offer.kind) {
    return if use.kind != "flag" { :wrong_kind } else { none }
  }

  if offer.is_optional and not use.is_safe { :may_be_absent } else { none }
}

// The values of the samples that a side may have, or none if it isn't text.
fn values_of(side: Str, offers: Map<Text, Offer>) -> List<Text>? {
  if side.starts_with(`"`) { return [side.trim_chars(`"`)] }
  offer = try offers.get(side)
  if offer.kind == "text" { offer.values else sample_values } else { none }
}

fn Compared.is_never_equal(self, offers: Map<Text, Offer>) -> Bool {
  lefts = values_of(@left, offers) else return false
  rights = values_of(@right, offers) else return false
  not lefts.any(left => rights.any(right => left == right and left != ""))
}

// One for each path and for each two sides, in the order that the template reaches their first
// causes. No label repeats.
fn Model.disagreements(self, provided: Record) -> List<Report> {
  var offers = Map<Text, Offer>(), reports = Map<Text, Report>()
  add_offers(edit offers, "", :record(provided), false)
  for i, use in @uses {
    if @blame(use, offers) is some(kind) {
      reports.get_or_insert(use.path, Report { kind, path: use.path, labels: [] }).labels
        .push_unique(use.label)
    }

    for compared in @comparisons {
      if compared.after == i + 1 and compared.is_never_equal(offers) {
        report = Report { kind: :never_equal, path: compared.left, labels: [] }
        reports.get_or_insert("{compared.left} {compared.right}", report).labels
          .push_unique(compared.label)
      }
    }
  }

  reports.values()
}

// Each round strays further from what the template needs.
fn provided_shapes(needed: Record, seed: u64) -> List<Record> {
  var rng = random.new(seed), shapes: List<Record> = [needed]
  for i in 0..8 { shapes.push(vary_fields(shapes[i], edit rng)) }
  shapes
}

test "the disagreements, their order and their labels are those of the plain model" (seed: u64) {
  source = sample_template(seed)
  model = model_of(source)
  if model.conflict() is not none { return }

  template = analyze(source)
  for provided in provided_shapes(template.shape, seed) {
    expect template.disagreements(provided).map(report_of) == model.disagreements(provided)
  }
}

// Whether one of the label's places spells the last name of the problem's path. An item has no
// name.
fn names_its_value(label: Label, path: Str, source: Str) -> Bool {
  name = path.cut_last('.').1 else path
  name.ends_with("[]") or [some(label.span), label.passed_at, label.included_at].any(place => {
    place is some(span) and source[span.start..span.end].split_in(punctuation).has(name)
  })
}

const punctuation = ascii_set(`{}>(), .`)

// This doesn't use the model, so it would notice if the rule that they share hid the cause.
test "wherever a value is said to go wrong, a place that names it is shown" (seed: u64) {
  source = sample_template(seed)
  problems: List<Problem> = {
    template = analyze(source)
    provided_shapes(template.shape, seed).flat_map(provided => template.disagreements(provided))
  } catch conflict {
    [conflict]
  }

  // A never_equal points at its right side, and its path is the left.
  for problem in problems.filter(problem => problem.kind != :never_equal) {
    path = problem.path else panic("it's about the data")
    expect problem.labels.all(label => names_its_value(label, path, source))
  }
}

test "the samples have each kind of disagreement" {
  var counts = Map<ProblemKind, Int>()
  for seed in 0..30 {
    model = model_of(sample_template(u64(seed)))
    if model.conflict() is not none { continue }
    for provided in provided_shapes(model.record(""), u64(seed)) {
      for report in model.disagreements(provided) { counts.increment(report.kind) }
    }
  }

  expect counts.size == 5 and counts.values().all(count => count >= 20)
}

test "the samples have wide conditions, and fragments that are reached through others" {
  var wide = 0, nested = 0, passing = 0, comparing = 0
  for seed in 0..200 {
    model = model_of(sample_template(u64(seed)))
    if model.most_operands >= 4 { wide += 1 }
    if model.most_includes >= 3 { nested += 1 }
    if model.uses.any(use => use.label.passed_at is not none) { passing += 1 }
    if model.comparisons.any(compared => compared.label.passed_at is not none) { comparing += 1 }
  }

  expect wide >= 50 and nested >= 20
  expect passing >= 30 and comparing >= 10
}
