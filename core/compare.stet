// Compares what a template needs with what its caller provides, path by path. Comparisons that can
// never match are found by never_equal.stet, and only put in order here.

part compare_proofs

import ./finding { Finding, lie_in }
import ./needs { Needs, SlotId }
import ./never_equal
import ./problem { Problem, ProblemKind }
import ./rules { Route, shape_at }
import ./shape { Record, Shape }
import ./tree { max_nesting }
import ./usage { Kind, Usage, Use }

// What's provided at one path. A flag has no kind.
data Offer { kind: Kind?, is_optional: Bool }

table Mismatch   | kind: ProblemKind {
  missing        | :missing
  never_provided | :never_provided
  wrong_kind     | :wrong_kind
  may_be_absent  | :may_be_absent
}

// Returns one problem for each path that disagrees, and for each two sides that can never be equal,
// in the order that the template reaches them.
pub fn disagreements(needs: Needs, provided: Record) -> List<Problem> {
  proved require needs.is_settled()

  claim result.is_empty() == rules.are_served(provided, needs.demands) by {
    agrees_if_served(needs, provided)
  }

  claim rules.tell_never_equal(result, provided, needs.demands)
  claim every problem in result { problem.lies_in(needs.source) }

  var findings = List<Finding>()
  compare_fields(needs, needs.root(), provided, edit findings)
  findings.append(never_equal.findings(needs, provided))
  findings.sort_by(finding => finding.first_cause)

  var problems = List<Problem>()
  for finding in take findings { problems.push(take finding.problem) }
  problems
}

// allow(deep-input): it goes down the slots, whose depth max_nesting limits.
fn compare_fields(needs: Needs, id: SlotId, provided: Record, edit findings: List<Finding>) {
  proved require needs.is_settled() and needs.is_record(id)
  decreases (max_nesting - needs.slots[id].depth, 0)

  claim findings.size >= old findings.size
  claim if lie_in(old findings, needs.source) { lie_in(findings, needs.source) }
  claim if are_mismatches(old findings) { are_mismatches(findings) }
  claim (findings.size == old findings.size) == fields_agree(needs, id, provided)
  claim terminates

  fields = needs.fields_of(id)
  for i, (name, field) in fields {
    invariant (findings.size == old findings.size)
      == every j in 0..i { agrees(needs, fields[j].1, provided.fields.get(fields[j].0)) }

    compare(needs, field, provided.fields.get(name), edit findings)
  }
}

// Nothing is reported below a path that's missing or of the wrong kind, since it would only repeat.
fn compare(needs: Needs, id: SlotId, provided: read Shape?, edit findings: List<Finding>) {
  proved require needs.is_settled() and needs.has(id)
  proved require provided is not none or needs.slots[id].usage.uses.size > 0
  decreases (max_nesting - needs.slots[id].depth, 1)

  claim findings.size >= old findings.size
  claim if lie_in(old findings, needs.source) { lie_in(findings, needs.source) }
  claim if are_mismatches(old findings) { are_mismatches(findings) }
  claim (findings.size == old findings.size) == agrees(needs, id, provided)

  usage = needs.slots[id].usage
  offer = provided.map(shape => offer_of(shape))
  if mismatch(usage, offer) is some(found) {
    findings.push(found.finding(needs.path_of(id), usage, offer))
  }

  shape = provided else return
  match (usage.kind(), shape.when_present()) {
    (some(:record), :record(record)) => compare_fields(needs, id, record, edit findings)
    (some(:list), :list(item)) => compare(needs, needs.item_of(id), item, edit findings)
    else => {}
  }
}

fn offer_of(shape: Shape) -> Offer {
  claim result.kind == rules.kind_of(shape) and result.is_optional == (shape is :optional(_))

  match shape {
    :flag => Offer { kind: none, is_optional: false }
    :text | :one_of(_) => Offer { kind: :text, is_optional: false }
    :list(_) => Offer { kind: :list, is_optional: false }
    :record(_) => Offer { kind: :record, is_optional: false }
    :optional(inner) => Offer { ..offer_of(inner), is_optional: true }
  }
}

fn mismatch(usage: Usage, provided: Offer?) -> Mismatch? {
  // A path passes exactly when it's provided, and none of its uses could go wrong.
  claim (result is none) == (provided is some(offer) and usage.uses.all(use => is_safe(use, offer)))

  // The one mismatch that a caller may let through can't break a render.
  claim if result == :never_provided {
    provided is none and every use in usage.uses { survives_absence(use) }
  }

  // A mismatch has a use to show for it.
  claim if result is some(found) and usage.uses.size > 0 {
    any use in usage.uses { found.is_caused_by(use) }
  }

  offer = provided else return if usage.is_optional() { :never_provided } else { :missing }
  if usage.kind() is some(kind) and kind != offer.kind { return :wrong_kind }
  if offer.is_optional and not usage.is_optional() { :may_be_absent } else { none }
}

fn Mismatch.finding(self, take path: Text, usage: Usage, offer: Offer?) -> Finding {
  proved require any use in usage.uses { @is_caused_by(use) }

  message = @message(path, usage, offer)
  causes = usage.uses.filter(use => @is_caused_by(use))
  Finding.new(@kind, path, message, causes.map(use => use.label()), causes[0].at.number)
}

fn Mismatch.is_caused_by(self, use: Use) -> Bool {
  match self {
    :missing | :never_provided => true
    :wrong_kind => use.role.kind is not none
    :may_be_absent => use.needs_value()
  }
}

fn Mismatch.message(self, path: Str, usage: Usage, offer: Offer?) -> Text {
  match self {
    :missing => "{path} isn't provided"
    :never_provided => never_provided_message(path, usage)
    :wrong_kind =>
      "{path} is needed as {noun(usage.kind())}, but is provided as {noun(offer?.kind)}"
    :may_be_absent => "{path} may be absent, but is used without a test for it"
  }
}

// A path may have several kinds of use that do without it. The first of these is spoken of.
fn never_provided_message(path: Str, usage: Usage) -> Text {
  if usage.has(:tested) {
    return "{path} is never provided, so a test for it always fails"
  }

  if usage.has(:compared) {
    return "{path} is never provided, so it never equals anything"
  }

  if usage.has(:defaulted) {
    return "{path} is never provided, so its fallback is always printed"
  }

  "{path} is passed to a fragment, but is never provided"
}

fn noun(kind: Kind?) -> Str { kind?.noun else "a flag" }

spec fn survives_absence(use: Use) -> Bool {
  use.is_guarded or use.role is :defaulted | :tested | :compared | :passed
}

spec fn is_safe(use: Use, offer: Offer) -> Bool {
  (survives_absence(use) or not offer.is_optional) and match use.role {
    :printed | :defaulted | :compared => offer.kind == :text
    :looped => offer.kind == :list
    :opened => offer.kind == :record
    :tested | :passed => true
  }
}
