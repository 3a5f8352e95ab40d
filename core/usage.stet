// The uses of one path, and what they demand of its value.

import ./problem { Label }
import ./span { Span }

pub table Kind | noun: Str {
  text         | "text"
  list         | "a list"
  record       | "a record"
}

// In "{{a.b}}", a is opened and a.b is printed. If the tag has a fallback, a.b is defaulted
// instead. A role with no kind accepts any value.
pub table Role | kind: Kind? | needs_guard: Bool | note: Str {
  printed      | :text       | true              | "printed as text"
  defaulted    | :text       | false             | "printed as text"
  looped       | :list       | true              | "looped over as a list"
  opened       | :record     | true              | "used as a record"
  compared     | :text       | false             | "compared as text"
  tested       | none        | false             | "tested"
  passed       | none        | false             | "passed to a fragment"
}

// One time that the template reaches a place. `included_at` and `passed_at` are as in a Label.
// `number` counts the occurrences before it. Spans don't give that order, since a fragment may be
// defined anywhere.
pub data Occurrence { span: Span, included_at: Span?, passed_at: Span?, number: Int }

pub fn Occurrence.label(self, role: Role) -> Label {
  Label { span: @span, note: role.note, included_at: @included_at, passed_at: @passed_at }
}

// `is_guarded` says that the use is only reached once a test of the same value has passed.
pub data Use { role: Role, at: Occurrence, is_guarded: Bool }

// Whether rendering would go wrong here if the value were absent.
pub fn Use.needs_value(self) -> Bool { @role.needs_guard and not @is_guarded }

pub fn Use.label(self) -> Label { @at.label(@role) }

pub data Conflict { earlier: Use, later: Use }

// `deciding` is the first use that has a kind.
pub type Usage { pub readonly uses: List<Use> = [], deciding: Use? = none }
  claim if @deciding is some(use) { @uses.has(use) and use.role.kind is not none }
  claim every use in @uses {
    use.role.kind is none or use.role.kind == @deciding?.role.kind
  }

pub fn Usage.new() -> Usage { Usage {} }

pub fn Usage.add(edit self, use: Use) fails Conflict {
  // A use is refused exactly when it can't share a value with an earlier one, and both are shown.
  claim fails == (old @uses).any(earlier => clash(earlier.role, use.role))
  claim if fails Conflict(conflict) {
    (old @uses).has(conflict.earlier)
      and conflict.later == use
      and clash(conflict.earlier.role, use.role)
  }

  claim @uses == if succeeds { old @uses + [use] } else { old @uses }

  if use.role.kind is some(kind) {
    earlier = @deciding else use
    if earlier.role.kind != kind { fail Conflict { earlier, later: use } }
    @deciding = earlier
  }

  @uses.push(use)
}

pub fn Usage.has(self, role: Role) -> Bool { @uses.any(use => use.role == role) }

// Returns none if a value of any kind will do.
pub fn Usage.kind(self) -> Kind? {
  claim (result == :text) == @uses.any(use => use.role is :printed | :defaulted | :compared)
  claim (result == :list) == @uses.any(use => use.role is :looped)
  claim (result == :record) == @uses.any(use => use.role is :opened)

  @deciding?.role.kind
}

pub fn Usage.is_optional(self) -> Bool {
  claim result == every use in @uses {
    use.is_guarded or use.role is :defaulted | :tested | :compared | :passed
  }

  not @uses.any(use => use.needs_value())
}

// This is written without the table of roles, so that it checks the table too.
pub spec fn clash(a: Role, b: Role) -> Bool {
  match a {
    :printed | :defaulted | :compared => b is :looped | :opened
    :looped => b is :printed | :defaulted | :compared | :opened
    :opened => b is :printed | :defaulted | :compared | :looped
    :tested | :passed => false
  }
}

pub spec fn Occurrence.lies_in(self, source: [u8]) -> Bool {
  @span.lies_in(source)
    and if @included_at is some(tag) { tag.lies_in(source) }
    and if @passed_at is some(argument) { argument.lies_in(source) }
}
