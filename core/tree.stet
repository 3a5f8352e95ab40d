// The syntax tree.

import ./span { Span }

pub type Node = literal(Literal) | variable(Variable) | comment(Comment)

// Text to send as it is. It's never empty, and its span leaves out what was trimmed.
pub data Literal { text: Text, span: Span }

pub data Variable { path: DataPath, tag: Span }
pub data Comment { text: Text, tag: Span }

// Names joined by dots, such as "user.name".
pub data DataPath { names: List<Text>, span: Span } where names.size > 0
