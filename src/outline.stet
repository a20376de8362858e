// The part of an error that rules may see. Everything else in the package works from an outline,
// which has no private fields and nothing from beneath an opaque error.

import ./errors { Error }

// What can be seen of one error, apart from its causes.
pub data Face { kind: Text, code: Text?, public_fields: Map<Text, Text> }

// An outline lists errors as an indented list would, with each one followed by its causes. The top
// error has depth 0.
pub data Line { face: Face, depth: Size, ends_branch: Bool }

type Visit { error: read Error, depth: Size }

// This keeps its own stack, since an error that's wrapped on each pass of a loop can be deeper than
// a recursion could follow.
pub fn outline_of(top: Error) -> List<Line> {
  var lines = List<Line>(), pending: List<Visit> = [Visit { error: top, depth: 0 }]
  while pending.pop() is some(visit) {
    Visit { error, depth } = visit
    face = Face { kind: error.kind, code: error.code, public_fields: error.public_fields }
    ends_branch = error.is_opaque or error.causes.is_empty()
    lines.push(Line { face, depth, ends_branch })
    if ends_branch { continue }

    for cause in reverse error.causes { pending.push(Visit { error: cause, depth: depth + 1 }) }
  }

  lines
}
