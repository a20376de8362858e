// Public messages, with placeholders that are filled from public fields.

import ./outline { Face }

type Part = words(Text) | field(Text)

pub type Template { parts: List<Part> }

// Reads a message in which {name} stands for a field, and a doubled brace stands for a brace.
// Returns none if a brace is unmatched or a name is empty.
pub fn Template.parse(message: Str) -> Template? {
  var parts = List<Part>(), rest = message
  while rest.find_in(braces) is some(at) {
    decreases rest.size

    parts.push(:words(rest[..at]))
    rest = rest[at..]
    if rest.starts_with(`{{`) or rest.starts_with(`}}`) {
      parts.push(:words(rest[..1]))
      rest = rest[2..]
    } else {
      (name, after) = (try rest.strip_prefix(`{`)).cut('}')
      if name.is_empty() or name.has('{') { return none }
      parts.push(:field(name))
      rest = try after
    }
  }

  parts.push(:words(rest))
  Template { parts }
}

const braces = ascii_set(`{}`)

// Takes each field from the last of these errors that has it. Returns none if none of them does.
pub fn Template.fill(self, faces: [Face]) -> Text? {
  var message = ""
  for part in @parts {
    match part {
      :words(words) => message.add(words)
      :field(name) => {
        face = try faces.last_where(face => face.public_fields.has(name))
        message.add(face.public_fields[name])
      }
    }
  }

  message
}
