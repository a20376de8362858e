// Public messages, with placeholders that are filled from public fields.

import ./outline { Face }

type Piece = words(Text) | field(Text)

pub type Template { pieces: List<Piece> }

// Reads a message in which {name} stands for a field, and a doubled brace stands for a brace.
// Returns none if a brace is unmatched or a name is empty.
pub fn Template.parse(message: Str) -> Template? {
  claim (result is not none) == is_well_formed(message)
  claim if result is some(template) { template.tokens() == tokens_in(message) }

  var pieces = List<Piece>(), rest = message
  while rest.find_in(braces) is some(at) {
    invariant is_well_formed(message) == is_well_formed(rest)
    invariant tokens_in(message) == pieces.flat_map(piece => piece.tokens()) + tokens_in(rest)
    decreases rest.size

    proof words_stand_for_themselves(rest, at)
    pieces.push(:words(rest[..at]))
    rest = rest[at..]
    if rest.starts_with(`{{`) or rest.starts_with(`}}`) {
      pieces.push(:words(rest[..1]))
      rest = rest[2..]
    } else {
      (name, after) = (try rest.strip_prefix(`{`)).cut('}')
      if name.is_empty() or name.has('{') { return none }
      pieces.push(:field(name))
      rest = try after
    }
  }

  proof words_stand_for_themselves(rest, rest.size)
  pieces.push(:words(rest))
  Template { pieces }
}

const braces = ascii_set(`{}`)

// Takes each field from the last of these errors that has it. Returns none if none of them does.
pub fn Template.fill(self, faces: [Face]) -> Text? {
  claim (result is not none) == can_fill(@tokens(), faces)
  claim if result is some(message) { message == filled_in(@tokens(), faces) }

  // Nothing is copied until every field is found, since a long value that's never shown should cost
  // nothing.
  var texts = List<Str>()
  for at, piece in @pieces {
    spec done = @pieces[..at].flat_map(each => each.tokens())

    invariant can_fill(done, faces) and texts.join("") == filled_in(done, faces)

    prove @tokens() == done + piece.tokens() + @pieces[at + 1..].flat_map(each => each.tokens())
    proof if piece is :words(words) { words_need_no_fields(words, faces) }
    match piece {
      :words(words) => texts.push(words)
      :field(name) => {
        face = try faces.last_where(face => face.public_fields.has(name))
        prove filled_in(piece.tokens(), faces) == face.public_fields[name]
        texts.push(face.public_fields[name])
      }
    }
  }

  texts.join("")
}

// The claims are written in terms of these definitions, which are never compiled.

// What a message means, one byte or placeholder at a time.
pub spec type Token = byte(u8) | placeholder([u8])

spec fn is_brace(byte: u8) -> Bool { byte == '{' or byte == '}' }

// The token that a message starts with, and the number of bytes that spell it.
spec fn first_token(message: [u8]) -> (Token, Int)? {
  claim if result is some((_, size)) { 0 < size <= message.size }

  first = try message.first()
  if not is_brace(first) { return (Token.byte(first), 1) }
  if message.size > 1 and message[1] == first { return (Token.byte(first), 2) }
  if first == '}' { return none }

  name = message[1..][..try message[1..].find('}')]
  if name.size == 0 or name.has('{') { none } else { (Token.placeholder(name), name.size + 2) }
}

pub spec fn is_well_formed(message: [u8]) -> Bool {
  decreases message.size

  (_, size) = first_token(message) else return message.size == 0
  is_well_formed(message[size..])
}

pub spec fn tokens_in(message: [u8]) -> [Token] {
  decreases message.size

  (token, size) = first_token(message) else return []
  [token] + tokens_in(message[size..])
}

pub spec fn Template.tokens(self) -> [Token] { @pieces.flat_map(piece => piece.tokens()) }

spec fn Piece.tokens(self) -> [Token] {
  match self {
    :words(words) => as_tokens(words)
    :field(name) => [Token.placeholder(name)]
  }
}

spec fn as_tokens(words: [u8]) -> [Token] { words.map(byte => Token.byte(byte)) }

// A placeholder stands for the public field of the last of these errors that has it.
spec fn value_of(token: Token, faces: [Face]) -> [u8]? {
  match token {
    :byte(byte) => [byte]
    :placeholder(name) => {
      if not is_utf8(name) { return none }
      face = try faces.last_where(face => face.public_fields.has(name))
      try face.public_fields.get(name)
    }
  }
}

pub spec fn can_fill(tokens: [Token], faces: [Face]) -> Bool {
  every token in tokens { value_of(token, faces) is not none }
}

pub spec fn filled_in(tokens: [Token], faces: [Face]) -> [u8] {
  tokens.flat_map(token => value_of(token, faces) else [])
}

proof fn words_need_no_fields(words: [u8], faces: [Face]) {
  decreases words.size

  claim can_fill(as_tokens(words), faces) and filled_in(as_tokens(words), faces) == words

  if words.size > 0 { words_need_no_fields(words[..words.size - 1], faces) }
}

proof fn words_stand_for_themselves(message: [u8], count: Int) {
  require 0 <= count <= message.size, every i in 0..count { not is_brace(message[i]) }
  decreases count

  claim is_well_formed(message) == is_well_formed(message[count..])
  claim tokens_in(message) == as_tokens(message[..count]) + tokens_in(message[count..])

  if count > 0 { words_stand_for_themselves(message[1..], count - 1) }
}
