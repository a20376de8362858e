fn filled(message: Str, fields: [(Text, Text)]) -> Text? {
  public_fields = Map.of_pairs(fields)
  face = Face { kind: "any", code: none, public_fields }
  (Template.parse(message) else panic("the test's message is valid")).fill([face])
}

expect filled("", []) == ""
expect filled(`{a}{b}, {a}`, [("a", "1"), ("b", "2")]) == "12, 1"
expect filled(`«{größe}»`, [("größe", "½")]) == "«½»"
expect filled(`{{a}} {{{a}}}`, [("a", "1")]) == `{a} {1}`
expect filled(`{a} {b}`, [("a", "1")]) is none

test "a value is never read as a template" {
  expect filled(`{a}`, [("a", `{b}`), ("b", "2")]) == `{b}`
}

test "unmatched braces and empty names are refused" {
  expect Template.parse(each(`{`, `}`, `{}`, `{a`, `a}`, `{a{b}`, `{a}}`, `{{a}`)) is none
}

test "any text reads back once its braces are doubled" (text: Text) {
  expect filled(text.replace(`{`, `{{`).replace(`}`, `}}`), []) == text
}

test "any text is read or refused without a panic" (text: Text) { _ = Template.parse(text) }
