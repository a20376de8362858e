fn sketch(error: Error) -> Text { sketch_of(outline_of(error)) }

fn sketch_of(outline: Outline) -> Text {
  outline.lines
    .map(
      line => "{">".repeat(line.depth)}{line.face.kind}{if line.ends_branch { "." } else { "" }}"
    )
    .join(" ")
}

test "each error is followed by its causes, in order" {
  write = Error("write").caused_by(Error("timeout"))
  batch = Error("batch").caused_by_all([write, Error("parse")])
  expect sketch(batch) == "batch >write >>timeout. >parse."
}

test "an opaque error ends its branch" {
  vendor = Error("vendor").as_opaque().caused_by_all([Error("timeout"), Error("parse")])
  expect sketch(vendor) == "vendor."
  expect sketch(Error("batch").caused_by_all([vendor, Error("full")])) == "batch >vendor. >full."
}

test "an outline has only the public fields" {
  login = Error("login", "401").with_public("user", "ann").with_private("password", "hunter2")
  public_fields = Map<Text, Text>.of_pairs([("user", "ann")])
  expect outline_of(login).lines[0].face == Face { kind: "login", code: "401", public_fields }
}

test "a chain can be deeper than the call stack" {
  var error = Error("timeout")
  for _ in 0..200_000 { error = Error("attempt").caused_by(error) }
  lines = outline_of(error).lines
  expect lines.size == 200_001 and lines[200_000].depth == 200_000
}

test "a chain skips the causes of earlier siblings" {
  first = Error("a").caused_by_all([Error("a0"), Error("a1")])
  second = Error("b").caused_by_all([first, Error("b1"), Error("b2")])
  chain = last_chain(outline_of(Error("top").caused_by_all([first, second])).lines)
  expect chain.faces.map(face => face.kind) == ["top", "b", "b2"] and chain.path == [1, 2]
}

test "a part's outline has its wrappers and its causes, and nothing that's beside them" {
  write = Error("write").caused_by_all([Error("timeout"), Error("full")])
  folder = Error("folder").caused_by_all([Error("a"), write, Error("b")])
  batch = Error("batch").caused_by_all([Error("c"), folder, Error("d")])
  outline = outline_of_part(batch, [1, 1]) else panic("the path leads to the write")
  expect sketch_of(outline) == "batch >folder >>write >>>timeout. >>>full."
}
