test "an id's home is what comes before its first slash" {
  expect CommentId.read("ann.example/bob.example/1")
    == CommentId { site: "ann.example", name: "bob.example/1" }
}

test "a malformed id is refused, and so is a second spelling of a site" {
  text = each("", "a", "a/", "/1", "A.example/1", "a.example./1", ".a/1", "a..b/1", "a/b c", "a/é")
  expect CommentId.read(text) is none
}

test "an id's parts have a greatest length" {
  expect CommentId.read("{"a".repeat(253)}/{"1".repeat(256)}") is not none
  expect CommentId.read("{"a".repeat(254)}/1") is none
  expect CommentId.read("a/{"1".repeat(257)}") is none
}

test "an id reads back from its text" (id: CommentId) { expect CommentId.read("{id}") == id }
