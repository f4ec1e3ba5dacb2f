// What is known about one comment, and how two pieces of that knowledge combine.
//
// Every activity is turned into a Comment, and merged with the stored one. A merge never asks which
// of the two came first, which is why the order of arrival doesn't matter.

pub const max_body_size = 32 << 10

pub type Author = Text where 1 <= it.size <= 256
pub type Body = Text where it.size <= max_body_size

// A comment as it was first written. If its home sends two that differ, the lesser one is kept.
pub data Comment { published: Moment, author: Author, body: Body }
Comment is Ordered

pub fn merge(a: Comment, b: Comment) -> Comment {
  if b < a { b } else { a }
}
