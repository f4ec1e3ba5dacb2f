// What is known about one comment, and how two pieces of that knowledge combine.
//
// Every activity is turned into a Comment, and merged with the stored one. A merge never asks which
// of the two came first, which is why the order of arrival doesn't matter.
import ./ids { CommentId }

pub const max_body_size = 32 << 10

pub type Author = Text where 1 <= it.size <= 256
pub type Body = Text where it.size <= max_body_size

// Where a comment belongs in its thread. A post has no parent.
pub data Place { published: Moment, parent: CommentId? }

// A comment as it was first written. If its home sends two that differ, the lesser one is kept.
pub data Comment { place: Place, author: Author, body: Body }

fn Place.is_before(self, other: Place) -> Bool {
  if @published != other.published { return @published < other.published }
  other_parent = other.parent else return false
  parent = @parent else return true
  parent < other_parent
}

fn Comment.is_before(self, other: Comment) -> Bool {
  if @place != other.place { return @place.is_before(other.place) }
  (@author, @body) < (other.author, other.body)
}

pub fn merge(a: Comment, b: Comment) -> Comment {
  if b.is_before(a) { b } else { a }
}
