// What is known about one comment, and how two pieces of that knowledge combine.
//
// Every activity is turned into a Comment, and merged with the stored one. A merge never asks which
// of the two came first, which is why the order of arrival doesn't matter.
import ./ids { CommentId }

pub const max_body_size = 32 << 10

pub type Author = Text where 1 <= it.size <= 256
pub type Body = Text where it.size <= max_body_size
pub type RevisionNumber = Int where it >= 1

// A time zone's offset can push a time outside these years, where RFC 3339 can't write it in UTC.
// One such comment could then stop a theme from reading the whole thread.
pub type Published = Moment
  where start_of_year_0 <= it < start_of_year_10000, "must be in the years 0 to 9999, in UTC"

const start_of_year_0 = Moment.from_seconds(-62_167_219_200)
const start_of_year_10000 = Moment.from_seconds(253_402_300_800)

// Where a comment belongs in its thread. A post has no parent.
pub data Place { published: Published, parent: CommentId? }

// A comment as it was first written.
pub data Original { place: Place, author: Author, body: Body }

// An edit, which replaces the whole body.
pub data Revision { number: RevisionNumber, body: Body }
Revision is Ordered

// A deleted comment's place, which is a deletion's until an original arrives. Older data doesn't
// say whose it is, and is read as a deletion's, so that sending the original again repairs it.
pub data KeptPlace { published: Published, parent: CommentId?, is_from_original: Bool = false }

pub fn KeptPlace.place(self) -> Place { Place { published: @published, parent: @parent } }

// A live comment's two parts may arrive in either order. A deleted one keeps only its place, which
// its answers need.
pub type Comment = live(original: Original?, revision: Revision?) | deleted(place: KeptPlace?)

// What readers see of a comment.
pub data Content { author: Author, body: Body, revision: RevisionNumber? }

// All that a comment's line says, apart from its id and depth. This is what a moderator approves.
pub data Appearance { place: Place, content: Content }

// Returns none while the comment's place isn't known.
pub fn Comment.place(self) -> Place? {
  match self {
    :live(original, _) => original?.place
    :deleted(kept) => kept?.place()
  }
}

// What would be left of it after a deletion.
fn Comment.kept_place(self) -> KeptPlace? {
  match self {
    :live(original, _) => {
      Place { published, parent } = try original?.place
      KeptPlace { published, parent, is_from_original: true }
    }
    :deleted(kept) => kept
  }
}

// Returns none for a post too.
pub fn Comment.parent(self) -> CommentId? { @place()?.parent }

// Returns none if there's nothing to show.
pub fn Comment.content(self) -> Content? {
  :live(some(original), revision) = self else return none
  body = revision?.body else original.body
  Content { author: original.author, body, revision: revision?.number }
}

// Returns none if it's deleted, or has no original.
pub fn Comment.appearance(self) -> Appearance? {
  Appearance { place: try @place(), content: try @content() }
}

// The bytes of text that it holds.
pub fn Comment.text_size(self) -> Size {
  :live(original, revision) = self else return 0
  (original?.author.size else 0) + (original?.body.size else 0) + (revision?.body.size else 0)
}

pub fn merge(a: Comment, b: Comment) -> Comment {
  // A comment is deleted only by a deletion, and always by one.
  claim (result is :deleted(_)) == (a is :deleted(_) or b is :deleted(_))

  // **Versions.** The place is one that was sent. An original's beats a deletion's, and between two
  // of a kind, no earlier one was sent.
  claim result.place() == a.place() or result.place() == b.place()
  claim has_original(result) == (has_original(a) or has_original(b))
  claim if has_original(a) == has_original(b) {
    is_no_later(result.place(), a.place()) and is_no_later(result.place(), b.place())
  } else {
    result.place() == if has_original(a) { a.place() } else { b.place() }
  }

  // An original or an edit is kept whole, and the edit is one with the highest number.
  claim if (a, b, result)
      is (:live(a_first, a_edit), :live(b_first, b_edit), :live(first, latest)) {
    (first == a_first or first == b_first)
      and (latest == a_edit or latest == b_edit)
      and (latest?.number else 0) == max(a_edit?.number else 0, b_edit?.number else 0)
  }

  match (a, b) {
    (:live(a_original, a_revision), :live(b_original, b_revision)) =>
      :live(earlier_original(a_original, b_original), later_revision(a_revision, b_revision))
    else => :deleted(better_place(a.kept_place(), b.kept_place()))
  }
}

// Whether an original has arrived, even if the comment is deleted.
spec fn has_original(comment: Comment) -> Bool {
  comment is :live(some(_), _) or (comment is :deleted(some(kept)) and kept.is_from_original)
}

spec fn is_no_later(kept: Place?, sent: Place?) -> Bool {
  if sent is some(other) {
    kept is some(place) and place.published <= other.published
  } else {
    true
  }
}

// ## Choosing between two versions
// Ties are broken by every field in turn, so that two versions tie only if they're the same.

fn later_revision(a: Revision?, b: Revision?) -> Revision? {
  if (a, b) is (some(x), some(y)) {
    if x < y { b } else { a }
  } else {
    a else b
  }
}

fn earlier_original(a: Original?, b: Original?) -> Original? {
  if (a, b) is (some(x), some(y)) {
    if y.is_before(x) { b } else { a }
  } else {
    a else b
  }
}

fn better_place(a: KeptPlace?, b: KeptPlace?) -> KeptPlace? {
  if (a, b) is (some(x), some(y)) {
    if y.beats(x) { b } else { a }
  } else {
    a else b
  }
}

fn KeptPlace.beats(self, other: KeptPlace) -> Bool {
  if @is_from_original != other.is_from_original { return @is_from_original }
  @place().is_before(other.place())
}

fn Place.is_before(self, other: Place) -> Bool {
  if @published != other.published { return @published < other.published }
  other_parent = other.parent else return false
  parent = @parent else return true
  parent < other_parent
}

// The place has to be compared first, since it's all that a deleted comment has left to compare.
fn Original.is_before(self, other: Original) -> Bool {
  if @place != other.place { return @place.is_before(other.place) }
  (@author, @body) < (other.author, other.body)
}
