// A version names just what a moderator read of a comment. It's a hash, so it needn't be saved, and
// doesn't depend on the order in which the comment's activities arrived.
import codec
import sha256
import ./comment { Appearance, Content, Place }
import ./ids { CommentId }

pub fn version_of(id: CommentId, appearance: Appearance) -> Text {
  Place { published, parent } = appearance.place
  Content { author, body, revision } = appearance.content

  // No two comments give the same text, since an id has no spaces and the author's size is given.
  place = "{id} {parent?.text() else "none"} {published.micros()}"
  codec.hex(sha256.sha256("{place} {revision else 0} {author.size} {author}{body}"))
}
