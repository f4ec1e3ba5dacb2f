// For the tests of other modules, which have no connection to sign in on.
pub fn as_home_of(id: CommentId) -> MayWrite {
  Caller { name: id.site, role: :site }.may_write(id) else panic("a home site may always write")
}

pub fn as_moderator() -> MayModerate {
  Caller { name: "moderator", role: :moderator }.may_moderate() else panic("a moderator always may")
}
