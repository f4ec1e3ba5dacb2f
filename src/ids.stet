// The names of sites and comments. Each has just one spelling, so comparing them as text is safe.

// A host name in lower case, with no final dot.
pub type Site = Text where is_site(it)

// What a site calls one of its own comments.
pub type LocalName = Text where is_local_name(it)

// A comment's id, which is written `site/name`. It says where the comment's home is, so that's
// known even if an edit or a deletion arrives first.
pub data CommentId { site: Site, name: LocalName }
pub CommentId is Ordered

pub CommentId is Shown {
  fn text(self) -> Text { "{@site}/{@name}" }
}

pub CommentId is FromText {
  misfit = "must be an id such as ann.example/42"

  fn read(text: Str) -> CommentId? {
    (site, name) = text.cut('/')
    CommentId { site: try Site.of(site), name: try LocalName.of(try name) }
  }
}

// How many characters it has.
pub fn CommentId.size(self) -> Size { @site.size + 1 + @name.size }

// The lowest id that a site can have.
pub fn CommentId.first_of(site: Site) -> CommentId {
  claim result.site == site
  claim every id: CommentId {
    if id.site == site { result <= id }
  }

  CommentId { site, name: "!" }
}

fn is_site(text: Str) -> Bool {
  1 <= text.size <= 253
    and text.bytes.all(c => c is 'a'..='z' | '0'..='9' | '-' | '.')
    and not (text.starts_with(".") or text.ends_with(".") or text.contains(".."))
}

fn is_local_name(text: Str) -> Bool {
  1 <= text.size <= 256 and text.bytes.all(c => c is '!'..='~')
}
