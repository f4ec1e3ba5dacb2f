// The messages on the wire, each of which is one line of JSON. README.md describes them.
import json { Json }
import ./access { Caller, MayModerate }
import ./comment {
  Author, Body, Comment, Content, KeptPlace, Original, Place, Published, Revision, RevisionNumber,
}
import ./ids { CommentId, Site }
import ./state { Need, Policy, Reason, State }
import ./thread { Standing }
import ./versions { version_of }

// This leaves room for the largest body, even if each of its bytes is written as a \u escape.
pub const max_line_size = 256 << 10

// A client that hasn't signed in gets to use very little memory.
pub const max_greeting_size = 1 << 10

pub const wants_per_page = 500
pub const withheld_per_page = 100

// The first line of a connection.
pub type Greeting = hello(Hello)
pub Greeting is Json { tag = :member("type") }

pub data Hello { token: Text }

// Each line after that.
pub type Request =
  | post(Post)
  | reply(Reply)
  | edit(Edit)
  | delete(Delete)
  | wants(WantsQuery)
  | status(About)
  | thread(About)
  | branch(About)
  | hide(About)
  | unhide(About)
  | policy(SitePolicy)
  | approve(Approval)
  | policies
  | withheld(WithheldQuery)

pub Request is Json { tag = :member("type") }

pub data Post { id: CommentId, published: Published, author: Author, body: Body }

pub data Reply {
  id: CommentId,
  parent: CommentId,
  published: Published,
  author: Author,
  body: Body,
}

pub data Edit { id: CommentId, revision: RevisionNumber, body: Body }
pub data Delete { id: CommentId, place: FormerPlace? }
pub data FormerPlace { published: Published, parent: CommentId? }
pub data WantsQuery { after: CommentId? }
pub data About { id: CommentId }
pub data SitePolicy { site: Site, policy: Policy }
pub data Approval { id: CommentId, version: Text }
pub data WithheldQuery { why: Reason, after: CommentId? }

pub fn Post.news(self) -> Comment {
  place = Place { published: @published, parent: none }
  :live(Original { place, author: @author, body: @body }, none)
}

pub fn Reply.news(self) -> Comment {
  place = Place { published: @published, parent: @parent }
  :live(Original { place, author: @author, body: @body }, none)
}

pub fn Edit.news(self) -> Comment { :live(none, Revision { number: @revision, body: @body }) }

pub fn Delete.news(self) -> Comment {
  :deleted(@place.map(place => KeptPlace { published: place.published, parent: place.parent }))
}

pub type Response =
  | welcome(Welcome)
  | accepted(Accepted)
  | wants(WantsPage)
  | placed(Placed)
  | parked(Parked)
  | looped
  | thread(ThreadHead)
  | comment(VisibleComment)
  | placeholder(Placeholder)
  | ruled(Ruled)
  | policies(Policies)
  | withheld(WithheldHead)
  | withheld_comment(WithheldComment)
  | error(Refusal)

pub Response is Json { tag = :member("type") }

pub data Welcome { name: Text }
pub data Accepted { changed: Bool, wants: List<Want> }
pub data WantsPage { wants: List<Want>, more: Bool }
pub data Want { id: CommentId, need: Text }
pub data Placed { post: CommentId, depth: Int }
pub data Parked { missing: CommentId }
pub data ThreadHead { entries: Int }  // That many lines follow.

pub data VisibleComment {
  id: CommentId,
  parent: CommentId?,
  depth: Int,
  published: Published,
  author: Author,
  body: Body,
  revision: RevisionNumber?,
}

pub data Placeholder { id: CommentId, parent: CommentId?, depth: Int, published: Published }

pub data Ruled { changed: Bool }
pub data Policies { policies: List<SitePolicy> }
pub data WithheldHead { entries: Int, more: Bool }  // That many lines follow.

pub data WithheldComment {
  id: CommentId,
  parent: CommentId?,
  published: Published,
  author: Author,
  body: Body,
  revision: RevisionNumber?,
  version: Text,
}

pub data Refusal { code: Code, message: Text }

pub const busy: Refusal = Refusal { code: :try_later, message: "the server is busy" }

// Why a request was refused, and whether the server then closes the connection.
pub table Code    | closes: Bool {
  not_json        | true  // The client may be speaking some other protocol.
  too_long        | true
  unauthorized    | true
  invalid         | false
  forbidden       | false
  over_quota      | false
  no_such_post    | false
  no_such_comment | false
  stale           | false
  try_later       | false
}

pub fn parse<T: Json + Owned>(line: [u8]) -> T {
  json.decode_strict<T>(line) catch e {
    code: Code = if e.cause is :not_json { :not_json } else { :invalid }
    fail Refusal { code, message: e.public_message() }
  }
}

pub fn as_moderator(caller: Caller) -> MayModerate {
  caller.may_moderate()
    else fail Refusal { code: :forbidden, message: "only a moderator can ask for that" }
}

pub fn wants_of(wanted: [(CommentId, Need)]) -> List<Want> {
  wanted.map(((id, need)) => Want { id, need: need.name })
}

pub fn Response.line(self) -> Text { "{json.encode(self)}\n" }

pub fn Response.for_standing(standing: Standing) -> Response {
  match standing {
    :placed(post, depth) => :placed(Placed { post, depth })
    :parked(missing) => :parked(Parked { missing })
    :looped => :looped
  }
}

pub fn Response.for_entry(state: State, id: CommentId, depth: Int) -> Response {
  // **Lines.** A deleted or withheld comment's line has its place, and has no field for an author
  // or a body.
  claim if state.is_removed(id) and state.place_of(id) is some(place) {
    result
      == :placeholder(Placeholder { id, parent: place.parent, depth, published: place.published })
  }

  // Any other has the original's place and author, and the body of its edit if there is one.
  claim if not state.is_removed(id)
      and state.comments.row(id) is some(:live(some(original), latest)) {
    result is :comment(line)
      and (line.id, line.depth, line.author) == (id, depth, original.author)
      and Place { published: line.published, parent: line.parent } == original.place
      and line.revision == latest?.number
      and line.body == (latest?.body else original.body)
  }

  // **Withheld.** Nothing of a hidden comment or a blocked site is read, and of a held site only
  // what's approved.
  claim if state.hidden.has(id) or state.policies.row(id.site) == :blocked {
    result is :placeholder(_)
  }

  claim if state.policies.row(id.site) == :held and result is not :placeholder(_) {
    state.approved.has(id)
  }

  comment = state.comments.get(id) else panic("a thread has only stored comments")
  Place { published, parent } = comment.place() else panic("a comment in a thread has a place")
  visible_content = if state.reason_to_withhold(id) is none { comment.content() } else { none }
  Content { author, body, revision } =
    visible_content else return :placeholder(Placeholder { id, parent, depth, published })

  :comment(VisibleComment { id, parent, depth, published, author, body, revision })
}

pub fn Response.for_withheld(state: State, id: CommentId) -> Response {
  // **Lists.** A moderator reads just what a thread would show, and the version is of just that.
  claim result is :withheld_comment(line)
    and state.appearance_of(id) is some(current)
    and (line.id, line.version) == (id, version_of(id, current))
    and Place { published: line.published, parent: line.parent } == current.place
    and Content { author: line.author, body: line.body, revision: line.revision } == current.content

  appearance = state.comments.get(id)?.appearance() else panic("a withheld comment has its text")
  Place { published, parent } = appearance.place
  Content { author, body, revision } = appearance.content
  version = version_of(id, appearance)
  :withheld_comment(WithheldComment { id, parent, published, author, body, revision, version })
}
