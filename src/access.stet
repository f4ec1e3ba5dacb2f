// Who is calling, and what they may change.
import net
import server/auth_throttle
import server/config
import ./ids { CommentId, Site }

// The roles in the tokens file.
const theme_role = 0
const site_role = 1
const moderator_role = 2

// A theme only reads. A site also sends activities about its own comments. A moderator reads
// as a theme does, and also rules on what's shown.
pub type Role = theme | site | moderator

// Only signing in makes one of these.
pub type Caller { pub readonly name: Text, pub readonly role: Role }

// Returns none for a theme or a moderator.
pub fn Caller.site(self) -> Site? {
  if @role is :site { Site.of(@name) } else { none }
}

// The callers whom the blog's owner has given a token.
pub type Callers { tokens: config.Tokens, sites: Set<Text>, moderators: Set<Text> }

pub fn Callers.load(file: Path) -> Callers {
  tokens = config.tokens_from_file(file)
  sites = Set.of(tokens.names_with(site_role))
  themes = Set.of(tokens.names_with(theme_role))
  moderators = Set.of(tokens.names_with(moderator_role))
  for name in tokens.names() {
    if [themes.has(name), sites.has(name), moderators.has(name)].count(has_role => has_role) != 1 {
      fail config.exit_error(
        2,
        "{name} must have just one role: 0 for a theme, 1 for a site or 2 for a moderator",
      )
    }

    if sites.has(name) and Site.of(name) is none {
      fail config.exit_error(2, "a site's name must be a host name in lower case, unlike {name}")
    }
  }

  Callers { tokens, sites, moderators }
}

fn Callers.role_of(self, name: Str) -> Role {
  if @sites.has(name) { :site } else if @moderators.has(name) { :moderator } else { :theme }
}

pub type SignInError = wrong_token | too_many_tries

pub fn Callers.sign_in(self, socket: net.Conn, token: Str) -> Caller {
  match auth_throttle.verify_token_text(socket, token, @tokens) {
    :valid(name) => Caller { name, role: @role_of(name) }
    :invalid => fail SignInError.wrong_token
    :try_later => fail SignInError.too_many_tries
  }
}

// Permission to change one comment. No comment can be changed without one.
pub type MayWrite { caller: Caller, pub readonly id: CommentId }
  // **Home sites.** Only a comment's home site is ever permitted to change it.
  claim @caller.role is :site and @caller.name == @id.site

pub fn Caller.may_write(self, id: CommentId) -> MayWrite? {
  claim (result is not none) == (@role is :site and @name == id.site)
  claim if result is some(permission) { permission.id == id and permission.caller == self }

  if @role is :site and @name == id.site { MayWrite { caller: self, id } } else { none }
}

// Permission to rule, and to list what's ruled and withheld.
pub type MayModerate { caller: Caller }
  // **Moderators.** Nobody else is ever permitted to.
  claim @caller.role is :moderator

pub fn Caller.may_moderate(self) -> MayModerate? {
  claim (result is not none) == (@role is :moderator)

  if @role is :moderator { MayModerate { caller: self } } else { none }
}
