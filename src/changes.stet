// Saves activities and rulings. Each is confirmed only once it's safely on disk.
import error
import server/rules
import server/saved_state
import ./access { Caller }
import ./comment { Comment }
import ./ids { CommentId }
import ./protocol { Accepted, Refusal, Response, Ruled }
import ./state { database, OverQuota, Ruling, Stale }

pub fn save(caller: Caller, id: CommentId, news: Comment, quota: Size) -> Response {
  // **Home sites.** A change is made only for the comment's home site, and accepted only once the
  // store has confirmed it.
  claim if not (caller.role is :site and caller.name == id.site) {
    saved_state.Database.change never called
  }

  claim if succeeds { saved_state.Database.change returned _ }
  claim if caller.role is :site and caller.name == id.site { saved_state.Database.change called }

  permission = caller.may_write(id)
    else fail Refusal { code: :forbidden, message: "only a comment's home site can change it" }

  changed = database.change(rules.no_caller(), (state, tx) => {
    if state.activity_may_use_reserve(id, news) { tx.allow_when_full() }
    state.receive(permission, news, quota)
  }) catch e {
    match e {
      OverQuota(_) => fail Refusal { code: :over_quota, message: "your site's quota is used up" }
      error.Error(failure) => fail unconfirmed(:activity, failure)
    }
  }

  :accepted(Accepted { changed, wants: protocol.wants_of(database.state().wanted_near(id)) })
}

pub fn rule(caller: Caller, ruling: Ruling) -> Response {
  // **Moderators.** A ruling is made only for a moderator, and `ruled` only once the store has
  // confirmed it.
  claim if caller.role is not :moderator { saved_state.Database.change never called }
  claim if succeeds { saved_state.Database.change returned _ }
  claim if caller.role is :moderator { saved_state.Database.change called }

  permission = protocol.as_moderator(caller)
  changed = database.change(rules.no_caller(), (state, tx) => {
    if state.ruling_may_use_reserve(ruling) { tx.allow_when_full() }
    state.rule(permission, ruling)
  }) catch e {
    match e {
      Stale(_) => fail Refusal { code: :stale, message: "that isn't the comment's current version" }
      error.Error(failure) => fail unconfirmed(:ruling, failure)
    }
  }

  :ruled(Ruled { changed })
}

table Change | in_log: Literal {
  activity   | "an activity"
  ruling     | "a ruling"
}

// A change that the store failed to confirm may have been saved all the same, but it's always safe
// to repeat.
fn unconfirmed(change: Change, failure: error.Error) -> Refusal {
  Log.line("can't save {change.in_log}: {failure}")
  Refusal { code: :try_later, message: "the {change.name} may not have been saved" }
}
