// Short ways to write activities, for the tests that need no server.
import ./access
import ./comment { RevisionNumber }
import ./history { Activity }
import ./ids { CommentId }
import ./protocol { Delete, Edit, Post, Reply }
import ./state { State }

pub fn id_of(text: Str) -> CommentId { CommentId.read(text) else panic("a bad id in a test") }

pub fn post(id: Str, second: u8 = 0, body: Str = "hi", author: Str = "Pat") -> Activity {
  request = Post { id: id_of(id), published: Moment.from_seconds(second), author, body }
  Activity { id: request.id, news: request.news() }
}

pub fn reply(
  id: Str,
  parent: Str,
  second: u8 = 0,
  body: Str = "hi",
  author: Str = "Pat",
) -> Activity {
  published = Moment.from_seconds(second)
  request = Reply { id: id_of(id), parent: id_of(parent), published, author, body }
  Activity { id: request.id, news: request.news() }
}

pub fn revise(id: Str, revision: RevisionNumber, body: Str) -> Activity {
  request = Edit { id: id_of(id), revision, body }
  Activity { id: request.id, news: request.news() }
}

pub fn delete(id: Str) -> Activity {
  request = Delete { id: id_of(id), place: none }
  Activity { id: request.id, news: request.news() }
}

pub fn deliver(edit state: State, activity: Activity, quota: Size = 1 << 30) -> Bool {
  state.receive(access.as_home_of(activity.id), activity.news, quota)
}

pub fn state_after(activities: [Activity]) -> State {
  var state = State.new()
  for activity in activities { _ = deliver(edit state, activity) }
  state
}
