import ./examples { id_of, post, reply, revise, state_after }
import ./history { Activity }
import ./protocol { Post }

fn version_after(activities: [Activity]) -> Text {
  id = activities[0].id
  version_of(id, state_after(activities).comments.get(id)?.appearance() else panic("it has none"))
}

test "comments that differ in anything that's shown have different versions" {
  moment = Post { id: id_of("ann/1"), published: Moment.epoch() + 1us, author: "Pat", body: "hi" }
  histories: List<List<Activity>> = [
    [post("ann/1")],
    [post("ann/2")],
    [reply("ann/1", "blog/1")],
    [reply("ann/1", "blog/2")],
    [post("ann/1", second: 1)],
    [Activity { id: moment.id, news: moment.news() }],
    [post("ann/1", author: "Pam")],
    [post("ann/1", body: "ho")],
    [post("ann/1", body: "i", author: "Path")],
    [post("ann/1"), revise("ann/1", 1, "hi")],
    [post("ann/1"), revise("ann/1", 2, "hi")],
    [post("ann/1"), revise("ann/1", 1, "ho")],
  ]
  expect Set.of(histories.map(history => version_after(history))).size == histories.size
}

test "a version doesn't depend on text that isn't shown, or on the order of arrival" {
  latest = revise("ann/1", 2, "latest")
  expect version_after([post("ann/1", body: "z"), latest])
    == version_after([latest, revise("ann/1", 1, "first"), post("ann/1", body: "a")])
}
