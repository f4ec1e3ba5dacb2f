// These tests ask the real main for branches, on a simulated network, disk and clock.
import tasks
import server/scenarios
import ./requests { about, delete, delete_under, hide, reply_to, revise, set_policy, wants }
import ./scenes { drawn, is_error, no_entries, no_wants, rule, send, submit, with_blog }

with scenarios

fn read_branch(id: Str, caller: Str = "theme") -> Text { send(caller, about("branch", id)) }
fn drawn_branch(id: Str) -> Text { drawn(id, "branch") }
fn has_no_branch(id: Str) -> Bool { is_error(read_branch(id), "no_such_comment") }

// ## One story, in order

fn read_a_branch() {
  expect submit(reply_to("blog/p", "ann/1", at: "10:00"))
  expect submit(reply_to("blog/p", "bob/9", at: "10:30"))
  expect submit(reply_to("ann/1", "bob/1", at: "11:00"))
  expect submit(reply_to("ann/1", "bob/2", at: "10:45"))
  expect submit(reply_to("bob/2", "ann/2", at: "12:00"))

  for caller in ["theme", "moderator", "bob"] {
    expect read_branch("ann/1", caller).lines() == [
      `{"type":"thread","entries":4}`,
      `{"type":"comment","id":"ann/1","parent":"blog/p","depth":0,"published":"2027-01-05T10:00:00.000Z","author":"Pat","body":"Hello"}`,
      `{"type":"comment","id":"bob/2","parent":"ann/1","depth":1,"published":"2027-01-05T10:45:00.000Z","author":"Pat","body":"Hello"}`,
      `{"type":"comment","id":"ann/2","parent":"bob/2","depth":2,"published":"2027-01-05T12:00:00.000Z","author":"Pat","body":"Hello"}`,
      `{"type":"comment","id":"bob/1","parent":"ann/1","depth":1,"published":"2027-01-05T11:00:00.000Z","author":"Pat","body":"Hello"}`,
    ]
  }

  expect read_branch("blog/p") == send("theme", about("thread", "blog/p"))
  expect drawn_branch("blog/p") == "blog/p >ann/1 >>bob/2 >>>ann/2 >>bob/1 >bob/9"
  expect is_error(send("theme", about("thread", "ann/1")), "no_such_post")
}

fn read_an_edited_comment() {
  expect submit(revise("bob/1", 1, "Fixed"))
  expect read_branch("bob/1").lines() == [
    `{"type":"thread","entries":1}`,
    `{"type":"comment","id":"bob/1","parent":"ann/1","depth":0,"published":"2027-01-05T11:00:00.000Z","author":"Pat","body":"Fixed","revision":1}`,
  ]
}

fn delete_and_hide() {
  expect submit(delete("ann/1")) and rule(hide("bob/2"))
  expect drawn_branch("ann/1") == "[ann/1] >[bob/2] >>ann/2 >bob/1"

  expect submit(delete("ann/2"))
  expect read_branch("bob/2") == no_entries
  expect drawn_branch("ann/1") == "[ann/1] >bob/1"
}

fn read_parked_replies() {
  expect submit(reply_to("ann/8", "bob/5", at: "13:00"))
  expect submit(reply_to("bob/5", "ann/6", at: "13:05"))
  expect drawn_branch("bob/5") == "bob/5 >ann/6"
  expect read_branch("bob/5").contains(`"id":"bob/5","parent":"ann/8","depth":0,`)
  expect send("theme", about("status", "bob/5")) == `{"type":"parked","missing":"ann/8"}`
  expect drawn() == "blog/p >[ann/1] >>bob/1 >bob/9"
}

fn learn_a_place() {
  expect has_no_branch("ann/8")
  expect submit(revise("ann/8", 1, "Early")) and has_no_branch("ann/8")
  expect submit(delete("ann/8")) and has_no_branch("ann/8")

  expect submit(delete_under("blog/p", "ann/8", at: "12:30"))
  expect drawn_branch("ann/8") == "[ann/8] >bob/5 >>ann/6"
}

fn ask_for_unknown_ids() {
  expect has_no_branch("bob/404")
  expect send("bob", wants) == no_wants
  expect is_error(send("theme", about("branch", "x")), "invalid")
  expect drawn_branch("bob/9") == "bob/9"
}

test "each comment has a page of its own" {
  with_blog(() => {
    read_a_branch()
    read_an_edited_comment()
    delete_and_hide()
    read_parked_replies()
    learn_a_place()
    ask_for_unknown_ids()
  })
}

// ## Single rules

test "a withheld comment's own branch doesn't give away its text, even while it's parked" {
  with_blog(() => {
    expect submit(reply_to(each("blog/p", "bob/late"), "spam/1", "Buy", at: "10:00"))
    expect match each(0..3) {
      0 => rule(hide("spam/1"))
      1 => rule(set_policy("spam", "blocked"))
      else => rule(set_policy("spam", "held"))
    }

    expect drawn_branch("spam/1") == ""
    expect submit(reply_to("spam/1", "ann/1", at: "11:00"))
    expect drawn_branch("spam/1") == "[spam/1] >ann/1"
  })
}

test "a comment has an empty branch just while it's in a loop" {
  with_blog(() => {
    expect submit(reply_to("bob/1", "ann/1", at: "10:00"))
    expect submit(reply_to("ann/1", "ann/2", at: "11:00"))
    expect drawn_branch("ann/1") == "ann/1 >ann/2"

    expect submit(reply_to("ann/1", "bob/1", at: "10:30"))
    expect read_branch("ann/1") == no_entries and read_branch("bob/1") == no_entries
    expect drawn_branch("ann/2") == "ann/2"

    // An earlier original moves it out of the loop.
    expect submit(reply_to("blog/p", "bob/1", at: "09:30"))
    expect drawn_branch("bob/1") == "bob/1 >ann/1 >>ann/2"
  })
}

test "a branch that races a reply which closes a loop is whole or empty" {
  with_blog(() => {
    expect submit(reply_to("bob/1", "ann/1", at: "10:00"))
    expect submit(reply_to("ann/1", "ann/2", at: "11:00"))
    whole = read_branch("ann/1")
    (_, answers) = simulate(
      only: [],
      () => tasks.all(
        () => submit(reply_to("ann/2", "bob/1", at: "12:00")),
        () => tasks.map(["theme", "moderator"], caller => read_branch("ann/1", caller)),
      ),
    )

    expect answers.all(answer => answer == whole or answer == no_entries)
    expect read_branch("ann/1") == no_entries
  })
}
