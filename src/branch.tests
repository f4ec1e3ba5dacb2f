// These tests ask the real main for branches, on a simulated network, disk and clock. Ids are
// shortened, so ann/1 is ann.example/1.
import tasks
import server/scenarios
import ./moderator { drawn, full, hide, reply, revise, set_policy, submit, with_blog }
import ./requests { about }
import ./scenes { is_error, send }

with scenarios

fn read_branch(id: Str, caller: Str = "theme") -> Text { send(caller, about("branch", full(id))) }
fn drawn_branch(id: Str) -> Text { drawn("branch", id) }
fn has_no_branch(id: Str) -> Bool { is_error(read_branch(id), "no_such_comment") }

const no_entries = `{"type":"thread","entries":0}`

// ## One story, in order

fn read_a_branch() {
  expect reply("ann/1", "blog/p", "10:00") and reply("bob/9", "blog/p", "10:30")
  expect reply("bob/1", "ann/1", "11:00") and reply("bob/2", "ann/1", "10:45")
  expect reply("ann/2", "bob/2", "12:00")

  for caller in ["theme", "moderator", "bob.example"] {
    expect read_branch("ann/1", caller).lines() == [
      `{"type":"thread","entries":4}`,
      `{"type":"comment","id":"ann.example/1","parent":"blog.example/p","depth":0,"published":"2027-01-05T10:00:00.000Z","author":"Pat","body":"Hello"}`,
      `{"type":"comment","id":"bob.example/2","parent":"ann.example/1","depth":1,"published":"2027-01-05T10:45:00.000Z","author":"Pat","body":"Hello"}`,
      `{"type":"comment","id":"ann.example/2","parent":"bob.example/2","depth":2,"published":"2027-01-05T12:00:00.000Z","author":"Pat","body":"Hello"}`,
      `{"type":"comment","id":"bob.example/1","parent":"ann.example/1","depth":1,"published":"2027-01-05T11:00:00.000Z","author":"Pat","body":"Hello"}`,
    ]
  }

  expect read_branch("blog/p") == send("theme", about("thread", full("blog/p")))
  expect drawn_branch("blog/p") == "blog/p >ann/1 >>bob/2 >>>ann/2 >>bob/1 >bob/9"
  expect is_error(send("theme", about("thread", full("ann/1"))), "no_such_post")
}

fn read_an_edited_comment() {
  expect revise("bob/1", 1, "Fixed")
  expect read_branch("bob/1").lines() == [
    `{"type":"thread","entries":1}`,
    `{"type":"comment","id":"bob.example/1","parent":"ann.example/1","depth":0,"published":"2027-01-05T11:00:00.000Z","author":"Pat","body":"Fixed","revision":1}`,
  ]
}

fn delete_and_hide() {
  expect submit("delete", "ann/1") and hide("bob/2")
  expect drawn_branch("ann/1") == "[ann/1] >[bob/2] >>ann/2 >bob/1"

  expect submit("delete", "ann/2")
  expect read_branch("bob/2") == no_entries
  expect drawn_branch("ann/1") == "[ann/1] >bob/1"
}

fn read_parked_replies() {
  expect reply("bob/5", "ann/8", "13:00") and reply("ann/6", "bob/5", "13:05")
  expect drawn_branch("bob/5") == "bob/5 >ann/6"
  expect read_branch("bob/5").contains(`"id":"bob.example/5","parent":"ann.example/8","depth":0,`)
  expect send("theme", about("status", full("bob/5")))
    == `{"type":"parked","missing":"ann.example/8"}`
  expect drawn() == "blog/p >[ann/1] >>bob/1 >bob/9"
}

fn learn_a_place() {
  expect has_no_branch("ann/8")
  expect revise("ann/8", 1, "Early") and has_no_branch("ann/8")
  expect submit("delete", "ann/8") and has_no_branch("ann/8")

  place = `,"place":{"published":"2027-01-05T12:30:00Z","parent":"blog.example/p"}`
  expect submit("delete", "ann/8", place)
  expect drawn_branch("ann/8") == "[ann/8] >bob/5 >>ann/6"
}

fn ask_for_unknown_ids() {
  expect has_no_branch("bob/404")
  expect send("bob.example", `{"type":"wants"}`) == `{"type":"wants","wants":[],"more":false}`
  expect is_error(send("theme", about("branch", "x")), "invalid")
  expect drawn_branch("bob/9") == "bob/9"
}

test "each comment has a page of its own" {
  with_blog(() => {
    read_a_branch()
    read_an_edited_comment()
    delete_and_hide()
    read_parked_replies()
    learn_a_place()
    ask_for_unknown_ids()
  })
}

// ## Single rules

test "a withheld comment's own branch doesn't give away its text, even while it's parked" {
  with_blog(() => {
    expect reply("spam/1", each("blog/p", "bob/late"), "10:00", "Buy")
    expect match each(0..3) {
      0 => hide("spam/1")
      1 => set_policy("spam", "blocked")
      else => set_policy("spam", "held")
    }

    expect drawn_branch("spam/1") == ""
    expect reply("ann/1", "spam/1", "11:00")
    expect drawn_branch("spam/1") == "[spam/1] >ann/1"
  })
}

test "a comment has an empty branch just while it's in a loop" {
  with_blog(() => {
    expect reply("ann/1", "bob/1", "10:00") and reply("ann/2", "ann/1", "11:00")
    expect drawn_branch("ann/1") == "ann/1 >ann/2"

    expect reply("bob/1", "ann/1", "10:30")
    expect read_branch("ann/1") == no_entries and read_branch("bob/1") == no_entries
    expect drawn_branch("ann/2") == "ann/2"

    // An earlier original moves it out of the loop.
    expect reply("bob/1", "blog/p", "09:30")
    expect drawn_branch("bob/1") == "bob/1 >ann/1 >>ann/2"
  })
}

test "a branch that races a reply which closes a loop is whole or empty" {
  with_blog(() => {
    expect reply("ann/1", "bob/1", "10:00") and reply("ann/2", "ann/1", "11:00")
    whole = read_branch("ann/1")
    (_, answers) = simulate(
      only: [],
      () => tasks.all(
        () => reply("bob/1", "ann/2", "12:00"),
        () => tasks.map(["theme", "moderator"], caller => read_branch("ann/1", caller)),
      ),
    )

    expect answers.all(answer => answer == whole or answer == no_entries)
    expect read_branch("ann/1") == no_entries
  })
}
