// These tests moderate the real main, on a simulated network, disk and clock.
import tasks
import server/scenarios { count_files_containing, kill, power_loss, set_disk_fault, wait }
import ./protocol { WithheldComment }
import ./readers { stall }
import ./requests {
  about, approve, delete, hide, policies, reply_to, revise, set_policy, unhide, wants, withheld,
}
import ./scenes {
  ask, drawn, is_error, no_entries, no_wants, rule, send, sign_in, start_again, submit, with_blog,
}

with scenarios

fn is_stale(id: Str, version: Str) -> Bool {
  is_error(send("moderator", approve(id, version)), "stale")
}

fn shows(text: Str) -> Bool { send("theme", about("thread", "blog/p")).contains(text) }

data Page { comments: List<WithheldComment>, more: Bool }

fn page(why: Str, after: Str? = none) -> Page {
  answer = ask("moderator", withheld(why, after))
  :withheld(head) = answer[0] else panic("that isn't a page")
  comments = answer[1..].map(line => {
    :withheld_comment(comment) = line else panic("that isn't an entry")
    comment
  })

  expect comments.size == head.entries
  Page { comments, more: head.more }
}

fn Page.ids(self) -> List<Text> { @comments.map(comment => comment.id.text()) }

fn listed(why: Str) -> Text {
  whole = page(why)
  expect not whole.more
  whole.ids().join(" ")
}

fn listed_version(why: Str, id: Str) -> Text {
  page(why).comments.first_where(it => it.id.text() == id)?.version else panic("it's unlisted")
}

// ## One story, in order

fn hide_and_unhide() {
  expect submit(reply_to("blog/p", "spam/1", at: "08:00"))
  expect submit(reply_to("blog/p", "spam/2", at: "08:30"))
  expect submit(reply_to("blog/p", "bob/1", "Nice", at: "11:00"))
  expect submit(reply_to("spam/1", "ann/1", at: "10:00"))

  for request in [
    hide("blog/p"),
    unhide("blog/p"),
    set_policy("blog", "blocked"),
    approve("blog/p", "1"),
    policies,
    withheld("hidden"),
  ] {
    for caller in ["blog", "theme"] { expect is_error(send(caller, request), "forbidden") }
  }

  expect is_error(send("moderator", delete("spam/1")), "forbidden")

  expect rule(hide("spam/1")) and rule(hide("spam/2")) and not rule(hide("spam/1"))
  expect drawn() == "blog/p >[spam/1] >>ann/1 >bob/1"
  expect send("spam", about("status", "spam/2")) == `{"type":"placed","post":"blog/p","depth":1}`

  expect submit(revise("spam/1", 1, "Buy"))
  expect drawn() == "blog/p >[spam/1] >>ann/1 >bob/1" and not shows("Buy")
  expect rule(unhide("spam/1")) and not rule(unhide("spam/1"))
  expect drawn() == "blog/p >spam/1 >>ann/1 >bob/1" and shows(`"body":"Buy"`)
}

fn hide_before_arrival() {
  thread = drawn()
  expect rule(hide("spam/3"))
  expect send("spam", wants) == no_wants
  expect listed("hidden") == "spam/2"

  expect submit(reply_to("blog/p", "spam/3", at: "08:45"))
  expect drawn() == thread and listed("hidden") == "spam/2 spam/3"
  expect submit(delete("spam/3"))
  expect listed("hidden") == "spam/2"
  expect rule(unhide("spam/3"))
  expect drawn() == thread
}

fn block_and_open() {
  expect rule(set_policy("spam", "blocked")) and not rule(set_policy("spam", "blocked"))
  expect drawn() == "blog/p >[spam/1] >>ann/1 >bob/1"
  expect submit(reply_to("blog/p", "spam/4", at: "12:00"))
  expect listed("blocked") == "spam/1 spam/4" and listed("hidden") == "spam/2"

  expect submit(delete("ann/1"))
  expect drawn() == "blog/p >bob/1"
  expect rule(set_policy("spam", "open"))
  expect drawn() == "blog/p >spam/1 >bob/1 >spam/4"
  expect rule(set_policy("spam", "blocked"))
  expect drawn() == "blog/p >bob/1"
  expect is_error(send("moderator", set_policy("spam", "banned")), "invalid")
}

fn hold_and_approve() {
  expect rule(set_policy("bob", "held"))
  expect drawn() == "blog/p"
    and listed("held") == "bob/1"
    and page("held").comments[0].body == "Nice"
  var version = listed_version("held", "bob/1")
  expect rule(approve("bob/1", version)) and not rule(approve("bob/1", version))
  expect drawn() == "blog/p >bob/1" and listed("held") == ""
  expect not submit(reply_to("blog/p", "bob/1", "Nice", at: "11:00"))
  expect drawn() == "blog/p >bob/1"

  for step in 0..3 {
    expect match step {
      0 => submit(revise("bob/1", 1, "Buy"))
      1 => submit(revise("bob/1", 1, "Buy now"))
      else => submit(reply_to("blog/p", "bob/1", "Nice", at: "10:30"))
    }

    expect drawn() == "blog/p"
    expect is_stale("bob/1", version) and drawn() == "blog/p"
    version = listed_version("held", "bob/1")
    expect rule(approve("bob/1", version)) and drawn() == "blog/p >bob/1"
  }

  expect rule(set_policy("bob", "blocked")) and drawn() == "blog/p"
  expect rule(set_policy("bob", "held")) and drawn() == "blog/p >bob/1"
}

fn approve_after_a_crash() {
  expect submit(reply_to("ann/9", "bob/2", at: "13:05"))
  expect listed("held") == "bob/2"
  version = listed_version("held", "bob/2")

  kill()
  start_again()
  expect send("moderator", policies)
    == `{"type":"policies","policies":[{"site":"bob","policy":"held"},{"site":"spam","policy":"blocked"}]}`
  expect drawn() == "blog/p >bob/1"
  expect rule(approve("bob/2", version))

  expect submit(reply_to("blog/p", "ann/9", at: "13:00"))
  expect drawn() == "blog/p >bob/1 >ann/9 >>bob/2"
  expect submit(delete("bob/2"))
  expect drawn() == "blog/p >bob/1 >ann/9" and is_stale("bob/2", version)
}

fn read_in_pages() {
  ids = List.filled_by(200, i => "bob/n{i.zero_pad(3)}")
  for id in ids { expect submit(reply_to("blog/p", id, at: "14:00")) }
  first = page("held")
  expect first.ids() == ids[..100] and first.more

  expect rule(hide("bob/n099"))
  second = page("held", "bob/n099")
  expect second.ids() == ids[100..] and not second.more
}

fn hide_the_post() {
  expect rule(hide("blog/p"))
  expect drawn() == "[blog/p] >bob/1 >ann/9"
  expect rule(hide("bob/1")) and rule(hide("ann/9"))
  expect send("theme", about("thread", "blog/p")) == no_entries
}

test "a moderator deals with spam" {
  with_blog(() => {
    hide_and_unhide()
    hide_before_arrival()
    block_and_open()
    hold_and_approve()
    approve_after_a_crash()
    read_in_pages()
    hide_the_post()
  })
}

// ## Single rules

test "a withheld comment looks exactly like a deleted one, even after a power cut" {
  with_blog(() => {
    expect submit(reply_to("blog/p", "spam/1", at: "10:00"))
    expect submit(reply_to("spam/1", "ann/1", at: "11:00"))
    expect submit(reply_to("blog/p", "spam/2", at: "12:00"))
    match each("hidden", "blocked", "held") {
      "hidden" => expect rule(hide("spam/1")) and rule(hide("spam/2"))
      policy => expect rule(set_policy("spam", policy))
    }

    power_loss()
    start_again()

    while_withheld = send("theme", about("thread", "blog/p"))
    expect submit(delete("spam/1")) and submit(delete("spam/2"))
    _ = (rule(unhide("spam/1")), rule(unhide("spam/2")), rule(set_policy("spam", "open")))
    expect send("theme", about("thread", "blog/p")) == while_withheld
  })
}

test "any valid site may have a policy, and those that aren't open are listed in order" {
  with_blog(() => {
    expect send("moderator", policies) == `{"type":"policies","policies":[]}`
    expect not rule(set_policy("a", "open"))
    for site in ["b", "a.b", "a", "a-b"] { expect rule(set_policy(site, "blocked")) }
    expect rule(set_policy("a.b", "held")) and rule(set_policy("b", "open"))
    expect send("moderator", policies)
      == `{"type":"policies","policies":[{"site":"a","policy":"blocked"},{"site":"a-b","policy":"blocked"},{"site":"a.b","policy":"held"}]}`
  })
}

test "a moderator's invalid request is refused, and the connection stays open" {
  with_blog(() => {
    for request in [
      hide("spam"),
      about("policies", "blog/p"),
      withheld("open"),
      withheld("held", "bob"),
      `{"type":"withheld"}`,
      set_policy("Spam", "blocked"),
      set_policy("spam.", "blocked"),
      set_policy("spam", "Blocked"),
      `{"type":"policy","site":"spam"}`,
      `{"type":"policy","site":"spam","policy":{"held":null}}`,
    ] {
      expect is_error(send("moderator", request), "invalid")
    }

    expect send("moderator", policies) == `{"type":"policies","policies":[]}`
  })
}

test "a list has what a thread would show of each comment, even a parked or a looped one" {
  with_blog(() => {
    expect rule(set_policy("blog", "held")) and rule(set_policy("bob", "held"))
    expect submit(reply_to("ann/9", "bob/parked", at: "10:00"))
    expect submit(revise("bob/parked", 3, "Edited"))
    expect submit(reply_to("bob/looped", "bob/looped", at: "10:00"))
    expect submit(revise("bob/early", 1, "No original"))
    expect listed("held") == "blog/p bob/looped bob/parked"

    lines = send("moderator", withheld("held")).lines().map(it => copy it)
    expect lines[0] == `{"type":"withheld","entries":3,"more":false}`
    expect lines[1].starts_with(
      `{"type":"withheld_comment","id":"blog/p","published":"2027-01-05T09:00:00.000Z","author":"Pat","body":"Hello","version":"`
    )
    expect lines[3].starts_with(
      `{"type":"withheld_comment","id":"bob/parked","parent":"ann/9","published":"2027-01-05T10:00:00.000Z","author":"Pat","body":"Edited","revision":3,"version":"`
    )
    expect page("held", "blog/z").ids() == ["bob/looped", "bob/parked"]
  })
}

test "a slow moderator gets a page as it was when they asked" {
  with_blog(() => {
    expect rule(set_policy("bob", "held"))
    for i in 0..8 {
      expect submit(reply_to("blog/p", "bob/{i}", "x".repeat(32_768), at: "10:00"))
    }

    whole = send("moderator", withheld("held"))
    var slow = stall("moderator", [withheld("held")])
    expect submit(delete("bob/7"))
    expect submit(revise("bob/6", 1, "Edited"))
    expect rule(set_policy("bob", "open"))
    expect slow.read_rest().trim_end() == whole
  })
}

test "an approval outlasts every ruling, and a change to text that isn't shown" {
  with_blog(() => {
    expect submit(reply_to("blog/p", "bob/1", "Z", at: "10:00"))
    expect submit(revise("bob/1", 2, "Edited"))
    expect rule(hide("bob/1"))
    version = listed_version("hidden", "bob/1")
    expect rule(approve("bob/1", version)) and drawn() == "blog/p"

    // This original wins, but the edit covers its body.
    expect submit(reply_to("blog/p", "bob/1", "A", at: "10:00"))
    expect not submit(revise("bob/1", 1, "Older"))
    expect listed_version("hidden", "bob/1") == version
    expect rule(unhide("bob/1"))
    expect rule(set_policy("bob", "held"))
    expect rule(set_policy("bob", "open"))
    expect rule(set_policy("bob", "held")) and drawn() == "blog/p >bob/1"
  })
}

test "a change while the site is open ends an approval too, even if only its revision is new" {
  with_blog(() => {
    expect submit(reply_to("blog/p", "bob/1", "Nice", at: "10:00"))
    expect rule(set_policy("bob", "held"))
    expect rule(approve("bob/1", listed_version("held", "bob/1")))
    expect rule(set_policy("bob", "open"))
    expect submit(revise("bob/1", 1, "Nice")) and rule(set_policy("bob", "held"))
    expect drawn() == "blog/p"
  })
}

test "a made-up version is stale, and so is another comment's, and neither is kept for later" {
  with_blog(() => {
    expect rule(set_policy("bob", "held")) and submit(revise("bob/early", 1, "Hello"))
    expect submit(reply_to("blog/p", "bob/1", at: "10:00"))
    expect submit(reply_to("blog/p", "bob/2", at: "10:00"))
    version = listed_version("held", "bob/1")
    for id in ["bob/2", "bob/early", "bob/unknown"] {
      expect is_stale(id, version) and is_stale(id, "") and is_stale(id, "x".repeat(10_000))
    }

    expect submit(reply_to("blog/p", "bob/early", at: "10:00"))
    expect submit(reply_to("blog/p", "bob/unknown", at: "10:00"))
    expect drawn() == "blog/p"
  })
}

test "no ruling keeps a deleted comment's text in the store's files" {
  with_blog(() => {
    expect submit(reply_to("blog/p", "bob/1", "Second thoughts", at: "10:00"))
    expect rule(hide("bob/1"))
    expect rule(approve("bob/1", listed_version("hidden", "bob/1")))
    expect rule(set_policy("bob", "held"))
    expect count_files_containing("Second thoughts") > 0
    expect submit(delete("bob/1"))
    wait(24h)
    expect count_files_containing("Second thoughts") == 0
  })
}

// ## Races and failures

const ruled = `{"type":"ruled","changed":true}`
const already_ruled = `{"type":"ruled","changed":false}`

test "when two approvals and an edit race, the edit is never shown" {
  with_blog(() => {
    expect rule(set_policy("bob", "held"))
    expect submit(reply_to("blog/p", "bob/1", "Nice", at: "10:00"))
    sign_in("moderator-2", "moderator")
    approval = approve("bob/1", listed_version("held", "bob/1"))
    requests: List<(Text, Text)> = [
      ("moderator", approval),
      ("moderator-2", approval),
      ("bob", revise("bob/1", 1, "Buy")),
      ("theme", about("thread", "blog/p")),
    ]
    replies = simulate(only: [], () => tasks.map(requests, ((from, line)) => send(from, line)))

    expect replies[..2].all(it => it == ruled or it == already_ruled or is_error(it, "stale"))
    expect replies[..2].count(it => it == ruled) <= 1 and not replies[3].contains("Buy")
    expect drawn() == "blog/p" and page("held").comments[0].body == "Buy"
  })
}

// Each run has a different fault: a crash, a power loss, a full disk or a failed sync.
test "whatever fails, a confirmed ruling is kept, even if it's a repeat" {
  with_blog(() => {
    expect rule(set_policy("bob", "held")) and submit(reply_to("blog/p", "bob/1", at: "10:00"))
    (request, entries) = each(
      (hide("blog/p"), 0),
      (set_policy("blog", "blocked"), 0),
      (approve("bob/1", listed_version("held", "bob/1")), 2),
    )
    sign_in("moderator-2", "moderator")
    replies = simulate(() => tasks.map(["moderator", "moderator-2"], from => send(from, request)))

    power_loss()
    start_again()
    :thread(head) = ask("theme", about("thread", "blog/p"))[0] else panic("it has no thread")
    is_confirmed = replies.has(ruled) or replies.has(already_ruled)
    expect head.entries == entries or (head.entries == 1 and not is_confirmed)
  })
}

test "whatever fails, an edit is never saved without ending its comment's approval" {
  with_blog(() => {
    expect rule(set_policy("bob", "held"))
    expect submit(reply_to("blog/p", "bob/1", "Nice", at: "10:00"))
    expect rule(approve("bob/1", listed_version("held", "bob/1")))
    _ = simulate(() => send("bob", revise("bob/1", 1, "Buy")))

    sign_in("after", "moderator")
    thread = send("after", about("thread", "blog/p"))
    expect not thread.contains("Buy")
    expect thread.contains("Nice") != send("after", withheld("held")).contains("Buy")
  })
}

test "a ruling that a full disk can't save isn't confirmed, and works once there's room" {
  with_blog(() => {
    set_disk_fault(:full)
    expect is_error(send("moderator", hide("blog/p")), "try_later")
    expect drawn() == "blog/p"

    set_disk_fault(:ok)
    expect rule(hide("blog/p")) and drawn() == ""
  })
}
