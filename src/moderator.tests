// These tests moderate the real main, on a simulated network, disk and clock.
import tasks
import server/scenarios {
  close, count_files_containing, kill, power_loss, set_disk_fault, start, wait, write_bytes,
}
import ./main
import ./protocol { WithheldComment }
import ./requests { about }
import ./scenes { ask, is_error, send, sign_in }

with scenarios

const sites: List<Text> = ["blog.example", "ann.example", "bob.example", "spam.example"]

const callers: List<Text> = sites + ["theme", "moderator"]

fn start_again() {
  start([])
  for name in callers {
    close(name)
    sign_in(name, name)
  }
}

// Starts the server, with blog/p posted at 09:00.
pub fn with_blog(scenario: fn()) {
  var tokens = "theme 0 secret-token-of-theme\nmoderator 2 secret-token-of-moderator\n"
  for site in sites { tokens.add("{site} 1 secret-token-of-{site}\n") }
  settings = ["--listen", "127.0.0.1:8090", "--tokens", "tokens"]
  scenarios.run(main.main, settings: settings, files: [("tokens", tokens.bytes)], () => {
    for name in callers { sign_in(name, name) }
    expect submit("post", "blog/p", original_fields("09:00", "Hello"))
    scenario()
  })
}

// Ids are shortened in these tests, so spam/1 is spam.example/1.
pub fn full(id: Str) -> Text { id.replace("/", ".example/") }
fn short(id: Str) -> Text { id.replace(".example/", "/") }

// ## Activities
// Each is sent by its home site, has to be accepted, and returns `changed`.

pub fn submit(kind: Str, id: Str, fields: Str = "") -> Bool {
  request = `{"type":"` + kind + `","id":"` + full(id) + `"` + fields + "}"
  [:accepted(answer)] = ask(full(id).cut('/').0, request) else panic("it wasn't accepted")
  answer.changed
}

fn original_fields(time: Str, body: Str) -> Text {
  `,"published":"2027-01-05T` + time + `:00Z","author":"Pat","body":"` + body + `"`
}

pub fn reply(id: Str, parent: Str, time: Str, body: Str = "Hello") -> Bool {
  submit("reply", id, `,"parent":"` + full(parent) + `"` + original_fields(time, body))
}

pub fn revise(id: Str, revision: Int, body: Str) -> Bool {
  submit("edit", id, `,"revision":` + "{revision}" + `,"body":"` + body + `"`)
}

// ## Rulings
// Each has to be ruled, and returns `changed`.

fn rule(request: Str) -> Bool {
  [:ruled(answer)] = ask("moderator", request) else panic("it wasn't ruled")
  answer.changed
}

pub fn hide(id: Str) -> Bool { rule(about("hide", full(id))) }
fn unhide(id: Str) -> Bool { rule(about("unhide", full(id))) }

fn policy_request(site: Str, policy: Str) -> Text {
  `{"type":"policy","site":"` + site + `","policy":"` + policy + `"}`
}

pub fn set_policy(site: Str, policy: Str) -> Bool { rule(policy_request("{site}.example", policy)) }

fn approve_request(id: Str, version: Str) -> Text {
  `{"type":"approve","id":"` + full(id) + `","version":"` + version + `"}`
}

fn approve(id: Str, version: Str) -> Bool { rule(approve_request(id, version)) }

fn is_stale(id: Str, version: Str) -> Bool {
  is_error(send("moderator", approve_request(id, version)), "stale")
}

// ## Reading

const policies_request = `{"type":"policies"}`

// A thread or a branch, with a > for each level and a placeholder in brackets.
pub fn drawn(kind: Str = "thread", id: Str = "blog/p") -> Text {
  request = about(kind, full(id))
  for caller in ["moderator", "spam.example"] {
    expect send(caller, request) == send("theme", request)
  }

  answer = ask("theme", request)
  expect answer[0] is :thread(head) and head.entries == answer.size - 1
  lines = answer[1..].map(line => match line {
    :comment(it) => "{">".repeat(it.depth)}{it.id}"
    :placeholder(it) => "{">".repeat(it.depth)}[{it.id}]"
    else => panic("that isn't an entry")
  })

  short(lines.join(" "))
}

fn shows(text: Str) -> Bool {
  send("theme", about("thread", full("blog/p"))).contains(text)
}

fn withheld_request(why: Str, after: Str? = none) -> Text {
  cursor = if after is some(id) { `,"after":"` + full(id) + `"` } else { "" }
  `{"type":"withheld","why":"` + why + `"` + cursor + "}"
}

data Page { comments: List<WithheldComment>, more: Bool }

fn page(why: Str, after: Str? = none) -> Page {
  answer = ask("moderator", withheld_request(why, after))
  :withheld(head) = answer[0] else panic("that isn't a page")
  comments = answer[1..].map(line => {
    :withheld_comment(comment) = line else panic("that isn't an entry")
    comment
  })

  expect comments.size == head.entries
  Page { comments, more: head.more }
}

fn Page.ids(self) -> List<Text> { @comments.map(comment => short(comment.id.text())) }

fn listed(why: Str) -> Text {
  whole = page(why)
  expect not whole.more
  whole.ids().join(" ")
}

fn listed_version(why: Str, id: Str) -> Text {
  page(why).comments.first_where(it => it.id.text() == full(id))?.version
    else panic("it's unlisted")
}

// ## One story, in order

fn hide_and_unhide() {
  expect reply("spam/1", "blog/p", "08:00") and reply("spam/2", "blog/p", "08:30")
  expect reply("bob/1", "blog/p", "11:00", "Nice") and reply("ann/1", "spam/1", "10:00")

  for request in [
    about("hide", full("blog/p")),
    about("unhide", full("blog/p")),
    policy_request("blog.example", "blocked"),
    approve_request("blog/p", "1"),
    policies_request,
    withheld_request("hidden"),
  ] {
    for caller in ["blog.example", "theme"] { expect is_error(send(caller, request), "forbidden") }
  }

  expect is_error(send("moderator", about("delete", full("spam/1"))), "forbidden")

  expect hide("spam/1") and hide("spam/2") and not hide("spam/1")
  expect drawn() == "blog/p >[spam/1] >>ann/1 >bob/1"
  expect send("spam.example", about("status", full("spam/2")))
    == `{"type":"placed","post":"blog.example/p","depth":1}`

  expect revise("spam/1", 1, "Buy")
  expect drawn() == "blog/p >[spam/1] >>ann/1 >bob/1" and not shows("Buy")
  expect unhide("spam/1") and not unhide("spam/1")
  expect drawn() == "blog/p >spam/1 >>ann/1 >bob/1" and shows(`"body":"Buy"`)
}

fn hide_before_arrival() {
  thread = drawn()
  expect hide("spam/3")
  expect send("spam.example", `{"type":"wants"}`) == `{"type":"wants","wants":[],"more":false}`
  expect listed("hidden") == "spam/2"

  expect reply("spam/3", "blog/p", "08:45")
  expect drawn() == thread and listed("hidden") == "spam/2 spam/3"
  expect submit("delete", "spam/3")
  expect listed("hidden") == "spam/2"
  expect unhide("spam/3")
  expect drawn() == thread
}

fn block_and_open() {
  expect set_policy("spam", "blocked") and not set_policy("spam", "blocked")
  expect drawn() == "blog/p >[spam/1] >>ann/1 >bob/1"
  expect reply("spam/4", "blog/p", "12:00")
  expect listed("blocked") == "spam/1 spam/4" and listed("hidden") == "spam/2"

  expect submit("delete", "ann/1")
  expect drawn() == "blog/p >bob/1"
  expect set_policy("spam", "open")
  expect drawn() == "blog/p >spam/1 >bob/1 >spam/4"
  expect set_policy("spam", "blocked")
  expect drawn() == "blog/p >bob/1"
  expect is_error(send("moderator", policy_request("spam.example", "banned")), "invalid")
}

fn hold_and_approve() {
  expect set_policy("bob", "held")
  expect drawn() == "blog/p"
    and listed("held") == "bob/1"
    and page("held").comments[0].body == "Nice"
  var version = listed_version("held", "bob/1")
  expect approve("bob/1", version) and not approve("bob/1", version)
  expect drawn() == "blog/p >bob/1" and listed("held") == ""
  expect not reply("bob/1", "blog/p", "11:00", "Nice")
  expect drawn() == "blog/p >bob/1"

  for step in 0..3 {
    expect match step {
      0 => revise("bob/1", 1, "Buy")
      1 => revise("bob/1", 1, "Buy now")
      else => reply("bob/1", "blog/p", "10:30", "Nice")
    }

    expect drawn() == "blog/p"
    expect is_stale("bob/1", version) and drawn() == "blog/p"
    version = listed_version("held", "bob/1")
    expect approve("bob/1", version) and drawn() == "blog/p >bob/1"
  }

  expect set_policy("bob", "blocked") and drawn() == "blog/p"
  expect set_policy("bob", "held") and drawn() == "blog/p >bob/1"
}

fn approve_after_a_crash() {
  expect reply("bob/2", "ann/9", "13:05")
  expect listed("held") == "bob/2"
  version = listed_version("held", "bob/2")

  kill()
  start_again()
  expect send("moderator", policies_request)
    == `{"type":"policies","policies":[{"site":"bob.example","policy":"held"},{"site":"spam.example","policy":"blocked"}]}`
  expect drawn() == "blog/p >bob/1"
  expect approve("bob/2", version)

  expect reply("ann/9", "blog/p", "13:00")
  expect drawn() == "blog/p >bob/1 >ann/9 >>bob/2"
  expect submit("delete", "bob/2")
  expect drawn() == "blog/p >bob/1 >ann/9" and is_stale("bob/2", version)
}

fn read_in_pages() {
  ids = List.filled_by(200, i => "bob/n{i.zero_pad(3)}")
  for id in ids { expect reply(id, "blog/p", "14:00") }
  first = page("held")
  expect first.ids() == ids[..100] and first.more

  expect hide("bob/n099")
  second = page("held", "bob/n099")
  expect second.ids() == ids[100..] and not second.more
}

fn hide_the_post() {
  expect hide("blog/p")
  expect drawn() == "[blog/p] >bob/1 >ann/9"
  expect hide("bob/1") and hide("ann/9")
  expect send("theme", about("thread", full("blog/p"))) == `{"type":"thread","entries":0}`
}

test "a moderator deals with spam" {
  with_blog(() => {
    hide_and_unhide()
    hide_before_arrival()
    block_and_open()
    hold_and_approve()
    approve_after_a_crash()
    read_in_pages()
    hide_the_post()
  })
}

// ## Single rules

test "a withheld comment looks exactly like a deleted one, even after a power cut" {
  with_blog(() => {
    expect reply("spam/1", "blog/p", "10:00") and reply("ann/1", "spam/1", "11:00")
    expect reply("spam/2", "blog/p", "12:00")
    match each("hidden", "blocked", "held") {
      "hidden" => expect hide("spam/1") and hide("spam/2")
      policy => expect set_policy("spam", policy)
    }

    power_loss()
    start_again()

    withheld = send("theme", about("thread", full("blog/p")))
    expect submit("delete", "spam/1") and submit("delete", "spam/2")
    _ = (unhide("spam/1"), unhide("spam/2"), set_policy("spam", "open"))
    expect send("theme", about("thread", full("blog/p"))) == withheld
  })
}

test "any valid site may have a policy, and those that aren't open are listed in order" {
  with_blog(() => {
    expect send("moderator", policies_request) == `{"type":"policies","policies":[]}`
    expect not rule(policy_request("a", "open"))
    for site in ["b", "a.b", "a", "a-b"] { expect rule(policy_request(site, "blocked")) }
    expect rule(policy_request("a.b", "held")) and rule(policy_request("b", "open"))
    expect send("moderator", policies_request)
      == `{"type":"policies","policies":[{"site":"a","policy":"blocked"},{"site":"a-b","policy":"blocked"},{"site":"a.b","policy":"held"}]}`
  })
}

test "a moderator's invalid request is refused, and the connection stays open" {
  with_blog(() => {
    for request in [
      about("hide", "spam.example"),
      about("policies", full("blog/p")),
      withheld_request("open"),
      withheld_request("held", "bob"),
      `{"type":"withheld"}`,
      policy_request("Spam.example", "blocked"),
      policy_request("spam.example.", "blocked"),
      policy_request("spam.example", "Blocked"),
      `{"type":"policy","site":"spam.example"}`,
      `{"type":"policy","site":"spam.example","policy":{"held":null}}`,
    ] {
      expect is_error(send("moderator", request), "invalid")
    }

    expect send("moderator", policies_request) == `{"type":"policies","policies":[]}`
  })
}

test "a list has what a thread would show of each comment, even a parked or a looped one" {
  with_blog(() => {
    expect set_policy("blog", "held") and set_policy("bob", "held")
    expect reply("bob/parked", "ann/9", "10:00") and revise("bob/parked", 3, "Edited")
    expect reply("bob/looped", "bob/looped", "10:00") and revise("bob/early", 1, "No original")
    expect listed("held") == "blog/p bob/looped bob/parked"

    lines = send("moderator", withheld_request("held")).lines().map(it => copy it)
    expect lines[0] == `{"type":"withheld","entries":3,"more":false}`
    expect lines[1].starts_with(
      `{"type":"withheld_comment","id":"blog.example/p","published":"2027-01-05T09:00:00.000Z","author":"Pat","body":"Hello","version":"`
    )
    expect lines[3].starts_with(
      `{"type":"withheld_comment","id":"bob.example/parked","parent":"ann.example/9","published":"2027-01-05T10:00:00.000Z","author":"Pat","body":"Edited","revision":3,"version":"`
    )
    expect page("held", "blog/z").ids() == ["bob/looped", "bob/parked"]
  })
}

test "a slow moderator gets a page as it was when they asked" {
  with_blog(() => {
    expect set_policy("bob", "held")
    for i in 0..8 {
      expect reply("bob/{i}", "blog/p", "10:00", "x".repeat(32_768))
    }

    whole = send("moderator", withheld_request("held"))

    sign_in("slow", "moderator")
    expect write_bytes("slow", "{withheld_request("held")}\n", 0s).bytes().is_empty()
    wait(1s)
    expect submit("delete", "bob/7") and revise("bob/6", 1, "Edited") and set_policy("bob", "open")
    expect write_bytes("slow", "", 10s).bytes().utf8_lossy().trim_end() == whole
  })
}

test "an approval outlasts every ruling, and a change to text that isn't shown" {
  with_blog(() => {
    expect reply("bob/1", "blog/p", "10:00", "Z") and revise("bob/1", 2, "Edited")
    expect hide("bob/1")
    version = listed_version("hidden", "bob/1")
    expect approve("bob/1", version) and drawn() == "blog/p"

    // This original wins, but the edit covers its body.
    expect reply("bob/1", "blog/p", "10:00", "A") and not revise("bob/1", 1, "Older")
    expect listed_version("hidden", "bob/1") == version
    expect unhide("bob/1") and set_policy("bob", "held") and set_policy("bob", "open")
    expect set_policy("bob", "held") and drawn() == "blog/p >bob/1"
  })
}

test "a change while the site is open ends an approval too, even if only its revision is new" {
  with_blog(() => {
    expect reply("bob/1", "blog/p", "10:00", "Nice") and set_policy("bob", "held")
    expect approve("bob/1", listed_version("held", "bob/1")) and set_policy("bob", "open")
    expect revise("bob/1", 1, "Nice") and set_policy("bob", "held")
    expect drawn() == "blog/p"
  })
}

test "a made-up version is stale, and so is another comment's, and neither is kept for later" {
  with_blog(() => {
    expect set_policy("bob", "held") and revise("bob/early", 1, "Hello")
    expect reply("bob/1", "blog/p", "10:00") and reply("bob/2", "blog/p", "10:00")
    version = listed_version("held", "bob/1")
    for id in ["bob/2", "bob/early", "bob/unknown"] {
      expect is_stale(id, version) and is_stale(id, "") and is_stale(id, "x".repeat(10_000))
    }

    expect reply("bob/early", "blog/p", "10:00") and reply("bob/unknown", "blog/p", "10:00")
    expect drawn() == "blog/p"
  })
}

test "no ruling keeps a deleted comment's text in the store's files" {
  with_blog(() => {
    expect reply("bob/1", "blog/p", "10:00", "Second thoughts") and hide("bob/1")
    expect approve("bob/1", listed_version("hidden", "bob/1")) and set_policy("bob", "held")
    expect count_files_containing("Second thoughts") > 0
    expect submit("delete", "bob/1")
    wait(24h)
    expect count_files_containing("Second thoughts") == 0
  })
}

// ## Races and failures

const ruled = `{"type":"ruled","changed":true}`
const already_ruled = `{"type":"ruled","changed":false}`

test "when two approvals and an edit race, the edit is never shown" {
  with_blog(() => {
    expect set_policy("bob", "held") and reply("bob/1", "blog/p", "10:00", "Nice")
    sign_in("moderator-2", "moderator")
    approval = approve_request("bob/1", listed_version("held", "bob/1"))
    requests: List<(Text, Text)> = [
      ("moderator", approval),
      ("moderator-2", approval),
      ("bob.example", `{"type":"edit","id":"bob.example/1","revision":1,"body":"Buy"}`),
      ("theme", about("thread", full("blog/p"))),
    ]
    replies = simulate(only: [], () => tasks.map(requests, ((from, line)) => send(from, line)))

    expect replies[..2].all(it => it == ruled or it == already_ruled or is_error(it, "stale"))
    expect replies[..2].count(it => it == ruled) <= 1 and not replies[3].contains("Buy")
    expect drawn() == "blog/p" and page("held").comments[0].body == "Buy"
  })
}

// Each run has a different fault: a crash, a power loss, a full disk or a failed sync.
test "whatever fails, a confirmed ruling is kept, even if it's a repeat" {
  with_blog(() => {
    expect set_policy("bob", "held") and reply("bob/1", "blog/p", "10:00")
    (request, entries) = each(
      (about("hide", full("blog/p")), 0),
      (policy_request("blog.example", "blocked"), 0),
      (approve_request("bob/1", listed_version("held", "bob/1")), 2),
    )
    sign_in("moderator-2", "moderator")
    replies = simulate(() => tasks.map(["moderator", "moderator-2"], from => send(from, request)))

    power_loss()
    start([])
    sign_in("after", "theme")
    :thread(head) = ask("after", about("thread", full("blog/p")))[0] else panic("it has no thread")
    is_confirmed = replies.has(ruled) or replies.has(already_ruled)
    expect head.entries == entries or (head.entries == 1 and not is_confirmed)
  })
}

test "whatever fails, an edit is never saved without ending its comment's approval" {
  with_blog(() => {
    expect set_policy("bob", "held") and reply("bob/1", "blog/p", "10:00", "Nice")
    expect approve("bob/1", listed_version("held", "bob/1"))
    request = `{"type":"edit","id":"bob.example/1","revision":1,"body":"Buy"}`
    _ = simulate(() => send("bob.example", request))

    sign_in("after", "moderator")
    thread = send("after", about("thread", full("blog/p")))
    expect not thread.contains("Buy")
    expect thread.contains("Nice") != send("after", withheld_request("held")).contains("Buy")
  })
}

test "a ruling that a full disk can't save isn't confirmed, and works once there's room" {
  with_blog(() => {
    set_disk_fault(:full)
    expect is_error(send("moderator", about("hide", full("blog/p"))), "try_later")
    expect drawn() == "blog/p"

    set_disk_fault(:ok)
    expect hide("blog/p") and drawn() == ""
  })
}
