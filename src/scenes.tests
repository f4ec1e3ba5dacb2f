// What all the simulated tests share. They run the real main on a simulated network, disk and
// clock, and send it the lines that requests.tests writes.
import json
import server/scenarios { close, start, write_bytes }
import ./drawing { draw }
import ./main
import ./protocol { Response }
import ./requests { about, hello, post, reply_to, token_of }

with scenarios

// ## The server

pub const tokens = """
  blog 1 secret-token-of-blog
  ann 1 secret-token-of-ann
  bob 1 secret-token-of-bob
  spam 1 secret-token-of-spam
  theme 0 secret-token-of-theme
  moderator 2 secret-token-of-moderator
  """

const callers: List<Text> = ["blog", "ann", "bob", "spam", "theme", "moderator"]

pub fn options(quota: Int) -> List<Text> {
  ["--listen", "127.0.0.1:8090", "--tokens", "tokens", "--site-quota", "{quota}"]
}

// Starts the server, and signs each of `callers` in on a connection that has their name. `saved` is
// what its data folder starts with.
pub fn with_server(more_tokens: Str = "", quota: Int = 1, saved: [(Str, [u8])] = [], scene: fn()) {
  (all_tokens, paths) = ("{tokens}\n{more_tokens}", saved.map(((name, _)) => "data/{name}"))
  var files: List<(Str, [u8])> = [("tokens", all_tokens.bytes)]
  for i, (_, bytes) in saved { files.push((paths[i], bytes)) }
  settings = options(quota)
  scenarios.run(main.main, settings: settings.map(it => it[..]), files: files, () => {
    for name in callers { sign_in(name, name) }
    scene()
  })
}

// The same, with blog/p posted at 09:00.
pub fn with_blog(scene: fn()) {
  with_server(() => {
    expect submit(post("blog/p", at: "09:00"))
    scene()
  })
}

// Starts the server after a crash, or restarts it, and signs the callers in again. It keeps its
// options unless it's given new ones.
pub fn start_again(new_options: [Text] = [], names: [Text] = callers) {
  start(new_options)
  for name in names {
    close(name)
    sign_in(name, name)
  }
}

pub fn sign_in(connection: Str, name: Str) {
  expect send(connection, hello(token_of(name))) == """
    \{"type":"welcome","name":"{name}"}
    """
}

// ## Sending

// Sends a request on the named connection, which stays open. Returns the reply, which is empty if
// there wasn't one.
pub fn send(connection: Str, request: Str) -> Text {
  write_bytes(connection, "{request}\n", 10s).bytes().utf8_lossy().trim_end()
}

// The same, but reads each line of the reply.
pub fn ask(connection: Str, request: Str) -> List<Response> {
  send(connection, request).lines().map(line => json.decode_strict<Response>(line))
}

// Sends an activity from its home site. It has to be accepted, and this returns `changed`.
pub fn submit(activity: Str) -> Bool {
  id = json.parse(activity).at("id").text()
  [:accepted(answer)] = ask(id.cut('/').0, activity) else panic("it wasn't accepted")
  answer.changed
}

// Sends a ruling from the moderator. It has to be ruled, and this returns `changed`.
pub fn rule(ruling: Str) -> Bool {
  [:ruled(answer)] = ask("moderator", ruling) else panic("it wasn't ruled")
  answer.changed
}

// Draws a thread or a branch, which a theme, a moderator and a site all have to get alike.
pub fn drawn(id: Str = "blog/p", kind: Str = "thread", with_times: Bool = false) -> Text {
  request = about(kind, id)
  for caller in ["moderator", "spam"] { expect send(caller, request) == send("theme", request) }

  answer = ask("theme", request)
  expect answer[0] is :thread(head) and head.entries == answer.size - 1
  draw(answer[1..], with_times)
}

pub fn read_thread(id: Str) -> List<Text> {
  send("theme", about("thread", id)).lines().map(it => it)
}

// Makes the thread of blog/1 larger than the network's buffers. Its answer has 10 lines.
pub fn post_large_thread() {
  expect send("blog", post("blog/1")) == changed
  for i in 0..8 {
    expect send("ann", reply_to("blog/1", "ann/{i}", "x".repeat(32_768))) == changed
  }
}

// ## Replies

pub const changed = `{"type":"accepted","changed":true,"wants":[]}`
pub const unchanged = `{"type":"accepted","changed":false,"wants":[]}`
pub const no_wants = `{"type":"wants","wants":[],"more":false}`
pub const no_entries = `{"type":"thread","entries":0}`

pub fn is_welcome(reply: Str) -> Bool { reply.starts_with(`{"type":"welcome",`) }
pub fn is_accepted(reply: Str) -> Bool { reply.starts_with(`{"type":"accepted",`) }

pub fn is_error(reply: Str, code: Str) -> Bool {
  reply.starts_with(`{"type":"error","code":"` + code + `",`)
}
