// One story on one server, which goes to the edge of several limits, and is then restarted with a
// lower quota and with a token taken away.
import server/scenarios { write_bytes, write_file }
import ./requests {
  about, delete, hello, hide, post, reply_to, revise, set_policy, token_of, wants,
}
import ./scenes {
  ask, changed, drawn, is_error, is_welcome, options, read_thread, rule, send, sign_in, start_again,
  submit, tokens, unchanged, with_server,
}

with scenarios

const cats_token = "cat 1 secret-token-of-cat"

// The quota's arithmetic counts on an author of one byte.
fn by_a(original: Str) -> Text { original.replace(`"author":"Pat"`, `"author":"A"`) }

fn anns_reply(published: Str) -> Text {
  by_a(reply_to("blog/p", "ann/1", "")).replace("2027-01-05T00:00:00Z", published)
}

fn reply_from_another_time_zone() {
  expect submit(by_a(post("blog/p", "")))
  expect submit(by_a(reply_to("blog/p", "bob/1", "", at: "11:00")))
  expect submit(anns_reply("2027-01-05T12:30:00.123456+02:00"))
  expect drawn() == "blog/p >ann/1 >bob/1"
  expect read_thread("blog/p")[2].contains(`"published":"2027-01-05T10:30:00.123456Z"`)
  expect not submit(anns_reply("2027-01-05T10:30:00.123456Z"))
}

fn send_many_requests_in_one_write() {
  first: List<Text> = [hello(token_of("moderator")), hide("x")]
  last: List<Text> = [about("thread", "blog/p"), wants, about("status", "bob/1")]
  reply = send("theme", (first + List.filled(10, hide("ann/1")) + last).join("\n"))
  lines = reply.lines()
  expect lines.size == 18
  expect lines[..2].all(line => is_error(line, "invalid"))
  expect lines[2..12].all(line => is_error(line, "forbidden"))
  expect lines[12] == `{"type":"thread","entries":3}`
  expect lines[12..16].join("\n") == read_thread("blog/p").join("\n")
  expect is_error(lines[16], "forbidden")
  expect lines[17] == `{"type":"placed","post":"blog/p","depth":1}`
}

fn pad_a_hello() {
  expect is_welcome(send("padded", hello(token_of("ann")).pad_end(1_000)))

  refusal = write_bytes("too-padded", "{hello(token_of("ann")).pad_end(1_100)}\n", 1s)
  expect is_error(refusal.bytes().utf8_lossy(), "too_long") and refusal.is_closed()
}

const wanted_ids = List.filled_by(501, i => "ann/w{i.zero_pad(3)}")

// Returns the ids on a page of Ann's wants, and `more`.
fn page_of_wants(request: Str = wants) -> (List<Text>, Bool) {
  [:wants(page)] = ask("ann", request) else panic("that isn't a page")
  (page.wants.map(want => want.id.text()), page.more)
}

fn expect_full_page_of_wants(more: Bool) {
  (ids, has_more) = page_of_wants()
  expect ids == wanted_ids[..500] and has_more == more
}

fn want_more_than_a_page() {
  for i, id in wanted_ids {
    if i == 500 { expect_full_page_of_wants(more: false) }
    expect submit(by_a(reply_to(id, "bob/w{i}", "")))
  }

  expect_full_page_of_wants(more: true)
  (ids, more) = page_of_wants(`{"type":"wants","after":"ann/w499"}`)
  expect ids == ["ann/w500"] and not more
}

fn long_id(name: Str) -> Text { "cat/{name}-".pad_end(200, 'x') }
fn cats_post(number: Int) -> Text { by_a(post(long_id("{number}"), "")) }

fn use_up_a_quota_with_long_ids() {
  sign_in("cat", "cat")
  for i in 0..892 { expect send("cat", cats_post(i)) == changed }
  expect is_error(send("cat", cats_post(892)), "over_quota")

  for i in 0..224 { expect send("cat", delete(long_id("gone-{i}"))) == changed }
  expect is_error(send("cat", delete(long_id("gone-224"))), "over_quota")
}

fn lower_the_quota() {
  start_again(options(quota: 1))
  sign_in("cat-again", "cat")
  expect send("cat-again", cats_post(0)) == unchanged
  expect is_error(send("cat-again", revise(long_id("0"), 1, "x")), "over_quota")
  expect send("cat-again", revise(long_id("0"), 1, "")) == changed
  expect send("cat-again", delete(long_id("0"))) == changed
}

fn take_a_token_away(first_thread: [Text]) {
  write_file("tokens", "{tokens.replace("bob 1 secret-token-of-bob\n", "")}\n{cats_token}")
  sign_in("bob-before", "bob")

  start_again(names: ["ann", "spam", "theme", "moderator"])
  expect is_error(send("bob-after", hello(token_of("bob"))), "unauthorized")
  expect read_thread("blog/p") == first_thread
  expect_full_page_of_wants(more: true)

  expect rule(set_policy("bob", "blocked"))
  expect drawn() == "blog/p >ann/1"
}

test "the limits are exact, and what's stored outlasts a lower quota and a lost token" {
  with_server(cats_token, quota: 2, () => {
    reply_from_another_time_zone()
    first_thread = read_thread("blog/p")
    send_many_requests_in_one_write()
    pad_a_hello()
    want_more_than_a_page()
    use_up_a_quota_with_long_ids()
    lower_the_quota()
    take_a_token_away(first_thread)
  })
}
