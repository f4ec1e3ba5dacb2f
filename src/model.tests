// Compares the server's core, and then the whole server, with a slow model. The model is written
// from the rules in words, looks at all of the activities at once, and calls nothing of the code's.
import random
import server/scenarios { power_loss }
import ./examples { delete, deliver, id_of, post, reply, revise, state_after }
import ./history { Activity }
import ./protocol { Code, Delete, FormerPlace, Response, Want }
import ./requests { about, approve, hide, policies, set_policy, unhide, wants, withheld }
import ./scenes { ask, is_error, send, start_again, with_server }
import ./state { OverQuota, State }
import ./thread

// There are few of everything, so that random activities often clash, tie and form loops.
// The last is long enough to count for more of a quota, and the one before it just isn't.
const names: List<Text> = [
  "ann/1",
  "ann/2",
  "blog/1",
  "bob/1",
  "bob/2".pad_end(100, 'x'),
  "bob/3".pad_end(102, 'x'),
]

// A parent of "" stands for a post.
data Spot { second: u8, parent: Text }

type Sent =
  | original(id: Text, spot: Spot, author: Text, body: Text)
  | revision(id: Text, number: Int, body: Text)
  | deletion(id: Text, spot: Spot?)

fn Sent.id(self) -> Text {
  match self {
    :original(id, _, _, _) | :revision(id, _, _) | :deletion(id, _) => id
  }
}

fn random_activity(edit rng: random.Rng) -> Sent {
  at = rng.below(names.size)

  // Most parents come earlier in `names`, or there would seldom be a tree of any size.
  parent_at = if rng.below(6) == 0 { rng.below(names.size) } else { rng.below(at + 1) }
  parent = if parent_at == at and rng.below(4) > 0 { "" } else { names[parent_at] }
  (id, spot) = (names[at], Spot { second: u8(rng.below(3)), parent })
  body = ["a long text", "short", "text"][rng.below(3)]
  match rng.below(10) {
    0 => :deletion(id, none)
    1 => :deletion(id, spot)
    2 | 3 => :revision(id, 1 + rng.below(2), body)
    else => :original(id, spot, ["Al", "Zoe"][rng.below(2)], body)
  }
}

// ## The model

// A comment's id, place and text, as a moderator read them.
data Reading { id: Text, spot: Spot?, text: Text }

// An approval is never taken out of `approved`. It counts while its comment still reads the same.
type Model {
  sent: List<Sent>,
  hidden: Set<Text> = Set(),
  policies: Map<Text, Text> = Map(),
  approved: List<Reading> = [],
}

fn Model.has_original(self, name: Str) -> Bool {
  @sent.any(sent => sent is :original(id, _, _, _) and id == name)
}

// A deletion's place counts only while no original has arrived.
fn Model.spot(self, name: Str) -> Spot? {
  spots = @sent.filter_map(sent => match sent {
    :original(id, spot, _, _) if id == name => some(spot)
    :deletion(id, spot) if id == name and not @has_original(name) => spot
    else => none
  })

  spots.min_by(spot => (spot.second, spot.parent[..]))
}

fn Model.is_deleted(self, name: Str) -> Bool {
  @sent.any(sent => sent is :deletion(id, _) and id == name)
}

// The author and body of the original that wins.
fn Model.original(self, name: Str) -> (Text, Text)? {
  originals = @sent.filter_map(sent => match sent {
    :original(id, spot, author, body) if id == name and @spot(name) == spot => some((author, body))
    else => none
  })

  originals.sorted().first()
}

// The number and body of the edit that wins.
fn Model.latest_edit(self, name: Str) -> (Int, Text)? {
  edits = @sent.filter_map(sent => match sent {
    :revision(id, number, body) if id == name => some((number, body))
    else => none
  })

  edits.sorted().last()
}

fn Model.text(self, name: Str) -> Text {
  if @is_deleted(name) { return "gone" }
  (author, first_body) = @original(name) else panic("only a comment that has arrived is shown")
  (number, body) = @latest_edit(name) else (0, first_body)
  "{author} {number} {body}"
}

fn Model.reading(self, name: Str) -> Reading? {
  if @is_deleted(name) or not @has_original(name) { return none }
  Reading { id: name, spot: @spot(name), text: @text(name) }
}

fn Model.policy(self, site: Str) -> Text { @policies.get(site) else "open" }

fn Model.why_withheld(self, name: Str) -> Text? {
  reading = try @reading(name)
  policy = @policy(name.cut('/').0)
  if @hidden.has(name) { return "hidden" }
  if policy == "blocked" { return "blocked" }
  if policy == "held" and not @approved.has(reading) { "held" } else { none }
}

fn Model.answers(self, name: Str) -> List<Text> {
  names
    .filter(other => @spot(other)?.parent == name)
    .sorted_by(other => @spot(other)?.second else 0)
}

fn Model.lines(self, name: Str, parent: Str, depth: Int) -> List<Text> {
  below = @answers(name).flat_map(answer => @lines(answer, name, depth + 1))
  is_gone = @is_deleted(name) or @why_withheld(name) is not none
  if is_gone and below.is_empty() { return [] }

  text = if is_gone { "gone" } else { @text(name) }
  own: List<Text> = ["{name} {parent} {depth} {@spot(name)?.second else 0} {text}"]
  own + below
}

fn Model.thread(self, name: Str) -> List<Text>? {
  if @spot(name)?.parent == "" { @lines(name, "", 0) } else { none }
}

fn Model.is_own_ancestor(self, name: Str) -> Bool {
  var current: Text = name
  for _ in names {
    current = @spot(current)?.parent else return false
    if current == name { return true }
  }

  false
}

fn Model.branch(self, name: Str) -> List<Text>? {
  spot = try @spot(name)
  if @is_own_ancestor(name) { [] } else { @lines(name, spot.parent, 0) }
}

fn Model.need(self, name: Str) -> Text? {
  is_edited = @sent.any(sent => sent is :revision(id, _, _) and id == name)
  is_answered = not @answers(name).is_empty()
  if @spot(name) is not none { return none }
  if @is_deleted(name) {
    return if is_answered { "place" } else { none }
  }

  if is_answered or is_edited { "original" } else { none }
}

fn Model.standing(self, name: Str) -> thread.Standing {
  var current: Text = name
  for depth in 0..names.size {
    spot = @spot(current) else return :parked(id_of(current))
    if spot.parent == "" { return :placed(id_of(current), depth) }
    current = spot.parent
  }

  :looped
}

// How much of its quota a site has used.
fn Model.used_by(self, site: Str) -> Int {
  names.filter(name => name.starts_with("{site}/")).sum(name => {
    if not @sent.any(sent => sent.id() == name) { return 0 }
    fixed = if name.size > 100 { 2_048 + 3 * (name.size - 100) } else { 2_048 }
    if @is_deleted(name) { return fixed }
    (author, body) = @original(name) else ("", "")
    fixed + author.size + body.size + (@latest_edit(name)?.1.size else 0)
  })
}

// All that the activities say about a comment.
fn Model.facts(self, name: Str) -> (Bool, Bool, Spot?, (Text, Text)?, (Int, Text)?) {
  if @is_deleted(name) { return (true, @has_original(name), @spot(name), none, none) }
  (false, @has_original(name), @spot(name), @original(name), @latest_edit(name))
}

// ## The real code

fn activity_for(sent: Sent) -> Activity {
  match sent {
    :original(id, spot, author, body) if spot.parent == "" => post(id, spot.second, body, author)
    :original(id, spot, author, body) => reply(id, spot.parent, spot.second, body, author)
    :revision(id, number, body) => revise(id, number, body)
    :deletion(id, none) => delete(id)
    :deletion(id, some(spot)) => {
      parent = if spot.parent == "" { none } else { some(id_of(spot.parent)) }
      place = FormerPlace { published: Moment.from_seconds(spot.second), parent }
      Activity { id: id_of(id), news: Delete { id: id_of(id), place }.news() }
    }
  }
}

// Writes a line of a thread as the model does.
fn described(line: Response) -> Text {
  (id, parent, depth, at, text) = match line {
    :comment(it) =>
      (it.id, it.parent, it.depth, it.published, "{it.author} {it.revision else 0} {it.body}")
    :placeholder(it) => (it.id, it.parent, it.depth, it.published, "gone")
    else => panic("that isn't an entry")
  }

  "{id} {parent?.text() else ""} {depth} {at.seconds()} {text}"
}

fn real_lines(state: State, outline: List<thread.Entry>?) -> List<Text>? {
  (try outline).map(entry => described(Response.for_entry(state, entry.id, entry.depth)))
}

fn expect_to_agree(state: State, model: Model) {
  expect state.places_with_filler()
    == names.count(name => model.sent.any(sent => sent.id() == name) and model.spot(name) is none)
  for name in names {
    expect real_lines(state, thread.outline(state, id_of(name))) == model.thread(name)
    expect real_lines(state, thread.branch(state, id_of(name))) == model.branch(name)
    expect state.wanted.get(id_of(name))?.name == model.need(name)
    expect thread.standing(state, id_of(name)) == model.standing(name)

    site = id_of(name).site
    later = names.filter(id => id_of(id).site == site and id > name and model.need(id) is not none)
    for limit in 1..=2 {
      page = state.wanted_from(site, id_of(name), limit)
      expect page.map(((id, _)) => id.text()) == later.first_items(limit)
    }
  }
}

test "threads, wants and statuses agree with the model, in any order and with repeats" (seed: u32) {
  var rng = random.new(seed), state = State.new(), model = Model { sent: [] }
  for _ in 0..1 + rng.below(16) {
    sent = random_activity(edit rng)
    _ = deliver(edit state, activity_for(sent))
    model.sent.push(sent)
    expect_to_agree(state, model)
  }

  var again = model.sent + model.sent, other_state = State.new()
  rng.shuffle(edit again)
  for sent in again { _ = deliver(edit other_state, activity_for(sent)) }
  expect_to_agree(other_state, model)
}

test "the model agrees on what fits in a quota, to the byte, and on what's a change" (seed: u32) {
  var rng = random.new(seed), state = State.new(), model = Model { sent: [] }
  for _ in 0..24 {
    sent = random_activity(edit rng)
    (id, site) = (sent.id(), id_of(sent.id()).site)
    next = Model { sent: model.sent + [sent] }
    needs_room = next.used_by(site) > model.used_by(site)

    // A deletion may take the total to five quarters of the quota.
    quarters = if sent is :deletion(_, _) { 5 } else { 4 }
    least_quota = if needs_room { (4 * next.used_by(site)).ceil_div(quarters) } else { 0 }
    if needs_room {
      expect deliver(edit state, activity_for(sent), least_quota - 1) fails OverQuota {}
    }

    changed = deliver(edit state, activity_for(sent), least_quota)
    expect changed == (next.facts(id) != model.facts(id))
    model = next
  }

  expect_to_agree(state, model)
}

// Random originals seldom tie on their place, which is when the author decides.
test "any two originals under one id give the model's thread" {
  var model = Model { sent: [:original("blog/1", Spot { second: 0, parent: "" }, "Bea", "hi")] }
  for _ in 0..2 {
    spot = Spot { second: each(u8(0), 1), parent: each("", "blog/1") }
    model.sent.push(:original("ann/1", spot, each("Al", "Zoe"), each("a", "z")))
  }

  expect_to_agree(state_after(model.sent.map(sent => activity_for(sent))), model)
}

// ## The whole server
// The proofs stop at the answers that the core works out. This covers the code on either side.

const sites: List<Text> = ["ann", "blog", "bob"]

fn fields_for(spot: Spot) -> Text {
  parent = if spot.parent == "" { "" } else { `,"parent":"` + spot.parent + `"` }
  `"published":"1970-01-01T00:00:0` + "{spot.second}" + `Z"` + parent
}

fn request_for(sent: Sent) -> Text {
  fields = match sent {
    :original(_, spot, author, body) => {
      kind = if spot.parent == "" { "post" } else { "reply" }
      """
        "type":"{kind}",{fields_for(spot)},"author":"{author}","body":"{body}"
        """
    }
    :revision(_, number, body) => """
      "type":"edit","revision":{number},"body":"{body}"
      """
    :deletion(_, none) => `"type":"delete"`
    :deletion(_, some(spot)) => `"type":"delete","place":{` + fields_for(spot) + "}"
  }

  `{"id":"` + sent.id() + `",` + fields + "}"
}

fn Model.wants(self, ids: [Text]) -> List<Want> {
  ids.filter_map(id => @need(id).map(need => Want { id: id_of(id), need }))
}

fn expect_lines(request: Str, expected: List<Text>?, if_none: Code) {
  answer = ask("ann", request)
  if expected is some(lines) {
    expect answer[0] is :thread(head) and head.entries == lines.size
    expect answer[1..].map(line => described(line)) == lines
  } else {
    expect answer is [:error(refusal)] and refusal.code == if_none
  }
}

fn expect_server_to_agree(model: Model) {
  for name in names {
    expect ask("ann", about("status", name)) == [Response.for_standing(model.standing(name))]

    expect_lines(about("thread", name), model.thread(name), :no_such_post)
    expect_lines(about("branch", name), model.branch(name), :no_such_comment)
  }

  for site in sites {
    expect ask(site, wants) is [:wants(page)]
      and not page.more
      and page.wants == model.wants(names.filter(name => id_of(name).site == site))
  }
}

test "the server agrees with the model, despite forgeries and a power cut" (seed: u32)
    with scenarios {
  with_server(() => {
    var rng = random.new(seed), model = Model { sent: [] }
    for _ in 0..1 + rng.below(16) {
      forged = random_activity(edit rng)
      forger = sites.filter(site => site != id_of(forged.id()).site)[rng.below(2)]
      expect is_error(send(forger, request_for(forged)), "forbidden")

      sent = random_activity(edit rng)
      (id, facts) = (sent.id(), model.facts(sent.id()))
      model.sent.push(sent)
      near: List<Text> = [id, model.spot(id)?.parent else ""]
      expect ask(id_of(id).site, request_for(sent)) is [:accepted(reply)]
        and reply.changed == (model.facts(id) != facts)
        and reply.wants == model.wants(near.filter(name => name != ""))
    }

    expect_server_to_agree(model)
    power_loss()
    start_again()
    expect_server_to_agree(model)
  })
}

// ## Moderation

// Compares each list with the model's, and returns what the moderator read there, by its version.
fn read_lists(model: Model) -> List<(Text, Reading)> {
  expect ask("moderator", policies) is [:policies(it)]
    and it.policies.map(row => "{row.site} {row.policy.name}")
      == sites
        .filter(site => model.policy(site) != "open")
        .map(site => "{site} {model.policy(site)}")

  var found = List<(Text, Reading)>()
  for why in ["hidden", "blocked", "held"] {
    expected = names.filter(name => model.why_withheld(name) == why)
    answer = ask("moderator", withheld(why))
    expect answer[0] is :withheld(head) and head.entries == expected.size and not head.more
    expect answer.size == 1 + expected.size
    for at, name in expected {
      :withheld_comment(it) = answer[1 + at] else panic("that isn't an entry")
      spot = Spot { second: u8(it.published.seconds()), parent: it.parent?.text() else "" }
      reading = Reading {
        id: it.id.text(),
        spot,
        text: "{it.author} {it.revision else 0} {it.body}",
      }

      expect model.reading(name) == reading
      found.push((it.version, reading))
    }
  }

  found
}

fn expect_ruled(request: Str, changed: Bool) {
  expect ask("moderator", request) is [:ruled(answer)] and answer.changed == changed
}

// Makes a random ruling. An approval is of any version that was ever listed.
fn rule_at_random(edit rng: random.Rng, edit model: Model, seen: [(Text, Reading)]) {
  name = names[rng.below(names.size)]
  match rng.below(10) {
    0 => expect_ruled(hide(name), model.hidden.add(name))
    1 | 2 => {
      expect_ruled(unhide(name), model.hidden.has(name))
      model.hidden.retain(other => other != name)
    }
    3..=5 => {
      (site, policy) = (id_of(name).site, ["open", "held", "held", "blocked"][rng.below(4)])
      expect_ruled(set_policy(site, policy), model.policy(site) != policy)
      model.policies[site] = policy
    }
    else => {
      (version, reading) = rng.choice(seen) else return
      request = approve(reading.id, version)
      if model.reading(reading.id) == reading {
        expect_ruled(request, not model.approved.has(reading))
        model.approved.push(reading)
      } else {
        expect is_error(send("moderator", request), "stale")
      }
    }
  }
}

test "the server agrees with the model when rulings come between the activities" (seed: u32)
    with scenarios {
  with_server(() => {
    var rng = random.new(seed), model = Model { sent: [] }, seen = List<(Text, Reading)>()
    for _ in 0..1 + rng.below(24) {
      sent = random_activity(edit rng)
      (id, facts) = (sent.id(), model.facts(sent.id()))
      model.sent.push(sent)
      expect ask(id_of(id).site, request_for(sent)) is [:accepted(reply)]
        and reply.changed == (model.facts(id) != facts)

      rule_at_random(edit rng, edit model, seen)
      for entry in read_lists(model) { seen.push_unique(entry) }
    }

    expect_server_to_agree(model)
    power_loss()
    start_again()
    expect_server_to_agree(model)
    seen.append(read_lists(model))
    for (version, reading) in seen {
      expect seen.all(other => (other.0 == version) == (other.1 == reading))
    }
  })
}
