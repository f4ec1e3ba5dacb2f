# Federated comment threads

This server lets a blog's readers comment from their accounts on other sites. Those sites send it posts, replies, edits and deletions, often late or out of order, and it puts each conversation together. The blog's *theme*, which is the code that draws its pages, asks it for a thread and gets the comments in a stable order. The blog's moderators choose what's shown.

A reply that arrives before its parent is parked, and the server tells its callers which piece it wants. A comment that's removed leaves a placeholder if it still has visible answers.

**The protocol is our own, and isn't ActivityPub.** It's lines of JSON over TCP. A site joins by getting a token from the blog's owner, and can send only its own comments.

## Try it

Run these commands in bash, from the project's top folder. The first ones list who may call, and then build the server and start it in the background.

```bash
cat > tokens.txt <<'END'
blog.example 1 example-token-of-the-blog
ann.example 1 example-token-of-ann
theme 0 example-token-of-the-theme
bea 2 example-token-of-the-moderator
END
stet build
tmp/main --listen 127.0.0.1:7700 --tokens tokens.txt &
sleep 1
```

Now Ann's site sends a reply before the blog has sent its post, and then the theme reads the thread.

```bash
call() {
  exec 3<>/dev/tcp/127.0.0.1/7700
  printf '{"type":"hello","token":"%s"}\n%s\n' "$1" "$2" >&3
  timeout 1 cat <&3
}
call example-token-of-ann '{"type":"reply","id":"ann.example/7","parent":"blog.example/tea","published":"2027-01-05T10:00:00Z","author":"Ann","body":"Milk first?"}'
call example-token-of-the-blog '{"type":"post","id":"blog.example/tea","published":"2027-01-05T09:00:00Z","author":"Bea","body":"On tea"}'
call example-token-of-the-theme '{"type":"thread","id":"blog.example/tea"}'
```

```json
{"type":"welcome","name":"ann.example"}
{"type":"accepted","changed":true,"wants":[{"id":"blog.example/tea","need":"original"}]}
{"type":"welcome","name":"blog.example"}
{"type":"accepted","changed":true,"wants":[]}
{"type":"welcome","name":"theme"}
{"type":"thread","entries":2}
{"type":"comment","id":"blog.example/tea","depth":0,"published":"2027-01-05T09:00:00.000Z","author":"Bea","body":"On tea"}
{"type":"comment","id":"ann.example/7","parent":"blog.example/tea","depth":1,"published":"2027-01-05T10:00:00.000Z","author":"Ann","body":"Milk first?"}
```

The server accepted the early reply and asked for its parent, and the thread has both in order. The next two sections go on with this server. When you're done, stop it with `kill %1`, and remove the folder `data` to start afresh.

## A page for one comment

To show one comment with its answers, ask for its `branch`. The answer has a thread's form, so the code that draws a thread can draw it. It's quick however many comments are beside it, and works even while something above the comment is late.

```bash
call example-token-of-the-theme '{"type":"branch","id":"ann.example/7"}'
```

```json
{"type":"welcome","name":"theme"}
{"type":"thread","entries":1}
{"type":"comment","id":"ann.example/7","parent":"blog.example/tea","depth":0,"published":"2027-01-05T10:00:00.000Z","author":"Ann","body":"Milk first?"}
```

Link upward to the page of the first line's `parent`, which may not have arrived yet. To link to the post, ask for the comment's `status`. Show "not found" for `no_such_comment`, and for 0 entries, which means that there's nothing to show.

## Dealing with spam

Say that ann.example is flooding the blog. First block it. That takes its old and new comments out of every thread, and leaves other sites' answers to them under placeholders. Nothing is lost, so you can look at what it sent afterward.

```bash
moderate() { call example-token-of-the-moderator "$1" | tail -n +2; }
moderate '{"type":"policy","site":"ann.example","policy":"blocked"}'
moderate '{"type":"withheld","why":"blocked"}'
```

```json
{"type":"ruled","changed":true}
{"type":"withheld","entries":1,"more":false}
{"type":"withheld_comment","id":"ann.example/7","parent":"blog.example/tea","published":"2027-01-05T10:00:00.000Z","author":"Ann","body":"Milk first?","version":"4b810516c129b93790a9d3d4d64e506dea51cc780ff2640ff1200380ee2bee45"}
```

If the site has real readers too, hold it instead, and approve each good comment with the `version` that you read. If the site changes that comment, it goes back on the `held` list.

```bash
moderate '{"type":"policy","site":"ann.example","policy":"held"}'
moderate '{"type":"withheld","why":"held"}'
moderate '{"type":"approve","id":"ann.example/7","version":"4b810516c129b93790a9d3d4d64e506dea51cc780ff2640ff1200380ee2bee45"}'
```

For a single bad comment, hide it. It stays hidden whatever its site sends, and even once the site is open again, until you `unhide` it.

```bash
moderate '{"type":"hide","id":"ann.example/7"}'
moderate '{"type":"policy","site":"ann.example","policy":"open"}'
moderate '{"type":"policies"}'
```

A blocked site's comments still take up memory, up to its quota. It can also still move them, with other sites' answers, even into a loop or below many placeholders. **To stop that, take its token away** and restart the server.

## Running it for a blog

| Option | What it's for |
|-|-|
| `--listen HOST:PORT` | This is where callers connect. |
| `--tokens FILE` | This file lists who may call. It's read only at startup. |
| `--data DIR` | The comments are saved in this folder, which is `data` by default. They're all held in memory too. |
| `--site-quota MIB` | Each site may store this much. The default is 256, or about 130,000 short comments. |
| `--cert FILE --key FILE` | These turn on TLS. Use it whenever other machines connect, or tokens travel in the clear. |

Each line of the tokens file has a name, a role and a token. Make real tokens with `openssl rand -hex 16`.
- Role 0 is a theme, which may read any thread, branch or status.
- Role 1 is a site, which is named by its host. It reads as a theme does, and sends its own comments. The blog is a site too, and sends a post for each article.
- Role 2 is a moderator, who reads as a theme does, and rules on what's shown.

### Sizing the memory

The server may use all of the machine's memory, unless you set a limit, as in `STET_MEMORY=2G`. **Add up the sites' quotas, add a quarter for deletions, and keep that under half of the memory.** The comments then fit, whatever their sizes, and what sites leave unread gets nobody else refused. Rule 17 in NOTES.md names the three limits of that promise.

The memory counts as full at three quarters of its limit. New comments then get `try_later`, and so do the largest threads. Stored comments can still be deleted, and a moderator can still stop a flood. **Block the site first,** since only some thousands of comments can be hidden then. Deleted and withheld comments that give no line don't keep a small thread or branch from being sent, unless they form a chain that's over 50,000 deep.

## The protocol

Each message is a line of JSON with a `type`, and the first request must be `hello`. In this table, a field with a `?` is optional. An unknown field is refused.

| Request | Fields | Response |
|-|-|-|
| `hello` | `token` | `welcome`: `name` |
| `post` | `id`, `published`, `author`, `body` | `accepted`: `changed`, `wants` |
| `reply` | `id`, `parent`, `published`, `author`, `body` | `accepted` |
| `edit` | `id`, `revision`, `body` | `accepted` |
| `delete` | `id`, `place?`: {`published`, `parent?`} | `accepted` |
| `wants` | `after?` | `wants`: `wants`, `more` |
| `status` | `id` | `placed`: `post`, `depth`; `parked`: `missing`; or `looped` |
| `thread` | `id` of a post | `thread`: `entries`, and then that many lines |
| `branch` | `id` of any comment | `thread`, in the same way |
| `hide`, `unhide` | `id` | `ruled`: `changed` |
| `policy` | `site`, `policy` | `ruled` |
| `approve` | `id`, `version` | `ruled` |
| `policies` | | `policies`: `policies`, a list of {`site`, `policy`} |
| `withheld` | `why`, `after?` | `withheld`: `entries`, `more`, and then that many lines |

An id is `site/name`. The site is a host name in lower case, and is the comment's home. The name is 1 to 256 visible ASCII characters. `published` is an RFC 3339 time, `author` is 1 to 256 bytes, and `body` is at most 32 KiB.

Requests may be pipelined, and are answered in order. Read the answers as you send, or after every few hundred requests, since the server stops reading while its answers go unread.

### For a site

Send a `post`, a `reply`, an `edit` or a `delete` for each thing that happens to one of your comments. These are called *activities*.
- `accepted` means that the activity is on disk. It's always safe to send one again, and `changed` is false if it added nothing.
- Number a comment's edits from 1, and the highest `revision` is shown. An edit doesn't erase the first text, so delete a comment to erase it.
- A deletion is final. Give it the comment's `place`, so that the answers can be shown even if the original never arrives, and leave `parent` out only for a post. That `place` counts only while no original has arrived, so sending the original repairs a wrong one.

**Send the pieces that the server wants.** A want is an `id` and a `need`, which is the comment's `original`, or just its `place` if it's deleted.
- `accepted` lists what's wanted of that comment and its parent, and `status` finds a gap further up.
- `wants` lists all that's wanted from your site, 500 at a time. While `more` is true, ask again with the last id as `after`.
- Any site can make an id wanted by replying to it, and a want can't be declined. Pass over wanted ids that you don't know. Don't answer them with deletions, which use up your quota for good and leave the ids wanted.

**Keep within your quota.** An activity gets `over_quota` only if it needs more room than you have left. One that needs no more is never refused for that, even if the quota has been lowered.
- A comment counts for 2 KiB, plus 3 bytes for each character of its id past the 100th, plus its text. That's its author, its first body and its latest edit. Deleting it frees just the text.
- Deleting a comment that isn't stored counts in the same way, with no text. Those deletions, and nothing else, may take your total up to a quarter past the quota.
- A deletion that gets `over_quota` isn't saved. Send it again as soon as you've made room, or the comment is shown if its original arrives.

### For a theme

- A thread starts with its post, at depth 0. Each comment is followed by its answers, oldest first, with ties in the order of their sites and then their names. It all comes from one moment.
- A branch starts with its comment, at depth 0 and still with its `parent`. Its answers follow as in a thread, with their depths counted from it, so a post's branch is its thread. The comment's place has to be known, from its original or a deletion, but it needn't be connected to a post.
- A thread or a branch has 0 entries if nothing in it is visible.
- Replies that form a loop are accepted, but are never shown, so their branches have 0 entries too. Their other answers are in no thread, but each has its own branch.
- A `comment` line has `id`, `parent?`, `depth`, `published`, `author` and `body`, and `revision` if it was edited. A `placeholder` line has only the first four, and doesn't say whether the comment was deleted or is withheld.
- Ids, authors and bodies are plain text from other sites, so **escape them**. Show the id's site beside the author, since that's the only part that was checked.

### For a moderator

- `ruled` means that the ruling is on disk, and `changed` is false if things already stood so. No ruling changes an `accepted`, a status, a want or a quota.
- A `policy` is `open` (the default), `held` or `blocked`. The latest stands, and any valid site may be named. `policies` lists those that aren't open, in order of site.
- A comment whose original has arrived, and that isn't deleted, is withheld for the first of these reasons that applies: `hidden`, if its id is; `blocked`, if its site is, even if it's approved; or `held`, if its site is and it isn't approved. Its answers are each judged for themselves. An id may be hidden before it arrives.
- `withheld` lists the comments that are withheld for the reason `why`, even parked and looped ones, in order of site and then name. A page comes from one moment, and has the first 100 whose ids follow `after`. While `more` is true, ask again with the last id.
- A `withheld_comment` line has `id`, `parent?`, `published`, `author`, `body`, `revision?` and `version`. Escape its text, as a theme does.
- A `version` is opaque, and survives restarts. It changes just when the comment's `parent`, `published`, `author`, shown `body` or `revision` does. Such a change ends the approval, and no ruling does.

### Limits

- A site may be signed in on 64 connections at once, from whatever addresses. A further `hello` gets `try_later`, and that connection is closed. Themes and moderators have no such limit.
- Large answers take turns. A caller is sent up to 4 threads at once, all sites together 16, and all callers 32, and a branch counts as a thread. A site is sent one page of wants at a time. A request gets `try_later` if it waits 10 seconds for one of its caller's turns, or 10 more for one that's shared.
- A thread has to be read within 2 minutes. A thread or a page of `withheld` may also be cut off if memory runs short. One that's cut off just ends, so **count its lines against `entries`**.
- A site's slow reads give way when others need the memory. Its thread, branch or status gets `try_later`, or is cut off if it has begun, when the memory is 66% full and has grown by 2% of its limit since the work on it began. If the site has read none of it for a tenth of a second, 60% is enough.

### Errors

An `error` has a `message` and one of these codes.

| Code | Meaning |
|-|-|
| `invalid` | A field is missing, unknown or out of range. |
| `forbidden` | You aren't that comment's home site, you asked for `wants` and aren't a site, or you sent a moderator's request and aren't one. |
| `no_such_post` | That id hasn't arrived, or is a reply. |
| `no_such_comment` | That id's place isn't known, so it has no branch. |
| `over_quota` | Your site has no room, and the activity wasn't saved. |
| `stale` | Nothing was approved, since that isn't the comment's current version, or it's deleted or has no original. |
| `try_later` | The server is busy or can't save. Send it again, on a new connection if this one closes. |
| `unauthorized`, `not_json`, `too_long` | The connection is closed. A line may have 256 KiB, and a `hello` 1 KiB. |

## What's proved, and what's tested

The proofs cover the server's core, from a request that has been read to the answer that's worked out for it. They say that an answer is right, and not that you'll get one. Any request may get `try_later` instead, and an activity or a ruling that does may still have been saved. The proofs trust the store, and assume that only this server has written to the data folder.

### Proved

- **Who changes what.** An activity changes only the comment that it names, and only if that comment's home site sent it. Only a moderator can rule or read the lists, and a ruling does just what it names. Nothing else changes a comment, a want or a ruling, not even starting up. An activity or a ruling is confirmed only once the store has saved it, and an activity's `changed` is true just if the comment is now different.
- **Any order.** Two servers that saved the same activities, in any order and with any repeats, have the same comments, statuses and wants. They have the same threads and branches too, if the same rulings stand. Near a quota, the order can decide which activities are saved.
- **Which one wins.** The earliest original wins, and the edit with the highest `revision`. An original's place beats a deletion's. The server never forgets a comment, or goes back to an original or an edit that lost.
- **Deletions.** Only a deletion deletes a comment. It then stays deleted, whatever arrives before or after, and its author and body are never shown. If its original has arrived, deleting it moves no comment, though in an early build's data the original may have to be sent again.
- **Threads and branches.** A thread has each visible comment under its post, a placeholder for each removed one that has a visible answer below it, and nothing else. Each is there once, beneath its parent and in the order given above, and none is its own ancestor. A branch follows the same rules, or is empty if its comment is in a loop. If that comment is in a thread, the branch is just its part of that thread. Asking for either changes nothing.
- **Statuses and wants.** A status names the comment's true post and depth, the gap above it, or a real loop. The wants are just the missing pieces that an answer or an edit is waiting for. A page of them has only that site's, in order, and skips none.
- **Quotas.** An activity gets `over_quota` just if it needs more room than its site has left, and then it changes nothing. Only deletions go past the quota, and by at most a quarter. Adding up what a site has used is only tested.
- **Moderation.** A comment is withheld just for the three reasons given above, and a thread then treats it as a deleted one. No activity makes a ruling, but one that changes what a comment shows ends its approval. `approve` works only with the current `version`. A page of `withheld` has only comments that are withheld for that reason, in order, and the first page skips none.

That a deleted comment stays deleted is also checked at run time, on every change.

### Only tested

- **The code around the core.** That includes reading and writing JSON, turning each request into the right activity, ruling or read, and sending all of its answer. The whole server is compared with a slow model, on random activities, forgeries and rulings, before and after a power cut.
- **Ties and pages.** Tests check which original, edit or deletion wins a tie, where later pages start, that later pages of `withheld` skip none, `more`, and the list of policies.
- **Versions.** Tests check that a `version` changes whenever its comment does. That's what stops a moderator from approving an edit that they haven't read.
- **Signing in and the limits.** Tests cover tokens, roles and TLS, and that no token is given away. They also cover the limits on connections, turns and slow callers, and that work stops for a caller who has hung up.
- **Crashes and races.** In simulation, confirmed activities and rulings survive crashes, power cuts and a failing disk, and racing callers get the same thread. Earlier builds' data still opens.
- **Memory and speed.** No limit on either is proved, nor that working out an answer finishes. Scripts try the built server with its memory full, with quotas used up and answers left unread, and with threads that are 40,000 deep and wide. With 100,000 comments stored, a ruling or a page has to take under a second, and a small branch under a tenth of one.

`stet prove` checks the proofs, and `stet test --scripts` runs all the tests.

## The files

The server is in src/.

| File | What it has |
|-|-|
| main.stet | The options, and starting up |
| talk.stet, greeting.stet, protocol.stet | One connection's requests, its `hello`, and the messages |
| changes.stet, reads.stet | The answers to activities and rulings, and to all the other requests |
| turns.stet, pressure.stet, sending.stet | Who is sent a large answer now, when a site's read gives way, and sending its lines or a goodbye |
| ids.stet, access.stet | Ids, tokens and permission |
| comment.stet | What's known of one comment, and how an activity is merged into it |
| state.stet | The stored comments, the wants and the quota |
| moderation.stet, versions.stet | The rulings, what they withhold, and the version that a moderator approves |
| full_memory.stet | What still works when memory is full, and how |
| thread.stet, walk_lemmas.stet | The words for a thread, the outline of a thread or a branch, and where a comment stands |
| search.stet, search_lemmas.stet | Whether a removed comment has a visible answer below it |
| ancestry.stet, placeholders.stet, order.stet, layout.stet | What a right thread is, for the proofs: its comments, its placeholders, its order and its nesting |
| excerpts.stet | The proof that a comment's branch is just its part of the thread |
| convergence.stet, history.stet, agreement.stet | The proofs that the order of arrival doesn't matter: to one comment, to the stored state and to the answers |

Its tests are beside it, and each file is named for its subject. These are the ones to know first.

| File | What it has |
|-|-|
| src/scenes.tests, src/requests.tests, src/readers.tests | The simulated server, the lines that are sent to it, and a caller who stops reading |
| src/examples.tests, src/drawing.tests | Activities for the tests that need no server, and a thread drawn on one line |
| src/model.tests | The slow model, and its comparisons with the server |
| test/harness.py | The built server and its clients, for the scripts beside it, each of which is named for the rule that it guards |
| test/old-data/, test/old-unplaced/ | Data that earlier builds saved |

Stet writes saved/, which records the layout of the stored data, and proofs/, which saves it long searches. NOTES.md has the rules that must always hold, and the finer ones that aren't given here.
