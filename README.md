# Federated comment threads

A blog's federation peer. Other sites send it posts, replies, edits and deletions, late or in any order. It parks replies whose parents are missing, says which pieces it wants, and gives a theme each thread, or any comment's branch of one, in a stable order, with placeholders where a removed comment still has visible answers. The blog's moderators choose what's shown.

## Running it

List who may call in a file, with a name, a role and a token on each line. Role 1 is a site, which is named by its host, role 0 is a theme, which only reads, and role 2 is a moderator, which is like a theme but also rules on what's shown. The blog is a site too, and sends a post for each article. Make real tokens with `openssl rand -hex 16`.

```sh
cat > tokens.txt <<'END'
blog.example 1 example-token-of-the-blog
ann.example 1 example-token-of-ann
theme 0 example-token-of-the-theme
bea 2 example-token-of-the-moderator
END
stet build
tmp/main --listen 127.0.0.1:7700 --tokens tokens.txt
```

| Option | |
|-|-|
| `--data DIR` | Where the comments are saved. It's `data` by default. They're all held in memory too. |
| `--site-quota MIB` | How much each site may store. The default is 256, or about 130,000 short comments. Deletions may take it a quarter further. |
| `--cert FILE --key FILE` | Speak TLS. Use it whenever other machines connect, or tokens travel in the clear. |

The server may use all of the machine's memory, unless you set a limit, as in `STET_MEMORY=2G`. Keep the sites' quotas together, with that extra quarter, under half of it. Their comments then fit, whatever their sizes, and what they leave unread gets nobody else refused. NOTES.md has three ways in which it can still run short. At three quarters, new comments are refused and the largest threads get `try_later`.

Then, in bash, send a reply before its post, and read the thread:

```bash
call() {
  exec 3<>/dev/tcp/127.0.0.1/7700
  printf '{"type":"hello","token":"%s"}\n%s\n' "$1" "$2" >&3
  timeout 1 cat <&3
}
call example-token-of-ann '{"type":"reply","id":"ann.example/7","parent":"blog.example/tea","published":"2027-01-05T10:00:00Z","author":"Ann","body":"Milk first?"}'
call example-token-of-the-blog '{"type":"post","id":"blog.example/tea","published":"2027-01-05T09:00:00Z","author":"Bea","body":"On tea"}'
call example-token-of-the-theme '{"type":"thread","id":"blog.example/tea"}'
```

```json
{"type":"welcome","name":"ann.example"}
{"type":"accepted","changed":true,"wants":[{"id":"blog.example/tea","need":"original"}]}
{"type":"welcome","name":"blog.example"}
{"type":"accepted","changed":true,"wants":[]}
{"type":"welcome","name":"theme"}
{"type":"thread","entries":2}
{"type":"comment","id":"blog.example/tea","depth":0,"published":"2027-01-05T09:00:00.000Z","author":"Bea","body":"On tea"}
{"type":"comment","id":"ann.example/7","parent":"blog.example/tea","depth":1,"published":"2027-01-05T10:00:00.000Z","author":"Ann","body":"Milk first?"}
```

## A page for one comment

To show one comment with its answers, ask for its `branch`. The answer has a thread's form, so the code that draws a thread can draw it. It's quick however many comments are beside it, and works even while something above the comment is late.

```bash
call example-token-of-the-theme '{"type":"branch","id":"ann.example/7"}'
```

```json
{"type":"welcome","name":"theme"}
{"type":"thread","entries":1}
{"type":"comment","id":"ann.example/7","parent":"blog.example/tea","depth":0,"published":"2027-01-05T10:00:00.000Z","author":"Ann","body":"Milk first?"}
```

Link upward to the page of the first line's `parent`, which may not have arrived yet. To link to the post, ask for the comment's `status`. Show "not found" for `no_such_comment`, and for 0 entries, which means that there's nothing to show.

## Dealing with spam

Say that ann.example is flooding the blog. First block it. That takes its old and new comments out of every thread, and leaves other sites' answers to them under placeholders. Nothing is lost, so you can look at what it sent afterward.

```bash
moderate() { call example-token-of-the-moderator "$1" | tail -n +2; }
moderate '{"type":"policy","site":"ann.example","policy":"blocked"}'
moderate '{"type":"withheld","why":"blocked"}'
```

```json
{"type":"ruled","changed":true}
{"type":"withheld","entries":1,"more":false}
{"type":"withheld_comment","id":"ann.example/7","parent":"blog.example/tea","published":"2027-01-05T10:00:00.000Z","author":"Ann","body":"Milk first?","version":"4b810516c129b93790a9d3d4d64e506dea51cc780ff2640ff1200380ee2bee45"}
```

If the site has real readers too, hold it instead, and approve each good comment with the `version` that you read. If the site changes that comment, it goes back on the `held` list.

```bash
moderate '{"type":"policy","site":"ann.example","policy":"held"}'
moderate '{"type":"withheld","why":"held"}'
moderate '{"type":"approve","id":"ann.example/7","version":"4b810516c129b93790a9d3d4d64e506dea51cc780ff2640ff1200380ee2bee45"}'
```

For a single bad comment, hide it. It stays hidden whatever its site sends, and even once the site is open again, until you `unhide` it.

```bash
moderate '{"type":"hide","id":"ann.example/7"}'
moderate '{"type":"policy","site":"ann.example","policy":"open"}'
moderate '{"type":"policies"}'
```

A blocked site's comments still take up memory, up to its quota. It can also still move them, with other sites' answers, even into a loop or below many placeholders. **To stop that, take its token away** and restart the server.

## The protocol

Each message is a line of JSON over TCP, with a `type`. Requests may be pipelined, and are answered in order. Read the answers as you send, or after every few hundred requests, since the server stops reading while its answers go unread. The first request must be `hello`. A field with a `?` is optional, and an unknown field is refused.

| Request | Fields | Response |
|-|-|-|
| `hello` | `token` | `welcome`: `name` |
| `post` | `id`, `published`, `author`, `body` | `accepted`: `changed`, `wants` |
| `reply` | `id`, `parent`, `published`, `author`, `body` | `accepted` |
| `edit` | `id`, `revision`, `body` | `accepted` |
| `delete` | `id`, `place?`: {`published`, `parent?`} | `accepted` |
| `wants` | `after?` | `wants`: `wants`, `more` |
| `status` | `id` | `placed`: `post`, `depth`; `parked`: `missing`; or `looped` |
| `thread` | `id` of a post | `thread`: `entries`, and then that many lines |
| `branch` | `id` of any comment | `thread`, in the same way |
| `hide`, `unhide` | `id` | `ruled`: `changed` |
| `policy` | `site`, `policy` | `ruled` |
| `approve` | `id`, `version` | `ruled` |
| `policies` | | `policies`: `policies`, a list of {`site`, `policy`} |
| `withheld` | `why`, `after?` | `withheld`: `entries`, `more`, and then that many lines |

An id is `site/name`. The site is a host name in lower case, and is the comment's home. The name is 1 to 256 visible ASCII characters. `published` is an RFC 3339 time, `author` is 1 to 256 bytes, and `body` is at most 32 KiB.

**For a site**
- You may be signed in on 64 connections at once, from whatever addresses. A further `hello` gets `try_later`, and that connection is closed. Themes and moderators have no such limit.
- `accepted` means that the activity is on disk. It's always safe to send one again, and `changed` is false if it added nothing.
- Number a comment's edits from 1. The highest `revision` is shown. An edit needs room and doesn't erase the first text, so delete a comment to erase it.
- A deletion is final. Give it the comment's `place`, so that the answers can be shown even if the original never arrives. Leave `parent` out only for a post. That `place` counts only while no original has arrived, so sending the original repairs a wrong one.
- A comment counts for 2 KiB of your quota, plus its text, plus **3 bytes for each character of its id past the 100th**. Its parent's length doesn't matter.
- Deleting a comment that isn't stored counts in the same way, with no text. Those deletions, and nothing else, may take your total up to a quarter past the quota. Beyond that they get `over_quota` and aren't saved, so **send them again** as soon as you've made room, or the comment is shown if its original arrives.
- Read threads and branches promptly, since yours give way when others need the memory. One gets `try_later`, or is cut off if it has begun, when the server's memory is 66% full and has grown by 2% of its limit since the thread got its turn. If you've read none of it for a tenth of a second, 60% is enough. A slow `status` gets `try_later` in the same way.
- A want is an `id` and a `need`: its `original`, or just its `place` if it's deleted. `accepted` lists what's wanted of that comment and its parent, and `status` finds a gap further up. `wants` lists all that's wanted from your site, 500 at a time. While `more` is true, ask again with the last id as `after`. You're sent one page at a time, so while one is unread, another waits, and gets `try_later` after 10 seconds.
- Any site can make an id wanted by replying to it, and a want can't be declined. **Pass over wanted ids that you don't know.** Don't answer them with deletions, which use up your quota for good and leave the ids wanted.

**For a theme**
- A thread starts with its post, at depth 0. Each comment is followed by its answers, oldest first, with ties in the order of their sites and then their names. It all comes from one moment.
- A branch starts with its comment, at depth 0 and still with its `parent`. Its answers follow as in a thread, with their depths counted from it, so a post's branch is its thread. The comment's place has to be known, from its original or a deletion, but it needn't be connected to a post.
- A branch has 0 entries if nothing in it is visible, or if its comment is in a loop of replies, where it would be its own ancestor. It counts as a thread toward the limits on sending them.
- If memory runs out before any of a thread or a branch is sent, you get `try_later`. One that's cut off partway just ends, so count its lines against `entries`.
- Deleted and withheld comments that give no line don't keep a small thread or branch from being sent when memory is full, however many there are. Only a chain of them that's over 50,000 deep can.
- A `comment` line has `id`, `parent?`, `depth`, `published`, `author` and `body`, and `revision` if it was edited. A `placeholder` line has only the first four, and doesn't say whether the comment was deleted or is withheld.
- Ids, authors and bodies are plain text from other sites, so **escape them**. Show the id's site beside the author, since that's the only part that was checked.

**For a moderator**
- `ruled` means that the ruling is on disk, and `changed` is false if things already stood so. No ruling changes an `accepted`, a status, a want or a quota.
- A `policy` is `open` (the default), `held` or `blocked`. The latest stands, and any valid site may be named. `policies` lists those that aren't open, in order of site.
- A comment whose original has arrived, and that isn't deleted, is withheld for the first of these reasons that applies: `hidden`, if its id is; `blocked`, if its site is, even if it's approved; or `held`, if its site is and it isn't approved. Its answers are each judged for themselves. An id may be hidden before it arrives.
- `withheld` lists the comments that are withheld for the reason `why`, even parked and looped ones, in order of site and then name. A page comes from one moment, and has the first 100 whose ids follow `after`. While `more` is true, ask again with the last id.
- A `withheld_comment` line has `id`, `parent?`, `published`, `author`, `body`, `revision?` and `version`. Escape its text, as a theme does.
- A `version` is opaque, and survives restarts. It changes just when the comment's `parent`, `published`, `author`, shown `body` or `revision` does. Such a change ends the approval, and no ruling does.
- When memory is full, **block the site first**. You can still hide stored comments too, but only some thousands of them (see NOTES.md).

**An `error`** has a `message` and a `code`:

| Code | Meaning |
|-|-|
| `invalid` | A field is missing, unknown or out of range. |
| `forbidden` | You aren't that comment's home site, you asked for `wants` and aren't a site, or you sent a moderator's request and aren't one. |
| `no_such_post` | That id hasn't arrived, or is a reply. |
| `no_such_comment` | That id's place isn't known, so it has no branch. |
| `over_quota` | Your site has no room, and the activity wasn't saved. |
| `stale` | Nothing was approved, since that isn't the comment's current version, or it's deleted or has no original. |
| `try_later` | The server is busy or can't save. Send it again, on a new connection if this one closes. |
| `unauthorized`, `not_json`, `too_long` | The connection is closed. A line may have 256 KiB, and a `hello` 1 KiB. |

## What's proved, and what's tested

The proofs are about the server's core. They start once a caller has signed in and a request has been read, and end when its answer has been worked out. Reading requests and sending answers are only tested. The proofs trust the store, and assume that only this server has written to the data folder.

They say that an answer is right, and not that you'll get one. Any request may get `try_later` instead, and an activity or a ruling that does may still have been saved. No limit on time or memory is proved.

**Proved**
- **Home sites.** Only activities and rulings change what's stored, apart from a step at startup that keeps room for places. An activity changes only the comment that it names, and only if that comment's home site sent it. It's `accepted` only after the store has confirmed it.
- **Any order.** Two servers that saved the same activities, in any order and with any repeats, have the same comments, statuses and wants. They also have the same threads and branches, if the same rulings stand. With nothing hidden and every site open, nothing is withheld. Near a quota, the order can decide which activities are saved.
- **Deletions.** Only a deletion deletes a comment. It then stays deleted, whatever arrives before or after, and no thread or branch shows its author or body.
- **Places.** Once a comment's original has arrived, deleting it moves neither it nor any other comment, whichever of the two came first. If an early build saved the deletion, the original has to be sent again (see NOTES.md).
- **Which one wins.** An original's place beats a deletion's. Otherwise the earliest `published` wins, and of edits, the highest `revision`. A comment is shown with the winning original's author, and the winning edit's body if it has one. The server never forgets a comment, or goes back to an original or an edit that lost.
- **What a thread has.** It has each comment under its post that isn't deleted or withheld, a placeholder for each other one that has a visible answer somewhere below it, and nothing else. Each is there once, at its true depth, and none is its own ancestor.
- **A thread's order.** The post is first. Each comment sits beneath its own parent, and is followed by its answers, oldest first and then by id.
- **Branches.** A comment has a branch just if its place is known. The branch follows a thread's rules, with that comment at the top, but is empty if the comment is in a loop. If the comment is in a thread, its branch has just the thread's lines for it and all that's below it, in the same order. Only the depths differ. Asking for a branch changes nothing, and makes nothing wanted.
- **Statuses.** A status names the comment's true post and depth, or the gap above it. It's `looped` just if the chain of parents never ends.
- **Wants.** After every change, the wants are just the missing pieces that an answer or an edit is waiting for. `accepted` lists those of the comment and its parent. A page has only that site's wants, in order, and skips none.
- **Quotas.** An activity gets `over_quota` just if it needs more room than its site has left, and then it changes nothing. So a repeat never gets it, nor does the deletion of a stored comment. Deletions alone may go a quarter past the quota, so a site that's within its quota never gets it for a deletion. Adding up how much a site has used is only tested. A quota limits what a site stores, and not how much memory it can make the server use.
- **`changed`.** In `accepted`, it's true just if the stored comment is now different.
- **Rulings.** Only a moderator can rule or read the lists. A ruling does just what it names, changes no comment or want, and is `ruled` only after the store has confirmed it. No activity hides, unhides or approves a comment, or changes a policy.
- **What's withheld.** A comment is withheld just if it's hidden, its site is blocked, or its site is held and it isn't approved. Threads and branches treat it as they do a deleted one, and never show its author or body. Its placeholder does show its id, parent and time, which its site chose.
- **Approvals.** An approval lasts just until the comment is deleted, or its parent, time, author, shown body or revision changes. A list gives each comment's current `version`, and `approve` gets `stale` just if it gives any other, or the comment is deleted or has no original. That the `version` changes whenever the comment does is only tested. That's what stops you from approving an edit that arrived after you read the list.
- **The lists.** A page of `withheld` has only comments that are withheld for that reason, so none that's deleted. They're in order, and the first page skips none.

That a deleted comment stays deleted is also checked at run time, on every change.

**Only tested**
- The code between the connection and the core: reading and writing JSON, turning each request into the right activity, ruling or read, handing it to the core, and sending all of its answer. The whole server is compared with a slow model, on random activities, forgeries and rulings, before and after a power cut.
- Which of two originals, edits or deletions wins a tie, that later pages of wants and of withheld comments start in the right place, that those of withheld comments skip none, `more`, and the list of policies.
- That working out a thread, a branch or a status finishes, even if replies form a loop.
- That comments which give no line need next to no memory, however they're arranged.
- Checking a caller's token and role, the limit on wrong ones, and TLS. A refused `hello`, the log and the saved data don't give a token away.
- That a site is signed in on at most 64 connections, even if its hellos race, and that one stops counting when it ends.
- The limits on threads and branches that are being sent (4 for a caller, 16 for all sites, 32 in all, and 2 minutes each), and on idle connections and slow lines. Also that a waiting site holds up no theme or moderator.
- That the server stops working out statuses, threads and branches for a caller who has hung up. It's proved only that the waiting answers are sent first.
- That confirmed activities and rulings survive crashes, power cuts and a failing disk, that racing callers get the same thread, and that an edit which races an approval isn't shown. These are simulated.
- That any stored comment can be deleted with its place when memory is full, even in an earlier build's data.
- On a built server that's sized as above, that nobody else is refused when sites use up their quotas, or leave threads, branches, wants and errors unread.
- That an early build's data still opens, with no rulings, and that sending a deleted comment's original again repairs its place.
- On the built server, threads and branches that are 40,000 deep and 40,000 wide, and deleting a comment, hiding, blocking and asking for threads when the memory is full. Also that a ruling or a page takes under a second with 100,000 comments stored, and a small branch under a tenth of one with 100,000 beside it.

## The files in src/

| | |
|-|-|
| comment.stet | What's known of one comment, and how an activity is merged into it |
| state.stet | The stored comments, the wants and the quota |
| spare_room.stet | The room that's kept so that a deletion's place fits when memory is full |
| moderation.stet, versions.stet | The rulings, what they withhold, and the version that a moderator approves |
| thread.stet, walk_lemmas.stet | The outline of a thread or a branch, and where a comment stands |
| search.stet, search_lemmas.stet | Whether a deleted or withheld comment has a visible answer below it |
| ancestry.stet, placeholders.stet, order.stet, layout.stet | What a right thread is, for the proofs: its comments, its placeholders, its order and its nesting |
| excerpts.stet | The proof that a comment's branch is just its part of the thread |
| convergence.stet, history.stet, agreement.stet | The proofs that the order of arrival doesn't matter: to one comment, to the stored state and to the answers |
| ids.stet, access.stet | Ids, signing in and permission |
| protocol.stet, talk.stet, main.stet | The messages, one connection, and starting up |
| pressure.stet | When a site's read has to give its memory back |
| sending.stet | Which connections are partway through a thread or a list, in case memory runs out |
