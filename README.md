# Federated comment threads

A blog's federation peer. Other sites send it posts, replies, edits and deletions, late or in any order. It parks replies whose parents are missing, says which pieces it wants, and gives a theme each thread in a stable order, with placeholders where a removed comment still has visible answers.

## Running it

List who may call in a file, with a name, a role and a token on each line. Role 1 is a site, which is named by its host, and role 0 is a theme, which only reads. The blog is a site too, and sends a post for each article. Make real tokens with `openssl rand -hex 16`.

```sh
cat > tokens.txt <<'END'
blog.example 1 example-token-of-the-blog
ann.example 1 example-token-of-ann
theme 0 example-token-of-the-theme
END
stet build
tmp/main --listen 127.0.0.1:7700 --tokens tokens.txt
```

| Option | |
|-|-|
| `--data DIR` | Where the comments are saved. It's `data` by default. They're all held in memory too. |
| `--site-quota MIB` | How much each site may store. The default is 256, or about 130,000 short comments. |
| `--cert FILE --key FILE` | Speak TLS. Use it whenever other machines connect, or tokens travel in the clear. |

Then, in bash, send a reply before its post, and read the thread:

```bash
call() {
  exec 3<>/dev/tcp/127.0.0.1/7700
  printf '{"type":"hello","token":"%s"}\n%s\n' "$1" "$2" >&3
  timeout 1 cat <&3
}
call example-token-of-ann '{"type":"reply","id":"ann.example/7","parent":"blog.example/tea","published":"2027-01-05T10:00:00Z","author":"Ann","body":"Milk first?"}'
call example-token-of-the-blog '{"type":"post","id":"blog.example/tea","published":"2027-01-05T09:00:00Z","author":"Bea","body":"On tea"}'
call example-token-of-the-theme '{"type":"thread","id":"blog.example/tea"}'
```

```json
{"type":"welcome","name":"ann.example"}
{"type":"accepted","changed":true,"wants":[{"id":"blog.example/tea","need":"original"}]}
{"type":"welcome","name":"blog.example"}
{"type":"accepted","changed":true,"wants":[]}
{"type":"welcome","name":"theme"}
{"type":"thread","entries":2}
{"type":"comment","id":"blog.example/tea","depth":0,"published":"2027-01-05T09:00:00.000Z","author":"Bea","body":"On tea"}
{"type":"comment","id":"ann.example/7","parent":"blog.example/tea","depth":1,"published":"2027-01-05T10:00:00.000Z","author":"Ann","body":"Milk first?"}
```

## The protocol

Each message is a line of JSON over TCP, with a `type`. Requests may be pipelined, and are answered in order. The first must be `hello`. A field with a `?` is optional, and an unknown field is refused.

| Request | Fields | Response |
|-|-|-|
| `hello` | `token` | `welcome`: `name` |
| `post` | `id`, `published`, `author`, `body` | `accepted`: `changed`, `wants` |
| `reply` | `id`, `parent`, `published`, `author`, `body` | `accepted` |
| `edit` | `id`, `revision`, `body` | `accepted` |
| `delete` | `id`, `place?`: {`published`, `parent?`} | `accepted` |
| `wants` | `after?` | `wants`: `wants`, `more` |
| `status` | `id` | `placed`: `post`, `depth`; `parked`: `missing`; or `looped` |
| `thread` | `id` of a post | `thread`: `entries`, and then that many lines |

An id is `site/name`. The site is a host name in lower case, and is the comment's home. The name is 1 to 256 visible ASCII characters. `published` is an RFC 3339 time, `author` is 1 to 256 bytes, and `body` is at most 32 KiB.

**For a site**
- `accepted` means that the activity is on disk. It's always safe to send one again, and `changed` is false if it added nothing.
- Number a comment's edits from 1. The highest `revision` is shown.
- A deletion is final. Give it the comment's `place`, so that the answers can be shown even if the original never arrives. Leave `parent` out only for a post.
- A want is an `id` and a `need`: its `original`, or just its `place` if it's deleted. `accepted` lists what's wanted of that comment and its parent, and `status` finds a gap further up. `wants` lists all that's wanted from your site, 500 at a time. While `more` is true, ask again with the last id as `after`.

**For a theme**
- A thread starts with its post, at depth 0. Each comment is followed by its answers, oldest first, with ties in the order of their sites and then their names. It all comes from one moment.
- A `comment` line has `id`, `parent?`, `depth`, `published`, `author` and `body`, and `revision` if it was edited. A `placeholder` line has only the first four.
- Ids, authors and bodies are plain text from other sites, so **escape them**. Show the id's site beside the author, since that's the only part that was checked.

**An `error`** has a `message` and a `code`:

| Code | Meaning |
|-|-|
| `invalid` | A field is missing, unknown or out of range. |
| `forbidden` | You aren't that comment's home site, or you're a theme asking for `wants`. |
| `no_such_post` | That id hasn't arrived, or is a reply. |
| `over_quota` | Your site has no room, and the activity wasn't saved. |
| `try_later` | The server is busy or can't save. Send it again, on a new connection if this one closes. |
| `unauthorized`, `not_json`, `too_long` | The connection is closed. A line may have 256 KiB, and a `hello` 1 KiB. |

## What's proved, and what's tested

Proved, taking the store's word for what its tables do:
- Permission to change a comment is given to its home site, and to nobody else. An activity needs that permission, and changes no other comment. Checking a caller's token is only tested.
- The same accepted activities leave a comment the same, in any order and with any repeats. Which version wins is only tested.
- A deleted comment has no author or body, whatever arrives before or after, and no change to the store brings it back. The quota never stops a stored comment from being deleted.
- A thread's outline has every comment that's connected to its post and isn't deleted, at its true depth, and none that isn't connected. None of them is its own ancestor.
- Each placeholder in the outline is followed by a deeper entry.

Only tested:
- The order within a thread, that no entry is listed twice, that every deleted comment with a visible answer gets its placeholder, and the wants and statuses. These are compared with a slow model, on shuffled and repeated activities.
- The helpers that say what a comment's parent is, and whether it's a post or deleted, which the claims above share with the code.
- Reading and writing the JSON, TLS, the size of the quota, and that a stalled reader holds up no other caller.
- That confirmed activities survive crashes, power cuts and a failing disk, and that racing callers get the same thread. These are simulated.
- Threads that are 40,000 deep and 40,000 wide, on the built server.

## The files in src/

| | |
|-|-|
| comment.stet | What's known of one comment, and how an activity is merged into it |
| state.stet | The stored comments, the wants and the quota |
| thread.stet | A post's outline, and where a comment stands |
| convergence.stet, ancestry.stet | The proofs about order and about loops |
| ids.stet, access.stet | Ids, signing in and permission |
| protocol.stet, talk.stet, main.stet | The messages, one connection, and starting up |
