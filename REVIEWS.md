# Reviews

## 2027-01-07, a second review, of 176f8ce

One more bug, also about memory. The code is the same as in the review below, so that review's two bugs still stand. This one looked where that one didn't, and found no wrong answer and no lost data.

### The bug

**Sites that keep within their quotas can fill the memory for good, by using long ids.** Unlike the first bug below, this needs no edits or unread threads, and doesn't end when the sites hang up.
- **Input.** Start with `STET_MEMORY=256M` and `--site-quota 10`, and ten sites: the blog, and s0.example to s8.example. That follows README.md: 10 × 10 × 1.25 is 125 MiB, which is under half.
  1. Each of the nine sends 5,000 replies with empty bodies. Each reply has a name of 256 characters, and a different missing parent, whose site has 253 characters and whose name has 256.
  2. Each then deletes 1,250 ids that aren't stored. These have names as long, and a `place` with another such parent.
  3. They all hang up. The blog, which has stored nothing, sends a post with the body "Hi".
- **The right answer** is `accepted`, for the post and for every deletion. Nothing is `over_quota`, and README.md's rule for sizing quotas is there so that the sites can't fill the memory.
- **What it did.** About 4,100 of the 11,250 deletions got `try_later`, and so did the post. It did again 15 seconds later, and after all nine were blocked. The sites had used 102 MiB of their quotas, and the process had grown to 200 MiB. It took 8 seconds.
- The same happened with README.md's `STET_MEMORY=2G`, with `--site-quota 81`, and 41,000 replies and 10,000 deletions from each site. That took 75 seconds.
- It takes most of the sites, or most of their tokens. Comments of the same kind with short ids took about a tenth of the memory.

### For the owner to decide
Each of these was tried. They're as README.md or NOTES.md says, or are how the server library works, but could hurt a user.
- **A blocked site can still flood a thread, with placeholders.** bob/1 answers ann/1, and ann is blocked, so the thread has 3 lines. She sends a chain of 130,000 replies under the post, and then an earlier original of ann/1 that puts it at the end of the chain. The thread now has 130,003 lines and takes 80 MB, and Bob is at depth 130,002. Hiding ann/1 doesn't help. Hiding Bob's comment does. Should a blocked site's comments be able to move?
- **Blocking doesn't undo a flood's cost, and nothing else does.** At 64 MiB with the default quota, which is more than README.md advises, ann filled the memory with 109,000 replies to one post. Once she was blocked, its thread should have had 2 lines, but it got `try_later` every time. It still did after her token was taken away and the server was restarted. With memory to spare, a thread of 3 lines with 130,000 blocked replies took 0.7 s. Should the owner be able to purge a site?
- **A stranger with no token can cut off callers who are signed in.** At 256 MiB, two sites had nearly used their quotas of 50. A stranger opened 6,500 connections, and sent `{` on each and then 60,000 more bytes. For about 2 seconds the theme's connections were reset before it got a branch, and in most runs the blog or the moderator was cut off too. It can be repeated, but nothing confirmed was lost. It didn't happen with 3,200 connections, which is about what one public address may hold, or at 1,280 MiB with a limit of 20,000 open files. Behind a TCP proxy, there's no limit for each address.

### What else was tried
All but the second of these were on the built server.
- TLS: a thread of 1.2 GB, a request sent a byte at a time, closing the sending side after a pipeline, refusals before a close, and thousands of stalled handshakes and half-sent records.
- In simulation, deleted text was gone from the files within a day, even with restarts or power cuts every 1 to 23 hours, or a disk that was full for 20 of them.
- A full disk, imitated by a limit on file size. Replies got `try_later`, a deletion and a block still worked, and it recovered without a restart. Nothing that was confirmed was lost.
- Six kills and shutdowns during or just after a rewrite of the log, with 16 writers at work. A rewrite with memory full, which erased a deleted comment's text.
- 24 callers at once who post, hide, unhide and delete, each reading the result straight away on another connection. All 28,800 branches were up to date.
- 3,000 comments with odd ids and text, random times and offsets, and sites such as a, a.b and a-b. The thread, every page of `withheld` and the versions were the same after a kill, and the order was right. Made-up values of `after` worked too.
- Tokens files with a shared token, two tokens or two roles for a name, CRLF, a byte order mark, hashes and comments. Numbers, times and ids in the wrong JSON form.
- One site rewriting 48 MiB of edits 24 times, or changing their sizes to fragment the memory. Posts and threads stayed quick while 192 connections asked for statuses 130,000 deep.
- Not tried: a disk that's really full, backups, and callers from public addresses.

## 2027-01-07, of fb653db

Two bugs, both about memory. No wrong thread, branch, status or permission was found.

### Bugs, worst first

**1. One site, within its quota, can get every other site's new comments refused.**
- **Input.** Start with `STET_MEMORY=256M` and `--site-quota 50`, and two sites, blog and ann. That follows README.md: 2 × 50 × 1.25 is 125 MiB, which is under half.
  1. The blog posts blog/p, and stores 1,000 comments of 32 KiB under another post.
  2. Ann sends 1,500 empty replies to blog/p.
  3. Ann edits all 1,500 to a new body of 32 KiB. On a new connection she asks for the thread of blog/p, reads its first line and then stops reading.
  4. She repeats step 3 with revisions 2 to 4. Every edit is `accepted`, and it all takes 3 seconds.
  5. The blog sends a post with the body "Hi".
- **The right answer** is `accepted`. The sites have used 83 MiB of their quotas, on a server with 256. Quotas and README.md's rule for sizing them are there so that one site can't fill the memory.
- **What it did.** The post got `try_later`. So did the theme's `thread` of blog/p, and the moderator's `hide` of a stored comment. The process had grown to 244 MiB. Blocking ann was `ruled`, but didn't help. The post was `accepted` once she had hung up. This happened in three runs of four, and in those her own fourth thread got `try_later` too.
- The post was also refused with README.md's own `STET_MEMORY=2G` and the default quota. That run had three sites: bob had 7,680 comments of 32 KiB, the blog had 3,000, and ann edited 7,680 five times, with four threads unread. It took 17 seconds. In a run with the blog's 3,000 left out, the post still fitted.

**2. With memory full, the deletion of a stored comment can be refused, if it gives its `place`.**
- **Input.** Start with `STET_MEMORY=64M`.
  1. Ann edits ann/early to "Fixed". Its original hasn't arrived.
  2. Bob sends replies with 256-character names and 300-byte bodies until he gets `try_later`, after about 86,000.
  3. The moderator tries to hide 10,000 of them. About 4,000 are `ruled`.
  4. Ann deletes ann/early, with a `place` whose parent is `blog/` and 256 more characters.
- **The right answer** is `accepted`. NOTES.md says that when memory is full "a stored comment can still be deleted", and it sets no limit on that, as it does for hides. README.md tells sites to give the `place`.
- **What it did.** It answered `try_later`, and again on each of three retries. The same deletion with no `place` was `accepted`, but nothing tells a site to try that. With 3,000 such comments and parents of about 50 characters, the last 250 deletions were refused.
- The harm is small. It was seen only for a comment that has an edit and no original, so no text stays on show. But the edit's text stays stored, and the comment would be shown if its original arrived before a retry worked.

### For the owner to decide
Each of these was tried. They're as README.md or NOTES.md says, or are how the store works, but could hurt a user.
- **Eight sites can shut the theme out, even if they're blocked.** Each asks for 4 large threads and doesn't read them. The theme's branch of one line then waits 10 seconds and gets `try_later`. Should some of the 32 turns be kept for themes?
- **A small branch waits behind its caller's large threads.** With the theme reading four threads of 100,000 comments at full speed, its branch of one line took up to 2.6 s. With one such thread, it took 2 ms.
- **A blocked site can still take other sites' answers away.** bob/1 answers ann's comment, and ann is blocked. She sends an earlier original, and bob/1 moves to another post. She sends one whose parent is bob/1, and bob/1 is in no thread, and its own branch has 0 entries. No ruling undoes that. This bears on the open question in NOTES.md: Bob loses his page through nothing that he did.
- **A blocked site's own words can reach a page, as an id.** The placeholder for ann/BUY-AT-spam.example has that id, if the comment has a visible answer.
- **Spam that's in no thread has a page.** A reply to an id that never arrives is shown by `branch`. A moderator has no list of such comments, unless their site is held or blocked.
- **Data that's damaged by hand can lose confirmed activities.** After a kill, with the log's last 60 bytes cut off, the server started with one line in its log, and a deleted comment was back. When the data folder was replaced by a copy under a running server, one more reply was `accepted`, and was gone after a restart. Within 10 seconds the answer was `try_later`.

### What else was tried, on the built server
- 400 random histories of originals, edits, deletions, loops, ties and rulings, against a model written for this review. About 20,000 each of branches, threads and statuses all agreed.
- Times at the edges of the years, leap seconds and offsets; control characters, half a surrogate pair and the largest bodies; the largest revisions; repeated, null and unknown fields; deep JSON; the longest line; and closing the sending side after a pipeline.
- A wrong token, each role's forbidden requests, a site's 65th connection, a stale approval, every page of 1,500 wants and withheld comments, and README.md's examples.
- Six kills and shutdowns with 16 writers at work, which lost nothing that was confirmed. A second server on the same folder, a log cut in half, a flipped bit and a missing log were each refused. A linked folder works.
- A thread of 1.5 GB (2.4 s), one of a million replies (7.5 s), and a small branch during each (under 0.1 s). A chain 120,000 deep, with 63 connections asking for its status. Filling the memory with four shapes of comment, and then restarting at the same limit, blocking and deleting.
- Not tried: TLS, a full disk, and that deleted text leaves the files within a day.
