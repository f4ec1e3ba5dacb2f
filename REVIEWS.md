# Reviews

## 2027-01-07, of fb653db

Two bugs, both about memory. No wrong thread, branch, status or permission was found.

### Bugs, worst first

**1. One site, within its quota, can get every other site's new comments refused.**
- **Input.** Start with `STET_MEMORY=256M` and `--site-quota 50`, and two sites, blog and ann. That follows README.md: 2 × 50 × 1.25 is 125 MiB, which is under half.
  1. The blog posts blog/p, and stores 1,000 comments of 32 KiB under another post.
  2. Ann sends 1,500 empty replies to blog/p.
  3. Ann edits all 1,500 to a new body of 32 KiB. On a new connection she asks for the thread of blog/p, reads its first line and then stops reading.
  4. She repeats step 3 with revisions 2 to 4. Every edit is `accepted`, and it all takes 3 seconds.
  5. The blog sends a post with the body "Hi".
- **The right answer** is `accepted`. The sites have used 83 MiB of their quotas, on a server with 256. Quotas and README.md's rule for sizing them are there so that one site can't fill the memory.
- **What it did.** The post got `try_later`. So did the theme's `thread` of blog/p, and the moderator's `hide` of a stored comment. The process had grown to 244 MiB. Blocking ann was `ruled`, but didn't help. The post was `accepted` once she had hung up. This happened in three runs of four, and in those her own fourth thread got `try_later` too.
- The post was also refused with README.md's own `STET_MEMORY=2G` and the default quota. That run had three sites: bob had 7,680 comments of 32 KiB, the blog had 3,000, and ann edited 7,680 five times, with four threads unread. It took 17 seconds. In a run with the blog's 3,000 left out, the post still fitted.

**2. With memory full, the deletion of a stored comment can be refused, if it gives its `place`.**
- **Input.** Start with `STET_MEMORY=64M`.
  1. Ann edits ann/early to "Fixed". Its original hasn't arrived.
  2. Bob sends replies with 256-character names and 300-byte bodies until he gets `try_later`, after about 86,000.
  3. The moderator tries to hide 10,000 of them. About 4,000 are `ruled`.
  4. Ann deletes ann/early, with a `place` whose parent is `blog/` and 256 more characters.
- **The right answer** is `accepted`. NOTES.md says that when memory is full "a stored comment can still be deleted", and it sets no limit on that, as it does for hides. README.md tells sites to give the `place`.
- **What it did.** It answered `try_later`, and again on each of three retries. The same deletion with no `place` was `accepted`, but nothing tells a site to try that. With 3,000 such comments and parents of about 50 characters, the last 250 deletions were refused.
- The harm is small. It was seen only for a comment that has an edit and no original, so no text stays on show. But the edit's text stays stored, and the comment would be shown if its original arrived before a retry worked.

### For the owner to decide
Each of these was tried. They're as README.md or NOTES.md says, or are how the store works, but could hurt a user.
- **Eight sites can shut the theme out, even if they're blocked.** Each asks for 4 large threads and doesn't read them. The theme's branch of one line then waits 10 seconds and gets `try_later`. Should some of the 32 turns be kept for themes?
- **A small branch waits behind its caller's large threads.** With the theme reading four threads of 100,000 comments at full speed, its branch of one line took up to 2.6 s. With one such thread, it took 2 ms.
- **A blocked site can still take other sites' answers away.** bob/1 answers ann's comment, and ann is blocked. She sends an earlier original, and bob/1 moves to another post. She sends one whose parent is bob/1, and bob/1 is in no thread, and its own branch has 0 entries. No ruling undoes that. This bears on the open question in NOTES.md: Bob loses his page through nothing that he did.
- **A blocked site's own words can reach a page, as an id.** The placeholder for ann/BUY-AT-spam.example has that id, if the comment has a visible answer.
- **Spam that's in no thread has a page.** A reply to an id that never arrives is shown by `branch`. A moderator has no list of such comments, unless their site is held or blocked.
- **Data that's damaged by hand can lose confirmed activities.** After a kill, with the log's last 60 bytes cut off, the server started with one line in its log, and a deleted comment was back. When the data folder was replaced by a copy under a running server, one more reply was `accepted`, and was gone after a restart. Within 10 seconds the answer was `try_later`.

### What else was tried, on the built server
- 400 random histories of originals, edits, deletions, loops, ties and rulings, against a model written for this review. About 20,000 each of branches, threads and statuses all agreed.
- Times at the edges of the years, leap seconds and offsets; control characters, half a surrogate pair and the largest bodies; the largest revisions; repeated, null and unknown fields; deep JSON; the longest line; and closing the sending side after a pipeline.
- A wrong token, each role's forbidden requests, a site's 65th connection, a stale approval, every page of 1,500 wants and withheld comments, and README.md's examples.
- Six kills and shutdowns with 16 writers at work, which lost nothing that was confirmed. A second server on the same folder, a log cut in half, a flipped bit and a missing log were each refused. A linked folder works.
- A thread of 1.5 GB (2.4 s), one of a million replies (7.5 s), and a small branch during each (under 0.1 s). A chain 120,000 deep, with 63 connections asking for its status. Filling the memory with four shapes of comment, and then restarting at the same limit, blocking and deleting.
- Not tried: TLS, a full disk, and that deleted text leaves the files within a day.
