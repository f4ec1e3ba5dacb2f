# Notes

## Rules that must always hold
1. Only my comment's home site can write, edit or delete it.
2. Once I delete my comment, it stays deleted, even if its original or an edit arrives afterward.
3. The same accepted activities, with the same rulings standing, give the same thread or branch, in any order and however often each is repeated. With nothing hidden and every site open, it's the thread that there would be without moderation.
4. No comment is shown as its own ancestor.
5. Unless it's withheld itself, my reply is shown once all of its ancestors have arrived, even if they were deleted or are withheld. A deleted or withheld comment leaves a placeholder just when it has visible answers.
6. An activity or a ruling that the server confirmed is never lost, even in a crash.
7. Once my comment's original has arrived, no deletion moves it or the answers to it, in any order of arrival.
8. Only a deletion can take my site past its quota, and never by more than a quarter.
9. No site is signed in on more than 64 connections at once.
10. Only a moderator can rule, and no thread or branch ever shows a withheld comment's author or body.
11. While a site is held, readers see of its comments only exactly what a moderator approved, whatever it sends afterward.
12. No ruling changes an `accepted`, a status, a want or a quota, and none keeps, lists or brings back a deleted comment's author or body.
13. If a comment is in a thread, its branch has just the lines that the thread has for it and for everything below it, in the same order. Only the depths differ.
14. Asking for a branch changes nothing, and makes nothing wanted.
15. Sites can't take the turns that are kept for themes and moderators.
16. With memory full, a stored comment can be deleted, with or without its `place`. Among thousands of deletions at once, a few may get `try_later` and have to be sent again.
17. On a server sized as README.md says, nothing that sites store or leave unread gets another caller's request refused for lack of memory. This rule has three limits:
    - **Fragmented memory.** Sites can fill the memory by editing thousands of comments through many sizes, and leaving a few at each. A restart frees it.
    - **Requests that are still arriving,** or being saved, count toward no quota. Hundreds of the largest at once can get a large thread `try_later` while they last.
    - **A theme's or a moderator's slow thread** doesn't give way as a site's does. It keeps all the text that sites replace until it has been read.

## Other rules
These are the ones that neither SPEC.md nor README.md gives.

### Comments
- Of two originals under one id that have the same `published`, the lower parent wins (a post's is lowest), and then the lower author and body. Two deletions' places are chosen between in the same way. Of two edits with the same revision, the one whose body sorts last wins.
- A site can move its own comment, with the answers to it, by sending an earlier original, even after deleting it. The first original to arrive for a deleted comment is `changed`, even if it has the deletion's place.
- `published` is the home site's word. It may be in the future or before its parent's, but must be in the years 0 to 9999 in UTC. It's kept to the microsecond.
- The `status` of an id that hasn't arrived is `parked`, with that id as `missing`.
- Nothing expires, and nothing purges a site. Its comments stay stored, and count toward its quota, even if they're parked or withheld or it has no token. A parent stays wanted even if the replies to it are deleted.
- An edited comment's first text stays in the store and its backups until the comment is deleted. A deleted comment's text may stay in the store's files for up to a day.

### Rulings
- A withheld comment's placeholder has its id, parent and time, even if nobody approved those.
- A comment may be approved whatever its site's policy, and even while it's hidden. The approval counts whenever the site is held. No request takes one back, so hide the comment instead.
- Any text is a valid `version`, so a made-up one is `stale`, and so is another comment's. A request's fields are checked before its caller, so a malformed ruling is `invalid` to everyone.
- Rulings count toward no quota, and don't record which moderator made them.

### Connections and turns
- A public address may try 30 wrong tokens, and then one every 2 seconds. Until then it gets `try_later`, unless the token that it sends has 16 bytes or more. A private address has no such limit, so neither does anyone behind a TCP proxy.
- A connection is closed after 5 idle minutes, if a line takes over 30 seconds to arrive, or if the caller reads nothing of a waiting answer for a minute. Requests that a caller sent before hanging up may not be carried out.
- A site's connection counts toward its 64 until the server sees that it has ended, which is at its next read or write. So if a site hangs up while it waits for a turn, that takes until the wait is over.
- Thousands of strangers' connections may briefly cut off callers who are signed in.
- A turn that comes free goes to a waiting theme or moderator before any site. Even a small branch waits for one, but a page of `withheld` doesn't. Nor does a status, so one site can keep every core busy with those, though other callers are still served.
- A thread has no pages, and one site's quota of replies can make it 1.5 GB. One that's being sent when a ruling is made is finished as it was.

### Memory, disk and saved data
- When memory is full, a change that adds data gets `try_later`, unless it may use the store's reserve and some of that is left.
    - Deleting a stored comment, hiding one, unhiding and setting a policy may use the reserve. Approving, and hiding or deleting an id that isn't stored, may not.
    - At 64 MiB the reserve takes about 75,000 hides of short ids, or 2,000 of the longest. No deletion is refused to save it, and many large requests can fill it for a moment.
    - Setting the policy of a site that has stored a comment needs none of it. Nor does deleting a stored comment, since about 2 KB of memory and of disk is kept for each `place` that's missing. But a further deletion that only corrects a `place` does need it.
- If memory runs out during a request, before any of its answer is sent, the caller gets `try_later` and the connection is closed. Once memory is full, that happens each time to a thread of some thousands of lines.
- When the disk is full, any activity or ruling may get `try_later`, even a deletion.
- An earlier build's data opens, but that build may refuse it once this one has run on it.
    - If it's from before originals beat deletions, a deleted comment's place counts as a deletion's until its original is sent again.
    - If it's from before moderation, setting a site's policy needs the reserve until that site stores a new comment.
    - The 2 KB for each missing place is set aside at startup, as far as the memory allows.
    - A site keeps all that it stored, even if its long ids now count for more than its quota.
- Data that's damaged by hand may lose activities, even confirmed ones.
