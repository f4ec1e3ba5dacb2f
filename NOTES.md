# Notes

## Rules that must always hold
1. Only my comment's home site can write, edit or delete it.
2. Once I delete my comment, it stays deleted, even if its original or an edit arrives afterward.
3. The same accepted activities, with the same rulings standing, give the same thread or branch, in any order and however often each is repeated. With nothing hidden and every site open, it's the thread that there would be without moderation.
4. No comment is shown as its own ancestor.
5. Unless it's withheld itself, my reply is shown once all of its ancestors have arrived, even if they were deleted or are withheld. A deleted or withheld comment leaves a placeholder just when it has visible answers.
6. An activity or a ruling that the server confirmed is never lost, even in a crash.
7. Once my comment's original has arrived, no deletion moves it or the answers to it, in any order of arrival.
8. Only a deletion can take my site past its quota, and never by more than a quarter.
9. No site is signed in on more than 64 connections at once.
10. Only a moderator can rule, and no thread or branch ever shows a withheld comment's author or body.
11. While a site is held, readers see of its comments only exactly what a moderator approved, whatever it sends afterward.
12. No ruling changes an `accepted`, a status, a want or a quota, and none keeps, lists or brings back a deleted comment's author or body.
13. If a comment is in a thread, its branch has just the lines that the thread has for it and for everything below it, in the same order. Only the depths differ.
14. Asking for a branch changes nothing, and makes nothing wanted.
15. Sites can't take the turns that are kept for themes and moderators.
16. With memory full, a stored comment can be deleted, with or without its `place`. Among thousands of deletions at once, a few may get `try_later` and have to be sent again.
17. On a server sized as README.md says, nothing that sites store or leave unread gets another caller's request refused for lack of memory. This rule has three limits:
    - **Fragmented memory.** Sites can fill the memory by editing thousands of comments through many sizes, and leaving a few at each. A restart frees it.
    - **Requests that are still arriving,** or being saved, count toward no quota. Hundreds of the largest at once can get a large thread `try_later` while they last.
    - **A theme's or a moderator's slow thread** doesn't give way as a site's does. It keeps all the text that sites replace until it has been read.

## Other rules
- The protocol is our own, and isn't ActivityPub. A site joins by a token from the blog's owner, so one site can't relay another's comments.
- Not even the blog or a moderator can delete another site's comment. A withheld one stays stored, and counts toward its site's quota. Taking a site's token away stops new activities, and leaves its comments.
- Nothing purges a site. Its comments stay stored until it deletes them, even if it's blocked or has no token.
- A blocked site can still move its comment and the answers to it, even into a loop or below many placeholders. Only taking its token away stops that.
- A thread is sent whole, with no pages. One site's quota of replies can make it 1.5 GB.
- An edit needs room in the quota, and doesn't erase the first text. That's never shown again, but stays in the store and its backups until the comment is deleted. Deleting is how to erase.
- Of two originals under one id, the earlier `published` wins, and then the lower parent (a post's is lowest), author and body. So a site can move its own comment, with the answers to it, by sending an earlier original, even after deleting it. Of two deletions' places, the winner is chosen in the same way.
- The first original to arrive for a deleted comment is `changed`, even if it has the same place as the deletion. Its author and body aren't kept.
- In data that was saved before originals beat deletions, a deleted comment's place counts as a deletion's until its original is sent again. An earlier build won't start on the data once it records an original's place for a deleted comment.
- Of two edits with the same revision, the one whose body sorts last is shown.
- `published` is the home site's word. It may be in the future or before its parent's, but must be in the years 0 to 9999 in UTC. It's kept to the microsecond.
- Replies that form a loop are accepted, since refusing the last one would depend on the order. They're never shown. The branch of a comment in a loop has 0 entries. Its other answers are in no thread, but each has its own branch.
- A deleted or withheld post with no visible answers has a thread of 0 entries.
- A parked comment keeps its page: it can be read in a branch, by anyone who has a token. So a branch's `parent` may name an id that has no branch yet, or one with 0 entries.
- The `status` of an id that hasn't arrived is `parked`, with that id as `missing`.
- Parked replies, wants and the record of a deletion never expire, and a want can't be declined. A parent stays wanted even if the replies to it are deleted.
- A comment counts for 2 KiB of its site's quota, 3 bytes for each character of its id past the 100th, and its text: its author, its original body and its latest edit. Deleting it frees just the text. An activity that needs no more room is never `over_quota`, even if the quota has been lowered, or an earlier build let the site store more long ids than now fit.
- When the server's memory is full, an activity that adds data gets `try_later`, but a stored comment can still be deleted. A further deletion that only corrects an earlier one's `place` counts as adding data. When its disk is full, a deletion may get `try_later` too.
- A stored comment whose place isn't known takes about 2 KB of memory and of disk, which is kept for that place. For comments that an earlier build saved, that's set aside at startup, as far as the memory allows. An earlier build won't start on the data once any has been.
- A deleted comment's text may stay in the store's files for up to a day.
- A withheld comment's placeholder has its id, parent and time, as a deleted one's does, even if nobody approved those.
- A thread that's already being sent when a ruling is made is finished as it was.
- A comment may be approved whatever its site's policy, and even while it's hidden. The approval counts whenever the site is held. No request takes one back, so hide the comment instead.
- Any text is a valid `version`, so a made-up one is `stale`, and so is another comment's. A request's fields are checked before its caller, so a malformed ruling is `invalid` to everyone.
- When memory is full, hiding a stored comment, unhiding and setting a policy still work, while the room that's kept back lasts. A site's policy needs none of it, once a new comment of that site has been stored by a build that moderates. Approving, or hiding an id that isn't stored, may get `try_later`. When the disk is full, any ruling may.
- Hides need only work while the room that's kept back lasts, and no deletion is refused to save that room. At 64 MiB it takes about 75,000 short ids, or 2,000 of the longest. Deletions that correct a `place` use it too, and many large requests can fill it for a moment. `hide` then gets `try_later`.
- Rulings never expire, count toward no quota, and don't record which moderator made them. An earlier build won't start on the data once a ruling or a new comment has been saved.
- A page of `withheld` doesn't wait for a turn, as a thread does. Like one, it may be cut off partway if memory runs short, so count its lines against `entries`.
- Every caller who has a token may read any thread, branch or status. The tokens file is read only at startup.
- A public address may try 30 wrong tokens, and then one every 2 seconds. Until then it gets `try_later`, unless the token that it sends has 16 bytes or more. A private address has no such limit, so neither does anyone behind a TCP proxy.
- A site's connection counts toward its 64 until the server sees that it has ended, which is at its next read or write. So if a site hangs up while a thread or a page of wants waits for its turn, that takes until the wait is over.
- Statuses have no limit, so one site can keep every core busy with them. Other callers are still served.
- A caller is sent up to 4 threads at once, all sites together 16, and all callers 32. A turn that comes free goes to a waiting theme or moderator before any site. A request gets `try_later` if it waits 10 seconds for one of its caller's turns, or 10 more for one that's shared. A thread has to be read within 2 minutes, and may be cut off partway, with no error, if memory runs short. So count its lines against `entries`. A branch counts as a thread, here and in every other limit on sending one, so even a small one waits for its caller's turn.
- If memory runs out before any of a thread is sent, or during any other request, the caller gets `try_later`, and the connection is closed. Once memory is full, that happens each time to a thread of some thousands of lines.
- A caller has to read while it sends, since only the network's buffers hold its unread answers.
- Thousands of strangers' connections may briefly cut off callers who are signed in.
- Data that's damaged by hand may lose activities, even confirmed ones.
- A connection is closed after 5 idle minutes, if a line takes over 30 seconds to arrive, or if the caller reads nothing of a waiting answer for a minute. Requests that a caller sent before hanging up may not be carried out.
