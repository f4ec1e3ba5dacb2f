# Notes

## Open questions
SPEC.md is a short brief, so these were decided without the owner.
- **Which protocol?** It names none, so this is one of our own: a line of JSON for each request, over TCP. It doesn't speak ActivityPub, which needs HTTP.
- **How does a site prove who it is?** By a token that the blog's owner gave it. So federation is by invitation, and one site can't relay another's comments.
- **What if a home site sends two different originals under one id?** "First wins" would depend on the order of arrival, so the earlier `published` wins, and then the lower parent, author and body. A site can therefore move its own comment, with the answers to it, by sending an earlier original.
- **May the blog's owner remove another site's comment?** No, since only its home site can delete it. Taking a site's token away stops new activities, and leaves its comments.

## Rules that must always hold
1. Only my comment's home site can write, edit or delete it.
2. Once I delete my comment, it stays deleted, even if its original or an edit arrives afterward.
3. The same activities give the same thread, in any order and however often each is repeated.
4. No comment is shown as its own ancestor.
5. My reply is shown once all of its ancestors have arrived, even if they were deleted. A removed comment leaves a placeholder just when it has visible answers.
6. An activity that the server confirmed is never lost, even in a crash.
