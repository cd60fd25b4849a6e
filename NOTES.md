# Notes

## Open questions about the spec
- **Does liking again, after unliking, light the badge again?** The spec only says that it counts
  once. Here it does light it, because an undone action is forgotten and the new like is news.
- **What does "knows best" mean?** Here it's the closeness that the application gives, then how many
  standing actions the reader has aimed at that person, and then who acted last.
- **Which grouping wins when both fit?** Here many people doing one thing wins, so that a photo's
  count isn't short of a like that's hidden in "Ann liked 3 of your photos".
- **Do notifications expire?** Here they don't, since every standing action has to be in a bundle.
- **Should a longer window reopen a round that had ended?** Here it does, if no action has opened a
  later one, since a round's end isn't stored. So does changing a grouping and changing it back.
- **Should an action with a blank name be refused?** Here it gets 400, so the like of a photo with
  no caption is lost unless the application supplies a name. It could be shown as "something"
  instead.
- **Should a reader's tokens expire?** Here they don't, so an application that issues one at each
  sign-in gets 409 after 1,000, and then has to revoke them all. The oldest could be dropped
  instead.
- **Should readers have a rate limit?** Here they have none, so one can repeat the slowest read
  without end. Others' quick reads still get their turns, but slow ones may then get 429.
- **Is there only one application?** Here all of `APP_TOKENS` share one set of action ids, so any of
  them can undo another's actions.

## Rules that must always hold
1. Every standing action is in exactly one bundle, and that bundle is in its recipient's inbox.
2. A bundle counts each person once, however often they acted.
3. What was undone is gone from my inbox, and no bundle is left empty.
4. An undo never lights my badge.
5. Nothing is marked as seen unless I said that I saw it, and what I saw stays seen.
6. Nobody else reads my inbox with their token. Only the application submits actions, and only the
   administrator defines verbs.
7. What the service has acknowledged survives a crash, and a retry doesn't count twice.
8. A bundle holds one verb, and is grouped as that verb allowed when its round began.
9. What I'm shown is true of the actions that are standing: the counts, the order and what's unseen.
10. Nothing that I'm told depends on what other people did in other inboxes. My own actions there do
    count, toward whom I know best.

## Other rules that a user would notice
- Counts are for one round, so likes of a photo on either side of a round's end are two bundles.
- Undoing the action that opened a round doesn't move that round's end.
- A verb's new grouping starts a new round, and old bundles keep theirs. A new window applies to the
  latest round, and new words apply to every bundle. A verb can't be removed.
- If the clock is set back to before a round opened, the next action starts a new one. While the
  service runs, a step back of up to a minute only pauses its time.
- Two actions by one person on one thing count as one person, who stays until both are undone.
- An action has one recipient, so the application submits one for each person to be told.
- A reader's action in their own inbox is shown like any other.
- Names come from the newest standing action that has them in the bundle. A repeat of an action
  doesn't rename anything.
- A sentence cuts a name at 60 characters, and turns line breaks and direction marks into spaces. A
  name with nothing visible left is "Someone" or "something". The `actors` and `target` fields are
  as sent. A verb's words need a visible character.
- A bundle's place in the inbox is that of its newest standing action, so an undo can move it down,
  and a reader who is paging may then meet it twice. A new action moves it up, and so can an undo
  that returns an action to it. A reader who is paging then misses it until they start again.
- Every page has the first page's `mark`, so what arrives while a reader is paging stays unseen. A
  `from` that isn't one of their cursors gets the first page.
- An undo can move an unseen action into a bundle that was seen. The bundle that it came from goes,
  so the badge doesn't rise.
- An undone action's id can be used again. So that a late retry can't bring the action back, or undo
  its successor, send an `idempotency-key` header. The key of a write that succeeded is remembered
  for a day, however many there are. A retry under it needs the same body, names too, or gets 409.
- A mark that's older than the reader's last changes nothing, and one that the inbox hasn't reached
  gets 422.
- A reader's tokens last until they're revoked.
- An inbox has no quota, since only the application can add to it. When memory or the disk is nearly
  full, new actions get 507, while undos and revocations may use the store's reserve. An
  `idempotency-key` takes memory too, so an undo or a revocation that gets 507 should be sent again
  without one.
