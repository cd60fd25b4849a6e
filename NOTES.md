# Notes

## Open questions about the spec
- **Should an unlike be able to take more memory than it frees, once the store's reserve is gone?**
  Leaving Ann alone writes her id into a few keys, which can outweigh Bo's like if hers is much the
  longer. The reserve covers that, but an upgrade or a lower `STET_MEMORY` can start the service
  past it. Ruling that out would mean setting memory aside for every shared bundle, so here it's a
  limit under rule 16, which README.md gives.

## Rules that must always hold
1. Every standing action is in exactly one bundle, and that bundle is in its recipient's inbox.
2. Every count of people or things is of the distinct ones among the standing actions, however often
   they acted or were acted on.
3. What was undone is gone from my inbox, and no bundle is left empty.
4. An undo never lights my badge.
5. Nothing is marked as seen unless I said that I saw it, and what I saw stays seen.
6. Nobody else reads my inbox with their token. Only the application submits actions, and only the
   administrator defines verbs.
7. What the service has acknowledged survives a crash, and a retry doesn't count twice.
8. A bundle holds one verb, and is grouped as that verb allowed when its round began.
9. What I'm shown is true of the actions that are standing: the counts, the order and what's unseen.
10. Nothing that I'm told depends on what other people did in other inboxes. My own actions there do
    count, toward whom I know best.
11. Once two people have acted in a collection, in a round that allows collections, its standing
    actions of that round are exactly one bundle.
12. A muted notification never counts toward my badge.
13. Muting a thing and unmuting it leaves my inbox as if I'd never muted it.
14. Only I can see or change what I've muted.
15. Within its day, a retry under a key never takes effect twice, whichever of the application's
    tokens sends it.
16. An unlike that leaves someone alone in an album works whenever another undo would, up to any
    limit that README.md gives.
17. Muting never stops me from reading or marking my inbox, or stops an undo there.

## Other rules that a user would notice
- Counts are for one round, so likes of a photo on either side of a round's end are two bundles.
- Undoing the action that opened a round doesn't move that round's end.
- A verb's new grouping starts a new round, as does a change to `collections`, and old bundles keep
  theirs. A new window applies to the latest round, and new words apply to every bundle. A verb
  can't be removed.
- A longer window reopens a round that had ended, if no action has opened a later one. So does
  changing a grouping, or `collections`, and changing it back.
- Only a `by_target` or an `either` verb may allow collections. In a round that doesn't, the inbox
  treats every action as having none, though the application still sees what it sent.
- Each action goes by the collection that it was sent with, so one thing may be in two bundles. A
  collection and a thing with the same id have nothing to do with each other.
- Under `either`, many people on one thing or in one collection wins over one person doing many
  things. An action with no collection counts as company only others with none.
- There's no limit on one person's likes in a collection. They all move in one change when company
  comes or goes, which takes no more memory for many than for one.
- A notification has a `collection` if all of its actions have the same one. If it has several
  things too, its sentence ends with " in " and that name.
- An opened bundle has a line for each person, thing and collection. A bundle's list of things has
  each thing once, with the number of people who acted on it in that bundle.
- Notifications don't expire.
- Liking again, after unliking, lights the badge again.
- If the clock is set back to before a round opened, the next action starts a new one. While the
  service runs, a step back of up to a minute only pauses its time.
- Two actions by one person on one thing count as one person, who stays until both are undone.
- An action has one recipient, so the application submits one for each person to be told.
- There's one application. All of `APP_TOKENS` share one set of action ids and one of idempotency
  keys, whatever they're called, so any of them can undo or retry another's writes. Each
  administrator's name has keys of its own. The log names the token behind each write.
- A reader's action in their own inbox is shown like any other.
- Names come from the newest standing action that has them in the bundle. A repeat of an action
  doesn't rename anything. One that changes the collection's id, or adds or drops it, gets 409.
- An action with a blank name gets 400, so the application has to name a photo that has no caption.
- A reader knows best those with the highest closeness, then those at whom they've aimed the most
  standing actions, and then those whose newest standing action in the bundle came last.
- A sentence cuts a name at 60 characters, and turns line breaks and direction marks into spaces. A
  name with nothing visible left is "Someone" or "something". The `actors`, `target` and
  `collection` fields are as sent. A verb's words need a visible character.
- A bundle's place in the inbox is that of its newest standing action, so an undo can move it down,
  and a reader who is paging may then meet it twice. A new action moves it up, and so can an undo
  that returns an action to it. A reader who is paging then misses it until they start again.
- Every page has the first page's `mark`, so what arrives while a reader is paging stays unseen. A
  `from` that isn't one of their cursors gets the first page.
- An undo can move an unseen action into a bundle that was seen. The bundle that it came from goes,
  so the badge doesn't rise.
- A mute is of one thing, in every verb and round, whenever it was acted on. It lasts until it's
  removed, and has nothing to do with a collection that has the same id. A reader may have 100.
- A notification is `muted` exactly when its `target` is, and nothing else about it changes. One
  about several things isn't muted, and lights the badge even if all of those things are.
- If an undo joins two notifications, and neither counted toward the badge, the joined one is
  *hushed*. It doesn't count, though it may be `unseen` and not `muted`. That ends when it gets a
  new action, an undo joins it to one that counts, or a mute that had kept one of its parts from
  counting is removed. Muting that thing again doesn't hush it again.
- An undone action's id can be used again. So that a late retry can't bring the action back, or undo
  its successor, send an `idempotency-key` header. The key of a write that succeeded is remembered
  for a day, however many there are. A retry under it needs the same body, names too, or gets 409.
- A mark that's older than the reader's last changes nothing, and one that the inbox hasn't reached
  gets 422. The badge in its reply is read just after it's saved.
- A reader's tokens last until they're revoked. After 1,000, the next gets 409 until they all are.
- Readers have no rate limit. If one repeats a slow read, others' quick reads still get their turns,
  but slow ones may get 429 or 503.
- An inbox has no quota, since only the application can add to it. When memory or the disk is nearly
  full, new actions and mutes get 507, while undos, unmutes and revocations may use the store's
  reserve. An `idempotency-key` takes memory too, so an undo or a revocation that gets 507 should be
  sent again without one. An unmute needs memory for each notification that it stops hushing, so a
  full server may refuse one of many thousands.
