# Notes

There are no open questions about the spec.

## Rules that must always hold
1. Every standing action is in exactly one bundle, and that bundle is in its recipient's inbox. What
   was undone is gone from my inbox, and no bundle is left empty.
2. A bundle holds one verb, and is grouped as that verb allowed when its round began. So once two
   people have acted in a collection, in a round that allows collections, its standing actions of
   that round are exactly one bundle.
3. What I'm shown is true of the actions that are standing: the counts, the order and what's unseen.
   A count of people or things is of the distinct ones, however often they acted or were acted on.
4. An undo never lights my badge.
5. Nothing is marked as seen unless I said that I saw it, and what I saw stays seen.
6. A muted notification never counts toward my badge.
7. Muting a thing and unmuting it leaves my inbox as if I'd never muted it.
8. Muting never stops me from reading or marking my inbox, or stops an undo there.
9. Nobody else's token reads my inbox, or sees or changes what I've muted. Only the application
   submits actions, and only an administrator defines verbs.
10. Nothing that I'm told depends on what other people did in other inboxes. My own actions there do
    count, toward whom I know best.
11. What the service has acknowledged survives a crash.
12. A retry never counts twice. The `idempotency-key` of a write that succeeded is remembered for a
    day, however many there are. In that day a retry under it never takes effect, and gets 409
    unless it has the same body, names too. The application has one set of keys, whichever of its
    tokens sends them and whatever that's called. Each administrator's name has a set of its own.
13. An unlike that leaves someone alone in an album works whenever another undo would, up to the
    limits that README.md gives.

## Other rules that a user would notice

### Verbs and rounds
- Undoing the action that opened a round doesn't move that round's end.
- A verb's new grouping starts a new round, as does a change to `collections`. A new window applies
  to the latest round, and new words apply to every bundle. A verb can't be removed.
- A longer window reopens a round that had ended, if no action has opened a later one. So does
  changing a grouping, or `collections`, and changing it back.
- If the clock is set back to before a round opened, the next action starts a new one. While the
  service runs, a step back of up to a minute only pauses its time.

### Actions
- An action has one recipient, so the application submits one for each person to be told. A reader's
  action in their own inbox is shown like any other.
- All of `APP_TOKENS` share one set of action ids, so any of them can undo another's actions. The
  log names the token behind each write.
- An undone action's id can be used again. So a late retry with no key can bring the action back, or
  undo its successor.
- A repeat of an action doesn't rename anything. One that changes the collection's id, or adds or
  drops it, gets 409.
- Each action goes by the collection that it was sent with, so one thing may be in two bundles. The
  application sees the collection that it sent, even where the inbox ignores it.
- A collection has nothing to do with a thing that has the same id, or with a mute of that thing.

### Notifications
- Notifications don't expire.
- Names come from the newest standing action that has them in the bundle.
- If a notification has a `collection` and several things, its sentence ends with " in " and that
  collection's name.
- A sentence cuts a name at 60 characters, and turns line breaks and direction marks into spaces. A
  name with nothing visible left is "Someone" or "something". The `actors`, `target` and
  `collection` fields are as sent. A verb's words need a visible character.
- A bundle's place in the inbox is that of its newest standing action, so an undo can move it down,
  and a reader who is paging may then meet it twice. A new action moves it up, and so can an undo
  that returns an action to it. A reader who is paging then misses it until they start again.
- A `from` that isn't one of the reader's cursors gets the first page.

### The badge and muting
- Liking again, after unliking, lights the badge again.
- An undo can move an unseen action into a bundle that was seen. The bundle that it came from goes,
  so the badge doesn't rise.
- A mark that's older than the reader's last changes nothing, and one that the inbox hasn't reached
  gets 422. The badge in its reply is read just after it's saved.
- A mute is of one thing, in every verb and round, whenever it was acted on. It lasts until it's
  removed.
- A hushed notification may be `unseen` and not `muted`. It's hushed until it gets a new action, an
  undo joins it to one that counts, or a mute that had kept one of its parts from counting is
  removed. Muting that thing again doesn't hush it again.

### Quotas
- A reader's tokens last until they're revoked.
- Readers have no rate limit. If one repeats a slow read, others' quick reads still get their turns,
  but slow ones may get 429 or 503.
- An inbox has no quota, since only the application can add to it, and nor do one person's likes in
  a collection.
