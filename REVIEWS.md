# Reviews

## 2027-01-07, of 84282d1
Two bugs, both on a server whose memory is nearly full. Neither loses data. With room to spare, I
found no wrong answer.

### Bugs
**1. After an upgrade that couldn't label every bundle, one mute shuts a reader out of their inbox,
and stops the application's undos there.**

Input, with `STET_MEMORY=256M` throughout:
1. On the release before muting (f0c5a69), define `like` as `separate`. Have new people like rae's
   `cat` until one gets 507. Three times over, restart and fill it again. That made 658,572 likes.
2. Start this release on that data. It logs "couldn't label every old bundle", and the badge is right.
3. Undo likes until rae's `PUT /inbox/muted/dog` gets 204, which took 230,000 undos.
4. As rae, send `GET /inbox/badge`, `GET /inbox?limit=1` and `PUT /inbox/seen`. As the application,
   undo one more of the likes, with no `idempotency-key`.

Right answer: a badge of 428,572, a page, 200 and 204, however slowly. README.md says of such a
store that "its badges are right", and that the reader only waits. NOTES.md says that undos may use
the store's reserve, and the ticket says that a mute leaves the application's replies unchanged.

What it did: both reads got 503, "the service is low on memory right now", and the mark and the undo
got 507 or 503. All four still failed 30 s and 90 s later. Once rae unmuted `dog`, which nobody had
liked, the badge and the undo worked at once. A restart cured it too, since there was then room to
label. Muting `cat` did the same, and a new like got 201 meanwhile. My smaller stores (64M and 128M)
were labeled in full, and didn't show it.

**2. A full server refuses an unlike that leaves someone alone in an album.**

Input, with `STET_MEMORY=256M`, and `like` as `either` with collections:
1. In rae's inbox, Bo likes `p0` in Lisbon, and Ann likes `p0` to `p9` in Lisbon.
2. Fill another inbox with likes that have names of 1,000 bytes, until one gets 507. That took about
   69,000, sent 32 at a time.
3. Straight away, undo Bo's like, with no `idempotency-key`.

Right answer: 204, and "Ann liked 10 of your photos in Lisbon". NOTES.md says that on a nearly full
server "undos, unmutes and revocations may use the store's reserve". The only refusals of an undo
that it gives are for one with a key, and for a move of over a minute.

What it did: 507, "there's no room to save it", so Bo stays in the notification. At the same moment,
other undos got 204, including those that left Ann alone with 1, 2 or 5 likes. Ten seconds later the
server had room for new likes again, and this undo worked. Larger ones went on failing: with 10,000
of Ann's likes it still got 507 then, and with 100,000 it did even after a restart. With `1G`, 100
likes were enough at first, and 30,000 failed until other likes were undone. With `48M` and 10,000,
the answer was 503.

### For the owner to decide
The ticket, README.md or NOTES.md allows each of these. I saw each, and it could hurt a user.
- **Muting a photo does nothing once its album's notification has a second photo.** Rae mutes p1, and
  has seen Ann's like of p2 in the same album. Every like of p1 then lights the badge again, for the
  rest of the round. That's the ticket's rule, but it's also the flood that muting was meant to stop.
- **A hushed notification looks like one that counts.** "Ann liked 2 of your photos" is `unseen` and
  not `muted`, with a badge of 0, and no field says why. If Cy then likes and unlikes the photo that
  isn't muted, the notification is the same and the badge is 1. See the open question in NOTES.md.
- **One fan can hold up everyone's writes, as often as they like.** With Ann alone on 100,000 photos
  of an album, and ids of 200 bytes, Bo's like kept another reader's mute waiting for 7 s, and his
  unlike for 6 s. Reads weren't held up.
- **A late retry with no `idempotency-key` brings back a like that was undone,** and lights the badge.

### What I tried
- 198,000 random steps over HTTP, against a model of my own written from README.md and NOTES.md, with
  218 kills. They had every grouping, collections, ties, marks, mutes, paging, ids of 200 bytes and
  about 2,600 hushes. Each was also played for a twin who never muted one of the things, and the two
  inboxes were the same whenever it wasn't muted.
- The mute routes with strangers, other roles, revoked tokens, odd and escaped ids, repeats and
  idempotency keys. Of 400 mutes, sent 64 at a time, exactly 100 were taken.
- Odd names, marks, cursors and bundle ids, and a page of 100 with every name at its limit.
- Unmuting a thing with 50,000 hushed bundles, which took 0.4 s.
- An upgrade of 60,000 mixed actions, with a kill 0.7 s into its first start. It changed no
  notification, and the old release then refused the data.
- A kill during a move of 100,000 likes, which left none of it. A journal cut short, and a second
  server on the same folder, were both refused at startup.
- I didn't try a full disk or a change of the clock.

## 2027-01-07, a second review, of 3ad1812
This one looked where the first didn't. It found three more bugs, and the first can lose a like.

### Bugs
**1. An `idempotency-key` is ignored if the retry uses an application token with another name. A late
retry then removes a standing like, or brings back one that was undone.**

Input, with `APP_TOKENS=web:…,worker:…` and `like` as `either`:
1. As `web`, `PUT /actions/b` (Bo likes rae's dog) with the key `k3`, and `DELETE` it with `k4`.
2. As `web`, `PUT /actions/b` again with `k5`, since Bo has liked it again.
3. As `worker`, retry the `DELETE` with `k4`. Then `GET /actions/b`.

Right answer: 200, with Bo's like standing. NOTES.md says that "there's one application", that all of
`APP_TOKENS` share one set of action ids, and that with a key "a late retry can't bring the action
back, or undo its successor". Neither it nor README.md says that a retry needs the same token's name.

What it did: the retry got 204, and the like was gone (404). Likewise, `worker`'s retry of a `PUT`
that `web` had sent and undone brought the like back, and the badge went from 0 to 1. That happened
with a single token too, once it was renamed from `photos` to `photos-2027` at a restart. Two tokens
with the same name gave the right answers.

**2. A server that's about a quarter full answers 500 to a like in a large album.**

Input, with `STET_MEMORY=256M`, and `like` as `either` with collections: Ann likes 100,000 photos in
Lisbon, in rae's inbox. After a restart the process takes 70 MB. Then Bo likes one of them.

Right answer: 201, and "Bo and Ann liked 100,000 of your photos in Lisbon". The ticket and NOTES.md
say that there's no limit on one person's likes in a collection. NOTES.md refuses a new action for
room only when memory or the disk is "nearly full", and then with 507.

What it did: 500, three times out of three, and nothing was saved. Other likes got 201 meanwhile. With
94,000 it worked, and from 118,000 the answer was 507. With ids of 200 bytes, 10,000 likes were enough
for the 500. With 20,000 of those, and Bo there first, his unlike got 507, "ask for less at a time",
even after a restart, with the memory half full. So the first review's bug 2 needs no full server.
README.md doesn't say that a move can take more memory than all of the data.

**3. While anyone else is writing, a move that takes well under a minute is refused.**

Input, with no `STET_MEMORY`, `like` as `either` with collections, and ids of 200 bytes:
1. In rae's inbox, Bo likes a photo in Lisbon, and Ann likes 300,000 there.
2. Send one like a second to sam's inbox, and meanwhile undo Bo's like.

Right answer: 204, and Ann alone. NOTES.md says that "other writes wait", and that only a move of over
a minute is refused, with 422. Once sam's likes stopped, this undo got 204 in 21 s.

What it did: 503 after 17 to 21 s, three times out of three, so Bo stayed in the notification. Each try
held up sam's like for 10 s. It did the same with 600,000 likes and ids of 36 bytes, and with 200,000
long ones it failed once and then worked. A second person's like got 503 too, with 250,000.

### For the owner to decide
NOTES.md allows each of these. I saw each, and it could hurt a user.
- **An undo that overtakes its like is forgotten.** It gets 404, even with a key, and the like then
  arrives and stands. The application has to order the two itself, or retry after a 404.
- **Undos don't make room on a full disk.** On a disk of 24 MB, about 4,900 undos used up the reserve,
  and the other 5,500 got 507, as nearly all did again after a restart. Marks and new tokens get 507
  as soon as the disk is full, so readers can't clear a badge or get a token. The first review's bug 2
  shows there too, with ten likes to move.
- **A clock that jumps ahead and comes back forgets the idempotency keys.** After a few seconds at a
  year ahead, a retry under a key that was 20 s old brought back an undone like.

### What I tried
- A full disk and a changed clock, both faked by a tracer around the built server. Reads went on with
  the disk full, counts were right after kills, and writes came back once there was room. Steps back
  of 30 s to 58 years, and one of 200 years ahead, gave the rounds that NOTES.md describes. At 300
  years ahead the runtime stops, which I don't count.
- 184,500 requests, 64 at a time, with every like and undo sent twice under its key, among mutes and
  reads. After each of 30 kills or SIGTERMs and the retries, the bundles and counts matched a model.
- 64 first likes at once, in each of 500 inboxes, which always shared a round. Of 1,300 tokens asked
  for 128 at a time, exactly 1,000 were issued.
- Moves at 47 sizes around the memory limit, each followed by a kill. None was left half done, failed
  another caller's request, or kept the server from starting.
- A reader with 100,000 ties. With a muted photo that all of them liked, the inbox took 0.1 s and the
  badge a millisecond. With five such photos, the inbox took 0.4 s.
- Names with joiners, flags, combining marks and right-to-left text, JSON with repeated or misspelled
  fields, and odd keys and token settings.
- A data folder reached through a link, which worked, and one replaced while in use, after which
  writes got 503.
