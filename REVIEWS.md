# Reviews

## 2027-01-07, of 84282d1
Two bugs, both on a server whose memory is nearly full. Neither loses data. With room to spare, I
found no wrong answer.

### Bugs
**1. After an upgrade that couldn't label every bundle, one mute shuts a reader out of their inbox,
and stops the application's undos there.**

Input, with `STET_MEMORY=256M` throughout:
1. On the release before muting (f0c5a69), define `like` as `separate`. Have new people like rae's
   `cat` until one gets 507. Three times over, restart and fill it again. That made 658,572 likes.
2. Start this release on that data. It logs "couldn't label every old bundle", and the badge is right.
3. Undo likes until rae's `PUT /inbox/muted/dog` gets 204, which took 230,000 undos.
4. As rae, send `GET /inbox/badge`, `GET /inbox?limit=1` and `PUT /inbox/seen`. As the application,
   undo one more of the likes, with no `idempotency-key`.

Right answer: a badge of 428,572, a page, 200 and 204, however slowly. README.md says of such a
store that "its badges are right", and that the reader only waits. NOTES.md says that undos may use
the store's reserve, and the ticket says that a mute leaves the application's replies unchanged.

What it did: both reads got 503, "the service is low on memory right now", and the mark and the undo
got 507 or 503. All four still failed 30 s and 90 s later. Once rae unmuted `dog`, which nobody had
liked, the badge and the undo worked at once. A restart cured it too, since there was then room to
label. Muting `cat` did the same, and a new like got 201 meanwhile. My smaller stores (64M and 128M)
were labeled in full, and didn't show it.

**2. A full server refuses an unlike that leaves someone alone in an album.**

Input, with `STET_MEMORY=256M`, and `like` as `either` with collections:
1. In rae's inbox, Bo likes `p0` in Lisbon, and Ann likes `p0` to `p9` in Lisbon.
2. Fill another inbox with likes that have names of 1,000 bytes, until one gets 507. That took about
   69,000, sent 32 at a time.
3. Straight away, undo Bo's like, with no `idempotency-key`.

Right answer: 204, and "Ann liked 10 of your photos in Lisbon". NOTES.md says that on a nearly full
server "undos, unmutes and revocations may use the store's reserve". The only refusals of an undo
that it gives are for one with a key, and for a move of over a minute.

What it did: 507, "there's no room to save it", so Bo stays in the notification. At the same moment,
other undos got 204, including those that left Ann alone with 1, 2 or 5 likes. Ten seconds later the
server had room for new likes again, and this undo worked. Larger ones went on failing: with 10,000
of Ann's likes it still got 507 then, and with 100,000 it did even after a restart. With `1G`, 100
likes were enough at first, and 30,000 failed until other likes were undone. With `48M` and 10,000,
the answer was 503.

### For the owner to decide
The ticket, README.md or NOTES.md allows each of these. I saw each, and it could hurt a user.
- **Muting a photo does nothing once its album's notification has a second photo.** Rae mutes p1, and
  has seen Ann's like of p2 in the same album. Every like of p1 then lights the badge again, for the
  rest of the round. That's the ticket's rule, but it's also the flood that muting was meant to stop.
- **A hushed notification looks like one that counts.** "Ann liked 2 of your photos" is `unseen` and
  not `muted`, with a badge of 0, and no field says why. If Cy then likes and unlikes the photo that
  isn't muted, the notification is the same and the badge is 1. See the open question in NOTES.md.
- **One fan can hold up everyone's writes, as often as they like.** With Ann alone on 100,000 photos
  of an album, and ids of 200 bytes, Bo's like kept another reader's mute waiting for 7 s, and his
  unlike for 6 s. Reads weren't held up.
- **A late retry with no `idempotency-key` brings back a like that was undone,** and lights the badge.

### What I tried
- 198,000 random steps over HTTP, against a model of my own written from README.md and NOTES.md, with
  218 kills. They had every grouping, collections, ties, marks, mutes, paging, ids of 200 bytes and
  about 2,600 hushes. Each was also played for a twin who never muted one of the things, and the two
  inboxes were the same whenever it wasn't muted.
- The mute routes with strangers, other roles, revoked tokens, odd and escaped ids, repeats and
  idempotency keys. Of 400 mutes, sent 64 at a time, exactly 100 were taken.
- Odd names, marks, cursors and bundle ids, and a page of 100 with every name at its limit.
- Unmuting a thing with 50,000 hushed bundles, which took 0.4 s.
- An upgrade of 60,000 mixed actions, with a kill 0.7 s into its first start. It changed no
  notification, and the old release then refused the data.
- A kill during a move of 100,000 likes, which left none of it. A journal cut short, and a second
  server on the same folder, were both refused at startup.
- I didn't try a full disk or a change of the clock.
