# Notes

## Open questions about the spec
- **Does liking again, after unliking, light the badge again?** The spec only says that it counts
  once. Here it does light it, because an undone action is forgotten and the new like is news.
- **What does "knows best" mean?** Here it's the closeness that the application gives, then how many
  standing actions the reader has aimed at that person, and then who acted last.
- **Which grouping wins when both fit?** Here many people doing one thing wins, so that a photo's
  count isn't short of a like that's hidden in "Ann liked 3 of your photos".
- **Do notifications expire?** Here they don't, since every standing action has to be in a bundle.

## Rules that must always hold
1. Every standing action is in exactly one bundle, and that bundle is in its recipient's inbox.
2. A bundle counts each person once, however often they acted.
3. What was undone is gone from my inbox, and no bundle is left empty.
4. An undo never lights my badge.
5. Nothing is marked as seen unless I said that I saw it, and what I saw stays seen.
6. Nobody else reads my inbox with their token. Only the application submits actions, and only the
   administrator defines verbs.
7. What the service has acknowledged survives a crash, and a retry doesn't count twice.
