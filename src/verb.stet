// What an administrator says about a verb: how it may be bundled, and how it's worded.
import json { Json }

// `by_target` allows "many people did one thing", and `by_actor` "one person did many things".
pub type Grouping = by_target | by_actor | either | separate

pub type Words = Text
  where not it.is_blank() and it.size <= 100, "must be 1 to 100 bytes, and not blank"

// Up to a hundred years, for a verb whose actions should always be bundled.
pub type WindowSeconds = Int where 1 <= it <= 100 * 365 * 24 * 3600

// In "Ann liked 3 of your photos", `phrase` is "liked" and `things` is "of your photos".
pub data Verb is Json {
  grouping: Grouping,
  window_seconds: WindowSeconds,
  phrase: Words,
  things: Words,
  collections: Bool = false,  // whether a collection takes the place of its things
}
