// An action, as the application describes it.
import json { Json }
import ./id { Id }

pub type Name = Text
  where not it.is_blank() and it.size <= 1000, "must be 1 to 1,000 bytes, and not blank"

// A person, a thing or a collection. The id tells it from others, and the name is what a sentence
// calls it.
pub data Named is Json { id: Id, name: Name }

pub data Action is Json {
  recipient: Id,
  actor: Named,
  verb: Id,
  target: Named,
  collection: Box<Named>? = none,  // boxed, so that an action without one takes no room for it
}

// Names aren't compared, since someone may be renamed between a request and its retry.
pub fn Action.is_same_as(self, other: Action) -> Bool {
  @recipient == other.recipient
    and @actor.id == other.actor.id
    and @verb == other.verb
    and @target.id == other.target.id
    and @collection?.id == other.collection?.id
}
