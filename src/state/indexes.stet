// The other keys by which each table's rows are found. The cursors that clients hold depend on the
// name and the key of the index that they page through, so `in_inbox` and each `in_bundle` have to
// keep theirs. Most keys end with an action's number, so that the newest rows come last.
part of state

pub data ActionIndexes {
  in_entry: store.Index<(Topic, Text, Int)>,
  // What one person did to one thing in a round, whichever topics it's on.
  by_actor_and_thing: store.Index<(Text, Int, Text, Text, Text, Int)>,
}

pub ActionIndexes is store.Indexes<Text, Standing> {
  fn add_keys(edit self, _id: Text, standing: Standing) {
    (topic, actor) = standing.entry_key()
    @in_entry.add((topic, actor, standing.number))
    if standing.round.collections {
      Topic { reader, round, target } = topic
      thing = standing.action.target.id
      @by_actor_and_thing.add((reader, round, actor, thing, target, standing.number))
    }
  }
}

pub data EntryIndexes {
  in_bundle: store.Index<(BundleKey, Int)>,
  // A personal bundle's entries that may have more than one line.
  with_several_lines: store.Index<(BundleKey, Int)>,
}

pub EntryIndexes is store.Indexes<EntryKey, Entry> {
  fn add_keys(edit self, key: EntryKey, entry: Entry) {
    @in_bundle.add((entry.bundle, entry.newest))
    if entry.bundle.is_personal() and placement.is_collection(key.0.target) and entry.actions > 1 {
      @with_several_lines.add((entry.bundle, entry.newest))
    }
  }
}

pub data BundleIndexes {
  in_inbox: store.Index<(Text, Int)>,
  // A reader's bundles that are about just one thing, by its `short_id`.
  by_subject: store.Index<(Text, Text, Int)>,
  hushed: store.Index<(Text, Int)>,
  // Only older_data.stet uses this.
  unlabeled: store.Index<(Text, Int)>,
}

pub BundleIndexes is store.Indexes<BundleKey, Bundle> {
  fn add_keys(edit self, key: BundleKey, bundle: Bundle) {
    @in_inbox.add((key.reader, bundle.newest))
    match bundle.filing(key) {
      :hushed => @hushed.add((key.reader, bundle.newest))
      :about(thing) => if thing != several {
        @by_subject.add((key.reader, short_id(thing), bundle.newest))
      }
      :unlabeled => @unlabeled.add((key.reader, bundle.newest))
    }
  }
}

// Where the badge finds a bundle. It's in just one place, so it's never taken off twice.
pub type Filing = hushed | about(Text) | unlabeled

pub fn Bundle.filing(self, key: BundleKey) -> Filing {
  if not @hushed_by.is_empty() { return :hushed }
  if @known_subject(key) is some(subject) { :about(subject) } else { :unlabeled }
}

// Older data's indexes have to fit beside a full store, so a long id is hashed. No id has a "~".
pub fn short_id(id: Str) -> Text {
  if id.size <= 20 { id } else { "~{codec.base64_url(sha256.sha256(id.bytes)[..15])}" }
}

// These go by a line's topic and not by its bundle, so that a line never moves. A topic is written
// as its crowd's key, even while it has no crowd, and its lines are said to be *listed* there.
pub data LineIndexes {
  // A topic's lines. It keeps this name for the cursors' sake, so use `State.lines_on` to read it.
  in_bundle: store.Index<(BundleKey, Int)>,
  // The lines behind each row of `State.things`.
  of_thing: store.Index<(BundleKey, Text, Int)>,
}

pub LineIndexes is store.Indexes<LineKey, Line> {
  fn add_keys(edit self, key: LineKey, line: Line) {
    @in_bundle.add((key.0.crowd(), line.newest))
    @of_thing.add((key.0.crowd(), key.1, line.newest))
  }
}

pub data ThingIndexes {
  in_bundle: store.Index<(BundleKey, Int)>,
  // Personal bundles' things, all under 0. Only older_data.stet uses this.
  left_over: store.Index<Int>,
}

pub ThingIndexes is store.Indexes<ThingKey, Thing> {
  fn add_keys(edit self, key: ThingKey, thing: Thing) {
    if key.0.is_personal() { @left_over.add(0) } else { @in_bundle.add((key.0, thing.newest)) }
  }
}

pub data TokenIndexes { reader: store.Index<Text> }

pub TokenIndexes is store.Indexes<Text, Token> {
  fn add_keys(edit self, _hash: Text, token: Token) { @reader.add(token.reader) }
}
