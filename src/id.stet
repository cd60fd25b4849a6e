// The ids that callers choose, for people, targets, actions and verbs.

const id_characters =
  ascii_set_where(c => c is 'a'..='z' | 'A'..='Z' | '0'..='9' | '-' | '_' | '.' | ':' | '@')

// An id can go in a URL's path as it is, which rules out "." and "..".
pub type Id = Text
  where 1 <= it.size <= 200 and it.skip(0, id_characters) == it.size and not it.starts_with("."),
    "must be 1 to 200 letters, digits and - _ . : @, and not begin with a dot"
