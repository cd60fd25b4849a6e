const like = Verb {
  grouping: :either,
  window_seconds: 60,
  phrase: "liked",
  things: "of your photos",
}

fn liked_cat(names: [Text], others: Int = 0) -> Text { write(names, others, like, :thing("Cat")) }

expect liked_cat(["Ann"]) == "Ann liked Cat"
expect liked_cat(["Ann", "Bo"]) == "Ann and Bo liked Cat"
expect liked_cat(["Ann", "Bo", "Cy"]) == "Ann, Bo and Cy liked Cat"
expect liked_cat(["Ann", "Bo"], others: 1238) == "Ann, Bo and 1,238 others liked Cat"
expect write(["Ann"], 0, like, :things(3, none)) == "Ann liked 3 of your photos"
expect [1, 2, 3, 4, 40].map(people => people_to_name(people)) == [1, 2, 3, 2, 2]

test "a name can't break the line or change its direction" {
  expect liked_cat([" Ann\r\n\u{202e}Lee "]) == "Ann Lee liked Cat"
}

test "a name with nothing to show doesn't leave a gap" {
  expect write(["\u{202e}"], 0, like, :thing("\u{3000}")) == "Someone liked something"
}

test "a name of a Hangul filler or a soft hyphen doesn't leave a gap" {
  expect write(["\u{3164}"], 0, like, :thing("\u{ad}")) == "Someone liked something"
}

// Unicode lists the blank braille cell as a symbol, though it has no dots.
fn invisible_characters() -> List<Char> {
  var found: List<Char> = ['\u{2800}']
  for property in ["White_Space", "Cc", "Default_Ignorable_Code_Point"] {
    for range in (unicode.property_ranges(property) else panic("it's a property")).chunks(2) {
      for code in range[0]..=range[1] {
        found.push(Char.of(u32(code)) else panic("it's a character"))
      }
    }
  }

  found
}

test "no invisible name leaves a gap, whether it's whole or cut" {
  set_time_limit(120s)
  for invisible in invisible_characters() {
    for name in ["{invisible}", "{invisible} ".repeat(70)] {
      expect write([name], 0, like, :thing(name)) == "Someone liked something"
    }

    // Padding may push the letters past the cut, but then there has to be a stand-in.
    padded = liked_cat(["{"{invisible}".repeat(70)}Ann"])
    expect padded.ends_with("Ann liked Cat") or padded == "Someone liked Cat"
    expect liked_cat(["Ann{invisible}"]).starts_with("Ann")
  }
}

test "a long name is cut between the characters that a person sees" {
  family = "👨‍👩‍👧"
  expect liked_cat([family.repeat(60)]) == "{family.repeat(60)} liked Cat"
  expect write(["Ann"], 0, like, :thing(family.repeat(61))) == "Ann liked {family.repeat(59)}…"
}

test "a collection's name is cut and cleaned like a thing's" {
  (name, shown) = each(
    ("Lisbon", "Lisbon"),
    (" Lisbon\r\n\u{202e}2027 ", "Lisbon 2027"),
    ("n".repeat(61), "{"n".repeat(59)}…"),
    ("\u{3164}", "something"),
  )

  expect write(["Ann"], 0, like, :things(3, name)) == "Ann liked 3 of your photos in {shown}"
}

test "any names make one safe line" (actor: Text, target: Text) {
  for object in [Object.thing(target), :things(2, target)] {
    expect write([actor], 0, like, object).char_list().all(c => not c.is_unsafe_to_print())
  }
}
