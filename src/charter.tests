import random { Rng }

// Draws one of the characters that Unicode calls default ignorable. Marks of direction are left
// out, since no name may have one.
fn invisible(edit rng: Rng) -> Char {
  bounds = unicode.property_ranges("Default_Ignorable_Code_Point") else panic("no such property")
  loop {
    at = 2 * rng.below(bounds.size / 2)
    char = Char.of(u32(rng.between(bounds[at], bounds[at + 1]))) else panic("it's a character")
    if not char.is_unsafe_to_print() { return char }
  }
}

fn sprinkled(text: Str, edit rng: Rng) -> Text {
  var result = ""
  for char in text.chars {
    if rng.below(2) == 0 { result.push_char(invisible(edit rng)) }
    result.push_char(char)
  }

  result.push_char(invisible(edit rng))
  result
}

test "invisible characters never decide whether a name is blank" (seed: Int) {
  var rng = random.new(seed)
  for text in ["", " ", "\u{a0} \u{3000}", "A", " é "] {
    expect is_name(sprinkled(text, edit rng)) == is_name(text)
  }
}

test "invisible characters never decide whether a name is repeated" (seed: Int) {
  var rng = random.new(seed)
  for (one, other, is_repeat) in [
    ("Aldmark", "ALDMARK", true),
    ("Aldmark", " Aldmark ", true),
    ("\u{ce}le", "I\u{302}le", true),
    ("Aldmark", "Ald mark", false),
    ("Ile", "I\u{302}le", false),
  ] {
    (first, second) = (sprinkled(one, edit rng), sprinkled(other, edit rng))
    for names in [[first, second, "B", "C"], [first, "B", "C", second], ["B", "C", first, second]] {
      realms = List.filled_by(2, at => {
        RealmCharter { name: names[at], law: Law { order: :eldest }, lands: [names[at + 2]] }
      })

      expect Charter { name: "Test", realms }.repeats_a_name() == is_repeat
    }
  }
}
