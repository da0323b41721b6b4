// What a host chooses when they create a game.
import json { Json }
import unicode
import ./law { Law }

pub type Name = Text where is_name(it), "must be 1 to 40 printable characters"

// A client in JavaScript would round a larger seed.
pub const max_seed = (1 << 53) - 1
pub type Seed = Int where 0 <= it <= max_seed

pub type Years = Int where 1 <= it <= 200

pub type Lands = List<Name> where it.size <= 4, "can have at most 4 lands"
pub data RealmCharter { name: Name, law: Law, lands: Lands = [] }

pub type Realms = List<RealmCharter> where 2 <= it.size <= 8, "must have 2 to 8 realms"
pub data Charter { name: Name, realms: Realms, years: Years = 60, seed: Seed? = none }
pub Charter is Json

fn is_name(text: Str) -> Bool {
  text.char_count() <= 40
    and not unicode.trim(visible(text)).is_empty()
    and not text.char_list().any(char => char.is_unsafe_to_print())
}

// Returns a name without the characters that nobody can see.
fn visible(name: Str) -> Text {
  var shown = ""
  for char in name.chars {
    if not unicode.is_default_ignorable(char) { shown.push_char(char) }
  }

  shown
}

// The chronicle tells realms and lands apart by their names alone.
pub fn Charter.repeats_a_name(self) -> Bool {
  var seen = Set<Text>(), count = 0
  for realm in @realms {
    seen.add(unicode.name_key(visible(realm.name)))
    for land in realm.lands { seen.add(unicode.name_key(visible(land))) }
    count += 1 + realm.lands.size
  }

  seen.size < count
}

expect is_name("Île d'Or") and is_name("é".repeat(40))
expect not is_name(each("", "  ", "two\nlines"))
expect not is_name("a".repeat(41))
