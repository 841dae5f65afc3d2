// What a kept dress may be called.
import unicode

pub const longest_name = 40

// A character is what a reader would count as one, such as a letter with its accents.
pub type Name = Text
  where unicode.trim(it) == it and 1 <= unicode.grapheme_count(it) <= longest_name

pub fn from_typed(typed: Str) -> Name? { Name.of(unicode.trim(typed)) }

// "Dress N", with the lowest N from 1 that isn't taken.
pub fn first_free(taken: [Text]) -> Text {
  claim not taken.has(result)
  claim any n: Int {
    n >= 1 and result == "Dress {n}" and every lower in 1..n { taken.has("Dress {lower}") }
  }

  var number = 1
  while taken.has("Dress {number}") { number += 1 }

  "Dress {number}"
}

expect from_typed("  Salt lily  ") == "Salt lily"
expect from_typed("\u{a0}\tSalt  lily\u{3000}") == "Salt  lily"
expect from_typed("") is none and from_typed("   ") is none

test "a name has up to 40 characters, however many bytes each takes" {
  character = each("w", "é", "e\u{301}", "👗", "🇳🇴")
  expect from_typed(" {character.repeat(40)} ") == character.repeat(40)
  expect from_typed(character.repeat(41)) is none
}

expect first_free([]) == "Dress 1"
expect first_free(["Dress 3", "Dress 1"]) == "Dress 2"
expect first_free(["Dress 2", "Dress 1", "Dress 1"]) == "Dress 3"
expect first_free(["dress 1", "Dress 01", "Dress 1 again", "Dress 0"]) == "Dress 1"
