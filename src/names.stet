// The names that engineers give to components and plans.

// A name has one spelling, and needs no escapes in a path.
pub type Name = Text
  where is_name(it), "must be 1 to 64 of a-z, 0-9, '-', '_' and '.', and can't begin with '.'"

fn is_name(text: Str) -> Bool {
  1 <= text.size <= 64
    and not text.starts_with(".")
    and text.bytes.all(byte => byte is 'a'..='z' | '0'..='9' | '-' | '_' | '.')
}

expect is_name("db-1.eu_west")

test "a name that's empty, too long or unsafe in a path is refused" {
  expect not is_name(each("", "..", "DB", "a/b", "a b"))
  expect is_name("a".repeat(64)) and not is_name("a".repeat(65))
}
