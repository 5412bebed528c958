// Types that several routes read.

// The name of a region, a season or a household. It's used in paths, and has only one spelling.
pub type Name = Text
  where 1 <= it.size <= 40 and it.bytes.all(byte => byte is 'a'..='z' | '0'..='9' | '-'),
    "must be 1 to 40 lower-case letters, digits or hyphens"

pub type PageSize = Int where 1 <= it <= 500
