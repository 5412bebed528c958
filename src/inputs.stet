// Types that several routes read.
import json { Json }
import time { Date }

// The name of a region, a season or a household. It's used in paths, and has only one spelling.
pub type Name = Text
  where 1 <= it.size <= 40 and it.bytes.all(byte => byte is 'a'..='z' | '0'..='9' | '-'),
    "must be 1 to 40 lower-case letters, digits or hyphens"

pub type PageSize = Int where 1 <= it <= 500

pub type Note = Text where it.char_count() <= 500, "must have at most 500 characters"

// What happened to a diary. It names the diary's date, so that a late or repeated request can't act
// on a newer one.
pub data Report is Json { date: Date, note: Note = "" }
