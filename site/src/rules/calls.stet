// The calls that a coach prepares for an evening.
import codec
import json { Json }
import unicode
import ./lessons { lesson_of }
import ./link { SoundScene }

pub const most_calls = 20
pub const longest_name = 40

// Characters are counted as a reader would count them, so a flag or an accented letter is one.
pub type Name = Text
  where it == unicode.trim(it) and 1 <= unicode.grapheme_count(it) <= longest_name

pub fn name_from(typed: Str) -> Name? { Name.of(unicode.trim(typed)) }

pub data Call { name: Name, scene: SoundScene }
pub Call is Json

pub type Calls = List<Call> where it.size <= most_calls

pub fn Call.new(scene: SoundScene) -> Call {
  Call { name: lesson_of(scene)?.title else "My setup", scene }
}

// A list as text for a link. It's base64, so that no name has anything for a mail program to
// mangle.
pub fn to_link(calls: Calls) -> Text { codec.base64_url(json.encode(calls)) }

pub fn from_link(text: Str) -> Calls? {
  bytes = try codec.from_base64(text)
  json.try_decode<Calls>(try bytes.utf8())
}

pub proof fn a_list_reads_back(calls: Calls) {
  claim json.try_decode<Calls>(json.encode(calls)) == calls
  claim from_link(to_link(calls)) == calls
}
