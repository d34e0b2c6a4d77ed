// The calls that a coach prepares for an evening.
import codec
import json { Json }
import unicode
import ./lessons { lesson_of }
import ./sound_scene { SoundScene }

pub const most_calls = 20
pub const longest_name = 40

// Characters are counted as a reader would count them, so a flag or an accented letter is one.
pub type Name = Text
  where it == unicode.trim(it) and 1 <= unicode.grapheme_count(it) <= longest_name

pub fn name_from(typed: Str) -> Name? { Name.of(unicode.trim(typed)) }

pub data Call { name: Name, scene: SoundScene }
pub Call is Json

pub type Calls = List<Call> where it.size <= most_calls

pub fn Call.new(scene: SoundScene) -> Call {
  Call { name: lesson_of(scene)?.title else "My setup", scene }
}

// The list to keep, when a page has changed `base` to `own` and `kept` is what's there now. It's
// none if there's no room for the calls of both.
pub fn merge(base: Calls, own: Calls, kept: Calls) -> Calls? {
  claim if kept == base { result == own }

  // If another page has saved meanwhile, its calls all stay, and so do those that are new here.
  claim if kept != base and result is some(merged) {
    merged[..kept.size] == kept and every call in own { base.has(call) or merged.has(call) }
  }

  claim if kept.size + own.size <= most_calls { result is not none }

  if kept == base { return own }
  var added: List<Call> = own
  for call in base {
    invariant every mine in own { base.has(mine) or added.has(mine) }

    if added.find(call) is some(at) { added.remove(at) }
  }

  Calls.of(kept + added)
}

// A list as text for a link. It's base64, so that no name has anything for a mail program to
// mangle.
pub fn to_link(calls: Calls) -> Text { codec.base64_url(json.encode(calls)) }

pub fn from_link(text: Str) -> Calls? {
  bytes = try codec.from_base64(text)
  json.try_decode<Calls>(try bytes.utf8())
}

pub proof fn a_list_reads_back(calls: Calls) {
  claim json.try_decode<Calls>(json.encode(calls)) == calls
  claim from_link(to_link(calls)) == calls
}
