// A paper's files, as gathering is given them.
import ./references

// A figure's bytes are never read, so only texts come with theirs.
pub type Content = text(List<u8>) | figure
pub type Sources = Map<Text, Content>

// In UTF-16, a percent sign's or a backslash's byte may be half of any character.
pub fn Content.readable_text(self) -> [u8]? {
  :text(bytes) = self else return none
  if bytes.starts_with([0xff, 0xfe]) or bytes.starts_with([0xfe, 0xff]) { none } else { bytes }
}

pub spec fn has_utf16_mark(text: [u8]) -> Bool {
  text.size >= 2
    and ((text[0] == 0xff and text[1] == 0xfe) or (text[0] == 0xfe and text[1] == 0xff))
}

// The paper can't have more references than this, which is its number of backslashes and commas.
pub spec fn most_references(sources: Sources) -> Int {
  sources.entry_list().sum(entry => most_in(entry.value))
}

pub spec fn most_in(content: Content) -> Int {
  claim result >= 0

  if content is :text(original) { references.most_in(original) } else { 0 }
}
