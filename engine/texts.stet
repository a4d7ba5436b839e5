// Keeps one copy of each text, so that a value only needs an id.

import ../value { TextId }

pub type Texts { contents: List<Text>, ids: Map<Text, TextId> }

pub fn Texts.new() -> Texts { Texts { contents: [], ids: Map() } }

pub fn Texts.intern(edit self, text: Str) -> TextId {
  if @ids.get(text) is some(id) { return id }
  id = TextId(@contents.size)
  @contents.push(text)
  @ids[text] = id
  id
}

pub fn Texts.get(self, id: TextId) -> Str? { try @contents.get(Int(id)) }
pub fn Texts.find(self, text: Str) -> TextId? { try @ids.get(text) }
