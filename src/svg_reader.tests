// Reads a picture's dots and labels back, for the tests. It shares no code with the server.

// A child's name in a picture. Its place is the left end of its baseline, in hundredths of a step.
pub data Label { words: Text, x: Int, y: Int }

pub fn labels_in(picture: Str) -> List<Label> {
  elements = picture.split_text("<text").list()
  elements[1..elements.size - 1].map(element => {  // The last one is the caption.
    (tag, rest) = element.cut('>')
    escaped = (rest else panic("a tag is closed")).cut('<').0
    Label {
      words: escaped.replace("&lt;", "<").replace("&gt;", ">").replace("&amp;", "&"),
      x: hundredths(tag, "x") + hundredths(tag, "dx"),
      y: hundredths(tag, "y") + hundredths(tag, "dy"),
    }
  })
}

pub fn hundredths(tag: Str, attribute: Str) -> Int {
  rest = tag.cut_text(" {attribute}='").1 else panic("a label has no {attribute}")
  number = rest.cut('\'').0.to_float() else panic("{attribute} isn't a number")
  (number * 100.0).round().to_int() else panic("{attribute} isn't finite")
}
