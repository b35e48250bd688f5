// A client's mirror, for the tests. It's written from README.md, and shares no code with the
// server.
data Entry { shape: Text, start: Text, hits: Text = "" }

pub type Mirror { page: List<Text> = [], stretches: Map<Text, Entry> = Map(), score: Text = "" }

pub Mirror is Equal

pub fn Mirror.new(lines: Str) -> Mirror {
  var mirror = Mirror {}
  mirror.apply(lines)
  mirror
}

pub fn Mirror.apply(edit self, lines: Str) {
  for line in lines.lines() {
    words = line.words().list()
    match words[0] {
      "page" => self = Mirror { page: [line] }
      "star" | "pond" => @page.push(line)
      "stretch" => @stretches[words[1]] = Entry {
        start: words[2..6].join(" "),
        shape: words[6..].join(" "),
      }
      "move" => @stretches[words[1]].start = words[2..].join(" ")
      "hits" => @stretches[words[1]].hits = words[2..].join(" ")
      "score" => @score = line
      "ok" | "error" => {}
      else => panic("the server sent an unknown line")
    }
  }
}

// A child's name in a picture. Its place is the left end of its baseline, in hundredths of a step.
pub data Label { words: Text, x: Int, y: Int }

pub fn labels_in(picture: Str) -> List<Label> {
  elements = picture.split_text("<text").list()
  elements[1..elements.size - 1].map(element => {  // The last one is the caption.
    (tag, rest) = element.cut('>')
    escaped = (rest else panic("a tag is closed")).cut('<').0
    Label {
      words: escaped.replace("&lt;", "<").replace("&gt;", ">").replace("&amp;", "&"),
      x: hundredths(tag, "x") + hundredths(tag, "dx"),
      y: hundredths(tag, "y") + hundredths(tag, "dy"),
    }
  })
}

pub fn hundredths(tag: Str, attribute: Str) -> Int {
  rest = tag.cut_text(" {attribute}='").1 else panic("a label has no {attribute}")
  number = rest.cut('\'').0.to_float() else panic("{attribute} isn't a number")
  (number * 100.0).round().to_int() else panic("{attribute} isn't finite")
}
