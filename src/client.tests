// A client's mirror, for the tests. It's written from README.md, and shares no code with the
// server.
data Entry { shape: Text, start: Text, hits: Text = "" }

pub type Mirror { page: List<Text> = [], stretches: Map<Text, Entry> = Map(), score: Text = "" }

pub Mirror is Equal

pub fn Mirror.new(lines: Str) -> Mirror {
  var mirror = Mirror {}
  mirror.apply(lines)
  mirror
}

pub fn Mirror.apply(edit self, lines: Str) {
  for line in lines.lines() {
    words = line.words().list()
    match words[0] {
      "page" => self = Mirror { page: [line] }
      "star" | "pond" => @page.push(line)
      "stretch" => @stretches[words[1]] = Entry {
        start: words[2..6].join(" "),
        shape: words[6..].join(" "),
      }
      "move" => @stretches[words[1]].start = words[2..].join(" ")
      "hits" => @stretches[words[1]].hits = words[2..].join(" ")
      "score" => @score = line
      "ok" | "error" => {}
      else => panic("the server sent an unknown line")
    }
  }
}
