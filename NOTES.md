# Notes

## What must always hold
1. My stretch begins exactly where the one before it ends, facing the same way.
2. If my program is broken or too long, my last working stretch stays in place.
3. A mirror that's updated in pieces shows just what a complete redraw would.
4. Nobody else can change my commands. Nothing removes or reorders a stretch, and nobody may clear
   another's, the leader included.
5. When someone else's edit moves my stretch, only its new position and heading are sent, and I see
   whose edit it was. Nothing is sent for a stretch that hasn't changed.
6. A star or a pond counts as hit exactly when the line touches it.
7. Once I'm told that my program is in, it isn't lost.
8. My token is never sent to anyone, logged or saved.
9. Another child can't keep me out by leaving connections open.
10. When `keep` says `ok`, my edit did exactly what my `try` said. It saved the very line that I tried,
    in place of the program that I had when I tried it, even if others were editing at that moment.
11. Trying, previewing and aiming change nothing that anyone else can see, and nothing that's saved.
12. After `face N`, my pen points at heading N on the page, and is where it was.
13. Every star and pond that my page lists, outside a comment, is in the game, or the server won't start.
14. No two children's labels overlap, by README.md's measure.

## Other rules

### Requests and programs
- Pen commands can be in either case, with spaces or tabs between them. Requests and names have to
  match exactly, and `draw`, `try`, `aim` and `show` need a space after them, not a tab. Spaces around
  a request or a program are dropped, and those inside a program are kept.
- A `draw` or a `try` with no commands is refused. To leave a stretch empty, draw `turn 0`.
- A number can begin with `+` or `-`, and has to fit in 64 bits. A repeat's count can't be negative.
- After `hello`, any line of over 4,096 bytes gets `error overlong`.

### The drawing
- An edit that swings someone into a pond, or off the page, is accepted. Otherwise a later child's
  stretch could forbid an earlier child's edit. So an edit can also undo a win.
- The edge of a star or a pond counts as a hit, and so does a dot made by `forward 0`. A stretch that
  only turns or faces hits nothing.
- A stretch that begins with `face` counts as moved even if only its starting heading changes, though
  its line stays where it was.

### Trials
- A stale trial can still be previewed and aimed from, and neither makes it fresh. It can be kept once
  no reason for its being stale holds.
- For staleness, the same program means the same text, and the same line means the same points in the
  same order. So another case or spacing differs, and so does the same ground the other way round.
- A `draw` or a `keep` on one of a child's connections doesn't end the trial on another.
- Once the last place has gone, a child with a trial but no stretch gets `error full` from `preview`.
- `aim` doesn't check for room. It answers as if there were a place at the end of a full drawing, and
  even if the program couldn't take the two commands that it gives.

### The picture
- Marks may overlap. The picture puts a pond over a star, and otherwise the smaller on top.
- Points are written to a hundredth of a step. An exact tie goes the way of the nearest 64-bit float,
  and a number that's a hair below 0 is written as `-0.00`.
- Labels are measured from their dots as those are written. A character is a Unicode code point, so `ë`
  and `&` count as one each. A label may still cover a dot or the caption.

### Connections
- Each child can make 10 requests a second, after a burst of 100, counting `draw`, `try`, `preview`,
  `aim`, `keep`, `watch` and `picture` together, even those that are refused for another reason.
- A child may have 8 connections. A ninth gets `error busy`, and is closed.
- Once signed in, a connection can be silent for ever, and a bad request doesn't close it. Signing in
  or finishing a line can take two minutes. It's closed if the server waits a minute for it to read.
- Wrong guesses at a token lock nobody out, since one child could use that to shut another out.
- Watching needs a token too. A projector can have its own, and gets no stretch unless it draws.
- A slow watcher skips to the latest drawing, so it sees only the last editor to move each stretch.
