# Notes

## Open questions
SPEC.md is a short brief, so these were decided here.

- **Who is in the club, and in what order?** The leader gives each child a token. Stretches are in
  the order of each child's first working program, and nothing reorders or removes them.
- **Who places the stars and ponds?** The leader does, in a file that's read at startup.
- **What if an edit swings someone into a pond, or off the page?** It's accepted, and the hit is
  shown. Otherwise a later child's stretch could forbid an earlier child's edit.
- **What's overlong?** A program of over 4,000 bytes, or one that takes over 5,000 commands to run.
- **Are long tokens all right for children?** They need 16 bytes, and wrong guesses aren't limited.
  Short PINs would need a lockout, with which one child could shut another out.
- **Are 8 connections for each child enough?** The limit stops one child from taking them all.
- **Should the leader be able to clear a stretch?** Nobody can. The way round is to give that name a
  new token, restart and draw `turn 0`, but it keeps one of the 64 places.

## What must always hold
1. My stretch begins exactly where the one before it ends, facing the same way.
2. If my program is broken or too long, my last working stretch stays in place.
3. A mirror that's updated in pieces shows just what a complete redraw would.
4. Nobody else can change my commands.
5. When someone else's edit moves my stretch, only its new position and heading are sent, and I see
   whose edit it was. Nothing is sent for a stretch that hasn't changed.
6. A star or a pond counts as hit exactly when the line touches it.
7. Once I'm told that my program is in, it isn't lost.
8. My token is never sent to anyone, logged or saved.
9. Another child can't keep me out by leaving connections open.

## Other rules
- A `draw` with no commands is refused. To leave a stretch empty, draw `turn 0`.
- Pen commands can be in either case, with spaces or tabs between them. Requests and names have to
  match exactly, and `draw` and `show` need a space after them, not a tab.
- After `hello`, any line of over 4,096 bytes gets `error overlong`.
- A number can begin with `+` or `-`, and has to fit in 64 bits. A repeat's count can't be negative.
- The edge of a star or a pond counts as a hit, and so does a dot made by `forward 0`. A stretch that
  only turns hits nothing.
- A mark counts once in the score, however many stretches touch it. A later edit can undo a win.
- Marks may overlap. The picture puts a pond over a star, and otherwise the smaller on top.
- A slow watcher skips to the latest drawing, so it sees only the last editor to move each stretch.
- Each child can make 10 `draw`, `watch` and `picture` requests a second, after a burst of 100.
- A child may have 8 connections, and the last edit wins. A ninth gets `error busy`, and is closed.
- Once signed in, a connection can be silent for ever, and a bad request doesn't close it. Signing in
  or finishing a line can take two minutes. It's closed if the server waits a minute for it to read.
- Watching needs a token too. A projector can have its own, and gets no stretch unless it draws.
- A stretch belongs to a name, so it outlasts a change of token, and stays if its child is dropped
  from TOKENS. To begin a new drawing, use a new DATA folder.
- Restarting with another page keeps the drawing, and finds its hits again.
- The server won't start if its page has a mistake or no star, if a name isn't one printable word
  of up to 40 bytes, if a token isn't one word of 16 to 1,000 bytes, or if two children have the
  same name or the same token.
