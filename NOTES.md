# Notes

## Open questions
SPEC.md is a short brief, so these were decided here.

- **Who is in the club, and in what order?** The leader gives each child a token. Stretches are in
  the order of each child's first working program, and nothing reorders or removes them.
- **Who places the stars and ponds?** The leader does, in a file that's read at startup.
- **What if an edit swings someone into a pond, or off the page?** It's accepted, and the hit is
  shown. Otherwise a later child's stretch could forbid an earlier child's edit.
- **What's overlong?** A program of over 4,000 bytes, or one that takes over 5,000 commands to run.

## What must always hold
1. My stretch begins exactly where the one before it ends, facing the same way.
2. If my program is broken or too long, my last working stretch stays in place.
3. A mirror that's updated in pieces shows just what a complete redraw would.
4. Nobody else can change my commands.
5. When someone else's edit moves my stretch, only its new position and heading are sent, and I see
   whose edit it was. Nothing is sent for a stretch that hasn't changed.
6. A star or a pond counts as hit exactly when the line touches it.
7. Once I'm told that my program is in, it isn't lost.
8. My token is never sent to anyone, logged or saved.
9. Another child can't keep me out by leaving connections open.
10. When `keep` says `ok`, my edit did exactly what my `try` said. It saved the very line that I tried,
    in place of the program that I had when I tried it, even if others were editing at that moment.
11. Trying, previewing and aiming change nothing that anyone else can see, and nothing that's saved.
12. After `face N`, my pen points at heading N on the page, and is where it was.
13. Every star and pond that my page lists, outside a comment, is in the game, or the server won't start.
14. No two children's labels overlap, by README.md's measure.

## Other rules
- A `draw` or a `try` with no commands is refused. To leave a stretch empty, draw `turn 0`.
- Nobody may clear another's stretch, the leader included.
- A stale trial can still be previewed and aimed from, and neither makes it fresh. It can be kept if
  the drawing changes again so that no reason for its being stale holds.
- My program is the one that I had only if `show` gives the same text. So redrawing it in another case
  or spacing makes my trial stale, and redrawing the same text doesn't.
- A trial's line is the same only if it has exactly the same points in the same order. So one that
  would cover the same ground the other way round is stale.
- Once the last place has gone, a child with a trial but no stretch gets `error full` from `preview`.
  `aim` still answers, with or without a trial, as if there were a place at the end.
- A `draw` or a `keep` on one of a child's connections doesn't end the trial on another.
- `aim` doesn't check that a program has room for the two commands that it gives.
- Pen commands can be in either case, with spaces or tabs between them. Requests and names have to
  match exactly, and `draw`, `try`, `aim` and `show` need a space after them, not a tab.
- After `hello`, any line of over 4,096 bytes gets `error overlong`.
- A number can begin with `+` or `-`, and has to fit in 64 bits. A repeat's count can't be negative.
- The edge of a star or a pond counts as a hit, and so does a dot made by `forward 0`. A stretch that
  only turns or faces hits nothing.
- A stretch that begins with `face` still starts at the heading that the one before it ends with. If
  only that heading changes, the stretch counts as moved, though its line stays where it was.
- A mirror program that was written before `face` has to learn `@` to show a drawing that uses it.
- A mark counts once in the score, however many stretches touch it. A later edit can undo a win.
- Marks may overlap. The picture puts a pond over a star, and otherwise the smaller on top.
- Labels are measured as the picture writes their places, to a hundredth of a step. A character is a
  Unicode code point, so `ë` and `&` count as one each. A label may still cover a dot or the caption.
- A slow watcher skips to the latest drawing, so it sees only the last editor to move each stretch.
- Each child can make 10 requests a second, after a burst of 100, counting `draw`, `try`, `preview`,
  `aim`, `keep`, `watch` and `picture` together, even those that are refused for another reason.
- A child may have 8 connections, and the last edit wins. A ninth gets `error busy`, and is closed.
- Once signed in, a connection can be silent for ever, and a bad request doesn't close it. Signing in
  or finishing a line can take two minutes. It's closed if the server waits a minute for it to read.
- Wrong guesses at a token aren't limited, since one child could use a lockout to shut another out.
- Watching needs a token too. A projector can have its own, and gets no stretch unless it draws.
- A stretch belongs to a name, so it outlasts a change of token, and stays if its child is dropped
  from TOKENS. To begin a new drawing, use a new DATA folder.
- Only a carriage return or a line feed ends a page's comment. A form feed or U+2028 is part of it.
- Restarting with another page keeps the drawing, and finds its hits again.
- The server won't start if its page has a mistake or no star, if a name isn't one printable word
  of up to 40 bytes, if a token isn't one word of 16 to 1,000 bytes, or if two children have the
  same name or the same token.
