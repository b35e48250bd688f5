# Reviews

## 2027-01-07, after `face` was added
**No bug was found.**

### What was tried
All of this was against the built server.

- **The rules:** 8,000 random requests on 40 pages, with `face` in repeats and at any 64-bit heading.
  Replies, previews, a mirror and the picture after a restart all matched a separate, exact turtle.
- **Edges:** the limits on bytes, commands, lines and places, repeats nested 399 deep, odd numbers,
  blanks and bytes, half-sent lines, half-closed connections, and odd pages and TOKENS.
- **Callers:** strangers, a repeated `keep`, 16 keeps at once, a watcher that stops reading, the
  two-minute limits, and one child's floods, which held up another's edit by 0.6 s or so at worst.
- **Saving:** 25 stops and kills while 12 children edited, which lost no confirmed edit. Also a second
  server on one folder, a link to it, a folder replaced while in use, and files cut short or damaged.
- **The largest drawing,** with 256 watchers: a swing or a restart took about 0.3 s, and memory peaked
  at 100 MB.
- **The build from before `face`:** its data opens, and a session without `face` gives the same lines.

### For the owner to decide
README.md or NOTES.md allows each of these, but each could hurt a user.

1. **`keep` can save a line that isn't the one that was previewed.** Ann draws `turn 0`. Bo tries
   `repeat 4 [forward 60 turn 90] face 90 forward 50`, and previews a square above his road. Ann draws
   `turn 180`. Bo's `keep` gives `ok`, and the square is below the road. Should a trial be stale once
   its start has changed?
2. **A mirror that was written before `face` can't read a drawing that uses it.** Once any child draws
   `face 0 forward 150`, every watcher gets `@0 @0:150` where it expects numbers, with no warning.
   Does the club have such a mirror?
3. **A trial can overwrite newer work.** Ann tries `forward 3`, draws something long on a second
   connection, and sends `keep` on the first. It gives `ok`, and the long program can't be got back.
   Should her `draw` end her other trials?
4. **One child can spoil the drawing, and the leader can't clear their stretch.** A first stretch of
   `forward 1000` carries the next child off the page. Dropping a child from TOKENS leaves their stretch,
   and doesn't free their place, so a new child still gets `error full` if 64 have ever drawn. The leader
   can redraw a stretch by giving its name a new token, but only a new DATA folder frees a place.
5. **Guesses at a token aren't limited.** One caller made 12,000 a second. That's harmless if tokens are
   random, but the server also takes ones like README.md's `ann-0123456789abcdef`, from which Ann could
   guess Bo's.
6. **`aim` can advise what can't be drawn.** After `try repeat 2500 [face 0]`, it gives
   `turn 0 forward 150`, and adding that gets `error overlong`. Nothing is lost.

## 2027-01-08, a second look at the same code
**No bug was found.**

### What was tried
All of this was against the built server, where the first review hadn't looked.

- **A failing disk:** writes with no space, syncs that fail or take 3 s, and a rollback that fails,
  while 12 children drew and kept. No confirmed edit was lost, and no refused one reached a watcher.
- **A long session:** 77,000 edits by 64 children in four minutes, and then a kill. Memory peaked at
  22 MB, and the data stayed at a few MB. A watcher that never spoke matched a redraw and the restart.
- **Crowds that keep sending:** 1,100 connections that trickle bytes after `bye`, a bad first line or
  `error busy`, or that never read their replies. Another child always got in, within 1.2 s.
- **Other builds:** data from the first two releases gives the same drawing. They won't start on data
  with a `face`, and leave it unharmed. A second server that takes over a running one loses nothing.
- **Odd text:** pages with a byte order mark, CRLF or UTF-16, 26 more forms of TOKENS, backspaces and
  telnet's bytes in a request, and 444 unclosed repeats. Nothing panicked.
- **Also:** peers that vanish, 64 of the largest pictures at once in as little as 64 MB, a paused
  server, and a win on the built-in page.
- **Not tried:** a real power loss, or seeing the SVG rendered. Only its text was read.

### For the owner to decide
None of these breaks a written rule, but each could hurt a user.

1. **The picture prints names on top of each other after a closed shape.** Ann draws
   `repeat 4 [forward 100 turn 90]`, Bo draws `forward 50`, and Ann adds `turn 45`. The labels `ann` and
   `bo (moved by ann)` have the very same position, and his dot covers hers. Squares and circles are
   what children often draw. Should labels that share a start be stacked?
2. **A program pasted on several lines replaces a child's work with its first line.** `draw forward 50`
   gets `ok`, and the lines after it get `error request`. The earlier program can't be got back, as
   with any `draw`. Should there be an undo?
3. **Dead connections can shut their own child out.** With 8 that had vanished without closing, as when
   Wi-Fi drops, `hello` was refused for 3 minutes. If they were watching, and had been sent an update,
   it was nearly 16. Should a ninth connection replace the oldest?
4. **A wrong separator in TOKENS isn't noticed.** With `ann:TOKEN;bo:TOKEN` the server starts with no
   warning about it, and both children get `error token`. All that follows `ann:` is one token.
5. **With little memory, a client that closes its sending side can miss its picture.** With
   `STET_MEMORY=512M`, 16 of them asked for the largest drawing at once, and 10 got
   `error busy the server has too many connections`. Clients that stayed open all got theirs. This is
   the listener's way of holding callers off, but README.md's `grep` would hide the error, and leave
   club.svg empty.
