# Reviews

## 2027-01-07, after `face` was added
**No bug was found.**

### What was tried
All of this was against the built server.

- **The rules:** 8,000 random requests on 40 pages, with `face` in repeats and at any 64-bit heading.
  Replies, previews, a mirror and the picture after a restart all matched a separate, exact turtle.
- **Edges:** the limits on bytes, commands, lines and places, repeats nested 399 deep, odd numbers,
  blanks and bytes, half-sent lines, half-closed connections, and odd pages and TOKENS.
- **Callers:** strangers, a repeated `keep`, 16 keeps at once, a watcher that stops reading, the
  two-minute limits, and one child's floods, which held up another's edit by 0.6 s or so at worst.
- **Saving:** 25 stops and kills while 12 children edited, which lost no confirmed edit. Also a second
  server on one folder, a link to it, a folder replaced while in use, and files cut short or damaged.
- **The largest drawing,** with 256 watchers: a swing or a restart took about 0.3 s, and memory peaked
  at 100 MB.
- **The build from before `face`:** its data opens, and a session without `face` gives the same lines.

### For the owner to decide
README.md or NOTES.md allows each of these, but each could hurt a user.

1. **`keep` can save a line that isn't the one that was previewed.** Ann draws `turn 0`. Bo tries
   `repeat 4 [forward 60 turn 90] face 90 forward 50`, and previews a square above his road. Ann draws
   `turn 180`. Bo's `keep` gives `ok`, and the square is below the road. Should a trial be stale once
   its start has changed?
2. **A mirror that was written before `face` can't read a drawing that uses it.** Once any child draws
   `face 0 forward 150`, every watcher gets `@0 @0:150` where it expects numbers, with no warning.
   Does the club have such a mirror?
3. **A trial can overwrite newer work.** Ann tries `forward 3`, draws something long on a second
   connection, and sends `keep` on the first. It gives `ok`, and the long program can't be got back.
   Should her `draw` end her other trials?
4. **One child can spoil the drawing, and the leader can't clear their stretch.** A first stretch of
   `forward 1000` carries the next child off the page. Dropping a child from TOKENS leaves their stretch,
   and doesn't free their place, so a new child still gets `error full` if 64 have ever drawn. The leader
   can redraw a stretch by giving its name a new token, but only a new DATA folder frees a place.
5. **Guesses at a token aren't limited.** One caller made 12,000 a second. That's harmless if tokens are
   random, but the server also takes ones like README.md's `ann-0123456789abcdef`, from which Ann could
   guess Bo's.
6. **`aim` can advise what can't be drawn.** After `try repeat 2500 [face 0]`, it gives
   `turn 0 forward 150`, and adding that gets `error overlong`. Nothing is lost.
