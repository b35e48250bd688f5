# One Long Turtle Drawing

This is a TCP server that lets a school coding club draw one long line together. Each child writes a
short program of pen commands, which draws their *stretch* of the line. A stretch starts where the
previous child's ends, so when one child edits theirs, all the later ones swing with it. The page has
stars and ponds on it, and the club wins when the line passes through every star and touches no pond.

A club leader needs the next three sections. The rest is for someone who's writing a client, or
changing the server.

## Pen commands
The page is 800 by 600 steps, with y upward. The first stretch starts in its middle, at 0 0, facing up.

| Command | What it does |
|-|-|
| `forward N` | Draws N steps, up to 1000. A negative N goes backward. |
| `turn N` | Turns N degrees to the right. A negative N turns left. |
| `face N` | Points the pen at heading N, whichever way it was facing: 0 is up, 90 right, 180 down and 270 left. N wraps round, so -270 and 450 both mean 90. |
| `repeat N [ … ]` | Runs the commands in the brackets N times. Repeats can nest. |

`face` doesn't move the pen, or draw or hit anything. What comes after it, in later stretches too,
goes on from that heading. So `face 90 forward 50` is a level road, which an earlier child's edit can
slide but can't tilt.

**A program goes on one line.** Each line is a request of its own. So if a child pastes a `draw` that
has several lines, the first replaces their old program, and the rest are refused. There's no undo.

Numbers are whole. A program can have 4,000 bytes and run 5,000 commands, where each time round a
repeat counts as one too. A drawing has room for 64 stretches, and a page for 64 stars and ponds.

## Run a session
This example has two children, Ann and Bo, and you can follow it on one computer. You need `stet`,
`openssl` and `nc`. Open each terminal in this project's folder.

### 1. Start the server
Build the server, make an empty folder for the club, and give each child a random *token*, which is
their password. Nothing limits how fast someone can guess a token, so don't make them up.

```sh
stet build
mkdir -m 700 run
cd run
openssl rand -hex 16 > ann.token
openssl rand -hex 16 > bo.token
```

Write a page, with a line for each star and pond.

```sh
cat > club.page <<'END'
# The numbers are x, y and the radius.
star   0 150 15
star 120 150 15
pond  60 100 20
END
```

Now start the server, and leave it running. It warns that it has no data yet and no backup, which is
expected, and then prints `listening on` and its address.

```sh
TOKENS="ann:$(cat ann.token),bo:$(cat bo.token)" ../tmp/main --listen 127.0.0.1:9000 --page club.page
```

### 2. Sign in
A child signs in by sending `hello` and their token. Ann does that in a second terminal, and is
answered with `ok ann`.

```sh
(echo "hello $(cat run/ann.token)"; cat) | nc 127.0.0.1 9000
```

Bo does the same in a third terminal, and is answered with `ok bo`.

```sh
(echo "hello $(cat run/bo.token)"; cat) | nc 127.0.0.1 9000
```

### 3. Draw
Below, Ann types what follows `ann>`, and Bo types what follows `bo>`. The other lines come from the
server. Ann draws first, so hers is the first stretch.

```text
ann> draw forward 100
ok
```

Bo goes on from there to the first star. Then he asks to watch, and is sent the whole drawing. Its last
line says that the club has hit one of the two stars, and no ponds.

```text
bo> draw forward 50
ok
bo> watch
ok
page 800 600
star 1 0 150 15
star 2 120 150 15
pond 3 60 100 20
stretch 1 0 0 0 ann ann 0 0:100
stretch 2 0 100 0 bo bo 0 0:50
hits 2 1
score 1 2 0 playing
```

Next Ann adds a turn. She has to type her whole program again, since `draw` replaces it.

```text
ann> draw forward 100 turn 90
ok
```

That swings Bo off his star and into the pond. Without typing anything, he sees that Ann has moved him.

```text
stretch 1 0 0 0 ann ann 90 0:100
move 2 0 100 90 ann
hits 2 3
score 0 2 1 playing
```

### 4. Try an edit first
This time Ann uses `try`, which tells her what an edit would do without anyone else seeing it. She asks
`aim` for the way to the second star, tries that too, and keeps the result.

```text
ann> try forward 150
ok score 1 2 0 playing; end 0 150 0; moves 1; +star 1 ann; -pond 3 bo
ann> aim 2
ok turn 90 forward 120
ann> try forward 150 turn 90 forward 120
ok score 2 2 0 won; end 120 150 90; moves 1; +star 1 ann; +star 2 ann; -pond 3 bo
ann> keep
ok
```

Only now does Bo see a change, and the club has won.

```text
stretch 1 0 0 0 ann ann 90 0:150 90:120
hits 1 1 2
move 2 120 150 90 ann
hits 2 2
score 2 2 0 won
```

### 5. Save the picture
Run this in a fourth terminal, and then open `run/club.svg` in a web browser.

```sh
printf 'hello %s\npicture\nbye\n' "$(cat run/ann.token)" | nc 127.0.0.1 9000 | grep -o '<svg.*' > run/club.svg
```

To finish, press Ctrl-C in the other three terminals. The drawing is already saved, and will be there
when you next start the server in `run/`.

## Set up your own club
- **Children.** `TOKENS` has a `name:token` pair for each child, with commas between the pairs. A name
  is one printable word of up to 40 bytes, a token is one word of 16 to 1,000 bytes, and no two children
  can share either. A pair can't have a second colon, so for a token with a colon, use the JSON form,
  `TOKENS='{"TOKEN":"NAME"}'`.
- **The page.** Each line of the file is `star X Y RADIUS` or `pond X Y RADIUS`, in whole steps, and
  there has to be a star. A comment runs from `#` to the end of its line. Only a carriage return, a line
  feed, or the two in that order end a line. Without `--page`, the club draws on the built-in page,
  [src/meadow.page](src/meadow.page).
- **Mistakes.** The server won't start if `TOKENS` or the page has a mistake, and it says what's wrong.
- **Saved work.** Programs are saved in `data/`, inside the folder where you start the server, or else
  in the folder that `DATA` names. To begin a new drawing, use a new folder.
- **Other computers.** In place of `127.0.0.1`, use your computer's address on the club's network. A
  child can then run `nc ADDRESS 9000`, and type `hello` and their token. Nothing is encrypted, so only
  listen on a network that you trust.

## The protocol
### Requests
A request is a line of UTF-8, and gets one line that begins with `ok` or with `error WORD`.

| Request | Reply |
|-|-|
| `hello TOKEN` | `ok NAME`. This has to come first, and an error closes the connection. |
| `draw COMMANDS` | `ok`, once your program has been replaced and saved. Your first goes at the end. |
| `try COMMANDS` | `ok score …; end X Y HEADING; moves N`, and any marks gained or lost. It says what `draw` would do now, and refuses what `draw` would. |
| `preview` | `ok SVG`, which is the picture as it would be if your trial were drawn now. |
| `aim M` | `ok turn T forward D`, which are the commands to add to reach star M. |
| `keep` | `ok`, once your trial has been drawn and saved. It's `error full` if the last place has gone, or else `error stale` if your trial is stale. |
| `show`, `show NAME` | `ok COMMANDS`, which is your working program or someone else's. |
| `watch` | `ok`, then a complete redraw, and from then on updates between the replies. |
| `picture` | `ok SVG` |
| `bye` | `ok`, and the connection closes. |

The error words are `hello`, `token`, `request`, `broken`, `overlong`, `full`, `missing`, `stale`,
`busy`, `unsaved` and `unsure`, and a reason for people follows. An error changes nothing, except that
after `unsure` the program may have been saved.

### Trials
Your *trial* is the last `try` that got `ok` on this connection. It's never saved, and it ends when
the connection closes, or its `draw` or `keep` gets `ok`. With no trial, `preview` and `keep` get
`error missing`. A trial is *stale* while any of these holds:
- Trying it now would give another reply than you got.
- Your working program, as `show` gives it, isn't the one that you had when you tried, or you had none
  then and have one now.
- Any point of your line would differ from when you tried it. Your starting heading alone may differ.

In the reply to `try`, the score and your stretch's end are written as in updates, and `moves` counts
the other stretches whose start would change in position or heading. Then, in order of number, comes
each mark that the club would begin or cease to hit, as in `; -star 1 bo; +pond 6 bo`. The name is the
owner of the first stretch that would touch it, or for `-`, that touches it now.

`aim` starts where your trial would now end, or else where your stretch ends, or else where a new one
would begin. Of all whole T from -179 to 180 and D from 0 to 1000, it gives the pair that ends nearest
the star's center. Ties go to the smaller D, then the smaller turn, then a right turn. It adds
`; pond N` for each pond that the stroke would touch, in order of number, and then `; misses` if it
wouldn't touch the star. Anything but a star's number, as `watch` writes it, gets `error missing`.

### Updates
A *mirror* is a client's copy of the drawing, which it builds from the lines that follow `watch`. A
*mark* is a star or a pond.

| Update | What a mirror does |
|-|-|
| `page WIDTH HEIGHT` | Forgets everything. A complete redraw begins with this. |
| `star M X Y RADIUS`, `pond M X Y RADIUS` | Adds mark number M, which is a disc. |
| `stretch N X Y HEADING BY OWNER TURN H:LENGTH …` | Adds or replaces stretch N, with no hits. |
| `move N X Y HEADING BY` | Gives stretch N a new start, and keeps its strokes, TURN and hits. |
| `hits N M …` | Replaces the list of marks that stretch N touches. |
| `score STARS_HIT STARS PONDS_HIT playing` or `… won` | Ends a batch. The mirror is whole, and can be shown. |

`X Y HEADING` is where a stretch starts, in exact decimals and in degrees clockwise from up. `BY` is
the child whose edit last moved it, or its owner if none has. Each `H:LENGTH` is a stroke, which adds
LENGTH times the sine of HEADING + H to x, and LENGTH times the cosine to y. Round the sine and the
cosine to six places first, and your points will be exactly the server's. The stretch ends facing
HEADING + TURN.

An H or a TURN that begins with `@` is a heading on the page, so don't add HEADING to it. The stroke
`@90:50` goes 50 steps to the right, wherever a `move` puts its stretch. They're written that way once
the stretch has run a `face`, so `forward 20 face 90 forward 50 turn 10` has a TURN of `@100`, and the
strokes `0:20 @90:50`.

### The picture
Each stretch has a dot where it starts, and a label beside it. A label counts as a box that's 14 steps
high, and 8 wide for each character. One that would overlap an earlier stretch's moves straight down,
just far enough to clear them all. That width is an estimate, so wide letters can still run together,
and a tall stack can run off the page.

## What's proved
The compiler proves each statement in this section for every input. They're about the answers that the
server works out, and the steps around them are listed under "What's only tested". To check it all, run
`stet prove --thorough` and then `stet test --thorough --scripts`.

**Signing in**
- A token of under 16 bytes signs nobody in, and a child only gets the name that goes with their token.

**Programs**
- A program is refused as broken or overlong exactly when it breaks the rules under "Pen commands".
  [src/meaning.stet](src/meaning.stet) has them in full.
- Wherever a program starts, its line and its end are those of a turtle that obeys its commands one
  by one. So after `face N`, the pen points at heading N on the page, and is where it was.
- A refused program changes nothing. The drawing takes every working one that reaches it, unless it has
  no room, or the program is a stale trial.

**The drawing**
- Each stretch begins exactly where the previous one ends, facing the same way. Its points are those
  that a mirror works out from its start and its strokes.
- An edit replaces the editor's program, and changes nobody else's program or place in the order.
- You're named as the mover of just those stretches whose start your edit moves or turns.
- A stretch's hits are exactly the stars and ponds that its line touches, where it now lies. The score
  counts each once, and the club wins exactly when every star is hit and no pond is.

**Trials**
- The score, end, moves and marks that are worked out for a trial are exactly those that `draw` would
  give. The drawing that's worked out for a preview is the one that `draw` would make.
- When `keep` says `ok`, it drew your trial's program, whatever edits came between: with exactly the
  score, end, moves and marks that `try` told you, along the very line that you tried, and in place of
  the program that you had then. A trial is only stale if one of those would differ. Nothing else is
  promised, so other children's stretches may differ from your preview.
- `try`, `preview` and `aim` change neither what's saved nor the drawing that everyone sees.
- Given a start and a star, no turn and stroke in range end nearer the star than `aim`'s, and ties go
  as described above.

**Saving**
- An edit gets `ok` exactly when the store has confirmed that it's saved.
- From what was saved, a restart traces the same drawing, or on another page the same stretches.

**Every change to the saved data, even by code that's added later**
- Each change is made in someone's name. It can only write that child's program, and only put a move
  down to them.
- No stretch is removed or reordered, and the server's drawing has exactly the saved programs, order
  and movers. This assumes that only the server has ever written its data.

**Mirrors**
- A mirror that applies the `stretch`, `move` and `hits` updates has the same stretches as a complete
  redraw, however many edits it missed.
- Those updates tell it nothing that it already has. So a stretch that has only moved gets just a
  `move`, even if it has a `face`, and its hits if those changed. An unchanged one gets nothing.

**Labels**
- Given each label's usual place and its number of characters, no two labels' boxes overlap, and each
  only moves straight down, just far enough to clear the earlier ones.

The proofs assume that the store's tables work as their authors say, and don't cover a request that
panics, as one would if a number overflowed.

## What's checked as it runs
- The store refuses a change that writes another child's program, removes or reorders a stretch, or
  names the wrong mover, although it's proved that none does.
- Arithmetic is checked for overflow, and nested repeats for their depth. An edit that failed such a
  check wouldn't be saved.

## What's only tested
Nothing in this section is proved. Each statement has held on the inputs that the tests try.

**Starting and signing in**
- The page and TOKENS are read as described, and a slip between two pairs stops the server.
- In a club that's accepted, each child can sign in and has a stretch of their own.
- No reply depends on what a token is, and no token is logged or saved.

**Requests and replies**
- A request's line is read, and passed to the right code with the current drawing. The answer is turned
  into the right reply or update, and sent. A script checks the whole way from a request to a mirror, by
  making random edits and trials, spoiling many, and comparing the results with a turtle of its own.
- The table of sines sends each heading the right way, so that 90 is to the right.
- The error for a broken program gives the right column.

**Trials**
- Your trial is your last working `try`, on this connection alone.
- `aim` starts from the right place, takes the right star, and is right about ponds and `misses`.

**Saving**
- Your edits are made in your name, and the last one from any of your connections wins.
- The store brings back what was saved, so a confirmed edit survives a crash, a power loss or a full
  disk. An edit that's refused as `unsaved` changes nothing.
- A stretch outlasts a change of token, and its child's being dropped from TOKENS.

**Mirrors and pictures**
- A mirror gets the right stars, ponds and score, and the server notices when updates are due.
- The SVG shows the drawing. That includes finding each label's usual place, counting its characters
  and writing it out.

**Limits**
- A request is refused as `busy` once its child has used up their allowance.
- A crowd of waiting connections, a child's or a stranger's, keeps no other child out.
- A slow watcher holds nobody up, and when children edit at once, every edit goes in.
- The server handles the largest drawing that the limits allow.
