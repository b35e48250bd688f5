# One Long Turtle Drawing

A TCP server for a coding club's drawing. Each child owns a stretch of `forward`, `turn` and `repeat`
commands, which starts where the previous child's ends, so every edit swings the rest. The club wins
when the line passes through every star and touches no pond.

## Run it
Give each child a name and a secret token, such as one from `openssl rand -hex 16`.

    stet build
    TOKENS=ann:ann-0123456789abcdef,bo:bo-0123456789abcdef tmp/main --listen 127.0.0.1:9000

Programs are saved in `data/`, or in the folder that `DATA` names. Nothing is encrypted, so only
listen on a network that you trust. For stars and ponds of your own, add `--page FILE`, with a file
like [src/meadow.page](src/meadow.page).

A child can play with `nc 127.0.0.1 9000`. Here Bo types the lines marked `>`, while Ann draws
`forward 100` and then `forward 100 turn 60`:

    > hello bo-0123456789abcdef
    ok bo
    > draw forward 50 repeat 2 [turn 90 forward 10]
    ok
    > watch
    ok
    page 800 600
    star 1 0 150 15
    …
    stretch 1 0 0 0 ann ann 0 0:100
    stretch 2 0 100 0 bo bo 180 0:50 90:10 180:10
    hits 2 1
    score 1 5 0 playing
    stretch 1 0 0 0 ann ann 60 0:100
    move 2 0 100 60 ann
    hits 2
    score 0 5 0 playing

To save the picture:

    printf 'hello bo-0123456789abcdef\npicture\nbye\n' | nc 127.0.0.1 9000 | grep -o '<svg.*' > club.svg

## Pen commands
The page is 800 by 600 steps, with y upward. The first stretch starts in its middle, at 0 0, facing up.

| Command | What it does |
|-|-|
| `forward N` | Draws N steps, up to 1000. A negative N goes backward. |
| `turn N` | Turns N degrees to the right. A negative N turns left. |
| `repeat N [ … ]` | Runs the commands in the brackets N times. Repeats can nest. |

Numbers are whole. A program can have 4,000 bytes and run 5,000 commands, where each time round a
repeat counts as one too. A drawing has room for 64 stretches, and a page for 64 stars and ponds.

## The protocol
A request is a line of UTF-8, and gets one line that begins with `ok` or with `error WORD`.

| Request | Reply |
|-|-|
| `hello TOKEN` | `ok NAME`. This has to come first, and an error closes the connection. |
| `draw COMMANDS` | `ok`, once your program has been replaced and saved. Your first goes at the end. |
| `show`, `show NAME` | `ok COMMANDS`, which is your working program or someone else's. |
| `watch` | `ok`, then a complete redraw, and from then on updates between the replies. |
| `picture` | `ok SVG` |
| `bye` | `ok`, and the connection closes. |

The error words are `hello`, `token`, `request`, `broken`, `overlong`, `full`, `missing`, `busy`,
`unsaved` and `unsure`, and a reason for people follows. An error changes nothing, except that after
`unsure` the program may have been saved.

| Update | What a mirror does |
|-|-|
| `page WIDTH HEIGHT` | Forgets everything. A complete redraw begins with this. |
| `star M X Y RADIUS`, `pond M X Y RADIUS` | Adds mark number M, which is a disc. |
| `stretch N X Y HEADING BY OWNER TURN H:LENGTH …` | Adds or replaces stretch N, with no hits. |
| `move N X Y HEADING BY` | Gives stretch N a new start, and keeps its shape and hits. |
| `hits N M …` | Replaces the list of marks that stretch N touches. |
| `score STARS_HIT STARS PONDS_HIT playing` or `… won` | Ends a batch. The mirror is whole, and can be shown. |

`X Y HEADING` is where a stretch starts, in exact decimals and in degrees clockwise from up. `BY` is
the child whose edit last moved it, or its owner if none has. Each `H:LENGTH` is a stroke, which adds
LENGTH times the sine of HEADING + H to x, and LENGTH times the cosine to y. Round the sine and the
cosine to six places first, and your points will be exactly the server's. The stretch ends facing
HEADING + TURN.

## What's proved
- Each stretch begins exactly where the previous one ends, facing the same way.
- A program that's refused changes nothing.
- An edit replaces the editor's program, and changes nobody else's program or place in the order.
- Of the stretches already there, an edit puts its editor's name on just those whose start it moves.
- A mirror that applies the updates is the same as a complete redraw, however many edits it missed,
  and it isn't sent the shape of an unchanged stretch again.
- A stretch's hits are exactly the stars and ponds that some point of its line is on, where it now
  lies. The club wins exactly when every star is hit and no pond is.

## What's only tested
- Which programs are broken or overlong, what shape the others make, and where a stroke ends. A script
  compares these with one plain turtle that runs every child's program in turn.
- That a token signs in the right child, and that their requests reach the proved code.
- Writing the updates as lines, and sending them to slow watchers and to children who edit at once.
- That a confirmed edit survives a crash, a power loss or a full disk, and comes back the same.
- The SVG, the counts in the score, reading a page, and the largest drawing that the limits allow.

Overflow is checked at run time, and the proofs are about calls that pass those checks.
