# Notes

## Open questions
SPEC.md is a short brief, so these were decided here.

- **Who is in the club, and in what order?** The leader gives each child a token. Stretches are in
  the order of each child's first working program, and nothing reorders or removes them.
- **Who places the stars and ponds?** The leader does, in a file that's read at startup.
- **What if an edit swings someone into a pond, or off the page?** It's accepted, and the hit is
  shown. Otherwise a later child's stretch could forbid an earlier child's edit.
- **What's overlong?** A program of over 4,000 bytes, or one that takes over 5,000 commands to run.

## What must always hold
1. My stretch begins exactly where the one before it ends, facing the same way.
2. If my program is broken or too long, my last working stretch stays in place.
3. A mirror that's updated in pieces shows just what a complete redraw would.
4. Nobody else can change my commands.
5. When someone else's edit moves my stretch, only its new position and heading are sent, and I see
   whose edit it was.
6. A star or a pond counts as hit exactly when the line touches it.
7. Once I'm told that my program is in, it isn't lost.
