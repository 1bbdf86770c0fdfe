# Portrait Room Setup Sheet

Choose framing, lens and backdrop for the room you've been given, and get the distances to tape on
the floor.

1. Enter the room's length, width and ceiling, in metres or in feet and inches.
2. Choose framing, lens, backdrop width and the gap behind the sitter, in any order. Until you've
   chosen all four, the plan fills the rest with suggestions, and the sheet is stamped as a draft.
3. A striped option is unavailable, and says why and by how much. Press it to see the trouble drawn,
   and what you could trade to have it.
4. Print the plan and the sheet, or copy a link to open on your phone. The browser also keeps them.

It's a web page with no server, written in Stet. Stet's pages are experimental, and this one has
only been tried in Chromium.

    stet run --watch                  # serves the page
    stet prove --thorough             # proves the claims
    stet test --thorough --scripts    # runs the tests, some of which need Chromium
    stet release                      # writes the site to site/dist

## What "fits" means

The camera is full frame and level, and its lens is treated as a pinhole. A real lens frames a
little differently, most of all up close. The room is an empty box, with the kit on its centre line.
Lights aren't allowed for, and the shadow in the camera view is only an impression.

| A setup needs | Or the page says |
|-|-|
| 30 cm behind the paper, the gap, the camera's distance, and 70 cm to stand in | Room too short |
| The paper's width, and 30 cm on each side for the stands | Room too narrow |
| Paper 5 cm above the top of the picture, and 10 cm above that | Ceiling too low |
| Paper 5 cm past each side of the picture | Paper too narrow |
| 80 cm between the camera and the sitter | Camera too close |

Lengths are kept in whole centimetres, and each side of a room is from 1 to 50 m. What you type is
rounded down. In feet, marks are shown to the nearest inch, and shortfalls are rounded up.

## The rules

**An option is available exactly when some complete setup still fits with it.** That setup has to
keep her choices in the other three parts, so one lens never rules out another.

- Proved: this rule, for every room and all choices, against a separate statement of what fits. A
  setup that fits leaves her space to stand, and keeps the sides and top of the picture on the paper.
  Where the floor is in the picture, the paper is pulled out far enough to cover it.
- Proved: an unavailable option has at least one reason, each with a shortfall above zero. A setup's
  shortfalls in the room's length, width and height are exact to the centimetre.
- While parts are open, the reasons are those of the setup that misses by the fewest centimetres in
  all, preferring one that only lacks space. That the search finds such a setup is proved.
- Only tested: the kit's numbers, the size of the other two shortfalls, and the words on each option.

**The page never silently changes a choice.**

- Proved: resizing or turning the room, accepting suggestions, and choosing or reopening another
  part all leave a choice as it was. Choosing an unavailable option changes nothing.
- Only tested: that each control asks for the right change, Undo, saving, and that a link asks before
  it replaces a saved sheet. Tabs share one sheet, and each says when another has changed it.

**Shrinking the room marks the conflict, and offers a way out.** That may be to use the other wall,
to swap some choices or to get a larger room.

- Proved: there's a conflict exactly when no complete setup fits her choices. There's always at least
  one way out, and each leads to choices that fit and leaves open parts open.
- Only tested: that the offers change as little as they can, that each button names all that it
  changes, and that a trade for an unavailable option keeps that option.

**The drawing and the tape measurements always agree.** Both are made from one list of marks.

- Proved: each mark on that list is at the distance that was checked for fit. The sitter's mark
  leaves the chosen gap, and the camera's is on the nearest centimetre that takes in the framing.
- Only tested: all that's drawn and printed, and the writing and reading of lengths. Page tests
  measure the plan against its own walls, as a ruler would, and compare that with the sheet.

## The code

In site/src, rules/ has the kit, the geometry and the search, with their claims and no page in them.
job.stet has the state, and controls/, drawings/ and sheet/ have the views. To use your own kit and
clearances, edit rules/kit.stet and rules/layout.stet. If a list no longer has six options, the
numbering in rules/search.stet has to follow.

The page uses Stet's look, icons, dialog, toasts, tooltips, shortcuts, data_table, zoomable and undo.
It leaves out tabs, since the three drawings are meant to be seen together, and it doesn't put the
options in a popup, since their reasons have to stay in sight.
