# Portrait Room Setup Sheet

Choose framing, lens and backdrop for the room you've been given, and get the distances to tape on
the floor.

1. Enter the room's length, width and ceiling, in metres or in feet and inches. Open "My kit" to
   put in your own camera, lenses and rolls.
2. Choose framing, lens, backdrop width and the gap behind the sitter, in any order. Until you've
   chosen all four, the plan fills the rest with suggestions, and the sheet is stamped as a draft.
3. A striped option is unavailable, and says why and by how much. Press it to see the trouble drawn,
   and what you could trade to have it.
4. Print the plan and the sheet, or copy a link to open on your phone. The browser also keeps them.

It's a web page with no server, written in Stet. Stet's pages are experimental, and this one has
only been tried in Chromium.

    stet run --watch                  # serves the page
    stet prove --thorough             # proves the claims
    stet test --thorough --scripts    # runs the tests, which need Chromium and Python
    stet release                      # writes the site to site/dist

## Limits

- **Rooms are kept in whole centimetres, and in feet are shown to the nearest inch.** So a setup
  that needs 4.60 m fits a room that's shown as 15 ft 1 in, but is "1 in too short" if she types
  that. Advice is rounded up, and asks for 15 ft 2 in.
- **The crossbar's height is shown to the nearest inch too.** It can read half an inch low, within
  its 5 cm margin.
- **So is a roll's width.** A 1.36 m roll is shown as 4 ft 6 in, but typing that adds one of 1.37 m.
  If she had chosen the first and removed it, a swap between the two gives both in metres.
- **A browser keeps one sheet,** so planning a second room replaces the first, even in another tab.
  Undo doesn't outlast that, a link or a reload. She can keep a link.
- **Of two tabs' saves within a few milliseconds, one may be lost,** since a browser has no lock on
  its storage. The tab that loses says that the sheet was changed in another.
- **The page as it was before My kit can't read a newer sheet or link** that has a lens or a roll
  chosen, and drops the kit from any other. So reload a tab that's been open since then.
- **A link that's opened just after the browser has crashed may need opening again.**
- **A link brings its own kit,** and Undo doesn't bring hers back.
- **A typed side counts once she presses Enter or leaves the field,** and "15.9" in feet is a decimal.
- **The page has to be served from the top of its site.**

## My kit

The page plans only with the kit that she owns, which starts as a sample. The kit is part of the
sheet, so it's saved, shared between tabs and carried by links, and each change is a step of Undo.
"Clear choices" leaves it alone. A sheet or a link that has no kit opens with the sample.

- **The camera** is Full frame (36 by 24 mm), APS-C (23.5 by 15.6), Micro Four Thirds (17.3 by 13.0)
  or Medium format (43.8 by 32.9). A framing takes in the same height on each.
- **Lenses:** one to eight primes or zooms, no two the same, in whole millimetres from 12 to 300. A
  zoom gives an option at each end, and at 24, 35, 50, 70, 85, 105, 135 and 200 mm between them. If
  no prime gives a focal length, the sheet names the first-entered zoom that does.
- **Rolls:** one to eight, from 0.50 to 5.00 m wide, no two within 2 cm of each other. They're typed
  and rounded as a room's side is.
- **A choice that leaves the kit** stays chosen, visible and drawn, but nothing with it fits. That
  reason comes first, and every way out swaps it.
- **If nothing in the kit would fit any room,** the verdict says so, and has a button that opens My
  kit in place of swaps and advice. So does "Why not", if nothing with its option would.
- **A link** that would replace a kit that she has changed says so when it asks.

The ticket left these open:

- A full-frame equivalent goes by the sensor's diagonal. A lens is described as the sample lens
  that's nearest to its equivalent, and a roll as the narrowest sample roll that's at least as wide.
- Suggestions start from the focal length whose equivalent is nearest to 85 mm, and the roll that's
  nearest to 1.80 m. Of two that are as near, they take the longer or wider.
- Swaps count places along the options as they're shown. Of two that are as near, they take the
  earlier, as they always have.

## What "fits" means

The camera is level, and its lens is treated as a pinhole. A real lens frames a
little differently, most of all up close. The room is an empty box, with the kit on its centre line.
Lights aren't allowed for, and the shadow in the camera view is only an impression.

| A setup needs | Or the page says |
|-|-|
| 30 cm behind the paper, the gap, the camera's distance, and 70 cm to stand in | Room too short |
| The paper's width, and 30 cm on each side for the stands | Room too narrow |
| 1.90 m to stand up in, or if it's more, paper 5 cm above the picture and 10 cm above that | Ceiling too low |
| Paper 5 cm past each side of the picture | Paper too narrow |
| 80 cm between the camera and the sitter | Camera too close |

A ceiling's shortfall and its clearance are measured against the greater need, and "Why not" only
blames the paper if that needs more than 1.90 m.

Lengths are kept in whole centimetres, and each side of a room is from 1 to 50 m. What you type is
rounded down, and counts even if the field already showed it. Its unit can be a symbol or a word. In
feet, marks are shown to the nearest inch, and shortfalls and advised sizes are rounded up.

After a number of feet, 12 inches or more is refused, so "15 ft 90" isn't a length. In millimetres, a
comma before the last three digits marks thousands, as in "4,200 mm". Any other comma is a decimal
point.

A slider drags from 1.50 to 10 m, or to 4.50 m for the ceiling. Its arrow keys take the side to the
next multiple of 5 cm, anywhere from 1 to 50 m, and Page Up and Page Down take a longer step.

Moving a slider replaces whatever she had typed in its field. A mouse's press on a slider leaves the
field, so what she typed is first entered, as its own step of Undo. A finger's doesn't, so a scroll
that begins there leaves it waiting.

## Round marks

On a sheet that's stamped "Draft" or "Ready to tape", the marks are on multiples of 5 cm from the
backdrop wall. There's no switch for this, and it goes for saved sheets and links too.

- **The backdrop's and the sitter's marks** are round as they are.
- **The camera** moves back from the nearest centimetre that takes in the framing to the next
  multiple, unless it's on one. That's at most 4 cm, and she can crop what it adds to the picture.
  Keep clear is 70 cm behind it.
- **The camera doesn't move if the setup would then not fit,** because the room would be too short,
  the ceiling too low or the paper too narrow. A clearance wins over a round mark, so its mark and
  Keep clear then aren't round.
- **The paper's edge** is worked out from the camera's mark, whether or not that moved, and then goes
  out to the next multiple, unless it's on one.
- **The crossbar's height, the clearances and the three drawings** go by these marks. Heights and the
  centre line aren't rounded to 5 cm. In feet the marks are in the same places, to the nearest inch.

Everything else goes by the nearest centimetre that takes in the framing: a sheet that doesn't fit,
"Why not", the options and their shortfalls, the suggestions, the swaps and the advice.

## The rules

The proofs cover every kit, every room and all choices. They also show that the page never fails
while it works out whether an option is available, a change, the sheet's stamp, the offers, the
advice or the marks. No rule is left to a check at run time. All the proofs share two gaps:

- They're about what's worked out. That the page shows it is only tested.
- They're in centimetres. In feet each mark is shown to the nearest inch, so taping those can put
  the camera up to an inch nearer the sitter, and trim the framing a little.

**An option is available exactly when some complete setup still fits with it.** That setup has to
come from her kit, and keep her choices in the other three parts, so one lens never rules out
another.

- Proved: this rule, where "fits" means the table above. The proofs have their own copy of that
  table, the geometry, the sensors and the zoom stops, in rules/needs.stet. They share only the
  framings and gaps with the code.
- Proved: no available option needs anything outside her kit, and a sheet that does is a conflict.
- Proved: a setup that fits leaves her space to stand, under a ceiling of at least 1.90 m, and keeps
  the sides and top of the picture on the paper. Where the floor is in the picture, the paper is
  pulled out far enough to cover it. Choices that fit still do in a larger room, or with a part left
  open.
- Proved: each part's list has just the kit's options and her choice. An unavailable one has every
  reason that applies and no other. Each is a choice that has left the kit, or has a shortfall that's
  above zero and exact to the centimetre.
- While parts are open, the reasons are those of the setup that misses by the fewest centimetres in
  all, preferring one that only lacks space. That the search finds such a setup is proved.
- Only tested: the numbers of the framings, the gaps and the sample, the order of options and
  reasons, their descriptions, which of the setups that fit is suggested, and that each option on the
  page shows what the rules say of it.

**The page never silently changes a choice.**

- Proved: what each change does to the room and to all four parts. Resizing or turning the room, or
  choosing or reopening another part, leaves a choice as it was and an open part open. Choosing an
  unavailable option changes nothing. Accepting suggestions takes the setup that the drawings are
  given, if it fits.
- Proved: editing the kit changes neither the room nor the choices. It changes just the item that she
  named, or nothing if it's refused, which is exactly when it would break the kit's limits.
- Only tested: the reading of a typed lens or roll, and which reason a refusal gives.
- Proved: the units and the job's name don't affect the room or the choices.
- Proved: an offer, "Use what's suggested" or Undo does nothing if another tab has saved a room,
  choices or kit that this tab doesn't show yet. That the offers keep up with what this tab shows
  is only tested.
- Checked by the compiler, for every handler and task: only `save` in job.stet writes to storage, and
  each function that changes the room, the choices or the kit is only called by its own control.
- Proved, by Stet's experimental model of a page: a link only replaces the sheet after she agrees,
  or if what's saved is just the sample room and kit, with no choices and no name. No warning goes
  away by itself, since she may not be looking. That a link does open is only tested.
- Only tested: that `save` and the short functions that call it pass on the right change, and that a
  control asks for it just when it's pressed. So are Undo's history, saving, and the notice when a
  saved sheet can't be read.
- Only tested: tabs share one sheet, and each says when another has changed it.
- Only tested, by killing Chromium: the sheet outlasts a crash of the browser.
- Proved: a slider's single step takes a side to the next multiple of 5 cm, and stops at 1 and 50 m.
- Only tested: which key takes which step.

**Each side of the room is the last size that she gave it, and Undo can take back whatever she types
or drags there.** A drag that changes the room is one step, and a scroll never changes it.

- Only tested, against a model, with random mixes of typing, tapping, dragging and scrolling. The
  finger is Chromium's emulation of one.

**A link that she copies opens that sheet in another browser, just as she pastes it.**

- Only tested, with Chromium's real clipboard and a second browser that has nothing saved.

**Shrinking the room marks the conflict, and offers a way out.** A button uses the other wall or
swaps some choices, or does both when neither would do alone. A larger room is only advice, which
gives the least size to ask for, of each side that falls short.

- Proved: there's a conflict exactly when no complete setup fits her choices, and the sheet is ready
  exactly when she has made four choices that fit.
- Proved: no offer changes the room's measurements, except to exchange its length and width. The
  other wall comes first if it's enough. There's no offer exactly when nothing fits against either
  wall, or in "Why not" when nothing with that option does. No offer or advice changes the kit.
- Proved: a conflict has an offer or advice exactly when something in her kit would fit some room.
  So does "Why not", when something with its option would. With the sample kit and its options,
  there's always one.
- Proved: following an offer or advice gives choices that fit and are in her kit. It leaves open
  parts open, and keeps the option that she asked about.
- Proved: if a larger room would suit her choices, the advice keeps them. Otherwise there's advice
  only when there's no offer, and it has swaps.
- Proved: advice that keeps her choices is for the setup that's drawn. It makes just the sides that
  the reasons name larger, each by its shortfall. That its words name those sides is only tested.
- Only tested: that the swaps for her own wall change as little as they can, that each button takes
  its own offer and names all that it changes, and that advice can't be pressed. So is that the
  advised room is the least, and that typing its sizes as they're written, in either unit, is enough.

**The drawing and the tape measurements always agree.** Both are made from one list of marks.
The whole plan is printed, however she has zoomed.

- Proved: that list has one mark for each place. They're lettered in order from the wall, and each is
  measured from the one before. The sitter's mark leaves the chosen gap.
- Proved: the width of the view, the crossbar's height and the clearances are right to the centimetre
  for the camera's mark. So is the paper's edge, before it goes out to a multiple of 5 cm.
- Only tested: all that's drawn and printed. For every framing, with every sample lens and on every
  camera, page tests measure the plan against its own walls, as a ruler would, and compare that with
  the sheet.
- Only tested: that nothing hides a strip of tape, that the plan's labels can be read on a phone, and
  that a sentence keeps each number on the same line as its unit.
- Only tested: the reading of lengths, and the writing of each one up to 50 m, in both units.

**A round mark never costs her the picture, a clearance that she needs or an option.** It can use up
some of what's spare.

- Proved: on a draft or a ready sheet, the picture takes in all of the framing, and the camera is at
  most 4 cm behind the nearest centimetre that would. The setup fits from that mark, by every row of
  the table above. All the marks are in the room, and no bare floor is in the picture.
- Proved: on those sheets, the camera is on the next multiple of 5 cm if the setup fits from there,
  and otherwise on that nearest centimetre. Keep clear is 70 cm behind it. The other marks are
  always round.
- Proved: on a sheet that doesn't fit, the camera is on that nearest centimetre, and the paper's edge
  isn't rounded. Which options are available goes by that centimetre too.
- Only tested: that the sheet and its three drawings are given these marks, and that "Why not" is
  given the unrounded ones.

## The code

In site/src, rules/ has the kit, the geometry and the search, with their claims and no page in them.
job.stet has the state, and app.stet the claims about who may change it. controls/, drawings/ and
sheet/ have the views. The cameras, framings and gaps are in rules/setup.stet, her own kit is in
rules/kit.stet, the clearances are in rules/layout.stet, and the marks are rounded in
rules/round_marks.stet. A new sensor or clearance also has to go in the claims, starting with
rules/needs.stet.

The page uses Stet's look, icons, dialog, toasts, tooltips, shortcuts, data_table, zoomable and undo.
It leaves out tabs, since the three drawings are meant to be seen together, and it doesn't put the
options in a popup, since their reasons have to stay in sight. My kit doesn't use MultiSelect, since
that ends an entry at a comma, and a width can be typed as "1,36". Nor is it a dialog, so that she
can see the options change, and reach Undo, while she edits it.
