# Portrait Room Setup Sheet

A portrait photographer who is sent to photograph an office's staff is usually handed whichever
meeting room is free. This page helps her choose a setup that fits that room, and gives her the
distances to tape on the floor. Here and in the code, "she" is that photographer.

It's a web page with no server, written in Stet. Stet's pages are experimental, and this one has
only been tried in Chromium.

## Make a sheet

Run this from the top of the project, and open http://127.0.0.1:8080.

    stet run

1. Type 4.8 as the Length, 3.2 as the Width and 2.5 as the Ceiling, and press Enter after each.
2. Choose "Head and shoulders", "85 mm", "1.80 m paper" and "1.00 m gap", in any order. These are
   the four parts of a setup: the framing, the lens, the backdrop and the gap behind the sitter.
3. The sheet is now stamped "Ready to tape". Measured from the backdrop wall, its marks are Backdrop
   at 0.30 m, Sitter at 1.30 m, Camera at 3.00 m and Keep clear at 3.70 m.
4. The 200 mm lens is striped, and says "Room 1.20 m too short". Press it to open "Why not", which
   draws the trouble and says what you could trade to have it. Press "Change nothing" to go back.
5. Print the plan and the sheet, or copy a link to open on a phone.

## What the page does

### What fits

The camera is level, and its lens is treated as a pinhole. A real lens frames a little differently,
most of all up close. The room is an empty box, with the kit on its centre line. Lights aren't
allowed for, and the shadow in the camera view is only an impression.

| A setup needs | Or the page says |
|-|-|
| 30 cm behind the paper, the gap, the camera's distance, and 70 cm to stand in | Room too short |
| The paper's width, and 30 cm on each side for the stands | Room too narrow |
| 1.90 m to stand up in, or if it's more, paper 5 cm above the picture and 10 cm above that | Ceiling too low |
| Paper 5 cm past each side of the picture | Paper too narrow |
| 80 cm between the camera and the sitter | Camera too close |

A ceiling is measured against the greater need, and "Why not" only blames the paper if that needs
more than 1.90 m.

### Options and suggestions

**An option is available exactly when some complete setup still fits with it.** That setup has to
come from her kit and keep her choices in the other three parts, so one lens never rules out
another. An unavailable option stays in sight, with its reasons and shortfalls. While parts are
open, those are the reasons of the setup that misses by the fewest centimetres in all, preferring
one that only lacks space.

Until she has chosen all four parts, the page suggests the rest, and the sheet is a "Draft".
Suggestions start from the focal length whose full-frame equivalent is nearest to 85 mm, and the
roll that's nearest to 1.80 m. Of two that are as near, they take the longer or wider.

### Conflicts and ways out

**The page never silently changes a choice.** If her choices stop fitting, as when the room shrinks,
the sheet is marked as a conflict. The verdict above it then gives the ways out, as "Why not" does
for an option.

- An *offer* is a button that uses the other wall or swaps some choices, or does both when neither
  would do alone. Swaps count places along the options as they're shown, and of two that are as near
  they take the earlier.
- *Advice* gives the least size to ask for, of each side of the room that falls short. It can't be
  pressed.
- If nothing in her kit would fit any room, a button that opens My kit takes the place of both. In
  "Why not", that happens if nothing with its option would.

### Tape marks

**The drawing and the tape measurements always agree,** since both are made from one list of marks.
The whole plan is printed, however she has zoomed.

**A round mark never costs her the picture, a clearance that she needs or an option,** though it can
use up some of what's spare. Every draft or ready sheet has its marks on multiples of 5 cm from the
backdrop wall, wherever they fit. The backdrop's and the sitter's are round as they are.

- The camera starts on the nearest centimetre that takes in the framing, and moves back to the next
  multiple unless it's on one. She can crop what that adds. Keep clear is 70 cm behind it.
- The camera doesn't move if the setup would then not fit, so those two marks may not be round.
- If the floor is in the picture, the paper's edge is worked out from the camera's mark, and then
  goes out to the next multiple unless it's on one.
- The crossbar's height, the clearances and the three drawings go by these marks. Heights and the
  centre line aren't rounded to 5 cm.

A sheet that doesn't fit, "Why not", the options, the suggestions and the ways out all have the
camera on that nearest centimetre, and the paper's edge unrounded.

### Typing a length

Lengths are kept in whole centimetres, and what she types for a side or a roll is rounded down. Each
side is from 1 to 50 m. A typed side counts once she presses Enter or leaves the field, even if the
field already showed that size.

A unit can be a symbol or a word. In feet, "15.9" is a decimal. After a number of feet, 12 inches or
more is refused, so "15 ft 90" isn't a length. In millimetres, a comma before the last three digits
marks thousands, as in "4,200 mm". Any other comma is a decimal point.

### Rounding to inches

In feet, everything is still worked out in centimetres. Shortfalls and the sizes that she needs are
rounded up, and what's spare is rounded down. Rooms, rolls, marks and heights are shown to the
nearest inch, which has these effects:

- A setup that needs 4.60 m fits a room that's shown as 15 ft 1 in, but is "1 in too short" if she
  types that. The advice asks for 15 ft 2 in.
- A 1.36 m roll is shown as 4 ft 6 in, but typing that adds one of 1.37 m. A swap between two rolls
  that look the same gives both in metres.
- Taping the marks can put the camera up to an inch nearer the sitter, and trim the framing a
  little.
- The crossbar's height can read half an inch low, which is within its 5 cm margin.

### Sliders and Undo

**Each side of the room is the last size that she gave it, and Undo can take back whatever she types
or drags there.** A drag that changes the room is one step, and a scroll never changes the room.

A slider drags from 1.50 to 10 m, or to 4.50 m for the ceiling. Its arrow keys take the side to the
next multiple of 5 cm, anywhere from 1 to 50 m, and Page Up and Page Down take a longer step.

Moving a slider replaces whatever she had typed in its field. A mouse's press on a slider leaves the
field, so what she typed is first entered, as its own step of Undo. A finger's doesn't, so a scroll
that begins there leaves the typing waiting.

### My kit

The page plans only with the kit that she owns, which starts as a sample. Each change to it is a
step of Undo, and "Clear choices" leaves it alone.

- Her camera is Full frame (36 by 24 mm), APS-C (23.5 by 15.6), Micro Four Thirds (17.3 by 13.0) or
  Medium format (43.8 by 32.9). A framing takes in the same height on each.
- She has one to eight primes or zooms, no two the same, in whole millimetres from 12 to 300. A zoom
  gives an option at each end, and at 24, 35, 50, 70, 85, 105, 135 and 200 mm between them. If no
  prime gives a focal length, the sheet names the first-entered zoom that does.
- She has one to eight rolls, from 0.50 to 5.00 m wide, no two within 2 cm of each other.
- A lens is described as the sample lens that's nearest to its full-frame equivalent, which goes by
  the sensor's diagonal. A roll is described as the narrowest sample roll that's at least as wide.
- A choice that leaves the kit stays chosen, visible and drawn, but nothing with it fits. That
  reason comes first, and every way out swaps it.

### Saving and links

A browser keeps one sheet, kit included, and its tabs share it. So planning a second room replaces
the first, unless she keeps a link. Undo doesn't outlast a reload, a link or another tab's change.

**A link that she copies opens that sheet in another browser, just as she pastes it.** It brings its
own kit, and Undo doesn't bring hers back. So if it would replace a kit that she has changed, it
says so when it asks. A sheet or a link that has no kit opens with the sample.

- Of two tabs' saves within a few milliseconds, one may be lost, since a browser has no lock on its
  storage. The tab that loses says that the sheet was changed in another.
- A link that's opened just after the browser has crashed may need opening again.
- A tab that's running a version without My kit needs reloading. It can't read a newer sheet or link
  that has a lens or a roll chosen, and drops the kit from any other.

## What is proved

The proofs cover every kit, every room and all choices. They're about what's worked out, in
centimetres. They have their own copy of the table above, the geometry, the sensors and the zoom
stops, and share only the framings and gaps with the code. No rule is left to a check at run time,
and working out availability, a change, the stamp, the ways out or the marks never fails.

**Options are available exactly as described above.**

- Each part lists just the kit's options and her choice. An unavailable one has every reason that
  applies and no other, from the setup that misses by least. Each shortfall is above zero and exact.
- A setup that fits leaves her space to stand, under a ceiling of at least 1.90 m, and keeps the
  picture on the paper. Choices that fit still do in a larger room, or with a part left open.

**Each change does only what she asked.**

- Resizing or turning the room, or choosing or reopening a part, leaves the other parts as they
  were. Choosing an unavailable option changes nothing. Accepting suggestions takes the setup that
  the drawings are given, if it fits.
- The units, the job's name and the kit's edits affect neither the room nor the choices. An edit
  changes just the item that she named, and is refused exactly when it would break the kit's limits.
- An offer, "Use what's suggested" or Undo does nothing if another tab has saved a room, choices or
  kit that this tab doesn't show yet.
- A slider's single step goes to the next multiple of 5 cm, within a side's limits.
- By Stet's experimental model of a page, no warning goes away by itself, and a link only replaces
  the sheet if she agrees, or if what's saved is just the sample room and kit, with no choices and
  no name.
- The compiler checks that only `save` in job.stet writes to storage, and that each function that
  changes the room, the choices or the kit is only called by its own control.

**There's a conflict exactly when no complete setup from her kit fits her choices.**

- The sheet is ready exactly when she has made four choices that fit.
- There's an offer exactly when something fits against either wall, and an offer or advice exactly
  when something in her kit would fit some room, as the sample always does. In "Why not", only
  setups with its option count.
- Following either gives choices that fit and are in her kit. It keeps the kit, the open parts and
  the option that she asked about. An offer can only change the room by turning it, which comes
  first if it's enough.
- If a larger room would suit her choices, the advice keeps them and is for the setup that's drawn.
  It adds just the reasons' shortfalls. Otherwise there's advice only when there's no offer, and it
  has swaps.

**The marks are placed and rounded as described above.**

- There's one for each place, lettered in order from the wall and measured from the one before. The
  sitter's leaves the chosen gap.
- The view's width, the crossbar's height, the clearances and the unrounded paper's edge are right
  to the centimetre for the camera's mark.
- On a draft or a ready sheet, the picture takes in all of the framing and no bare floor, and the
  camera has moved at most 4 cm. The setup fits from there, and all the marks are in the room.

## What is only tested

- **All that's shown, drawn or printed is only tested.** That includes which marks each drawing is
  given, and that the offers keep up with the sheet. Tests measure the plan as a ruler would, for
  every framing, sample lens and camera. They check that nothing hides a strip of tape, that the
  plan's labels can be read on a phone, and that no line parts a number from its unit.
- **So are the data and the words.** These are the numbers of the framings, the gaps and the sample,
  the order and descriptions of options and reasons, and the reason for a refusal. They include
  reading what she types, and writing each length up to 50 m in both units.
- **So is the choice among good answers.** Tests check which setup is suggested, that the swaps for
  her own wall change as little as they can, and that the advised room is the least. Each button has
  to name all that it changes, and typing the advised sizes has to be enough, in either unit.
- **So are the controls.** Tests check that each asks for the right change just when it's pressed,
  and that job.stet passes it on. Random mixes of typing, tapping, dragging and scrolling are
  compared with a model, using Chromium's emulation of a finger.
- **So are Undo, saving, tabs and links,** with the notices that another tab has changed the sheet
  or that a saved one can't be read. Two scripts check that the sheet outlasts a crash of Chromium,
  and that a link on the real clipboard opens in a second browser.

## The code

    stet run --watch                  # serves the page, and follows your edits
    stet prove --thorough             # proves the claims
    stet test --thorough --scripts    # runs the tests, which need Chromium and Python
    stet release                      # writes the site to site/dist

The released page has to be served from the top of its site.

In site/src, rules/ has the types and functions with their claims, and no page in them.

- setup.stet has a `Setup`, with the cameras, framings and gaps. layout.stet has the clearances and
  a setup's `Layout`, fit.stet judges it, and search.stet finds the options and suggestions.
- kit.stet, room.stet and choices.stet have the parts of a `Plan`, which is in plan.stet.
  saved_job.stet adds the units and a name to make a `Job`, which is what's saved.
- diagnosis.stet explains a conflict, from offers.stet and advice.stet, which share swaps.stet.
- marks.stet lists a layout's marks, and round_marks.stet rounds them.
- units.stet writes and reads lengths, and length_entry.stet and lens_entry.stet check what she
  types.
- needs.stet and ways_out_specs.stet have what the claims judge the code by. A new sensor or
  clearance also has to go in the claims, starting with needs.stet.

The rest of site/src is the page.

- app.stet has the top view, and the claims about who may change the state, which is in job.stet.
- history.stet has Undo's steps, and drag.stet follows a slider from press to release.
- links.stet copies and opens links. Older sheets are read by earlier_storage.stet and
  rules/choices_v1.stet.
- controls/, drawings/ and sheet/ have the views, and wording.stet has the words that they share.

Tests are beside their code, and share helpers.tests. Drags and scrolls are tested in
controls/gestures.tests, and the two scripts are in test/.

The page uses Stet's look, icons, dialog, toasts, tooltips, shortcuts, data_table, zoomable and
undo. It leaves out tabs, since the three drawings are meant to be seen together, and it doesn't put
the options in a popup, since their reasons have to stay in sight. My kit doesn't use MultiSelect,
since that ends an entry at a comma, and a width can be typed as "1,36". Nor is it a dialog, so that
she can see the options change, and reach Undo, while she edits it.
