# Reviews

## 2027-01-08, after the round marks

Two small bugs, and no wrong mark, option or verdict. Rooms below are length by width by ceiling.
"The APS-C sheet" is APS-C with Head and shoulders, 85 mm, 1.80 m paper and 1.00 m gap, in a room
3.40 m wide and 2.60 m high.

### What I tried

All of it was on the built page, in Chromium, at a laptop's size and a phone's.

- 341 random sheets, with random kits, both units and rooms within centimetres of a fit, against a
  model of my own. The options, stamps, marks, heights and clearances all agreed, and so did the
  plan when measured. Every offer that I pressed led to a fit, as did typing the advised sizes.
- Odd lengths, lenses and job names, the largest kit in rooms 1 and 50 m long, and the print layout.
- Double clicks and taps, pressing a control with a side half typed, and the sliders by mouse and
  by finger.
- Links that are repeated, cut short, opened over a dialog or opened after a crash. Two tabs at
  once, a tab from before My kit, Back, and storage that's full or blocked, which the page reports.

### Bugs

**1. After a drag that ends where it began, a scroll changes the room, and Undo misses the drag.**

- Input: on a phone, make the APS-C sheet with a length of 4.61 m, and reload. Drag the Length
  slider a little to the right, back to where it was, and let go. The length is now 4.60 m, and the
  sheet doesn't fit. Then scroll the page with a swipe that begins on that slider.
- Right: Undo is on after the drag, since the room changed. The scroll leaves 4.60 m, since
  README.md says that "a scroll that begins on a slider leaves the room as it was".
- Seen: Undo stays greyed out. The scroll, five seconds later, sets the length to 4.61 m and the
  stamp to "Ready to tape", without a word. A 12 m room goes to 10.00 m and then back to 12.00 m in
  the same way. With a mouse, Undo is greyed out after such a drag too.

**2. A link that's opened just after a crash is dropped, and another job's sheet is shown.**

- Input: in a browser with nothing saved, set the length to 6.37 m, choose 135 mm and name the job
  "Monday". Kill Chromium three seconds later. Start it again on a link to "Tuesday", in 8.00 by
  4.00 by 3.00. The same happens if Monday's sheet came from a link.
- Right: it asks "Open the linked sheet?", as it does if Chromium is killed after ten seconds, or is
  closed normally. A link should open, or ask.
- Seen: it shows Monday's sheet, asks nothing, and takes the link out of the address. It says "This
  sheet was changed in another tab, or recovered after a crash", but not that the link wasn't
  opened. Nothing is lost if she still has the link.

### For the owner to decide

These follow README.md or a ticket, but could hurt her.

- **A tight setup's marks aren't round, and the page doesn't say why.** The APS-C sheet is "Ready to
  tape" at 3.91 and 4.61 m in a room from 4.61 to 4.64 m long, and 4.61 m is the size that it advises.
  This is the question at the top of README.md.
- **In feet, the marks can cut into the framing.** On Full frame in the sample room, Head and
  shoulders, 85 mm, 1.80 m paper and 2.00 m gap needs the camera 1.70 m from the sitter. The marks
  read 7 ft 7 in and 13 ft 1 in, which are 1.68 m apart, so the picture is 1 cm short of its 72 cm.
  The ticket asks both for the nearest inch and for all of the framing.
- **An old link replaces her kit for good.** Copy a link, pick APS-C and add a zoom, and then open the
  link. It warns her, but "Open it" brings back the sample kit, and Undo is off. A link is the only
  way to keep a second room, so she can't go back to one and keep today's kit.
- **A swap can pass over a roll that's all but the same.** In feet, choose 4 ft 6 in paper, remove
  that roll, and add "4 ft 6 in". Two options now have that name, the verdict says that 4 ft 6 in
  paper isn't in her kit, and the one offer is for 3 ft 3 in paper.
- **Typing the length that's shown can end a fit.** Full frame with Head and shoulders, 105 mm, 1.80 m
  paper and 1.50 m gap fits 4.60 m, shown as 15 ft 1 in. Typing that gives "Room 1 in too short".
- **Of two tabs' choices at the same instant, one is lost,** as it was in most of ten tries. That tab
  said each time that the sheet had been changed in another.

## 2027-01-08, a second look

Three more bugs, of which the first matters most: "Copy link" never gives a link that opens. The
code is as it was for the review above, and I didn't try its two bugs again. Everything below has
the sample kit on Full frame. "The 85 mm sheet" is Head and shoulders, 85 mm, 1.80 m paper and 1.00 m
gap, in 5.20 by 3.40 by 2.60.

### What I tried

All of it was on the released page, in Chromium. "A phone" is Chromium's emulation of one, by touch.

- Three sessions of 700 random steps each, with kit edits, offers, Undo and Redo, against a model of
  my own. The saved sheet, every option's reasons and shortfalls, and the parts that the swaps change
  all agreed. At every tenth step, the page matched a fresh load of the same sheet.
- The camera view and the side view of each sheet in those sessions that fitted. The paper always
  filled the picture, and the side view agreed with the marks.
- The advice against the reasons, while parts are open. A model searched for rooms where they differ,
  and I tried three of those on the page.
- What "Copy link" puts on the real clipboard, addresses with a query, and Back and Forward.
- A side that's typed but not entered, and then a slider, an offer, a link, a printout or a reload.
- Ctrl+Z from fields, sliders and buttons, a held Enter, and screens down to 320 pixels wide.
- Real PDFs on A4 and Letter, and on Letter in dark mode and with a warning or "Why not" showing.

### Bugs

**1. "Copy link" copies only the end of an address, which doesn't open.**

- Input: on any sheet, press "Copy link", on a laptop or a phone. Paste it, or go to it.
- Right: a whole address, which begins with `http://` or `https://` and the site's name. README.md
  says to "copy a link to open on your phone", and that a link is how she keeps a second room.
- Seen: the page says "Link copied. It opens this sheet as it is now." The clipboard has
  `/#job=eyJwbGFu…`, with no site in it, and Chromium refuses to go there, as an invalid URL. From
  `/index.html?x=1` it has `/index.html?x=1#job=…`. The sheet does open if the site's address is put
  in front by hand, so links that she has kept aren't lost, but nothing tells her to do that.

**2. A slider's length is replaced, without a word, by one that she typed before it.**

- Input: on a phone, open the 85 mm sheet. Tap Length and type "6", without Enter. Drag the Length
  slider down to 3.05 m, and let go. Then tap Print, "Copy link" or "See the plan and the tape marks".
- Right: the room stays 3.05 m long, since that's the last length that she gave, and the field says
  so. The sheet stays "Does not fit. Do not tape".
- Seen: after the drag, the sheet has 3.05 m and the verdict is "Room 65 cm too short", but the field
  still says "6". The tap, three seconds later, makes the room 6.00 m long and "Ready to tape", and
  that's the sheet that goes to the printer. With a mouse, typing "6" and then clicking the slider's
  track at 2.90 m also leaves 6.00 m, though a drag does count.

**3. With parts open, the advice can name a different side from the one that falls short.**

- Input: in 4.90 by 3.40 by 3.00, choose only Three-quarter, and press the striped 2.00 m gap.
- Right: "Room 10 cm too short", and "Ask for a room at least 5.00 m long." README.md says that advice
  gives the least size "of each side that falls short". Blaming the ceiling in both would do too.
- Seen: "Room 10 cm too short. You'd be pushed into the back wall", with that drawn, and under it
  "Ask for a room at least 3.10 m high." The verdict does the same. With just Half length and 1.50 m
  gap in 3.90 by 2.70 by 2.80, it says "Room 10 cm too short", and then "Ask for a room at least 2.78 m
  wide and 2.82 m high", while the sheet has space to spare on both of those sides. It's rare, and
  the advised room does fit, but with a lens and roll that the page neither shows nor names.

### For the owner to decide

- **A typed side doesn't count until she presses Enter or leaves the field.** On a phone, type "3" as
  the 85 mm sheet's length, and scroll down. The sheet is still "Ready to tape", for 5.20 m. Printing
  before she leaves the field uses the old length too, and a reload drops what she typed.
- **In feet, a slip can be read as a larger room.** "15 ft 90" is taken as 22 ft 6 in, and "15.9" as
  15 ft 11 in. The field does show what was read.
- **The released page is blank unless it's at the top of its site,** as it was under `/tools/room/`.
  That's Stet's default, but README.md doesn't mention it.
