# Reviews

## 2027-01-08, after the round marks

Two small bugs, and no wrong mark, option or verdict. Rooms below are length by width by ceiling.
"The APS-C sheet" is APS-C with Head and shoulders, 85 mm, 1.80 m paper and 1.00 m gap, in a room
3.40 m wide and 2.60 m high.

### What I tried

All of it was on the built page, in Chromium, at a laptop's size and a phone's.

- 341 random sheets, with random kits, both units and rooms within centimetres of a fit, against a
  model of my own. The options, stamps, marks, heights and clearances all agreed, and so did the
  plan when measured. Every offer that I pressed led to a fit, as did typing the advised sizes.
- Odd lengths, lenses and job names, the largest kit in rooms 1 and 50 m long, and the print layout.
- Double clicks and taps, pressing a control with a side half typed, and the sliders by mouse and
  by finger.
- Links that are repeated, cut short, opened over a dialog or opened after a crash. Two tabs at
  once, a tab from before My kit, Back, and storage that's full or blocked, which the page reports.

### Bugs

**1. After a drag that ends where it began, a scroll changes the room, and Undo misses the drag.**

- Input: on a phone, make the APS-C sheet with a length of 4.61 m, and reload. Drag the Length
  slider a little to the right, back to where it was, and let go. The length is now 4.60 m, and the
  sheet doesn't fit. Then scroll the page with a swipe that begins on that slider.
- Right: Undo is on after the drag, since the room changed. The scroll leaves 4.60 m, since
  README.md says that "a scroll that begins on a slider leaves the room as it was".
- Seen: Undo stays greyed out. The scroll, five seconds later, sets the length to 4.61 m and the
  stamp to "Ready to tape", without a word. A 12 m room goes to 10.00 m and then back to 12.00 m in
  the same way. With a mouse, Undo is greyed out after such a drag too.

**2. A link that's opened just after a crash is dropped, and another job's sheet is shown.**

- Input: in a browser with nothing saved, set the length to 6.37 m, choose 135 mm and name the job
  "Monday". Kill Chromium three seconds later. Start it again on a link to "Tuesday", in 8.00 by
  4.00 by 3.00. The same happens if Monday's sheet came from a link.
- Right: it asks "Open the linked sheet?", as it does if Chromium is killed after ten seconds, or is
  closed normally. A link should open, or ask.
- Seen: it shows Monday's sheet, asks nothing, and takes the link out of the address. It says "This
  sheet was changed in another tab, or recovered after a crash", but not that the link wasn't
  opened. Nothing is lost if she still has the link.

### For the owner to decide

These follow README.md or a ticket, but could hurt her.

- **A tight setup's marks aren't round, and the page doesn't say why.** The APS-C sheet is "Ready to
  tape" at 3.91 and 4.61 m in a room from 4.61 to 4.64 m long, and 4.61 m is the size that it advises.
  This is the question at the top of README.md.
- **In feet, the marks can cut into the framing.** On Full frame in the sample room, Head and
  shoulders, 85 mm, 1.80 m paper and 2.00 m gap needs the camera 1.70 m from the sitter. The marks
  read 7 ft 7 in and 13 ft 1 in, which are 1.68 m apart, so the picture is 1 cm short of its 72 cm.
  The ticket asks both for the nearest inch and for all of the framing.
- **An old link replaces her kit for good.** Copy a link, pick APS-C and add a zoom, and then open the
  link. It warns her, but "Open it" brings back the sample kit, and Undo is off. A link is the only
  way to keep a second room, so she can't go back to one and keep today's kit.
- **A swap can pass over a roll that's all but the same.** In feet, choose 4 ft 6 in paper, remove
  that roll, and add "4 ft 6 in". Two options now have that name, the verdict says that 4 ft 6 in
  paper isn't in her kit, and the one offer is for 3 ft 3 in paper.
- **Typing the length that's shown can end a fit.** Full frame with Head and shoulders, 105 mm, 1.80 m
  paper and 1.50 m gap fits 4.60 m, shown as 15 ft 1 in. Typing that gives "Room 1 in too short".
- **Of two tabs' choices at the same instant, one is lost,** as it was in most of ten tries. That tab
  said each time that the sheet had been changed in another.
