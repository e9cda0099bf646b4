# Reviews

The bugs in the two reviews below have been fixed, and their questions are settled under "Its limits" in
README.md.

## 2027-01-09, of 59df3db

I drove the built page in Chromium, and found three bugs. None is in the marks, the shares or the verdict.

### What I tried

- 804 generated setups, opened as links, over every shape, pose and rounding and out to the limits. For
  the 600 that fit, I checked the listed marks against the stage, the least distance and the rounding.
  I checked the shares, the names and the headline against a ray tracer of my own, on the marks and with
  everyone at the edge of their room for error. They agreed to within a few points, and no face at 0% was
  hidden at all. I didn't check the search's choice separately.
- Odd and refused numbers, Korean typed as a search ends, drags and presses straight from a field, a
  double click on Remove, undo and redo, Start over, a link over saved work, older and refused links, a
  save that's cut short, and two copies of the page open at once.
- A4 PDFs of 11 and 30 dancers, a window 360 pixels wide, and the largest setup, which took 16 s.

### Bugs, worst first

Each starts from the first visit.

1. **Ctrl+Z after a lower head count seems to undo it, but loses the dancers' names and heights.**
   - Input: under Dancers, type 9 for the head count and press Enter, or Tab. Press Ctrl+Z, and then
     click the page's title.
   - Right: Bora (174) and Eunji (173) are back. README.md says that a lower head count can be undone,
     and the same keys do bring them back if no field has the focus.
   - Seen: the field goes back to 11 while the page still has 9 dancers. After the click it has 11, but
     the last two are "Dancer 10" and "Dancer 11", both 168 cm. That's saved and called "Clear from every
     camera", with no notice. Two presses of the Undo button bring them back, but only until a reload.
   - Stage width is left at odds with the answer in the same way. After 1200, Enter and Ctrl+Z, it reads
     1000 while the sheet says 1200, until the field is left.
2. **A press in the Spacing panel, straight from a typed number, picks another spacing or is lost.**
   - Input: in a window of 1440 by 1300, under Dancers, type 12 for the head count. Without Enter, press
     the map in its middle from side to side, 50 pixels below its center, and hold the mouse still.
   - Right: the spacing that was pressed, whose step back is 105 cm, as it is when nothing has been typed.
   - Seen: 135 by 160, saved as "your own spacing".
   - Likewise, with your own spacing of 150 by 100, type that 12 and click **Find the tightest**. The head
     count changes, but the click does nothing. The same goes for typing 30 as the least distance.
3. **Thirty marks don't fit a printed page if the front row kneels and has full names.**
   - Input: 30 dancers in 3 Rows, on a stage of 2000 by 1000, rounded to 5. All are named "Park
     Chaeyoung", and marks 1 to 10 kneel. Print on A4.
   - Right: the tape marks are on one page. The ticket says "Thirty marks still fit a printed page".
   - Seen: each "Kneels" takes a second line, though the table has width to spare, and marks 27 to 30 go
     on the next page. Nothing is cut off. With "Kim Chaewon" they fit.

### For the owner to decide

I tried the gaps that README.md names, and these could hurt someone. I've left out those under "Its
limits", which are settled.

- **Should the room for error stay on the stage?** Take five dancers in a Wedge, camera A alone, a stage
  300 deep, a least step back of 125 and a room for error of 30. It's clear, and Yuna's mark is 25 cm from
  the front edge. The sheet says "Stay within 30 cm of your mark", which reaches past that edge.
- **Should a lens have a width?** Take one row, a stage 200 deep, and camera A alone at a distance of 100.
  It's "Clear from every camera", but the lens has to take in 127° to show Bora and Eunji. Only README.md
  says that a wide enough lens is assumed, and a judge might not see them at all.
- **Should the least step back hold for the tape?** Take a Wedge with a least step back of 45, rounded to
  10. The verdict says "Step back 45 cm", and the tape goes back by 40, 50, 40, 50 and 40.
- **Should a pose's height be rounded down?** That favors the face behind, though README.md says that a
  close call goes against the face. Take two dancers in Rows, a least step back of 100, and camera A alone
  with its lens at 101. The front one is 177 and kneels, which is 130.98 cm, and the other is 157. It's
  clear at 20 by 100, and "holds up to 1 cm". Someone of 131 who stands there hides 2%. It never mattered
  in the generated setups.

## 2027-01-09, of f40883f

I drove the built page in Chromium where the review above didn't, and found five more bugs. One prints
the wrong marks, and four are on the floor. I found none in the finished search. The code is the same as
above, so those three bugs still stand.

### What I tried

- The search's choice, in 360 generated setups of 2 to 14 dancers, against a brute-force search of my own.
  The counts and the tightness agreed in the 291 that fit, 21 of them between the map's steps, and so did
  "Holds up to". Nothing fits in the other 69, as the page says. My search used the page's shapes and
  boxes, so it checks the choice and not the geometry.
- Touch on phones and tablets, scrolling during a drag, tight formations and full names on the floor, and
  printing during a search or with a notice showing.
- The keyboard on the sliders and the list of dancers, undo with a Korean layout and under the link's
  dialog, Back after a link, storage that's full, and removing or moving a row that's being typed in.
- The largest setup. Fast typing loses nothing, but two seconds of a held arrow key took 16 s to catch up.

### Bugs, worst first

Each starts from the first visit.

1. **Correcting a name and clicking Print prints other marks, which aren't clear.**
   - Input: set the stage's width to 700 and camera C's sideways to 290. Wait for "Clear from every
     camera", at 127 by 60. Under Dancers, type "Yoona" over "Yuna", and click **Print** straight away.
   - Right: the clear marks that were on the screen, with Eunji 329 cm stage left and 65 cm downstage. A
     name moves nobody, and README.md says that Print gives a sheet to tape from.
   - Seen: the sheet is for 120 by 60, with Eunji at 314 and 61, and Chaewon 9% hidden. Page 1 says "Not
     clear" and "Trying every centimeter", but page 2, which has the tape marks, has no warning. The
     screen goes back to the clear marks by itself.
2. **In a tight formation, dragging one dancer onto another swaps two others.**
   - Input: choose Rows, with a least distance of 50 and a least step back of 40, and remove cameras B and
     C. It's clear at 50 by 45. In the close-up, drag from the middle of Mina's circle (2) to the middle
     of Sora's (3).
   - Right: Mina and Sora swap, as README.md and the hint under the floor say.
   - Seen: Seoyeon and Dain swap, and that's saved. The back row's names lie across the front row's circles
     and numbers, and a press on the middle of four of those five circles picks up someone else.
3. **After a scroll during a drag, a dancer is dropped on someone else, or on nobody.**
   - Input: in a window of 1280 by 720, which is too short for the floor, choose Rows and 3 rows. Pick up
     Eunji, scroll down 300 pixels with the wheel, and let go on Yuna.
   - Right: Eunji and Yuna swap, as they do with no scroll.
   - Seen: Eunji and Seoyeon swap, and that's saved. With a scroll of 100 pixels, nobody does. The dragged
     circle stays as far from the pointer as the page has scrolled.
4. **With full names, the floor loses a mark's number and puts others against the wrong name.**
   - Input: choose Rows, 1 row and a room for error of 5, which is clear at 80 across. Name mark 6 "Kim
     Nari", 7 "Jung Dain", 8 "Lee Seoyeon", 9 "Kim Chaewon", 10 "Yoon Bora" and 11 "Jung Eunji".
   - Right: every number can be read, beside its own name. The ticket says "Keep each number with its own
     dancer's name".
   - Seen: the 8 is covered altogether. The labels read "10 Yoon Bora Lee Seoyeon6 Kim Nari" and
     "7 Jung Dai9 Kim Chaew11 Jung Eunji". The first visit's short names lose the 8 too, at 50 across.
5. **On a phone, the floor slides from under the finger while a camera is dragged.**
   - Input: on a touch screen of 390 by 844, set the stage to 1600 by 800 and the head count to 20. Scroll
     until the floor is at the top of the screen, and drag camera C 60 pixels to the right.
   - Right: the floor stays still and the camera stays under the finger, as they do when the form below
     is out of sight.
   - Seen: the page jumps at each line that **Who is in the way** gains or loses. The camera ends 142 pixels
     above the finger, and the back of the stage is off the screen. With the first visit's eleven it's
     about 30 pixels, on a tablet and in a narrow window too.

### For the owner to decide

- **Should the room for error keep dancers from colliding?** README.md says that it doesn't. Take two
  dancers in Rows, with the front one sitting, a least distance of 50, a least step back of 40 and a room
  for error of 30. It's clear at 20 by 75, and the sheet says "Stay within 30 cm of your mark". Two who do
  so can be 16 cm apart, with shoulders of 42.
- **Should the sheet tell nameless dancers apart?** Set the head count to 13, make Dancer 12 185 cm and
  Dancer 13 150 cm, and click **Shortest in front**. They become "Dancer 7" and "Dancer 5". The sheet has
  no heights, so it doesn't say which of them takes which mark, though the verdict depends on it.
