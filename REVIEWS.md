# Reviews

## 2027-01-09, of 59df3db

I drove the built page in Chromium, and found three bugs. None is in the marks, the shares or the verdict.

### What I tried

- 804 generated setups, opened as links, over every shape, pose and rounding and out to the limits. For
  the 600 that fit, I checked the listed marks against the stage, the least distance and the rounding.
  I checked the shares, the names and the headline against a ray tracer of my own, on the marks and with
  everyone at the edge of their room for error. They agreed to within a few points, and no face at 0% was
  hidden at all. I didn't check the search's choice separately.
- Odd and refused numbers, Korean typed as a search ends, drags and presses straight from a field, a
  double click on Remove, undo and redo, Start over, a link over saved work, older and refused links, a
  save that's cut short, and two copies of the page open at once.
- A4 PDFs of 11 and 30 dancers, a window 360 pixels wide, and the largest setup, which took 16 s.

### Bugs, worst first

Each starts from the first visit.

1. **Ctrl+Z after a lower head count seems to undo it, but loses the dancers' names and heights.**
   - Input: under Dancers, type 9 for the head count and press Enter, or Tab. Press Ctrl+Z, and then
     click the page's title.
   - Right: Bora (174) and Eunji (173) are back. README.md says that a lower head count can be undone,
     and the same keys do bring them back if no field has the focus.
   - Seen: the field goes back to 11 while the page still has 9 dancers. After the click it has 11, but
     the last two are "Dancer 10" and "Dancer 11", both 168 cm. That's saved and called "Clear from every
     camera", with no notice. Two presses of the Undo button bring them back, but only until a reload.
   - Stage width is left at odds with the answer in the same way. After 1200, Enter and Ctrl+Z, it reads
     1000 while the sheet says 1200, until the field is left.
2. **A press in the Spacing panel, straight from a typed number, picks another spacing or is lost.**
   - Input: in a window of 1440 by 1300, under Dancers, type 12 for the head count. Without Enter, press
     the map in its middle from side to side, 50 pixels below its center, and hold the mouse still.
   - Right: the spacing that was pressed, whose step back is 105 cm, as it is when nothing has been typed.
   - Seen: 135 by 160, saved as "your own spacing".
   - Likewise, with your own spacing of 150 by 100, type that 12 and click **Find the tightest**. The head
     count changes, but the click does nothing. The same goes for typing 30 as the least distance.
3. **Thirty marks don't fit a printed page if the front row kneels and has full names.**
   - Input: 30 dancers in 3 Rows, on a stage of 2000 by 1000, rounded to 5. All are named "Park
     Chaeyoung", and marks 1 to 10 kneel. Print on A4.
   - Right: the tape marks are on one page. The ticket says "Thirty marks still fit a printed page".
   - Seen: each "Kneels" takes a second line, though the table has width to spare, and marks 27 to 30 go
     on the next page. Nothing is cut off. With "Kim Chaewon" they fit.

### For the owner to decide

I tried the gaps that README.md names, and these could hurt someone. I've left out those under "Its
limits", which are settled.

- **Should the room for error stay on the stage?** Take five dancers in a Wedge, camera A alone, a stage
  300 deep, a least step back of 125 and a room for error of 30. It's clear, and Yuna's mark is 25 cm from
  the front edge. The sheet says "Stay within 30 cm of your mark", which reaches past that edge.
- **Should a lens have a width?** Take one row, a stage 200 deep, and camera A alone at a distance of 100.
  It's "Clear from every camera", but the lens has to take in 127° to show Bora and Eunji. Only README.md
  says that a wide enough lens is assumed, and a judge might not see them at all.
- **Should the least step back hold for the tape?** Take a Wedge with a least step back of 45, rounded to
  10. The verdict says "Step back 45 cm", and the tape goes back by 40, 50, 40, 50 and 40.
- **Should a pose's height be rounded down?** That favors the face behind, though README.md says that a
  close call goes against the face. Take two dancers in Rows, a least step back of 100, and camera A alone
  with its lens at 101. The front one is 177 and kneels, which is 130.98 cm, and the other is 157. It's
  clear at 20 by 100, and "holds up to 1 cm". Someone of 131 who stands there hides 2%. It never mattered
  in the generated setups.
