# Every Face in View

This page spaces a dance formation so that every performer's face shows through the gaps from every
camera. A choreographer enters the dancers, the stage, the shape and the cameras. The page finds the
tightest spacing that hides nobody, draws the floor and each camera's view, and lists where to lay the
tape. If someone has to be hidden, it says who is in their way.

It runs in a browser, with no server. It's written in Stet, whose pages are experimental, and it has
been tried only in Chromium.

## From the first visit to a taped floor

All lengths are in centimeters. A *mark* is the place on the floor where one dancer stands. A *step* is
a distance between marks: the *step across* goes from one dancer to the next in a row, and the *step
back* from one row to the next. A *spacing* is one of each, as in 150 by 60. The *map* is the chart in
the Spacing panel, which shows how each spacing turned out, for steps that are multiples of 5 cm.

1. Run `stet run --watch` in this folder, and open http://127.0.0.1:8080. That needs Node 22.15 or
   later. The first visit has eleven trainees in two arcs, and three cameras. If you've been there
   before, click **Start over**.
2. Under **Formation**, enter 900 as the **Stage width**.
3. Nobody lands exactly on the tape, so enter 5 as the **Room for error**.
4. Round figures are quicker to tape, so choose 5 cm under **Round marks to**.
5. Read the verdict at the top. It says "Clear from every camera", with a step across of 150 cm and a
   step back of 60 cm. The formation takes up 760 × 150 cm, and holds up to 5 cm of error.
6. Click **Print**, and tape the floor from the sheet. It measures each mark from center stage, and
   these are four of its eleven.

| Mark | Dancer | Side to side | Front to back |
|-|-|-|-|
| 1 | Yuna | on the center line | 20 cm upstage |
| 2 | Mina | 150 cm stage right | level with center |
| 9 | Chaewon | 245 cm stage left | 25 cm upstage |
| 11 | Eunji | 380 cm stage left | 75 cm downstage |

Stage left is the dancers' left as they face the cameras, and downstage is toward the cameras.

For a group of your own, enter the head count, names, heights and poses under **Dancers**, and the
cameras' places under **Cameras**. If no spacing is clear, it often helps to have the front kneel, put
the shortest in front or raise a camera.

## What is proved, and what is only tested

A face is *blocked* if too much of it is hidden with everyone on their marks, and *at risk* if that could
happen within the room for error. Stet's prover shows that these hold for every setup, whenever the
calculation returns an answer.

- Every dancer gets exactly one mark, inside the stage and far enough from everyone else.
- A formation is called clear if, and only if, no face is blocked or at risk from any camera.
- Each dancer who's blocked or at risk is listed with everyone who is in the way, and nobody else.
- If any spacing that fits the stage and your limits is clear, the finished search finds a clear one. No
  clear spacing on the map is tighter.

The proofs leave three gaps.

- They're about each camera's *picture*, in which a dancer is three flat boxes. Each dancer's distance
  and heights in it are proved. Where they are from side to side, and how far they could stray in it,
  are only tested. So "clear" is proved of the pictures, and tested of the room.
- The search tries only the chosen shape, with the dancers in the order given. Another may do better.
- They're about the answers that are worked out. That the page shows those answers is only tested. So
  are its words, its fields, dragging, undo, saving, links and printing.

A few things are checked as the page runs. A setup has to be within its limits, whether it's typed, saved
or from a link. The marks must still fit once they have their names, no number may overflow, and no
face may have an empty box.

## The rules

A rule is proved only where it says **Proved**. The others are only tested.

### The dancers and the cameras

- There can be up to 30 dancers and four cameras.
- A dancer is three upright rectangles that face each camera: a head 16 cm wide and 22 tall, a neck, and
  a body as wide as the shoulders. The whole head counts as the face, corners included.
- A pose leaves 86% of a dancer's height if they bend, 74% if they kneel and 52% if they sit.
- A camera stands at least a meter in front of the stage, and its view is drawn as a panorama. Its place
  is in whole centimeters from center stage, so a stage of odd depth brings it half a centimeter nearer.
- **Proved:** Swapping two dancers moves just those two, and removing one removes nobody else.
- **Proved:** **Shortest in front** loses nobody, and fills the marks from shortest to tallest, by each
  dancer's height in their pose.
- That filling starts at the front. The front of an arc is its ends, so each arc is filled from there,
  the front arc first. An arc's marks are numbered from its middle.

### The marks

- **Proved:** Every dancer has exactly one mark. On it, their shoulders are inside the stage, and they're
  at least the chosen distance from everyone else, and never less than a shoulders' width. Distances are
  from mark to mark.
- Before they're rounded, the marks make the chosen shape in whole centimeters, centered on center stage.
  A lone dancer stands at center stage.
- **Round marks to** is 1, 5 or 10 cm. The cameras and the stage's size aren't rounded.
- **Proved:** Both measurements of every mark go to the nearest multiple of that choice. From side to
  side, a half goes away from the center line, so two marks that mirrored each other still do. From front
  to back, a half goes downstage. At 1 cm, nothing moves.
- **Proved:** The rounded marks are the only marks. They're what's measured and judged at every spacing
  that the search tries. So the stage's edge, the least distance, the shares, the room for error and the
  verdict all hold for the tape as it's laid, and another rounding may give another spacing.

### Who is blocked

A face *passes* if no more of it is hidden than the *allowance*, which is under **Cameras** and starts at
0%. It's blocked from a camera if it fails there with everyone on their marks.

- **Proved:** In a picture, each dancer has their true distance from the lens along the floor. Given their
  height in their pose, the top and bottom of their head, neck and body are right, to about a tenth of a
  millimeter at ten meters, and are rounded outward.
- **Proved:** A face's hidden *share* is exactly the area that nearer dancers cover, rounded up. What two
  of them cover is counted once.
- **Proved:** A camera's faces in view are those that pass.

### Room for error

**Room for error** is how far each dancer may stand from their mark, in any direction and all at once. It
goes from 0 to 30 cm. From a camera, a dancer may then be that much nearer or further, and at any bearing
that their circle spans. The *reach* of a head, neck or body is the box that holds it at all of those.

- **Proved:** A face's *worst share* is the area of its reach that's covered by the reaches of everyone
  who could be nearer the lens, over the area of the face's own box at its furthest. Overlaps count once,
  and it's rounded up and stops at 100%.
- **Proved:** From a camera that it isn't blocked from, a face is *at risk* if its worst share is over the
  allowance. With no room for error, nobody is at risk.
- **Proved:** Suppose that the dancers stray, but each stays inside their reach, and gets nearer the lens
  than another only where the room for error allows. Then anyone who hides part of a face was counted in
  its worst share, and every face in a clear formation still passes. With an allowance, that's proved for
  a face that looks no smaller than it does from the far side of its circle.
- A worst share errs against the face. It counts every place that the face could be and every place that
  the others could be, all together. No real take need hide that much, or any.
- **Proved:** **Holds up to** is the most room for error, up to 30 cm, at which the marks are clear.
  There's such a figure if, and only if, nobody is blocked.
- The marks are also clear with any less room for error than that. A lone dancer isn't shown the figure.

### The verdict

- **Proved:** A formation is called *clear* if, and only if, nobody is blocked and nobody is at risk, from
  any camera. With no allowance, no part of anyone is then in front of any face.
- **Proved:** A dancer counts as blocked if they're blocked from any camera, and as at risk if they're at
  risk from some camera and blocked from none. The verdict, the map and the floor all go by that.
- **Proved:** **Who is in the way** lists each face once for each camera that it's blocked or at risk
  from, and for no other, with the blocked ones first. So a dancer may be listed as both. An entry names
  everyone who covers some of the face, or whose reach counts toward its worst share if it's at risk. It
  names them once each, names nobody else, and always names someone.
- **Proved:** The remark that's chosen to go under the verdict is true of the formation shown. It never
  speaks of a search that was run for other cameras.

### The search

A spacing *fits* if its steps are whole centimeters from 20 to 300, its step back is at least the **Least
step back**, and its marks keep the first rule of the marks. The least step back stops a wedge from
flattening into a line. One spacing has *better counts* than another if it blocks fewer dancers, or as
few with fewer at risk.

- After each change, the page tries the spacings on the map, which are those that fit and whose steps are
  multiples of 5 cm. If none is clear, it goes on to try every centimeter, and says so meanwhile. It
  shows what it finds only for the setup that it was run on.
- **Proved:** A formation's width and depth are those between its outermost marks. The less they add up
  to, the *tighter* it is.
- **Proved:** Once the search has finished, there's an answer if any spacing fits, and none that fits has
  better counts. So the answer is clear if any spacing that fits is, and otherwise blocks the fewest.
- **Proved:** No spacing on the map is tighter with counts as good, though one between the map's steps
  may be.
- **Proved:** The answer is off the map only if it has better counts than everything on it. Then no
  spacing that fits is tighter with counts as good. Such an answer is handed over only once every
  centimeter has been tried.
- **Proved:** A formation is said not to fit only if no spacing fits, and then the page says why. If
  you're told to lower the least step back, it's to the longest of the map's steps that has room. The
  stage and the distance are blamed only if none of the map's steps has room, even with a lower least
  step back.

### The map, and a spacing of your own

- Press the map, or use the sliders, to try a spacing of your own. A lone dancer has no steps, map or
  sliders.
- **Proved:** A spacing of your own is kept if it's on the map, and otherwise gives way to the nearest
  that is. If the map is empty, it gives way to the search's answer.
- The map's shades are for clear, at risk, 1 or 2 blocked, and 3 or more. Where those would make it all
  one shade of blocked, the fewest get a bright one, and the rest are split in the middle.
- **Proved:** A spacing gets the shade for clear, or for at risk, if and only if that's what it is. If
  some spacings block fewer than others, they don't all get one shade.

### Names

- **Proved:** Putting names on a formation moves no mark and changes no camera's picture.
- Changing a name also changes no share and no verdict, and doesn't start the search again.
- Someone with no name is called by their mark, as in "Dancer 12", and that's never shortened.
- On the floor, a name that's short of room shrinks by up to two fifths, is then shortened, as in
  "Lee S…", and at last is left out. The tape marks have every name in full.
- **Proved:** The box for a name on the floor overlaps nobody's shoulders and no other name's box.
- Each name is drawn inside its box, so none covers a circle or a mark's number.
- With any room for error, a number on its mark would cover a small circle. So it goes before its dancer's
  name, as in "1 Yuna", and stays on the mark only if the name is left out. Someone with no name is
  labeled just "Dancer 12".
- In **Who is in the way**, a dancer at risk has their mark's number only if another has the same name.

### The floor, the views and the table of shares

- Blocked is red, with a solid outline. At risk is orange and dotted, and its tags begin with "≤".
- With any room for error, the floor draws each dancer's circle. The views draw everyone on their marks.
- A camera's view outlines each face that's blocked or at risk, and tags it with its share.
- **Proved:** No two of a view's tags overlap. One is left out if, and only if, it would cover an outlined
  face or an earlier tag that's shown.
- Each tag is drawn in the box that was judged, and **Who is in the way** has every share.
- With any room for error, the table of shares adds each dancer's worst share. **Proved:** That's the
  highest of the cameras'.
- In that table, all the cameras' columns are laid out alike. With four cameras in a narrow panel, every
  share goes under its face. A phone leaves out the faces and the column "Most".

### Dragging

- Drag a camera on the floor to move it, or one dancer onto another to swap them. What's dragged stays
  under the pointer, even if the page scrolls.
- **Proved:** While a camera is held, the marks stay as they were, and the verdict and the shares are
  those from its new place.
- Meanwhile the map has no shades. The search runs when the camera is let go.
- **Proved:** A point on anyone's circle means the dancer whose mark is nearest, whatever names are there.
- So a press on a circle picks up that dancer. A dancer lands on the circle or the name that's under the
  pointer, or else on the nearest mark within a shoulders' width.

### Typing, undo and saving

- A number counts once you press Enter or leave its field.
- A press straight after typing enters what was typed, and acts on what was under the pointer. The page
  holds still until the press is over, and so does a search that ends meanwhile. A pressed spacing that
  no longer fits gives way to the nearest that does. The entry and the press are two changes to undo.
- Ctrl+Z does what **Undo** does, wherever the focus is, and Ctrl+Shift+Z or Ctrl+Y what **Redo** does.
  In a field with typing that hasn't been entered, Ctrl+Z undoes just that typing, and redo does nothing.
- The setup is saved in the browser, and **Copy link** shares it. A tab that has missed another's change
  shows that change, and asks you to make yours again.
- Older saves and links have no room for error, and a rounding of 1 cm. One with a rounding other than
  1, 5 or 10 is outside the limits.

### The sheet, and printing it

- The tape marks are enough to set up the room, on screen and in print. They give the stage's width and
  depth, each camera's place from center stage and its lens height, and who bends, kneels or sits. Those
  are the marks, cameras and poses that the verdict was worked out from.
- They say how near to stay if there's any room for error, and what they're rounded to at 5 or 10 cm.
- Each measurement shows whole, on one line, in windows from 360 pixels wide and in print.
- If the search could still move the marks, **Print** waits until they're final, says so, and then prints
  once. If the browser's own command is used meanwhile, or during a drag, each page of tape marks says
  that they aren't final.
- **Proved:** Once the marks are called final, no more of the search moves them. They're final at the
  latest when it has finished. Nothing in the page prints but that button's action.

## Its limits

The owner has settled these.

- **A clear answer on the map isn't tightened to the centimeter.** That would move marks that have
  already been taped. In 297 generated studios, whole centimeters were about 2% tighter on average, and
  28% at most.
- **The steps, and the least step back, are from before rounding.** So two rows may be taped closer than
  that. Two that are 65 cm apart may be taped 60 apart.
- **One formation is saved, and a link is the backup.** Start over, a shared link and a lower head count
  can be undone only until the page is reloaded, and a browser that's killed may lose its last minute.
- **"Clear" has no margin but the room for error,** and a dancer is flat. Someone who strays further, a
  camera that's a little off its place, or the depth of a real head can hide the edge of a face. Raised
  arms, hair, props and movement aren't modeled, so check a close call through a real lens.
- **A close call goes against the face.** A rectangle's top and bottom bow slightly in a picture, and
  the page counts the whole box round it. In tests, nine in ten partly hidden faces got the true
  share, rounded up. In an ordinary studio the rest were up to 3 points too high. It's more for wide
  shoulders near a lens that's well above or below them: one test has 21% for a true 8%. A face's own box
  is a little large too, so about one share in 1,000 was too low, by under a tenth of a point. That
  matters only with an allowance, and is accepted.
- **The stage's edge and the least distance are kept only by the marks.** The room for error may reach
  past the edge, and it doesn't keep dancers from colliding. A larger least distance does.
- **A lens is taken to be wide enough** for everyone, however near it stands.
- **A pose's height is an estimate,** and stays rounded down to a whole centimeter. So someone who bends,
  kneels or sits may hide a sliver that isn't counted.
- **The sheet has no dancers' heights,** so name the dancers before reordering them.

With no GPU, the largest setup took a third to a half of a second to search, and about 40 ms to redraw at
each move of a camera. Trying every centimeter took up to two seconds for about eleven dancers and nine
for the largest setup, and the page goes on answering meanwhile. With room for error, the largest setup
took about 0.6 s, 45 ms and twelve seconds. A search takes about as long with rounded marks.

## How it's tested

    stet test           # some of the tests need Chromium
    stet test --scripts # also runs test/, on a real clock, with `chromium` on the PATH
    stet prove
    stet release        # writes the site to site/dist

- A separate model casts exact shadows, to test where a dancer is from side to side in a picture. It
  covers every pose, and the whole range of heights, shoulders, stages and cameras. Anyone who shades a
  face by however little has to be named. Other names, and the share, may differ from the model's only by
  what the boxes add. It rounds a pose's height down, as the page does. There are also cases worked out
  by hand, and a ray tracer.
- The same model moves everyone within their circles, to test that a reach holds its part and is no larger
  than it has to be. No shadow may then be over a worst share, or cast by someone unnamed, or over the
  allowance in a clear formation.
- Rows, wedges and single arcs are tried at generated sizes, and several arcs by examples. They have to
  make their shape, and be centered to within half the rounding.
- Presses are tried by mouse and by an emulated finger.
- The scripts check that the search gets to its end over many bursts, what **Print** prints, and the
  browser's own Undo. They also check that in the largest setup, a move of any drag takes less than a
  third of the work of a search.
- The printed layout has been looked at as Chromium's PDF, for 11 and 30 dancers on A4, but not on paper.

## The code

site/src/rules has plain functions, with no page in them. Read setup, shapes, marks, picture, rects,
sight, straying, plan, risk, report, search, remark, misfit, shades, tags and labels, in that order. A
Plan has the marks and the verdict on them, risk is its part for the room for error, and a Report tells
the views who is clear, at risk or blocked. Beside those, edits changes the lists of dancers and cameras,
wording has the page's words, and numbers turns a float into a whole number.

The state is in site/src. Start with session, which says how the others fit together.

| File | What it has |
|-|-|
| session | What the page shows: the setup, its plan and its report |
| saving | The saved setup, each change to it, undo and other tabs |
| pressing | Holding the page still for a press, with the order of events |
| drafts | What a drag asks for, until it's kept or discarded |
| searching | The search, and its bursts in the background |
| undo_keys, sharing, printing | The keys for undo, links and **Print** |

site/src/views draws all that, and app.stet lays the views out. The floor takes several files. floor and
floor_parts draw it, floor_frame chooses how much of it shows, floor_pointer finds what's under the
pointer, and floor_drags runs its two drags.

The rules' tests are beside the rules. The page's are in site/src, in a file for each subject, such as
dragging, labels, undo or layout. Each of the two folders keeps what its tests share in helpers.tests.

The page uses Stet's look, icons, tabs, dialog, toasts, shortcuts, data_table, sortable, undo and
zoomable. It leaves out these parts:

- zoomable on the floor, where a drag moves a camera or a dancer. The floor has a close-up instead.
- data_table's grid for the dancers, whose rows have to be dragged into order. They're a sortable list.
- data_table for the cameras on the sheet. They're a list of up to four lines, which wrap on a phone.
- panes, since the drawings keep their proportions and the page scrolls as one.
- tooltips, since the few buttons that are only an icon are familiar ones.
