# Every Face in View

A dance formation calculator. It spaces rows, wedges and arcs so that every performer's face shows
through the gaps from every camera, and lists the tape marks to lay. It's a web page with no server,
written in Stet. Stet's pages are experimental, and this one has been tried only in Chromium.

    stet run --watch    # serves it at http://127.0.0.1:8080, and needs Node 22.15 or later
    stet test           # some of the tests need Chromium
    stet test --scripts # also runs test/, on a real clock, with `chromium` on the PATH
    stet prove
    stet release        # writes the site to site/dist

## Using it

Enter the shape and the stage under **Formation**, the head count, heights and poses under
**Dancers**, and up to four **Cameras**. All lengths are in centimeters. After each change, the page
finds the tightest spacing that clears everyone, and draws the floor and each camera's view.

- Drag a camera on the floor to move it, or one dancer onto another to swap them. While a camera is
  held, the marks stay where they were and are judged from its new place, and the map has no shades.
  The search runs when it's let go.
- What's dragged on the floor stays under the pointer, even if the page scrolls. A dancer lands on the
  circle or the name that's under the pointer, or else on the nearest mark within a shoulders' width.
- A press on a dancer's circle picks up that dancer, and no name covers a circle or a mark's number. A
  name that's short of room shrinks by up to two fifths, is then shortened, as in "Lee S…", and at last
  is left out. "Dancer 12" is never shortened. The tape marks have every name in full.
- The map shows how every spacing in steps of 5 cm turned out. Press it, or use the sliders, to try
  one of your own. A lone dancer has no steps, map or sliders.
- The map's shades are for clear, at risk, 1 or 2 blocked, and 3 or more. Where those would make it all
  one shade of blocked, the fewest get a bright one, and the rest are split in the middle.
- A camera's view outlines each face that's blocked or at risk. Its percent tag is left out if it would
  cover another tag or outline, and **Who is in the way** has every share.
- In the table of shares, all the cameras' columns are laid out alike. With four cameras in a narrow
  panel, every share goes under its face. A phone leaves the faces out.
- If nothing on the map is clear, the page goes on to try every centimeter, and says so meanwhile.
- Changing a name never moves a mark or changes the verdict, and doesn't start the search again.
- If no spacing is clear, the page shows the one that blocks the fewest dancers, and then has the
  fewest at risk. Having the front kneel, putting the shortest in front or raising a camera often helps.
- If nothing fits, the page says why: the least step back is too long, or no spacing tried has room.
- The setup is saved in the browser. **Copy link** shares it, and **Print** gives a sheet to tape from.
  A number counts once you press Enter or leave its field. A tab that has missed another's change
  shows that change, and asks you to make yours again.
- A press straight after typing enters what was typed, and acts on what was under the pointer. The page
  holds still until the press is over, and so does a search that ends meanwhile. A pressed spacing that
  no longer fits gives way to the nearest that does. The entry and the press are two steps to undo.
- Ctrl+Z does what **Undo** does, wherever the focus is, and Ctrl+Shift+Z or Ctrl+Y what **Redo** does.
  In a field with typing that hasn't been entered, Ctrl+Z undoes just that typing, and redo does nothing.
- If the search could still move the marks, **Print** waits for it, says so, and then prints once. If the
  browser's own command is used meanwhile, or during a drag, each page of tape marks says that they
  aren't final.
- The tape marks are enough to set up the room, on screen and in print. They give the stage's width
  and depth, each camera's place from center stage and its lens height, and who bends, kneels or sits.
  Those are the cameras and poses that the verdict was worked out from. Each measurement shows whole,
  on one line, in windows from 360 pixels wide and in print.

## Room for error

Nobody lands exactly on the tape. **Room for error**, under Formation, is how far each dancer may stand
from their mark, in any direction and all at once. It goes from 0 to 30 cm, and older saves and links
have 0. The stage's edge and the least distance are still measured from the marks.

- From a camera, a dancer may be that much nearer or further, and at any bearing that their circle
  spans. The *reach* of a head, neck or body is the box that holds it at all of those.
- A face's *worst share* is the area of its reach that's covered by the reaches of everyone who could
  be nearer the lens, over the area of the face's own box at its furthest. Overlaps count once, and
  it's rounded up and stops at 100%.
- **A worst share errs against the face.** It counts every place that the face could be and every place
  that the others could be, all together. No real take need hide that much, or any.
- A face is *blocked* if it fails with everyone on their marks. From a camera that it isn't blocked from,
  it's *at risk* if its worst share is over the allowance. A dancer who's blocked from one camera and at
  risk from another is listed for both, and counts only as blocked.
- A formation is *clear* if nobody is blocked and nobody is at risk.
- **Holds up to** is the most room for error at which the marks shown are clear. It shows whenever
  nobody is blocked, but not for a lone dancer.
- With any room for error, the floor draws each dancer's circle, the table of shares has each dancer's
  highest worst share, and the tape marks say how near to stay. The views draw everyone on their marks.
  A mark's number on the floor moves aside, since it would cover a small circle. It goes before its
  dancer's name, as in "1 Yuna", or stays on the mark if the name is left out. Someone with no name is
  just "Dancer 12".
- At risk is orange and dotted, and its tags begin with "≤". Blocked is red, with a solid outline.
- In **Who is in the way**, a dancer at risk has their mark's number only if another has the same name.

## Rounded marks

Round figures are quicker to tape. **Round marks to**, under Formation, is 1, 5 or 10 cm. Older saves
and links have 1, and one with any other value is outside the limits.

- Each of a mark's two measurements goes from its whole centimeters to the nearest multiple of the choice.
  From side to side, a half goes away from the center line, so that the two sides still match. From front
  to back, a half goes downstage. At 1 cm, nothing moves.
- **The rounded marks are the only marks.** They're what's listed, drawn, measured and judged, at every
  spacing that the search tries. So the stage's edge, the least distance, the shares, the room for error
  and the verdict all hold for the tape as it's laid, and another choice may give another spacing.
- The steps are those of the shape before it's rounded, and so is the least step back. Two rows that are
  65 cm apart may be taped 60 apart.
- At 5 or 10, the tape marks say what they're rounded to. The cameras and the stage's size aren't rounded.

## Its limits

The owner has settled these.

- **A clear answer on the map isn't tightened to the centimeter.** That would move marks that have
  already been taped. In 297 generated studios, whole centimeters were about 2% tighter on average, and
  28% at most.
- **One formation is saved, and a link is the backup.** Start over, a shared link and a lower head count
  can be undone only until the page is reloaded, and a browser that's killed may lose its last minute.
- **"Clear" has no margin but the room for error,** and a dancer is flat. Someone who strays further, a
  camera that's a little off its place, or the depth of a real head can hide the edge of a face.
- **A close call goes against the face.** A rectangle's top and bottom bow slightly in a picture, and
  the page counts the whole box round it. In tests, nine in ten partly hidden faces got the true
  share, rounded up. In an ordinary studio the rest were up to 3 points too high. It's more for wide
  shoulders near a lens that's well above or below them: one test has 21% for a true 8%. A face's own box
  is a little large too, so about one share in 1,000 was too low, by under a tenth of a point. That
  matters only with an allowance, and is accepted.
- **The room for error may reach past the stage's edge.** Only the marks are kept inside it.
- **The room for error doesn't keep dancers from colliding.** A larger least distance does.
- **A lens is taken to be wide enough** for everyone, however near it stands.
- **The least step back is from before rounding,** so two rows may be taped closer than that.
- **A pose's height is an estimate,** and stays rounded down to a whole centimeter.
- **The sheet has no heights,** so name the dancers before reordering them.

## What the brief left open

- **A dancer** is three upright rectangles that face each camera: a head 16 cm wide and 22 tall, a
  neck, and a body as wide as the shoulders. The whole head counts as the face, corners included.
  Raised arms, hair, props and movement aren't modeled, so check a close call through a real lens.
- **A pose** leaves 86% of a dancer's height if they bend, 74% if they kneel and 52% if they sit.
- **A face passes** if no more of it is hidden than the allowance, which starts at 0%. Shares are
  rounded up.
- **A camera** stands at least a meter in front of the stage. Its view is drawn as a panorama. Its place
  is in whole centimeters from center stage, so a stage of odd depth brings it half a centimeter nearer.
- **The tightest** formation has the least width plus depth. The steps across and back go from 20 to
  300 cm. A multiple of 5 is used unless another whole centimeter blocks fewer dancers, or as few with
  fewer at risk, or only that fits. The least step back stops a wedge from flattening into a line.
- **The front** of an arc is its ends, so **Shortest in front** fills each arc from there, the front arc
  first. Its marks are numbered from the middle.
- **Marks** are whole centimeters, and the formation is centered on center stage before they're rounded.
  Distances are from mark to mark. Stage left is the dancers' left as they face the cameras.
- There can be up to 30 dancers. The largest setup took a third to a half of a second to search, and
  about 40 ms to redraw at each move of a camera, with no GPU. Trying every centimeter took up to two
  seconds for about eleven dancers and nine for the largest setup, and the page goes on answering
  meanwhile. With room for error, the largest setup took about 0.6 s, 45 ms and twelve seconds. A search
  takes about as long with rounded marks.

## The rules that it keeps

The rules below are **proved**, for every call that returns. They share three gaps.

- They're about each camera's *picture*, in which a dancer is three flat boxes and the lens takes in
  everyone. Each dancer's distance and heights in it are proved. Where they are from side to side, and
  their reach, are only tested. So "clear" is proved of the pictures, and tested of the room.
- The search tries only the chosen shape, with the dancers in the order given. Another may do better.
- They're about the answers that are worked out. That the page shows those answers is only tested.

A spacing *fits* if its steps are whole centimeters from 20 to 300, its step back is at least the least
step back, and its marks keep the first rule below. It's *on the map* if it fits and is one of those that
are tried first. One spacing has *better counts* than another if it blocks fewer dancers, or as few with
fewer at risk.

**The marks**

- Every dancer has exactly one mark. On it, their shoulders are inside the stage, and they're at least
  the chosen distance from everyone else, and never less than a shoulders' width. Someone who strays
  within the room for error may be nearer than that, or over the stage's edge.
- Both measurements of every mark are the nearest multiples of the rounding, with halves going outward
  and downstage. Two marks that mirrored each other still do, and at 1 cm nothing moves.
- Every rule here is about the rounded marks, but the steps and the least step back are from before
  rounding. So two rows may be taped closer than the least step back.
- A formation's width and depth are those between its outermost marks. The less they add up to, the
  tighter it is.

**Who is blocked**

- In a picture, each dancer has their true distance from the lens along the floor. Given their height in
  their pose, the top and bottom of their head, neck and body are right, to about a tenth of a millimeter
  at ten meters, and are rounded outward.
- A face's hidden share is exactly the area that nearer dancers cover, rounded up. What two of them
  cover is counted once.
- A formation is called clear if, and only if, every face passes from every camera and none is at risk.
  With no allowance, no part of anyone is then in front of any face.
- A dancer is listed as blocked once for each camera that they fail from, and for no other. Each entry
  names everyone who covers some of their face, once each, and nobody else. It always names someone.
- The verdict and the map count a dancer as blocked if they fail from any camera, and as at risk if
  they're at risk from some camera and blocked from none. A camera's faces in view are those that pass.

**Room for error**

- A worst share is exactly as it's defined above, and the table's is the highest of the cameras'. With
  no room for error, nobody is at risk.
- A face is listed as at risk once for each camera that it's at risk from, and for no other. Each entry
  names everyone whose reach counts toward its worst share, and nobody else. It always names someone.
- Suppose that the dancers stray, but each stays inside their reach, and gets nearer the lens than
  another only where the room for error allows. Then anyone who hides part of a face was counted in its
  worst share, and every face in a clear formation still passes. With an allowance, that's proved for a
  face that looks no smaller than it does from the far side of its circle.
- **Holds up to** is the most room for error, up to 30 cm, at which the marks are clear. There's such a
  figure if, and only if, nobody is blocked.

**The search**

- Once the search has finished, there's an answer if any spacing fits, and none that fits has better
  counts. So the answer is clear if any spacing that fits is.
- No spacing on the map is tighter with counts as good, though one between the map's steps may be.
- The answer is off the map only if it has better counts than everything on it. Then no spacing that fits
  is tighter with counts as good. Such an answer is handed over only once every centimeter has been tried.
- A spacing of your own is kept if it's on the map, and otherwise gives way to the nearest that is. If
  the map is empty, it gives way to the search's answer.
- While a camera is held, the marks stay as they were, and the verdict and the shares are those from its
  new place.
- Once the marks are called final, which is what **Print** waits for, no more of the search moves them.
  They're final at the latest when it has finished. Nothing in the page prints but that button's action.
- Putting names on a formation moves no mark and changes no camera's picture.
- The remark that's chosen to go under the verdict is true of the formation shown. It never speaks of a
  search that was run for other cameras.
- A formation is said not to fit only if no spacing fits. If you're told to lower the least step back,
  it's to the longest of the map's steps that has room. The stage and the distance are blamed only if
  none of the map's steps has room, even with a lower least step back.

**The map, the dancers' order, the tags and the labels**

- A spacing gets the map's shade for clear, or for at risk, if and only if that's what it is. If some
  spacings block fewer than others, they don't all get one shade.
- Swapping two dancers moves just those two, and removing one removes nobody else. **Shortest in front**
  loses nobody, and fills the marks from shortest to tallest, by each dancer's height in their pose.
  Which marks count as the front is only tested.
- No two of a view's percent tags overlap. One is left out if, and only if, it would cover an outlined
  face or an earlier tag that's shown.
- On the floor, the box for a dancer's name overlaps nobody's shoulders and no other name's box. Which
  names have room, and that each is drawn inside its box, are only tested.
- A point on anyone's circle means the dancer whose mark is nearest, whatever names are there. Finding
  the point that's under the pointer is only tested.

These are **only tested**.

- Where a dancer is from side to side in a picture. A separate model casts exact shadows, for every
  pose and over the whole range of heights, shoulders, stages and cameras. Anyone who shades a face by
  however little has to be named. Other names, and the share, may differ from the model's only by what
  the boxes add. There are also cases worked out by hand, and a ray tracer.
- How much height a pose leaves. The page and that model both round it down to a whole centimeter, so
  someone who bends, kneels or sits may hide a sliver that isn't counted.
- That a reach holds its part wherever the dancer stands in their circle, and is no larger than it has
  to be. The same model moves everyone within their circles. No shadow may then be over a worst share,
  or cast by someone unnamed, or over the allowance in a clear formation.
- That marks are clear with any less room for error than they hold up to.
- That the marks make the chosen shape before they're rounded, that they're centered to within half the
  rounding, that the map's steps are the multiples of 5, and which marks are in front. Rows, wedges and
  single arcs are tried at generated sizes, and several arcs by examples.
- That the page gets to the end of the search, over many bursts, and shows it only for the setup that
  it was run on.
- That a name changes no share and no verdict, and doesn't start the search again.
- That **Print** waits for final marks and prints once, and that any other printout has its warning.
- That the undo keys do what the buttons do, and that a press straight after typing acts on what was
  under it, by mouse and by an emulated finger.
- That the sheet lists the marks, the poses and the cameras that were judged, and that each tag is drawn
  in its box.
- That in the largest setup, a move of any drag takes less than a third of the work of a search.
- The words for each remark and reason, all that the page draws, its fields, dragging, undo, saving
  and links. That includes a lone dancer's being at center stage.

These are **checked as the page runs**: that a setup is within its limits, whether it's typed, saved or
from a link, that the marks still fit once they have their names, and that no number overflows and no
face has an empty box.

The printed layout has been looked at as Chromium's PDF, for 11 and 30 dancers on A4, but not on paper.

## The code

site/src/rules has plain functions, with no page in them. Read setup, shapes, marks, picture, rects,
sight, straying, plan, search, remark, misfit, shades, tags and labels, in that order.
site/src/session.stet has the state, and site/src/views draws it. Beside the state, pressing follows
each press, undoing has the keys for undo, and printing has **Print**.

The page uses Stet's look, icons, tabs, dialog, toasts, shortcuts, data_table, sortable, undo and
zoomable. It leaves out these parts:

- zoomable on the floor, where a drag moves a camera or a dancer. The floor has a close-up instead.
- data_table's grid for the dancers, whose rows have to be dragged into order. They're a sortable list.
- data_table for the cameras on the sheet. They're a list of up to four lines, which wrap on a phone.
- panes, since the drawings keep their proportions and the page scrolls as one.
- tooltips, since the few buttons that are only an icon are familiar ones.
