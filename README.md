# Every Face in View

A dance formation calculator. It spaces rows, wedges and arcs so that every performer's face shows
through the gaps from every camera, and lists the tape marks to lay. It's a web page with no server,
written in Stet. Stet's pages are experimental, and this one has been tried only in Chromium.

    stet run --watch    # serves it at http://127.0.0.1:8080, and needs Node 22.15 or later
    stet test           # some of the tests need Chromium
    stet prove
    stet release        # writes the site to site/dist

## Using it

Enter the shape and the stage under **Formation**, the head count, heights and poses under
**Dancers**, and up to four **Cameras**. All lengths are in centimeters. After each change, the page
finds the tightest spacing that clears everyone, and draws the floor and each camera's view.

- Drag a camera on the floor to move it, or one dancer onto another to swap them.
- The map shows how every spacing turned out. Press it, or use the sliders, to try one of your own.
- If no spacing is clear, the page shows the one that blocks the fewest dancers. Having the front
  kneel, putting the shortest in front or raising a camera often helps.
- If nothing fits, the page says why: the least step back is too long, a step would fit but is
  between those that are tried, or none of those tried has room.
- The setup is saved in the browser. **Copy link** shares it, and **Print** gives a sheet to tape from.

## What the brief left open

- **A dancer** is three upright rectangles that face each camera: a head 16 cm wide and 22 tall, a
  neck, and a body as wide as the shoulders. The whole head counts as the face, corners included.
  Raised arms, hair, props and movement aren't modeled, so check a close call through a real lens.
- **A pose** leaves 86% of a dancer's height if they bend, 74% if they kneel and 52% if they sit.
- **A face passes** if no more of it is hidden than the allowance, which starts at 0%. Shares are
  rounded up.
- **A close call goes against the face.** A rectangle's top and bottom bow slightly in a picture, and
  the page counts the whole box round it. In tests, nine in ten partly hidden faces got the true
  share, rounded up. In an ordinary studio the rest were up to 3 points too high. It's more for wide
  shoulders near a lens that's well above or below them: one test has 21% for a true 8%.
- **A camera** stands at least a meter in front of the stage, and is taken to have a lens that's wide
  enough for everyone. Its view is drawn as a panorama. Its place is in whole centimeters from center
  stage, so a stage of odd depth brings it half a centimeter nearer.
- **The tightest** formation has the least width plus depth. The steps across and back are tried from
  20 to 300 cm, in fives. The least step back stops a wedge from flattening into a line.
- **Marks** are whole centimeters, and the formation is centered on center stage. Distances are from
  mark to mark. Stage left is the dancers' left as they face the cameras.
- There can be up to 30 dancers. The largest setup took about a third of a second to search, so
  dragging a camera lags there.

## The rules that it keeps

These are **proved**, in site/src/rules, for every call that returns. A spacing is *on the map* if it's
one of those tried, keeps the least step back, and gives marks that keep the first rule.

- Every dancer has exactly one mark. Their shoulders are inside the stage, and they're at least the
  chosen distance from everyone else, and never less than a shoulders' width.
- In a camera's picture, each dancer has their true distance from the lens along the floor. Given
  their height in their pose, the top and bottom of their head, neck and body are right, and are
  rounded outward by no more than about a tenth of a millimeter at ten meters.
- A formation is called clear if, and only if, every face passes in every camera's picture. With no
  allowance, no part of anyone is then in front of any face in those pictures.
- In a picture, a face's hidden share is exactly the area that nearer dancers cover, rounded up. What
  two of them cover is counted once.
- A dancer is listed as blocked once for each camera that they fail from, and for no other. They're
  listed with everyone who covers some of their face in that picture, once each, and nobody else.
  That's never an empty list.
- The number of blocked dancers is the number who fail from at least one camera, in the verdict and on
  the map. A camera's count of faces in view is the number that pass from it.
- A formation's width and depth are those between its outermost marks, and its tightness is their sum.
- If any spacing is on the map, there's a formation. None on the map blocks fewer dancers than the
  search's answer, and none that blocks as few is tighter. So the answer is clear if any of them is.
  A spacing that's off the map may do better.
- A spacing of your own is kept if it's on the map, and otherwise gives way to the nearest that is.
- The remark that's chosen to go under the verdict is true of the formation shown.
- When nothing fits, the reason that's chosen is true. A step back that's advised is the longest with
  room among those tried, and a step that "would fit" does. The stage and the distance are blamed only
  if no spacing that's tried has room, whatever its step back.

These are **only tested**.

- Where a dancer is from side to side in a picture, and how much height a pose leaves. So "clear" is
  proved of the pictures, and tested of the room. A separate model casts exact shadows, for every
  pose and over the whole range of heights, shoulders, stages and cameras. Anyone who shades a face by
  however little has to be named. Other names, and the share, may differ from the model's only by what
  the boxes add. There are also cases worked out by hand, and a ray tracer.
- That the marks make the chosen shape and are centered, and that the spacings tried are the ones
  above. Rows, wedges and single arcs are tried at generated sizes, and several arcs by examples.
- Finding a step that fits between those tried. None was missed for rows or wedges, and about one in
  1,000 for arcs that only just fit. The page then says only that none of those tried has room.
- The words for each remark and reason, all that the page draws, its fields, dragging, undo, saving
  and links.

These are **checked as the page runs**: that a setup is within its limits, whether it's typed, saved or
from a link, and that no number overflows and no face has an empty box.

The printed layout has only been looked at on a screen.

## The code

site/src/rules has plain functions, with no page in them. Read setup, shapes, marks, picture, rects,
sight, plan, search, remark and misfit, in that order. site/src/session.stet has the state, and
site/src/views draws it.

The page uses Stet's look, icons, tabs, dialog, toasts, shortcuts, data_table, sortable, undo and
zoomable. It leaves out these parts:

- zoomable on the floor, where a drag moves a camera or a dancer. The floor has a close-up instead.
- data_table's grid for the dancers, whose rows have to be dragged into order. They're a sortable list.
- panes, since the drawings keep their proportions and the page scrolls as one.
- tooltips, since the few buttons that are only an icon are familiar ones.
