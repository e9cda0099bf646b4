# Every Face in View

A dance formation calculator. It spaces rows, wedges and arcs so that every performer's face shows
through the gaps from every camera, and lists the tape marks to lay. It's a web page with no server,
written in Stet. Stet's pages are experimental, and this one has been tried only in Chromium.

    stet run --watch    # serves it at http://127.0.0.1:8080, and needs Node 22.15 or later
    stet test           # some of the tests need Chromium
    stet prove
    stet release        # writes the site to site/dist

## Using it

Enter the shape and the stage under **Formation**, the head count, heights and poses under
**Dancers**, and up to four **Cameras**. All lengths are in centimeters. After each change, the page
finds the tightest spacing that clears everyone, and draws the floor and each camera's view.

- Drag a camera on the floor to move it, or one dancer onto another to swap them.
- The map shows how every spacing turned out. Press it, or use the sliders, to try one of your own.
- If no spacing is clear, the page shows the one that blocks the fewest dancers. Having the front
  kneel, putting the shortest in front or raising a camera often helps.
- The setup is saved in the browser. **Copy link** shares it, and **Print** gives a sheet to tape from.

## What the brief left open

- **A dancer** is three upright rectangles that face each camera: a head 16 cm wide and 22 tall, a
  neck, and a body as wide as the shoulders. The whole head counts as the face, corners included.
  Raised arms, hair, props and movement aren't modeled, so check a close call through a real lens.
- **A pose** leaves 86% of a dancer's height if they bend, 74% if they kneel and 52% if they sit.
- **A face passes** if no more of it is hidden than the allowance, which starts at 0%. Shares are
  rounded up.
- **A camera** stands at least a meter in front of the stage, and is taken to have a lens that's wide
  enough for everyone. Its view is drawn as a panorama.
- **The tightest** formation has the least width plus depth. The steps across and back are tried from
  20 to 300 cm, in fives. The least step back stops a wedge from flattening into a line.
- **Marks** are whole centimeters, and the formation is centered on center stage. Distances are from
  mark to mark. Stage left is the dancers' left as they face the cameras.
- There can be up to 30 dancers. The largest setup took about a third of a second to search, so
  dragging a camera lags there.

## The rules that it keeps

These are **proved**, in site/src/rules, for every call that returns.

- Every dancer has exactly one mark. Their shoulders are inside the stage, and they're at least the
  chosen distance from everyone else, and never less than a shoulders' width.
- A formation is called clear if, and only if, every face passes in every camera's picture. With no
  allowance, no part of anyone is then in front of any face.
- In a picture, a face's hidden share is exactly the area that nearer dancers cover, rounded up. What
  two of them cover is counted once.
- A dancer is listed as blocked for just the cameras that they fail from, with everyone who covers
  some of their face in that picture, and nobody else. That's never an empty list.
- If any of the spacings that are tried fits, there's a formation. If any of them clears everyone,
  the search's answer does too, and none that clears everyone is tighter.

These are **only tested**.

- Turning the room into a camera's picture, which the proofs take as given. It's compared with cases
  worked out by hand, and with a separate model that traces rays through the room.
- That the marks make the chosen shape, that the spacings tried are the ones above, and that a
  formation's width and depth are added up rightly.
- The number of blocked dancers, and the choice of spacing when none is clear.
- All that the page draws and says, its fields, dragging, undo, saving and links.

The printed layout has only been looked at on a screen.

## The code

site/src/rules has plain functions, with no page in them. Read setup, shapes, marks, picture, rects,
sight, plan and search, in that order. site/src/session.stet has the state, and site/src/views draws it.

The page uses Stet's look, icons, tabs, dialog, toasts, shortcuts, data_table, sortable, undo and
zoomable. It leaves out these parts:

- zoomable on the floor, where a drag moves a camera or a dancer. The floor has a close-up instead.
- data_table's grid for the dancers, whose rows have to be dragged into order. They're a sortable list.
- panes, since the drawings keep their proportions and the page scrolls as one.
- tooltips, since the few buttons that are only an icon are familiar ones.
