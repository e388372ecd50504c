# By the Ninth Balcony

Draw a small mark on a balcony of a white card apartment block. It stands up as red wire, grows six legs and visits the neighbors, and each of them makes a little more of it. By the ninth balcony it's the size of three floors, and on its way home.

It's a web page written in Stet, whose pages are experimental. It has only been tried in Chromium.

    stet run --watch    # serves it at http://127.0.0.1:8080, and needs Node 22.15 or later
    stet test           # the page's tests need Chromium
    stet prove

## Using it

- **Draw** one line on any balcony. Or press Doodle, or choose a balcony with the arrows and press D.
- **Hold** the red button or Space, or keep the pen pressed and still. Let go, and it waits where it is.
- **Point** at a balcony to see how its resident exaggerates. There are 36 residents, and nine manners among them. Point at one of the small portraits to pick that copy out on the wall.
- **Undo** (Ctrl+Z or ⌘Z) takes back one hold at a time, and then the line itself.
- **Save** downloads a PNG. The picture is also kept in the browser, until you **Clear** it.

## What was decided here

- The brief's "button" could be the mouse's or one on the page, so both work.
- A rumor calls first on the neighbor that the pen was traveling toward. The line settles the rest of its route, which passes nine or eleven neighbors. At home it's retold once more, and sits down.
- A mark of any size stands up at about half a floor, so a finger can draw large on a phone. Size means width or height, whichever is more.
- There's one creature at a time. A new line ends the last rumor where it stands, and undoing that line brings its creature back.
- Outside a dialog, Space always holds the red button. Enter presses the others.
- If the device asks for reduced motion, nothing trembles or twitches.

## The rules

**Proved,** for calls that return:

- Each copy is made from the one before, next door to it, and the first is made from the mark. A copy depends only on its resident's manner and on the wire that they heard. A route's shape is checked each time one is planned, and a test plans every possible one. (tale.stet, route.stet)
- Undo gives back exactly the rumors that there were before the latest line or run, however long the run was. Neither creeping nor Undo changes an earlier rumor. That one hold makes one run is only tested. (picture.stet)
- A creature goes just as far as the time that it's given, and stops at home. (picture.stet)
- While nothing is held and no line is being drawn, the passing of time doesn't change the rumors. Noticing that a button was let go is only tested. (session.stet)

**Only tested:**

- Each manner does what its name says. Every retelling is larger, a wobble spans three floors at the ninth balcony, and the copies of some sample marks touch their rails and stay in the picture.
- The creature trembles, keeps its feet planted, and walks back along its route on Undo. Blinds twitch when it's near.
- The canvas shows the copies that the rules give, and sampled pixels are the same after Undo. The portraits, names and sentences match.
- Keys, touch, interrupted gestures, a phone's screen, reloading, a second tab and the PNG.

## The code

site/src/rules/ has the rules, with no vars, views or canvas. Start with tale.stet, picture.stet and session.stet. site/src/paint/ paints the model, and the files in site/src/ are the state and the views.

It uses Stet's look, icons, dialog, toasts and shortcuts. It leaves out:

- extra/undo, which keeps whole copies. A rumor only needs to remember where its runs began, and that's small enough to save, so Undo outlasts a reload.
- extra/zoomable, because dragging pans it, and here dragging draws.
- Tooltips, since the buttons have words, and a tip would cover the portraits being compared.
