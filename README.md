# By the Ninth Balcony

This is a web page for making pictures out of gossip. You draw a small mark on a balcony of a white card apartment block. It stands up as red wire, grows six legs and visits the neighbors, and each of them exaggerates it and keeps a copy. By the ninth balcony it's three floors tall or wide. You compose the picture by choosing where each rumor starts, who hears it and how long it runs.

## Make a first picture

The page is written in Stet, whose pages are experimental, and it has only been tried in Chromium. You need Stet, and Node 22.15 or later. Run this in the project's folder, and open http://127.0.0.1:8080.

    stet run --watch

1. Point at the balconies until the nameplate says "3C, Mme Roux". The number is the floor, and the letter counts from the left.
2. Drag a small line there, and let go. It stands up, and a pencil guide shows the route that it will take.
3. Click 3F, 5F and 5C to invite their residents. The guide now runs 3C, 3D, 3E, 3F, 4F, 5F, 5E, 5D, 5C, 4C and back to 3C.
4. Hold Space for 15 seconds. The creature leaves a copy at each rail, and the sentence above the red button ends up saying "It has come home".
5. Press Save to download the picture, or Undo to walk the creature back.

## The rules

This is the only home of the rules. **Bold text marks the owner's own decisions and limits.**

### Drawing

The pen is the mouse's main button or a finger. It draws one line, which starts on any balcony. A pen that has stayed within 6 screen pixels of its press has drawn no line. If such a press is lifted within 0.9 seconds it's a tap, and otherwise it's only looking.

Doodle draws a line for you, and so does D on the balcony that you've chosen with the arrows. **Doodle is enough for drawing by keyboard,** so the keys don't choose the shape or the way that it sets off.

A mark of any size stands up at about half a floor, so a finger can draw large on a phone. Size means width or height, whichever is more. **Three floors tall or wide is enough,** and a copy is never stood on end, since the resemblance matters more.

There's one creature at a time. A new line ends the last rumor where it stands.

### Holding and resting

The creature creeps while you hold the red button or Space, and waits where it is when you let go. Outside a dialog, Space always holds the red button, and Enter presses the others. Only the arrows repeat when they're held.

A pen that rests for 0.9 seconds can hold the button too. At every window size, it's resting while it stays within 6 screen pixels of where it came to rest, which is its press if it has drawn no line.

- If it has drawn a line, it stands that line up and holds the button.
- If it has drawn no line, it holds only if it was pressed on the creature's balcony. That's the one that the creature last reached, or either of the two if it's between rails. This goes by where the creature was seen at the press, even while Undo was walking it back.
- On any other balcony, it waits for as long as you like, and then draws. After 0.9 seconds the sentence tells you to draw, or to hold the red button if there's a creature.

In a very large window, a pen can go a little more than 6 pixels and still have too little to count as a line. It isn't resting until it comes back to its press or draws on.

### Routes and the guide

Every route goes from neighbor to neighbor, passes nine to fifteen of them, tells nobody twice and comes home. At home the rumor is retold once more, and sits down. Until someone is invited, the line decides the route, which calls first on the neighbor that the pen was traveling toward and passes nine or eleven.

The pencil guide shows the rest of the route and which way it runs, and earlier rumors are paler meanwhile. Each guest shows a number until the creature reaches them.

### Inviting and withdrawing

To invite a resident, tap their balcony, or choose it with the arrows and press I. Doing that to a guest who shows a number withdraws them, and their nameplate says "Tap to withdraw". Neither works while the pen is down and could still draw, or while Undo is walking the creature back. Once a resting pen is holding the button, the I key works, and so does a second finger's tap.

The route is settled as far as the rail that the creature is at or making for, or else the last guest, if that's further on. An invitation changes only what comes after that, so guests are visited in order. The route goes to the new guest in the fewest hops that still allow a legal route, and then home in the fewest. Of the shortest ways to the guest, it takes one that has the shortest way home. If there are still several, each hop goes down if it can, or else left, right or up, in that order.

An invitation is refused if the balcony is home or in the settled part, or if no legal route can reach it, and a hint says which. A refusal changes nothing, and isn't a step for Undo.

A withdrawal makes the route what it would have been if that guest had never been invited, and the other guests' numbers close up. The route may still pass them, and they can be invited again by the usual rules. If there are no other guests, visited or not, and the creature hasn't left the route that its line decided, that route comes back. Otherwise it goes from the rail that the creature is at or making for to each remaining guest in turn, as if they had just been invited, and then home in the fewest hops.

**A withdrawal can't always give the route that there would have been without that guest.**

- If the creature has already turned off toward them, even after the briefest hold, it stays where it is with the copies that it has left. The route never changes as far as the rail that it's at or making for.
- A later guest who'd have been refused, but for the one who's withdrawn, stays invited in their turn. The route passes over any way to a guest that would leave a later one out, and takes the next best by the same rules.

### Pointing and picking out

There are 36 residents, and nine manners of exaggerating among them. Point at a balcony, and the nameplate shows its resident's manner. If they could be invited, it also shows the copy that they'd make. While a line could be drawn, the nameplate stays on the balcony where the pen was pressed. On a phone, keep a finger on a balcony for a second to look without inviting. **At about 5 frames a second, a long look may count as a tap.**

Point at one of the small portraits, tap it or tab to it, to pick that copy out on the wall. The creature is hidden then, but its guide stays. Moving the pointer over a balcony puts the copy back, even if its portrait keeps the focus. Coming back to the page or closing a dialog only picks out a copy that was picked out on leaving.

### The sentence and its hints

The sentence says what's happening. It names whoever was invited or withdrawn until the next step, and for the first hop's time of a hold that follows.

A hint takes the sentence's place, so there's one at a time and it covers nothing. A refusal gets one, and so does a press that misses the balconies ("Nobody would hear it there"). Only a tap with no creature is "too faint to repeat". The latest hint stays for five seconds, or until something else is done.

Until the pen has drawn a line, or has waited long enough to be told to, the sentence is the one that would show with the pen up, even if that's a hint.

### Undo

Undo (Ctrl+Z or ⌘Z) takes back one hold, invitation or withdrawal at a time, and then the line itself, which brings the previous rumor's creature back. A line, an invitation or a withdrawal during a hold divides that hold in two. If a line is being drawn, Undo drops just that line. **Undo acts at once,** and the wall may take a while to catch up. **There's no Redo** for now.

While the creature walks back, the guide shows the route that it's walking on. If an invitation or a withdrawal is undone on the way, the guide changes when it stops.

### Saving and tabs

Save downloads a PNG, with no guide and nothing paled. The picture is also kept in the browser, through a reload or a closed tab, until you Clear it. **A killed browser may lose its latest work:** the hold that's under way, any line drawn or invitation made or withdrawn during it, and its last minute of saves.

**A saved picture looks the same in every later version,** and undoes by the same steps. Only the marks, the holds, the invitations and the withdrawals are saved, so the manners, the routes, the way that ties are broken and the block mustn't change for a rumor that's already saved.

Tabs share one picture, and their changes are merged. If two change the same rumor before hearing of each other, each one's version is kept, even if the two are alike. Undo and Clear remove only what their tab has heard of.

**What one tab has saved survives whatever another does,** unless you undo or clear it, and what you've undone stays undone. That holds for two saves at the same moment, and if the first tab has since been closed. There are two limits. If a tab moves or steers a rumor before hearing that another has undone it, that's new work, and its version is kept. And if the browser's storage is too full to hold a second copy of the work that a tab has missed, the work only comes back while the tab that saved it is open.

**A tab that's still running an older version may drop steps that it doesn't know,** such as invitations and withdrawals. If it has fallen behind, it may also save over another tab's work, or have its own Undo missed.

### The window

**In any upright window of 320 by 500 or more,** a balcony is at least 32 by 24 pixels. The block, the sentence and the buttons show without scrolling, and the block keeps its place and size as portraits and sentences come and go. **No size of block is promised in a sideways window.**

An upright window scrolls its portraits to the newest whenever they change or it's resized. If it's 660 pixels high or less, the title is smaller, and the portraits or the instructions are one row that scrolls sideways. If the device asks for reduced motion, nothing trembles or twitches.

If the browser's graphics restart, the picture is painted afresh on the first frame after the canvas comes back. With no GPU, 30 rumors of 15 guests each are back in 0.4 seconds, and 200 such rumors in 1.3.

## What's proved, and what's only tested

    stet prove
    stet test --scripts    # This needs Chromium, and takes several minutes.

The proofs are about the rules behind the page, and say nothing of a step that crashes or never ends. Those about holding and Undo cover one tab's own steps, though another tab's save can also change the picture, divide a hold in two or cut a walk back short. Each item here says what's proved, and then where the proof stops.

- Copies (tale.stet, picture.stet). Each is made from the one before, next door to it, and the first from the mark. Its shape depends only on its resident's manner and on the wire that they heard. A rumor has a copy at each rail that it has reached, and at no other. Who counts as next door is only tested.
- Routes (route.stet, tale.stet). However it's steered, a route passes nine to fifteen neighbors, tells nobody twice, visits its guests in order and ends at home. The search for a route isn't proved. Each route that it finds is checked as the page runs, and the step stops with an error if it's illegal, loses its settled part or misses its guest. The proofs about copies, routes and guests rely on that check, and a test plans every route that has no guests.
- Guests (tale.stet, picture.stet, session.stet). Inviting adds the guest after the others and keeps the settled part, and a refusal changes nothing. Withdrawing works on just the guests whom the creature has yet to reach, and keeps the others in order. Neither changes the creature's place, the rail that it's making for, its copies or earlier rumors. Both do nothing with no creature, while the pen could still draw, or during a walk back. Who's refused and why, that a withdrawal always finds a way, and which way is taken are only tested, against slow models that list every legal route.
- Holding (session.stet, picture.stet). While the button is held, the creature keeps a steady pace and stops at home, unless it's still standing up or walking back. Otherwise only Undo moves it. Only a press or a resting pen takes hold. Letting go of a key, or of one finger on the red button, leaves the others held. That drawing, tapping or lifting the pen leaves them held too isn't proved.
- Resting (session.stet, sketch.stet). A pen only holds if it was pressed on the creature's balcony, or has just stood a new line up. On that balcony it always does once it has rested, unless the creature has got home. On any other, until it has drawn a line, it can wait without moving anything or losing its start. A move that's within its slack of where it came to rest never cuts that rest short. That the slack is 6 screen pixels, where a rest begins and that a longer move ends it are only tested, against a plain model.
- Undo (session.stet, picture.stet, rewind.stet). Lifting the pen after a line stands that line up. That's one step, and so is an invitation, a withdrawal, or a hold that moves the creature, which any of the others divides in two. Undo gives back exactly the rumors that there were before the latest step, with their ways ahead, or drops just the line that's being drawn. Neither creeping nor Undo changes an earlier rumor. The walk back starts from what was shown and only goes backward until it matches the restored picture, even if Undo is pressed again. That's only proved while the pen is up, and a new line cuts the walk short. Its speed is only tested.
- Tabs (edition.stet, session.stet). However far behind either tab is, a merge keeps each version of a rumor that either has, unless the other has had it and taken it away. What has been taken away stays away in every later merge. If the creature is then one from a different line, the pen lets go. Giving each version its stamp, the spare copy, the rumors' order and merging the right pictures are only tested, with three simulated tabs and with two real ones.
- The page (app.stet, state.stet). Clear needs a yes in a dialog, the page listens for being hidden, and its own code only shows a toast for a PNG that couldn't be made. These rely on Stet's experimental model of a page. That no other control wipes the picture is only tested.

Everything else is only tested:

- Each manner does what its name says, and none leaves a ruled line straight. Every retelling is larger, the ninth spans three floors, and the copies touch their rails and stay in the picture. Among five doodles' families, each copy looks most like its own parent, by the test's own measure of likeness.
- A mark follows the line that was drawn. The creature sets off the way that the pen went, never jumps and keeps its feet planted.
- Four recorded pictures in site/src/rules/keepsakes/ open with the same copies in the same places, and undo by the same steps. Every route without guests passes the same rails and manners as when they were recorded. Colors and strokes aren't compared.
- The page notices presses and releases, keeps time, finds the balcony under the pen, and tells a line from a tap and the pen from a second finger. A hold stops if the window loses the focus, the tab is hidden, its touch is canceled or it's let go under a dialog. Touch is only emulated.
- The painting is read back at sampled pixels, and the layout at sampled window sizes. The whole picture comes back after a real browser's graphics restart.
- Tests also read back the sentences, the hints, the nameplate and its portrait, picking out, the keys, reloading, full storage and the PNG.

Speed is only measured by hand, in Chromium on a desktop. With 30 rumors of 15 guests each on the wall, pointing takes about 3 ms and inviting about 8, and the creature keeps to 60 frames a second. Withdrawing takes 13 to 20 ms, and about 35 for the hardest route that's known. That picture takes about 2 seconds to open, or 4.5 if nearly all its guests were then withdrawn.

## The code

- site/src/rules/ has the rules, with no vars, views or canvas. Start with tale.stet, picture.stet and session.stet.
- site/src/paint/ paints the model.
- site/src/ has the views, and what the page knows. state.stet changes the session. pointing.stet, picking.stet and hints.stet each keep one small thing, and saving.stet keeps the picture in step with other tabs.
- The tests share helpers from site/src/gestures.tests, and from helpers.tests and shapes.tests among the rules. The scripts in test/ drive the built page in a real browser.

The page uses Stet's look, icons, dialog, toasts and shortcuts. It leaves out these parts:

- Toasts aren't used for hints, since they pile up and cover the block on a phone.
- extra/undo keeps whole copies. A rumor only needs its runs, invitations and withdrawals, which are small enough to save, so Undo outlasts a reload.
- extra/zoomable pans when it's dragged, and here dragging draws.
- Tooltips would cover the portraits being compared, and the buttons have words already.
