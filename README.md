# By the Ninth Balcony

Draw a small mark on a balcony of a white card apartment block. It stands up as red wire, grows six legs and visits the neighbors, and each of them makes a little more of it. By the ninth balcony it's three floors tall or wide. A pencil guide shows its way round and home again, and you can invite who hears it.

It's a web page written in Stet, whose pages are experimental. It has only been tried in Chromium.

    stet run --watch    # serves it at http://127.0.0.1:8080, and needs Node 22.15 or later
    stet test           # the page's tests need Chromium, and --scripts adds those in test/
    stet prove

## The owner's decisions and limits

- **A saved picture looks the same in every later version,** and undoes by the same steps. Only the marks, the holds, the invitations and the withdrawals are saved, so the manners, the routes, the way that ties are broken and the block mustn't change for a rumor that's already saved.
- **In any upright window of 320 by 500 or more,** a balcony is at least 32 by 24 pixels. The block, the sentence and the buttons show without scrolling, and the block keeps its place and size as portraits and sentences come and go.
- **Three floors tall or wide is enough.** The resemblance matters more, so a copy is never stood on end.
- **Doodle is enough for drawing by keyboard.** The keys choose the balcony, but not the shape or the way that it sets off.
- **A withdrawal can't always give the route that there would have been without that guest.** If the creature has already turned off toward them, even after the briefest hold, it stays where it is with the copies that it has left, and only the way ahead changes. A later guest who'd have been refused, but for the one who's withdrawn, stays invited in their turn, and the route takes the next best way that allows it.
- **Undo acts at once,** and the wall may take a while to catch up.
- **There's no Redo** for now.
- **No size of block is promised in a sideways window.**
- **At about 5 frames a second, a long look may count as a tap.**
- **A killed browser may lose its latest work:** the hold that's under way, any line drawn or invitation made or withdrawn during it, and its last minute of saves. The picture outlasts a reload or a closed tab.
- **A tab that's still running an older version may drop steps that it doesn't know,** such as invitations and withdrawals. If it has fallen behind, it may also save over another tab's work, or have its own Undo missed.
- **What one tab has saved survives whatever another does,** unless you undo or clear it, and what you've undone stays undone. That holds for two saves at the same moment, and if the first tab has since been closed. There are two limits. If a tab moves or steers a rumor before hearing that another has undone it, that's new work, and its version is kept. And if the browser's storage is too full to hold a second copy of the work that a tab has missed, the work only comes back while the tab that saved it is open.

## Using it

- **Draw** one line on any balcony. Or press Doodle, or choose a balcony with the arrows and press D. A pen that has stayed within 6 screen pixels of its press has drawn no line.
- **Hold** the red button or Space. Let go, and it waits where it is.
- **Follow the pencil guide** to see the rest of the creature's route, which way it runs and who's invited. Earlier rumors are paler meanwhile.
- **Invite** a resident by tapping their balcony, or choose it with the arrows and press I. A tap is a press that's lifted within 0.9 seconds, having drawn no line. Nobody can be invited while a line is being drawn, or while Undo is walking the creature back.
- **Withdraw** an invitation by tapping a balcony that shows a guest's number, or choose it and press I. Its nameplate says "Tap to withdraw". You can withdraw whenever you could invite.
- **Rest the pen** for 0.9 seconds after drawing a line, and it stands the line up and holds the button. At every window size, a pen is resting while it stays within 6 screen pixels of where it came to rest, which is its press if it has drawn no line.
- **A pen that has drawn no line** holds the button after 0.9 seconds only if it was pressed on the creature's balcony. That's the one that the creature last reached, or either of the two if it's between rails, as things stood at the press. On any other balcony the pen waits for as long as you like, and then draws. After 0.9 seconds of that, the sentence tells you to draw, or to hold the red button.
- **Point** at a balcony to see how its resident exaggerates. There are 36 residents, and nine manners among them. If they could be invited, the nameplate also shows the copy that they'd make. On a phone, keep a finger on the balcony for a second to look without inviting. Point at one of the small portraits, tap it or tab to it, to pick that copy out on the wall.
- **Undo** (Ctrl+Z or ⌘Z) takes back one hold, invitation or withdrawal at a time, and then the line itself. An invitation or a withdrawal during a hold divides that hold in two.
- **Save** downloads a PNG, with no guide and nothing paled. The picture is also kept in the browser, until you **Clear** it.

## Where an invitation sends it

- Every route goes from neighbor to neighbor, passes nine to fifteen of them, tells nobody twice, and comes home.
- The route is settled as far as the rail that the creature is at or making for, or else the last invited balcony, if that's further on. An invitation changes only what comes after that, so guests are visited in order.
- From there it goes to the new guest in the fewest hops that still allow such a route, and then home in the fewest.
- An invitation is refused if the balcony is home or in the settled part, or if no such route can reach it. The sentence says which. A refusal changes nothing, and isn't a step for Undo.

## Where a withdrawal sends it

- The route becomes what it would have been if that guest had never been invited, and the other guests' numbers close up. The route may still pass them, and they can be invited again by the usual rules.
- It never changes as far as the rail that the creature is at or making for. From there it goes to each of the remaining guests in turn, as if they had just been invited, and then home in the fewest hops.
- It passes over any way to a guest that would leave a later one out, and takes the next best by the same rules.
- If it has no other guests, visited or not, and the creature hasn't left the route that its line decided, that route comes back.

## What was decided here

- The brief's "button" could be the mouse's or one on the page, so both work.
- A rumor calls first on the neighbor that the pen was traveling toward. Until someone is invited, the line decides the rest of its route, which passes nine or eleven neighbors. At home it's retold once more, and sits down.
- Of the shortest ways to a guest, a rumor takes one that has the shortest way home. If there are still several, each hop goes down if it can, or else left, right or up, in that order.
- The sentence names whoever was invited or withdrawn until the next step, and for the first hop's time of a hold that follows.
- Until the pen has drawn a line, or has waited long enough to be told to, the sentence is the one that would show with the pen up, even if that's a hint or a refusal.
- The I key does nothing while the pen is down and could still draw. Once a resting pen is holding the button, the key invites or withdraws, and so does a second finger's tap.
- Hints, such as "That's too faint to repeat" and "Nobody would hear it there", show in the sentence as refusals do, so there's one at a time and it covers nothing. The latest stays for five seconds, or until something else is done. Only a tap with no creature is too faint. A pen that stays for 0.9 seconds without drawing is only looking.
- Moving the pointer over a balcony puts back a copy that's picked out, even if its portrait keeps the focus. Coming back to the page or closing a dialog only picks out a copy that was picked out on leaving. While a line could be drawn, the nameplate stays on the balcony where the pen was pressed.
- The guide stays while a portrait picks out its copy, though the creature is hidden then. A guest's number goes when the creature reaches them, and they can be withdrawn until then.
- While Undo is walking the creature back, the guide shows the route that it's walking on. If an invitation or a withdrawal is undone on the way, the guide changes when it stops.
- In a very large window, a pen can go a little more than 6 pixels and still have too little to count as a line. It isn't resting until it comes back to its press or draws on.
- A mark of any size stands up at about half a floor, so a finger can draw large on a phone. Size means width or height, whichever is more.
- There's one creature at a time. A new line ends the last rumor where it stands, and undoing that line brings its creature back.
- While Undo is walking the creature back, its balcony is where it's seen, and not where it will stop.
- If there's no creature, a waiting pen is only told to draw, since the red button would do nothing.
- Outside a dialog, Space always holds the red button. Enter presses the others. Only the arrows repeat when they're held.
- Tabs share one picture, and their changes are merged. If two change the same rumor before hearing of each other, each one's version is kept, even if the two are alike. Undo and Clear remove only what their tab has heard of.
- An upright window scrolls its portraits to the newest whenever they change or it's resized. If it's 660 pixels high or less, the title is smaller, and the portraits or the instructions are one row that scrolls sideways.
- If the browser's graphics restart, the picture is painted afresh on the first frame after the canvas comes back.
- If the device asks for reduced motion, nothing trembles or twitches.

## The rules

The proofs are about the rules behind the page, and say nothing of a step that crashes or never ends. Noticing presses and releases, finding the balcony under the pen, telling a line from a tap, keeping time, painting, the sentences and reloading are only tested.

**Proved,** and where each proof stops:

- **Copies.** Each is made from the one before, next door to it, and the first from the mark. Its shape depends only on its resident's manner and on the wire that they heard. A rumor has a copy at each rail that it has reached, and at no other. The resemblance, and who counts as next door, are only tested. (tale.stet, picture.stet)
- **Routes.** However it's steered, a route passes nine to fifteen neighbors, tells nobody twice, visits its guests in the order that they were invited and ends at home. (tale.stet, route.stet)
- **Inviting** adds the guest after the others, and leaves the settled part of the route as it was. A refusal changes nothing. Who's refused and why, and that the new way is the shortest, are only tested. (tale.stet, picture.stet)
- **Withdrawing** works on any guest whom the creature has yet to reach, and on nobody else. The other guests stay invited, in the same order. That a new way is always found, and is the one described above, is only tested. (route.stet, tale.stet, picture.stet)
- **Inviting and withdrawing change only the way ahead.** The creature's place, the rail that it's making for, its copies and earlier rumors stay as they were. Both do nothing with no creature, while the pen could still draw, or while Undo is walking the creature back. (picture.stet, session.stet)
- **Holding.** While the button is held, the creature keeps a steady pace along its route and stops at home, unless it's still standing up or walking back. Otherwise only Undo moves it. Only a press or a resting pen takes hold. Letting go of a key, or of one finger on the red button, leaves the others held. That drawing, tapping or lifting the pen leaves them held too isn't proved. (session.stet, picture.stet)
- **A resting pen** only holds the button if it was pressed on the creature's balcony, or has just stood a new line up. On that balcony it always does once it has rested, unless the creature has got home. On any other, until it has drawn a line, it can wait without moving anything or losing its start. A move that's within its slack of where it came to rest never cuts that rest short. That the slack is 6 screen pixels, where a rest begins and that a longer move ends it are only tested. (session.stet, sketch.stet)
- **Steps for Undo.** Lifting the pen after a line stands that line up, and is one step. So is an invitation, a withdrawal, or a hold that moves the creature, however long it lasts. A line, an invitation or a withdrawal during a hold divides that hold in two. (session.stet, picture.stet)
- **Undo** gives back exactly the rumors that there were before the latest step, with their ways ahead. If a line is being drawn, it drops just that line. Neither creeping nor Undo changes an earlier rumor. (session.stet, picture.stet)
- **The walk back** after Undo starts from what was shown, only goes backward, and keeps going until it matches the restored picture. That holds if Undo is pressed again on the way. It's only proved while the pen is up, and a new line cuts the walk short. Its speed is only tested. (session.stet, rewind.stet)
- **Merging** two tabs' pictures, however far behind either is, keeps each version of a rumor that either has, unless the other has had it and taken it away. What has been taken away stays away in every later merge. If the creature is then one from a different line, the pen lets go. Giving each version its stamp, the spare copy, the rumors' order, and that the page merges the right pictures, are only tested. (edition.stet, session.stet)
- **No hint is a toast.** The page's own code only shows one for a PNG that couldn't be made. Where hints do show is only tested. (app.stet)
- **Clear** needs a yes in a dialog, and the page listens for being hidden. These two rely on Stet's experimental model of a page. That no other control wipes the picture is only tested. (app.stet, state.stet)

The proofs about holding and Undo are about one tab's own steps. Another tab's save can also change the picture, divide a hold in two, or cut a walk back short.

**Checked each time that a route is planned or steered:** it goes from neighbor to neighbor, passes nine to fifteen of them, tells nobody twice and comes home. A steered one also keeps its settled part and reaches its guest. The search for a route isn't proved, so the proofs about copies, routes, inviting and withdrawing rely on this check, which stops the step with an error if it fails. A test plans every possible route that has no guests.

**Only tested:**

- The family resemblance. Among five doodles' families, each copy looks most like its own parent. That's tried for every manner at every stage, and along routes from every balcony. Likeness is the test's own measure of two lines. (resemblance.tests)
- The way to a guest, its ties and its refusals agree with a slow model that lists every legal route. That's tried for every first guest from every home, and from generated settled parts. (route.tests)
- A withdrawal gives the same rumor as making only the other invitations, wherever that would keep the creature's past and every guest. Whether or not it would, the route agrees with a slow model that lists every legal route. Both are tried on generated routes and guests. (tale.tests, route.tests)
- A tap or the I key withdraws a guest who shows a number, and their nameplate offers that only while it would work. (withdrawing.tests)
- The nameplate's portrait is the copy that the guest makes, and there's none for anyone who'd be refused. Telling a tap from a line or a long press is only tested too. (tale.tests, inviting.tests)
- Four pictures saved on 2027-01-08 open with the same copies in the same places, and undo by the same steps. One has invitations and one has withdrawals too, and those have the same way ahead at each step. Every possible route without guests passes the same rails and manners as it did then. Their colors and strokes aren't compared. (keepsakes.tests)
- Three tabs that hear of each other late, or are closed, end with just the rumors that were made and not taken back, on generated steps. The page is tried with each kind of step against a tab that's behind, and in a real browser with a busy tab and nearly full storage. (edition.tests, lagging.tests, test/two_tabs.mjs)
- A pen rests just when a plain model says so, on generated paths and with the block at five sizes. (resting.tests)
- However a copy was picked out or put back, coming back picks out nothing new, and the balcony under the pointer gets the nameplate. (picking.tests)
- A mark follows the line that was drawn, even a long scribble. (sketch.tests)
- Each manner does what its name says, and none leaves a ruled line straight. On generated scribbles, every retelling is larger, the ninth spans three floors, and the copies touch their rails and stay in the picture, steered or not.
- The creature sets off the way that the pen went, never jumps, and keeps its feet planted.
- At sampled pixels, the canvas shows the figures, rails and shadows, the pencil line, the copies and their tracks, and the creature with its six legs. It trembles unless motion is reduced, blinds twitch when it's near, and the pixels are the same after Undo. The guide joins just the rails that are left, with its arrowheads and guests, and earlier rumors are pale only while there's a creature. An invitation doesn't change the PNG. (paint/)
- It stops when the window loses the focus, the tab is hidden, its touch is canceled, or it's let go under a dialog. (holding.tests, easel.tests)
- The whole picture comes back after a real browser's graphics restart, or after any one of the page's canvases is wiped. (test/graphics.mjs)
- At sampled window sizes, a balcony is large enough, everything fits, the newest portrait shows and all can be reached, and no block has shrunk. (layout.tests)
- The portraits, names and sentences, the keys, touch, a phone's screen, reloading, a second tab, full storage and the PNG.

**Measured by hand,** in Chromium on a desktop, with 30 rumors of 15 guests each on the wall: pointing takes about 3 ms and inviting about 8, and the creature keeps to 60 frames a second. That picture takes about 2 seconds to open, or 4.5 if nearly all its guests were then withdrawn. Withdrawing takes 13 to 20 ms there, and about 35 for the hardest route that half a million tries found. After the graphics restart, that picture is back in 0.4 seconds with no GPU, and one of 200 such rumors in 1.3.

## The code

site/src/rules/ has the rules, with no vars, views or canvas. Start with tale.stet, picture.stet and session.stet. site/src/paint/ paints the model, and the files in site/src/ are the state and the views. edition.stet and spares.stet say how tabs share the picture. The scripts in test/ drive the built page in a real browser.

It uses Stet's look, icons, dialog, toasts and shortcuts. It leaves out:

- Toasts for hints, since they pile up and cover the block on a phone.
- extra/undo, which keeps whole copies. A rumor only needs its runs, invitations and withdrawals, and that's small enough to save, so Undo outlasts a reload.
- extra/zoomable, because dragging pans it, and here dragging draws.
- Tooltips, since the buttons have words, and a tip would cover the portraits being compared.
