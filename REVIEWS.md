# Reviews

## 2027-01-08, at 1e61b05

One minor bug. I found no lost work, wrong route or panic.

### Bug: on a phone, a finger that wobbles by a pixel never holds the creature's balcony

- **Input.** At 320 by 500, a new mark waits on 3C. Press a finger on 3C's rail and keep it there for 5 seconds. Every half second it moves 1 pixel to the right, or back, so it's never more than 1 pixel from its press. A wobble of 2 pixels does the same at 375 by 667 and at 390 by 800.
- **Right answer.** The creature sets off after 0.9 seconds. README.md says that a pen within 6 screen pixels of its press has drawn no line, and that such a pen holds the button after 0.9 seconds if it was pressed on the creature's balcony. It does with no wobble, and at 1280 by 800 with a wobble of 2 pixels.
- **What it did.** The creature never moved, and the sentence stayed "It waits, trembling. Keep the button held down." Lifting the finger brought "That's too faint to repeat. Drag to draw a line."
- The same wobble after drawing a line keeps that line from standing up until the finger lifts. The red button is a way round both. This was seen with emulated touch, and not on a real phone.

### For the owner to decide

The first two are README.md's open questions. Both behave as it says, and not as the ticket's "what it would have been".

- **A later guest who'd have been refused changes the way to an earlier one.** From 3C, tap 6B, 3E, 3D and 6B again. The route goes by 2C, 2D and 2E to 3E, and then 3D. Had 6B never been invited, it would go by 3D to 3E, and the tap on 3D would be refused.
- **The briefest hold loses the line's own route.** Draw toward the left on 3C, tap 3F, hold for a tenth of a second and tap 3F again. No copy has been left, but the route now starts with 3D and passes nine neighbors. Without the invitation it starts with 3B and passes eleven. Undo gets that back.
- **Undo can run far ahead of what's shown.** With six rumors home, press Ctrl+Z ten times quickly. Five rumors are gone from the saved picture at once, but the wall takes 19 seconds to catch up. Any further press meanwhile takes back a step that isn't the one being shown, and there's no Redo.

### What I tried

- **The built page in Chromium, in real time,** with a mouse, keys and emulated touch: inviting and withdrawing before and during a hold, two mouse buttons at once, a second finger, keys under dialogs, Enter and Ctrl+Z held down, Save, and ten windows from 320 by 500 to 3840 by 2160.
- **Undo.** Three random sessions of lines, taps, holds and reloads, each undone to a blank block. The canvas was the same, pixel for pixel, as it had been at each step that I stopped on.
- **Saved work.** Reloading, closing and leaving the page during a hold. Two tabs, with one withdrawing while the other holds, one frozen, and one brought back by Back. Full storage, which is reported, and a saved picture that's cut short, which opens blank and is set aside.
- **Size.** 200 rumors open in 3 seconds, and still creep smoothly. A scribble of 1,500 strokes stands up at once.
- **The rules, in tests that aren't committed.** 60,000 random steps, with saved pictures read back along the way. About 6,000 circles, retraced lines and tangles, most of them steered: each stayed in the picture, and spanned three floors by the ninth balcony.
- **The claims.** In a scratch copy, all 114 were still proved with three slips put in: everyone on floor 2 is refused as settled, lifting the pen lets go of Space, and the walk back freezes while a pen is down. The program has none of these faults, but README.md called all three ruled out by proof.

## 2027-01-08, at 4bfe3e9

A second review, which looked where the first didn't. Four bugs, worst first. The first loses saved work. All were seen in the built page, in headless Chromium, in real time.

### Bug: with a large picture, drawing in a second tab erases what the first has just saved

- **Input.** Open two tabs on a picture of 30 rumors with 15 guests each, which is the size that README.md measures. In the first, draw a line on 3C, on 5E and on 6C, a second apart. All three are now in the browser's storage. Switch to the second tab, and a second later draw a line on 1B.
- **Right answer.** All four new rumors are kept. README.md says that tabs' changes are merged, and that each rumor that either has added is kept.
- **What it did.** The rumor from 6C vanished from both tabs and from storage, with no warning, three times out of three. A reload didn't bring it back.
- **More steps lose more.** In the first tab, a second apart, draw on 3C, tap 3F, 5F and 5C, hold for a second, and draw on 5E and on 6C. The line on 1B then erased both later rumors, the hold and the invitation of 5C. With that input, 15 rumors of 15 guests, or 60 of 3 guests, lost the two later rumors. Two windows in place of two tabs lost one.
- **When it doesn't happen.** Nothing was lost when I waited 5 seconds or more after switching, or with 30 rumors of 3 guests or none. It depends on timing, so those sizes may differ on another machine.

### Bug: the block vanishes when the browser's graphics restart, and stays gone

- **Input.** Draw a line and hold for 5 seconds. Then have Chromium restart its graphics process, as it does after a graphics crash. I forced that with the DevTools command `Browser.crashGpuProcess`. The canvas gets `contextlost`, and then `contextrestored`.
- **Right answer.** The picture is painted again, since the page still has all of it and the canvas works again.
- **What it did.** The block, the copies and the creature were gone, and were still gone after 30 seconds and a change of tabs. Holding and drawing went on changing the saved picture unseen, and brought back only the street's figures, along the canvas's top edge. Nothing is lost: Save gives the right PNG, and resizing or reloading brings the block back.

### Bug: coming back to the tab picks out a portrait unasked, and I invites the wrong resident

- **Input.** At 1280 by 800, let a rumor go home from 3C by way of 3D, and draw a new line on 5E. Click Mr Banerjee's portrait, and move the mouse back over the block, which returns to normal. Go to another tab and come back. Point at 4G, and press I.
- **Right answer.** The creature shows, the nameplate is 4G's, and I acts on 4G, as it would have before leaving. README.md says that pointing at a balcony shows its resident.
- **What it did.** Mr Banerjee's copy was picked out again, so the creature was hidden and the other copies faded. The nameplate stayed on 3D wherever the mouse went, and I invited Mr Banerjee. Opening Help with ? and closing it picks the portrait out again too. A press on the block ends it.

### Bug: on a small phone, three taps bury the block under messages

- **Input.** At 320 by 500, on a blank block, tap 2C, 2E and 1D. Or keep a finger on each for a second, which is how Help says to learn a resident's manner. Then draw a line on 3C. This was emulated touch.
- **Right answer.** The line stands up, since the page has just asked for one. README.md says that the block shows at this size.
- **What it did.** Three copies of "That's too faint to repeat. Drag to draw a line." covered the middles of all 36 balconies for over 5 seconds, and the line wasn't drawn. Two copies cover 15 balconies. At 390 by 664, three cover 22, and the line on 3C fails there too.

### For the owner to decide

- **A small sideways window has almost no block.** The panel keeps its 300 pixels, so the canvas is 127 pixels wide at 427 by 267, and 5 at 320 by 200. Those are a window of 1280 by 800, zoomed to 300% and 400%. README.md only promises a size for upright windows.
- **On a very slow device, looking invites.** With the processor slowed to 5 frames a second, a finger that stayed on a balcony for 1.2 seconds counted as a tap. At 10 frames a second it didn't.

### What else I tried, and found sound

- **Keys:** Caps Lock, Ctrl+Z on a Cyrillic layout, Ctrl+Shift+Z, Ctrl+D and Alt+I, and the keys after the focused button is disabled or removed.
- **The browser:** storage that's blocked altogether, which is reported, dark mode, forced colors, a canvas of no width or no height, and turning a phone during a line or a hold.
- **Save** during Undo's walk back gives the same PNG, byte for byte, as before the undone line.
- **Seven odd marks,** among them a square, a figure of eight and a line across the whole block. Each came home and stayed in the picture.
