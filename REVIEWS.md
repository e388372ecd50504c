# Reviews

## 2027-01-08, at 1e61b05

One minor bug. I found no lost work, wrong route or panic.

### Bug: on a phone, a finger that wobbles by a pixel never holds the creature's balcony

- **Input.** At 320 by 500, a new mark waits on 3C. Press a finger on 3C's rail and keep it there for 5 seconds. Every half second it moves 1 pixel to the right, or back, so it's never more than 1 pixel from its press. A wobble of 2 pixels does the same at 375 by 667 and at 390 by 800.
- **Right answer.** The creature sets off after 0.9 seconds. README.md says that a pen within 6 screen pixels of its press has drawn no line, and that such a pen holds the button after 0.9 seconds if it was pressed on the creature's balcony. It does with no wobble, and at 1280 by 800 with a wobble of 2 pixels.
- **What it did.** The creature never moved, and the sentence stayed "It waits, trembling. Keep the button held down." Lifting the finger brought "That's too faint to repeat. Drag to draw a line."
- The same wobble after drawing a line keeps that line from standing up until the finger lifts. The red button is a way round both. This was seen with emulated touch, and not on a real phone.

### For the owner to decide

The first two are README.md's open questions. Both behave as it says, and not as the ticket's "what it would have been".

- **A later guest who'd have been refused changes the way to an earlier one.** From 3C, tap 6B, 3E, 3D and 6B again. The route goes by 2C, 2D and 2E to 3E, and then 3D. Had 6B never been invited, it would go by 3D to 3E, and the tap on 3D would be refused.
- **The briefest hold loses the line's own route.** Draw toward the left on 3C, tap 3F, hold for a tenth of a second and tap 3F again. No copy has been left, but the route now starts with 3D and passes nine neighbors. Without the invitation it starts with 3B and passes eleven. Undo gets that back.
- **Undo can run far ahead of what's shown.** With six rumors home, press Ctrl+Z ten times quickly. Five rumors are gone from the saved picture at once, but the wall takes 19 seconds to catch up. Any further press meanwhile takes back a step that isn't the one being shown, and there's no Redo.

### What I tried

- **The built page in Chromium, in real time,** with a mouse, keys and emulated touch: inviting and withdrawing before and during a hold, two mouse buttons at once, a second finger, keys under dialogs, Enter and Ctrl+Z held down, Save, and ten windows from 320 by 500 to 3840 by 2160.
- **Undo.** Three random sessions of lines, taps, holds and reloads, each undone to a blank block. The canvas was the same, pixel for pixel, as it had been at each step that I stopped on.
- **Saved work.** Reloading, closing and leaving the page during a hold. Two tabs, with one withdrawing while the other holds, one frozen, and one brought back by Back. Full storage, which is reported, and a saved picture that's cut short, which opens blank and is set aside.
- **Size.** 200 rumors open in 3 seconds, and still creep smoothly. A scribble of 1,500 strokes stands up at once.
- **The rules, in tests that aren't committed.** 60,000 random steps, with saved pictures read back along the way. About 6,000 circles, retraced lines and tangles, most of them steered: each stayed in the picture, and spanned three floors by the ninth balcony.
- **The claims.** In a scratch copy, all 114 were still proved with three slips put in: everyone on floor 2 is refused as settled, lifting the pen lets go of Space, and the walk back freezes while a pen is down. The program has none of these faults, but README.md called all three ruled out by proof.
