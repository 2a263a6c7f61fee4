# Reviews

## 2027-01-09, of fad2094

I read the rules, the state and the toy's views, and drove the built page in Chromium, with a mouse, keys and an emulated touch screen. I found two bugs.

### Bugs

**1. On loose rivets, a bow lifts his shoes off the pavement.**

- Input: on a first visit, switch Dogs tug off, and press Add a cell, Curl and Shoot up. Leave the looseness at its starting ±0.3%. Wait 20 seconds, until he's still with his shoes on the pavement. Press Reset stunts, and then Bow.
- Right answer: his shoes stay down. README.md says that a bow "goes on until it's complete or some part of him touches, and never lifts him", with no exception for loose rivets. It also called that proved.
- What it did: his hat landed, his shoes rose 81 mm, and the bow won Heels up. Fully loose, they rose 262 mm. Snug, they stayed down.
- For the owner: the rules also say that a bow sets him swinging. If that swing may lift him, the rule about bowing needs to say so.

**2. Tapping a rivet's slider doesn't leave its cell picked.**

- Input: on a touch screen of 390×844, on a first visit, tap rivet 4's slider and lift the finger. A tap on the knob, a tap on the slot and a drag all do the same.
- Right answer: cell 4 stays picked. README.md says "A slider that was clicked or tapped keeps the focus, so its cell stays picked until the focus moves on."
- What it did: the cell was picked only while the finger was down. After that nothing was picked, and the slider didn't have the focus. So on a phone, the top cells of fourteen can't be read in the close-up, which is too far below their rows to be in sight with them.

### For the owner to decide

- **Scrolling on a phone can move a rivet.** At 390×844, swipe up from the right part of rivet 3's slot. The page scrolls, but the rivet also jumps to +8%, which is saved and ends a run. That's how Chromium's sliders behave, but here they fill much of the screen below the street. Undo puts the rivet back.
- **Only some phones get the sideways layout,** which README.md gives to widths from 660 to 860. On errand 2 the street is 284 pixels high at 844×390, but 215 at 932×430 and at 896×414, and 130 at 640×360.
- **The close-up is out of sight in a short window.** With fourteen cells it takes scrolling at 1024×768, and it's cut off at 1366×650, which is about what a browser leaves of a 1366×768 screen.
- **Two fingers on two sliders make each notch a step of Undo.** One such drag took ten Undos to take back.

### Tried, with no bug found

- The three rules, read from the SVG in every frame of 30 random designs as he shot up, bowed, was mirrored and folded. All twenty errands, won at par by their hints.
- About 100 random sessions of pointing, dragging, tabbing, undoing, and changing cells, linkages and errands. The stage, the row and the close-up always agreed. After a slider's drag, the pick sometimes lagged until the mouse next moved.
- The rules alone: 36,000 designs all came to rest, at even rates from 30 to 144 frames a second. On phone-sized stages, no number covered the middle of a highlight, a ball or a nest, on any errand or on any evenly curled legs.
- Full storage, blocked storage, two tabs on one errand and on one design, Undo of Start over after an errand, and Ctrl+Z after the focused button was disabled or removed.
- The longest coils with his hand on the pavement, which kept 60 frames a second.

Other browsers and real phones weren't tried.

## 2027-01-09, of f81747d

The code is the same as above, so I looked where that review didn't: at pieces that lie close together on the stage, the browser's history and color settings, and odd ways of handling the dogs. I drove the built page in Chromium, at 1366×768 unless it says otherwise. I found one more bug.

### Bug

**3. Pointing right at a rivet can pick another cell or none, and dragging it moves another rivet.** Each input starts from a first visit.

- Input, in a coil: switch Dogs tug off, add cells up to fourteen, set every rivet to +5%, and shoot up. Once he's still, point at the middle of rivet 2's white head, the second from his shoes. Then drag it down and to the right.
- Input, on a leash: switch Dogs tug off, press Snake and Shoot up, and choose Bean. Once he's still, point at the middle of the leash's rivet 5. Then drag it 21 pixels to the right.
- Input, on an errand: pick errand 20, press Hint four times, shoot up, and point at the middle of rivet 2.
- Right answer: cell 2, Bean's cell 5 and cell 2 are picked, and each drag moves the rivet that was pressed. README.md says that a cell is picked "while the pointer is over its row or that rivet", and that dragging a rivet shifts it. The middle of each of these rivets is in plain sight.
- What it did, in the coil: it picked cell 13, whose rivet is 19 pixels away. The drag took rivet 13 to +9%, and left rivet 2 alone. Rivets 1 and 3 can't be pointed at either.
- What it did, on the leash: it picked nothing, and the same at rivet 7. The drag switched the workbench to Legs, took the legs' rivet 5 from 0 to +3%, and saved that. Bean's leash didn't change.
- What it did, on the errand: it picked cell 9.
- It happens on the starting design too. With him shot up and the dogs tugging, the middle of one of Bean's rivets belonged to the legs in 27 of 200 samples. Undo takes a wrong drag back.

### For the owner to decide

- **Grabbing a dog near his legs can bend them.** On a first visit, shoot up, and drag Bean by his harness as he swings past the legs' rivet 3. Bean wasn't led, and that rivet went from −1% to +8%, which was saved. His harness belonged to a leg's rivet in 13 of 200 samples.
- **On an errand, the rivets on the stage are too small to point at while he's flat,** which is when they're set. On errand 2 each takes the pointer over about 3 pixels, and 2 at 390×844. The sliders still work.
- **In high contrast mode, a picked row isn't marked.** With forced colors, it looks like the other rows, and the rivets' sliders have no slot or center tick. The stage and the close-up are still pink.
- **The workbench can get a sideways scrollbar.** In windows from 861 to 1199 pixels wide, where scrollbars take up room, it's 5 pixels too wide whenever it has to scroll down. Try errand 2 at 900×620.

### Tried, with no bug found

- Back and Reload from an errand, and Back from a leash and from the legs, with and without the browser's back cache. No slider's old value got into the design.
- Storage cleared by another tab, and eight kinds of odd saved text, for both the design and an errand's legs.
- Ctrl+Z from a switch, a tab, a dog and the other sliders, with Caps Lock, on a Russian layout, behind the list of errands and in the middle of a drag. Two drags of one slider, by mouse and by touch, and 261 steps of Undo.
- Picking in thirteen window sizes with real scrollbars, where nothing shifted. Every leash cell's number on three phone-sized stages, where none left the stage or covered the middle of a highlight. Dark mode.
- Wheels, read from the SVG while a dog wriggles just off the pavement. They dip 3 mm into it at most.
- The rules alone: 38,440 uneven coils all came to rest after dogs were dragged about, with bows and part squeezes. But a dog that's let go exactly above the hand, to within rounding, stays balanced there. With the arrow keys that left him at most 12 mm above it, on 9 of 169 evenly set leashes. I didn't try that on the page.

Other browsers, real phones and screen readers weren't tried.
