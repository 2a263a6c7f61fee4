# Reviews

## 2027-01-09, of fad2094

I read the rules, the state and the toy's views, and drove the built page in Chromium, with a mouse, keys and an emulated touch screen. I found two bugs.

### Bugs

**1. On loose rivets, a bow lifts his shoes off the pavement.**

- Input: on a first visit, switch Dogs tug off, and press Add a cell, Curl and Shoot up. Leave the looseness at its starting ±0.3%. Wait 20 seconds, until he's still with his shoes on the pavement. Press Reset stunts, and then Bow.
- Right answer: his shoes stay down. README.md says that a bow "goes on until it's complete or some part of him touches, and never lifts him", with no exception for loose rivets. It also called that proved.
- What it did: his hat landed, his shoes rose 81 mm, and the bow won Heels up. Fully loose, they rose 262 mm. Snug, they stayed down.
- For the owner: the rules also say that a bow sets him swinging. If that swing may lift him, the rule about bowing needs to say so.

**2. Tapping a rivet's slider doesn't leave its cell picked.**

- Input: on a touch screen of 390×844, on a first visit, tap rivet 4's slider and lift the finger. A tap on the knob, a tap on the slot and a drag all do the same.
- Right answer: cell 4 stays picked. README.md says "A slider that was clicked or tapped keeps the focus, so its cell stays picked until the focus moves on."
- What it did: the cell was picked only while the finger was down. After that nothing was picked, and the slider didn't have the focus. So on a phone, the top cells of fourteen can't be read in the close-up, which is too far below their rows to be in sight with them.

### For the owner to decide

- **Scrolling on a phone can move a rivet.** At 390×844, swipe up from the right part of rivet 3's slot. The page scrolls, but the rivet also jumps to +8%, which is saved and ends a run. That's how Chromium's sliders behave, but here they fill much of the screen below the street. Undo puts the rivet back.
- **Only some phones get the sideways layout,** which README.md gives to widths from 660 to 860. On errand 2 the street is 284 pixels high at 844×390, but 215 at 932×430 and at 896×414, and 130 at 640×360.
- **The close-up is out of sight in a short window.** With fourteen cells it takes scrolling at 1024×768, and it's cut off at 1366×650, which is about what a browser leaves of a 1366×768 screen.
- **Two fingers on two sliders make each notch a step of Undo.** One such drag took ten Undos to take back.

### Tried, with no bug found

- The three rules, read from the SVG in every frame of 30 random designs as he shot up, bowed, was mirrored and folded. All twenty errands, won at par by their hints.
- About 100 random sessions of pointing, dragging, tabbing, undoing, and changing cells, linkages and errands. The stage, the row and the close-up always agreed. After a slider's drag, the pick sometimes lagged until the mouse next moved.
- The rules alone: 36,000 designs all came to rest, at even rates from 30 to 144 frames a second. On phone-sized stages, no number covered the middle of a highlight, a ball or a nest, on any errand or on any evenly curled legs.
- Full storage, blocked storage, two tabs on one errand and on one design, Undo of Start over after an errand, and Ctrl+Z after the focused button was disabled or removed.
- The longest coils with his hand on the pavement, which kept 60 frames a second.

Other browsers and real phones weren't tried.
