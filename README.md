# Dog Walker on Scissor Legs

A toy dog walker whose legs and three leashes are scissor linkages, like the arm of an extending lamp. A squeeze of under 7 cm takes him from 26 cm tall to 80.

- **Work the handles.** Drag the purple handles together, or use the slider under the stage. He can also bow, or put on a whole show by himself.
- **Shift a rivet.** Drag one on the stage, or use its slider on the workbench. Its cell then curves as it opens. Each linkage can have from 2 to 14 cells.
- **Pick a cell out** by pointing at its row or its rivet, or by tabbing to its slider. It turns pink, with its number beside it, and fills the close-up.
- **Loosen the rivets,** and the dogs' tugs add up to a sway. You can drag a dog too, or tab to it and lead it with the arrow keys until you press Escape.
- **Show his reach,** and a trail shows where his front hand will go before you squeeze.
- **Try the six stunts,** from petting the cat to touching the moon.
- **Send him on twenty errands.** Set his rivets so that one squeeze fetches every tennis ball, and keeps clear of the wasps.

The design is saved in your browser, and Ctrl+Z or ⌘Z undoes a change. A change in another tab is kept, and clears this tab's undo. The stunts that you win are saved too, until you press Reset stunts, and so are each errand's legs and best.

The page is written in Stet, whose pages are experimental. It has only been tried in Chromium.

    stet run --watch    # serves it at http://127.0.0.1:8080
    stet prove          # proves the claims
    stet test           # runs the tests, some of them in Chromium
    stet test --scripts # also looks at screenshots, which takes Python 3
    stet release        # writes the site to site/dist

## The rules that it keeps

These hold for the legs and for each leash, in every frame.

1. Every strip keeps its length.
2. Every rivet joins exactly two strips.
3. A linkage stops opening when its tightest cell reaches its limit, and that cell is the one highlighted. It's gold while it has room, and red at its limit.

The owner has added these.

- **He rests on the pavement,** in every frame. The lowest drawn part of him is within 3 mm of it, whether that's a shoe, a strip, his shorts, coat, scarf, hand, head or hat. The handles, the leashes and his hat's hop at the limit don't count. A bow goes on until it's complete or some part of him touches, and never lifts him. When a hand is lower than a dog's harness, the leash still runs from that hand to the dog, whose wheels stay out of the pavement.
- **A bow alone never lifts him.** When he's at rest with Dogs tug off, neither a bow nor the swing that it leaves raises his shoes more than 3 mm, however loose his rivets are. A bow still sets him swinging where there's room, and where a swing would lift him he swings less, or not at all. The handles, and dogs that tug or are dragged, may lift him.
- **Left alone with Dogs tug off, every design comes to rest** within 20 seconds, and then no part of it moves by more than 1 mm. It dies down, so a dangling dog ends up under the hand that holds him. The handles, a bow or a dragged dog still set it swinging. None of this takes from the sway while the dogs tug.
- **Where cells tie, just one is highlighted.** At 1366×768, every cell's row and the whole close-up are in sight without scrolling.
- **A stunt that's won stays won** in this browser, with its cat, kite or moon, and gets no toast on a later visit. Undo, Redo and Start over leave the stunts alone, and winning clears no tab's Undo. Wins from several tabs add up.
- **Reset stunts** clears them all, leaves the design alone, and is disabled when none is won. A stunt that he's doing at that moment may be won again at once, but no tab brings an old win back. Saved stunts that can't be read count as none, and don't affect the design.
- **The trail** is the path of the middle of his front hand, from folded flat to the limit, with snug rivets and no bow. It allows for his shoes lifting, follows each change at once, lies behind the toy, and is wholly in the picture. Show his reach is off at first.
- **An errand** has a fixed number of leg cells, one to three balls, up to two nests, and a par, which is how many rivets are off center in a known answer. Every errand can be won at par. No ready-made shape wins any, mirrored or not, and the last ten can't be won with one rivet.
- **On an errand** he starts folded flat, on legs that are straight at first and are saved for that errand. Only their rivets can be changed, every linkage is snug, and he can't bow. The trail, balls and nests are always in the picture, with marks on the balls that a full squeeze would fetch and the nest that would sting. Hint puts right the lowest rivet that differs from the known answer, as one step of Undo.
- **No errand changes your own design,** and all of these rules hold on errands too. Undo, Redo and Start over affect only the errand's legs. Leaving brings back your design and its Undo, and a visit starts on your design.
- **A run** starts whenever he's folded flat with every rivet in its notch, which puts the balls back. His hand fetches a ball within 30 mm of its center, and is stung within 50 mm of a nest's. The last ball wins. A sting before that ends the run, and so does moving a rivet, and the page then says why and to fold him flat. Put on a show makes a run, without its bow.
- **The trail tells the truth.** A run fetches and is stung just as it shows, however fast the squeeze and however slow the screen.
- **An errand's best** is the fewest rivets off center in a win, and has a star at par or under. Tabs never wipe out each other's bests, or their legs for other errands. Whatever can't be read counts as not tried, and costs nothing else. Stunts can be won on errands, and Reset stunts leaves errands alone.
- **Outside errands, a marker** at the stage's edge points to each unwon cat, kite or moon that's off it.
- **At 800×390** the street is at least 240 pixels high, with the squeeze slider in sight.
- **A cell is picked** while its slider or its rivet is dragged, while the pointer is over its row or that rivet, or while its slider has the focus, in that order. Just one is picked, and only of the linkage that's on the workbench. It stops being picked when it's removed, or when its linkage leaves.
- **After a finger taps or drags a rivet's slider,** its cell stays picked until the focus moves on. A swipe that scrolls leaves it picked, even one that starts on another slider.
- **The stage, the row and the close-up always agree** on which cell is picked, and give it one color. On the stage it's in front, with its number beside it, and the close-up has its own arms, curl and angle.
- **Picking changes only what's shown.** It moves no part of the toy, ends no run, saves nothing, and is no step of Undo. Nothing on the page shifts or changes size, and the paint and the number never take a press.
- **A swipe that scrolls changes nothing but what's in sight,** on whichever slider it starts. It moves no knob and no part of the toy even for a moment, saves nothing, ends no run or show, and leaves Undo and Redo alone. A sideways drag works a slider, and a tap on its slot sets it there.
- **Of the rivets that can be dragged and are within reach,** a pointer gets the one whose middle is nearest, and on a tie the one in front. Pointing and pressing always agree, by mouse or finger. A leg's rivet can be dragged while a leash is on the workbench.
- **A press on the stage takes the piece that you see under it,** and moves no other rivet. On a dog or a handle, as it's drawn, it takes that dog or handle, unless it's right on the head of a rivet that can be dragged. Pointing there picks no cell. A handle comes before a dog that stands behind it.

The rest was left open, and this is how it was decided.

- A cell's limit is a crossing angle of about 37°. The tightest cell is the one whose rivet is furthest off center.
- A highlighted cell is painted in front of the whole toy, even where the rest of its linkage is behind something. Only another highlight, the picked cell or a rivet's drag ring can cross it. The camera keeps every linkage in the picture.
- A rivet runs in a slot in each of its strips, and a loose one slips along them. That slip counts, so the highlight can move among cells that are set alike as he sways.
- The four free ends of a linkage have no rivets. They take shoes, trouser legs or cords.
- Only a cell stops a linkage. Legs that curl into the pavement go on opening and lift his shoes, and a leash that's too short hoists its dog. The one exception is a coiled leash on a hand that's lower than the harness, which stops short of pulling its dog into the pavement. Strips, dogs and scenery pass through each other, and a leash can hang over the curb.
- The linkages follow real geometry. The sway and the dogs are tuned to be fun, and aren't a model of real forces. With Dogs tug off, a dog that isn't held goes limp: he stops wriggling, and his swinging doesn't shake the legs.
- With Dogs tug off, a bow that starts while he's still swinging holds that swing down too, until the handles or a dog next move him. If his hat is already on the pavement and a bow would push it in, he doesn't move at all. On a loose coil that already holds his shoes up, a swing that's cut short can snap back.
- Below 20 frames a second the toy runs in slow motion, so it also takes longer to come to rest.
- A win that the browser won't save is ticked until the page is closed, and its toast says so. That goes for an errand's win too. An errand's legs that can't be saved last as long, and one toast says so.
- Errands use the leashes that the toy comes with. The ready-made shapes and Mirror work there, since they only move rivets. An errand's Undo starts empty each time that you come to it, and leaving folds him flat.
- While he's folded flat on an errand, a rivet goes straight to its notch without sliding. So a squeeze is a run however soon it follows a change.
- A nest that comes after the last ball doesn't sting, and isn't marked. If he reaches a ball and a nest at the very same squeeze, the ball comes first.
- On an errand, a show waits for him to get flat and to reach the limit, so it makes a run in slow motion too.
- A cat, kite or moon is off the stage when its middle is. Its marker is behind the toy.
- In a window from 660 to 860 pixels wide and up to 480 high, the street and the squeeze slider stay on the left, and the rest scrolls beside them.
- Rule 3 holds while a cell is picked. Where the picked cell is a tightest one, or lies right over one, its pink strips have a gold or red rim. The tightest cell's row keeps a rim too.
- A picked cell's number is the same size however far away the camera is. It stays on the stage, and moves aside rather than cover a highlight, a ball or a nest.
- A rivet is within reach from half of its cell's height away, up to 28 mm, and anywhere on its head. The legs' rivets are in front of a leash's, and each is in front of those nearer its handles.
- The hole in a handle's ring is part of the handle. Where no dog or handle is drawn, a press takes a rivet that's within reach, or else a handle or a dog that's close by. A finger that just misses everything takes whichever piece the browser guesses was meant.
- A finger works a slider once it has gone more than 15 pixels sideways, and further that way than up or down. A tap sets it as the finger lifts.
- A slider that was clicked or tapped keeps the focus, and that goes for the looseness and squeeze sliders too. While a rivet's slider has it, a finger that lands on another row picks nothing until it taps or drags that row's slider. Of two fingers on two rows, the later one counts.
- The close-up says that a picked cell is at its limit whenever it is, even if it ties with the one that's highlighted.

## What's proved

`stet prove` proves what's below. The proofs are about the geometry, the motion and the errands in rules/. Apart from "No panics", they stop there. That the page hands those rules the right things, in every frame and after every change, and draws what they answer, is only tested.

These are proved of every linkage, whatever its rivets and its squeeze. For rounding, they allow a millionth of a millimeter, and a ten-thousandth of a degree.

- **Rule 1.** Every strip of a linkage is as long as was asked (`linkage.stet`). That the toy always asks for the same length, 100 mm in his legs and 50 mm in a leash, is only tested.
- **Rule 2.** Each rivet joins two different strips, and is at the very same point on both. Every hole has one rivet, apart from the four free ends, which have none (`rivets.stet`). Each center rivet lies along both of its strips, as far off center as was asked (`linkage.stet`).
- **Rule 3.** A linkage opens as far as its handles ask, and stops exactly when some cell reaches its limit. Until then each hundredth of a squeeze opens it further, and a full squeeze always gets there (`opening.stet`). No cell goes past the limit, or is tighter than the one that's named as the tightest. In a stopped linkage, that cell is at the limit (`linkage.stet`).

These are proved of the toy in every frame, however it's handled.

- **The handles.** Each step of the motion squeezes his legs closer to where the handles are set, until they're there, and never past it (`toy.stet`). How soon they get there is only tested.
- **The picture.** The camera keeps in view both ends of every strip, his belly, head, hat and hands, each dog's harness, and any other points that it's given, such as the trail's (`toy.stet`, `outline.stet`). That leaves out any point that's over a kilometer away, and doesn't say how close the camera comes.
- **Loose rivets.** A rivet slips no further than the looseness allows from where it rests. It rests in its notch until the design changes, and then never slides away from its new notch, or past it (`sway.stet`). Once the rivets are in their notches, the legs and each leash are set as the design says, give or take that slip (`toy.stet`, `dog.stet`).
- **The pavement.** Nothing of him is in it, and whenever his shoes are off it some other part is on it. The proof takes him to be made of circles: one at each end of a strip, wider in his shorts, and eight around his body (`walker.stet`, `body.stet`). That those match the drawing is only tested. A dog's harness is never lower than when he stands on his wheels (`dog.stet`).
- **A bow** never lifts his shoes while his rivets stay where they are, as snug ones do (`walker.stet`). However loose they are, once a bow starts with Dogs tug off, and until the handles or a dog move him, his shoes are no higher than they were as his latest bow began, or else than his design alone holds them (`toy.stet`, `sway.stet`). That a bow still swings him where there's room, and that he then comes back to rest, are only tested.
- **No panics.** The rules can't crash when they're given values in the ranges that they ask for. The page's own views and handlers keep to those ranges, and no index, sum or range check of theirs can fail. That takes Stet's experimental model of a page on trust, and leaves out Stet's own parts, such as the toasts.

These are proved of the trail and the errands, for any legs, balls and nests.

- **The trail** has a point for every hundredth of a squeeze, and each of its points is where his front hand is at some squeeze, on snug rivets with no bow. A ball or a nest that's within reach of one of those points is never missed (`trail.stet`). What happens between the points is only tested, and so is that nothing out of reach counts as reached.
- **The marks.** A full squeeze is worked out to fetch a ball just when the trail reaches it, within 30 mm, without first reaching a nest, within 50 mm. Unless it fetches every ball, the first nest that the trail reaches is the one that stings (`course.stet`). That the mark goes on that nest is only tested.
- **A run** starts afresh whenever he's flat, with every rivet of his legs in its notch. It goes by the furthest that he's been squeezed, so speed makes no difference, and it stops once a rivet is moved. It has no fetch or sting but those that were worked out as it started, and has all of them if it lasts to a full squeeze. It's never won with a ball missing, or after a sting (`run.stet`). That each fetch or sting comes just as his hand gets there is only tested.
- **An errand's legs** have its number of cells, and are straight until they're changed. A change is allowed just when it moves nothing but the legs' rivets. A hint puts right the lowest rivet that differs from the answer, and no other (`attempt.stet`).

These are proved of picking.

- **The picked cell** is always one that the workbench's linkage has, both in its rows and on the stage, and the strips that are picked out are that cell's. A cell is picked just when a drag, a pointer or the focus is on one, and the highest ranked of those wins (`pick.stet`). That the ranking is a drag, then the pointer, then the focus, is only tested, and so is keeping track of what each of them is on.
- **The rivet at a spot** is the nearest of those that reach it, and of two that are as near, the later in the list. There's none just when no rivet reaches it (`pin.stet`). How far each reaches, that the list runs from back to front, and that pointing and pressing both ask about the right spot, are only tested.

## What's only tested

- That his hand is within half a millimeter of the trail in every frame, on generated legs and the longest coils. A hurried run is compared with a slow model that watches the hand itself, give or take 1.5 mm.
- That every errand is won at par, with 3 mm to spare, that no ready-made shape wins one, and that no one rivet wins any of the last ten. These try every case.
- That no errand changes your own design, and how errands' legs and bests are saved, from several tabs too.
- That the picture shows what was laid out. Page tests read the strips, the rivets and the highlight back from the SVG, and measure all three rules there. They also check that each leash is drawn as its sliders say, and that the close-up draws the cell that it names.
- That the highlight can be seen, in gold with room and in red at the limit. `test/highlight.py` reads its colors in two screenshots, and checks that it isn't hidden in six more, five of them drawn at random.
- That the stage, the row and the close-up show the same picked cell, with a mouse, keys or several fingers, and that picking shifts, saves and undoes nothing and takes no press. `test/highlight.py` checks in five screenshots that the cell is pink and that its linkage's highlight still shows. Where the number goes is tried on generated designs.
- That a finger on any slider either scrolls or works it, and never both, on Chromium's emulated touch screen.
- That pointing, a click and a finger all get the nearest rivet, or the dog or handle that's drawn there, in generated tangles and crowds.
- That the limit is 37°, that each cell opens onward and not back over the one before it, and that a positive notch curls a linkage clockwise.
- That a rivet reaches a new notch within a second, and that loose rivets do slip, in the leashes too.
- That his drawn outline is within 3 mm of the pavement. `pavement.tests` traces his shapes from the SVG, with stroke widths that are copied from the style sheets.
- That every design comes to rest, with each dangling dog under his hand and no highlight changing cells, and that a touch still sets it swinging. Generated designs and coils are tried at uneven frame rates. Faults here can be as rare as one design in 100,000, so after changing how a dog or a leash moves, run `stet test --for 10m site/src/rules/toy.tests`.
- That each leash runs from his hand to its dog, even from a hand on the pavement, that his hip stays on top of his legs, and that a bow goes on until his body touches. The prover can't follow a sine or an arctangent, so nothing is proved of which way a leash or his body points.
- The figures on the page, dragging, the keys, undo, saving the design and the stunts from several tabs, the show, the markers, the layout from 320 pixels up, at 800×390 and at 1366×768, and that each stunt can be done.

No rule is left to a check at run time.

## The code

| In site/src | |
|-|-|
| rules/ | The geometry and the motion, with no page in them. Start with `cell.stet`, `opening.stet`, `cross.stet` and `linkage.stet`. `rounding.stet` and `cross_lemmas.stet` hold only proofs. Errands go from `errands.stet` and `trail.stet` through `course.stet` to `run.stet`. |
| workshop.stet, trophies.stet, play.stet, grip.stet | The design with its history, the stunts that are won, the toy in motion, and moving its pieces by pointer or key. |
| pointing.stet, picking.stet | The piece of the stage that each pointer is at, what else the pointers and the focus are on, and the cell that this picks. |
| errand_legs.stet, bests.stet | What's saved of each errand. |
| ruler.stet | Measures the stage, for the markers and a picked cell's number. A page test needs `Ruler = FakeRuler {}`, or it moves to Chromium. |
| views/ | The drawings and the controls, each with its style sheet. |

The page uses Stet's look, icons, tabs, dialog, toasts, shortcuts and undo. It leaves out four parts that might have fitted. extra/zoomable and extra/gestures pan and zoom a picture, but here the camera follows the walker by itself and a drag moves one piece. extra/data_table sorts and filters records, but the rivets are a bank of sliders that has to stay in the order of the cells, and the errands are twenty buttons in a fixed order. widgets/tooltips shows words beside the element that's pointed at, but a picked cell's number goes beside its strips, wherever the pointer is.
