# Dog Walker on Scissor Legs

This web page is a toy for playing with scissor linkages, the crossed strips in an extending lamp. A dog walker has one linkage for his legs, and one for the leash of each of his three dogs. Squeeze his handles, and he shoots skyward. Move a rivet off center, and he curls. Loosen the rivets, and he sways as the dogs tug.

## Running it

You need Stet, and Node 22.15 or later. Run this in the project's folder, and open http://127.0.0.1:8080.

    stet run --watch

Then try this, on a first visit. A *cell* is one pair of crossed strips, and the *workbench* is the panel beside the stage.

1. Drag **Loosen every rivet** all the way to the left, so that it says "Snug".
2. Press **Fold flat**. The plaque under the stage says "26 cm tall".
3. Press **Shoot up**. It now says "80 cm tall from a 6.8 cm squeeze" and "Cell 6 is at its limit".
4. On the workbench, drag cell 2's slider left to −10%. He leans over to the left, and is "47 cm tall from a 6.3 cm squeeze". Cell 2 is now at its limit, and the close-up gives its arms as "40.0 and 60.0 mm" and its curl as "62° counterclockwise".

On the stage you can drag the purple handles, a rivet or a dog. You can also tab to a dog, and lead him with the arrow keys until you press Escape. The walker can bow, or put on a show by himself. There are six stunts to try, from petting the cat to touching the moon, and twenty errands, on which you set his rivets so that one squeeze fetches every tennis ball and misses the wasps.

    stet prove          # proves the claims
    stet test           # runs the tests, some of them in Chromium
    stet test --scripts # also runs the scripts in test/, which take Python 3
    stet release        # writes the site to site/dist

## What's proved and what's only tested

`stet prove` proves the claims in site/src/rules, which has the geometry, the motion and the errands. The table starts with the first three of [the rules](#the-rules). That the page hands those rules the right things, and draws what they answer, is only tested. For rounding, the proofs allow a millionth of a millimeter, and a ten-thousandth of a degree. No rule is left to a check at run time, except that each design is checked before it replaces an errand's.

| Subject | This is proved | This is only tested |
|-|-|-|
| Rule 1 | Every strip is as long as was asked (`linkage.stet`). | The toy asks for 100 mm in his legs, and 50 mm in a leash. |
| Rule 2 | Each rivet joins two different strips, at the same point on both. Every hole but the four free ends has one (`rivets.stet`). Each center rivet is as far off center as was asked (`linkage.stet`). | A positive shift curls a linkage clockwise, and each cell opens onward from the last. |
| Rule 3 | A linkage opens further with each hundredth of a squeeze, until a cell reaches its limit, which a full squeeze always does (`opening.stet`). No cell passes the limit, or is tighter than the one that's named. In a stopped linkage, that one is at the limit (`linkage.stet`). | The limit is 37°. The highlight can be seen, in the right color. |
| The handles | Each step squeezes his legs closer to where the handles are set, and never past it (`toy.stet`). | The legs get there soon. |
| Loose rivets | A rivet slips no further than the looseness allows, and never slides away from a new notch or past it (`sway.stet`). Once the rivets are in their notches, each linkage is as the design says, give or take that slip (`toy.stet`, `dog.stet`). | A rivet reaches its notch within a second, loose ones do slip, and every design comes to rest. |
| The pavement | Taken as a set of circles, he's never in it, and if his shoes are off it then another part is on it (`walker.stet`, `body.stet`). No dog's harness is lower than when he stands (`dog.stet`). | Those circles match the drawing. His hip stays on his legs, and each leash runs from his hand to its dog. |
| Bowing | While his rivets stay still, bending never lifts his shoes (`walker.stet`). On any rivets, once a bow starts with Dogs tug off and he's left alone, his shoes are no higher than when his latest bow began, or else than his design alone holds them (`bow_guard.stet`, `toy.stet`). | A bow goes on until he touches, and still swings him where there's room. |
| The camera | It shows both ends of every strip, his belly, head, hat and hands, each dog's harness and any other points that it's given, up to a kilometer away (`toy.stet`, `outline.stet`). | It comes close enough, and is given the trail, the balls and the nests. |
| The trail | It has a point for each hundredth of a squeeze, and each is a place that his front hand reaches on snug rivets, with no bow. No ball or nest that's within reach of one is missed (`trail.stet`). | His hand stays within half a millimeter of it, and nothing out of reach counts as reached. |
| The marks | A ball counts as fetched just when the trail reaches it without first reaching a nest. Unless every ball is fetched, the first nest that's reached stings (`course.stet`). | The mark goes on that nest. |
| A run | It starts afresh when he's flat, goes by his furthest squeeze, and stops once a rivet is moved. It does only what was marked as it started, and all of that by a full squeeze. It's never won with a ball missing or after a sting (`run.stet`). | Each fetch or sting comes just as his hand gets there. |
| Errands | An errand's legs have its number of cells, and start straight. A change is allowed just when it only moves their rivets, and a hint puts right just the lowest wrong one (`attempt.stet`, `draft.stet`). | Every errand is won at par, no ready-made shape wins one, and no one rivet wins any of the last ten. These tests try every case. |
| Picking | A cell is picked just when a drag, a pointer or the focus is on one that the workbench's linkage has. The highest ranked wins, and the strips that are picked out are that cell's (`pick.stet`). | The ranking is the one below, and the page keeps track of what each is on. |
| Pressing | A spot gets the nearest rivet that reaches it, or on a tie the later in the list, and gets none just when none reaches it (`pin.stet`). | Each reaches as far as it should, the list runs from back to front, and the page asks about the right spot. |

It's also proved that the rules can't crash on values in the ranges that they ask for, that the page keeps to those ranges, and that none of its own indexes or sums can fail. That trusts Stet's experimental model of a page, and leaves out Stet's own parts, such as the toasts.

Everything else is only tested, including the figures on the page, dragging, the keys, touch, Undo, saving from several tabs, the show, the stunts, the markers and the layout. Faults in coming to rest can be as rare as one design in 100,000. So after changing how a dog or a leash moves, run `stet test --for 10m site/src/rules/toy.tests`.

## The rules

The first three come from the brief, SPEC.md. They hold for the legs and for each leash, in every frame.

1. Every strip keeps its length.
2. Every rivet joins exactly two strips.
3. A linkage stops opening when its tightest cell reaches its limit, and that cell is the one highlighted.

### Linkages

- A linkage has from 2 to 14 cells, and follows real geometry. Its four free ends have no rivets, and take shoes, trouser legs or cords.
- A cell's limit is a crossing angle of about 37°. The tightest cell is the one whose rivet is furthest off center, and where cells tie, just one is highlighted. A loose rivet slips along a slot in each of its strips, and that slip counts, so the highlight can move as he sways.
- The highlight is gold while its cell has room, and red at the limit. It's in front of the whole toy, and only another highlight, the picked cell or a rivet's drag ring can cross it.
- Only a cell stops a linkage. Legs that curl into the pavement go on opening and lift his shoes, and a leash that's too short hoists its dog. The one exception is a coiled leash on a hand that's lower than the harness, which stops short of pulling its dog into the pavement.
- Strips, dogs and scenery pass through each other, and a leash can hang over the curb.

### Moving

- He rests on the pavement in every frame, so the lowest drawn part of him is within 3 mm of it. The handles, the leashes and his hat's hop at the limit don't count.
- Each leash runs from his hand to its dog, even from a hand that's lower than the harness, and the dog's wheels stay out of the pavement.
- A bow goes on until it's complete or some part of him touches, so if his hat is already on the pavement and a bow would push it in, the bow ends at once. A bow alone never lifts him. When he's at rest with Dogs tug off, neither the bow nor the swing that it leaves raises his shoes more than 3 mm, however loose his rivets are. He still swings where there's room, and otherwise swings less or not at all. If he's already swinging as he bows with Dogs tug off, that swing is held down too, until the handles or a dog next move him. The handles, a change of design, and dogs that tug or are dragged may all lift him.
- Left alone with Dogs tug off, every design comes to rest within 20 seconds, and then no part moves by more than 1 mm. A dog that isn't held goes limp, so he doesn't wriggle or shake the legs, and if he dangles he ends up under the hand that holds him. The handles, a bow or a dragged dog still set the toy swinging, and none of this takes from the sway while the dogs tug.
- The sway and the dogs are tuned to be fun, and don't model real forces. Below 20 frames a second the toy runs in slow motion, so it takes longer to come to rest.

### Picking a cell

- A cell is picked while its slider or its rivet is dragged, while the pointer is over its row or that rivet, or while its slider has the focus, in that order. Just one is picked, and only of the linkage that's on the workbench, so it stops being picked when it's removed or its linkage leaves. Any slider that's clicked, tapped or dragged keeps the focus, so a cell stays picked until the focus moves on. While a rivet's slider has the focus, a swipe that scrolls leaves its cell picked wherever it starts, and a finger on another row picks nothing until it taps or drags that row's slider. Of two fingers on two rows, the later one counts.
- The stage, the row and the close-up always agree on the picked cell, and all show it in pink. On the stage it's in front, with its number beside it. The number is always the same size, stays on the stage, and moves aside rather than cover a highlight, a ball or a nest. The close-up gives the cell's own arms, curl and angle, and says that it's at its limit whenever it is, even in a tie.
- Rule 3 still holds. Where the picked cell is a tightest one, or lies right over one, its strips have a gold or red rim. The tightest cell's row keeps a rim too.
- Picking changes only what's shown. It moves no part of the toy, ends no run, saves nothing, and is no step of Undo. Nothing on the page shifts or changes size, and the paint and the number never take a press.

### Pressing and sliding

- A press on the stage takes the piece that you see under it, and moves no other rivet. Pointing and pressing always agree, by mouse or finger. The pieces come in this order.
  1. The head of a rivet that can be dragged comes first. The legs' rivets can be dragged even while a leash is on the workbench.
  2. Next is a handle as it's drawn, with the hole in its ring, and then a dog. Pointing there picks no cell.
  3. Next is a rivet that's within reach, which is half of its cell's height, up to 28 mm.
  4. Last is a handle or a dog that's close by. A finger that just misses everything takes whichever piece the browser guesses was meant.

  Of several rivets within reach, a pointer gets the one whose middle is nearest, and on a tie the one in front. The legs' rivets are in front of a leash's, and each is in front of those nearer its handles.
- A finger works a slider once it has gone more than 15 pixels sideways, and further that way than up or down. A tap on the slot sets it as the finger lifts. A swipe that scrolls changes only what's in sight, on whichever slider it starts. It moves no knob and no part of the toy even for a moment, saves nothing, ends no run or show, and leaves Undo and Redo alone.

### The trail and errands

- The trail is the path of the middle of his front hand, from folded flat to the limit, with snug rivets and no bow. It allows for his shoes lifting, follows each change at once, lies behind the toy, and is wholly in the picture. Show his reach turns it on, and is off at first.
- An errand has a fixed number of leg cells, one to three balls, up to two nests, and a par, which is how many rivets are off center in a known answer. Every errand can be won at par. No ready-made shape wins any, mirrored or not, and the last ten can't be won with one rivet.
- He starts an errand folded flat, on legs that are straight at first, with the leashes that the toy comes with. Every linkage is snug, he can't bow, and only the legs' rivets can be changed, which the ready-made shapes and Mirror can do too. Hint puts right the lowest rivet that differs from the known answer, as one step of Undo. All of the other rules still hold.
- The trail, balls and nests are always in the picture, with marks on the balls that a full squeeze would fetch and the nest that would sting. A run fetches and is stung just as they show, however fast the squeeze and however slow the screen.
- A run starts whenever he's folded flat with every rivet in its notch, which puts the balls back. While he's flat on an errand, a rivet goes straight to its notch, so a squeeze is a run however soon it follows a change.
- His hand fetches a ball within 30 mm of its center, and is stung within 50 mm of a nest's. If it reaches both at the very same squeeze, the ball comes first. The last ball wins, and a nest after that doesn't sting and isn't marked. A sting before that ends the run, and so does moving a rivet, and the page then says why and to fold him flat.
- Put on a show makes a run, without its bow. It waits for him to get flat and to reach the limit, so it works in slow motion too.
- An errand's best is the fewest rivets off center in a win, and has a star at par or under.
- No errand changes your own design. There, Undo, Redo and Start over affect only the errand's legs, and its Undo starts empty each time that you come to it. Leaving folds him flat, and brings back your design and its Undo. A visit starts on your design.

### Stunts

- A stunt that's won stays won in this browser, with its cat, kite or moon, and gets no toast on a later visit. Stunts can be won on errands too. Undo, Redo and Start over leave them alone, and winning clears no tab's Undo.
- Reset stunts clears them all, leaves the design and the errands alone, and is disabled when none is won. A stunt that he's doing at that moment may be won again at once, but no tab brings an old win back.
- Outside errands, a marker at the stage's edge, behind the toy, points to each unwon cat, kite or moon whose middle is off the stage.

### Saving

- The browser saves your design, your stunts, and each errand's legs and best. Ctrl+Z or ⌘Z undoes a change.
- A change to the design in another tab is kept, and clears this tab's Undo. Wins from several tabs add up, and tabs never wipe out each other's bests, or their legs for other errands.
- Saved stunts that can't be read count as none, and an errand that can't be read counts as not tried. Neither costs anything else.
- A win that the browser won't save is ticked until the page is closed, and its toast says so, for a stunt or an errand. An errand's legs that can't be saved last as long, and one toast says so.

### Layout

- The camera keeps every linkage in the picture.
- At 1366×768, every cell's row and the whole close-up are in sight without scrolling.
- In a window from 660 to 860 pixels wide and up to 480 high, the street and the squeeze slider stay on the left, and the rest scrolls beside them. At 800×390 the street is at least 240 pixels high, with that slider in sight.

## Known limits

- He can jump in a bow. On a loose coil that already holds his shoes up, a swing that's cut short can snap back. When he bows on mirrored Curl, shot up with Dogs tug off, his hip jumps about 12 cm in one frame on twelve cells, and about 7 cm on nine.
- Only some phones get the sideways layout. On errand 2, the street is 284 pixels high at 844×390, but 130 at 640×360.
- With fourteen cells, it takes scrolling to see the whole close-up at 1024×768 or 1366×650.
- Two fingers on two sliders make each notch a step of Undo.
- While he's flat, as he is when an errand's rivets are set, they're only about 3 pixels apart on the stage. That's too small to point at, but the sliders still work.
- In high contrast mode, a picked row isn't marked, and the rivets' sliders have no slot or center tick.
- In windows from 861 to 1199 pixels wide, where scrollbars take up room, the workbench is 5 pixels too wide whenever it has to scroll down.
- Stet's pages are experimental. This one has only been tried in Chromium, and touch only on its emulated screen.

## The code

| In site/src | What it has |
|-|-|
| rules/ | These files have no page in them. For the geometry, start with `cell.stet`, `opening.stet`, `cross.stet` and `linkage.stet`, and for the motion, with `toy.stet`. Errands go from `errands.stet` and `trail.stet` through `course.stet` to `run.stet`. `rounding.stet` and `cross_lemmas.stet` hold only proofs. |
| workshop.stet, play.stet, outings.stet | These hold the design on the workbench and the toy in motion, and take both on an errand. |
| pieces.stet, pointers.stet, steering.stet | These find the piece at a spot, keep what each pointer has and the cell that this picks, and lead a dog by the keys. |
| trophies.stet, errand_legs.stet, bests.stet | These save the stunts and the errands. |
| ruler.stet | This measures the stage. A page test moves to Chromium unless it has `Ruler = FakeRuler {}`, but one that points at the stage needs the real ruler. |
| views/ | These are the drawings and the controls, each with its style sheet. |
| visits.tests, bench.tests, gestures.tests, drawing.tests, outings.tests | These help a page test to open the page, work the controls, drag the pieces, measure the picture and go on errands. |

The page uses Stet's look, icons, tabs, dialog, toasts, shortcuts and undo, and leaves out four parts that might have fitted. extra/zoomable and extra/gestures pan and zoom a picture, but here the camera follows the walker and a drag moves one piece. extra/data_table sorts and filters records, but the rivets and the errands have a fixed order. widgets/tooltips shows words beside what's pointed at, but a picked cell's number goes beside its strips.
