# Long Blade, Small Village

This is a puzzle in a web page. A wind turbine blade rides on two carriers through twelve villages that are much too small for it. You steer both carriers, and use the blade's overhanging ends to sweep things out of the way of later corners. The aim is to get the front carrier to the hill road in as few moves as you can. Each blade that you deliver goes on a turbine in the wind farm. In the workshop you can build villages of your own, and send them to a friend by a link.

## Running and playing

The game is written in Stet, whose pages are experimental, and it has only been tried in Chromium. Run this in the project's folder, and open http://127.0.0.1:8080.

    stet run

Your first visit opens Little Budging. The arrow keys drive the orange front carrier, and W, A, S and D drive the blue rear one. Each press is one move, which takes that carrier to the next white marker on the road. Press these thirteen keys:

    → → → ↓ ↓ ↓ ↓ S → → D ↓ ↓

The tip shoves a hay wagon out of the way, and the front carrier stops on the hill road. A card then gives you three stars, and says:

    Up the hill it goes!
    13 moves. It can't be done in fewer.

"Next village" leads on from there, and Villages, at the top of the page, lets you choose any of them.

You can also drag a carrier, or click its arrows. To preview a move, point at its arrow or press its key with Shift. Asking for a hint or another move ends the preview. Z undoes, as far as a thousand steps back. Y redoes, R restarts and H gives a hint.

## The rules of driving

The rig is the blade, its two carriers, and a girder between the carriers. The blade is always six squares long, so its ends, the tip and the root, overhang.

### Moves

- A move drives one carrier to the next road marker, and the other rolls along its lane to stay three squares away. The one that rolls keeps to its own lane if it can, and follows a bend. If it has two equal choices, or none, the move is refused.
- A move that would touch a house or a tree, anywhere along its swing, is refused, and the first point that it would touch is shown. A refused move changes nothing.
- The tip and the root pass over garden walls. The girder is low, so walls, wagons, gates and signposts all stop it.

### Wagons, gates and signposts

- An end shoves a wagon a whole square at a time, and swings a gate a quarter turn. If there's no free grass or lane for it, the move is refused.
- The push is straight out from the blade at the moment that they first touch. A wagon rolls north, east, south or west, whichever is nearest to the push, and an exact diagonal counts as east or west. A gate swings away from the push, and jams if it's pushed nearly end on, or would still be touching the blade.
- A carrier can only leave a signposted junction by the way that the sign points. The sign turns a quarter clockwise each time that an end arrives over it.

### Deliveries

- A blade is delivered when the front carrier stops on the hill road, whichever way the rig faces.
- Par is the fewest moves possible. It earns three stars, up to five moves more earn two, and any delivery earns one. Undone moves and hints cost nothing.
- The card that greets a delivery waits until any other dialog, the workshop or a trial is closed, and doesn't come if you choose another village.

SPEC.md leaves some things open, so the low girder, the way that a shove goes, what a signpost does and what counts as a delivery were decided here.

## The workshop

Workshop, at the top of the page, holds one draft of a village, 18 squares by 12. New draft begins it again as plain grass, or as a copy of any village's start.

### Building

- To paint, choose grass, lane, pond, walled garden, house or tree, and click or drag. A quick drag leaves no gaps. Painting removes any piece that can no longer stand there.
- A wagon or the hill road is placed by one click. The other pieces take two squares, by two clicks or one drag. For a gate, choose its post and then the square that it lies across. For a signpost, choose its post and then the square that it governs. For the rig, choose its rear carrier and then a square in the way that it faces.
- Placing the rig or the hill road again moves it. A piece that doesn't fit is refused, with the reason.
- Turn takes a gate clockwise to the next square that has room for it. A signpost begins by pointing east, and turns a quarter clockwise. The rig turns a quarter clockwise on its rear carrier, or end for end if there's no room for that.
- The arrow keys move a cursor over the board. Space or Enter is a click, and holding either makes a drag. Each tool has its key on its button, and Escape lets go of a piece that's half placed.
- Z undoes and Y redoes, a whole stroke at a time, and they also cover beginning a new draft. They go back a thousand steps, and not past a reload.

### Where pieces can stand

- A wagon stands on grass or a lane. A gate has its post on grass, and lies across grass or a lane beside it. A signpost stands on grass, and governs one lane square that touches it at a side or a corner.
- No two of those share a square, or govern the same one. A wagon or a gate may be on a square that's governed, or on the hill road.
- There's one rig, on four lane squares in a line. There's one hill road, on a lane at the board's edge, and not on one of those four.

### Checking a draft

Check gives the first of these answers that applies. The page goes on meanwhile, and an edit stops the check and withdraws its answer.

1. The rig or the hill road is missing.
2. At its start the rig touches something that would stop it, or that it would shove or turn. The point is shown.
3. There's no way through, or else the search gave up, having looked at 50,000 positions. A hint gives up at the same limit, and says so.
4. The draft passes, and Check gives its par.

### Trying a draft

Try it lets you drive the draft without naming or saving it, even if you have 50 villages. Such a drive is called a trial.

- Try it checks the draft first, unless Check has just found its par. A draft that fails stays in the workshop, which says why as Check does. An edit, or leaving the workshop, calls off a trial that's still waiting for its check.
- A trial is headed "Your draft", and plays like any village, with no best and no Share. It isn't listed in Villages. At the hill road, its card offers "Drive it again" and "Back to the workshop".
- Workshop, at the top of the page, also goes back. The draft's undo steps, the tool and any name that you'd typed are waiting there, and Save needs no other check.
- The village that you were playing waits behind a trial, with its moves and its steps to undo and redo. "Back to play" returns to it, and a reload opens it.
- Choosing a village, or opening a link that can be read, leaves a trial. A link that was already being checked takes over if it passes. Deleting a village doesn't end a trial.
- However you left the last trial, Try it carries on with it, and with its steps to undo and redo, if the map is the same as it was then. So an edit begins it afresh, unless the edit is undone first. It also begins afresh if it was left at the hill road, and after a reload.

### Your villages

- A draft that has a par can be saved, and then opens for play. Its name has 1 to 30 characters (Unicode code points) once the spaces round it are trimmed, and names may repeat. Once a save has worked, any earlier refusal is gone, and the workshop gives the par.
- Villages lists yours after the twelve, oldest first, up to 50. One more is refused, and so is a save that the browser can't keep.
- Yours play like the twelve, but never count toward the wind farm, and "Next village" never leads to one.
- A saved village never changes. Saving a map that's already among yours opens that one, under its old name, even if you have 50.
- Deleting one, in Villages, asks first, and takes its best and its journey too. If it was open, Little Budging opens. Another tab that has it open can drive on, but keeps nothing more for it.
- Saved text isn't trusted, so one of yours is checked again the first time that it opens after each reload. That wait can be canceled. If it fails, the game says why, nothing else is lost, and it can still be copied or deleted.

### Links

- Share, beside the name of one of your villages, copies its link and shows it. The link holds the name and the map, and nothing else.
- Opening a link checks its village, and then saves and opens it as Save would, without touching the draft. A reload doesn't follow the link again.
- A link that's cut short, can't be read or fails the check says why, and changes nothing that's kept.

## Keys, presses and sound in detail

- A key that's held repeats only the command that it began as. One that went down in the game does nothing in the workshop, and one that went down in the workshop does nothing in the game.
- A drag catches up with the pointer. One movement makes all the moves that trembling at that spot would make, as far as the first refusal or the hill road. Each counts once, and is undone on its own.
- A key or a button that drives, undoes, redoes or restarts ends a drag, even if it has nothing to do, and so does choosing another village.
- A press on a carrier's arrow on the board waits. Once it's half a square from where it went down, it's an ordinary drag of that carrier. If it lifts before that, it makes the arrow's one move. Whatever ends a drag, or an interrupted touch, calls it off with no move.
- When a click or a tap closes a card, a dialog or a notice, a second one within half a second and 30 pixels of it does nothing on the board or the buttons beside it, in play or in the workshop.
- Only the newest sound waits for the browser's sound to start, and it's dropped after a quarter of a second. So a first drag by touch may be silent.
- A move that's still being shown when the board goes out of sight is over when it comes back, with no knock.

## What's kept

The browser keeps your best scores, your current village, your own villages and the draft. It also keeps each village's journey, which is the moves that you've made there so far.

- A journey is kept as it stood after the last move, undo, redo or restart in its village. After a reload, or on coming back, it appears at once and with no sound, exactly as its moves would leave things if they were driven from the start.
- Undo then takes those moves back one by one, within its thousand steps. Steps to redo, and the journey from before a restart, aren't kept.
- A journey that stands at the hill road is finished, so that village next opens at its start.
- Keeping a journey or bringing one back never earns, changes or loses a best score.
- If the browser's storage is full or turned off, the status line says that the journey or the draft couldn't be saved, and what was saved before stays. Play goes on, and so does work on the draft in that tab, until another tab saves a change to it.

### With two tabs open

- The last tab to change a village's journey decides what's kept for it. Neither tab's board moves because of the other, and neither loses the other's scores, its villages, or its journeys in other villages.
- The tabs share the current village, so a reload opens the one that was chosen last in either.
- All tabs share one draft. When one changes it, the others show the change before they take another edit, check, trial or save. There it withdraws Check's answer as an edit does, ends a stroke, drops a piece that's half placed, and drops the steps to undo and redo. A trial that's under way goes on with its own map.

### If saved text is damaged

- A journey that can't be read, has a move that would be refused, or reaches the hill road is passed over whole. That village opens at its start, and nothing else is lost.
- A best that can't be read counts as none, and so does one that's under par, which can't have been driven. Neither costs any other score, or the current village. Those only start afresh if their saved text can't be read at all.
- A village of yours that can't be read isn't listed, doesn't count toward the 50, and costs nothing else.
- A draft that's gone or can't be read counts as plain grass when the page loads, and a tab that's already open goes on with the one that it has.

## Rules that must always hold

- Whatever a link or saved text says, any village that you can drive starts clear and can be finished, and its par is the fewest moves.
- A best or a journey only ever shows in the village where it was driven.
- A trial never changes the draft, your saved villages, or any village's best or kept journey.
- The draft only changes by an edit that you meant, made to the newest draft.
- A press on the board makes either its arrow's one move or the moves of a drag, never both.
- No sound is saved up and played late.

## Limits

- A par is never raised, since that would hide older bests. The twelve's scores and journeys are kept by name, so one whose map changes gets a new name. Those of your own villages are kept by the map, and an id that's new at each save.
- A check takes as long as its search. Here that was under a tenth of a second for a single lane, a second for a board that's all lanes, ten seconds to give up with three wagons on that, and 105 seconds with 114 wagons. One of your villages takes as long to open after a reload, and so does its link, or a trial after an edit.
- A check runs in a worker, whose script the browser has to fetch. If it can't, the game says so, and nothing is saved or opened.
- Until one of your villages has been opened, its stars in Villages go by the par that was noted when it was saved. Listing 50 that are all gardens, the slowest to draw, holds the page up for a second.
- A browser has no lock on its storage, so if two tabs edit the draft within a few milliseconds of each other, one edit may be lost.
- A window of 568 by 320 isn't supported. Such a phone has to be held upright.
- A window that's just over 600 pixels wide, and wider than it's tall, can scroll sideways, as it does at 620 by 580.
- A key that's held while you go out of the workshop and back, or in and back out, wakes again and goes on repeating its command.
- The card says "1 moves." after a delivery that took one move.
- A journey may be of any length. Bringing one back takes about a quarter of a second for each 10,000 moves, so saved text that's been made to hold millions would stall the page.
- Journeys take three bytes a move from the five megabytes that they share with the scores. A finished journey gives up its room before its score is saved, but other villages' journeys don't.

## What's proved and what's only tested

The heart of the game is proved. The blade keeps its length, no move takes it into a house, and a refused move changes nothing. A village that passes the check can be finished, with the fewest moves as its par. Only a delivery records a score, and driving in a trial saves nothing.

The page round those rules is mostly only tested, including what's drawn, the keys, the pointer, two tabs, and whether what's saved reads back the same. So are the twelve villages' pars, the steering, and the way that a shove goes.

The proofs below hold for every input, whenever the call returns. They share three gaps:

- Most are about the game's rules, and not the page. It's only tested that the page gives a rule the right village, draft or journey, acts on its answer and shows it. The few proofs about the page itself rest on Stet's experimental model of one.
- A move is worked out as a series of poses. The proofs are about those poses, and not what lies between them.
- "Touches" means that the game's contact test says so, for the shapes that the game gives the rig and the props (the wagons, gates and signposts).

### Proved about driving

- **The blade never changes length.** In any pose it's six squares long and the carriers are three apart, to a millionth of a square.
- **No pose that a move takes the rig into touches a house or a tree,** and in none do the girder or the carriers touch a wall or a prop.
- **In those poses, no point of the blade's center line is inside a house,** from root to tip. This one doesn't rely on the contact test or the shapes being right. That a touch by a part's edge is found too is only tested.
- **A move that's made leaves its carrier on the next marker,** no more than a square ahead. That the carriers keep to the lanes is only tested.
- **A move is only refused for a cause.**
  - For a hit or a jam, the rig would touch a thing of the kind that's named, at the point that's given, in some pose within a tenth of a square of where it stopped. For a hit, it's the named part that touches, and for a jam it's an end. It's only tested that this pose is on the rig's way, that it's the first touch, and that a jammed prop really couldn't give way.
  - Otherwise the carrier that's driven has no lane, or a signpost forbids the way, or the other carrier has no lane that keeps the distance, or has two. Finding those lanes and choosing between them is only tested.
- **A prop only moves when an end touches it.** One shove takes a wagon to a square beside it, and turns a gate a quarter on its post. A signpost stays put, and turns a quarter clockwise just when an end arrives. One move can shove a prop several times. Which way a wagon or a gate goes is only tested.
- **No move changes the number of props,** or leaves one on another, or anywhere but on whole squares of grass or lane, provided that they began that way.
- **A refused move leaves the position, the move count, and the steps to undo and redo as they were.** Any other move counts once.
- **Undo, straight after a move or a restart, brings back exactly the position and the count from before it,** and redo then brings back those from after it. Longer runs of them are only tested.
- **Aiming a preview changes neither the game nor what's saved. A hint never drives, undoes, redoes, restarts or saves.** It's only tested that a hint doesn't swap in another journey.
- **A press on the board makes no move as it goes down, or when its touch is interrupted.** It's only tested that it then makes its arrow's one move or the moves of a drag, and never both.
- **A tone is only handed to the browser just after it has said that its sound is on.** It's only tested that a sound waits no longer than it should, that sounds don't pile up, and that they're played at all.

### Proved about the workshop and your villages

- **A village or a draft that passes the check starts clear, can be finished, and has the fewest moves as its par.** Yours can't be opened or tried without passing. Clear means that the rig touches no prop, and nothing else that would stop it. For the twelve, all this is only tested.
- **When the search behind Check and hints finds no way through, there's none, and a route that it finds is a shortest one.** It's only tested that a hint searches from where you are and gives that route's first move, and that the search gives up no sooner than it should. So are Check's other reasons, and that an edit withdraws its answer.
- **In any draft, saved village or link that's read, each piece stands where the rules allow,** and no two props share a square or govern the same one. Painting removes just the props that can no longer stand, and placing a piece that's refused changes nothing. It's only tested that a piece that fits is accepted, and that painting removes the rig or the hill road only when it must.
- **A tab only writes the draft just after looking for another tab's change.** It's only tested that it takes up a change that it finds, and that a check, a trial or a save is of the newest draft.
- **Saving a map that's among yours finds that village, and any other is added only if you have fewer than 50.**
- **Deleting one of your villages waits for a yes,** and dropping its best changes no other's. It's only tested that the village that goes is the one that you were asked about, and that no other is lost.
- **A move, an undo, a redo, a restart or a hint in a trial saves nothing.** It's only tested that Try it and the ways back save nothing, and that the draft, its undo steps and the village that's waiting are as you left them.
- **Try it carries on with the last trial if that has the same map and isn't over, and otherwise begins at the start.** That a trial is over just when it's at the hill road is only tested.

### Proved about scores and journeys

- **The page only records a delivery for a move that has just reached the hill road,** and the score is that journey's count. It's only tested that it always records one.
- **Recording a delivery never makes a best worse, provided that it took par or more,** and it changes no other village's. It's only tested that no delivery takes less. A saved best that's under par counts as none.
- **A journey that's brought back has exactly the moves that were read, and stands where they lead from the start.** If one of them would be refused or reaches the hill road, it's a fresh start, with nothing to undo. Each move that's made adds just itself to its journey. It's only tested that the journey is kept after each change, and that Undo takes back the moves of one that's been brought back.
- **Keeping a journey or bringing one back never records, changes or erases a best.** It's only tested that saving which village is the current one leaves the bests alone, and that a best or a journey only shows in its own village.

### Checked as it runs

Neither end of the blade goes a tenth of a square between poses. This is checked at every step of every move, which panics otherwise, and it's proved that no step gets past that check.

### Only tested

The tests try all eight moves from each of the twelve villages' 16,000 or so positions (rules/tour.tests), and measure with a ruler that has its own geometry (rules/ruler.tests). A village that's added gets the same tests.

- Nothing panics, each village starts in a sound position, and both the solver and the tour find its par, by the game's own rules.
- Every part, at its full width, misses whatever should stop it, between the poses as well as at them. Each hit and each jam is real, and its point is the first that the rig would touch.
- Both carriers go and stop as a plain model says. Props go the way that they're first pushed, and a move that's made lands them in the same places with poses seven times as close.

On any map, a move is made of legs that have only 320 shapes, and rules/legs.tests tries each against every kind of thing in reach. The poses stay less than a tenth of a square apart, and whatever a part would touch between them is also touched in a pose of that leg.

Other tests use random input, or measure the answer another way.

- Runs of moves, strokes, undos, redos and presses agree with plain models, and so do two tabs that take turns, even when one misses a change to the draft.
- Plans read back the same from their text and their links, no cut in either goes unnoticed, and routes through them never panic.
- The contact test agrees with measuring from a thousand points along the blade, and a drag always catches up along the twelve par routes.
- The roofs cover just the houses, the hill road leads off the board, its sign covers nothing else, and the ducks have room.

The page tests play by mouse, finger and keyboard. They drive the example above and all twelve villages at par, and cover the dialogs, the workshop, trials, links, damaged text, double clicks and five sizes of screen. They read pixels back for the rig, the props, the previews and the point of contact. They stand in for the worker and the speaker, so it was only tried by hand that the page stays smooth during a check, and that speaker.stet plays and cuts off its tones.

Nothing checks how the sounds sound, or the smoke and the ducks, or that the painted blade stays inside the shapes that the rules test. The carriers' corners, the gates' posts and the trees' crowns are painted about a tenth of a square beyond theirs.

## The code

    stet run --watch    # serves the page, and follows your edits
    stet test           # runs the tests, some of them in Chromium
    stet prove          # proves the claims
    stet release        # writes the site to site/dist

Everything is in site/src.

| Where | What |
|-|-|
| rules/ | The game, with no vars or views. Start at moves.stet, whose claims safety.stet follows through to the houses. The villages are text maps in levels.stet, and routes.tests has their solutions |
| rules/plan.stet and its neighbors | A village as it's laid out. survey.stet checks one, plan_text.stet and invitation.stet write one for storage and for links, own.stet has the rules for saving, and trial.stet those for trying |
| paint/ | Drawing on the canvas, in units of one square |
| play.stet | The state of the game. Its top says what's on the board, what's parked behind it, and what's kept |
| progress.stet | The saved scores and journeys. A journey is saved as its moves, in the words of rules/notation.stet |
| drafting.stet | The state of the workshop. draft_status.stet has Check's state, kept_draft.stet the draft's storage, and tools.stet the tools |
| collection.stet, opening.stet | Your saved villages, and the check before one of them or a link opens |
| motion.stet | The picture, as it catches up with the game |
| keyboard.stet | Where a key goes, and the rules for one that's held. The game's keys are in commands.stet, and the workshop's in workshop_keys.stet |
| pointer.stet, handles.stet | The pointer. The workshop's is in easel.stet, and double_click.stet tells a stray press |
| sound.stet, speaker.stet | The sounds and when they may be played, and the browser's part in that |
| app.stet and the other files | The views and their wording. The claims about the whole page are in app.stet |
| player.tests, builder.tests, rules/building.tests | The tests' helpers, which count columns and rows from 1, as a player does. The program counts from 0 |

The page uses Stet's look, icons, dialogs, shortcuts and extra/undo, and toasts for a link or a village that can't be opened. It leaves these parts, which might have fitted:

- **Toasts, for moves and edits.** Almost any of those can have news, so it goes in one status line that never covers the board.
- **extra/gestures and extra/zoomable.** They pan and zoom, but the board is always in view, and a drag here follows one carrier along the lanes, or paints.
- **Tabs.** The arrow keys would switch between the game and the workshop, and both need them for the board.
- **The shortcuts' help sheet.** It would give the driving keys sixteen rows, so the help has two sentences and uses just the key caps.
