# Long Blade, Small Village

A puzzle in a web page. A wind turbine blade rides on two carriers through twelve villages that are much too small for it. Steer both ends, use the overhanging tip and root to sweep things out of the way of later corners, and get the front carrier to the hill road in as few moves as you can. Each blade that you deliver goes on a turbine.

It's written in Stet, whose pages are experimental, and it has only been tried in Chromium.

    stet run --watch    # serves it at http://127.0.0.1:8080
    stet test           # runs the tests, some of them in Chromium
    stet prove          # proves the claims
    stet release        # writes the site to site/dist

## Playing

Drag a carrier, click its arrows, or use the arrow keys for the front one and W, A, S and D for the rear. To preview a move, point at its arrow or press its key with Shift. Z undoes, Y redoes, R restarts and H gives a hint.

Par is the fewest moves possible. It earns three stars, up to five moves more earn two, and any delivery earns one. Undone moves and hints cost nothing. Your best scores and your current village are kept in the browser, but a reload starts that village over.

## The rules

- A move drives one carrier to the next road marker, and the other rolls along its lane to stay three squares away. The one that rolls keeps to its own lane if it can, and follows a bend. If it has two equal choices, or none, the move is refused.
- The blade is always six squares long. Collisions are checked along the swing as well as at its end.
- A move that would touch a house or a tree is refused, and its point of contact is shown. A refused move changes nothing.
- The tip and the root pass over garden walls. The girder between the carriers is low, so walls, wagons, gates and signposts all stop it.
- An end shoves a wagon a whole square at a time, and swings a gate a quarter turn. If there's no free grass or lane for it, the move is refused.
- A carrier can only leave a signposted junction by the way that the sign points. The sign turns a quarter clockwise each time that an end arrives over it.

The brief leaves some things open, and these were decided here: the low girder, what a signpost does, and that the blade has to arrive tip first.

## What's proved

These hold for every input, whenever the call returns.

- **The blade never changes length.** In any pose that the rules can make, it's six squares long and the carriers are three apart, to within a millionth of a square.
- **No pose that a move takes the rig into touches a house,** as judged by the contact test, for every part of the rig and every house on the map. The contact test itself is only tested, and so is the spacing of the poses.
- **A refused move leaves the position and the move count as they were.** Any other move counts once.
- **No move changes the number of props** (wagons, gates and signposts), or leaves one on another, or anywhere but on grass or a lane, provided that they began that way. They're on whole squares because their type can't hold anything else.
- **Recording a delivery never makes a best score worse,** and changes no other village's.

## What's only tested

- The contact test agrees with measuring from a thousand points along the blade.
- On random routes, the carriers stay on the lanes, neither end of the blade moves a tenth of a square between poses, and a separate measure finds the blade clear of the houses halfway between them. The thinnest part is 0.28 of a square wide, so a house can't slip through, though a graze of a few hundredths could go unseen.
- The right moves are allowed, the carriers and the props go the right way, and walls and trees stop what they should. The proofs alone would accept a game that refused everything.
- Every village starts in a sound position, and its par is what the solver finds. The solver uses the game's own rules.
- The page: buttons, keys, drags, previews, undo, hints, saved scores, the layout on five screens, and all twelve villages driven at par. Tests read pixels back for the rig, the props, the ghosts and the point of contact.

Nothing checks how the sounds sound, or the smoke and the ducks.

## The code

Everything is in site/src.

| Where | What |
|-|-|
| rules/ | The game, with no vars or views. Start at moves.stet. The villages are text maps in levels.stet, and routes.tests has their solutions |
| paint/ | Drawing on the canvas, in units of one square |
| play.stet, progress.stet | The state of the game, and what's saved |
| motion.stet | The picture, as it catches up with the game |
| pointer.stet, handles.stet, commands.stet | The pointer and the keys |
| app.stet and the other files | The views, their wording and the sounds |

The page uses Stet's look, icons, dialogs, shortcuts and extra/undo. It leaves three parts that might have fitted:

- **Toasts.** Almost any move can have news, so it goes in one status line that never covers the board.
- **extra/gestures.** It pans and zooms, but the board is always in view, and a drag here follows one carrier along the lanes.
- **The shortcuts' help sheet.** It would give the driving keys sixteen rows, so the help has two sentences and uses just the key caps.
