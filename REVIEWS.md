# Reviews

## 2027-01-09, at 79339e9

I drove the built site in Chromium with its real worker, by mouse, touch and keyboard, at five window sizes. A square is (column, row), counting from 1. "The mile" is grass with a lane along row 6, the rear carrier at (2, 6), the front at (5, 6), and the hill road at (18, 6).

These went as they should:

- Trials during a slow check, seven checks stopped in a row, a worker that can't be fetched, storage that's full or turned off, 50 villages, odd names in links, and a village deleted from another tab.
- Some 1,000 random steps through trials, saves, links, deletions and reloads. No step in a trial changed what's saved, and Moves matched the kept journey whenever one was under way.
- 118,000 random moves on random maps, with 3,700 shoves. None panicked, and each came out the same with the board turned half round.
- Double clicks on Try it, on a village's card and on Delete.

### Bugs, worst first

1. **A double click on "Back to the workshop" changes the draft.**
   - Input: at 1280 by 800, build the mile, choose House, press Try it and drive Fe thirteen times. Double-click the middle of "Back to the workshop" on the card.
   - Right answer: the draft is as it was left, and can be saved straight away. The ticket says so, and has "A trial never changes the draft" as its must-hold rule. Other buttons, such as Try it and Delete, take a double click as one press.
   - What happened: a house was painted at (14, 9), the square under the button, and kept in the saved draft. The par was withdrawn and Save was disabled, with no word of why. After a reload the house was still there, and Undo was disabled.
   - It happened with 80, 200 and 400 ms between the clicks. With the Lane tool the draft also changed at 1920 by 950 and 1366 by 650, and by a double tap at 844 by 390, but not at 390 by 844.
   - New draft does the same. With the Lane tool, a double click on Haywain End at 1280 by 800 gave a copy with a lane at (15, 2). A double tap on Little Budging at 390 by 844 gave one whose house at (13, 3) had become a lane. A copy should be the village's start.
2. **A held key wakes up again after going out of the workshop and back.** This is minor.
   - Input: paint three trees, one click each. Hold Z, which undoes the third. Before it repeats, and with it still down, click "Back to play" and then Workshop.
   - Right answer: two trees. README.md says that a held key "does nothing once you've gone into or out of the workshop".
   - What happened: the key's next repeat undid the second tree too.
3. **A village with a par of 1 is greeted with "1 moves."** This is only wording. Take the mile with the rear carrier at (14, 6), and drive Fe. The card should say "1 move", and says "1 moves. It can't be done in fewer."

### For the owner to decide

README.md allows each of these, and I saw each one. They can cost a player work.

- **An older tab overwrites a newer draft, without warning.** Open the game, and a friend's link in a second tab. Build a draft in the first. One click on the second tab's board, which still has the old draft, replaces it. The first tab goes on showing and trying its own, but that's gone after a reload. Links make a second tab likely.
- **An older tab overwrites a longer journey in the same way.** With Little Budging open in both, five moves in one tab and then one in the other leave Moves at 1 after a reload.
- **Restart doesn't ask, and can't be undone after a look at another village.** Drive three moves, press R, choose Backwater and come back. Undo brings back nothing.
- **A link that's turned away is dropped from the address.** With 50 villages the game says to delete one, and offline it says that the check couldn't start. Either way, the player has to find the link again.
- **A name in a link may be invisible, or hold line breaks.** One zero-width space gives a village with a blank heading. A name with 28 line breaks pushes most of the board off a phone's screen.

## 2027-01-09, at a77fa09

I drove the built site in Chromium, and looked where the review above didn't. Squares and "the mile" are as they are there. The code hasn't changed since, so its bugs stand. I found no panic, and no wrong score or lost best.

These went as they should:

- 125,000 random moves on maps that are crowded with wagons and gates, 5,200 of them with a shove. Each came out the same in both mirrors, and with the props listed backward.
- 25 bursts of 60 quick moves, undos, redos and restarts among wagons, gates and a signpost. The picture always settled to the one that a reload gives.
- Leaving the page, saving a village and a best elsewhere, and coming back by the browser's Back button.
- Keys behind dialogs, in the Name field and with Caps Lock, drags that end off the board, and double clicks on "Next village" and "Drive it again".
- Links with bad escapes, a query or a stray last character, dark mode, and 17 window sizes from 320 by 568 up, but for bug 4.

### Bugs, worst first

1. **On a touch screen the first drag is silent, and the next move plays all its sounds in one blast.**
   - Input: at 390 by 844, with emulated touch and the rule that a page needs a gesture before it makes a sound, open a link to the mile. Before tapping anything, drag the front carrier to (15, 6), at about three squares a second. Lift, wait two seconds, and drag it one more square.
   - Right answer: that last move makes one engine sound, at its usual volume. A sound that couldn't be played in time shouldn't come later. The page's first advice is to drag, so a phone's player is likely to begin this way.
   - What happened: the ten moves made no sound, and the eleventh played all eleven at once. The output peaked at 1.62, where 1 is full scale. With one tap on the page beforehand, the same moves peaked at 0.15.
2. **A blade can be delivered root first.**
   - Input: grass with a lane along row 12, the rear carrier at (5, 12), the front at (8, 12), and the hill road at (4, 12). Open it and drive Fw four times.
   - Right answer: no delivery, and no way through, since the rig can't turn round. README.md says that "the blade has to arrive tip first". If reversing is meant to count, it's that sentence that's wrong.
   - What happened: the village passed with par 4. The rig backed over the hill road, root first, and the card said "4 moves. It can't be done in fewer." A best of 4 was recorded.
3. **The workshop still refuses a name after the village has been saved.** This is minor.
   - Input: build the mile, press Check, and press Save with no name. Type "m" and press Enter, which saves and opens it. Press Workshop.
   - Right answer: "Par is 13.", or no news, since the save worked.
   - What happened: the status line still said "Give it a name of 1 to 30 characters.", as if the save had failed. It said so after a trial too.
4. **A window that's a little over 600 pixels wide scrolls sideways.** This is minor.
   - Input: open the game at 620 by 600, or 601 by 580.
   - Right answer: the page fits, as it does at 600 and 640 by 580. The only size that README.md rules out is 568 by 320.
   - What happened: it was 33 and 52 pixels too wide. At 620 the Sound button was out of sight.

### For the owner to decide

I saw each of these, and each could be meant.

- **New draft doesn't ask, and a reload makes it final.** Build a draft, choose New draft and Backwater, and reload. The old draft is gone, and Undo brings back nothing. README.md says that undo doesn't outlast a reload.
- **A link that passes its check closes the workshop, even in the middle of a word.** Open a link to a board that's all lanes, with the mile's rig and hill road and a wagon at (12, 3). During its check, press Workshop and type a name. The link's village took over, the name was lost, and the next letter, "a", drove the rear carrier. README.md only says that a link takes over from a trial.
- **A reload during a link's check loses the link without a word.** Little Budging opens, nothing is saved, and the address no longer has the link. README.md says that a check can take 105 seconds, which invites a reload.
- **On a phone, a drag that's 8 pixels off center drives the wrong way.** At 390 by 844, touch the mile's front carrier 8 pixels behind its middle, which is still on the carrier, and drag five squares east. It makes one move west, and doesn't follow the finger. At 7 pixels it makes the five moves east.
- **Opening the village that's just been delivered leaves it at the hill road.** Close its card, and then choose it in Villages, open its link in that tab, or save its map again. README.md says that it "next opens at its start", and it does after a reload.
- **The front carrier can roll over the hill road without a delivery.** Take a lane down column 5 and one along row 12 from there eastward, with the rear carrier at (5, 9), the front at (5, 12) and the hill road at (6, 12). Rs carries the front across it to column 7.2, and nothing is said.
- **The letter keys need a Latin layout.** With a Russian one, the key in D's place doesn't drive the rear carrier.
