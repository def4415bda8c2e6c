# Reviews

## 2027-01-09, at 79339e9

I drove the built site in Chromium with its real worker, by mouse, touch and keyboard, at five window sizes. A square is (column, row), counting from 1. "The mile" is grass with a lane along row 6, the rear carrier at (2, 6), the front at (5, 6), and the hill road at (18, 6).

These went as they should:

- Trials during a slow check, seven checks stopped in a row, a worker that can't be fetched, storage that's full or turned off, 50 villages, odd names in links, and a village deleted from another tab.
- Some 1,000 random steps through trials, saves, links, deletions and reloads. No step in a trial changed what's saved, and Moves matched the kept journey whenever one was under way.
- 118,000 random moves on random maps, with 3,700 shoves. None panicked, and each came out the same with the board turned half round.
- Double clicks on Try it, on a village's card and on Delete.

### Bugs, worst first

1. **A double click on "Back to the workshop" changes the draft.**
   - Input: at 1280 by 800, build the mile, choose House, press Try it and drive Fe thirteen times. Double-click the middle of "Back to the workshop" on the card.
   - Right answer: the draft is as it was left, and can be saved straight away. The ticket says so, and has "A trial never changes the draft" as its must-hold rule. Other buttons, such as Try it and Delete, take a double click as one press.
   - What happened: a house was painted at (14, 9), the square under the button, and kept in the saved draft. The par was withdrawn and Save was disabled, with no word of why. After a reload the house was still there, and Undo was disabled.
   - It happened with 80, 200 and 400 ms between the clicks. With the Lane tool the draft also changed at 1920 by 950 and 1366 by 650, and by a double tap at 844 by 390, but not at 390 by 844.
   - New draft does the same. With the Lane tool, a double click on Haywain End at 1280 by 800 gave a copy with a lane at (15, 2). A double tap on Little Budging at 390 by 844 gave one whose house at (13, 3) had become a lane. A copy should be the village's start.
2. **A held key wakes up again after going out of the workshop and back.** This is minor.
   - Input: paint three trees, one click each. Hold Z, which undoes the third. Before it repeats, and with it still down, click "Back to play" and then Workshop.
   - Right answer: two trees. README.md says that a held key "does nothing once you've gone into or out of the workshop".
   - What happened: the key's next repeat undid the second tree too.
3. **A village with a par of 1 is greeted with "1 moves."** This is only wording. Take the mile with the rear carrier at (14, 6), and drive Fe. The card should say "1 move", and says "1 moves. It can't be done in fewer."

### For the owner to decide

README.md allows each of these, and I saw each one. They can cost a player work.

- **An older tab overwrites a newer draft, without warning.** Open the game, and a friend's link in a second tab. Build a draft in the first. One click on the second tab's board, which still has the old draft, replaces it. The first tab goes on showing and trying its own, but that's gone after a reload. Links make a second tab likely.
- **An older tab overwrites a longer journey in the same way.** With Little Budging open in both, five moves in one tab and then one in the other leave Moves at 1 after a reload.
- **Restart doesn't ask, and can't be undone after a look at another village.** Drive three moves, press R, choose Backwater and come back. Undo brings back nothing.
- **A link that's turned away is dropped from the address.** With 50 villages the game says to delete one, and offline it says that the check couldn't start. Either way, the player has to find the link again.
- **A name in a link may be invisible, or hold line breaks.** One zero-width space gives a village with a blank heading. A name with 28 line breaks pushes most of the board off a phone's screen.
