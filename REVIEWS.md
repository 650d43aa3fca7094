# Reviews

The bug below has since been fixed, and the owner has answered all six questions. README.md gives the rules as they now stand.

## 2027-01-08, a second review, at 18af97f

I found no new bug. The code hasn't changed since the review below, so its bug and its questions are still open.

### For the owner to decide

1. **Should a tab that's only looked at replace the saved game?** Make a move against the page, and switch tabs before it has landed. The hidden tab stops there. Play on in a new tab, and close that one. When the first tab shows again, the page answers, and that older game becomes the one that changed last. The longer game is gone, with no warning, and nobody made a move. That keeps to README.md's rule, if the page's answer counts as a change. This gives round 3 for the second tab, and then round 2 for a new one:

       stet eval site/src/app.stet <<'EOF'
       a = open_tab("/"); a.click("Toffee"); a.click("Shift outward"); a.hide(); b = open_tab("/"); wait(5s); b.click("Toffee"); b.click("Bolt"); wait(5s); played = b.texts(css(".round")); b.close(); a.show(); wait(5s); (played, open_tab("/").texts(css(".round")))
       EOF

2. **Should "This one again" be under "Bolt" on a phone?** At 390 by 800, the result puts it just where the winning "Bolt" was. A quick double tap is safe. But with reduced motion, the result shows at once, and a second tap 0.55 seconds later starts a new game. The win can't then be seen or undone. With full motion, a tap after 1.4 seconds does the same.
3. **Is the game meant to be playable by screen reader?** Your own horses' places and forecasts are read out. The rivals' places aren't, nor where the marks are, nor where a horse is grazing. The tip warns of a threat in a game, but a puzzle has no tip. After each move, the focus also drops to the page's body.
4. **Should other phones fit too?** The tickets name only 390 by 800. At 360 wide the score wraps, and a result covers the children's gates. Held sideways, at 844 by 390, the board's lower part and all the move buttons need scrolling.

### What I tried

This was on the released site in Chromium, apart from the last two, which ran by `stet eval`.

- **Moves on the board itself, and interruptions:** About 1,100 random steps, by mouse and by touch. They included Undo, puzzles, new games, freezing the tab and switching reduced motion, often in the middle of a move. The page matched its own reload all 103 times, and no horse, arrow or "Bolt" had its middle covered.
- **The keyboard:** Playing by Tab and Enter, shortcuts behind each dialog, Escape, capitals, Ctrl+A, and holding Enter on a winning bolt.
- **Storage that's blocked or full:** Play goes on, and the page says that it couldn't save.
- **Closing at once:** The game and a new star outlasted quitting the browser during the gallop. A star was lost only when a script closed the tab in the same instant as the move, and not 20 milliseconds later.
- **Other screens:** Widths from 320 to 1366, dark mode, forced colors and large text. Nothing that I saw was out of reach.
- **Sound,** by the notes that were played: a fanfare for a win or a solved puzzle, none for a draw or a failure, and no note when it's off.
- **How well the page plays:** Sleepy and Lively won all 2,720 games against a side that kept to brakes, shifts or bolts. Lively beat Sleepy in 484 of 600 games. Cunning beat Sleepy in 184 of 200, and Lively in 145 of 200.
- **All 9,999 meadows:** None has a mark on the inner ring. With one horse grazing where a miss would leave it, no route that's drawn to a gate does more than clip the edge of its circle.

## 2027-01-08, at 08a9753

One bug, in the layout. I found no wrong move, wrong result, lost save or panic.

### Bugs

**1. On a touch phone, "Start" doesn't show without scrolling.**

- **Input:** Open the page at 390 by 800 with a touch screen, and tap "New game". To see it:

      stet eval site/src/app.stet <<'EOF'
      tab = open_blank_tab(); tab.add_touch_screen(); tab.resize(390, 800); tab.visit("/"); tab.tap("New game"); wait(2s); tab.screenshot("form"); (tab.bounding_box("Start"), tab.bounding_box(css("dialog")))
      EOF

- **Right answer:** All of "Start" shows. The head start's ticket says: 'Its "Start" button still shows without scrolling at 390 by 800.'
- **What it did:** "Start" and "Cancel" run from y = 769 to 813, and the form is cut off at 781. Only a 12-pixel strip of each shows, with neither word. Scrolling the form reaches them. Without a touch screen, they fit.
- **Also with touch:** In all 18 puzzles the brake buttons end at y = 802, though README.md says that every move shows. Their words can still be read. In a game they end at 796.

### For the owner to decide

1. **Should a head start always move both horses?** This is README.md's open question. On meadow 2, with a head start for the children, Comet stays on the inner ring. Rules allows for that, but nothing in the game says that it has happened, so a child gets half the help that was chosen.
2. **Should Sleepy stop a loss that's one move away?** As the parents, which is the default, it missed 15 of 70 such losses. It missed none as the children, and nor did Lively or Cunning on either side. Play the children on meadow 21, with their head start: Toffee bolts, brake the inner ring, Comet outward, Dot bolts. Sleepy shifts Duke outward, and Comet can bolt to win, which braking the outer ring would have stopped. That may suit the weakest skill, but README.md said that the page "brakes or blocks to stop a loss".

### What I tried

All of it was on the built site, in Chromium.

- **Games:** 237, on meadows drawn from a sample of 54, with each side, skill and head start, and with Undo, Hint and reloads at random. A model written apart from the program agreed at all 7,341 positions, on places, forecasts, tips, previews and results. Hint took 0.6 seconds at most.
- **Puzzles:** Every first move of all 18, which is 176 tries, each played to its end. The model's search found the same single solution to each, and the page spoiled every other try. The 18 gold stars outlasted a reload.
- **Saves:** Damaged ones, one from before head starts, a draw with a head start, and a game of 2,000 rounds, which opened in 0.3 seconds. Two tabs with different head starts, and leaving the site from a puzzle and coming back.
- **Doing things twice:** Double clicks and taps on the dialogs' and results' buttons, at several window sizes, and holding Enter on Undo, "New game" and a brake.
- **The meadow's number:** 0, 9999, 10000, 007, 1.5, 1,000, a blank, letters and wide digits.
- **A touch phone:** The form, the book, each puzzle and its result. No button covered the board's "Bolt" at any gate of the 54 meadows.
