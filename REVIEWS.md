# Reviews

## 2027-01-08, at 08a9753

One bug, in the layout. I found no wrong move, wrong result, lost save or panic.

### Bugs

**1. On a touch phone, "Start" doesn't show without scrolling.**

- **Input:** Open the page at 390 by 800 with a touch screen, and tap "New game". To see it:

      stet eval site/src/app.stet <<'EOF'
      tab = open_blank_tab(); tab.add_touch_screen(); tab.resize(390, 800); tab.visit("/"); tab.tap("New game"); wait(2s); tab.screenshot("form"); (tab.bounding_box("Start"), tab.bounding_box(css("dialog")))
      EOF

- **Right answer:** All of "Start" shows. The head start's ticket says: 'Its "Start" button still shows without scrolling at 390 by 800.'
- **What it did:** "Start" and "Cancel" run from y = 769 to 813, and the form is cut off at 781. Only a 12-pixel strip of each shows, with neither word. Scrolling the form reaches them. Without a touch screen, they fit.
- **Also with touch:** In all 18 puzzles the brake buttons end at y = 802, though README.md says that every move shows. Their words can still be read. In a game they end at 796.

### For the owner to decide

1. **Should a head start always move both horses?** This is README.md's open question. On meadow 2, with a head start for the children, Comet stays on the inner ring. Rules allows for that, but nothing in the game says that it has happened, so a child gets half the help that was chosen.
2. **Should Sleepy stop a loss that's one move away?** As the parents, which is the default, it missed 15 of 70 such losses. It missed none as the children, and nor did Lively or Cunning on either side. Play the children on meadow 21, with their head start: Toffee bolts, brake the inner ring, Comet outward, Dot bolts. Sleepy shifts Duke outward, and Comet can bolt to win, which braking the outer ring would have stopped. That may suit the weakest skill, but README.md said that the page "brakes or blocks to stop a loss".

### What I tried

All of it was on the built site, in Chromium.

- **Games:** 237, on meadows drawn from a sample of 54, with each side, skill and head start, and with Undo, Hint and reloads at random. A model written apart from the program agreed at all 7,341 positions, on places, forecasts, tips, previews and results. Hint took 0.6 seconds at most.
- **Puzzles:** Every first move of all 18, which is 176 tries, each played to its end. The model's search found the same single solution to each, and the page spoiled every other try. The 18 gold stars outlasted a reload.
- **Saves:** Damaged ones, one from before head starts, a draw with a head start, and a game of 2,000 rounds, which opened in 0.3 seconds. Two tabs with different head starts, and leaving the site from a puzzle and coming back.
- **Doing things twice:** Double clicks and taps on the dialogs' and results' buttons, at several window sizes, and holding Enter on Undo, "New game" and a brake.
- **The meadow's number:** 0, 9999, 10000, 007, 1.5, 1,000, a blank, letters and wide digits.
- **A touch phone:** The form, the book, each puzzle and its result. No button covered the board's "Bolt" at any gate of the 54 meadows.
