# Bolt from the Carousel

A board game in a web page. The children and the parents each have four wooden horses on a carousel of three turning rings, and the first to get three through the meadow's gates wins. Play either side against the page, at one of three skills, or share the screen with someone. A game takes about ten rounds.

It's written in Stet, and drawn in HTML and SVG. Stet's pages are experimental, and this one has been tried only in Chromium.

    stet run --watch    # serves the page
    stet test           # needs Node 22.15 or later, and Chromium
    stet prove
    stet release        # writes the site to site/dist

## How to play

In each round the children take a turn, then the parents, and then each ring advances one, two or three stalls. Pick a horse, on the board or by its button, to see what it can do. A turn is one of these:

- **Shift** a horse to the free stall beside it, on the next ring in or out.
- **Brake** a ring for this round.
- **Bolt** a horse along its tangent: up to 7 strides from the inner ring, 10 from the middle and 13 from the outer. From a colored *mark*, it goes through the gate of that color, unless a horse is in the way.

The page has Undo, hints, sound and keys, which are listed under Rules. It keeps your game through a reload. Two tabs play separate games, and the one that changed last is kept.

The brief left these open, and they're decided as follows.

- There are five gates, and a horse that goes through one shuts it. So a game that ends is never a draw.
- A horse that misses the gates grazes, and stops any gallop that would step into its circle. After three turns of the rings it trots back to its seat, which has ridden on without it. If that's taken, it waits.
- A horse leaps over those that are still riding. It can't bolt if a grazing horse leaves it no room to land.
- The inner ring's gallop is too short for any gate, so it's for blocking.
- A brake cools for a round after it's used. Both sides may brake the same ring in one round, and there's no other way to pass.
- There's no limit on the rounds, and no rule against repeating a position. **So a game can go on for ever.** On meadow 1366, Lively against Lively stands at two gates each, and repeats the same five rounds from round 16.
- The meadows are numbered from 1 to 9999, and a first visit gets meadow 1.

## The rules that it keeps

**Proved,** for calls that return:

- No stall holds two horses, and nor does any gate.
- When the rings turn, each horse on an unbraked ring advances by that ring's whole number of stalls, and each on a braked ring stays put.
- A bolt ends exactly where its preview says: on that spot, or through that gate. Drawing the preview and the horse there is only tested.
- In every meadow that's dealt, each gate can be reached by a gallop from some stall while nothing is in the way. This is checked on every deal, and a layout that fails is dealt again. That dealing ends is tested, for all 9999 meadows.
- A gallop follows the tangent, the way that its ring turns, and is no longer than the ring allows. Outer rings allow more. It stops early only at the fence or a grazing horse, and never lands on the carousel or on a grazing horse. The table of directions and the measuring of distances, which these claims share with the code, are only tested.
- A turn moves no horse but the one that it names, and never one of the other side's. A move that's refused changes nothing.
- Whoever has to move can, and a ring that was held can't be braked at the start of the next round. That this lasts for just that round is only tested.
- The planner always has a move when it's someone's turn, and the rules allow it.

**Only tested:**

- Scoring and winning, the order of turns, and a grazing horse's return.
- How well the page plays. It takes a win, shifts toward a mark, and brakes or blocks to stop a loss. Its pruning is compared with a plain search, and Lively beats Sleepy in most games from either side.
- The forecasts, such as "Moon in 2".
- All that the page draws and says, its animation, its keys, Undo, saving, and the fit on a phone. The sound is run in a test, but nobody has listened to it.

## The code

It's all in site/src.

| Part | Files |
|-|-|
| The rules | carousel, geometry, meadow, gallop, herd, game and deal |
| The page's play | timetable has the rings' repeating alignments, and planner searches by them |
| Positions, words and tunes, as plain functions | pose, motion, words and tunes |
| The game in progress | record, session, keys and organ |
| The picture | board, scenery, platform, figures and previews |
| The rest of the page | app, controls, scoreboard, new_game, finale and help |

A saved game is a meadow's number and a list of moves. So a change to deal.stet changes the meadow under a saved game, which then keeps its moves up to the first that's no longer allowed. Most page tests play on meadow 1, which driver.tests describes.

Of Stet's parts, it uses the look, icons, dialog and shortcuts. It leaves these:

- extra/undo keeps copies in memory, and dropping moves from the saved record lets Undo outlast a reload.
- Toasts would cover the board or the buttons after every move, so the latest moves have a fixed place.
- Tooltips need a pointer to rest on them, so each button says what it would do.
- extra/zoomable would hide the gates that a move is aimed at, and every move has a full-size button.
- The gates' emblems are drawn here and aren't icons, since they're filled shapes inside the board's picture.
