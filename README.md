# Bolt from the Carousel

A board game in a web page. The children and the parents each have four wooden horses on a carousel of three turning rings, and the first to get three through the meadow's gates wins. Play either side against the page, at one of three skills, or share the screen with someone. A game takes about ten rounds, and a book of puzzles teaches it.

It's written in Stet, and drawn in HTML and SVG. Stet's pages are experimental, and this one has been tried only in Chromium.

    stet run --watch    # serves the page
    stet test           # needs Node 22.15 or later, and Chromium
    stet prove
    stet release        # writes the site to site/dist

## How to play

In each round the children take a turn, then the parents, and then each ring advances one, two or three stalls. Pick a horse, on the board or by its button, to see what it can do. A turn is one of these:

- **Shift** a horse to the free stall beside it, on the next ring in or out.
- **Brake** a ring for this round.
- **Bolt** a horse along its tangent: up to 7 strides from the inner ring, 10 from the middle and 13 from the outer. From a colored *mark*, it goes through the gate of that color, unless a horse is in the way.

**A position that comes up three times is a draw,** whatever the score, and nobody moves after that.

- Positions are compared at the start of each round, round 1 included, after the rings have turned and horses have trotted back.
- Two are the same when each named horse has the same place, and the same brakes are cooling. A place is a stall, a gate, or a grazing horse's spot, seat and rounds left. The round's number doesn't count.
- The page says so all through a round that began with a position's second time, unless somebody has won. After a draw, the scoreboard stays on the last round that was played.
- Undo takes back a draw as it does a win, and positions that were undone no longer count. A reload keeps the count, and a new game starts it afresh. An old saved game that went on past a third time opens as drawn there.
- The page and Hint take a draw for an even game, worse than a win and better than a loss.

**The tip** gives the first of these that applies, and names the lowest-numbered horse that fits: your own clear run, a rival on a mark, a rival riding onto one, and a grazing rival that's due back on one. A rival is due back if, were the rings to turn now with the brakes as they stand, it would get its seat back on an open gate's mark. One that would have to wait gets no warning.

**Sleepy may miss a loss,** even one that's a move away, since it's meant to be beatable.

The page has Undo, hints, sound and keys, which are listed under Rules.

**Each tab plays its own game,** and keeps it through a reload. A new tab opens on the game in which a person last moved, used Undo or started afresh, with the page's answer if it has made one. That's the only game that outlasts its tab, and the page's move in any other never takes its place. Two tabs with the same setup and the same moves count as one game.

The brief left these open, and they're decided as follows.

- There are five gates, and a horse that goes through one shuts it.
- Outer rings allow more strides, and the fence may cut a gallop short. On meadow 1, a bolt from 1 o'clock runs 7 strides from the inner ring and 5 from the outer.
- A horse that misses the gates grazes, and stops any gallop that would step into its circle. After three turns of the rings it trots back to its seat, which has ridden on without it. If that's taken, it waits.
- A seat that two horses are due at goes to the children's horse, and then to the lower number, even if the other has waited longer.
- A horse leaps over those that are still riding. It can't bolt if a grazing horse leaves it no room to land.
- The inner ring's gallop is too short for any gate, so it's for blocking.
- A brake cools for a round after it's used. Both sides may brake the same ring in one round, and there's no other way to pass.
- There's no limit on the rounds.
- The meadows are numbered from 1 to 9999, and a first visit gets meadow 1.

## A head start

To even up a game, "New game" can give either side a head start, whether a person or the page plays it. That side's horses 3 and 4 begin on the middle ring instead of the inner ring, each at its usual o'clock, even if that's a mark. The meadow and the other six horses are as usual, and the children still move first, in round 1.

- **A horse whose middle stall is taken stays on the inner ring,** since no stall holds two horses. That happens to one of the two on 3,340 of the 9,999 meadows, and never to both. On meadow 2, Dot is in Comet's way, so only Toffee moves out.
- **It isn't a move.** It costs no turn, isn't among the latest moves, and can't be undone. Forecasts, tips, Hint, draws and the page's play go by where the horses really are.
- **A game keeps it** through Undo, a reload, a new tab and "Back to my game", and the line that names the meadow tells of it. "This one again" and "Another meadow" keep the choice, and "New game" opens on it.
- Puzzles have none, and nor do games that were saved before there were head starts.

## Puzzles

"Puzzles" opens a book of 18, in three chapters of six, easiest first. Any can be picked. Each is a position that legal play reaches on a numbered meadow, with your side to move, and a goal of one to three of your moves. Exactly one first move solves it against every defense.

| Puzzles | Goal | It's solved | It fails |
|-|-|-|-|
| 1 to 6 | Get a horse home | as soon as another of yours goes through a gate | when your moves run out, or the page wins |
| 7 to 12 | Keep the other side out | once the page has answered your last move, or if you win | as soon as a rival goes through |
| 13 to 18 | Win | when you win | when your moves run out, or the page wins |

The first and last kinds can't be forced in fewer moves.

- **The game's rules apply, without draws.** The goal and the moves left always show, and the tip doesn't. Nobody moves after the result, and the rings don't turn.
- **The page defends perfectly,** whatever skill was chosen. If an answer spoils the puzzle, it plays one, and otherwise it holds out as long as it can.
- **Hint** gives a move that still solves the puzzle against every defense, or says that it can't be done. **Undo** works as in a game, but never goes back past the puzzle's start.
- **Solving earns a gold star,** or a silver one if that try used Hint or Undo. "Try again", or picking a puzzle, begins a new try. Each puzzle keeps its best star, and none is ever lost or lowered. Stars outlast the tab, and all tabs share them.
- **Your game waits.** Nothing done in a puzzle changes a saved game, and "Back to my game" returns to this tab's as it was. Starting a new game also leaves the puzzle. A reload keeps the puzzle, its moves and whether the try had help. A new tab never opens on a puzzle.

The ticket left these open, and they're decided as follows.

- A star is earned as the deciding move begins, so an Undo or a closed tab during that gallop doesn't lose it.
- The result shows the star of this try, and the book shows the best. A gold star is filled, a silver one is half filled, and each has its name beside it.
- Forecasts such as "Moon in 2" and "Sun now!" stay on the buttons, since they're facts and not advice.
- Among answers that are equally good, the page prefers a gate, then a shift, then a brake.

## On a phone

At 390 by 800, with a touch screen or without, the board, every move, Undo and Hint show without scrolling, in games and puzzles alike. So do a result, the puzzle book and all of "A new game". With a touch screen, the brakes, "Start" and "Cancel" are at least 44 pixels high. Undo, Hint and Puzzles are in the board's corners. A result covers the buttons for a turn and not the board, as a puzzle's does on any screen. The board's "+1" and "Bolt" are big enough to read.

A result's own buttons are above where the shifts, the brakes and "Bolt" were, so a second tap on the last move leaves it showing, however soon or late that comes.

Whenever a game or a puzzle begins, or you go back to your game, the page scrolls to its top, as on a first visit.

Smaller phones, and phones held sideways, may need scrolling.

## By keyboard and screen reader

In games and puzzles, the board is followed by "The board in words", which can't be seen. A screen reader reads it on request, and not after every move. It has two lists, each under a heading:

- **The horses** gives each of the eight its side, and its place and forecast in the words of its button. A grazing horse has its seat too, as in "The parents' Duke: In the meadow. Back in 2. Its seat is on the outer ring at 9 o'clock".
- **The marks** has every mark of each open gate, as in "Sun mark: On the middle ring at 4 o'clock".

After a move made with Enter or Space, the focus waits on the line that says whose turn it is. When a person's next turn begins, it goes to the first of that turn's buttons that can be pressed, unless it's been put elsewhere meanwhile. A result takes the focus instead. A held key makes only one move.

## The rules that it keeps

**Proved,** for calls that return. That the code doesn't panic is only tested.

*Turns*

- No stall holds two horses, and nor does any gate.
- The children begin, with every horse riding. Then the parents move, and then the rings turn, unless somebody has won.
- Until the game is won or drawn, a side may shift its own horse to a free stall, bolt one that has a preview, or use a brake that isn't cooling, and do nothing else. A move that's refused changes nothing, and whoever has to move can.
- A shift puts its horse in the stall beside it, and a turn moves no horse but the one that it names.
- A brake holds the ring that it names, and no other move touches a brake. It then cools for just one round.
- When the rings turn, each horse on an unbraked ring advances by that ring's whole number of stalls, and each on a braked ring stays put.
- A side has won just when three of its horses are home. It gets there by its own bolt, and nobody moves after that. The sides can't both have three, and the gates can't run out before one does.

*Draws*

- The position at the start of each round counts once toward a draw, round 1 included, and no other position counts. In a puzzle, the count stands still.
- A game is drawn just when a position has come up three times. It's never both won and drawn, and after a draw nobody moves and the rings stand still.

*Bolts*

- A bolt ends exactly where its preview says: on that spot, or through that gate. The point worked out for drawing the horse is the end of the preview's route. Drawing them is only tested.
- A gallop follows the tangent, the way that its ring turns, for as many strides as the ring allows. Outer rings allow more. It stops early only at the fence or at a horse that's really grazing there, and never lands on the carousel or on a grazing horse.
- A horse that gets to the fence goes through if its lane leads to an open gate, and not otherwise.
- A riding horse has a preview unless it would land on the carousel.
- A horse that misses the gates stays on its spot for three turns of the rings, while its seat rides on. Then it's back in that seat, or waits for just as long as another horse is there.

*Meadows*

- In every meadow that's dealt, each gate has a mark, and a bolt from any stall has room to land while the meadow is empty. Both are checked on every deal, and a layout that fails is dealt again.
- So in play, a horse can bolt on its side's turn if no stride of its full gallop is in a grazing horse's circle. From an open gate's mark, it then goes through that gate.

*Head starts*

- Each of that side's horses on the inner ring begins on the middle ring instead, at the same o'clock, unless that stall is taken. The other horses and the meadow are as usual.
- The children still begin, in round 1. The count toward a draw starts from the position with the head start.

*Undo, reloads and the page's moves*

A game is saved as its setup and its moves. Undo and a reload *replay* those moves from the start.

- A replay starts with the head start that was saved, or from the usual places if there's none. It follows the rules above, and stops only at a move that isn't allowed.
- A replay ends in a draw just when three of its rounds began with the same position, so moves that were undone don't count.
- Undo drops a person's latest move and the page's answer from those moves, and no more. It keeps the setup, head start included.
- The list of legal moves has every move that's allowed, and no other. When it's someone's turn in a game, the page and Hint always find a move, and the rules allow it.

*Puzzles*

These rest on three things that are only tested: that a puzzle's goal is set up from its start, that a move in a puzzle does what it does in a game, and that Hint and the page look ahead as far as the puzzle's last turn.

- A puzzle is solved or failed as the table above says. It's never drawn, and the sides take turns until the result.
- Hint gives a legal move that solves the puzzle against every defense, whenever there is one, and otherwise none.
- The page's answer is legal, spoils the puzzle if any answer would, and otherwise holds out as long as any.
- A try earns its puzzle's star just when its moves solve it. The star is gold unless the try is marked as helped.
- Undo marks a try as helped. It drops just the person's latest move and the answer, and never goes past the start.
- Of the stars that are saved for a puzzle, the best is the one that counts. Different stars get different names to be saved under, so that one can't replace another.

**Only tested:**

- That the live game or puzzle stands where a replay of its record would, and has counted the same positions, after Undo or a reload too. It takes the same two steps, but the animation decides when. A `tested claim` for each in session.stet compares the two in every page test, though not in the middle of a glide, and one test interrupts moves with Undo and reloads.
- The book. A second search, which shares only the game's rules, finds that each puzzle has just one first move, and that the first and last kinds have no shorter solution. Hint is followed from each start against every line of defense. "Easiest first" is by the number of moves, and then by judgment.
- That Hint marks a try as helped, and that stars are saved and shared, even by tabs that earn them at once.
- That nothing done in a puzzle changes a saved game. The saves are compared after each of many random moves, hints, Undos and reloads.
- That dealing ends, and gives each number the meadow that it always has. All 9999 are run.
- That the horses dealt to the inner ring are numbers 3 and 4, and that a head start always moves at least one. All 9999 meadows are run, for each side.
- That the head start chosen in the form is saved, that it outlasts a reload, a new tab and a puzzle, and that an older save opens without one.
- What the claims share with the code: the distances, each ring's strides, where a gate's pen is, and the one-line lookups of a horse's place, a ring's brake and rate, and a gate's point.
- Which of two horses gets a seat that both are due back at.
- How well the page plays a game, and that it looks ahead by the rules. Any legal move would satisfy its claims. It takes a win, and shifts toward a mark. It brakes or blocks to stop a loss, though Sleepy can miss one when it plays the parents. It takes a draw when it's behind or would lose, and not when it's well ahead or can win. Its pruning is compared with a plain search, and Lively beats Sleepy in most games from either side.
- The forecasts, such as "Moon in 2", and the warnings, which are compared with playing on.
- That each tab keeps its own game, and that only a person changes which one a new tab opens on. Three tabs are compared with a model, and three more are hidden, reloaded, closed and taken to puzzles while the page's answer is due. A browser has no lock on this storage, so if two tabs save within a few milliseconds, either may count as the later.
- That a phone fits all 18 puzzles and a whole game, with a touch screen and without, that no result has a button where a move's was, and that each way into a game or a puzzle scrolls to the top. That's in Chromium's imitation of a phone, and a real one's fonts may differ.
- The board in words, which is compared with the buttons and the picture all through random games, and where the focus goes. Nobody has tried them with a real screen reader.
- All that the page draws and says, its animation, its keys, its buttons, and saving. The sound is run in a test, but nobody has listened to it, and no test checks that a draw has no fanfare.

A game has to end, since there are only so many positions, but no claim says so. A test has Lively play itself to a draw on meadow 1366.

## The code

It's all in site/src.

| Part | Files |
|-|-|
| The rules | carousel, geometry, meadow, gallop, herd, history, game, deal and head_start |
| The puzzles' rules | goal, solver, book, attempt and stars |
| The page's play | timetable has the rings' repeating alignments, and planner searches by them |
| Positions, words and tunes, as plain functions | pose, motion, words and tunes |
| The game or puzzle in progress | record, session, trophies, keys, focus and organ |
| The picture | board, scenery, platform, figures and previews |
| The rest of the page | app, controls, narration, scoreboard, new_game, puzzles, finale and help |

A saved game is a meadow's number, any head start and a list of moves. So a change to deal.stet or head_start.stet changes the start of a saved game, which then keeps its moves up to the first that's no longer allowed. A checksum in deal.tests, or head_start.tests, notices such a change. Most page tests play on meadow 1, which driver.tests describes.

A puzzle is a meadow's number and its opening moves too. Tries and stars are saved by the puzzle's number, so a puzzle has to keep its place in book.stet. Each star is a record of its own, which nothing removes.

Of Stet's parts, it uses the look, icons, dialog and shortcuts. It leaves these:

- extra/undo keeps copies in memory, and dropping moves from the saved record lets Undo outlast a reload.
- Tabs would hide two of the book's chapters, and all 18 puzzles fit on a phone's screen.
- Toasts would cover the board or the buttons after every move, so the latest moves have a fixed place.
- Tooltips need a pointer to rest on them, so each button says what it would do.
- extra/zoomable would hide the gates that a move is aimed at, and every move has a full-size button.
- The gates' emblems are drawn here and aren't icons, since they're filled shapes inside the board's picture.
