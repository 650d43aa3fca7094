# Bolt from the Carousel

This is a board game in a web page. The children and the parents each have four wooden horses on a carousel of three turning rings, and the first to get three through the meadow's gates wins. You can play either side against the page, or share the screen with someone. A game takes about ten rounds, and a book of puzzles teaches it.

It's written in Stet, and drawn in HTML and SVG. Stet's pages are experimental, and this one has been tried only in Chromium.

## Run it

    stet run --watch    # serves the page, and prints its address
    stet test           # needs Node 22.15 or later, and Chromium
    stet prove
    stet release        # writes the site to site/dist

On a first visit, you play the children on meadow 1, against a sleepy page. This gets you a first gate:

1. Pick Toffee, on the board or by its button. The "Outward" button says "Moon in 1", since the middle ring would carry Toffee onto the Moon gate's mark in one round.
2. Press "Outward". The page answers with "Maple shifted outward.", and the rings turn.
3. Toffee's button now says "Moon now!". Pick Toffee, and press "Bolt". The page says "Toffee bolted through the Moon gate!"

"Rules" sums up the game and lists its keys. The last button turns on the sound.

## The rules

### A round

The children take a turn, and then the parents. Then each ring that isn't braked advances one, two or three stalls. No stall holds two horses. A turn is one of these, and there's no other way to pass:

- **Shift** one of your horses to the free stall beside it, on the next ring in or out.
- **Brake** a ring for this round. Both sides may brake the same ring, and its brake then *cools* for a round, when nobody can use it.
- **Bolt** one of your horses along its tangent. It ends exactly where its preview shows.

### Gates and grazing

A bolt runs up to 7 strides from the inner ring, 10 from the middle and 13 from the outer, and leaps over the horses that are still riding. The fence may cut it short. On meadow 1, a bolt from 1 o'clock runs 7 strides from the inner ring and 5 from the outer.

There are five gates, and each has at least one *mark* of its color on the carousel. A horse that bolts from a mark goes through that gate, unless a horse is in the way, and the gate shuts behind it. The inner ring's gallop is too short for any gate, so it's for blocking.

A horse that misses the gates *grazes*. It stops any gallop that would step into its circle, and a horse that it leaves no room to land can't bolt. After three turns of the rings it trots back to its seat, which has ridden on without it, or waits if that's taken. A seat that two horses are due at goes to the children's horse, and then to the lower number, even if the other has waited longer.

### Winning and drawing

A side wins when its third horse goes through. There's no limit on the rounds, but a position that comes up three times is a draw, whatever the score. Nobody moves after a win or a draw.

Positions are compared at the start of each round, round 1 included, after the rings have turned and horses have trotted back. Two are the same when each named horse has the same place, and the same brakes are cooling. A place is a stall, a gate, or a grazing horse's spot, seat and rounds left. The round's number doesn't count.

The page warns of a draw all through a round that began with a position's second time, unless somebody has won. After a draw, the scoreboard stays on the last round that was played.

### A new game

"New game" lets you choose a side, the page's skill, a meadow from 1 to 9999 and a head start. It opens on your game's side, skill and head start, and "This one again" and "Another meadow" keep them too.

Either side can have the head start, whether a person or the page plays it. That side's horses 3 and 4 begin on the middle ring instead of the inner ring, each at its usual o'clock, even if that's a mark. A horse whose middle stall is taken stays on the inner ring. That happens to one of the two on 3,340 of the meadows, and never to both. On meadow 2, Dot is in Comet's way, so only Toffee moves out.

Everything else is as usual, and goes by where the horses really are. A head start isn't a move, so it costs no turn, isn't among the latest moves, and can't be undone. The line that names the meadow tells of it.

### The page's play, the tip and Undo

The page plays at one of three skills. Sleepy is meant to be beatable, and may miss a loss that's a move away. The page and Hint take a draw for an even game, worse than a win and better than a loss.

The tip gives the first of these that applies, and names the lowest-numbered horse that fits: your own clear run, a rival on a mark, a rival riding onto one, and a grazing rival that's due back on one. A rival is due back if, were the rings to turn now with the brakes as they stand, it would get its seat back on an open gate's mark. One that would have to wait gets no warning.

Undo takes back a person's latest move and the page's answer, even after a result, and never goes past the start. Positions that were undone no longer count toward a draw.

### Puzzles

"Puzzles" opens a book of 18, in three chapters of six, easiest first, and any can be picked. Each is a position that legal play reaches on a numbered meadow, with your side to move, and a goal of one to three of your moves. Exactly one first move solves it against every defense, and the first and last kinds can't be forced in fewer moves.

| Puzzles | Goal | It's solved | It fails |
|-|-|-|-|
| 1 to 6 | Get a horse home | as soon as another of yours goes through a gate | when your moves run out, or the page wins |
| 7 to 12 | Keep the other side out | once the page has answered your last move, or if you win | as soon as a rival goes through |
| 13 to 18 | Win | when you win | when your moves run out, or the page wins |

- The game's rules apply, without draws or head starts. After the result, nobody moves and the rings don't turn.
- The goal and the moves left always show, and the tip doesn't. Forecasts such as "Moon in 2" stay, since they're facts and not advice.
- The page defends perfectly, whatever skill was chosen. It spoils the puzzle if it can, and otherwise holds out as long as it can. Among equally good answers, it prefers a gate, then a shift, then a brake.
- Hint gives a move that still solves the puzzle against every defense, or says that it can't be done.
- Solving earns a gold star, or a silver one if that try used Hint or Undo. "Try again", or picking a puzzle, begins a new try. The star is earned as the deciding move begins, so an Undo or a closed tab during that gallop doesn't lose it.
- The result shows this try's star, and the book shows the best, which is never lost or lowered. A gold star is filled, a silver one is half filled, and each has its name beside it.

### What's saved

- Each tab plays its own game, and keeps it through a reload. A game is kept as its setup, head start included, and its moves, so its count toward a draw is kept too. A new game counts afresh.
- A new tab opens on the game in which a person last moved, used Undo or started afresh, with the page's answer if it has made one. That's the only game that outlasts its tab, and the page's move in any other never takes its place. Two tabs with the same setup and the same moves count as one game.
- Your game waits while you're in a puzzle, and nothing done there changes a saved game. "Back to my game" returns to it as it was, and starting a new game also leaves the puzzle.
- A reload keeps a puzzle, its moves and whether the try had help, but a new tab never opens on one. Stars outlast the tab, and all tabs share them.
- An old save that went on past a position's third time opens as drawn there. One from before there were head starts has none.

### On a phone

At 390 by 800, with a touch screen or without, the board, every move, Undo and Hint show without scrolling, in games and puzzles alike. So do a result, the puzzle book and all of "A new game". With a touch screen, the brakes, "Start" and "Cancel" are at least 44 pixels high. Undo, Hint and Puzzles are in the board's corners, and its "+1" and "Bolt" are big enough to read.

A result covers the buttons for a turn and not the board, as a puzzle's does on any screen. Its own buttons are above where the moves were, so a second tap on the last move leaves it showing, however soon or late that comes.

Whenever a game or a puzzle begins, or you go back to your game, the page scrolls to its top.

### By keyboard and screen reader

The board is followed by "The board in words", which can't be seen. A screen reader reads it on request, and not after every move. It has two lists, each under a heading:

- **The horses** gives each of the eight its side, and its place and forecast in the words of its button. A grazing horse has its seat too, as in "The parents' Duke: In the meadow. Back in 2. Its seat is on the outer ring at 9 o'clock".
- **The marks** has every mark of each open gate, as in "Sun mark: On the middle ring at 4 o'clock".

After a move made with Enter or Space, the focus waits on the line that says whose turn it is. When a person's next turn begins, it goes to the first of that turn's buttons that can be pressed, unless it's been put elsewhere meanwhile. A result takes the focus instead. A held key makes only one move.

## What's proved

These are proved for calls that return. That the code doesn't panic is only tested.

- **Turns.** No stall or gate holds two horses. The children begin, with every horse riding, and turns go in the order above. The rules allow just the moves above, a refused move changes nothing, and whoever has to move can. A shift goes to the stall beside it, a turn moves only the horse or the brake that it names, and a brake cools for just one round. Each riding horse advances by its ring's number of stalls, or stays put if that's braked.
- **Wins.** A side has won just when three of its horses are home. It gets there by its own bolt, and nothing moves after that. The sides can't both have three, and the gates can't run out before one does.
- **Draws.** The position at the start of each round counts once, no other counts, and none does in a puzzle. A game is drawn just when one has come up three times. It's never both won and drawn, and nothing moves after a draw.
- **Bolts.** A bolt ends where its preview says, and the point worked out for drawing the horse is the end of the preview's route. It follows the tangent, the way that its ring turns, for the ring's strides, and outer rings allow more. It stops early only at the fence or at a horse that's really grazing there, and never lands on such a horse or on the carousel. At the fence, it goes through just when its lane leads to an open gate. A riding horse has a preview unless it would land on the carousel.
- **Grazing.** A horse stays on its spot for three turns of the rings, while its seat rides on. Then it's back in that seat, or waits for just as long as another horse is there.
- **Meadows.** Each gate has a mark, and a bolt from any stall has room to land while the meadow is empty. Both are checked on every deal, and a layout that fails is dealt again. So in play, a horse can bolt on its side's turn if no stride of its full gallop is in a grazing horse's circle, and from an open gate's mark it then goes through.
- **Head starts.** That side's horses on the inner ring move out as above, and the other horses and the meadow are as usual. The children still begin, in round 1, and the count toward a draw starts from there.
- **Undo and reloads.** Both *replay* a game's moves from its start, with any head start that was saved. A replay follows the rules, stops only at a move that isn't allowed, and ends in a draw just when three of its rounds began alike. Undo drops a person's latest move and the page's answer, and nothing else.
- **The page's moves.** The list of legal moves has every move that's allowed, and no other. When it's someone's turn in a game, the page and Hint always find one that's allowed.
- **Puzzles.** A puzzle is solved or failed as the table says. It's never drawn, and the sides take turns until the result. Hint gives a legal move that solves it against every defense whenever there is one, and otherwise none. The page's answer is legal, spoils it if any answer would, and otherwise holds out as long as any. Undo drops just the person's latest move and the answer, never goes past the start, and marks the try as helped.
- **Stars.** A try earns a star just when its moves solve its puzzle, and it's gold unless the try is marked as helped. The best that's saved counts, and different stars are saved under different names, so one can't replace another.

## What's only tested

- The puzzles' proofs take three things for granted: that a goal is set up from its puzzle's start, that a move does what it does in a game, and that Hint and the page look ahead as far as the last turn.
- The claims share some things with the code: the distances, each ring's strides, where a gate's pen is, and the one-line lookups of a horse's place, a ring's brake and rate, and a gate's point. No claim says which of two horses gets a seat that both are due at.
- The live game or puzzle stands where a replay would, and has counted the same positions. A `tested claim` for each in session.stet compares the two in every page test, though not in the middle of a glide, and one test interrupts moves with Undo and reloads.
- A second search, which shares only the game's rules, checks each puzzle's one first move and its length. Hint is followed from each start against every defense. "Easiest first" goes by the number of moves, and then by judgment.
- All 9999 meadows are dealt, to show that dealing ends, that each number gives the meadow that it always has, that horses 3 and 4 are the ones on the inner ring, and that either side's head start moves at least one.
- Any legal move would satisfy the claims on the page's play in a game. Tests show that it looks ahead by the rules, takes a win, shifts toward a mark, and brakes or blocks to stop a loss, though Sleepy can miss one as the parents. It takes a draw when it's behind or would lose, and not when it's well ahead or can win. Its pruning is compared with a plain search, and Lively beats Sleepy in most games from either side.
- The forecasts and the warnings are compared with playing on.
- Saving is tested, including the head start chosen in the form, Hint's marking a try as helped, and stars that tabs earn at once. Three tabs are compared with a model, and three more are hidden, reloaded, closed and taken to puzzles while the page's answer is due. The saved games are compared after each of many random steps in puzzles.
- All 18 puzzles and a whole game are played on a phone, with a touch screen and without. So are each kind of result, and with a touch screen, each way into a game or a puzzle.
- Tests read back what the page draws and says, its animation, its keys, its buttons and its focus. The board in words is compared with the buttons and the picture all through random games.

## Limits

- Smaller phones, and phones held sideways, may need scrolling. The tests use Chromium's imitation of a phone, and a real one's fonts may differ.
- Nobody has tried a real screen reader, or listened to the sound. No test checks that a draw has no fanfare.
- A browser has no lock on its storage, so if two tabs save a game within a few milliseconds, either may count as the later.
- A game has to end, since there are only so many positions, but no claim says so. A test has Lively play itself to a draw on meadow 1366.

## The code

It's all in site/src, apart from site/style.css and site/widths.css, which has the styles for narrow and wide screens.

| Part | Files |
|-|-|
| The rules | carousel, geometry, meadow, gallop, herd, history, game, deal and head_start |
| The puzzles' rules | goal, solver, book and stars |
| A game or a try, as a list of moves | record, attempt and replay, and contest, which is either one |
| Looking ahead | timetable has the rings' repeating alignments, planner searches by them, and threats finds the tip's warnings |
| Positions, words and tunes, as plain functions | pose, motion, words and tunes |
| Play in progress | session has the turn, scene the animation, and saves and trophies what's stored |
| Keys, focus and sound | keys, focus and organ |
| The picture | board, scenery, platform, figures and previews |
| The rest of the page | app, controls, narration, scoreboard, new_game, puzzles, finale and help |
| Tests | Most are beside the file that they test. draws, tabs and phone span the page, and driver and samples have the helpers. Most page tests play on meadow 1, which driver.tests describes |

A save has only its meadow's number, so a change to deal.stet or head_start.stet changes the start of a saved game, which then keeps its moves up to the first that's no longer allowed. A checksum in deal.tests, or head_start.tests, notices such a change. A puzzle is a meadow's number and its opening moves too. Tries and stars are saved by the puzzle's number, so a puzzle has to keep its place in book.stet. Each star is a record of its own, which nothing removes.

Of Stet's parts, it uses the look, icons, dialog and shortcuts. It leaves these:

- extra/undo keeps copies in memory, and dropping moves from the saved record lets Undo outlast a reload.
- Tabs would hide two of the book's chapters, and all 18 puzzles fit on a phone's screen.
- Toasts would cover the board or the buttons after every move, so the latest moves have a fixed place.
- Tooltips need a pointer to rest on them, so each button says what it would do.
- extra/zoomable would hide the gates that a move is aimed at, and every move has a full-size button.
- The gates' emblems are drawn here and aren't icons, since they're filled shapes inside the board's picture.
