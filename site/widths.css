/* Every rule that depends on the screen's width is here, since a media query can't read a variable.
   There are two widths, because the page and its dialogs run out of room at different ones.

   A view's own sheet comes after this one, and applies only to that view. So each selector here is
   more specific than the one that it overrides, and has to take care to match nothing else. */

/* Above 860px the board is beside the booth. Below that, the booth's 380px would leave it too
   small, so it goes on top, and everything is tightened until both fit on a phone together. */
@media (width > 860px) {
  /* The board has room to spare, so a game's result is laid over its middle. */
  main .of-game {
    grid-area: stage;
    place-self: center;
    display: grid;
    width: clamp(210px, 40%, 300px);
    margin: 0;
    box-shadow: 0 12px 50px #000a;
  }
}

@media (max-width: 860px) {
  body main {
    --booth-top: 32px;
    --booth-bottom: 10px;
    grid-template: "header" auto "stage" auto "booth" auto "footer" auto / minmax(0, clamp(390px, 100dvh - 420px, 720px));
    position: relative;
    align-content: start;
    padding: 0 0 12px;
  }
  main > header { padding: 8px 8px 0 }
  main > header > h1 { font-size: 1.7rem }
  main > footer { margin-inline: 0 }

  /* The meadow is round, so these buttons fit in the board's corners. */
  main > footer .corner {
    position: absolute;
    grid-area: stage;
    flex-direction: column;
    gap: 2px;
    width: 54px;
    height: 46px;
    padding: 0;
    background: #fff2;
    font-size: 0.8rem;
    line-height: 1;
  }
  footer .undo { inset: auto auto 4px 8px }
  footer .hint { inset: auto 8px 4px auto }
  footer .puzzles { inset: 4px 8px auto auto }

  /* A phone shows the board at about a third of its size. A number gets an outline, since a larger
     disc would hide the mark under it. */
  .stage .stop text { translate: 0 7px; font-size: 35px; stroke: white; stroke-width: 9; stroke-linejoin: round; paint-order: stroke }
  .stage .aside { translate: 12px -16px; scale: none }
  .stage .landing > rect { transform: translateY(-29px) scale(1.6) }
  .stage .landing > text { font-size: 35px }

  main .booth { gap: 6px; margin-inline: 8px; padding-inline: 10px }
  .booth .scores { gap: 6px }
  .booth .score { display: flex; flex-wrap: wrap; justify-content: space-evenly; align-items: center; padding: 6px 2px }
  .booth .score svg { width: 68px; height: 22px }
  .booth .round b { font-size: 1.2rem }
  .booth .prompt { font-size: 1.15rem }
  .booth fieldset { gap: 6px }
  .booth legend { margin-bottom: 2px }
  .booth .tile { padding-block: 3px }
  .booth .moves { min-height: 50px }
  .booth .mount svg { height: 32px }

  main .finale {
    --scores-room: 42px;  /* .scores is 36px high here, and the gap below it is 6px. */
    --latest-room: 46px;  /* .latest is 43px high, and this takes half of the gap above it. */
    align-content: start;
    margin-inline: 14px;  /* This is 6px inside the booth's own margin. */
  }

  /* A second tap on the last move mustn't dismiss the result. So its buttons come first, clear of
     where the moves were, and its words take that place. */
  main .finale > button { order: -1; margin-bottom: 32px }
}

/* A dialog has the whole width to itself, so it's short of room only on a phone. There a touch
   screen's larger words would wrap, and push "Start" or "Close" out of sight. */
@media (max-width: 600px) {
  dialog form { gap: 12px }
  dialog .choice { font-size: 0.875rem }

  dialog.book { padding: 12px }
  .book section { grid-template-columns: repeat(2, minmax(0, 1fr)) }
  .book .entry { padding-block: 4px; font-size: 0.875rem }
}
