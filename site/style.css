@import "stet/look";
@palette { color: #d9a55b; gray: warm }

:root {
  --font-heading: "Iowan Old Style", "Palatino Linotype", Palatino, Georgia, serif;
  --font-size: 14px;
  --glass: rgb(20 15 11 / 0.86);
  --cream: #f3e9d4;
  --faint: #b3a48c;
  --rule: #ffffff1c;
  --panel-width: 340px;
}

.lime { --leaf: #8fd13f; }
.amber { --leaf: #ffb627; }
.rose { --leaf: #f4496d; }
.violet { --leaf: #a874f5; }
.azure { --leaf: #36c3e0; }

body { margin: 0; background: #14100c; }
main { display: grid; color: var(--cream); }

/* The land, its marks, the controls and the followed ant's card. The layouts at the end of this
   file place them. */
.stage { position: relative; grid-area: stage; container-type: size; overflow: hidden; }
canvas { position: absolute; inset: 0; width: 100%; height: 100%; touch-action: none; cursor: crosshair; outline-offset: -2px; }
.sight { position: absolute; top: 50%; left: 50%; translate: -50% -50%; filter: drop-shadow(0 0 1px #000) drop-shadow(0 0 2px #000); pointer-events: none; }
.sight svg { display: block; width: 28px; height: 28px; }
.marks { position: absolute; inset: 0; overflow: hidden; pointer-events: none; }
.marks > div { position: absolute; aspect-ratio: 1; translate: -50% -50%; border: 2px solid var(--cream); border-radius: 50%; box-shadow: 0 0 0 1px #000a, inset 0 0 0 1px #000a; }
.marks span { position: absolute; top: 50%; left: 50%; translate: -50% -50%; padding: 0 7px; border-radius: 9px; background: var(--glass); color: var(--leaf, var(--cream)); font-size: 0.9rem; font-weight: 600; white-space: nowrap; }
.marks .patch span { top: -4px; translate: -50% -100%; }
/* A number shrinks with its ring, and its backing is a disk that stays inside that. */
.marks .fed { container-type: inline-size; border-width: 1px; }
.marks .fed span { padding: 0; background: none; font-size: min(1rem, 68cqw); line-height: 1; }
.marks .fed::before { content: ""; position: absolute; inset: max(0px, 50% - 0.85rem); border-radius: 50%; background: var(--glass); }
.zoom { position: absolute; z-index: 1; width: 130px; height: 50px; }
.no-gpu { position: absolute; inset: 40% 1rem auto; text-align: center; font-size: 1.2rem; pointer-events: none; }

.controls { position: relative; display: flex; flex-direction: column; align-items: center; justify-content: end; container-type: size; pointer-events: none; }
.hint { border-radius: 12px; text-align: center; }
.toolbar { display: flex; border: 1px solid var(--rule); border-radius: 14px; background: var(--glass); pointer-events: auto; }
.toolbar > div { display: flex; padding: 0 3px; }
.toolbar > div + div { border-left: 1px solid var(--rule); }
.toolbar button { width: min(42px, (100cqw - 32px) / 12); min-height: 0; padding: 0; border: 0; border-radius: 10px; background: none; box-shadow: none; color: var(--leaf, var(--cream)); }
.toolbar button:hover { background: #ffffff18; }
.toolbar button[aria-pressed="true"] { background: var(--leaf, var(--cream)); color: #1a130c; }
.toolbar svg { width: 21px; height: 21px; }
.toolbar .seed svg { fill: color-mix(in srgb, currentColor 30%, transparent); }

.portrait { position: absolute; overflow-y: auto; scrollbar-width: thin; border: 1px solid var(--rule); border-radius: 14px; background: var(--glass); }
.portrait header { display: flex; align-items: center; justify-content: space-between; }
.portrait h2 { margin: 0; font-size: 1.15rem; font-weight: 500; }
.portrait p { margin: 4px 6px 0 0; line-height: 1.35; }
.grudge { position: relative; margin-top: 6px; padding-left: 8px; border-left: 2px solid var(--leaf); }
.grudge p { margin-top: 0; }
.grudge .link { text-align: left; white-space: normal; }

/* A color, or a link to a complaint, takes a tap anywhere on its row or entry. */
:is(.swatch, .link)::after { content: ""; position: absolute; inset: 0; }

/* The panel. */
aside { display: flex; grid-area: panel; flex-direction: column; min-width: 0; min-height: 0; background: #18130e; font-variant-numeric: tabular-nums; }
.panel { display: flex; flex: 1; flex-direction: column; gap: 8px; padding: 10px 20px 8px; overflow-y: auto; scrollbar-width: thin; }
aside h1 { margin: 0 0 2px; font-size: 1.7rem; font-weight: 500; }
aside hgroup p { margin: 0; color: var(--faint); font-size: 0.85rem; line-height: 1.35; }
aside section { padding-top: 8px; border-top: 1px solid var(--rule); }
aside header { display: flex; align-items: baseline; justify-content: space-between; margin-bottom: 4px; }
aside h2 { margin: 0; font-size: 1.08rem; font-weight: 500; }
aside header span, .health { color: var(--faint); font-size: 0.85rem; }

aside :is(.standings, .rows), aside :is(.standings, .rows) :is(table, tr, th, td) { border: 0; border-radius: 0; background: none; box-shadow: none; }
aside :is(.standings, .rows) :is(th, td) { height: auto; padding: 1px 0; white-space: nowrap; text-align: left; }
aside :is(.standings, .rows) th { color: var(--faint); font-size: 0.8rem; font-weight: 400; }
aside .standings :is(th, td):first-child { width: 72px; }
aside .standings tr { position: relative; }
aside .standings :is(th, td):nth-child(2) { width: 96px; }
.swatch, .leaf { color: var(--leaf); font-weight: 600; }
.swatch { display: flex; align-items: center; gap: 1px; outline-offset: -2px; }
.swatch svg { width: 13px; height: 13px; }
.swatch[aria-expanded="true"] svg { rotate: 90deg; }
aside .standings tr:has(.swatch:hover, [aria-expanded="true"]) { background: #ffffff10; }
.causes { margin-top: 6px; padding-left: 10px; border-left: 2px solid var(--leaf); }
.causes :is(p, ul) { margin: 0; padding: 0; list-style: none; }
.causes li { position: relative; padding: 1px 0; }
.share { display: flex; align-items: center; gap: 6px; font-size: 0.85rem; }
.bar { width: 46px; height: 6px; overflow: hidden; border-radius: 3px; background: var(--rule); }
.bar > span { display: block; height: 100%; background: var(--leaf); transition: width 0.2s linear; }
.verdict { font-size: 0.9rem; }
.health { margin: 4px 0 0; }
.health.failing { color: #e5dc78; }

.chart { display: grid; grid-template: 72px auto / 1fr 66px; column-gap: 5px; align-items: center; color: var(--faint); font-size: 0.8rem; }
.chart p { display: flex; justify-content: space-between; margin: 0; }
/* It's as tall as a river of that many. */
.scale { display: flex; align-items: center; gap: 3px; line-height: 1.1; }
.scale::before { content: ""; flex: none; box-sizing: border-box; width: 4px; height: 100%; border: 1px solid var(--cream); border-left: 0; }
.rivers { display: block; width: 100%; height: 72px; }
.rivers polygon { fill: var(--leaf); }

.ledger { display: flex; justify-content: space-between; margin: 0; }
.ledger dt { color: var(--faint); font-size: 0.8rem; }
.ledger dd { margin: 0; color: inherit; }

.story { display: flex; flex: 1 0 auto; flex-direction: column; }
.entries { flex: 1 0 auto; overflow-y: auto; scrollbar-width: thin; }
.story ol { margin: 0; padding: 0; list-style: none; }
.story .earlier { height: 0; }
.story li { position: relative; display: grid; grid-template-columns: 1fr auto; align-items: baseline; margin: 0 0 6px; padding-left: 10px; border-left: 2px solid var(--leaf, var(--faint)); line-height: 1.35; animation: arrive 0.8s; }
.story time { color: var(--faint); font-size: 0.8rem; }
.story p { grid-column: 1 / -1; margin: 0; }
.story .link { font-size: 0.8rem; line-height: inherit; }
.story em { color: var(--leaf); }
.story .earlier li { animation: none; }
@keyframes arrive { from { opacity: 0; } }

/* The open card and the buttons stay in view, however the rest is scrolled. */
.dock { position: sticky; z-index: 5; bottom: 0; padding: 0 20px; background: inherit; }
aside .inspector { max-height: var(--card-height); margin: 0 -12px; padding: 4px 12px 10px; overflow-y: auto; border: 1px solid #ffffff38; border-radius: 14px; background: #282018; outline-offset: -2px; scrollbar-width: thin; }
aside .inspector header { align-items: center; gap: 8px; margin: 0 -6px 0 0; }
.inspector header span { margin-right: auto; }
.inspector p { margin: 0 0 4px; line-height: 1.35; }
.blame b, .inspector .harmful, .rows .failing { color: #e5dc78; font-weight: 600; }
.bush-name { white-space: nowrap; }
.blame .leaf { font-weight: 400; white-space: nowrap; }
aside .inspector .rows :is(th, td):not(:first-child) { padding-left: 8px; text-align: right; }
.rows small { color: var(--faint); }
.inspector.bush { display: flex; flex-direction: column; }
.inspector.bush h2 { color: var(--leaf); }
aside .bush .rows { min-height: 3rem; scrollbar-width: thin; }
aside .bush .rows th { background: #282018; }
.bush > .more { flex: none; justify-content: center; margin-bottom: -6px; padding: 3px 0; }

.more { display: flex; align-items: center; gap: 3px; width: auto; color: var(--primary-text); font-size: 0.85rem; }
.more svg { width: 14px; height: 14px; }
/* A card's own sign takes no room, and reaches down over the card's padding. */
.fold { position: sticky; z-index: 4; bottom: 0; }
.fold .more { position: absolute; inset: auto 0 -10px; justify-content: center; height: 24px; border-top: 1px solid var(--rule); background: #282018; outline-offset: -2px; }
.portrait .fold .more { background: #14100c; }
:has(> .fold) { scroll-padding-bottom: 24px; }
.dock > .more { justify-content: center; width: 100%; padding: 3px 0; border-top: 1px solid var(--rule); }
aside footer { display: flex; gap: 6px; padding: 6px 0 14px; }
aside footer .primary { flex: 1; }

/* A question keeps clear of the buttons that ask it, so a double click can't answer it. */
dialog.confirm { bottom: 56px; max-height: calc(100dvh - 64px); }

.guide { width: min(620px, 100vw - 2rem); max-width: none; }
.guide :is(ol, ul) { display: grid; gap: 4px; margin: 0; padding-left: 1.3rem; }
.guide h2 { outline: none; }
.guide b { color: var(--primary-text); }
.guide .shortcuts { display: block; columns: 2 200px; column-gap: 2rem; }

/* Layouts. A window gets exactly one of these four, and no query below undoes another's rules.

              The window                           The panel         The hint and the toolbar
   Large      over 860 wide, and 520 high or more  beside the land   over the land
   Short      over 860 wide, but not large         beside the land   above the panel
   Upright    up to 860 wide, no room beside       below the land    between the two
   Sideways   up to 860 wide, with room beside     beside the land   under the land

   A window that's more than half as wide again as it's high is large only from 1100 wide.

   The land is 192 by 132 units, and no control may cover a patch or a first bush. None of those
   lies in a gap below the nest, which is 88 units wide, and whose middle is 8 left of the land's. */

/* Large. */
@media (width > 860px) and (height >= 520px) and ((aspect-ratio <= 3 / 2) or (width >= 1100px)) {
  main { --card-height: 46dvh; grid-template: "stage panel" 1fr / 1fr var(--panel-width); height: 100dvh; }
  .zoom { top: 0; right: 0; }
  .controls { grid-area: stage; gap: 6px; padding-bottom: 12px; }
  .hint { margin: 0 8px; padding: 2px 12px; background: rgb(20 15 11 / 0.7); }
  .toolbar { padding: 5px 0; }
  .toolbar button { height: 40px; }
  .toasts { --toasts-inset: 3rem calc(var(--panel-width) + 0.5rem) auto auto; }
  .portrait { top: 12px; left: 12px; width: min(280px, 100% - 140px); max-height: calc(100% - 132px); padding: 8px 8px 10px 14px; }
  .grudge .link { font-size: 0.9rem; }

  /* A tall window has room for the controls below the land. A wide one keeps them to the gap. */
  @media (aspect-ratio > 3 / 2) {
    .controls { --unit: min((100vw - var(--panel-width)) / 192, 100dvh / 132); justify-self: center; width: calc(88 * var(--unit)); margin-right: calc(16 * var(--unit)); }
  }
}

/* The other three, where the gap has room for only the zoom buttons. */
@media not ((width > 860px) and (height >= 520px) and ((aspect-ratio <= 3 / 2) or (width >= 1100px))) {
  main { --controls-height: 84px; }
  .zoom { --unit: min(100cqw / 192, 100cqh / 132); bottom: -4px; left: calc(50% - 8 * var(--unit) - 70px); }
  .controls { grid-area: controls; gap: 2px; padding-bottom: 2px; }
  .hint { margin: auto 4px; font-size: 0.85rem; line-height: 1.2; }
  .toolbar { padding: 3px 0; }
  .toolbar button { height: 38px; }
  .toasts { --toasts-inset: calc(var(--panel-top) + 0.5rem) 0.5rem auto auto; }
  aside footer button { padding-inline: 8px; }

  /* It stops short of the middle, where she is: above her, or beside her if there's room. */
  .portrait { top: 6px; left: 6px; padding: 4px 2px 10px 10px; font-size: 0.85rem; }
  @container (width < 460px) { .portrait { width: calc(100% - 12px); max-height: calc(50% - 24px); } }
  @container (width >= 460px) { .portrait { width: min(280px, 50% - 24px); max-height: calc(100% - 50px); } }
  .grudge .link { font-size: 0.8rem; }

  /* Short. */
  @media (width > 860px) {
    main {
      --panel-top: var(--controls-height);
      --card-height: 46dvh;
      grid-template: "stage controls" var(--controls-height) "stage panel" minmax(0, 1fr) / 1fr var(--panel-width);
      height: 100dvh;
    }
  }

  /* Upright and sideways. The land may need three fifths of the window's height, and is then
     60vh * 192 / 132 = 87.3vh wide. The panel goes beside it if that leaves 275px, which is
     enough for the panel's buttons and a card's columns, as layout.tests checks. A query can't read
     a variable, so these numbers are written out. */
  @media (width <= 860px) {
    aside .bush .rows td { font-size: 14px; line-height: 1.25; }
    .marks span { padding: 0 4px; font-size: 0.75rem; }

    /* Upright. The page scrolls. The controls take their room from the top three fifths of the
       window, but never from the land. */
    @media (width < calc(87.3vh + 275px)) {
      main {
        --stage-height: max(60dvh - var(--controls-height), min(60dvh, 100vw * 132 / 192));
        --panel-top: calc(var(--stage-height) + var(--controls-height));

        /* A card fits between the sign of more below and the foot of the window. If that leaves it
           too little room, it takes some from the controls. The sign is a line of text, its padding
           and its rule, rounded up. */
        --sign-height: 27px;
        --card-room: calc(100dvh - var(--panel-top) - var(--sign-height));
        --card-height: max(var(--card-room), min(40dvh - var(--sign-height), 140px));
        grid-template: "stage" var(--stage-height) "controls" var(--controls-height) "panel" auto / 1fr;
      }
      .panel { overflow: visible; }
      aside:has(.inspector) { position: relative; margin-top: calc(var(--card-room) - var(--card-height)); }
    }

    /* Sideways. */
    @media (width >= calc(87.3vh + 275px)) {
      main {
        --panel-top: 0px;
        --card-height: 60dvh;
        grid-template: "stage panel" 1fr "controls panel" var(--controls-height) / 1fr min(var(--panel-width), 100vw - 87.3dvh);
        height: 100dvh;
      }

      /* A panel that gets less than --panel-width is set more tightly. */
      @media (width < calc(87.3vh + 340px)) {
        .panel, .dock { padding-inline: 10px; }
        aside .inspector { margin-inline: -8px; padding-inline: 6px; }
        aside .inspector .rows th { font-size: 0.7rem; }
        aside .standings .verdict { white-space: normal; }
        aside footer button { font-size: 0.85rem; }
      }
    }
  }
}
