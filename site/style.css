@import "stet/look";

@palette { color: #f0a830 }

:root {
  --ochre: #f0a830;
  --indigo: #8f9cff;
  --cotton: #f8ead2;
  --madder: #b5432f;
  --ink: #1f1630;
  --font-sans: "Iowan Old Style", "Palatino Linotype", Palatino, Georgia, "Liberation Serif", serif;
  --font-heading: var(--font-sans);
  --font-size: 17px;
  --radius: 12px;
}

body { background: var(--ink); -webkit-tap-highlight-color: transparent; }
main { color: var(--cotton); }
canvas { position: fixed; inset: 0; width: 100%; height: 100%; touch-action: none; }
canvas.aiming { cursor: pointer; }
button { touch-action: manipulation; }

button.primary {
  min-height: 46px;
  padding-inline: 26px;
  background: var(--ochre);
  color: var(--ink);
  font-size: 19px;
  font-weight: 700;
}

button.aside { border: 1px solid var(--ochre); background: rgb(31 22 48 / 0.6); color: var(--ochre); font-weight: 700; white-space: nowrap; }

/* The heading, in the sky. It never wraps, since it has to end above the shawl. */

main > header {
  position: fixed;
  inset: 0 0 auto;
  display: flex;
  align-items: start;
  justify-content: space-between;
  padding: 12px clamp(12px, 2.4vw, 32px) 36px;
  background: linear-gradient(rgb(31 22 48 / 0.6), transparent);
}

main > header hgroup { min-width: 0; white-space: nowrap; }
main > header hgroup > * { overflow-x: clip; text-overflow: ellipsis; }
main > header h1 { margin: 0; font-size: clamp(19px, 2.4vw, 28px); font-weight: 400; line-height: 1.2; }
main > header p { margin: 0; color: inherit; font-size: 16px; font-style: italic; }
main > header nav { display: flex; }
main > header button { width: 42px; height: 42px; color: inherit; font-size: 20px; }
main > header [aria-pressed="true"] { background: rgb(240 168 48 / 0.3); }

@media (width < 440px) {
  main > header h1 { font-size: clamp(16px, 5vw, 19px); }
  main > header p { font-size: clamp(14px, 4.3vw, 16px); }
  main > header button { width: clamp(28px, 10vw - 4px, 34px); min-width: 0; }
}

@media (height < 520px) {
  main > header { padding-block: 4px 12px; }
}

/* The footer is tall here, so at 320 high there are just 43 pixels of sky above the shawl, and the
   lowest are bright. */
@media (width < 440px) and (height < 520px) {
  main > header {
    padding-block: 2px clamp(0px, 20vh - 62px, 12px);
    background: linear-gradient(rgb(31 22 48 / 0.6) 75%, transparent);
  }

  main > header h1, main > header p { line-height: 1.1; }
  main > header button { height: 38px; min-height: 0; }
}

.title {
  position: fixed;
  inset: 0 0 auto;
  padding: 3.4vh 16px 9vh;
  background: linear-gradient(rgb(31 22 48 / 0.6), rgb(31 22 48 / 0.35) 60%, transparent);
  text-align: center;
  text-shadow: 0 1px 12px rgb(31 22 48 / 0.7);
  pointer-events: none;
}

.title h1 { margin: 0; font-size: clamp(30px, min(8.5vw, 8vh), 96px); font-weight: 400; letter-spacing: 0; line-height: 1.1; }
.title p { margin: 4px 0 0; color: inherit; font-size: clamp(16px, 2.5vh, 24px); font-style: italic; text-wrap: balance; }

/* The words and the offers, on the ground, as they are in a large window. */

main > footer {
  --hand-size: 76px;
  position: fixed;
  inset: auto 0 0;
  display: grid;
  grid-template-rows: 1fr 104px;
  place-items: center;
  padding: 20px 12px 14px;
  text-align: center;
}

main > footer p { margin: 0; font-size: clamp(16px, 1.7vw, 21px); line-height: 1.25; text-wrap: balance; }
.invitation { max-width: 36em; }
.told { font-style: italic; }
.onward { display: grid; justify-items: center; gap: 12px; }
.onward .reckoning { color: var(--indigo); font-size: 16px; }
.ways { display: flex; gap: 8px; }
.ways .aside { font-size: 19px; }

.offers { display: grid; grid-template-columns: repeat(4, 1fr); gap: clamp(6px, 1vw, 14px); width: min(100%, 760px); }

.offer {
  display: flex;
  align-items: center;
  justify-content: center;
  gap: 0 8px;
  padding: 7px 4px;
  border: 1px solid rgb(248 234 210 / 0.22);
  border-radius: 16px;
  background: rgb(248 234 210 / 0.06);
  transition: background 0.15s, border-color 0.15s, opacity 0.15s;
}

.offer:focus-visible { border-color: var(--ochre); background: rgb(240 168 48 / 0.16); }
.offer[aria-disabled="true"] { opacity: 0.55; }
.offer.refused { border-style: dashed; background: none; }
.offer.refused svg { opacity: 0.35; }
.offer.refused .terms { opacity: 0.7; text-decoration: line-through; }
.offer svg { width: var(--hand-size); height: var(--hand-size); }

@media (hover: hover) {
  .offer:hover { border-color: var(--ochre); background: rgb(240 168 48 / 0.16); }
}

.terms { display: grid; line-height: 1.15; white-space: nowrap; }
.terms b { color: var(--ochre); font-size: 22px; }
.terms span { color: var(--indigo); font-size: 18px; font-style: italic; }

.finger { stroke-width: 8.4; stroke-linecap: round; }
.finger.yours { stroke: var(--ochre); }
.finger.theirs { stroke: #6674e8; }
.palm { fill: var(--cotton); }
.cuff { stroke: var(--madder); stroke-width: 3; stroke-linecap: round; }

/* A walk's gauge shares the footer, which can't grow without covering the path. */

main > footer.walking { grid-template-rows: auto 1fr minmax(94px, auto); gap: 2px; padding-block: 2px 10px; }

.gauge { display: flex; align-items: center; gap: 0.6em; min-height: 30px; font-size: clamp(16px, 1.6vw, 20px); line-height: 1; white-space: nowrap; }
.gauge b { font-weight: 400; }
.gauge .drops { color: var(--ochre); font-weight: 700; }
.gauge svg { width: clamp(128px, 42vw, 270px); overflow: visible; }
.gauge path { fill: var(--ochre); stroke: #ffd88a; stroke-width: 0.7; transform-box: fill-box; transform-origin: 50% 75%; }
.gauge .burnt { fill: transparent; stroke: rgb(248 234 210 / 0.5); scale: 0.65; }
.gauge button { min-height: 0; padding: 0.3em 0.7em; font-size: inherit; line-height: 1; }
.gauge.out .drops { color: inherit; }

@media (prefers-reduced-motion: no-preference) {
  .gauge path { transition: fill 0.9s, stroke 0.9s, scale 0.9s cubic-bezier(0.3, 4, 0.5, 1); }
  .gauge .burnt { transition-timing-function: ease-in, ease-in, cubic-bezier(0.2, -4, 0.6, 1); }
}

/* The footer in a smaller window. Each size has just one of these layouts:

     width:            under 380   380 to 439   440 to 719   720 and up
     520 high and up   cramped     narrow       small        large
     under 520 high    cramped     cramped      low          low

   All but large begin with the rules for small. Narrow, cramped and low then each have their own,
   which win over those, and never meet one another.

   The class `low` comes from Frame.has_low_footer, in paint/camera.stet, which also puts the ground
   there. Every 440 and 520 in this file, the heading's too, has to match that function's. */

/* Small, and all the smaller layouts. */
@media (width < 720px), (height < 520px) {
  main > footer { --hand-size: 48px; }
  main > footer.walking p { line-height: 1.12; }
  .offer { flex-direction: column; padding: 4px; text-align: center; }
  .terms b { font-size: 17px; }
  .terms span { font-size: 15px; }
  .gauge.out svg { display: none; }
  .gauge.out .drops { padding-left: 0.6em; border-left: 1px solid rgb(248 234 210 / 0.5); }
  .ways:has(.aside) button { padding-inline: 10px; font-size: 16px; }
}

/* Narrow. With the lantern out, a refusal's words take three lines, so the hands make room. */
@media (380px <= width < 440px) and (height >= 520px) {
  main > footer.walking:has(.gauge.out) { --hand-size: 34px; grid-template-rows: auto 1fr minmax(82px, auto); }
}

/* Cramped. A walk needs that room even while the lantern is lit, and smaller words too. */
@media (width < 380px), (width < 440px) and (height < 520px) {
  main > footer.walking { --hand-size: 34px; grid-template-rows: auto 1fr minmax(82px, auto); padding-bottom: 6px; }
  main > footer.walking p { font-size: 14px; }
  .walking .onward { gap: 4px; }
}

/* Low. The words are beside the controls, and a walk's gauge is above those. */
main > footer.low { grid-template: 1fr / 1fr 1fr; gap: 12px; padding: 6px 12px; }
main > footer.low p { line-height: 1.12; }
.low .ways:has(.aside) button { flex: initial; padding-block: 0; line-height: 1; white-space: normal; }

main > footer.low.walking { --hand-size: 26px; grid-template: auto 1fr / 1fr 1fr; gap: 2px 8px; padding: 2px 8px 4px; }
main > footer.low.walking > p { grid-area: 1 / 1 / 3; font-size: clamp(14px, 2.2vw, 18px); }
.low.walking .offer { padding: 2px; }
.low.walking .onward { gap: 4px; }
.low.walking .primary { min-height: 34px; padding-block: 0; }
.low .gauge { min-height: 26px; font-size: clamp(14px, 2.4vw, 16px); }
.low .gauge svg { width: clamp(80px, 42vw - 110px, 240px); }

/* The dialogs. */

dialog { border: 1px solid rgb(248 234 210 / 0.22); border-top: 6px solid var(--madder); background: #2a1e3f; color: var(--cotton); }
dialog h2 { font-size: 26px; font-weight: 400; }

.instructions { width: min(640px, 100% - 24px); max-width: none; }
.instructions h2 { outline: none; }
.instructions p { color: inherit; line-height: 1.4; }
.instructions .yours { color: var(--ochre); }
.instructions .theirs { color: var(--indigo); }
.keys { display: grid; gap: 4px; padding: 0; list-style: none; }
.keys kbd kbd { border-color: rgb(248 234 210 / 0.45); border-radius: 5px; color: var(--cotton); }

.crossings { padding: 0; list-style: none; }
.crossings li { margin: 0; }
.crossings button { display: flex; flex-wrap: wrap; row-gap: 0; align-items: baseline; justify-content: space-between; width: 100%; padding: 8px 12px; border-radius: 8px; font-size: 19px; }
.crossings button:hover, .crossings [aria-current="true"] { background: rgb(240 168 48 / 0.16); }
.crossings small { color: var(--ochre); font-size: 15px; font-style: italic; }

/* A high-contrast theme colors the buttons but not the picture, and only words get a backing. So
   each button has a face in the theme's colors, and its ring of focus is drawn on that. */
@media (forced-colors: active) {
  main > :is(header, footer) button { background: ButtonFace !important; color: ButtonText !important; }
  main > header button[aria-pressed="true"] { background: Highlight !important; color: HighlightText !important; }
  main > :is(header, footer) button:focus-visible { outline: 2px solid currentColor; outline-offset: -5px; }
  .palm { stroke: ButtonText; }
}
