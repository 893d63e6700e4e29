@import "stet/look";

@palette { color: #f58a1f; gray: cool }

:root {
  --font-heading: "Iowan Old Style", "Palatino Linotype", Palatino, Georgia, serif;
  --radius: 10px;
  --night: #120e1f;
  --panel: #1e1830;
  --edge: #372d50;
  --candle: #ffd75e;

  /* The stage and the portraits are sized so that they fit the window's height. */
  --stage-width: max(24rem, (100dvh - 10.25rem) * 220 / 190);
  --easel-width: clamp(15rem, min((100dvh - 22rem) * 0.65, 23vw), 24rem);
}

.ribbon-yellow { --ribbon: #f2c744; }
.ribbon-red { --ribbon: #f0685e; }
.ribbon-blue { --ribbon: #62a5f7; }

html, body { background: var(--night); }

button:not(.primary, .plain) { border: 1px solid var(--edge); background: var(--panel); }
button:not(.primary, .plain, :disabled):hover { background: var(--edge); }

dialog { border: 1px solid var(--edge); background: var(--panel); }
dialog::backdrop { background: rgb(8 5 16 / 0.2); backdrop-filter: none; }

.page {
  max-width: calc(var(--stage-width) + var(--easel-width) + 18.5rem);
  margin: auto;
  padding: 0 1.25rem 1rem;
  background: none;
}

.page > header { display: flex; align-items: center; gap: 0.5rem 1rem; min-height: 5.25rem; }
h1 { margin: 0; font-size: 1.6rem; line-height: 1.15; white-space: nowrap; }
h1 em { color: #f9a03f; }
.premise { margin: 0; font-size: 0.85rem; color: var(--muted-foreground); }

main {
  display: grid;
  grid-template: "tools porch round" / 13.5rem minmax(0, 1fr) var(--easel-width);
  align-items: start;
  gap: 1.25rem;
}

.porch {
  grid-area: porch;
  overflow: hidden;
  border-radius: 14px;
  box-shadow: 0 0 0 1px var(--edge);
}

/* Where the slider would be cramped, the picture's button goes below it. */
.ledge {
  position: relative;
  display: flex;
  flex-wrap: wrap;
  align-items: center;
  background: var(--panel);
}

.tools { grid-area: tools; display: grid; gap: 1.25rem; }

.tools h2 {
  margin: 0 0 0.5rem;
  font: 600 0.75rem var(--font-sans);
  letter-spacing: 0.08em;
  text-transform: uppercase;
  color: var(--muted-foreground);
}

.round { grid-area: round; }
.round, .wanted, .entry { display: grid; gap: 0.6rem; }
.round-name { margin: 0; font: 700 1.5rem/1.2 var(--font-heading); }
.brief { margin: 0; font-size: 0.92rem; line-height: 1.4; color: #d5cde3; }

@media (min-width: 42.01rem) {
  .entry { bottom: 0; padding-block: 0.2rem 0.5rem; background: var(--night); }
}

/* In a short window the judge stays in reach, so long as a whole portrait still fits above. */
@media (min-width: 42.01rem) and (min-height: 20rem) {
  .entry:not(.tall) { position: sticky; }
}

@media (min-width: 42.01rem) and (min-height: 34rem) {
  .entry.tall { position: sticky; }
}

@media (max-width: 62rem) {
  .page > header { flex-wrap: wrap; padding-block: 0.75rem; }
  .page > header hgroup { flex: 1; }
  .page > header nav { order: 1; width: 100%; }
  main { grid-template: "porch round" "tools round" 1fr / minmax(0, 1fr) var(--easel-width); }
  .tools { grid-template-columns: repeat(auto-fit, minmax(13rem, 1fr)); }
}

/* On a phone, the portraits sit just above the pumpkin, and the judge waits below the tools. */
@media (max-width: 42rem) {
  .page { padding-inline: 0.75rem; }
  main { grid-template: "wanted" "porch" "tools" "entry" / minmax(0, 1fr); gap: 0.75rem; }
  .round { display: contents; }
  .wanted { grid-area: wanted; gap: 0.4rem; }
  .entry { grid-area: entry; }
  .round-name { font-size: 1.2rem; }

  /* A finger on the stage carves, so it leaves 30% of the width or of the height for scrolling by.
     It also fits the screen, unless that would cramp the days. */
  .porch {
    width: min(100%, max(70vw, 70svh * 220 / 190), max(21rem, 98svh * 220 / 190));
    margin-inline: auto;
  }
}
