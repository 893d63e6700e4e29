@import "stet/look";

@palette { color: #f58a1f }

:root {
  --font-heading: "Iowan Old Style", "Palatino Linotype", Palatino, Georgia, serif;
  --radius: 10px;
  --night: #120e1f;
  --panel: #1e1830;
  --edge: #372d50;
  --candle: #ffd75e;
  --chalk: #a9d8ff;
  --stage-width: max(26rem, (100dvh - 10.5rem) * 220 / 190);
}

html, body { background: var(--night); }

.page { max-width: 96rem; min-height: 100dvh; margin: auto; padding: 0 1.25rem 1.25rem; background: none; }
.page > header { display: flex; align-items: center; gap: 0.5rem 1.5rem; min-height: 4.25rem; }
h1 { margin: 0; font-size: 1.6rem; white-space: nowrap; }
h1 em { color: #f9a03f; }

.porch { max-width: var(--stage-width); overflow: hidden; border-radius: 14px; box-shadow: 0 0 0 1px var(--edge); }

main { display: grid; grid-template-columns: 13.5rem minmax(0, var(--stage-width)) 18rem; justify-content: center; align-items: start; gap: 1.25rem; }
.tools { display: grid; gap: 1.25rem; }
.tools h2 { margin: 0 0 0.5rem; font: 600 0.75rem var(--font-sans); letter-spacing: 0.08em; text-transform: uppercase; color: var(--muted-foreground); }
button:not(.primary, .ghost, .link, .plain) { border: 1px solid var(--edge); background: var(--panel); }
button:not(.primary, .ghost, .link, .plain, :disabled):hover { background: var(--edge); }

.round { display: grid; gap: 0.6rem; }
.round > h2 { margin: 0; font: 700 1.5rem/1.2 var(--font-heading); }
.brief { margin: 0; font-size: 0.92rem; line-height: 1.4; color: #d5cde3; }

.ribbon-yellow { --ribbon: #f2c744; }
.ribbon-red { --ribbon: #f0685e; }
.ribbon-blue { --ribbon: #62a5f7; }

dialog { border: 1px solid var(--edge); background: var(--panel); }
dialog::backdrop { background: rgb(8 5 16 / 0.2); backdrop-filter: none; }
