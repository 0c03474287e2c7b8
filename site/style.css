@import "stet/look";

@palette { color: #d9a441; gray: warm }

:root {
  --font-size: 14px;
  --font-heading: "Iowan Old Style", "Palatino Linotype", Palatino, Georgia, serif;
  --brass: #dcb15c;
  --paper: #f7f1e3;
  --ink: #2a2420;
  --rule: #ffffff14;
}

/* The page fills the window, with the design on the left and the cutting on the right. */

.workshop { display: grid; grid-template-rows: auto minmax(0, 1fr); height: 100dvh; background: #1a1615 }
.workshop > main {
  display: grid;
  grid-template: "design stage cutting" minmax(0, 1fr) / 21.5rem minmax(0, 1fr) 21.5rem;
}

.masthead {
  display: flex;
  flex-wrap: wrap;
  align-items: center;
  justify-content: space-between;
  gap: 0.5rem 1rem;
  padding: 0.6rem 1.1rem;
  border-bottom: 1px solid var(--rule);
}
.masthead hgroup { display: flex; flex-wrap: wrap; align-items: baseline; gap: 0 1rem }
.masthead h1 { font-size: 1.45rem; font-weight: 500; color: #f3dfae }
.masthead p { margin: 0; color: var(--muted-foreground) }
.tools { display: flex; flex-wrap: wrap; gap: 0.4rem }

.panel { overflow-y: auto; scrollbar-width: thin }
.panel.design { grid-area: design; border-right: 1px solid var(--rule) }
.panel.cutting { grid-area: cutting; border-left: 1px solid var(--rule) }
.panel > section { display: grid; gap: 0.7rem; padding: 0.9rem 1.1rem }
.panel > section + section { border-top: 1px solid var(--rule) }
.panel h2 { font-size: 1.1rem; font-weight: 500; color: #f3dfae }
.panel h2 small { margin-left: 0.3rem; font-family: var(--font-sans); color: var(--muted-foreground) }
.panel p { margin: 0 }

/* Controls */

.outlines { display: grid; grid-template-columns: repeat(7, 1fr); gap: 2px }
.outlines button { min-width: 0; height: 2.6rem; padding: 0 }
.outlines svg { width: 1.9rem; height: 1.9rem; fill: none; stroke: #a39588; stroke-width: 24 }
.outlines [aria-pressed="true"] svg { fill: #dcb15c40; stroke: var(--brass) }

.knobs { display: grid; grid-template-columns: repeat(5, 1fr); gap: 0.6rem 0 }
.knobs.of-seam { grid-template-columns: repeat(4, 1fr) }
.glasses { display: grid; grid-template-columns: repeat(3, minmax(0, 1fr)); gap: 0.35rem }
.glass-picker { justify-content: start; gap: 0.35rem; min-width: 0; padding-inline: 0.45rem }
.swatch {
  display: inline-block;
  flex: none;
  width: 1rem;
  height: 1rem;
  border-radius: 50%;
  vertical-align: -0.18rem;
  box-shadow: 0 0 0 1px #0008;
}

.motifs { gap: 2px }
.motifs > li { gap: 0; padding: 0 0.15rem; border-color: transparent; background: none; box-shadow: none }
.motifs > li:has([aria-pressed="true"]) { border-color: #dcb15c66; background: #dcb15c1a }
.motifs .choose { display: flex; justify-content: start; flex: 1; align-items: center; gap: 0.5rem; padding: 0.3rem; background: none }
.adders { display: grid; grid-template-columns: 1fr 1fr; gap: 0.35rem }

/* The report */

.panel .segmented { display: grid; grid-template-columns: repeat(3, 1fr); width: 100% }
.facts { display: grid; gap: 0.15rem; margin: 0 }
.facts > div { display: flex; justify-content: space-between }
.facts dt { margin: 0; font-weight: 400; color: var(--muted-foreground) }
.facts dd { margin: 0; font-variant-numeric: tabular-nums }
.verdict { display: flex; align-items: center; gap: 0.5rem; font-size: 1.1rem; font-weight: 600; color: #86dba6 }
.panel [aria-busy="true"] { opacity: 0.4; transition: opacity 0.2s 0.35s }
.verdict.failing { color: #ff8f86 }
.flags { display: grid; gap: 2px; max-height: 7.2rem; margin: 0; padding: 0; overflow-y: auto; list-style: none }
.flags li { margin: 0 }
.flags button { display: flex; justify-content: start; gap: 0.5rem; width: 100%; padding: 0.25rem 0.5rem; border-radius: 5px; background: #f0483e1f; text-align: start }
.flags button:is(:hover, [aria-pressed="true"]) { background: #f0483e4d }
.facts.yours { margin-top: -0.55rem }
.flags.idle button { background: #e26bee1f }
.flags.idle button:is(:hover, [aria-pressed="true"]) { background: #e26bee47 }

/* On paper there's only the view that's showing. */

@page { margin: 10mm }

@media print {
  .workshop, .workshop > main { display: block; height: auto; background: none }
  .masthead, .panel { display: none }
}

/* On a tablet the two panels go under the window, which stays in view while they scroll. */

@media screen and (width < 1080px) {
  .workshop { display: block; height: auto }
  .workshop > main { grid-template: "stage stage" "design cutting" / 1fr 1fr }
  .panel { overflow: visible }
}

@media screen and (width < 680px) {
  .workshop > main { grid-template: "stage" "design" "cutting" / minmax(0, 1fr) }
  .panel.design, .panel.cutting { border: 0; border-top: 1px solid var(--rule) }
  .tools { gap: 0.2rem }
  .tools button:not(.icon) { padding-inline: 0.5rem }
  .tools button:not(.icon) svg { display: none }
}
