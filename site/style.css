@import "stet/look";

@palette { color: #23509e; gray: warm }

/* The page borrows from airmail. Amber always means the old server, and blue the new one. */
:root {
  --font-heading: "Iowan Old Style", "Palatino Linotype", Palatino, Georgia, "Liberation Serif", serif;
  --mono: ui-monospace, "SF Mono", Menlo, Consolas, "Liberation Mono", monospace;
  --paper: light-dark(#f7f3ea, #16171b);
  --sheet: light-dark(#fffefb, #1f2127);
  --line: light-dark(#e0d8c6, #383b44);
  --old: light-dark(#96580a, #f0b65c);
  --old-wash: light-dark(#fbe7c0, #48361a);
  --new: light-dark(#23509e, #92b6f7);
  --new-wash: light-dark(#d8e5fb, #22355a);
  --good: light-dark(#1d6b45, #7ed3a5);
  --good-wash: light-dark(#def1e4, #1b3628);
  --harm: light-dark(#b4261f, #ff958d);
  --harm-wash: light-dark(#fbe0dc, #4b2220);
  --neutral-wash: light-dark(#ece8de, #2d3038);
  --airmail: repeating-linear-gradient(
    -45deg, #c8382f 0 14px, var(--sheet) 14px 24px, #23509e 24px 38px, var(--sheet) 38px 48px
  );
}

html { background: var(--paper) }
h1, h2 { font-family: var(--font-heading); font-weight: 600; letter-spacing: -0.01em }
p { margin: 0 }
code { font-family: var(--mono); background: none; padding: 0; overflow-wrap: anywhere }

.masthead, main { max-width: 86rem; margin-inline: auto; padding-inline: clamp(1rem, 3vw, 2rem) }
main { display: grid; grid-template-columns: minmax(0, 1fr); gap: 1.5rem; padding-bottom: 4rem }

.masthead {
  display: flex; justify-content: space-between; gap: 1rem; padding-block: 1.5rem 1rem;

  &::before { content: ""; position: absolute; inset: 0 0 auto; height: 8px; background: var(--airmail) }

  a {
    display: inline-flex; align-items: center; gap: 0.5rem;
    color: var(--foreground); font-weight: 600; text-decoration: none;
  }

  .all { color: var(--new); font-weight: 500; white-space: nowrap }
}

.missing { justify-items: start; gap: 1rem; padding-top: 3rem }

/* Pieces that several screens share */

.sheet {
  outline: none;
  display: grid; grid-template-columns: minmax(0, 1fr); gap: 1rem; align-content: start;
  padding: clamp(1rem, 2.5vw, 1.5rem);
  background: var(--sheet); border: 1px solid var(--line); border-radius: 12px;

  h2 { margin: 0; font-size: 1.45rem; overflow-wrap: anywhere }
}

.hint { color: var(--muted-foreground); font-size: 0.85rem }
.field { display: grid; gap: 0.3rem }
.mistake { grid-column: 1 / -1; flex-basis: 100%; color: var(--harm); font-size: 0.875rem }
.one-line { display: grid; grid-template-columns: 1fr auto; gap: 0.5rem; > button { align-self: end } }

.say {
  margin: 0; padding: 0.1rem 0 0.1rem 0.9rem; border-left: 3px solid var(--new); color: var(--foreground);

  small { color: var(--new); font-size: 0.7rem; font-weight: 700; letter-spacing: 0.08em; text-transform: uppercase }
  p { font: italic 1.1rem/1.4 var(--font-heading); overflow-wrap: anywhere }
}

.finding {
  display: flex; gap: 0.6rem; padding: 0.75rem 0.9rem; border-radius: 8px; overflow-wrap: anywhere;

  svg { flex: none; margin-top: 0.2em }
  &.good { background: var(--good-wash); svg { color: var(--good) } }
  &.caution { background: var(--old-wash); svg { color: var(--old) } }
  &.harm { background: var(--harm-wash); svg { color: var(--harm) } }
}

.not-followed div, .under-way > div { display: grid; gap: 0.3rem; justify-items: start }

/* The first screen */

.hero {
  display: grid; grid-template-columns: minmax(0, 5fr) minmax(0, 6fr); gap: 3rem; align-items: center;
  padding-block: 1.5rem;

  h1 { font-size: clamp(2.3rem, 5vw, 3.6rem); line-height: 1.05 }
  h1 em { display: block; color: var(--new) }
  .lead { margin-block: 1.25rem 1.5rem; font-size: 1.08rem; line-height: 1.55; color: var(--muted-foreground) }
}

.start {
  display: grid; grid-template-columns: 1fr 1fr; gap: 0.75rem;

  button { grid-column: 1 / -1; justify-self: start; min-height: 2.75rem; padding-inline: 1.25rem }
  input { background: var(--sheet) }
}

.demo {
  margin: 0;

  .segmented { justify-self: center }
  figcaption { color: var(--foreground); font: italic 1.05rem/1.4 var(--font-heading); text-align: center }
}

.shelf { display: grid; grid-template-columns: minmax(0, 1fr); gap: 0.75rem; h2 { margin: 0; font-size: 1.45rem } }

.examples {
  display: grid; grid-template-columns: repeat(auto-fit, minmax(min(16rem, 100%), 1fr)); gap: 1rem;

  button {
    display: grid; align-content: start; justify-content: start; gap: 0.3rem; padding: 1rem 1.1rem;
    background: var(--sheet); border: 1px solid var(--line); border-radius: 12px; text-align: start;
  }

  button:hover { border-color: var(--new) }
  b { color: var(--new); font: 600 1.12rem var(--font-heading) }
  span { color: var(--muted-foreground); font-size: 0.9rem }
}

/* The interview */

.interview > header {
  display: flex; flex-wrap: wrap; gap: 0.75rem 2rem; align-items: center; justify-content: space-between;

  h1 { font-size: 2rem; overflow-wrap: anywhere }
}

.stages {
  display: flex; gap: 0.25rem; counter-reset: stage;

  a {
    display: flex; align-items: center; gap: 0.45rem; padding: 0.4rem 0.85rem 0.4rem 0.45rem;
    border-radius: 2rem; color: var(--muted-foreground); font-weight: 500; text-decoration: none;
  }

  a::before {
    content: counter(stage) / ""; counter-increment: stage;
    display: grid; place-items: center; flex: none; width: 1.5rem; height: 1.5rem;
    border-radius: 50%; background: var(--neutral-wash); font-size: 0.8rem;
  }

  a:hover { color: var(--foreground) }
  a[aria-current] { background: var(--sheet); color: var(--foreground); box-shadow: 0 0 0 1px var(--line) }
  a[aria-current]::before { background: var(--new); color: var(--sheet) }
}

.desk { margin: 0; padding: 0; border: 0; min-width: 0; display: grid; grid-template-columns: minmax(0, 28rem) minmax(0, 1fr); gap: 1.5rem; align-items: start }

.services {
  display: grid; gap: 0.9rem; margin: 0; padding: 0; list-style: none;

  li { display: grid; gap: 0.35rem; margin: 0 }
  .segmented { display: grid; grid-template-columns: repeat(4, 1fr); width: 100% }
  .segmented button { padding-inline: 0.25rem }
  [aria-pressed="true"][data-fate="moving"] { background: var(--new-wash); color: var(--new) }
  [aria-pressed="true"][data-fate="staying"] { background: var(--old-wash); color: var(--old) }
}

.mail-hosts .segmented { grid-template-columns: 1fr 1fr }

.other-names {
  .follows { color: var(--harm) }
  .remaining { padding-top: 0.9rem; border-top: 1px dashed var(--line) }
}

.service-name {
  display: flex; flex-wrap: wrap; align-items: center; gap: 0.25rem 0.5rem; overflow-wrap: anywhere;

  code { color: var(--muted-foreground); font-size: 0.8rem }
}

.inline-field {
  display: flex; flex: 1; align-items: center; gap: 0.5rem; white-space: nowrap;
  color: var(--muted-foreground); font-size: 0.8rem; font-weight: 400;

  input { flex: 1; min-width: 9rem; min-height: 1.9rem; padding-block: 0; font: 0.8rem var(--mono) }
}

.onward { justify-self: start }
.evidence { display: grid; grid-template-columns: minmax(0, 1fr); gap: 1rem }

.record-form {
  display: grid; grid-template-columns: minmax(0, 1fr); gap: 1rem; max-width: none;

  .reason { margin-top: -0.75rem }
  .segmented { display: grid; grid-auto-flow: column; grid-auto-columns: 1fr; width: 100% }
  input, textarea { font-family: var(--mono) }
}

.lifetime {
  display: grid; grid-template-columns: 10rem 1fr; gap: 0.35rem 0.75rem; align-items: end;

  output { padding-bottom: 0.45rem; color: var(--new); font-weight: 600 }
  .hint { grid-column: 1 / -1 }
}

.mono { font-family: var(--mono) }
.halves { display: grid; grid-template-columns: 1fr 1fr; width: 100% }

.name-servers {
  display: grid; grid-template-columns: minmax(0, 1fr); gap: 1rem; padding-left: 0.9rem; border-left: 3px solid var(--line);

  .question { font-size: 0.875rem; font-weight: 500 }
}

.paces {
  display: grid; gap: 0.5rem;

  button { display: grid; justify-content: start; gap: 0.1rem; padding: 0.6rem 0.8rem; border: 1.5px solid var(--line); border-radius: 8px; text-align: start }
  button[aria-pressed="true"] { border-color: var(--new); background: var(--new-wash) }
  small { color: var(--muted-foreground) }
}

.board {
  display: grid; grid-template-columns: minmax(0, 1fr); gap: 0.75rem; padding: 1rem;
  border: 1px solid var(--line); border-radius: 12px;
  background: radial-gradient(var(--line) 1px, transparent 1px) 0 0 / 16px 16px;
}

.eyebrow {
  margin: 0; color: var(--muted-foreground);
  font: 700 0.72rem var(--font-sans); letter-spacing: 0.08em; text-transform: uppercase;
}

.listing { margin: 0; background: var(--background); border: 1px solid var(--line); border-radius: 12px }
.other-lines td:is(.exact, .value) { white-space: pre-wrap; overflow-wrap: anywhere }
.other-lines td.value { flex-basis: 100% }
.row-buttons { display: flex; justify-content: end; button { margin: 0 } }
.correction { width: 32rem; max-width: calc(100vw - 2rem); overflow-wrap: anywhere; form { max-width: none } }
.paste { width: 44rem; max-width: calc(100vw - 2rem); form { max-width: none } }

/* A refusal may show lines to paste, whose spaces count. */
.paste .mistake { max-height: 12rem; overflow-y: auto; white-space: pre-wrap; overflow-wrap: anywhere }

/* The plan */

.plan { display: grid; grid-template-columns: minmax(0, 2fr) minmax(0, 3fr); gap: 1.5rem; align-items: start }

.papers { display: flex; align-items: center; gap: 0.15rem; [role="tablist"] { flex: 1; min-width: 0 } }
.plan [role="tabpanel"] { margin: 0; padding: 0 }

@media print {
  html { background: none }
  .masthead, .papers, .explorer, .verdict label, .not-followed a { display: none !important }
  .plan { display: block }
  .plan .sheet { padding: 0; border: 0; background: none }
}

@media (max-width: 72rem) {
  .plan { grid-template-columns: minmax(0, 1fr) }
}

@media (max-width: 60rem) {
  .hero, .desk { grid-template-columns: minmax(0, 1fr); gap: 1.5rem }
}

@media (max-width: 36rem) {
  .stages { width: 100%; justify-content: space-between; gap: 0 }
  .stages a { flex-direction: column; gap: 0.15rem; padding: 0.4rem 0.55rem; border-radius: 10px; font-size: 0.8rem; white-space: nowrap }
  .board { padding-inline: 0.4rem }
  .board > .eyebrow { padding-left: 0.4rem }
  .papers { flex-wrap: wrap; justify-content: end; [role="tablist"] { flex-basis: 100% } }
}
