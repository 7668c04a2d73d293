ol { display: grid; gap: 0.15rem; margin: 0.75rem 0 0; padding: 0; list-style: none }
li { margin: 0 }

.step {
  display: grid; grid-template-columns: minmax(0, 1fr); gap: 0.15rem;
  padding: 0.6rem 0.75rem; border-radius: 8px; break-inside: avoid;
}

.due .step { background: var(--new-wash) }
.done .headline, .done .when { color: var(--muted-foreground) }
.done .headline { text-decoration: line-through }

.when { margin: 0.6rem 0 0.35rem; color: var(--new); font: 700 0.95rem var(--font-sans); break-after: avoid }

label { display: flex; align-items: start; gap: 0.6rem; opacity: 1; color: var(--foreground); font-weight: 600; overflow-wrap: anywhere }
input { flex: none; width: 1.15rem; height: 1.15rem; margin: 0.15rem 0 0 }
.how { display: grid; grid-template-columns: minmax(0, 1fr); gap: 0.4rem; padding-left: 1.75rem; overflow-wrap: anywhere }

.lines { display: grid; overflow: hidden; border-radius: 6px; font-size: 0.76rem }
.lines :is(del, ins) { display: flex; gap: 0.5rem; padding: 0.2rem 0.6rem; color: var(--foreground); text-decoration: none }
.lines code { font-size: inherit; word-spacing: 0.2ch }
.lines i { font-style: normal; font-weight: 700 }
del { background: var(--harm-wash) }
ins { background: var(--good-wash) }
del::before { content: "−" / ""; color: var(--harm); font-family: var(--mono) }
ins::before { content: "+" / ""; color: var(--good); font-family: var(--mono) }

.wait {
  display: flex; gap: 0.6rem; margin-block: 0.5rem; padding: 0.6rem 0.75rem;
  border-block: 1px dashed var(--old); color: var(--old); overflow-wrap: anywhere;
}

.done .wait { border-color: var(--line); color: var(--muted-foreground) }
.wait :global(svg) { flex: none; margin-top: 0.2em }
