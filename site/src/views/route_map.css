.map-scroller { overflow-x: auto; padding: 0.5rem 0.25rem }

.map {
  position: relative; height: calc(var(--rows) * 4.9rem); margin-inline: auto;
  min-width: calc(var(--columns) * 9.5rem); max-width: calc(var(--columns) * 17rem);
}

.map > svg { position: absolute; inset: 0; width: 100%; height: 100%; overflow: visible }

path { fill: none; stroke: var(--muted-foreground); stroke-width: 2px; vector-effect: non-scaling-stroke }
path.old, path.lingering { stroke: var(--old) }
path.new { stroke: var(--new) }
path.harmful { stroke: var(--harm); stroke-width: 3px }
path.lingering { stroke-dasharray: 5 5 }

.node {
  position: absolute; translate: 0 -50%;
  display: grid; grid-template-columns: minmax(0, 1fr); padding: 0.4rem 0.55rem;
  background: var(--sheet); border: 1.5px solid var(--line); border-radius: 8px; line-height: 1.35;
}

.node code, .node small, .node b span, .service span { overflow: hidden; text-overflow: ellipsis; white-space: nowrap }
.node code { font: 0.82rem/1.35 var(--font-sans) }
.node small { color: var(--muted-foreground); font-size: 0.72rem }
.node b, .service { display: flex; align-items: center; gap: 0.3rem }
.node b { font-size: 0.85rem }
.node :global(svg) { flex: none; width: 0.9rem; height: 0.9rem }

/* A pointer gets a long name from its title. For the keyboard, the map widens to show them all. */
.map-scroller:focus-visible .map { min-width: calc(var(--columns) * 17rem) }
.map-scroller:focus-visible .node code { white-space: normal; overflow-wrap: anywhere }

.node .service { color: var(--foreground); font-weight: 600 }
.node .service[data-fate="moving"] { color: var(--new) }
.node .service[data-fate="staying"] { color: var(--old) }

/* The arrowhead of the links that come in, which would be distorted if the SVG drew it. */
.node.reached::before {
  content: ""; position: absolute; top: 50%; left: -8px; translate: 0 -50%;
  border: 5px solid transparent; border-left: 8px solid var(--tip, var(--muted-foreground)); border-right: 0;
}

.idle { opacity: 0.45 }
.node.unknown { border-style: dashed; background: var(--paper) }
.node.asking { border-color: var(--new); box-shadow: 0 0 0 4px var(--new-wash) }
.node.old { --tip: var(--old); border-color: var(--old); background: var(--old-wash) }
.node.new { --tip: var(--new); border-color: var(--new); background: var(--new-wash) }
.node.other { background: var(--neutral-wash) }
.node.astray { --tip: var(--harm); border-color: var(--harm) }
.node.nowhere { background: var(--harm-wash) }

.arrivals { display: flex; gap: 0.2rem; margin-top: 0.2rem; container-type: inline-size }
.arrivals:empty { display: none }
.arrivals span { display: grid; padding: 0.2rem; border-radius: 5px; background: var(--sheet) }
.arrivals .rest { align-items: center; padding: 0; background: none; font-size: 0.7rem; font-weight: 600; line-height: 1 }
.arrivals .astray { background: var(--harm); color: var(--sheet) }

/* That's room for seven icons. */
@container (width < 10.5rem) { .arrivals .if-wide { display: none } }
@container (width >= 10.5rem) { .arrivals .if-narrow { display: none } }

@media (max-width: 36rem) {
  .map { min-width: calc(var(--columns) * 7rem) }
  .node { padding-inline: 0.3rem }
  .node code, .node b { font-size: 0.7rem }
  .node small { font-size: 0.62rem }
  .node :is(.service, b) :global(svg) { display: none }
  .arrivals { gap: 1px }
  .arrivals span { padding: 0.1rem }
  .arrivals .rest { font-size: 0.62rem }
}

@media (prefers-reduced-motion: no-preference) {
  path.lingering { animation: drift 1.2s linear infinite }
}

@keyframes drift { to { stroke-dashoffset: -10 } }
