header { display: flex; flex-wrap: wrap; gap: 0.5rem 1rem; align-items: center; justify-content: space-between }

.chart-scroller { overflow-x: auto }

.chart {
  --names: 9rem;
  --phase: calc((100% - var(--names)) / var(--phases));
  position: relative; isolation: isolate; display: grid; gap: 3px; padding-bottom: 0.4rem;
  min-width: calc(var(--names) + var(--phases) * 3.3rem);
}

/* The band behind the phase that the map shows. */
.chart::before {
  content: ""; position: absolute; z-index: -1; inset-block: 0;
  left: calc(var(--names) + var(--shown) * var(--phase)); width: var(--phase);
  border: 1.5px solid var(--foreground); border-radius: 8px; background: var(--paper);
}

.eyebrow { margin-top: 0.45rem; font-size: 0.65rem }
.lane { display: grid; grid-template-columns: var(--names) repeat(var(--phases), minmax(0, 1fr)); align-items: center }
.name { overflow-wrap: anywhere; line-height: 1.2; padding-right: 0.5rem; font-size: 0.8rem }

.phases { align-items: stretch }
.phases button { display: grid; align-content: start; justify-content: start; gap: 0; padding: 0.35rem 0.1rem 0.2rem 0.4rem; border-radius: 8px; background: none; font-size: 0.8rem; text-align: start; outline-offset: -2px }
.phases button:not([aria-pressed="true"]):hover { background: var(--neutral-wash) }
.phases b { color: var(--primary-text); font-size: 0.76rem; line-height: 1.3 }
.phases .length::before { content: "for " }
.phases small { line-height: 1.3; color: var(--muted-foreground); font-size: 0.72rem }

.bar { overflow: hidden; text-overflow: ellipsis; margin-inline: 3px; align-self: stretch; align-content: center; padding: 0.25rem 0.35rem; line-height: 1.1; border-radius: 5px; background: var(--neutral-wash); font-size: 0.72rem; font-weight: 600 }
.bar:is([data-tone="old_server"], [data-tone="old_on"]) { background: var(--old-wash); color: var(--old) }
.bar:is([data-tone="new_server"], [data-tone="new_on"]) { background: var(--new-wash); color: var(--new) }
.bar[data-tone="either"] { background: repeating-linear-gradient(-45deg, var(--old-wash) 0 7px, var(--new-wash) 7px 14px) }
.bar[data-tone="astray"] { background: var(--harm); color: var(--sheet) }
.bar[data-tone="closable"] { background: var(--good-wash); color: var(--good) }
.bar[data-tone$="copies"] { outline: 1px dashed; outline-offset: -1px; background: var(--sheet); color: var(--old) }
.bar[data-tone="long_copies"] { color: var(--muted-foreground) }

.stage { display: grid; grid-template-columns: minmax(0, 1fr); gap: 0.5rem; padding-top: 1rem; border-top: 1px solid var(--line) }
.caption { display: grid; grid-template-columns: minmax(0, 1fr) auto; gap: 1rem; align-items: start; min-height: 3.2em }
.caption p { display: grid; overflow-wrap: anywhere }

/* On a phone, each lane's name goes above its bars. */
@media (max-width: 36rem) {
  .chart { --names: 0px }
  .chart::before { border: 0; background: var(--neutral-wash) }
  .name { grid-column: 1 / -1; padding-left: 3px }
  .bar { padding-inline: 0.2rem; font-size: 0.65rem }
}

/* It stays in sight while the checklist beside it scrolls, however tall it is. */
@media screen and (min-width: 72.01rem) {
  .explorer { position: sticky; bottom: 1rem; align-self: end }
}

@media (prefers-reduced-motion: no-preference) {
  .chart::before { transition: left 0.25s }
}
