/* It's drawn as an airmail envelope. */
.verdict {
  display: grid; grid-template-columns: minmax(0, 1fr) auto; gap: 1.25rem 2.5rem; align-items: center;
  padding: clamp(1rem, 3vw, 1.75rem);
  border: 7px solid transparent; border-radius: 12px;
  background: linear-gradient(var(--sheet), var(--sheet)) padding-box, var(--airmail) border-box;
}

.answer { display: grid; gap: 0.5rem; overflow-wrap: anywhere }
h2 { margin: 0; font-size: clamp(1.6rem, 3.2vw, 2.4rem); line-height: 1.12 }

dl { display: grid; gap: 0.9rem; margin: 0; padding-left: 2rem; border-left: 1px dashed var(--muted-foreground) }
dl div { display: grid; gap: 0.15rem }
dt { color: var(--muted-foreground); font-size: 0.85rem; font-weight: 400 }
dd { margin: 0; color: var(--foreground); font-size: 1.05rem; font-weight: 600 }

label { display: flex; align-items: center; gap: 0.5rem; font-size: 0.85rem; font-weight: 400; white-space: nowrap }
input { min-width: 0; min-height: 1.9rem; padding-block: 0; font-size: 0.85rem }

@media (max-width: 48rem) {
  .verdict { grid-template-columns: minmax(0, 1fr) }
  dl { padding: 1rem 0 0; border-left: 0; border-top: 1px dashed var(--muted-foreground) }
}
