.losses { margin: 0; padding: 0; list-style: none }

li { display: grid; grid-template-columns: 6.25rem minmax(0, 1fr) auto; align-items: center; min-height: 4.25rem; margin: 0 }

.about { display: grid; padding: 0.55rem 0 0.55rem 0.5rem; line-height: 1.3; overflow-wrap: anywhere }
.about > small { color: var(--muted-foreground); font-size: 0.75rem }

.figures { display: flex; flex-wrap: wrap; column-gap: 0.4rem; margin-inline-start: -0.25rem }
.buttons { display: grid }

.presets { display: flex; flex-wrap: wrap; gap: 0.3rem; padding: 0.5rem 0 0.5rem 0.5rem }
.presets button { gap: 0.2rem; padding-inline: 0.35rem 0.5rem; border: 1px dashed var(--input); border-radius: 1rem; font-size: 0.75rem }
.presets button:not(:hover) { background: none }
