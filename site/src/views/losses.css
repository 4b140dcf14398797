.losses { margin: 0; padding: 0; list-style: none }

li { display: grid; grid-template-columns: 6.25rem minmax(0, 1fr) auto; align-items: center; min-height: 4rem; margin: 0 }

.about { display: grid; padding: 0.4rem 0 0.4rem 0.5rem; line-height: 1.3; overflow-wrap: anywhere }
.about > small { color: var(--muted-foreground); font-size: 0.75rem }
.went-in { align-self: end; padding-bottom: 0 }

.figures { display: flex; flex-wrap: wrap; column-gap: 0.4rem; margin-inline-start: -0.25rem }
.buttons { display: grid }

.presets { display: grid; grid-template-columns: repeat(2, minmax(0, 7rem)); gap: 0.35rem; padding: 0.5rem 0 0.5rem 0.5rem }
.presets button { border: 1px dashed var(--input); box-shadow: none }
