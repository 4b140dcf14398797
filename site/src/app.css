.top, main { max-width: 88rem; margin-inline: auto; padding-inline: clamp(0.75rem, 2vw, 1.5rem) }
main { padding-block: 0 4rem }

.top { display: flex; flex-wrap: wrap; align-items: center; gap: 0.25rem 2rem; padding-block: 0.75rem }
h1 { display: flex; align-items: center; gap: 0.6rem; margin: 0; font-size: 1.2rem }
h1 img { width: 1.75rem }
.history { display: flex; margin-inline-start: auto }

@media print {
  main { padding: 0 }
}

@media (max-width: 48rem) {
  .top { column-gap: 0.5rem }
  .screens { order: 1; width: 100% }
}
