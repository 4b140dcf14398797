.finish { display: grid; grid-template-columns: minmax(0, 8rem) 4rem; align-items: end; gap: 0.6rem; padding: 0.75rem 0 0.75rem 0.5rem }
label { font-weight: 700; font-size: inherit }
input { width: 100%; min-width: 0 }
input, .input { font-weight: 400 }

.out-of-date { display: grid; justify-items: start; gap: 0.5rem }
.out-of-date p { margin: 0 }
