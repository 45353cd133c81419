h2 { font-size: clamp(1.5rem, 2.4vw, 1.9rem); outline: none }
.tally { margin-top: 0.4rem; font-size: 0.95rem }
.segmented { display: grid; grid-template-columns: 1fr 1fr; width: 100% }
footer { display: flex; flex-wrap: wrap; gap: 0.5rem; justify-content: space-between }
.topic { display: grid; align-content: start; gap: 0.7rem; padding: 0 }
.hint { font-size: 0.875rem }
