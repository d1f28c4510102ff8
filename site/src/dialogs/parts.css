header { display: flex; flex-wrap: nowrap; align-items: center; justify-content: space-between; gap: 1rem; margin-bottom: .75rem }
header button { flex: none }
h2 { margin: 0; font: bold 1.3rem var(--font-heading) }

.stepper { display: flex; align-items: center; gap: .3rem }
.stepper span { flex: 1; font-weight: 500 }
.stepper small { display: block; color: var(--muted-foreground); font-weight: normal }
.stepper input { width: 4rem; appearance: textfield; font-weight: 600; text-align: center }
.stepper input::-webkit-inner-spin-button { display: none }

.segmented { display: flex; width: 100% }
.segmented button { flex: 1 }
