form { gap: .45rem; max-width: none }
h3 { margin-top: .6rem; font-size: .95rem }
label { display: flex; align-items: center; gap: .5rem; font-weight: normal }
label span:first-child { flex: 1 }
label .muted { width: 2.6rem }
input { flex: none; width: 4.2rem; text-align: right }
button { justify-self: end }
