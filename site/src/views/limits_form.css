form { gap: .45rem; max-width: none }
h3 { margin-top: .6rem; font-size: .95rem }
label { display: grid; grid-template-columns: 1fr 4.2rem 2.6rem; align-items: center; gap: .5rem; font-weight: normal }
input { width: 100%; text-align: right }
button { justify-self: end }
