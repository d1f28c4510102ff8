.container { display: grid; width: 100% }
.container .small { margin: 0 .4rem .4rem }

.tub {
  gap: 0;
  border-radius: inherit;
  cursor: inherit;
  display: grid;
  justify-items: center;
  align-content: start;
  width: 100%;
  padding: .45rem .15rem;
  font-size: .8rem;
  line-height: 1.3;
  text-align: center;
}

.vessel { width: 4.4rem; margin-bottom: .2rem }
strong { font-size: .92rem }

.limit { color: var(--muted-foreground); font-size: .72rem }
.limit.soon, .spare { color: var(--warm); font-size: .72rem; font-weight: 600 }

.past .vessel { filter: grayscale(.85); opacity: .7 }
.past .limit { padding: .05rem .25rem; border-radius: .4rem; background: #b3261e; color: #fff; font-weight: 600 }
