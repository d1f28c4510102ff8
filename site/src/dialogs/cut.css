.lengths { display: flex; flex-wrap: wrap; align-items: center; gap: .3rem }
.lengths span { margin-right: auto }

details { margin-top: .75rem }
.cuts { max-height: 10rem; margin: 0; padding: 0; overflow: auto; font-size: .88rem; list-style: none }
.cuts li { display: flex; align-items: center; justify-content: space-between; gap: .5rem; margin: 0 }
