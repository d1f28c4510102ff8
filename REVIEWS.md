# Reviews

## 9 January 2027: after "Let me choose the soup for a meal"

I read the rules, the state and the views, and drove the page in the simulated browser and in Chromium,
at desk and phone widths. I tried choices with two tabs and full storage, putting back entries that were
made out of order, a late meal just after midnight in Lagos time, a saved copy and damaged storage. I also
gave the planner some 140,000 random choices on boards of three to seven containers, 1,500 weeks with
many choices of one soup, and followed 4,625 plans meal by meal. In those last, every choice that was
promised on Saturday was served. I saw no panic, no total that didn't add up and no plan past a limit.

Each case below was seen on the page. It starts from an empty board with the starting limits and two
people, on a Saturday at 11 am.

### Bugs

**1. A meal goes short while soup that it could have is kept for a later one.**

- Input: add 2 portions of okra, "Cooked earlier" on Wednesday at 6 am and kept in the fridge, and put
  them in the freezer (#1). They've had 77 of their 96 hours out of it. Cook 6 of egusi and dish them out
  in twos, with #2 and #3 in the fridge and #4 in the freezer. All four weekend meals are fed, with the
  okra at Saturday dinner. Now choose okra for Monday lunch.
- Right answer: the four weekend meals stay fed, and Monday lunch says that it lacks okra. The ticket's
  second "Must hold" says so, and README.md called it proved.
- What it did: **Sunday dinner is "2 short", and Monday lunch has "2 from #1".** The cooking day moves from
  Monday to Sunday. Follow that plan, and on Sunday at 7 am the board itself gives #1 to Sunday dinner,
  so that meal could have had it. Monday's promised okra is then gone.

**2. A choice that can't be met makes earlier meals go short, and throws more soup away.**

- Input: cook 7 okra and freeze it whole (#1), 2 egusi and freeze it (#2), and 1 stew for the fridge (#3).
  All 10 portions are planned, and the five meals up to Monday lunch are fed. Choose okra for Monday dinner.
- Right answer: those five stay fed, and Monday dinner is short, as in the ticket's case 6. Meals leave a
  chosen soup "unless they'd otherwise go short", and README.md says "No meal goes short for the sake of a
  later one".
- What it did: **Monday lunch is now "2 short", #1 has "2 unplanned", and Monday dinner still gets
  nothing.** The dialog only warned that "3 meals change this week".
- It can also take away an earlier choice. Cook and freeze, each whole, 3 okra, 9 stew, 10 egusi and 2
  okra. Choose egusi for Wednesday lunch: it has 2 from #3, and Wednesday dinner is fed too. Then choose
  okra for Wednesday dinner. **Both Wednesday meals are now "2 short"**, and 8 portions are unplanned where
  4 were.
- Known limits says that a meal in between may need what was kept, but not that a meal which was fed can
  go hungry. It's rare: 41 of 27,768 random single choices left an earlier meal short where none had been.

### For the owner to decide

1. **Soup that was frozen late can't be chosen for a later dinner.** On bug 1's board, choose okra for
   Sunday dinner. The board serves the okra on Saturday, and says of Sunday that "2 portions aren't okra",
   though its card says "Limit in 26 days". Taken out at 9 the night before, it would pass the limit on
   time out of the freezer. Taken out that morning, it wouldn't. Should it come out later, as it does for
   the limit on thawed soup?
2. **A dialog that's left open can wipe a choice.** Open Sunday dinner in one tab, choose okra for it in
   another, and then add a guest in the first and save. The choice is gone, without a word. The first
   dialog did still show "Any".
3. **Half of a container can stay in the plan after the other half is past a limit** (a known limit).
   Freeze 4 egusi. On Tuesday move it to the fridge, split it into #1 and #2, and put #1's move back to
   Saturday at 9 pm. #1 is past the limit, and #2, the same soup, is planned for lunch with "Limit in 2
   days". The form says "This changes only #1", but doesn't name #2. You've kept this rule. Should the form
   name the containers that were split off?
4. **An old copy brings back soup that's past a limit** (a known gap). Save a copy with #1 frozen, thaw #1
   for three days, and open the copy. #1 is planned for lunch with "Limit in 27 days". The question warns
   that this may happen, but unlike the others it names no container.

Of the other known limits, the cap on ways of sharing a soup cost no meal its choice in those 1,500 weeks.
Seven rounds of splitting one container and pouring it back made a board of 66 KB, which still worked.
I didn't try setting a real device's clock back.
