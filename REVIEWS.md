# Reviews

The bugs in the two reviews of 9 January 2027 have been fixed, and with them the two points for the owner
about when soup comes out. The owner has kept the rest, which README.md gives as known limits.

## 9 January 2027: after "Let me choose the soup for a meal"

I read the rules, the state and the views, and drove the page in the simulated browser and in Chromium,
at desk and phone widths. I tried choices with two tabs and full storage, putting back entries that were
made out of order, a late meal just after midnight in Lagos time, a saved copy and damaged storage. I also
gave the planner some 140,000 random choices on boards of three to seven containers, 1,500 weeks with
many choices of one soup, and followed 4,625 plans meal by meal. In those last, every choice that was
promised on Saturday was served. I saw no panic, no total that didn't add up and no plan past a limit.

Each case below was seen on the page. It starts from an empty board with the starting limits and two
people, on a Saturday at 11 am.

### Bugs

**1. A meal goes short while soup that it could have is kept for a later one.**

- Input: add 2 portions of okra, "Cooked earlier" on Wednesday at 6 am and kept in the fridge, and put
  them in the freezer (#1). They've had 77 of their 96 hours out of it. Cook 6 of egusi and dish them out
  in twos, with #2 and #3 in the fridge and #4 in the freezer. All four weekend meals are fed, with the
  okra at Saturday dinner. Now choose okra for Monday lunch.
- Right answer: the four weekend meals stay fed, and Monday lunch says that it lacks okra. The ticket's
  second "Must hold" says so, and README.md called it proved.
- What it did: **Sunday dinner is "2 short", and Monday lunch has "2 from #1".** The cooking day moves from
  Monday to Sunday. Follow that plan, and on Sunday at 7 am the board itself gives #1 to Sunday dinner,
  so that meal could have had it. Monday's promised okra is then gone.

**2. A choice that can't be met makes earlier meals go short, and throws more soup away.**

- Input: cook 7 okra and freeze it whole (#1), 2 egusi and freeze it (#2), and 1 stew for the fridge (#3).
  All 10 portions are planned, and the five meals up to Monday lunch are fed. Choose okra for Monday dinner.
- Right answer: those five stay fed, and Monday dinner is short, as in the ticket's case 6. Meals leave a
  chosen soup "unless they'd otherwise go short", and README.md says "No meal goes short for the sake of a
  later one".
- What it did: **Monday lunch is now "2 short", #1 has "2 unplanned", and Monday dinner still gets
  nothing.** The dialog only warned that "3 meals change this week".
- It can also take away an earlier choice. Cook and freeze, each whole, 3 okra, 9 stew, 10 egusi and 2
  okra. Choose egusi for Wednesday lunch: it has 2 from #3, and Wednesday dinner is fed too. Then choose
  okra for Wednesday dinner. **Both Wednesday meals are now "2 short"**, and 8 portions are unplanned where
  4 were.
- Known limits says that a meal in between may need what was kept, but not that a meal which was fed can
  go hungry. It's rare: 41 of 27,768 random single choices left an earlier meal short where none had been.

### For the owner to decide

1. **Soup that was frozen late can't be chosen for a later dinner.** On bug 1's board, choose okra for
   Sunday dinner. The board serves the okra on Saturday, and says of Sunday that "2 portions aren't okra",
   though its card says "Limit in 26 days". Taken out at 9 the night before, it would pass the limit on
   time out of the freezer. Taken out that morning, it wouldn't. Should it come out later, as it does for
   the limit on thawed soup?
2. **A dialog that's left open can wipe a choice.** Open Sunday dinner in one tab, choose okra for it in
   another, and then add a guest in the first and save. The choice is gone, without a word. The first
   dialog did still show "Any".
3. **Half of a container can stay in the plan after the other half is past a limit** (a known limit).
   Freeze 4 egusi. On Tuesday move it to the fridge, split it into #1 and #2, and put #1's move back to
   Saturday at 9 pm. #1 is past the limit, and #2, the same soup, is planned for lunch with "Limit in 2
   days". The form says "This changes only #1", but doesn't name #2. You've kept this rule. Should the form
   name the containers that were split off?
4. **An old copy brings back soup that's past a limit** (a known gap). Save a copy with #1 frozen, thaw #1
   for three days, and open the copy. #1 is planned for lunch with "Limit in 27 days". The question warns
   that this may happen, but unlike the others it names no container.

Of the other known limits, the cap on ways of sharing a soup cost no meal its choice in those 1,500 weeks.
Seven rounds of splitting one container and pouring it back made a board of 66 KB, which still worked.
I didn't try setting a real device's clock back.

## 9 January 2027: a second look, where the first didn't

I drove the built page in Chromium, in Lagos time, with the page's clock run fast and set back. I tried
limits other than the starting ones, the previews, double clicks and taps, copies that were cut short,
doubled or from a later clock, Yoruba names, and 600 containers, where a change takes a second or two.
I also chose, some 150,000 times, the soup that a meal already had, and it never lost it. And I followed
80,000 plans, pressing **Take out** whenever the board said to. I saw no panic and no total that didn't add up.

Each case below was seen on the page, and starts as those above do. "The three pots" are the ticket's.

### Bugs

**1. With no choices made, every dinner is short while the freezer is full.** This goes further than bug 1
above, which needed a choice.

- Input: set "Out of the freezer, in all" to 1 day. Cook 20 egusi, and at 2 pm freeze it all in twos.
- Right answer: ten meals in a row are fed, to Wednesday dinner. Each container has 21 hours left out of
  the freezer, and soup "needs no set hours to thaw". The second "Must hold" asks for this, though the
  first says that plans with no choices stay as they are, so the owner may have to say which gives way.
- What it did: **each dinner from Sunday to Friday is "2 short", while every lunch has egusi**, and the
  next cooking day is "Tomorrow". Follow the plan, and on Sunday at 7 am the board gives #4 to Sunday
  dinner after all, and says that soup runs short at Monday dinner.

**2. The preview says that nothing changes, when guests leave a meal short.**

- Input: the three pots. Open Tuesday lunch, the last meal that's fed, and type 6 guests.
- Right answer: the dialog says that a meal changes, and the week then marks it. It was fed and now isn't,
  and README.md says that when guests come the board "shows what changed".
- What it did: **"8 portions for this meal. This week's meals stay as they are."** After Save, Tuesday
  lunch is "6 short", and no meal is marked as changed.

**3. Clearing missed meals under a fast clock cancels the coming meals, or loses their choices and guests.**

- Input: the three pots. Set the device's date to Tuesday, and press "No soup at any of them" on the six
  missed meals. Put the date right, and agree to "The clock is right".
- Right answer: the week is as it was. README.md says "whatever was dated in the future goes back", and a
  meal that a fast clock recorded as eaten doesn't cancel the real one.
- What it did: **all six meals from today's lunch to Monday dinner are "Other food"**, there's nothing to
  thaw tonight, and the cooking day moves from Tuesday to Friday. Undo is off.
- Or first choose okra and add 3 guests for Monday dinner, and set the date a month ahead. After the same
  presses, **the choice and the guests are gone**, and no question mentioned them. The ticket says "A choice
  stays until I change it".

**4. Soup that would be eaten in time is said to have "no meal within your limits".**

- Input: set "Since cooking, even if frozen" to 90 days. Cook 60 egusi and 60 okra, and freeze them in
  twos. Cook 60 stew, and do the same.
- Right answer: no warning. Two people eat the 180 portions in 45 days.
- What it did: the last dialog says **"14 portions would have no meal within your limits."** Twenty cards
  then say "2 unplanned" under "Limit in 90 days". A cook could give that soup away. After eleven days of
  following the plan, none is unplanned and none is past a limit.

### For the owner to decide

1. **A copy from a phone whose clock is ahead can't be undone.** With the three pots, open a copy in which
   soup was cooked an hour from now, and press Undo at once. It's refused with "This device's clock is
   behind", and "The clock is right" then turns Undo off. The three pots are gone, unless they were saved.
   Should Undo be allowed here, or the question say that it won't be?
2. **A pretend cut in the sample ruins a real board.** Save the three pots. On Sunday at 1 pm, on a new
   phone, log a 25-hour cut in the sample, as its banner invites, and open the copy. All seven containers
   are past the limits, with "Discard 14 portions". The question says that cuts are kept, and Remove mends
   it. Should the sample's cuts be dropped?
3. **Last night's cut can't be logged while the light is off again.** With a cut that's still on, Power cut
   only offers to end or remove it. So the fridge's soup stays in the plan until you do one of those, and
   log the earlier cut.
4. **A short limit on thawed soup leaves no time to eat.** Set it to 12 hours. Soup for Sunday lunch is to
   come out at 1 am. Do that, and at 1:01 pm it's past the limit and the board asks for another container,
   though lunch "stays open until 4". Should it come out late enough to last the meal?
5. **A choice can go unmet when it could have been met** (a known limit). Cook and freeze, each whole, 7
   egusi, 8 stew and 2 okra, and choose okra for Tuesday dinner. Tuesday lunch has the okra, the dinner is
   "2 short", and 3 stew are unplanned. Also choose stew for Saturday lunch, and all eight meals are fed,
   with okra last. On boards with soup of mixed ages, a second choice met 128 of 15,428 unmet ones.
6. **Doing as the board says can cost a meal** (the planner is greedy). Cook, each in one container, 4 stew,
   4 okra, 8 okra and 3 stew, with #2 in the fridge and the rest frozen. All 19 portions are planned. Press
   **Take out** for #1, "Now, for today's dinner". Lunch takes it instead, Wednesday lunch goes short, and #3
   has "3 unplanned". Taking soup out made the plan worse 178 times in those 80,000.

Of the other known limits, the thirteenth round of splitting one container and pouring it back filled the
browser's storage. The page then said that changes couldn't be saved.
