#{} has since been poured into another container, so this can't be put back.
#{} was frozen then, and has been split since. Move what came out to thawing, and change the time of that move first.
#{} was frozen then, and has moved since. If it came out earlier, change the time of that move first.
#{} will have {}, {}.
%SCRIPTS%
%STYLES%
, with the same time
-cooked_at
.json
0 min
1 h
1 h 30 min
2 days
2 days 1 min
4 days 1 h
47 h
48 h
59 min
A change to soup, cuts or limits can only be undone or redone for {} minutes.
A container can't be poured into itself.
A move can only be put earlier, and this one was on {}.
Add person
Add the pot
Add your family under Household.
Already past your limits at that time: {}.
Any
Any soup that was eaten at these still counts as stock.
Banga
Board
Both times have to be in the past, and in that order.
Came back
Cancel
Changed
Close
Container #{}
Containers for the fridge
Cook
Cook a pot
Cooked
Cooked at
Cooked earlier
Cooked on
Cooked {}
Cooking day
Copy for the family chat
Daddy
Did it go to {}{} earlier?
Dinner
Discard {}
Discarded
Dish out
Dish out the okra, drag a container, add guests to a meal or log a power cut.
Dish out the {}
Dish out {}
Drag soup here for later.
Drag soup here for the next few days.
Drag soup here from the freezer.
Drop soup here to eat, share or discard it.
Earlier than usual
Eat, share or discard
Eaten
Efo riro
Egusi
Empty it
Empty the board
Empty the board?
Enter a date and a time.
Enter a time between then and now.
Enter a time that has already passed.
Enter from 1 to 240 hours.
Enter from 1 to 365 days.
Entered by mistake
Every portion accounted for
Every portion has a meal in the plan.
Ewedu
Fill in
Fill in {}
Freezer
Friday
Fridge
Frozen soup counts as thawed after
Grandma
Guests
Household
How long
If it stays off, {} is the first to reach your limit, on {}.
In a power cut
In the freezer
In the freezer without power
In the fridge
In the fridge without power
It began on {}, and {}.
It can't go into the freezer before it was last eaten from, on {}.
It says {}, but the board has already reached {}.
It will be past your limits.
It won't be past your limits yet.
It's kept in this browser, and sent nowhere. Save a copy to keep it or to move it to another phone.
Its clocks, against your limits
Its parts came here at different times, so there's no move to change.
Its pots, people and power cuts all go. Your storage limits stay.
Just cooked
Just now
Keep it
Keep track of the family's soup from pot to table, and plan the week around guests and power cuts.
Kemi
Kept since then
Kitchen
Left here{}, it reaches your limit on {}.
Light is back
Limit in {}
Log the cut
Logged cuts ({})
Lunch
Mark eaten
Mark {}
Meal
Monday
Mummy
Name
Next cooking day
Next is {}, on {}.
Next meal
No light for {}.
No meal is short before then.
No pots yet. Cook one to start the record.
No soup
No soup at any of them
No soup at {}
No soup to serve
No soup yet
Nobody home
Nobody is expected
Nobody to cook for
Nobody yet. Add the first person below.
Not enough {}
Not for four weeks
Not now
Not recorded
Nothing has been eaten, shared or discarded.
Nothing on the fire.
Nothing tonight
Now
Off for
Ogbono
Okra
On the stove
Only containers of the same soup can be combined.
Only do this if the later time was wrong. The soup will count as younger, and some that's past your limits may come back into the plan.
Open a meal to say who's home, add guests or choose its soup.
Open a saved copy
Other food
Out of the freezer
Out of the freezer, in all
Out on the stove
Past your limit
Past your limit for time {}, so it's out of the plan.
Past your limits, and out of the plan:
Past your limits: {}.
Pepper soup
Planned for {}.
Portions
Portions in each
Pot
Pots
Pour another in
Pour in #{}
Poured #{} into #{}.
Power cut
Put away
Put back
Put back {} on {}
Put it back
Put some back
Put this back?
Redo
Remove
Remove it
Remove the cut of {}
Remove this power cut?
Remove {}
Replace
Replace this board with the saved copy?
Saturday
Save
Save a copy
Save limits
Save the meal
Save the time
Screens
Shared
Since cooking
Since cooking, even if frozen
Since thawing began
Some of that pot has been used or mixed, so it has to stay on the record.
Some other time
Someone already has that name.
Soup
Soup Pot Board
Soup is out of the plan after
Soup plan, as of {}
Soup runs short at {}.
Split it up
Start my own
Stew
Still off
Stored
Stove
Strike out
Strike out the {} of {}
Strike out this {}?
Sunday
Take from {}
Take it back
Take out
Take out {}
Take the board back to {}?
Taken out in the last seven days
Taken out lately
That container has no move to change.
That container isn't there any more.
That container no longer has those portions.
That isn't a saved board, or its portions or times don't add up.
That leaves {} of {}.
That meal isn't among the missed ones any more.
That time is in the future.
That's before its previous move, on {}.
That's before the soup in #{} was cooked, on {}.
Thaw {} at {}
Thawing
Thawing in the freezer: {}.
The board that this browser saved is damaged, so this is the sample. If you have a saved copy, open it under Household.
The clock is right
The light
The light is back
The light is still off, so check the board before each meal.
The light went off on {}.
The mixture takes the older reading of every clock.
The next cooking day moves from {} to {}.
The numbers that the board starts with are only examples. Put in your family's own.
The plan has no meal for {}.
The pots' accounts don't have that entry.
The soup may be older than it shows, and can't be changed until the clock is put right.
The week is copied, ready to paste.
These limits aren't saved yet.
They will count as thawing. To keep them frozen, split the container first{}.
This board only counts time against your family's own limits. It can't tell you whether food is fit to eat.
This board's power cuts are kept, along with the copy's. Other changes since it was saved are lost, such as moves, meals and limits, so soup that's past your limits may come back into the plan.
This browser wouldn't copy it.
This changes only #{}.
This device's clock has gone back, so the soup may be older than this plan supposes.
This device's clock has gone back.
This device's clock is behind. Put it right before you change the soup.
This entry is from before the board could put portions back.
This is a sample kitchen.
This is for a pot that was entered by mistake. Its containers go too, as if it had never been cooked.
This is past your limit, so it isn't in the plan.
This was already past your limit at that time.
This week's meals
This week's meals stay as they are.
Thursday
Tick the meals that each person is usually home for. Everyone gets one portion.
To thaw
Today
Tolu
Tomorrow
Tuesday
Two cuts count as one if closer than
Undo
Up NEPA!
Usual cooking day
Was {}
We're having something else
Wednesday
Weekday dinner
Weekday lunch
Weekend dinner
Weekend lunch
Went off
What happened to it
When
When it was cooked
Where it has been
Where it is
Where it went
Who eats here
Who will be home?
Would come back from past your limits: {}.
Would go past your limits: {}.
You chose {}
Your board
Your limits are saved.
Your storage limits
\n
\n*{}*
a container has a history
actions
am
amala
boiled yam
content: ""
content: "+"
content: "="
cooked
cooked_at
days
discarded
eaten
eba
every Minute is a Moment
focus
freezer
fridge
fufu
guest
guests
hours
icons.clock_alert
icons.cooking_pot
icons.copy_icon
icons.droplets
icons.eraser
icons.flame
icons.minus
icons.moon
icons.moon_star
icons.pin
icons.plus
icons.redo_2
icons.refrigerator
icons.snowflake
icons.trash_2
icons.triangle_alert
icons.undo_2
icons.utensils
icons.x
icons.zap_off
if no light
in the freezer
in the fridge
is still on
lasted {}
meal
meal changes
meals
meals change
mod+shift+z
mod+z
off
on the stove
over four weeks away
past limit
pm
portion
portion is
portion isn't
portions
portions are
portions aren't
pounded yam
rice
semo
shared
shares
soup
soup-pot-board
soup-pot-board-seen
soup-pot-board-{}.json
starch
still off
stored
stove
table
thawing
the
the plan goes a week further
the sample only uses what it has cooked
to {}
today's {}
visibilitychange
wide-only
with no light
{} The plan is redone every minute, as if the light had just come back.
{} at {}
{} days
{} discarded.
{} eaten
{} eaten at {}.
{} expected
{} for the {} expected
{} for this meal
{} for {}
{} from #{}
{} h
{} left for after the five weeks that are planned.
{} min
{} missed in the last seven days
{} of {}
{} of {} {}
{} of {} {}.
{} on {}
{} on {}.
{} put back in #{}.
{} short
{} since {}
{} this week.
{} unplanned
{} with {}
{} without power
{} would have no meal within your limits.
{} would last until {}.
{}, for {}
{}: one fewer
{}: one more
