# Notes

## Open questions about the spec
None.

## Rules that must always hold
1. Every place that a bear knows traces to exactly one discovery, its own or one handed down through its mothers.
2. A habit fades only through failed visits, and every one fades it. Time, sleep and being kept away do nothing to it.
3. A bear that goes by memory picks the place with the most remembered reward, less distance and disturbance.
4. I never spend money that I don't have, and a job that's refused costs me nothing.
5. A sound latch or fence always keeps a bear out, and it gets nothing there.
6. A game lasts twenty years, and the same seed and the same decisions give the same game. A job that's undone, pausing, the pace and turning pages make no difference. Nor does whether I act while the bears walk or after they arrive.
7. Whenever a bear is shown walking, the latches, the fences, the watch, the trap and the panel's wanted bear are shown as they were when its week began.
8. No bear is caught twice, and a cub is never parted from its mother in its first summer.
9. A bear that's over the pass makes no visit, and neither learns nor forgets anything.
10. The trap and the wanted bear matter to the bears only through a catch. If nothing is caught, each seed plays as it would without them, apart from what I paid.
11. While a bear is wanted, the trap stays set until that bear is caught, unless I take it up. While a panel says that it can't catch that bear, nobody is caught in the next week played, if the bear is still wanted.
12. A panel says "No bear knows it" only if no bear that's in the valley, or will come home to it, knows the place.

## Other rules
### Memory
- A first meal is remembered at one and a half times its worth. Each later one adds a quarter of its worth, up to twice its worth, and leaves the reward at no less than its worth. A poor meal isn't a failure.
- A failed visit takes a third off the reward, and the place is forgotten if that leaves less than 20. If it's found again, that's a new discovery, and the old habit stays in the record, marked as faded.
- A cub learns the places where it eats with its mother, and shares her failures. If it knows a place already, it keeps the lesson that it had.
- The five founders each know six wild places, and the eldest has raided one set of bins. Those are their own discoveries, dated year 0.

### Foraging
- A bear makes one visit a week, never to the same place twice running, and only to places in season. The eldest go first, and of two the same age, the one that was in the valley first.
- Distance is half the columns between two points on the smallest map, where a row counts as two columns. A bear sets off from its den after a rest or a winter.
- Disturbance is 30 at bins, 26 at an orchard, 60 more at the warden's post and 25 more within 13 columns of it. A hungry bear counts half of that. Each family that went there earlier in the week adds 10, even one that was caught. The trap adds none.
- A bear burns 12 fat a week, gains what it eats, and holds from 0 to 600. It's hungry if it went without last week, or is behind on its fat for the winter.
- A bear wanders one week in twelve, one in three if it's hungry, and whenever nothing that it knows is worth the trouble. It then picks in the same way, with a random scent of up to 45 in place of the reward. If nothing appeals, it rests at its den.
- A place has only so many meals a week, and a mother and her cubs take one between them. A meal at bins or an orchard is a raid, which counts against the mother and not her cubs.
- Every game has three failed, four poor, six fair, four good and three bumper crops. The first is fair, and each is known only from April.

### The warden
- The grant is $65 each winter, and what's left is kept.
- A latch costs $24 and a fence $48. Mending costs the share that has worn away. Out of winter, each costs half as much again. Selling returns half of what's left of the winter price.
- A new latch or fence has six points. It loses one each winter, and one for every fourth family that it shuts out, on average, once the week is over. Below three it's worn, and gives way one time in three.
- Berries cost $36, bear whatever the crop, and never wear out. In any season of year 20, an empty clearing is refused as too late, whatever is in the purse, and its panel says "Too late to plant".
- The watch and the trap stay where they're put, through the winter too.
- A week is settled when it begins. Work that I do while the bears walk brings them all in at once, is done at today's price, and counts from the next week played. So the panel offers the jobs and prices that I'd get once they've arrived, such as mending a latch that's still drawn as new.
- If they were walking when I latched, fenced, mended or set the trap at a place that's raided in that week, time stops, and the notice ends "Too late for this week's raid."

### The trap
- There's one trap. It can be set in any season, which moves it from wherever it stood. Outside the village it's refused for that reason, whatever is in the purse. Taking it up is free, with no refund.
- A catch comes before the food or any barrier. It's a failed visit for each of the family, with no raid and no wear, and later families find the place as usual.
- Any family that the trap won't catch visits as if it weren't there, and it stays set. A cub is never caught while it follows a trap-wise mother.
- Caught bears keep their dens while they're over the pass, and end each week there 8 fatter, up to 600, which doesn't count as going without.
- One bear at a time can be wanted, in any season until the verdict, and whether or not the trap is set. That draws no bear to the trap, and lasts until I call it off or want another, or the bear is caught, dies or settles. A wanted cub is caught with its whole family. I can want a bear that can't be caught, and still set the trap.

### Winter
- A bear that was caught at the age of one or two settles before it can be shot or starve, in year 20 too. It costs its points from then on, and its den is free for that winter's births. Older bears and cubs come home, and face the winter as usual.
- A bear that isn't shot starves if it has less than 220 fat, and the rest burn that much. From the age of 12, one in three dies of old age, which costs no points.
- A female of three or more with 100 fat to spare has one or two cubs, but not in two years running. Two cubs in three are female. There are twelve dens, and the fattest mothers get the free ones.
- After the births, a female of three that knows nothing arrives if there are fewer than four bears or no females, and a den is free.

### The screen
- q asks on every page, and after the verdict too. Then y leaves, and n or Esc stays.
- The news has the year's last four lines, but the latest week's first meals and catch are the last to be pushed out, and its warnings of a 25th raid outlast all the rest. The cursor and the notice go to the earliest first meal, or to the catch if there's none. A warning has no notice, and doesn't move the cursor.
- From its 25th raid, a bear's page says "To be shot this winter.", unless it's over the pass for good. If such a bear is caught and will settle, its catch ends "and won't be shot.", in the notice, the news and the year's events.
- A caught bear is away from the week after its catch, though its own page, which looks a week ahead, says "Over the pass" at once. The map and its "!" leave it out. If it will come home, even to be shot, each panel of a place that it knows lists it last, as "away", and otherwise none does. Its habits live on in the family trees until it settles, and are then marked "moved", unless it gave them up.
- From April to October a cub is drawn beside its mother, whether she walks or rests, and a second cub beside the first. It keeps its own den, and is drawn there in winter.
- A panel lists the bears that remember its place best, and counts any that don't fit. In the village, a bear has "trap-wise" in place of its bar, or "may settle" if a catch in the next week played would settle it. Those two marks are given by initials for bears that don't fit, as in "wise AF, settle IJ", unless they're away.
- Every village panel names the wanted bear, as in "Wanted: Ivy", or "Can't catch Ivy" if it's trap-wise or follows a trap-wise mother. Its page says "Wanted for the trap.", or "Wanted, but its mother is trap-wise." if only that stands in the way.
- In October week 4, "may settle" and "Can't catch" go by next year's ages. That's so in year 20 too, except that nobody may then settle.
- A cub that gives a habit up and is taught it again has two rows in the family tree, but counts once among the cubs that it was handed down to.
- A year's events have its catches. They and the winter report tell who settled, and "Lost" counts those. The page of years shows the trouble so far, until the verdict, which mentions moved bears only if there are any. Points and the verdict's raids are written with a comma, as in 1,880.
- The page of bears weighs next week as if that bear went first, so an earlier family may still turn it aside. A cub weighs nothing, since its mother decides.
