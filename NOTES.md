# Notes

## Open questions about the spec
None.

## Rules that must always hold
1. Every place that a bear knows traces to exactly one discovery, its own or one handed down through its mothers.
2. A habit fades only through failed visits, and every one fades it. Time, sleep and being kept away do nothing to it.
3. A bear that goes by memory picks the place with the most remembered reward, less distance and disturbance.
4. I never spend money that I don't have, and a job that's refused costs me nothing.
5. A sound latch or fence always keeps a bear out, and it gets nothing there.
6. A game lasts twenty years, and the same seed and the same decisions give the same game. A job that's undone, pausing, the pace and turning pages make no difference. Nor does whether I act while the bears walk or after they arrive.
7. Whenever a bear is shown walking, the latches, the fences, the watch and the trap are shown as they were when its week began.
8. No bear is caught twice, and a cub is never parted from its mother in its first summer.
9. A bear that's over the pass makes no visit, and neither learns nor forgets anything.
10. If the trap catches nothing, each seed plays as it would without one, apart from what I paid for it.
11. While a bear is wanted, the trap stays set until that bear is caught, unless I take it up.
12. Wanting a bear changes nothing for the bears in a week when no trap is set.
13. A panel says "No bear knows it" only if no bear that's in the valley, or will come home to it, knows the place.
14. While a panel says "Can't catch", nobody is caught in the next week played, if that bear is still wanted.

## Other rules
### Memory
- A first meal is remembered at one and a half times its worth. Each later one adds a quarter of its worth, up to twice its worth, and leaves the reward at no less than its worth.
- A failed visit is one on which the bear eats nothing, whether it was caught or shut out, or the food was gone. A poor meal isn't a failure.
- A failed visit takes a third off the reward, and the place is forgotten if that leaves less than 20.
- A place that's forgotten and found again is a new discovery. The old habit stays in the record, marked as faded.
- A cub follows its mother for its first year. It learns the places where they eat, and shares her failures. If it knows a place already, it keeps the lesson that it had.
- The five founders each know six wild places, and the eldest has raided one set of bins. Those are their own discoveries, dated year 0.

### Foraging
- A bear makes one visit a week, from April to October, never to the same place twice running, and only to places in season. The eldest go first, and of two the same age, the one that was in the valley first.
- Distance is from where the bear was last week, or from its den after a rest or a winter. It's half the columns between them on the smallest map, where a row counts as two columns.
- Disturbance is 30 at bins, 26 at an orchard, 60 more at the warden's post and 25 more within 13 columns of it. A hungry bear counts half of that. Each family that went there earlier in the week adds 10.
- A bear burns 12 fat a week, gains what it eats, and holds from 0 to 600.
- A bear is hungry if it went without last week, or is behind on its fat for the winter.
- A bear wanders one week in twelve, one in three if it's hungry, and whenever nothing that it knows is worth the trouble. It then picks in the same way, with a random scent of up to 45 in place of the reward. If nothing appeals, it rests at its den.
- A place has only so many meals a week. A mother and her cubs take one between them.
- A raid is a meal at bins or an orchard. It counts against the mother, and not her cubs.
- Every game has three failed, four poor, six fair, four good and three bumper crops. The first is fair, and each is known only from April.

### The warden
- The warden can't lose early. Every game runs its twenty years, and ends with a verdict.
- The grant is $65 each winter, and what's left is kept.
- A latch costs $24 and a fence $48. Mending costs the share that has worn away. Out of winter, each costs half as much again. Selling returns half of what's left of the winter price.
- A latch or a fence has six points, and is sound at three or more. It loses one each winter, and one for every fourth family that it shuts out, on average, once the week is over. A worn one gives way one time in three.
- Berries cost $36, and are planted only in winter. They bear from the next year, whatever the crop, and never wear out.
- In any season of year 20, planting an empty clearing is refused, whatever is in the purse, since the berries would never bear. Its panel says "Too late to plant".
- The watch stays where it's put, through the winter too.
- Latches, fences and the trap are sold even in the very last week.
- Anything bought or sold can be undone until time next moves, and so can setting the trap or taking it up.
- A week is settled when it begins. If I build, mend, sell, move my watch, set or take up the trap, or want a bear or call it off while the bears walk, they all arrive at once, and then the work is done, at today's price. It counts from the next week played. Moving the cursor, or a job that's refused, leaves them walking.
- While they walk, the panel offers the jobs and prices that I'd get once they've arrived. So it may offer to mend a latch that's still drawn as new, or to set a trap that's still drawn as set.
- If they were walking when I latched, fenced, mended or set the trap at a place that's raided in that week, the notice ends "Too late for this week's raid."
- Time stops at that notice, at each first meal in the village, at each catch, at a bear's 25th raid, at each winter, and while the map is hidden.

### The trap
- There's one trap. Setting it at bins or an orchard costs $10 in any season, and moves it from wherever it stood. Anywhere else is refused, whatever is in the purse. Taking it up is free, with no refund.
- It stays through the winter, and adds no disturbance.
- With no bear wanted, it catches the first bear to come that has never been caught, and her cubs with her, before the food or any barrier. That's a failed visit for each, with no raid and no wear, and the trap is no longer set. Later families find the place as usual, and count hers as having gone before them.
- A bear that has been caught, even as a cub, is trap-wise for life. She and any cubs that follow her visit as if no trap were there, and it stays set.
- One bear at a time can be wanted. That's free, in any season until the verdict, whether or not the trap is set, and undo doesn't touch it.
- While a bear is wanted, the trap catches only that bear, with its family. The others visit as if no trap were there. Being wanted draws no bear to the trap.
- A wanted cub is caught with its whole family. If its mother is trap-wise, the family passes, the trap stays set, and the cub is still wanted when it goes out alone next year.
- A trap-wise bear can be wanted like any other, and the trap can still be set. It then catches nobody until I call that off or want another, or the bear dies or settles.
- A bear stays wanted through the winter, and when the trap is moved or taken up. That ends when it's caught, dies or settles.
- Caught bears spend the year's remaining weeks over the pass. They keep their dens, and end each week 8 fatter, up to 600, which doesn't count as going without. Neither a catch nor a week away uses any luck.

### Winter
- A bear that was caught at the age of one or two settles over the pass for good, in year 20 too. It's neither shot nor starved, its den is free for that winter's births, and it costs 3 points from then on. Older bears and cubs come home, and face the winter as usual.
- A bear that has made 25 raids in its life is shot. Otherwise, one with less than 220 fat starves, and the rest burn that much. From the age of 12, one in three dies of old age, which costs no points.
- A female of three or more with 100 fat to spare has one or two cubs, but not in two years running. Two cubs in three are female. There are twelve dens, and the fattest mothers get the free ones.
- After the births, a female of three that knows nothing arrives if there are fewer than four bears or no females, and a den is free.

### The screen
- A game isn't saved, so q asks first, on every page and after the verdict too. Then y leaves, and n or Esc stays.
- The news has the year's last four lines, but the latest week's first meals and catch are the last to be pushed out, and its warnings of a 25th raid outlast all the rest. The cursor and the notice go to the earliest first meal, or to the catch if there's none. A warning has no notice, and doesn't move the cursor.
- From its 25th raid, a bear's page says "To be shot this winter.", unless it's over the pass for good. If such a bear is caught and will settle, its catch ends "and won't be shot.", in the notice, the news and the year's events.
- The map and its "!" leave out a bear in its weeks over the pass. Those begin the week after its catch, though its own page, which looks a week ahead, says "Over the pass" at once. Its habits live on in the family trees until it settles, and are then marked "moved", unless it gave them up.
- From April to October a cub is drawn beside its mother, whether she walks or rests, and a second cub beside the first. It keeps its own den, and is drawn there in winter.
- Every place's panel counts a bear that's over the pass and will come home, even to be shot. It's listed after the bears in the valley, with "away" in place of its bar or any mark, and gets no initial if it doesn't fit. One that will settle is left out.
- A village place's panel has "trap-wise" in place of a bear's bar, or "may settle" if a catch in the next week played would settle it. In October week 4 that goes by next year's ages, and in year 20 it then marks nobody. Marked bears that don't fit are given by their initials, as in "wise AF, settle IJ".
- The wanted bear's page says "Wanted for the trap.", and every village place's panel names it, as in "Wanted: Ivy". Like the trap, the name stays on the panel while that bear walks to its catch.
- If the wanted bear is trap-wise, or follows a trap-wise mother, those panels say "Can't catch Ivy" instead. In October week 4 that goes by next year's ages, in year 20 too. While they say so of a cub that isn't trap-wise itself, its page says "Wanted, but its mother is trap-wise." in place of "Wanted for the trap."
- A cub that gives a habit up and is taught it again has two rows in the family tree, but counts once among the cubs that it was handed down to.
- A year's events have its catches. They and the winter report tell who settled, and "Lost" counts those. The verdict mentions moved bears only if there are any. Until then, the page of years shows the trouble so far.
- The verdict writes its points and its raids with a comma, as in 1,880. Money has none.
- No text is cut off at 80 by 24. A place lists the bears that remember it best, and counts any that don't fit.
- The page of bears weighs next week as if that bear went first, so an earlier family may still turn it aside. A cub weighs nothing, since its mother decides.
