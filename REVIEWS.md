# Reviews

## 2027-01-07, after "Save the trap for the bear that I want"
One small bug, and three things for the owner to decide. Each was seen on the built program, at 80 by 24.

### Bug: a family tree counts one cub as two
**Input.** Run `tmp/main --seed 2143`, and leave the valley alone until August week 1 of year 5, when Juniper teaches her cub Pebble to raid the cider orchard.
1. Fence the cider orchard that week.
2. In September week 4, the news says "Pebble has given up on the cider orchard." Sell the fence.
3. In October week 4, Juniper teaches Pebble again. Press t on the cider orchard.

**Right answer.** Dusk's habit "was handed down to 3 cubs", since only Ivy, Juniper and Pebble ever learned it.

**What it did.** It says "was handed down to 4 cubs". The tree has Pebble twice under Juniper, once as "gave it up" and once with a bar. The two rows are fair, since NOTES.md keeps a faded habit in the record, but the count is wrong.

It's rare, and the score isn't affected. It didn't come up in 1,200 games by the tests' six wardens.

### For the owner to decide
- **Nothing warns that a wanted cub can't be caught when its mother is trap-wise.** In valley 0, set the trap at the inn in August week 4 of year 1, and Alder is caught. Next winter, want her cub Fern and pay $10 to set it there again. Fern's page says "Wanted for the trap." and the panel says "Wanted: Fern", but the trap can catch nobody that year, and Clover raids past it. A wanted bear that's trap-wise itself idles the trap in the same way, though its page does say that it won't be caught. NOTES.md has both rules as open questions. Should the screen warn before the $10 is paid?
- **Wanting a cub spends the $10 on its mother, and the cub can then never be moved.** In valley 0, in the winter of year 2, want Fern and set the trap at the inn. "Alder was caught at the inn's bins, with 1 cub." Fern comes home trap-wise, just as she's old enough to settle. That follows NOTES.md, but it's close to the waste that the ticket complains of, and her page gives no hint of it beforehand.
- **Ctrl-C ends the game without asking,** and a game isn't saved. Only q asks. That's usual in a terminal, but c is now a key on two pages.

### What else was tried, and was right
- The rules in NOTES.md and the ticket, read against the code.
- A whole game in valley 0, with a look at every page in year 20, and at the verdict.
- Wanting a grown bear, a cub and a trap-wise bear, and keeping one wanted through a winter.
- Resizing from 1 by 1 to 400 by 150, q on a tiny screen, keys typed over the help, keys that aren't ASCII, and Ctrl-Z and `fg`.
- The largest seed, bad seeds and arguments, and no terminal.
- About 11,000 more games or parts of games, with barriers left to wear out or bought and sold in summer. None panicked.

## 2027-01-07, a second look
No new bug, and four more things for the owner to decide. Each was seen on the built program, at 80 by 24. The code hasn't changed, so the bug and the questions above still stand.

### For the owner to decide
- **A bear can be condemned without a word on the screen.** Leave valley 0 alone until September week 1 of year 19, when Heather makes his 25th raid. Four other raids push "The village will have Heather shot" out of the news before it's drawn. His page doesn't say it, nor does the page of years, and the only sign is a 25 in the list of bears. He's two, so wanting him and setting the trap at the campsite that week saves him, for 3 points and not 25. In 600 games by the tests' wardens, 682 of 9,562 such warnings were never shown. NOTES.md protects only first meals and catches. Should it protect this line too?
- **A slip of the finger can't be undone while time runs.** In valley 0, latch the inn, press s, and then x. The latch is sold for $12, and about half a second later the next week clears the notice and u says "There's nothing to undo." Alder raids the inn, and a new latch costs $36. That follows NOTES.md, but x is next to c. Should a sale stop time?
- **The map can show a cub far from its mother.** Leave valley 66 alone until August week 1 of year 8. Moss and her cub Yarrow rest that week, and are drawn in the dens at opposite ends of the valley, since a cub has its own den from birth. Most games have such a rest, though the dens may be closer. README.md counts "both resting" as together, and the play isn't affected, but it looks like a breach of rule 8.
- **Nothing tells you that a latch has worn away altogether.** In valley 0, latch the inn in the first winter, and leave it. Year 5's winter report says "Worn: Inn." In year 6 the latch is gone, and the report doesn't mention the inn. Only the map and the panel show it.

### What else was tried
All of this was right, but for one blemish: on a 16-color terminal, the empty dens are gray on gray from April to October.
- Every page of the most extreme of 3,000 games: 57 bears, with names such as "Alder 2", a habit handed down six generations, and a bear that knows 17 places. No text was cut off.
- A verdict with no bears left. None of those games ended so, and it was forced in a scratch copy.
- A click on a list, Down and c in one burst, and a paste that holds the game's keys, which is ignored.
- NO_COLOR, TERM=dumb and the C locale.
- SIGTERM, SIGINT, closing the terminal, and redirecting only the input or only the output.
- 260 changes to the trap in year 20, and undoing them all, which took 22 MB. The fast pace keeps up in year 20, at 240 by 65 too.
