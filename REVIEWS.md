# Reviews

## 2027-01-07, after "Save the trap for the bear that I want"
One small bug, and three things for the owner to decide. Each was seen on the built program, at 80 by 24.

### Bug: a family tree counts one cub as two
**Input.** Run `tmp/main --seed 2143`, and leave the valley alone until August week 1 of year 5, when Juniper teaches her cub Pebble to raid the cider orchard.
1. Fence the cider orchard that week.
2. In September week 4, the news says "Pebble has given up on the cider orchard." Sell the fence.
3. In October week 4, Juniper teaches Pebble again. Press t on the cider orchard.

**Right answer.** Dusk's habit "was handed down to 3 cubs", since only Ivy, Juniper and Pebble ever learned it.

**What it did.** It says "was handed down to 4 cubs". The tree has Pebble twice under Juniper, once as "gave it up" and once with a bar. The two rows are fair, since NOTES.md keeps a faded habit in the record, but the count is wrong.

It's rare, and the score isn't affected. It didn't come up in 1,200 games by the tests' six wardens.

### For the owner to decide
- **Nothing warns that a wanted cub can't be caught when its mother is trap-wise.** In valley 0, set the trap at the inn in August week 4 of year 1, and Alder is caught. Next winter, want her cub Fern and pay $10 to set it there again. Fern's page says "Wanted for the trap." and the panel says "Wanted: Fern", but the trap can catch nobody that year, and Clover raids past it. A wanted bear that's trap-wise itself idles the trap in the same way, though its page does say that it won't be caught. NOTES.md has both rules as open questions. Should the screen warn before the $10 is paid?
- **Wanting a cub spends the $10 on its mother, and the cub can then never be moved.** In valley 0, in the winter of year 2, want Fern and set the trap at the inn. "Alder was caught at the inn's bins, with 1 cub." Fern comes home trap-wise, just as she's old enough to settle. That follows NOTES.md, but it's close to the waste that the ticket complains of, and her page gives no hint of it beforehand.
- **Ctrl-C ends the game without asking,** and a game isn't saved. Only q asks. That's usual in a terminal, but c is now a key on two pages.

### What else was tried, and was right
- The rules in NOTES.md and the ticket, read against the code.
- A whole game in valley 0, with a look at every page in year 20, and at the verdict.
- Wanting a grown bear, a cub and a trap-wise bear, and keeping one wanted through a winter.
- Resizing from 1 by 1 to 400 by 150, q on a tiny screen, keys typed over the help, keys that aren't ASCII, and Ctrl-Z and `fg`.
- The largest seed, bad seeds and arguments, and no terminal.
- About 11,000 more games or parts of games, with barriers left to wear out or bought and sold in summer. None panicked.
