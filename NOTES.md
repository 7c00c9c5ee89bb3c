# Notes

## Open questions about the spec
- **Can the warden lose?** The spec doesn't say. Every game runs its twenty years, and ends with a verdict.
- **What is a failed visit?** One on which the bear eats nothing, whether it was shut out or the food was gone. A poor meal isn't a failure.
- **What if a bear forgets a place and finds it again?** That's a new discovery. The old habit stays in the record, marked as faded.
- **Is a game saved?** The spec doesn't ask for it, so it isn't, and quitting asks first.

## Rules that must always hold
1. Every place that a bear knows traces to exactly one discovery, its own or one handed down through its mothers.
2. A habit fades only through failed visits. Time, sleep and being kept away do nothing to it.
3. A bear that goes by memory picks the place with the most remembered reward, less distance and disturbance.
4. I never spend money that I don't have, and a job that's refused costs me nothing.
5. A sound latch or fence always keeps a bear out.
6. A game lasts twenty years, and the same seed and the same decisions give the same game.
