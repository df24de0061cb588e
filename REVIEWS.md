# Reviews

## 2027-01-06, at da01da2
No bug found.

Tried, all on the built program:
- 600 decades (1.2 million commands) beside a separate model of the rules, which took its weather from
  the game. Play was random or planned (all tanks, all moss, never pruning, constant swaps), with
  refused orders and `undo`. Every tree, line of the books, survey figure, flat's list and service record
  agreed, as did the final grain, and every reply fit 80 by 23. The largest flat had 56 grains, the
  longest record had three pages, and six final summaries were cut short.
- 400 more decades, each played again after two `retry`s, with the same reports. The surveys' chances
  were within 3 points of how often each rain came.
- The gaps that README.md names. Surveys gave the next tree exactly in 384 seasons whose dust landed
  as supposed but in another order, and in 182 where the order matched too. The windward side was always
  named in a year's first two forecasts, so a survey after "Little or no dust" gave nothing away. In 60
  decades spent moving a moss back and forth, every record fit its pages.
- Seeds at and past both limits, huge and negative grain and page numbers, tabs, CRLF, NUL, bytes that
  aren't UTF-8, a line of 200 MB, commands after the decade, and piping the game into itself.

For the owner to decide (none is a bug):
- A flat with more than 22 grains comes in pages, which the ticket didn't ask for (seed 5, 13 `next`s,
  `grain E`). No grain was missed or repeated. This is the open question in NOTES.md.
- Nothing is saved, as README.md says. `retry`, `quit` and the end of input (a stray Ctrl-D) each
  discard a decade without asking, even in its last season, and `undo` can't take back a `retry`.
- `grain AB` and `grain J x` are answered "Say which grain, and perhaps which page, as in: grain 12 2",
  which doesn't say that a flat's letter will do.

## 2027-01-06, at 7aa2eee
No bug found.

Tried, all on the built program, and where the review above didn't look:
- 1,040 decades on 200 seeds (idle, random, planned, or steered by surveys), checked from the screens.
  Each of 165,000 letters had a topic true of its writer and came in order of urgency, and all 75
  wordings were seen. All 30,000 receipts were right, and `undo` brought back the same report after each.
  The final counts by species and the verdicts were right, and no play changed a seed's weather.
- Playing the fig's manual by typed orders gave exactly the fig's count on all 200 seeds.
- A search through 65,000 decades on seeds 2, 5 and 7 for the highest score, longest career, and widest
  books and flat. It reached the top verdict on each seed, a grain with 21 flowerings and 39 tenancies,
  and 134 loose grains. Nothing panicked, and every reply fit 80 by 23. So did the 50-grain surveys and
  every page of every record in the twelve most extreme decades.
- A real terminal: pasted commands, an arrow key, resizing, stopping and resuming, Ctrl-D within a line,
  Ctrl-C and a hangup. Also two minutes idle, a stalled reader and input that doesn't block. Unreadable
  input and a full output device each end the game with a message and a failing exit code.
- 50 games without a seed, each of which was repeated exactly by the seed that it showed.

For the owner to decide (neither is a bug, and the three above still stand):
- `quit` repeats the seed, but Ctrl-C and Ctrl-D don't. A player who gave no seed and leaves that way
  has to scroll back to the opening notice to have the same decade again.
- `species` and the receipts use full names, but `house` takes only the short ones. `house tank bromeliad B`
  gets "Say who and where, as in: house wisp B", and `house cushion B` gets "No such species has applied",
  with a list of the short names.
