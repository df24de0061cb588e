# Reviews

## 2027-01-06, at da01da2
No bug found.

Tried, all on the built program:
- 600 decades (1.2 million commands) beside a separate model of the rules, which took its weather from
  the game. Play was random or planned (all tanks, all moss, never pruning, constant swaps), with
  refused orders and `undo`. Every tree, line of the books, survey figure, flat's list and service record
  agreed, as did the final grain, and every reply fit 80 by 23. The largest flat had 56 grains, the
  longest record had three pages, and six final summaries were cut short.
- 400 more decades, each played again after two `retry`s, with the same reports. The surveys' chances
  were within 3 points of how often each rain came.
- The gaps that README.md names. Surveys gave the next tree exactly in 384 seasons whose dust landed
  as supposed but in another order, and in 182 where the order matched too. The windward side was always
  named in a year's first two forecasts, so a survey after "Little or no dust" gave nothing away. In 60
  decades spent moving a moss back and forth, every record fit its pages.
- Seeds at and past both limits, huge and negative grain and page numbers, tabs, CRLF, NUL, bytes that
  aren't UTF-8, a line of 200 MB, commands after the decade, and piping the game into itself.

For the owner to decide (none is a bug):
- A flat with more than 22 grains comes in pages, which the ticket didn't ask for (seed 5, 13 `next`s,
  `grain E`). No grain was missed or repeated. This is the open question in NOTES.md.
- Nothing is saved, as README.md says. `retry`, `quit` and the end of input (a stray Ctrl-D) each
  discard a decade without asking, even in its last season, and `undo` can't take back a `retry`.
- `grain AB` and `grain J x` are answered "Say which grain, and perhaps which page, as in: grain 12 2",
  which doesn't say that a flat's letter will do.
