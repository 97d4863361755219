# Notes

## Open questions
- **Is the point in 118.5 punctuation?** If it were, correcting a frequency to 11.85 would keep the
  card's history, and a trainee who typed 1185 would be marked right. So a mark that's part of a
  number counts as part of the answer. The cost is that changing 7-7-0-0 to 7700 starts a card afresh.
- **Should undoing an edit bring a history back?** It doesn't. Changing an answer back is another
  change, so the card starts afresh again. The old reviews are still stored.
- **Does each half of a split phrase get the history?** Yes, for each card whose answer is unchanged.
  From then on the two histories grow apart.

## Rules that must always hold
1. My history stays with a card whose answer is unchanged apart from case and punctuation, and never
   counts toward a card with another answer.
2. A merged history has each of my reviews once, in time order.
3. I have one schedule for a card, however many decks include it, and it's always what the spacing
   rule makes of that card's history, even if I answer while an instructor is editing.
4. Neither cramming nor a merge of duplicates puts a card off for longer than I've shown that I can
   remember it.
5. As an instructor, I'm told of each lesson that now has a card which the class wasn't taught in it,
   and of no other lesson.
6. Only instructors change what's taught, and no other trainee sees or adds to my reviews.
