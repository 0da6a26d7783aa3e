# Reviews

## 2027-01-09, at 2a13b8d
One small bug, in the wording of the signing. No wrong verdict, score or term was found, and no panic.

### Bug: an answer shows knowledge of words that were dropped
- **Input:** `tmp/main 1`. Press d for "My goats dream of going to sea," and f for "so I am taking
  your flagship." Play the rest as the briefing advises, and soften the first phrase of each
  four-phrase sentence.
- **Right answer:** The Admiral's answer doesn't mention goats, since nothing that reached him did.
  Rule 10 in NOTES.md, a must-hold of the signing's ticket, says "What they say never shows knowledge
  of words that I withheld."
- **What it did:** He answers "No flagship: goats rate a raft." In the report, his transcript has
  "(dropped)" for the opening, and no goat before that answer.

The same ticket asks that an answer make its topic plain, so both have to hold. By their text, most
other demands also leave their topic to the opening, as in "so hand her over by Friday."

### For the owner to decide
NOTES.md names both of these gaps.
1. **A toast can pass over a term that's agreed in full.** In quarrel 10, play four rounds as advised,
   and the signing f, f, f, f, s. It's "A lasting peace", and the report says that the Margravine
   believes "Vorn takes half the catch", "✓ agreed". Yet she puts a brave face on one bay. With s five
   times, three terms are agreed in full, and both drink to the end of the meeting, as if they'd won
   nothing. The ticket says that they toast what they've "won in full". Is that what's agreed, or
   what they were told?
2. **The briefing's advice can't win about one quarrel in twenty.** In 101 of quarrels 0 to 1999, such
   as 22, 31 and 38, waiting for each ending's label and following the advice gave no lasting peace,
   with any mix of f and d on the first five answers. NOTES.md says about 4%, and that a player can
   win these by reading a last-round ending as it slides. The game never says so, and a player may
   retry for nothing, now with 200 points at stake. Should the rules give that hint?

### What was tried
- **The built program, in a real 80×24 terminal:** whole quarrels at the brisk and heated paces,
  pausing, retrying, scrolling, resizing the report, holding a key down, and n after quarrel
  4294967295. Also Ctrl-Z, SIGSTOP, SIGTERM, a closed terminal, a paste, invalid bytes, bad numbers
  and no terminal.
- **The ticket's cases 1 to 5** give its toasts, verdicts and scores. Case 6 held on the screen, and
  so did case 7 in one quarrel where f, s and d were never pressed.
- **3,000 quarrels with random slips and delays**, which reached every verdict but "A nice chat".
  Each report fit 80×24, had two whole toasts or none after a walkout, and scrolled to its last phrase.
- **The 200 points:** in quarrels 0 to 1999, with every mix of f and d on the first five answers, a
  lasting peace scored best wherever one could be had.
- **Waiting against guessing:** in quarrels 0 to 499, none of 49 players who guess from an opening's
  label and place ever matched the one who waits, whether both passed on counteroffers or dropped them.
