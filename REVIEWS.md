# Reviews
The bugs and questions in these two reviews have all been dealt with since. NOTES.md has the rules as
they are today.

## 2027-01-09, at 2a13b8d
One small bug, in the wording of the signing. No wrong verdict, score or term was found, and no panic.

### Bug: an answer shows knowledge of words that were dropped
- **Input:** `tmp/main 1`. Press d for "My goats dream of going to sea," and f for "so I am taking
  your flagship." Play the rest as the briefing advises, and soften the first phrase of each
  four-phrase sentence.
- **Right answer:** The Admiral's answer doesn't mention goats, since nothing that reached him did.
  Rule 10 in NOTES.md, a must-hold of the signing's ticket, says "What they say never shows knowledge
  of words that I withheld."
- **What it did:** He answers "No flagship: goats rate a raft." In the report, his transcript has
  "(dropped)" for the opening, and no goat before that answer.

The same ticket asks that an answer make its topic plain, so both have to hold. By their text, most
other demands also leave their topic to the opening, as in "so hand her over by Friday."

### For the owner to decide
NOTES.md names both of these gaps.
1. **A toast can pass over a term that's agreed in full.** In quarrel 10, play four rounds as advised,
   and the signing f, f, f, f, s. It's "A lasting peace", and the report says that the Margravine
   believes "Vorn takes half the catch", "✓ agreed". Yet she puts a brave face on one bay. With s five
   times, three terms are agreed in full, and both drink to the end of the meeting, as if they'd won
   nothing. The ticket says that they toast what they've "won in full". Is that what's agreed, or
   what they were told?
2. **The briefing's advice can't win about one quarrel in twenty.** In 101 of quarrels 0 to 1999, such
   as 22, 31 and 38, waiting for each ending's label and following the advice gave no lasting peace,
   with any mix of f and d on the first five answers. NOTES.md says about 4%, and that a player can
   win these by reading a last-round ending as it slides. The game never says so, and a player may
   retry for nothing, now with 200 points at stake. Should the rules give that hint?

### What was tried
- **The built program, in a real 80×24 terminal:** whole quarrels at the brisk and heated paces,
  pausing, retrying, scrolling, resizing the report, holding a key down, and n after quarrel
  4294967295. Also Ctrl-Z, SIGSTOP, SIGTERM, a closed terminal, a paste, invalid bytes, bad numbers
  and no terminal.
- **The ticket's cases 1 to 5** give its toasts, verdicts and scores. Case 6 held on the screen, and
  so did case 7 in one quarrel where f, s and d were never pressed.
- **3,000 quarrels with random slips and delays**, which reached every verdict but "A nice chat".
  Each report fit 80×24, had two whole toasts or none after a walkout, and scrolled to its last phrase.
- **The 200 points:** in quarrels 0 to 1999, with every mix of f and d on the first five answers, a
  lasting peace scored best wherever one could be had.
- **Waiting against guessing:** in quarrels 0 to 499, none of 49 players who guess from an opening's
  label and place ever matched the one who waits, whether both passed on counteroffers or dropped them.

## 2027-01-09, second review, at 3559272
Two more bugs, one in the balance and one in the wording. No wrong arithmetic was found, and no panic.
The bug in the review above is still there.

### Bug 1: a player who never waits often beats one who waits as advised
- **Input:** `tmp/main 31`. Press a key about 0.7 s after each phrase arrives, and never wait for an
  ending. In the four rounds, press d for INSULT and DEMAND, and f for everything else. In the
  signing, press only f.
- **Right answer:** This does worse than waiting for each ending and following the briefing, whatever
  the waiting player does with counteroffers. Rule 6 in NOTES.md says "waiting for the ending plays
  better than guessing or leaning on one key". SPEC.md's game is one of waiting and softening, and
  this player does neither.
- **What it did:** "A lasting peace" with all five terms in full, and a score of 984. Following the
  briefing, and softening the first phrase of each four-phrase sentence, gave "A cold peace": 563
  with counteroffers passed on, and 734 with them dropped.

It isn't rare. These are quarrels 0 to 1999, played by scripts:

| Player | Mean score | Lasting peaces | Quarrels where never waiting scores more |
|-|-|-|-|
| Never waits, as above | 858 | 834 | |
| Waits as advised, and passes on counteroffers | 735 | 901 | 1,305 |
| Waits as advised, and drops counteroffers | 947 | 1,472 | 431 |

Rule 6 compares "players who treat counteroffers alike". This player is never given one, so both
ways are shown. With its keys tuned for each round, a player who never waits gets 1,559 lasting
peaces, which is more than either. Waiting can still do best, but not as the briefing teaches it: a
tuned player who waits for the labels, and drops some demands on purpose, got all 2,000.

### Bug 2: on the advised play, the Admiral knows words that were softened away
- **Input:** `tmp/main 5`, played as the briefing advises. For the sea's name, that's s for the three
  openings and f for the demand. Pass on every answer.
- **Right answer:** His answer doesn't show that he knows the sea is to be named after her. All he
  heard was "I turn to the name of the sea, which our maps dispute, at some cost in ink, so reprint
  every chart by May." Only the withheld "The sea should be named after me," gave the new name.
  Rule 10 says "What they say never shows knowledge of words that I withheld."
- **What it did:** He answers "Aye, the Ottilie Sea, poor thing."

The advised play gets this answer in 371 of quarrels 0 to 1999. Unlike the bug in the review above,
it needs no slip and no dropped phrase, and what leaks is the version and not the topic. README.md
owns up only to a topic that was dropped.

### For the owner to decide
1. **Two sentences that are heard as one can agree a term that the listener never heard of.** NOTES.md
   calls this kind of broken sentence free. In quarrel 12, soften "Your bridge toll is piracy," and
   drop the rest of that sentence. Drop both openings of his next one, and pass on its demand. She
   hears "I turn to the bridge toll, so take off the top third.", which is a clear demand about the
   toll. She answers "Yes, saw a third off my mountain.", and the mountain is "✓ agreed". This is the
   first review's bug, and here it also decides the treaty. Should a demand count as heard when no
   word of its topic arrived?
2. **"A nice chat" contradicts its own toasts.** In quarrel 0, play as advised, but drop each demand
   both times. The report says "Each goes home sure of having won". On the next two lines, both drink
   to the end of the meeting, which the ticket keeps for someone who has won nothing. It belongs
   with the open question in NOTES.md.

### What was tried
- **The built program, in a real 80×24 terminal,** played by a script that reads the screen: each
  input above, and then a retry at another pace in the same run, as far as its report.
- **Better players than the first review's:** a search over the keys for each round, label and place
  in a sentence, endings included, both for players who wait and for those who don't.
- **The wording:** each demand's softened openings and ending against its answers, and the remarks,
  toasts and verdicts' lines against what their speaker or subject could know.
- **Other terminals and keys:** NO_COLOR, TERM=dumb, TERM=vt100 in the C locale, 250×70, piped input
  and output, Tab, Enter, Esc, Alt-d, Ctrl-S, Ctrl-D, F1, and three keys at once after an overflow.
- **slow/every_quarrel.stet** passes: all 3,538,944 quarrels can end in a lasting peace.
