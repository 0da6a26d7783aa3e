# Three Phrases Behind

A terminal game. A Margravine and an Admiral are making peace, badly, and you're their interpreter.
Their phrases slide into your memory, which holds three. "Your navy is a true marvel," may end "and I
envy you every sail", or "for no one knows how it floats", so it pays to wait. But a fourth phrase
pushes out the oldest, and silence breeds suspicion.

Get five terms agreed before anyone's temper or suspicion reaches 100. A quarrel takes about two and
a half minutes, and ends with the two transcripts side by side, and what each side believes it signed.

    stet build      # writes tmp/main
    tmp/main        # a quarrel at random
    tmp/main 42     # quarrel number 42

It needs a terminal of at least 80×24.

| Key | What it does |
|-|-|
| f | Pass the phrase on faithfully |
| s | Soften it, which takes longer |
| d | Drop it |
| Space | Begin, or pause and see the rules |
| ← → | Choose the pace, before the talks or in a pause |
| ↑ ↓ | Scroll the transcripts |
| n, r | Play a new quarrel or retry this one, after the talks or in a pause |
| q | Quit |

You can press ahead: each key goes to the oldest phrase that has none yet. A phrase stays in memory
until you begin to say it.

## What's proved
- Memory never holds more than three phrases. They leave in the order they came, one at a time. One
  is forgotten only when a fourth arrives, and it's the oldest.
- A choice goes to the oldest phrase that has none. It's carried out or forgotten with that phrase,
  and never slips onto another.
- Each listener has heard just what was delivered to them, in order. Their temper and suspicion
  depend only on those words, and on how long they were kept waiting. Silence never makes anyone
  angrier or more trusting, and only an insult or a term makes anyone angrier.
- A term is agreed only if both transcripts contain the same version, and it always is if they have
  that version and no other. Nobody is held to a term unless they said it or it was delivered to them.

## What's only tested
- How much each thing moves a meter, when a listener counts as waiting, and the script and its timing.
- That the talks end, that no opening gives its ending away, and that waiting beats guessing or
  leaning on one key. Scripted players check the last on twenty quarrels.
- Gathering the phrases for the report, the verdict and the score.
- The screens and the keys. test/run.stet types into the built program.

## The code
| In src/ | What it has |
|-|-|
| speech, lines, script, floor | What's said, how a quarrel is dealt, and when each phrase arrives |
| interpreter, listener, talks | The memory, the reactions, and the tick that joins them |
| treaty, outcome | The transcripts, what's agreed and the verdict |
| app, view, briefing, stage, portrait, report, main | The screens, the keys and the terminal |
