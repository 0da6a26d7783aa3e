# Three Phrases Behind

This is a terminal game about interpreting a quarrel. A Margravine and an Admiral are making peace,
badly, and each hears only what you pass on. Your job is to get five terms agreed before anyone's
temper or suspicion reaches 100. A quarrel takes about three minutes.

Their phrases slide into your memory, which holds three. "Your navy is a true marvel," may end "and I
envy you every sail", or "for no one knows how it floats", so it pays to wait. But a fourth phrase
pushes out the oldest, and silence breeds suspicion.

## Building and playing
You need the Stet toolchain, and a terminal of at least 80×24.

    stet build      # writes tmp/main
    tmp/main        # plays a quarrel at random
    tmp/main 1      # plays quarrel number 1

Try quarrel 1. It opens on the rules page, and then goes like this.

1. Press Space to begin. The Margravine says "My goats dream of going to sea,".
2. Once that has slid into your memory, press s. The Admiral hears "I turn to my goats,".
3. Her sentence ends "so your flagship goes to my goats.", which is labeled DEMAND. Press f.

The Admiral's temper goes from 30 to 44, and he says "Hmph. A shot across my bows." The Margravine's
meters stay at 30 and 10, since she has heard nothing yet.

| Key | What it does |
|-|-|
| f | Passes the phrase on faithfully. |
| s | Softens it, which takes longer. |
| d | Drops it. |
| Space | Begins, or pauses and shows the rules. |
| ← → | Chooses the stately, brisk or heated pace, before the talks or in a pause. |
| ↑ ↓ | Scrolls the transcripts in the report. |
| n, r | Plays a new quarrel or retries this one, after the talks or in a pause. |
| q | Quits. |

You can press ahead, since each key goes to the oldest phrase that has none yet. A phrase stays in
memory until you begin to say it.

After four rounds comes the signing, where each demand that was heard gets an answer. An angry
dignitary makes a counteroffer. You can pass it on to settle for a compromise, drop it so that the
other side insists, or soften it and leave two different treaties.

The report then shows both transcripts, what each side believes that it signed, your score, and the
first of these verdicts that fits. NOTES.md has the exact rules and amounts.

| Verdict | When you get it |
|-|-|
| The talks collapse | Someone's temper or suspicion reached 100, and they walked out. |
| Two different treaties | The two sides believe different versions of a term. |
| A nice chat | No term was agreed. |
| A treaty with holes in it | A term is in only one side's transcript. |
| A cold peace | All five terms are agreed, but a meter is at 50 or more. |
| A lasting peace | All five are agreed, and every meter is under 50. |

## What's proved
`stet prove` shows that these hold in every quarrel, whatever keys are pressed. None of them relies
on a check at run time.

- **Memory keeps its order.** It holds at most three phrases, skips and repeats none, and forgets only
  the oldest, when a fourth arrives. A key stays with its phrase, and a key that just misses a
  forgotten phrase is lost with it.
- **A listener reacts only to what you delivered, and to how long they waited.** The words that you
  dropped, forgot or softened away never move their meters, though a demand that was dropped can come
  back in the signing.
- **The meters move by just the amounts in NOTES.md,** for words, broken sentences and silence. Only
  an insult or a term makes anyone angrier. Once another sentence is heard, a dropped ending has cost
  at least as much trust as a platitude would have. Someone walks out just when their meter is full.
- **The dignitaries speak by the rules.** They're dealt five demands, two or three each, and choose
  an ending by their own temper. In the signing, whose parts come in order, they answer only what
  reached them, counter as NOTES.md says, and repeat a demand just when they heard no answer.
- **A term is agreed just if it's the latest version in both transcripts,** and nobody walked out as
  they heard it. That's proved of the terms that the report is given. Nobody is held to a term that
  they neither said nor heard.
- **The verdict and the score are right.** They follow the table above and NOTES.md, and a peace needs
  both sides to believe the same on every topic. That a peace has five terms is only tested.
- **A toast gives nothing away.** There are two unless someone walked out, and each is chosen as
  NOTES.md says, from what its speaker has heard.
- **The talks always end,** unless they're left paused, and no tick of them crashes or hangs. Each
  phrase and delivery takes its stated number of ticks, and the report is up just when they've ended.

## What's only tested
The proofs count ticks, and know what kind of phrase is said. They don't cover the clock, the keyboard,
the screen or the wording. `stet test --scripts` checks those, and the rest of this list.

- **Every quarrel allows a lasting peace.** A scripted player who knows the endings wins with each hand
  that a side can be dealt. slow/every_quarrel.stet, which is run by hand, plays all 3,538,944
  quarrels that differ in more than their wording. A player who follows the briefing, reads the last
  round's endings as they slide and retries the signing can win each of quarrels 0 to 1999.
- **Waiting beats guessing.** Over twenty quarrels, it scores more than any habit of one key for each
  label. Dropping every insult and demand collapses each of quarrels 0 to 1999.
- **The deal has the right rounds and insults,** and puts its demands on five topics. It finishes, and
  marks each phrase with its own tone and sentence. It's proved that an opening is built alike for
  either ending, but that the deal gives no other hint is tested on a hundred quarrels.
- **The signing and the toasts take the demands in the order they were made,** and a term that's
  toasted is agreed. Plain models check both, with generated keys.
- **The wording gives nothing away,** and each demand, answer and toast names its version. Tests look
  for key words, and the rest was only read over.
- **The screens show what they're given, and fit 80×24.** No face, meter or remark shows what wasn't
  delivered. Which reaction a listener has to a whole sentence is also only tested.
- **Keys and the clock reach the talks,** in order and at the chosen pace. A key lands on the phrase
  that you saw up to 0.3 s before at the brisk pace, or on none.

## The code
| To find | Look in src/ at |
|-|-|
| What's said, how a quarrel is dealt, and when each phrase arrives | speech, lines, script, floor |
| The last round, and the counteroffer rule | signing |
| The memory, the reactions, and the tick that joins them | interpreter, listener, talks |
| The transcripts, the terms, the verdict, the score and the toasts | treaty, outcome, toasts |
| The screens, the keys and the terminal | app, view, briefing, stage, portrait, report, main |
| A module's longer proofs | the file of the same name in lemmas/ |
