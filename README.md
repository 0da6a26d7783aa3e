# Three Phrases Behind

A terminal game. A Margravine and an Admiral are making peace, badly, and you're their interpreter.
Their phrases slide into your memory, which holds three. "Your navy is a true marvel," may end "and I
envy you every sail", or "for no one knows how it floats", so it pays to wait. But a fourth phrase
pushes out the oldest, and silence breeds suspicion.

After four rounds comes the signing, where each demand that was heard gets an answer. An angry
dignitary makes a counteroffer. Pass it on to settle for a compromise, drop it so that the other side
insists, or soften it and leave two different treaties.

Get five terms agreed before anyone's temper or suspicion reaches 100. With every meter under 50,
that's a lasting peace, which earns 200 more points. A quarrel takes about three minutes, and ends
with the two transcripts side by side, and what each side believes it signed. Unless someone walked
out, each also raises a glass to what they've been told that they won.

    stet build      # writes tmp/main
    tmp/main        # a quarrel at random
    tmp/main 42     # quarrel number 42

It needs a terminal of at least 80×24.

| Key | What it does |
|-|-|
| f | Pass the phrase on faithfully |
| s | Soften it, which takes longer |
| d | Drop it |
| Space | Begin, or pause and see the rules |
| ← → | Choose the pace, before the talks or in a pause |
| ↑ ↓ | Scroll the transcripts |
| n, r | Play a new quarrel or retry this one, after the talks or in a pause |
| q | Quit |

You can press ahead: each key goes to the oldest phrase that has none yet. A phrase stays in memory
until you begin to say it. If a phrase is forgotten before it has a key, a key that comes within
0.3 s is lost with it, and after that a key goes to the next phrase. That's at the brisk pace: the
limit is 0.48 s at the stately pace, and 0.21 s at the heated one.

## What's proved
These hold in every quarrel, whatever keys are pressed. Times are for the brisk pace, where the game
ticks every 50 ms. The proofs count those ticks, so the clock, the keyboard and what's drawn are only
tested.

The proofs know what kind of phrase is said, such as an insult or a grant of half the herring, but
don't read its wording. That the wording gives nothing away is only tested.

**The deal**
- A quarrel is dealt five demands, and each side makes two or three of them.

**Memory**
- It never holds more than three phrases. They come and leave in the order they were said, with
  none skipped or repeated. One is forgotten only when a fourth arrives, and it's the oldest.
- A key goes to the oldest phrase that has none. It's carried out or forgotten with that phrase, and
  never slips onto another. If a phrase is forgotten without one, the first key in the next 0.3 s is
  lost with it.

**Listeners and speakers**
- Each listener has heard just what was delivered to them, in order. Their temper and suspicion
  depend only on those words, and on how long they were kept waiting. They wait just while the other
  side has the floor and the interpreter says nothing.
- Words that were dropped, forgotten or softened away don't affect a listener's mood. If two quarrels
  have the same keys and timing, and a listener is given the same words in both, their mood is the
  same while both last. The timing can come to differ in the signing, as when a demand is repeated.
- The meters start where NOTES.md says, and words move them by just its amounts, after any mix of
  faithful, softened and missing phrases. A softened demand adds 2 temper whatever led up to it.
- When words of another sentence follow one with no end, it costs 12 suspicion and 7 for each of its
  faithful openings, up to three, and they don't count toward the new ending. That's at least as much
  as ending it with a platitude would have cost. Words with no beginning cost 12 more.
- Silence is free for 3.5 s, and then costs 2 suspicion a second.
- Only an insult or a term makes anyone angrier. An insult wins back some trust unless it leaves
  another sentence with no end, and a softened opening always costs some, as far as the meter goes.
- A speaker chooses an ending by their own temper, as they begin it.
- Someone walks out just when one of their own meters reaches 100.

**The signing**
- Its three parts come in order, each just when memory is empty and the interpreter has finished
  speaking. Only an empty part is skipped, and the talks don't conclude while one is still to come.
- A dignitary answers only a term that reached them, and repeats a demand just when no answer to it
  reached them. What they have to say in a part doesn't depend on what the other side has heard.
- Whether they grant, counter or accept is as NOTES.md says, by what they heard, their temper as they
  begin, and the counteroffers that they've made, passed on or not.

**The treaty**
- A term is agreed just if it's the latest version in both transcripts, and nobody walked out as they
  heard it. Nobody is held to a term unless they said it or it was delivered to them.
- The transcripts are made from every phrase that reached the interpreter. The outcome lists each
  topic that's in either one, once, with each side's latest version.
- Unless someone walked out, one misunderstood term makes two different treaties. A peace needs both
  sides to believe the same on every topic, and a lasting one needs every meter under 50. The score
  is as NOTES.md gives it, with 60 for a compromise, and 200 more just for a lasting peace.

**The toasts**
- There are two, hers and then his, just when the talks have ended without a walkout.
- Each is to the first of its speaker's demands that they heard granted, or else the first that they
  heard answered with its lesser version, or else to the end of the meeting. So they pass over a
  term if no answer that names its version reached them, even if it's agreed. That they take their
  demands in the order they made them is only tested.
- Which toast they drink doesn't depend on anything that was withheld from them.

**Time**
- Unless they're left paused, the talks always end, whatever is or isn't pressed. No tick of the talks
  crashes or hangs.
- A phrase slides for its round's time. A faithful one takes 1.1 s to say, and a softened one 2 s.
- In play, each tick and each choice counts once. The talks stand still in the briefing or a pause,
  and can always be resumed until they've ended. The report is up just when they've ended, and its
  verdict and score are for those talks.

## What's only tested
- That every quarrel allows a lasting peace. A scripted player who knows the endings wins with each
  hand that a side can be dealt, pressing each key 0.7 s after its phrase arrives, and retrying until
  they've found which counteroffers to drop.
  slow/every_quarrel.stet plays all 3,538,944 quarrels that differ in more than their wording.
- The rest of the deal: that it finishes, its rounds, its insults, the tone that each phrase has, and
  that its demands are on five different topics, which is why a peace has five terms.
- That the signing takes its topics in the order they were demanded. A plain model checks whole
  signings, with generated keys and delays.
- That a demand's ending names its topic and version by itself, as it's said and as it's softened, and
  that an answer names no topic or full version beyond those. That the signing's words and the toasts
  name their version, and that no acceptance or courtesy lets the full one slip. Tests look for key
  words, and the rest of the wording was only read over.
- That a term that's toasted is agreed in that version, which a plain model checks with generated
  keys. That showing the toasts changes nothing is tested too, and the report can only read the talks.
- That the report shows the toasts whole, and that it and the rules fit 80×24. A search for key words
  checks that the line above the toasts doesn't say who has won.
- That each phrase is marked with its own sentence, or with none for "but that is by the way.", and
  that the mark says no more than its text. A plain model checks the four rounds with generated keys.
- Which reaction a listener has to a whole sentence, which picks their face and remark.
- That no opening gives its ending away. It's proved that a sentence is built with the same opening
  for either ending. That the deal gives no hint is tested on a hundred quarrels.
- That waiting beats guessing or leaning on one key. Scripted players check it on twenty quarrels,
  where the one who waits drops every counteroffer, or both pass them all on. Over those twenty, waiting
  also scores more in total than any habit of one key for each label, though a lucky guess can win a
  single quarrel. Dropping every insult and demand collapses each of quarrels 0 to 1999.
- That the briefing's advice can win. A player who follows it, reads the last round's endings as they
  slide and retries the signing can get a lasting peace in each of quarrels 0 to 1999.
- That the screens show the meters, memory, terms and transcripts that they're given, and that no
  face, meter or remark shows what wasn't delivered. So are the labels, the reminder of a demand,
  and that the progress bar never goes back.
- That a key lands on the phrase that the player saw up to 0.3 s before, or on none.
- That each key makes its choice, in order, and that the clock ticks at the chosen pace and waits for a
  suspended program or a small terminal. test/run.stet types into the built program.

None of the game's rules relies on a check at run time.

## The code
| In src/ | What it has |
|-|-|
| speech, lines, script, floor | What's said, how a quarrel is dealt, and when each phrase arrives |
| signing | The last round, which is made from what each side has heard |
| interpreter, listener, talks | The memory, the reactions, and the tick that joins them |
| lemmas/listener | The proof that words move the meters as NOTES.md says |
| lemmas/signing | The proofs of what's said in the signing |
| lemmas/talks | The proof that compares two quarrels |
| treaty, outcome | The transcripts, what's agreed and the verdict |
| toasts | What each dignitary drinks to |
| app, view, briefing, stage, portrait, report, main | The screens, the keys and the terminal |
