# Notes

## Open questions about the spec
- Does rule 6 mean every quarrel, or over many? It's taken to mean over many. A search for the best
  player who never waits, with a key for each round, label and place, found none who averages 700 in
  quarrels 0 to 1999. The advised play averages 735 if it settles, and 947 if it insists. But a
  guess can fit one quarrel. A tuned guesser who drops some demands, and so wins them in full, beats
  the advised play that settles in up to half of those quarrels, and one beats the play that insists
  in 141. The amounts below are the owner's, so that stays.

## Rules that must always hold
1. A listener reacts only to the words that I delivered, and to how long I kept them waiting. What
   I dropped, forgot or softened away can't upset them.
2. Phrases leave my memory in the order they were said, and none is skipped or passed on twice.
3. I hold three phrases. I forget one only when a fourth arrives, and it's always the oldest.
4. A term is agreed only if it's the latest version in both transcripts.
5. A key that I press for a phrase never lands on a later one, even if I was still speaking, or if
   the phrase was forgotten a moment (0.3 s at the brisk pace) before.
6. An opening never gives its ending away, and waiting for the ending plays better than never
   waiting, guessing or leaning on one key, between players who treat counteroffers alike.
7. The talks always come to an end, even if I do nothing.
8. In every quarrel, some way of playing earns a lasting peace, with no key pressed sooner than 0.7 s
   after its phrase arrives, at the brisk pace.
9. A listener's mood follows the rules below, for whatever mix of faithful, softened and missing
   phrases they're given.
10. A dignitary answers only a term that reached them, and repeats a demand just when no answer to it
    reached them. What they say never shows knowledge of words that I withheld.
11. A toast changes no meter, term, verdict or score, and is in neither transcript.
12. A lasting peace earns 200 more points, and no other verdict does.
13. The report and the rules fit 80×24.

## Other rules that a player would notice
Times are for the brisk pace. The stately and heated paces stretch or shrink them all alike.
- A quarrel has four rounds of four sentences, each round faster than the last. In the last, a
  sentence has four phrases, so its first must be dealt with before its ending is labeled. Then
  comes the signing.
- Five of the eight jests are demands, each on its own topic. Softening one delivers a lesser term.
  Either way, its ending makes the topic and version plain by itself, and the demand counts as heard
  whenever that ending is delivered.
- Each side makes two or three of the demands, and either side may be the one with three.
- Each side's four pieces of praise include two insults, a third if their temper is 40 or more when
  they reach its ending, and a fourth at 65. So a number repeats a quarrel's openings, but how it's
  played can change the endings.
- "Timed keys" means that a key may come at any moment, and a delivery takes time to say: 1.1 s for a
  faithful phrase, and 2 s for a softened one. It's heard as it begins, and the next one waits for it.
- When a phrase is forgotten without a key, no phrase is marked for 0.3 s. The first key in that time
  is lost with the phrase, and the ones after it count. Any later, a key goes to the next phrase.
- A forgotten phrase is named on the screen until the next phrase arrives.
- A key does nothing if every phrase in memory already has one. Capitals work too.
- A listener waits while the other side has the floor and the interpreter says nothing. After 3.5 s
  of that since they last heard anything, suspicion rises by 2 a second.
- A listener starts with temper 30 and suspicion 10, and both meters stop at 0 and 100.
- Faithful praise or joking raises the stakes of an ending, and softened openings lower them, at a
  small cost in suspicion. Here F and S count the faithful and the softened openings that the listener
  has heard in this sentence, each up to 3.

  | They hear | Temper | Suspicion |
  |-|-|-|
  | A faithful opening | 0 | 0 |
  | A softened opening | 0 | 3 |
  | A compliment | -2 - 4F | -3F |
  | An insult | 24 + 6F - 2S | -20 |
  | A punchline | -3F | -5F, or 8 if F is 0 |
  | A demand | 18 + 7F - 4S | -6 |
  | A softened demand, whatever led up to it | 2 | 0 |
  | Any other softened ending | 0 | 9 + 7F - 4S, with S up to 2 |
  | Their demand granted | -4 | -4 |
  | A counteroffer | 8 | 0 |
  | The lesser version accepted, which they never asked for | 8 | 12 |
  | A softened answer | 0 | 9 |
  | A repeated demand that they've heard in full before | 8 | 0 |
  | Any other repeated demand | 18 | -6 |
  | A softened repeated demand | 2 | 0 |

- A sentence that's left with no end costs 12 + 7F more suspicion, when its listener hears any part
  of another. Its openings don't count toward that one's ending. The last sentence that they hear is
  free if it has no end.
- Words from the middle or end of a sentence that the listener doesn't have open cost 12 more. If
  they leave another with no end, both are paid for, and the remark is on the one with no end.
- "but that is by the way." ends whichever sentence is open, and no other words can. A sentence that
  loses only middle phrases is still whole.
- An insult that's passed on lowers suspicion, since no interpreter would invent it. A sentence that
  it leaves with no end can cost more than it wins back.
- A dignitary who walks out as they hear a term has refused it, whether it came as a demand or an
  answer. A softened answer has no version to refuse. Other terms are still listed as the
  transcripts have them, though nothing is signed.
- A transcript has its owner's real words, and whatever was delivered to them. A phrase that's still
  sliding at a walkout is in neither.
- A term that's agreed in its lesser version is a compromise. It counts as agreed for every verdict.
- The score is 60 for each compromise and 100 for each other agreed term, less 50 for each
  misunderstood one, plus what's left of the four meters, and 200 for a lasting peace. It's never
  negative, and it's 0 after a walkout, when nothing is signed.
- A lasting peace needs all five terms, with every meter under 50. The rules page says so, and what
  it earns.
- A remark on first hearing a full demand promises nothing, since a counteroffer may follow.
- Always softening the first phrase of a four-phrase sentence isn't enough for one in about 4% of
  quarrels, whichever answers are then passed on or dropped. There a player can pass on all of a
  last-round joke or compliment, by reading its ending as it slides or remembering it from an
  earlier try. The rules page says that these sentences are longer than memory, and that an ending
  can be read as it slides. In about one quarrel in 10,000, waiting to read it costs just too much
  suspicion, and it takes a retry with the endings known.
- The talks wait during a pause, while the program is suspended and while the terminal is too small.
- A new quarrel is the one with the next number. Nothing is saved.

### The signing
- It has three parts. Each begins once memory is empty and the interpreter has finished speaking,
  takes its topics in the order they were demanded, and is skipped if it's empty.
  1. **Answers.** Each dignitary answers every demand that they heard. They accept a lesser version.
     They grant a full one, unless their temper is 30 or more as they begin the answer and they've
     made fewer than two counteroffers. Then they counter with the lesser version.
  2. **Insisting.** A demand whose maker has heard no answer to it is repeated in full. Softening that
     delivers the lesser version.
  3. **Last answers.** Each repeated demand that was heard is granted, or accepted if it came softened.
- Everything in it is a whole sentence of one phrase, with the last round's speed and breath. The
  first of each part has its breath too. The heading names the part.
- A counteroffer counts toward its speaker's two whether or not it's passed on.
- A softened answer is a courtesy that names the topic but no version. It counts as an answer.
- An answer or a repeated demand puts its version in the speaker's transcript, and in the listener's
  if it's passed on faithfully.
- Every answer is labeled ANSWER, and a repeated demand DEMAND. A counteroffer begins with "No", and
  any other answer with "Yes" or "Aye". While the next key is for an answer, the screen shows the
  full demand that its maker made.
- The progress bar keeps room for the signing from the start, and never goes back. It jumps ahead
  when a part is shorter than it could have been.
- The report marks each compromise, and shows the four final meters however the talks ended.

### The toasts
- Unless someone walked out, the report has two toasts under the verdict, hers and then his. Each is
  one line with its speaker's title, and makes its topic and version plain. They take no keys or time.
- A dignitary toasts the first of their own demands, in the order they made them, that they've won in
  full. Failing that, they put a brave face on the first that they've won in its lesser version.
  Failing that, they drink to the end of the meeting.
- They've won a demand in full if they heard it granted, and in its lesser version if they heard a
  counteroffer or an acceptance. A softened answer wins them nothing, and nor does a missing one. So a
  toast can pass over a term that the report shows as agreed.
- The line under the verdict fits any toasts, so it never says what either side thinks they've won.
