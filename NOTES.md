# Notes
Times are for the brisk pace. The stately and heated paces stretch or shrink them all alike.

## Rules that must always hold
1. A listener reacts only to the words that I delivered, and to how long I kept them waiting. What
   I dropped, forgot or softened away can't upset them.
2. Phrases leave my memory in the order they were said, and none is skipped or passed on twice.
3. I hold three phrases. I forget one only when a fourth arrives, and it's always the oldest.
4. A term is agreed only if it's the latest version in both transcripts.
5. A key that I press for a phrase never lands on a later one, even if I was still speaking. When a
   phrase is forgotten without a key, no phrase is marked for 0.3 s, and the first key in that time
   is lost with it. Any other key goes to the next phrase.
6. An opening never gives its ending away. Over many quarrels, waiting for the ending plays better
   than never waiting, guessing or leaning on one key, between players who treat counteroffers
   alike. A lucky guess may win a single quarrel.
7. The talks always come to an end, even if I do nothing.
8. In every quarrel, some way of playing earns a lasting peace, with no key pressed sooner than 0.7 s
   after its phrase arrives.
9. A listener's mood follows the rules under "The meters", for whatever mix of faithful, softened
   and missing phrases they're given.
10. A dignitary answers only a term that reached them, and repeats a demand just when no answer to it
    reached them. What they say never shows knowledge of words that I withheld.
11. A toast changes no meter, term, verdict or score, and is in neither transcript.
12. A lasting peace needs all five terms, with every meter under 50. It earns 200 more points, and no
    other verdict does. The rules page says what it needs and earns.
13. The report and the rules page fit 80×24.

## Other rules that a player would notice

### The four rounds
- Each round has four sentences, and is faster than the last. In the last, a sentence has four
  phrases, so its first must be dealt with before its ending is labeled. The rules page says so, and
  that an ending can be read as it slides.
- Five of the eight jests are demands, each on its own topic. Each side makes two or three, and
  either side may be the one with three.
- Softening a demand delivers its lesser version. Either way, its ending makes the topic and version
  plain by itself, and the demand counts as heard whenever that ending is delivered.
- Each side's four pieces of praise include two insults, a third if their temper is 40 or more as
  they begin its ending, and a fourth at 65. So a number repeats a quarrel's openings, but how it's
  played can change the endings.
- In about 4% of quarrels, a player who always softens the first phrase of a four-phrase sentence
  can't earn a lasting peace, whichever answers they then pass on or drop. They have to pass on all
  of a last-round joke or compliment, by reading its ending as it slides or remembering it from an
  earlier try. In about one quarrel in 10,000, waiting to read it costs just too much suspicion, so
  a lasting peace takes a retry with the endings known.

### Keys and time
- A key may come at any moment, but a delivery takes time to say: 1.1 s for a faithful phrase, and
  2 s for a softened one. It's heard as it begins, and the next one waits for it.
- A key does nothing if every phrase in memory already has one. Capitals work too.
- A forgotten phrase is named on the screen until the next phrase arrives.
- The talks wait during a pause, while the program is suspended and while the terminal is too small.
- A new quarrel is the one with the next number, and after 4294967295 comes 0. Nothing is saved.

### The meters
- A listener starts with temper 30 and suspicion 10, and both meters stop at 0 and 100.
- A listener waits while the other side has the floor and the interpreter says nothing. After 3.5 s
  of that since they last heard anything, suspicion rises by 2 a second.
- Faithful praise or joking raises the stakes of an ending, and softened openings lower them. Here F
  and S count the faithful and the softened openings that the listener has heard in this sentence,
  each up to 3.

  | They hear | Temper | Suspicion |
  |-|-|-|
  | A faithful opening | 0 | 0 |
  | A softened opening | 0 | 3 |
  | A compliment | -2 - 4F | -3F |
  | An insult | 24 + 6F - 2S | -20 |
  | A punchline | -3F | -5F, or 8 if F is 0 |
  | A demand | 18 + 7F - 4S | -6 |
  | A softened demand, whatever led up to it | 2 | 0 |
  | Any other softened ending | 0 | 9 + 7F - 4S, with S up to 2 |
  | Their demand granted | -4 | -4 |
  | A counteroffer | 8 | 0 |
  | The lesser version accepted, which they never asked for | 8 | 12 |
  | A softened answer | 0 | 9 |
  | A repeated demand that they've heard in full before | 8 | 0 |
  | Any other repeated demand | 18 | -6 |
  | A softened repeated demand | 2 | 0 |

- A sentence that's left with no end costs 12 + 7F more suspicion, when its listener hears any part
  of another. Its openings don't count toward that one's ending. The last sentence that they hear is
  free if it has no end, and so is one that loses only middle phrases.
- Words from the middle or end of a sentence that the listener doesn't have open cost 12 more. If
  they leave another with no end, both are paid for, and the remark is on the one with no end.
- "but that is by the way." ends whichever sentence is open, and no other words can.
- A remark on first hearing a full demand promises nothing, since a counteroffer may follow.

### The signing
- It has three parts. Each begins once memory is empty and the interpreter has finished speaking,
  takes its topics in the order they were demanded, and is skipped if it's empty.
  1. **Answers.** Each dignitary answers every demand that they heard. They accept a lesser version.
     They grant a full one, unless their temper is 30 or more as they begin the answer and they've
     made fewer than two counteroffers, passed on or not. Then they counter with the lesser version.
  2. **Insisting.** A demand whose maker has heard no answer to it is repeated in full. Softening that
     delivers the lesser version.
  3. **Last answers.** Each repeated demand that was heard is granted, or accepted if it came softened.
- Everything in it is a whole sentence of one phrase, with the last round's speed and breath. The
  first of each part has its breath too. The heading names the part.
- A softened answer is a courtesy that names the topic but no version. It counts as an answer.
- Every answer is labeled ANSWER, and a repeated demand DEMAND. A counteroffer begins with "No", and
  any other answer with "Yes" or "Aye". While the next key is for an answer, the screen shows the
  full demand that its maker made.
- The progress bar keeps room for the signing from the start, and never goes back. It jumps ahead
  when a part is shorter than it could have been.

### The report
- A transcript has its owner's real words, and whatever was delivered to them, in the signing too. A
  phrase that's still sliding at a walkout is in neither.
- A dignitary who walks out as they hear a term has refused it, whether it came as a demand or an
  answer. A softened answer has no version to refuse. The report lists the other terms as the
  transcripts have them, though nothing is signed.
- A term that's agreed in its lesser version is a compromise. It's marked as one, and counts as
  agreed for every verdict.
- The score is 60 for each compromise and 100 for each other agreed term, less 50 for each
  misunderstood one, plus what's left of the four meters, and rule 12's points. It's never negative,
  and it's 0 after a walkout.
- The four final meters are shown however the talks ended.

### The toasts
- Unless someone walked out, the report has two toasts under the verdict, hers and then his. Each is
  one line with its speaker's title, and makes its topic and version plain. They take no keys or time.
- A dignitary toasts the first of their own demands, in the order they made them, that they've won in
  full. Failing that, they put a brave face on the first that they've won in its lesser version.
  Failing that, they drink to the end of the meeting.
- They've won a demand in full if they heard it granted, and in its lesser version if they heard a
  counteroffer or an acceptance. A softened answer wins them nothing, and nor does a missing one. So a
  toast can pass over a term that the report shows as agreed.
- The line under the verdict fits any toasts, so it never says what either side thinks they've won.
