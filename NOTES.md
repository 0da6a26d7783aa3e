# Notes

## Open questions about the spec
- Does a listener have to accept a term? The spec only says that both transcripts must contain the
  same version. Here that's also enough: a dignitary who hears a demand and stays has accepted it.

## Rules that must always hold
1. A listener reacts only to the words that I delivered, and to how long I kept them waiting. What
   I dropped, forgot or softened away can't upset them.
2. Phrases leave my memory in the order they were said, and none is skipped or passed on twice.
3. I hold three phrases. I forget one only when a fourth arrives, and it's always the oldest.
4. A term is agreed only if both transcripts contain the same version of it.
5. Each phrase gets the key that I pressed for it, even if I was still speaking.
6. An opening never gives its ending away, and waiting for the ending plays better than guessing or
   leaning on one key.
7. The talks always come to an end, even if I do nothing.
