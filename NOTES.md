# Notes

## Open questions
- **How many clauses may be asked for?** The spec gives no limit, but it does give every color one owner. So no noun appears twice, and the 24 nouns last for 10 nested clauses. More is refused. More nouns would raise the limit.
- **Should the street's words ever run from right to left?** They don't, since that's hard to read. The street doubles back by an empty lane after each row of words.
- **Does a verb's line have to reach that very verb in the heap?** It ends at the left end of the verb's layer, so from three nested clauses on, some lines end on a neighbor. To go further it would have to cross other verbs' words, or be broken. With one verb to a layer (`heap.layer_size`) each line would reach its own, but the heap would be a tower, and could need larger paper.
- **Does every bit have to show in the heap?** The main verb is in front, so its bits show. From three nested clauses on, the other verbs usually bury some of each other's, and with two they rarely do. To show them all, the verbs would have to lie apart.
- **May a route cross a figure that has a color which its verb hasn't picked up?** It does: the stain that another verb left on a noun, or a bit that a verb wears. Cutting that paint away too can wipe out a stain, and the spec wants each color smeared into the next victim.

## Rules that must always hold
1. The German is correct: every article, ending, pronoun and comma.
2. The verbs land in proper order, innermost clause first, and nothing gives the main verb away before the last word.
3. Each verb's dash is one unbroken line, from its bed through every noun of its clause to the heap just ahead of the period.
4. A color appears along a route only after its owner has been hit.
5. A verb arrives wearing a bit of everything that it hit, and of nothing else.
6. The drawing can really be plotted: only pen strokes, all on the paper, with one layer for each ink.
7. The sentence can be read: each noun stands above its word, the English is underneath, and no verb runs over the words, on the street or on a nightshirt.

## Other rules
- A clause includes those that are nested in it, so the main verb hits every noun.
- The main clause's subject is a person, since an animal's eating would be "gefressen" and not "gegessen".
- A verb sleeps above its clause's opening: "hat", or the relative pronoun.
- Each noun always has the same color, and a sentence of up to eight nouns has no two of one hue.
- A relative clause is always on the last noun of the clause before it, and has a one-word verb in the simple past.
- The main verb smears the most paint. Those nested three or more deep leave little more than one thin streak, and no stain on their victims, so that the page doesn't turn to mud.
- Where routes cross or run together, a smear skips over any whose verb hasn't hit its owner. So do splashes and puddles.
- A verb in mid-dash has a question mark on its nightshirt. Its word shows only in the heap.
- The verbs in one layer of the heap all land at that layer's left end, so that no line crosses a nightshirt.
- Paint and lines are cut back from the sentence, the nightshirts' letters, the sound words and the stars.
- Glimpses of a verb, stars and sound words are left out where there's no room for them. So is a glimpse whose question mark a route would cross.
- The paper is the smallest from A4 to A1 that takes the drawing at four fifths of its size or more.
