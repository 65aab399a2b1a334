# Notes

## Open questions
None.

## Rules that must always hold
1. The German is correct: every article, ending, pronoun and comma.
2. The verbs land in proper order, innermost clause first, and nothing gives the main verb away before the last word.
3. Each verb's dash is one unbroken line, from its bed through every noun of its clause to the heap just ahead of the period.
4. On its way back along a lane, a verb touches no noun. A loop that would touch one, or all but, is made smaller, or left out if there's only about 3 mm of room for it. A noun is its whole figure, painted or not, and the gap is the bare paper between the two inks. A loop gives way only if that gap would be under 1 mm. That may change how the washes and sound words fall, but never the sentence, the paper or the layers.
5. A color appears along a route only after its owner has been hit. So where routes cross or run together, smears, splashes and puddles skip over any whose verb hasn't hit their owner. A route may still cross a stain or a bit, in a color that its verb hasn't picked up. With `--pens`, a noun's color is its marker alone or its mix, so a marker can come earlier as half of another noun's mix.
6. A verb arrives wearing a bit of everything that it hit, and of nothing else.
7. The drawing can really be plotted: only pen strokes, all on the paper, with one layer for each pen.
8. The sentence can be read: each noun stands above its word, the English is underneath, and no verb runs over the words, on the street or on a nightshirt.
9. Each color has one owner. No noun appears twice, which is why the 24 nouns allow ten nested clauses at most, and no two nouns get the same marker alone, or the same mix.
10. A mix's two markers draw exactly the same strokes for their noun, so that neither shows alone and passes for another noun's color.
11. With `--pens`, the drawing uses only those markers and the two fineliners, each loaded once. No noun is painted with a white marker, alone or in a mix.
12. `--list` tells the truth about the drawing. With `--out`, the SVG is saved first, so nothing is listed if it can't be saved.
13. The noun that `--subject` names is the main clause's subject.
14. Saving a drawing never changes the file of markers. An `--out` that's the same file is refused once the file has been read, and before its lines are checked.

## Other rules

### The sentence
- A relative clause is always on the last noun of the clause before it, and has a one-word verb in the simple past.
- Without `--subject`, a sentence of up to eight nouns has no two whose usual colors are of one hue.

### The drawing
- Every row of words reads from left to right. The street doubles back by an empty lane.
- A verb sleeps above its clause's opening: "hat", or the relative pronoun.
- The main verb smears the most paint. Those nested three or more deep leave little more than one thin streak, and no stain on their victims, so that the page doesn't turn to mud.
- The verbs in one layer of the heap all land at that layer's left end, so that no line crosses a nightshirt.
- Paint and lines are cut back from the sentence, the nightshirts' letters, the sound words and the stars.
- Glimpses of a verb, stars and sound words are left out where there's no room for them.
- The paper is the smallest from A4 to A1 that takes the drawing at four fifths of its size or more.

### Markers
- Single markers go out first: again and again, the closest pair of an unpainted noun and a free marker. Mixes go out in the same way. Distance is the sum of the squared differences of red, green and blue, from the noun's usual color to the marker's, or to the exact mean of a mix's. A tie goes to the noun that's earlier in the sentence, then to the marker that's earlier in the file. Mixes are compared by their earlier markers, then by their later ones.
- Markers are plotted in order of 3 × red + 6 × green + blue, highest first, and ties as in the file.
- A file of markers is UTF-8, and may start with a byte-order mark. A line is malformed if it isn't UTF-8, or if its name has a tab or another control character, a line separator, a mark that changes the text's direction, U+FFFE, U+FFFF, or a character from U+10FE80 to U+10FEFF. Tabs around a line are ignored as spaces are.
- Names are compared exactly, so "Cyan" doesn't repeat "cyan". Colors are compared by value.
