# Notes

## Open questions
None.

## Rules that must always hold
1. The German is correct: every article, ending, pronoun and comma.
2. The verbs land in proper order, innermost clause first, and nothing gives the main verb away before the last word.
3. Each verb's dash is one unbroken line, from its bed through every noun of its clause to the heap just ahead of the period.
4. A color appears along a route only after its owner has been hit. With `--pens`, a noun's color is its marker alone or its mix, so a marker can come earlier as half of another noun's mix.
5. A verb arrives wearing a bit of everything that it hit, and of nothing else.
6. The drawing can really be plotted: only pen strokes, all on the paper, with one layer for each pen.
7. The sentence can be read: each noun stands above its word, the English is underneath, and no verb runs over the words, on the street or on a nightshirt.
8. No two nouns get the same marker alone, or the same mix.
9. A mix's two markers draw exactly the same strokes for their noun, so that neither shows alone and passes for another noun's color.
10. With `--pens`, the drawing uses only those markers and the two fineliners, each loaded once. `--list` tells the truth about the drawing.
11. The noun that `--subject` names is the main clause's subject, and is in the sentence just once.
12. Without `--subject`, every SVG is byte for byte as it was before there was that option, unless there's a white marker, or a line along a lane would have come within 1 mm of a noun. Such a line changes neither the sentence, the paper nor the layers.
13. Saving a drawing never changes the file of markers.
14. No noun is painted with a white marker, alone or in a mix.
15. On its way back along a lane, a verb touches no noun.

## Other rules
- No noun appears twice, so that each color has one owner. That's why the 24 nouns allow ten nested clauses at most.
- Every row of words reads from left to right. The street doubles back by an empty lane.
- A lane's loop that would touch a noun, or all but, is made smaller, or left out if there's only about 3 mm of room for it. A noun is its whole figure, painted or not, and the gap is the bare paper between the two inks. That drawing's washes and sound words may then fall differently.
- A clause includes those that are nested in it, so the main verb hits every noun.
- The main clause's subject is a person, unless `--subject` names an animal.
- An animal's eating is "gefressen" and not "gegessen", by rule 1. So `--subject` changes that one German verb, on the street and in the heap. Its English is still "eaten".
- `--subject` changes no other word but the nouns that move, and the articles, endings and pronouns that agree with them. Each place keeps its part in the story, and its adjective.
- A verb sleeps above its clause's opening: "hat", or the relative pronoun.
- Each noun has one usual color, and a sentence of up to eight nouns has no two whose usual colors are of one hue. A noun that `--subject` brings in keeps its usual color, and so may share its hue with another.
- A relative clause is always on the last noun of the clause before it, and has a one-word verb in the simple past.
- The main verb smears the most paint. Those nested three or more deep leave little more than one thin streak, and no stain on their victims, so that the page doesn't turn to mud.
- Where routes cross or run together, a smear skips over any whose verb hasn't hit its owner. So do splashes and puddles. A route may still cross a stain or a bit, in a color that its verb hasn't picked up.
- A verb in mid-dash has a question mark on its nightshirt. Its word shows only in the heap.
- The verbs in one layer of the heap all land at that layer's left end, so that no line crosses a nightshirt. A line may therefore end on its verb's neighbor.
- Nested verbs may bury each other's bits in the heap.
- Paint and lines are cut back from the sentence, the nightshirts' letters, the sound words and the stars.
- Glimpses of a verb, stars and sound words are left out where there's no room for them. So is a glimpse whose question mark a route would cross.
- The paper is the smallest from A4 to A1 that takes the drawing at four fifths of its size or more.
- `--pens` changes only which pens draw the strokes, and never the sentence, the paper or the strokes.
- Single markers go out first: again and again, the closest pair of an unpainted noun and a free marker. If they run out, mixes of two go out in the same way, each once. Distance is the sum of the squared differences of red, green and blue, from the noun's usual color to the marker's, or to the exact mean of a mix's.
- A tie goes to the noun that's earlier in the sentence, then to the marker that's earlier in the file. Mixes are compared by their earlier markers, then by their later ones.
- Markers are plotted in order of 3 × red + 6 × green + blue, highest first, and ties as in the file. One that no noun gets has no layer.
- A file of markers is UTF-8, and may start with a byte-order mark. A line is malformed if it isn't UTF-8, or if its name has a tab or another control character, a line separator, a mark that changes the text's direction, U+FFFE, U+FFFF, or a character from U+10FE80 to U+10FEFF. Tabs around a line are ignored as spaces are.
- Names are compared exactly, so "Cyan" doesn't repeat "cyan". Colors are compared by value.
- With `--list` and `--out`, the SVG is saved first, so nothing is listed if it can't be saved.
- `--out` is refused if it's the `--pens` file, even by a hard link. That's checked once the file has been read, and before its lines are.
