# Notes

## Open questions
SPEC.md leaves these open. Each says what the package does for now.
- **What notation do documents use?** The spec shows only `<<read input>>`. Documents are Markdown, with one chunk to a fenced block. noweb's files, where `@` ends a chunk, are refused.
- **Should an empty line be indented too?** The spec says "every line", so it is, though that leaves trailing spaces that a linter may dislike.
- **May a reference share its line with other code?** No. `f(<<arguments>>)` is copied as it stands, because `(a<<8)|(b>>8)` looks just the same. A chunk that's only mentioned in that way is listed as unused.
- **Which chunks are roots?** Those named `file: PATH`. If every chunk that nothing refers to were a root, none could be unused.
- **Where does an addition go that's written before its chunk's definition?** After the definition, like any other addition. The definition has to come before that step ends.

## Rules that must always hold
1. Every line of an inserted chunk gets the indentation of its reference, and is otherwise as I wrote it.
2. My additions come out in the order that I wrote them, and only a replacement removes any.
3. The version for a step never includes anything that I wrote in a later step.
4. Chunks that include each other are refused, and I'm told the whole circle.
5. Every output line leads back to the line of the document that it came from.
6. Code is never left out silently: a chunk is in a file, or was replaced, or is listed as unused or undefined, or the document is refused.
7. A document can't name a file outside the folder that I write to.
