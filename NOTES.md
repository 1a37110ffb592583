# Notes

## Open questions
None. The owner has settled those in REVIEWS.md, and the rules below and in README.md are the answers.

## Rules that must always hold
1. Every line of an inserted chunk gets the indentation of its reference, and is otherwise as I wrote it.
2. My additions come out in the order that I wrote them, and only a replacement removes any.
3. The version for a step never includes anything that I wrote in a later step.
4. Chunks that include each other are refused, and I'm told the whole circle.
5. Every output line leads back to the line of the document that it came from.
6. Code is never left out silently: a chunk is in a file, or was replaced, or is listed as unused or undefined, or the document is refused.
7. A document can't name a file outside the folder that I write to, by a root's path or by a step's name.
8. A fenced block that I labeled as a chunk is never dropped silently, unless it's in a block quote or is a `markdown` example.
9. No two files of an accepted book clash, in one version or across the steps' folders.
10. When my edits are carried back, they land by README.md's rule for ties. The book with the returned documents is accepted, and that version builds exactly the files that I handed in, apart from line endings and the spacing of blank lines. Its other files are as before.
11. Unedited files change nothing, and an edit touches only lines of code in that version's blocks, and their fences' length.
12. The steps' folders have every file of every step, in order, each with the same text and source map as when I build its step alone. Their text together is within my limit on bytes.
13. If a step can't be given, I get no folders. I'm told the earliest such step, with all the detail that building it alone would give.

## Other rules that a user would notice
- Documents are Markdown, with one chunk to a fenced block. noweb's files, where `@` ends a chunk, are refused.
- Only chunks named `file: PATH` are roots. Any other that no root leads to is unused.
- An inserted line is indented even if it's empty, which leaves trailing spaces.
- A reference that shares its line is copied as code, as in `f(<<arguments>>)` or `<<a>>;`, since `(a<<8)|(b>>8)` looks just the same. A chunk that's only mentioned in that way is listed as unused, but nothing is said if it's used elsewhere too.
- An addition that's written before its chunk's definition goes after the definition, like any other. The definition has to come before that step ends, or for an addition that's before every marker, before the first step ends.
- Names are case-sensitive, but spacing doesn't count: `<< read  input >>` is `<<read input>>`. The same goes for a root's path, and for a step's name in its marker. A no-break or other Unicode space counts as spacing at the ends of a name, beside a header or a reference, and as indentation, but inside a name it's part of the name. Beside a marker or a closing fence it isn't spacing, so the marker is refused, and the fence doesn't close its block.
- A name can't be blank, begin with `<`, or hold `<<` or `>>`. A line such as `<<<a>>>` is plain code.
- A root's path is refused if it has a backslash, a colon, a control character, or a part that's empty or only dots and spaces. `<<file::open>>` isn't a root.
- Roots such as `NUL`, `aux.c` and `.git/config` are accepted. A caller checks untrusted books for them, and its own folder for links.
- Clashes are looked for last, in a book that has no other fault. If there are several, the first root that clashes with an earlier one is reported, with the first of those. A root's first header may be an addition.
- Every output line ends with LF, even if the document has CR LF. A document that has a CR alone is refused. An empty chunk leaves no line.
- Tabs and spaces in indentation are copied as they are. The indentation of a block's own fence, as in a list item, is removed first. That's counted in columns, with a tab stop every four, and a tab that reaches past the fence's column is kept.
- A fence counts at any indentation, and inside an HTML comment, which is a way to hide a chunk from readers. A chunk in a block quote is refused.
- Lists and indented code aren't parsed, so a marker that's shown in indented code begins a step.
- A bare fence ends a chunk, unless it's shorter than the chunk's own or four columns further in. If there's a pair of those, the rest of the chunk is taken for prose and an illustration, with no warning.
- A block is refused as never closed if it holds a line such as ` ```c `, whose fence is as long as its own and isn't indented four columns further. That fence may follow a list's marker, such as `*` or `-`. To hold such a line, give the block a longer fence.
- Blank lines may come before a header. A block that's never closed is refused, and so is one whose first line is almost a header, such as `# <<a>>=`, `<<a>> += y`, `<<a>>+` or `<<a>+=`. That goes for a `markdown` block too, unless the line only ends with a header, as the first of those does.
- A block that begins with `<<a>>` and has more lines is refused, since its `=` may have been forgotten. An Erlang bit string is taken for code if it has no letter, as in `<<1, 2>>`, or has `.` or ` = ` after it, as in `<<Size:8>> = Packet`. So `<<phase 1: setup>> = x` is missed as a header.
- A header that's later in a `markdown` block, or in a comment there, is an example.
- A header in the prose is refused if its line has nothing else but markup, as in `### <<a>>+=` or `<!-- <<a>>= -->`. One that's in a sentence or has code after it is only a mention, and so is one between backticks unless it labels a block.
- A label's backticks may be runs of any length, and hold nothing but the header and spacing. A step's marker is never a label. A labeled block is refused even if it's empty, but one that's never closed, or has a mistyped or late header, is refused for that instead. `md` counts as `markdown`.
- An underline may have spacing at its ends, and only one is passed over.
- The quotes on a fence have to be a matching pair, and hold nothing but the header and spacing, so `title="about <<a>>+= here"` is only a mention. If the block has a label too, it's refused at the label.
- A `{# #}` comment only counts on a block's first line, and not on its fence.
- A label above quoted or indented code stays prose, as that code does, so neither is refused.
- A step's marker needs one line to itself. One that shares its line, even with a fence, takes several or is mistyped is refused, unless it's mentioned at the start of a span in backticks. In a fenced block, it's only code.
- A backtick after a backslash opens no span, as in Markdown, but one in an HTML tag or comment may. A comment that begins a line is apart from the paragraphs around it, and so is a fence.
- Where a paragraph ends is judged from its own lines, without following the lists around it, so odd indentation may be read otherwise than Markdown would. A table begins at the line above a row such as `--|--`, whatever its number of cells, or at a line with a `|` at each end.
- A comment is a mistyped marker if it begins with the word `step`, or is one slip away from `step:`. So `<!-- stop: here -->` and `<!-- step through this -->` are refused. `<!-- steps to take -->` is prose, and so is a comment that has `step:` after other words.
- Two documents can't have the same name, and nor can two steps.
- A replacement has to come after its chunk's definition.
- A document that's refused has only one fault reported, and no step can be built from its book.
- A circle refuses each version that has it, even if no file uses it, and no other version. If there are several circles, one is named.
- An undefined reference in an unused chunk is listed, but doesn't stop a build.
- Files and unused chunks are listed in the order of their first blocks. Undefined references are listed chunk by chunk, in that order.
- Where the rule for ties leaves a choice, earlier lines are kept, and the change comes later.
- The rule for ties is followed exactly for up to 1,000 lines that are added or removed, where replacing a line counts as both, and up to about 10,000 tied ones. Past that, the whole file's diff may ignore borders.
- A reference that puts nothing out makes no border.
- Two copies of a chunk have the same edits if they leave it with the same lines. The first copy's are written. If they differ, the chunk that's named is the one whose own blocks would change, and its two files are in the order of `files`, or are the same file.
- The diff knows where the borders are, but not which lines are copies of one chunk. So where copies are next to each other, it may match one's lines with the other's, and the same edits in both are then refused as different.
- A chunk's copies are counted in the built files, so one that a shared chunk inserts is shared too, and a reference in an unused chunk doesn't count.
- A root that another chunk inserts is shared, since its own file is a second copy.
- An edit to a block that comes before every marker returns the first step. No step is returned only if nothing changed, or the book has no steps.
- A blank line can't be written where a reference's indentation has a no-break or other Unicode space, since it wouldn't be blank when it's built.
- A byte order mark in an edited file is code, like any other character.
- A closing fence that's long enough already isn't lengthened, and no fence is ever shortened.
- When edits have several faults, a failure to build comes first. Then come each file's path and CRs, in the order handed in, and then lines and copies, in the order of `files`.
- A step whose name makes an unsafe or clashing path can't have a folder, and no name is rewritten. The other calls accept its book.
- A step's name that has a slash makes nested folders, which may be inside another step's, so long as no files clash. A step with no roots may have any name.
- When a step's folder has several faults, a circle comes first, then undefined references, then the limit on bytes, and then each file's path, in the order of `files`. A clash is reported with the first of the earlier files that it's with.
