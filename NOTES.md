# Notes

## Rules that must always hold
1. Every line of an inserted chunk gets the indentation of its reference, and is otherwise as I wrote it.
2. My additions come out in the order that I wrote them, and only a replacement removes any.
3. The version for a step never includes anything that I wrote in a later step.
4. Chunks that include each other are refused, and I'm told the whole circle.
5. Every output line leads back to the line of the document that it came from.
6. Code is never left out silently: a chunk is in a file, or was replaced, or is listed as unused or undefined, or the document is refused.
7. A document can't name a file outside the folder that I write to, by a root's path or by a step's name.
8. A fenced block that I labeled as a chunk is never dropped silently, unless it's in a block quote or is a `markdown` example.
9. No two files of an accepted book clash, in one version or across the steps' folders.
10. When my edits are carried back, they land by README.md's rule for ties. The book with the returned documents is accepted, and that version builds exactly the files that I handed in, apart from line endings and the spacing of blank lines. Its other files are as before.
11. Unedited files change nothing, and an edit touches only lines of code in that version's blocks, and their fences' length.
12. The steps' folders have every file of every step, in order, each with the same text and source map as when I build its step alone. Their text together is within my limit on bytes.
13. If a step can't be given, I get no folders. I'm told the earliest such step, with all the detail that building it alone would give.

## Other rules that a user would notice
### Reading a document
- **Lines.** A document that has a CR alone is refused. So are noweb's files, where `@` ends a chunk, since a chunk needs a fenced block to itself.
- **Fences.** A fence counts at any indentation, and inside an HTML comment, which is a way to hide a chunk from readers. A chunk in a block quote is refused. So is any block that's never closed, or that holds a line such as ` ```c `, whose fence is as long as its own and isn't indented four columns further.
- **Names.** A name can't be blank, begin with `<`, or hold `<<` or `>>`, so a line such as `<<<a>>>` is plain code. `<<file::open>>` isn't a root. Names are case-sensitive, but spacing doesn't count: `<< read  input >>` is `<<read input>>`. The same goes for a root's path, and for a step's name in its marker. Two documents can't have the same name, and nor can two steps.
- **Unicode spaces.** A no-break or other Unicode space counts as spacing at the ends of a name, beside a header or a reference, and as indentation, but inside a name it's part of the name. Beside a marker or a closing fence it isn't spacing, so the marker is refused, and the fence doesn't close its block.
- **A block's first line.** Blank lines may come before a header. A block is refused if its first line is almost one, such as `<<a>> += y`, `<<a>>+` or `<<a>+=`, or if it's `<<a>>` and more lines follow, since its `=` may have been forgotten. That goes for a `markdown` block too, but there a header that's in a comment or on a later line is an example. `md` always counts as `markdown`. An Erlang bit string is taken for code if it has no letter, as in `<<1, 2>>`, or has `.` or ` = ` after it, as in `<<Size:8>> = Packet`. So `<<phase 1: setup>> = x` is missed as a header.
- **A header outside a block's lines.** One in the prose is refused if its line has nothing else but markup, as in `<!-- <<a>>= -->`. It's only a mention if it has code after it, or is between backticks and labels no block. A label's backticks may be runs of any length, and a fence's quotes have to be a matching pair. Either holds nothing but the header and spacing. A label's block is refused even if it's empty, and a step's marker is never a label. Only one underline is passed over, and it may have spacing at its ends.
- **Markers.** A marker is refused if it shares its line, even with a fence, or takes several, unless it's a mention. In a fenced block, it's only code. A comment is a mistyped marker if it begins with the word `step`, or is one slip away from `step:`. So `<!-- stop: here -->` and `<!-- step through this -->` are refused. `<!-- steps to take -->` is prose, and so is a comment that has `step:` after other words.
- **Spans of code.** A backtick after a backslash opens no span, as in Markdown, but one in an HTML tag or comment may. A comment that begins a line is apart from the paragraphs around it, and so is a fence. Where a paragraph ends is judged from its own lines, without following the lists around it, so odd indentation may be read otherwise than Markdown would. A table begins at the line above a row such as `--|--`, whatever its number of cells, or at a line with a `|` at each end.

### Building files
- **Definitions.** A replacement has to come after its chunk's definition. An addition may be written before it, and then goes after the definition like any other. The definition has to come before that step ends, or for an addition that's before every marker, before the first step ends.
- **Output lines.** Every one ends with LF, even if the document has CR LF. An inserted line is indented even if it's empty, which leaves trailing spaces. An empty chunk leaves no line.
- **Indentation.** Tabs and spaces are copied as they are. The indentation of a block's own fence, as in a list item, is removed first. That's counted in columns, with a tab stop every four, and a tab that reaches past the fence's column is kept.
- **Chunks that no file uses.** A circle among them still refuses each version that has it, and no other version. An undefined reference in one is listed, but doesn't stop a build.
- **Lists.** Files and unused chunks are listed in the order of their first blocks. Undefined references are listed chunk by chunk, in that order. An unused chunk's place is the header of its definition or latest replacement.
- **Folders.** A step's name that has a slash makes nested folders, which may be inside another step's, so long as no files clash. A step with no roots may have any name.

### Carrying edits back
- **Ties.** Where the rule for ties leaves a choice, earlier lines are kept, and the change comes later. A reference that puts nothing out makes no border.
- **Copies.** A chunk's copies are counted in the built files, so one that a shared chunk inserts is shared too, and a reference in an unused chunk doesn't count. Two copies have the same edits if they leave the chunk with the same lines, and the first copy's are written. If they differ, the chunk that's named is the one whose own blocks would change, and its two files are in the order of `files`. The diff doesn't know which lines are copies of one chunk. So where copies are next to each other, it may match one's lines with the other's, and the same edits in both are then refused as different.
- **The step that's returned.** An edit to a block that comes before every marker returns the first step. No step is returned only if nothing changed, or the book has no steps.
- **Writing.** A byte order mark in an edited file is code, like any other character. A closing fence that's long enough already isn't lengthened, and no fence is ever shortened.

### Which fault is reported, where there are several
- **In a book.** Only one is, and no step can be built. A block that's never closed, or has a mistyped or late header, is refused for that before its label, and for its label before a header in quotes. Clashes are looked for last. The first root that clashes with an earlier one is reported, with the first of those, and a root's first header may be an addition.
- **In a version.** If there are several circles, one is named.
- **In a step's folder.** A circle comes first, then undefined references, then the limit on bytes, and then each file's path, in the order of `files`. A clash is reported with the first of the earlier files that it's with.
- **In edits.** A failure to build comes first. Then come each file's path and CRs, in the order handed in, and then lines and copies, in the order of `files`.
