# Reviews

## 2027-01-09, of 1084c4d

### What was tried
All of it went through a caller that isn't committed.
- 60,000 random books with odd fences, lists, tabs, Unicode spaces and line endings, and 200,000 jumbled documents. None caused a panic.
- 95,000 random edits to those books, with text that resembles the notation. None caused a panic, and unedited files changed nothing.
- `step_files` on 4,900 of them, against building each step alone, with max_bytes at the exact size and one below. All agreed. Awkward step names behaved as documented.
- Edits with a known answer: up to three lines replaced in 18,000 small files with many equal lines, renames and reindenting in real Python files of up to 6,400 lines, and large insertions.
- Rewrites of 100,000 repetitive lines, and folders for up to 4,000 steps. Each took under a second.

### Bugs

**1. Replacing two lines, with an unedited line between them that equals the first, moves code to other blocks. A later step then loses the fix and a line of code, with no warning.**

````markdown
<!-- step: one -->
```
<<file: m.py>>=
move()
<<middle>>
left()
```
```
<<middle>>=
move()
```
<!-- step: two -->
```
<<middle>>:=
jump()
```
````

The step `one` builds `"move()\nmove()\nleft()\n"`. Change its first and last lines, and carry `"start()\nmove()\nright()\n"` back to `at_step("one")`.

- **Right answer:** line 4 becomes `start()`, line 6 becomes `right()`, and `middle` is untouched. The step `two` then builds `start()`, `jump()`, `right()`. NOTES.md says that of two equally short diffs, "one that replaces a line is preferred to one that adds a line and deletes an equal neighbor". Carrying the two edits back one at a time gives this answer too.
- **What it did:** the root became `start()`, `move()`, `<<middle>>`, with its last line deleted, and `middle` became `right()`. The step `two` then builds `start()`, `move()`, `jump()`.

The same edit goes wrong in two other books:
- If the three lines are added by the steps `one`, `two` and `three`, and the latest version is edited, then `one` gains a `move()`, `two` gains `right()`, which was written over a line of `three`, and the block of `three` is left empty. Each block should keep its one line.
- If `middle` is also inserted by a second root, it's refused with `copies_differ`, though neither copy was edited. It should be accepted.

**2. Minor: a no-break space at either end of a marker's line refuses the book.** The input is `"<!-- step: a -->\u{a0}\n"`. It should begin the step `a`, as it does with a plain space, since NOTES.md says that a no-break space "counts as spacing at the ends of a name or a line, and as indentation". It fails with `malformed_step`, for a line that looks right. Likewise, one after a closing fence fails with `unclosed_block`. Headers and references do allow one. If refusing is what's wanted, that line of NOTES.md says too much.

### For the owner to decide
These follow the written rules, but could hurt a user. Each was tried.
1. **Should `carry_back` warn when code moves between steps?** It only checks the version that was edited, so the others can break.
   - Reindenting does it. Let the step `one` have `"class A:\n    def f():\n        pass\n"`, and `two` add `"def g():\n    pass\n"`. Halve the indentation in the latest file, and `f`'s body moves to `two`, so `one` is no longer valid Python. In Python's calendar.py, with a step for each `def` or `class`, 11 of 76 blocks got the wrong lines. README.md's limits don't mention this.
   - So does deleting the first of two functions that both begin with `@test`. The first one's step is left with a bare `@test`.
   - So does a diff of over 500 lines, if few lines are unique. Take 20 steps that each add 100 rows, drawn from 50 values. Inserting 400 more such rows in the first block and fixing one in the last changes just those two. With 600, all 20 were rewritten, and the last grew to 712 lines.
2. **Should a file from older prose be refused?** The steps' folders make that mistake easy. Fix one line in `one/m.py` and another in `two/m.py`, and carry them back in turn, parsing in between. The second call undoes the first fix.
3. **Should a chunk that a pair of bare fences cuts short be refused?** A JavaScript comment that holds two ` ``` ` lines, indented by two spaces, ends its chunk there. The rest is lost, and nothing is listed as unused, despite rule 6. Indented code under a label is lost in the same way.
4. **Should a reference that shares its line be listed?** `<<a>>  # again` is copied as code, and nothing is said if `a` is used elsewhere.
5. **Should a marker in indented code begin a step?** Showing `<!-- step: name -->` that way moves the blocks after it into a step `name`.
6. **Which names may a step's folder have?** `Part 1: setup` fails the whole call. But `.git`, `What next?` (which Windows can't write), a name of 300 bytes, and both `é` and `É` (one folder on some disks) are accepted. The step `io/more` puts its files inside the folder of the earlier step `io`.
7. **Should max_bytes limit the number of files?** A book of 81 KB, with 100 empty roots and 4,000 steps, gives 400,000 files with a limit of 0 bytes.

## 2027-01-09, of d5a7bfa
The code hasn't changed since the review above, so its two bugs are still there.

### What was tried
All of it went through callers that aren't committed.
- Edits with a known answer that add or delete lines and whole functions: 40,000 in books with a step for each function, and 30,000 beside shared and indented chunks. Renames and pastes of thousands of lines around shared chunks all landed rightly.
- 277 real Markdown files, none of which was refused, and about 50 odd headers, labels, fences and markers.
- README.md's three programs, in a project that adds the package, on a guide with a byte order mark and CR LF. They work as shown.
- Reversing and shuffling a file of 200,000 lines, carrying edits back to 200,000 steps, 50,000 documents or 50,000 roots, and prose with a line of 20 MB. The slowest took about two seconds, and nothing panicked.

### Bugs

**1. A function that's added right above a chunk lands inside it, if both begin with the same line. A later step can then lose it with no warning, and if the chunk is shared, the edit is wrongly refused.** That line may be a decorator, `/**` or a blank one.

````markdown
<!-- step: one -->
```
<<file: a.py>>=
import x
<<helper>>
```
```
<<helper>>=
@cache
def old(): pass
```
<!-- step: two -->
```
<<helper>>:=
def later(): pass
```
````

The step `one` builds `"import x\n@cache\ndef old(): pass\n"`. Add two lines below the import, and carry `"import x\n@cache\ndef new(): pass\n@cache\ndef old(): pass\n"` back to `at_step("one")`.

- **Right answer:** the two lines go after line 4, and `helper` is untouched, so the step `two` has `new` as well. README.md says that "a line that you add at the top of a chunk goes at the end of what comes before it". That's what happens if `new` has no decorator.
- **What it did:** both lines went into `helper`, at its top. The step `two` then builds `"import x\ndef later(): pass\n"`, without `new`.

The ticket let ties be settled in any fixed way, but this one also refuses edits that are valid:
- Give the step `one` a second root, `b.py`, which is just `<<helper>>`. The same edit is refused with `copies_differ`, though both copies are there byte for byte, and aren't next to each other. It should be accepted. So should deleting `new` again, from the book that has it after line 4, which is refused in the same way.
- Let the root `m.py` be `def main():`, `    read()` and `    <<rest>>`, and `rest` be a blank line and `write()`. Then `"def main():\n    read()\n\ndef save():\n\n    write()\n"` is refused with `missing_indent` at line 4. The two new lines should go after `    read()`, where they need no indentation.

In books with a shared chunk, whose functions all begin with `/**` or all with a blank line, about one in five additions or deletions of one function was refused. Each had a right answer. None was refused where the functions' first lines differed.

**2. Minor: a marker that's mentioned between backticks refuses the book, if a span of code from the line above ends on its line.** Wrapping a paragraph can do that. The input is:

```text
Run `make
all`, then write `<!-- step: name -->`.
```

It should be accepted with no steps, as it is on one line, since NOTES.md allows a marker that's "mentioned at the start of a span in backticks". It fails with `malformed_step` at line 2. So does a mention after a span that shows a backtick. The reverse happens too: with the second line as ``all`<!-- step: two --> and `ls`.``, the marker is outside every span and should be refused, but it's ignored.

### For the owner to decide
These follow the written rules, but could hurt a user. Each was tried.
1. **Should a replacement always win a tie?** Let the step `one` have `"void f() {\n  a();\n}\n"`, and `two` add `"void g() {\n  b();\n}\n"`. In the latest file, add `c();` inside `f`, and delete `g`. The `}` of `f` moves to `two`, so `one` no longer compiles. Each edit alone lands rightly. The earlier review's first bug relies on this same rule of NOTES.md, so try both when it's fixed.
2. **Should lines that are added below a shared chunk's last line stay in it, if every copy has them?** Wrap its last line, `f(1, 2)`, onto two lines in each copy. The chunk gets `f(1,`, and each parent gets `2)`. A later step's addition to the chunk then comes between the two halves.
3. **Should old and new lines pair off across blocks?** Let a root be `debug()` and `<<s>>`, and `s` be `old(1)`. Delete the first line and change the second to `old(2)`. That moves into the root, and `s` is left empty, so a later step that replaces `s` has both the old code and the new.
4. **Should more kinds of misplaced header be refused?** An addition is dropped with no warning, and isn't listed as unused, if its header is:
   - a label in a heading that's underlined with `---`, though the same heading with `##` is refused, and rule 8 makes no such exception
   - in a comment such as `{# <<a>>+= #}`, though `/* <<a>>+= */` is refused
   - on the fence's line, as in `py title="<<a>>+="`.
5. **Should a fence after `*` or `-` interrupt a block?** A JSDoc comment that has the line `` * ```js`` makes its block "never closed", even if the block is only an illustration. So does a `diff` block that removes a fence. Markdown takes both for code, and the message doesn't say that a longer fence would help.
