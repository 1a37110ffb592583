# Counting words
The program reads some text, and reports on it.

```python
<<file: count.py>>=
<<imports>>

def main():
    <<read input>>
    <<report>>

main()
```

## A total
<!-- step: total -->
The report is the part that we care about, so it comes first.

```python
<<report>>=
print(len(words), "words")
```

The words come from standard input.

```python
<<read input>>=
words = sys.stdin.read().split()
```

```python
<<imports>>=
import sys
```

## The commonest words
<!-- step: commonest -->
A total doesn't tell us much, so let's replace it.

```python
<<report>>:=
for word, count in Counter(words).most_common(3):
    <<show a word>>
```

```python
<<show a word>>=
print(count, word)
```

That needs one more import.

```python
<<imports>>+=
from collections import Counter
```

As an exercise, find the place for this.

```python
<<ignore case>>=
words = [word.lower() for word in words]
```
