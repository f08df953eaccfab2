# Notes

## Rules that must always hold
1. A recipe is only accepted if it finds exactly the values and items that I marked, in every sample,
   and none of them is out of place.
2. A notice with a missing anchor or two competing values is set aside, and never guessed at.
3. Each value of a record or an item is an exact span of its notice, and the one that a plain search
   finds. No record has a value that's out of place.
4. No notice is lost. Each is either one record or in the review pile, and never both. A file that
   can't be read, or a folder that can't be listed, is reported.
5. My samples, my backlog and my earlier results are never changed.
6. A run that was cut short never looks finished.
7. An order is whole or set aside. Where its list's last anchor is a label, that holds even if an item
   begins like the line after the list. Every record has each item between its list's anchors, once
   and in order, and no other notice has any.
8. What I allow for one field or column is added to no other. Only its characters grow, and without
   `--allow`, the recipe and the output are just what the samples teach.
9. A bad `--allow` saves nothing, and leaves my earlier recipe as it was.

## Other rules
These are the ones that neither SPEC.md nor README.md gives.

### Samples
- Samples are UTF-8. Hidden files among them are ignored, and a subfolder is an error.
- {{ begins a mark if some text and = follow on its line, before any other brace, so {{order id=7}} is
  refused for its name. Other braces are ordinary text. A mark's value isn't empty, and ends at the
  first }}. An ordinary one may have several lines, and a sample marks its name just once.
- The first item of the first sample sets the list's columns, and ends where a name comes again. A
  column may have an ordinary field's name.
- `learn` refuses a sample whose own list has two readings. Where two samples' columns or gaps
  disagree, it names both. A *gap* is the text after a column.

### Anchors and labels
- An anchor is the shortest that works of those that reach a line break, a number or a third word, or
  else is all the text that the samples share there. It never includes another marked value, and
  includes part of a word only if nothing else works.
- A value that starts or ends every sample is anchored to that edge of the notice. Any other needs
  fixed text that sets it apart, so the middle line of an address can't be learned by itself.
- Padding is only learned if it reproduces the samples. Its anchor includes the first space.
- A label with words is preferred, and then one that comes before the value. A label that has a word
  keeps one when it's shortened. If neither anchor is unique but the pair is, there's no label. `learn`
  warns of that, and of a label that's the notice's edge.
- Each of a list's anchors keeps a word of its own, if the samples share a whole one there. A word
  outside markup is its own unless the text between items has that very word, in the same case. If
  either anchor has none, as at the notice's edge, that's the list's only warning.
- An opening stops before a digit of any script, or an item's value, and a word that touches one is
  whole. It's only left out for the `before` anchor if that includes its first word, at that very
  place, in every sample.

### Words and characters
- A word is a run of letters, even one that mixes Korean letters with others. Any other wide letter is
  a word by itself, and a combining mark that follows no letter is in no word. The word of a label or an
  opening has to be one, outside markup, in every sample.
- A tag runs from a < to the next >, with no other < between. It only spans lines if it begins with an
  ASCII letter, /, ! or ?. An entity is &, then ASCII letters, digits or #, and a semicolon.
- A digit in a marked value allows every digit, a capital every ASCII capital, and a non-ASCII
  character every other. A lowercase letter allows all letters and non-ASCII characters. Spaces and
  punctuation are allowed one by one.
- In `--allow`, DEL is a control character, and a byte that isn't UTF-8 counts as a non-ASCII
  character. Its names are checked once the marks have been read, before anything is learned.

### The recipe's file
- It can't be saved among the samples. It only replaces an old recipe or an empty file, so a damaged
  recipe has to be removed first.
- A recipe may lack `padded`, `opening`, `shares_anchor`, `second_label` or `may_split_number`. It then
  has no padding, opening, shared anchor, second label or exemption from `part of a number` there.
- A recipe is refused if a padded anchor doesn't end with a space, a column allows an LF or a CR, or a
  `gap` is empty or has two spaces in a row.

### Reading a notice
- Notices are compared byte for byte, so case, spacing and CR LF line endings all count as layout.
  Nothing is decoded, whether it's HTML or quoted-printable mail. A notice needn't be UTF-8, but it's
  set aside if one of its values isn't.
- One byte-order mark at the start of a sample or a notice isn't part of its text.
- Only an LF ends a line, and a value's line is the one on which it starts. An item's value has no CR
  either.
- A label on either side that begins with an LF or a CR LF is repeated by an indented or quoted copy.
  If a notice has only such a copy, the anchor is missing.
- Two values or two readings of a list compete even if their text is the same, and even if one of them
  has part of a number. Identical items are separate items.
- Each anchor and each gap has its own exemption from `part of a number`.
- A field's neighbour is the one before it in the recipe, and `shares_anchor` marks the second of the
  two, so it means nothing on the first field. A value that's out of place, or isn't UTF-8, still counts
  as found for its neighbour.

### The results
- They can't be inside the backlog. Any folder that `extract` has to create above them is private too.
- Columns are in the order of the first sample's marks, and rows in order of file name. Leading zeros
  are kept, even with `--spreadsheet`. items.csv is written just if the recipe has a list, even when
  there are no records.
- review.csv has a row for each doubtful field, and then one for the list. Of a value's reasons, any
  doubt in finding it comes first, then `out of place`, and then its not being UTF-8. Of a list's, a
  missing anchor or a repeat of `label` comes before a repeat of `second_label`.
- `out of place` quotes the value's line, as far as 200 bytes on each side of the value's start. For a
  list, `competing values` quotes a value of each reading, where they first differ, and `no value fits`
  quotes where the reading that covers the most text stopped, even partway through a gap.
- A link, a pipe or a file that can't be read gets a row in review.csv, but no copy. A subfolder that
  can't be listed, or is moved or removed before its turn, gets one row for all its notices. The run goes
  on. If the backlog itself can't be listed, the run stops with 2, and leaves no results.
- Each folder is listed when its turn comes, so a notice that arrives during a run may or may not be
  included. What's moved into a folder that has been listed is missed in silence, and what's moved the
  other way appears under both names. A new folder that takes a waiting one's name is read. If the old
  one was removed, the new one may be taken for it, and then there's no row.
- A run that's cut short leaves its rows so far in .records.csv.unfinished and .review.csv.unfinished,
  and any items in .items.csv.unfinished.
- If standard output can't be written, the exit code is 2 even where it would have been 1.
