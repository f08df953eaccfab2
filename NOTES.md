# Notes

## Open questions
- Should `learn` warn of a list whose last anchor has a word of its own, but occurs twice in a sample?
  Rule 1 forbids making it a label, and its text mustn't change, so an item that begins like it can
  still end an order, against rule 7. For now there's no warning, and only the missing `*` shows it.

## Rules that must always hold
1. A recipe is only accepted if it finds exactly the values and items that I marked, in every sample,
   and none of them is out of place.
2. A notice with a missing anchor or two competing values is set aside, and never guessed at.
3. Each value of a record or an item is an exact span of its notice, and the one that a plain search
   finds. No record has a value that's out of place.
4. No notice is lost. Each is either one record or in the review pile, and never both. A file that
   can't be read, or a folder that can't be listed, is reported.
5. My samples, my backlog and my earlier results are never changed.
6. A run that was cut short never looks finished.
7. An order is whole or set aside, even if an item begins like the line after its list. Every record
   has each item between its list's anchors, once and in order, and no other notice has any.
8. What I allow for one field or column is added to no other. Only its characters grow, and without
   `--allow`, the recipe and the output are just what the samples teach.
9. A bad `--allow` saves nothing, and leaves my earlier recipe as it was.

## Other rules
- Samples are UTF-8. Hidden files among them are ignored, and a subfolder is an error.
- A mark's name is ASCII letters, digits or _. Its value isn't empty, may have several lines, and ends
  at the first }}. A sample marks each name once, apart from the columns of its list.
- In a sample, {{ begins a mark if some text and = follow on its line, before any other brace. So
  {{order id=7}} is refused for its name. Other braces are ordinary text.
- The recipe can't be saved among the samples, nor the results inside the backlog. A new recipe
  only replaces an old one or an empty file, so a damaged recipe has to be removed first.
- An output folder that `extract` creates is open to its owner alone, and so is any that it has to
  create above that. One that I made keeps its permissions.
- Every ordinary field has exactly one value. The same value, written twice, competes.
- Leading zeros are written as they are, even with `--spreadsheet`.
- Columns are in the order of the first sample's marks, and rows in order of file name.
- An anchor is the shortest that works of those that reach a line break, a number or a third word, or
  else is all the text that the samples share there. It never includes another marked value, and
  includes part of a word only if nothing else works.
- Wherever words count, a word is a run of letters with their combining marks, even if it mixes Korean
  letters with others. Any other wide letter, as in Chinese or Japanese, is a word by itself. A mark that
  follows no letter is in no word.
- When every sample has spaces right before a value, but not equally many, and they share text before
  those, that's padding, provided that it reproduces the samples. The anchor is taken from that text
  and the first space. Further spaces are skipped, and are never part of the value. Equally wide
  samples teach no padding, and get no warning.
- A recipe with no `padded` member has no padding. One whose padded anchor doesn't end with a space is
  refused.
- A value that starts or ends every sample is anchored to that edge of the notice.
- A label with words is preferred, and then one that comes before the value. If neither anchor is
  unique but the pair is, the field has no label. `learn` warns of that, and of a label that has no
  word or is the notice's edge. A label that has a word keeps one when it's shortened.
- Only letters outside tags and entities give a label a word, and they have to be so in every sample.
  A tag runs from a < to the next >, with no other < between. It only spans lines if it begins with an
  ASCII letter, /, ! or ?. An entity is &, then ASCII letters, digits or #, and a semicolon.
- A label made of a line break (LF or CR LF) and more text is also repeated where that text starts the
  notice, or follows only spaces, tabs and > on its line. That goes for a label on either side. Such a
  line never supplies a value, so without the label itself, the anchor is missing.
- If the value found has an anchor that's a single space, comma or full stop, with an ASCII digit on
  each side of it, the notice is set aside as `part of a number`. That side of the field is exempt if a
  sample has this shape there. The recipe lists such sides as `may_split_number`, and one with no such
  member has no exemption.
- A value's line is the one on which it starts, and only an LF ends a line. An opening stops before a
  digit of any script, or an item's value, and a word that touches one is whole. Its words have to be
  words in every sample. It's only left out for the `before` anchor if that includes its first word, at
  that very place, in every sample. A recipe with no `opening` member has none.
- A field's neighbour is the one before it in the recipe, and `shares_anchor` marks the second of the
  two. One with no such member shares none, nor does the first. Padding may follow a shared anchor. A
  value that's out of place, or isn't UTF-8, still counts as found for its neighbour.
- `out of place` is only said of a value that was found, so any other doubt comes first, apart from its
  not being UTF-8. It quotes the value's line, as far as 200 bytes on each side of the value's start.
- A value with no fixed text that sets it apart, such as the middle line of an address, can't be
  learned. Mark the whole address.
- A digit in a marked value allows every digit, a capital every ASCII capital, and a non-ASCII
  character every other. A lowercase letter allows all letters and non-ASCII characters. Spaces and
  punctuation are only allowed if a sample's value or an `--allow` has them.
- In `--allow`, DEL is a control character, and a byte that isn't UTF-8 counts as a non-ASCII
  character. It changes no exemption from `part of a number`. Its names are checked once the marks have
  been read, before anything is learned.
- Notices are compared byte for byte, so case, spacing and CR LF line endings all count as layout.
  Nothing is decoded, whether it's HTML or quoted-printable mail.
- One byte-order mark at the start of a sample or a notice isn't part of its text. A copy in the pile
  keeps it.
- A notice needn't be UTF-8, but it's set aside if one of its values isn't.
- review.csv has a row for each doubtful field. A link, a pipe or a file that can't be read gets a row
  there too, but no copy. A subfolder that can't be listed gets one row for all its notices. The run
  goes on, and exits with 1. If the backlog itself can't be listed, the run stops with 2, and leaves no
  results.
- A subfolder that was found, but is moved or removed before its turn, gets one row in review.csv for
  all its notices, and the run goes on. A new folder that has its name is read. If the old one was
  removed, the new one may be taken for it, and then there's no row.
- Each folder of the backlog is listed when its turn comes, so a notice that arrives during a run may
  or may not be included. The backlog mustn't be rearranged during a run. What's moved into a folder
  that has been listed is missed in silence, and what's moved the other way appears under both names.
- If standard output can't be written, either command exits with 2, even where it would have with 1.
- A run that's cut short leaves its rows so far in .records.csv.unfinished and .review.csv.unfinished,
  and any items in .items.csv.unfinished. Only records.csv shows that a run finished.

## Other rules, for the list
- A mark named `item.` and then a name is a value of that column. The first item of the first sample
  sets the columns, and ends where a name comes again. A column may have an ordinary field's name.
- An item's value has neither an LF nor a CR, and a recipe whose column allows one is refused. So is
  one whose `gap`, the text after a column, is empty or has two spaces in a row.
- A run of spaces never matches none, so the text before ` 2` differs from that before `10` at the very
  start of a line. Such a sample is refused, and such a notice is set aside.
- Where two samples' columns or gaps disagree, `learn` names both. It also refuses a sample whose own
  list has two readings.
- Two readings compete, even of the same text, and even if one of them has part of a number. Identical
  items are separate items.
- Each column's gap has its own exemption from `part of a number`, and so has each of the list's anchors.
- Each of the list's anchors keeps a word of its own, if the samples share a whole one there. A word
  outside markup is the anchor's own unless the text from one item to the next has that very word. Case
  counts. If either has none, as at the notice's edge, that's the list's only warning.
- The recipe has a list's other label as `second_label`, and one with no such member has none. A missing
  anchor, or a repeat of the first label, is the reason before a repeat of the second is.
- A doubt about the list has the field `item list`, and its row follows those of the ordinary fields.
  `competing values` quotes a value of each reading, where they first differ. `no value fits` quotes
  where the reading that covers the most text stopped, even partway through the text after a value.
- With a list, items.csv is written even if there are no records. With none, it isn't written.
