# glean

glean turns a folder of machine-written order notices into a spreadsheet. You mark the values that you
want in a few samples, and it learns the fixed text around them. It then pulls the same values from
thousands more notices. If a notice lacks that text, or has two values that fit, glean doesn't guess,
but sets it aside for you to review.

The search is proved to give the same answer as a slow, plain one. Choosing good text to search for,
and the handling of a whole run's files, are only tested. [What's checked](#whats-checked) says more,
and [Limits](#limits) lists the ways in which a value can still be wrong.

## From samples to records

These commands run from the project's top, on the files in example/. First build the program.

    $ stet build -o tmp/glean

### 1. Mark some samples

Copy a few notices of one layout to a folder, and mark each wanted value as `{{name=value}}`. Every
sample has to mark the same names, which are made of ASCII letters, digits and _. Choose samples that
differ, since whatever they share is taken to be fixed. These two lines are from example/samples/1.txt.

    Order number: {{order=FK-10442}}
    Total: £{{total=42.45}}

### 2. Learn a recipe

    $ tmp/glean learn example/samples -o tmp/recipe.json
    field     before                after                characters
    customer  "\nHello " *          ",\n"                uppercase lowercase non_ascii " '-"
    order     "\nOrder number: " *  "\n"                 digits uppercase "-"
    date      "\nPlaced on " *      " through our web "  digits "-"
    items     " our web shop.\n" *  " items are on "     digits
    total     "\nTotal: £" *        "\n"                 digits ",."

    Learned 5 fields from 3 samples. An anchor with a * is a label, which has to occur just once.

Each name is a *field*. The recipe finds its value between two pieces of fixed text, called *anchors*,
and allows it only the characters shown. A *label* is an anchor that says which value this is. Read the
table, and any lines below it, because glean only notices a change to what they show. A label that's
the text of another line may one day stand beside some other value.

### 3. Extract the records

Every file in the *backlog* folder and its subfolders is one notice. The output folder has to be new or
empty. A new one is open only to you.

    $ tmp/glean extract tmp/recipe.json example/backlog -o tmp/results
    2 records, 3 set aside for review
    $ cat tmp/results/records.csv
    source file,customer,order,date,items,total
    a.txt,José Núñez,FK-11210,2027-01-04,4,64.95
    b.txt,Priya Rao,FK-11211,2027-01-04,25,"2,310.00"

Values are written exactly as they appear. If the sheets will be opened in a spreadsheet, add
`--spreadsheet`, which marks them as UTF-8 and puts a `'` before anything that could run as a formula.

### 4. Review the rest

Any notice that doesn't become a record is copied to review/, and review.csv says why.

    $ cat tmp/results/review.csv
    source file,field,reason
    c.txt,total,"missing anchor: ""\nTotal: £"""
    d.txt,order,"repeated label: ""Order number: FK-11219"" on line 6 and ""Order number: FK-11102"" on line 14"
    e.txt,total,"no value fits: ""Total: £-15.00"" on line 11"

To deal with that pile, mark one of its notices as another sample, or as the first of a new layout, or
else [allow more characters](#allow-more-characters). Then learn again, and use the pile as the backlog.

## Extract each order's items

Mark every item of each sample, with names that begin `item.`. Those are the columns of the recipe's
one list, and it needs no ordinary fields. At least one sample needs two items, as
example/orders/samples/1.txt has.

    Order 11
    Items:
    {{item.qty=2}} x {{item.name=Blue mug}}   £{{item.price=4.00}}
    {{item.qty=1}} x {{item.name=Tray}}      £{{item.price=12.50}}

    Total: £{{total=20.50}}

The table shows the list's anchors, and then the text on each side of each column. The items go to
items.csv, in the order of records.csv, and `--spreadsheet` covers that too. An item that doesn't fit
gets its whole order set aside, apart from the cases under [Limits](#limits).

    $ tmp/glean learn example/orders/samples -o tmp/orders.json
    field       before          after             characters
    total       "\nTotal: £" *  "\n"              digits "."
    item list   "\nItems:\n" *  "\n\nTotal: £" *  items
    item.qty    "\n"            " x "             digits
    item.name   " x "           " £"              digits uppercase lowercase non_ascii " "
    item.price  " £"            "\n"              digits "."

    Learned 4 fields from 2 samples. An anchor with a * is a label, which has to occur just once.
    $ tmp/glean extract tmp/orders.json example/orders/backlog -o tmp/orders
    1 record with 2 items, 1 set aside for review
    $ cat tmp/orders/items.csv
    source file,item number,qty,name,price
    a.txt,1,1,Tea towel,5.00
    a.txt,2,12,Spoon,0.50
    $ cat tmp/orders/review.csv
    source file,field,reason
    b.txt,item list,"no value fits: ""1 x Salt & pepper £9.00"" on line 4"

## Allow more characters

A field or column only allows the kinds of character that its marked values have. If you expect others,
give `learn` the option `--allow NAME=CHARACTERS`, as often as you like. This lets `Salt & pepper` in.

    $ tmp/glean learn example/orders/samples -o tmp/orders.json --allow "total=," --allow "item.name=&,()"
    field       before          after             characters
    total       "\nTotal: £" *  "\n"              digits ",."
    item list   "\nItems:\n" *  "\n\nTotal: £" *  items
    item.qty    "\n"            " x "             digits
    item.name   " x "           " £"              digits uppercase lowercase non_ascii " &(),"
    item.price  " £"            "\n"              digits "."

    Learned 4 fields from 2 samples. An anchor with a * is a label, which has to occur just once.

The characters are saved in the recipe, so `extract` needs no option, and learning again without
`--allow` drops them.

## The finer rules

### When a notice becomes a record

A value lies right between its two anchors, apart from any padding, and has only its field's
characters. A notice becomes a record if all of these hold:
- Each field has exactly one such value.
- Each label occurs once. One such as `"\nTotal: "` is also repeated if `Total: ` starts the notice, or
  follows only spaces, tabs and `>` on another line. Such a line never supplies the value.
- No value is part of a number, like the 200 of `1 200 items`. It is if one of its anchors is a single
  space, comma or full stop between two digits, unless a sample has that shape on that side.
- No value is `out of place`. It is if its line doesn't begin with its opening. And where one field's
  `after` anchor and the next one's `before` anchor are the very same stretch of every sample, as the
  space is in `{{first=Ann}} {{last=Lee}}`, the second value is out of place unless they're so in the
  notice. Both are checked once the values are found, and never choose between competing ones.

### Labels and words

A label that has no word may one day stand beside some other value, so `learn` warns of it. The letters
of tags (`<…>`) and entities (`&…;`) aren't words. A run of Korean letters is one word, and a combining
mark belongs to its letter's word.

### Padding

If the samples have different numbers of spaces between the same text and a value, as in a
right-aligned column, the table shows an anchor such as `"\nTotal " padded *`. Any further spaces
after it are skipped.

### Openings

A field's *opening* is the text that every sample has at the start of the value's line, before any digit
or marked value. It ends with its last whole word, or its third if it has more. There's none if that
text has no word, or if the `before` anchor includes the first. `learn` names each below the table, in
a line such as `The line of gross has to begin with "Total incl".`

### Lists

`learn` refuses the samples unless all of these hold:
- Each has an item, and one has at least two. No ordinary mark is inside the list.
- All the items have the same columns, in the same order. An item may span lines.
- Each value is on one line, with no space at either end, and no two in a row.
- There's text between any two columns, and from one item to the next, and it's the same each time.
  In that text, a run of spaces matches any run of one or more.

The whole list is found as one value is, with anchors, a label and any padding. All the text between
its anchors has to read as whole items, in just one way, or else the whole notice is set aside. Two
values with just a space, comma or full stop between digits are `part of a number`, unless a sample
has that shape there.

Both anchors can be labels. Either is one if it has a word of its own, which the text between items
lacks, and occurs just once in every sample. So if a list ends at `"\nShipping " *`, an order that has a
`Shipping box` is set aside for a `repeated label`, which quotes each place where the list could end.

### Allowed characters

In `--allow NAME=CHARACTERS`, NAME ends at the first `=`. Each character after that stands for itself,
with no ranges or escapes, and adds what it would in a marked value, so one digit allows every digit.
The anchors, labels and padding stay as they'd be without the option.

`learn` saves nothing, and exits with 2, if there's no `=`, nothing follows it, one of the characters
is an ASCII control character, or no sample marks NAME. If the characters would give a sample a second
value or reading, it saves nothing, names that sample and exits with 1.

### Exit codes

glean exits with 0 when it has finished, even if notices were set aside. It exits with 1 if the
samples teach no recipe, a notice can't be read, or a subfolder can't be listed or has gone before its
turn. It exits with 2 for any other problem, even a full standard output once its work is saved. Only a
pipe whose reader has gone gives 141, as for other commands. If there's no records.csv, the run didn't
finish, so remove the folder and run it again.

### Recipes from earlier versions

Recipes from earlier versions still open, and give their old answers. They may lack padding, openings,
shared anchors or a list's second label, and may have labels that are only markup or part of a word.
Learn one again to mend that, or if it sets good notices aside for `part of a number`, or for an anchor
that has a byte-order mark.

## Limits

Most of these can give a wrong or missing value with no warning. glean only sees a change that touches
an anchor, a value or an opening.
- **Its own anchor.** A value or a list that contains its anchor may be cut there, as `Eva St. John` is
  by `". "`.
- **A file that's cut short** in its last value gives part of it, if the samples end with that value.
- **A label on the first line** has no line break, so it may match in mid-line, as `"Total: "` does in
  `Sub Total: 3.00`.
- **A sign or a unit** beyond an anchor isn't seen, so if that's `"£"`, `-£3.00` is read as 3.00.
- **Wrapped values.** A value that wraps is cut at its line's end, unless a sample shows one that wraps.
- **Allowed characters** let in any text that has them, so with `()` a name may be `Ann (cancelled)`.
  The anchors don't grow to suit them, so allowing those of the text beside a value may also get a good
  notice set aside, for `competing values`.
- **A changing backlog.** Don't move or remove its notices during a run, or they may be missed.
- **Padding** is only spaces, and only before a value. It isn't learned if the samples all have equally
  many, if one has none, or if they share no text before the spaces, so mark amounts of different
  widths. Where the words before an amount vary, a later line may still be its label.
- **Openings** only tell lines apart by their first three words, so two lines that begin alike may be
  confused. So may any two, if the samples' lines begin with a digit, a marked value or words that
  vary. A digit in a tag ends an opening too. A word that the samples share by chance becomes part of it,
  and sets good notices aside.
- **Neighbours** are only kept together if the text between them is the whole of both anchors, apart from
  padding. They aren't if it varies, even in its number of spaces, or either anchor is just a part of it,
  or one of them is the list. `Mary Ann`, with no last name, is still read as `Mary` and `Ann`.
- **Words.** A label may stop at its third word, and each Chinese or Japanese letter is one, so `合計金額`
  may be learned as `計金額`. Only an opening then tells it from `小計金額`. An apostrophe, a hyphen or a
  zero-width joiner ends a word. An accent that's a separate character doesn't match one that isn't.
- **Markup** is only known by its brackets, so the text inside `<style>` counts as words, and an address
  in `<…>` doesn't. A label may stop at its nearest word. If that's a currency, as in
  `Total</td><td>EUR 4.00`, a renamed row is still read, unless the field has an opening.
- **A second label** has to match byte for byte, so `TOTAL: `, `Sub Total: ` and `| Total: ` don't
  compete with `"\nTotal: "`. Nor does a line that lacks an indent that the label has, or a quoted copy
  of a label that has several lines. One that follows a form feed, a byte-order mark or a no-break space
  isn't seen either.
- **Part of a number** is only seen at an anchor of just one space, comma or full stop, between ASCII
  digits. It isn't seen at an apostrophe, a no-break space or a longer anchor, nor on a side where any
  sample has that shape.

A list has these limits too. The first four can give wrong or missing items, and the rest only get a
sample refused or a notice set aside.
- **An anchor with no word of its own** may match inside the list, at a blank line or beside an item
  that doesn't fit, and the items beyond it are then missed. `learn` warns of this. It happens if the
  samples share no word there, apart from those between one item and the next.
- **An anchor with no `*`** may do the same at an item that begins like it. It has none if some sample
  has it twice, and `learn` doesn't warn of that. With a `*`, such an item gets its order set aside,
  even a good one, unless the notice also lacks the line that the anchor stands for.
- **Only the items between the anchors** are read. If the list goes on under another heading, or after
  a subtotal that matches its anchor, the rest is missed.
- **Any line that fits is an item,** even a delivery charge. If only spaces divide two columns of
  words, `Tea towel` with no colour is read as `Tea` and `towel`.
- **Columns of words** that only spaces divide need two spaces there if either has several words, or
  else two readings compete.
- **One shape.** There's one list, and it can't be empty. No value can be left out or wrap, and no
  extra line can come between items.
- **A run of spaces never matches none,** nor a tab. So a right-aligned column needs a space even
  before its widest value. In the list's anchors, spaces match exactly, apart from padding.

## Speed

These are on four cores, with folders of 3,000 notices, of which a tenth are set aside. Most of the
time goes on opening, reading and copying files. slow/time_loads.py times builds on the cached ones.

| Backlog | Fields | Cached | From the disk |
|-|-|-|-|
| 500,000 text notices of 1 to 4 KB | 9 | 1.4 s, 12 MB | 5.9 s, 15 MB |
| 100,000 HTML notices of 10 to 30 KB | 12 | 0.55 s, 11 MB | 2.3 s, 17 MB |

Memory grows with the largest folder and the largest notices, and not with the whole backlog.

A list's time grows with its length and its columns, and not with its number of readings. A notice of
100,000 items takes 0.1 to 0.2 s, and 55 MB if it's 23 MB of HTML.

## What's checked

The *plain search* is src/meaning.stet. It says what a recipe means by considering every span of a
notice, and uses none of the program's code. The proofs don't rule out a crash or a hang, except in the
first pass over a notice, which looks for its fields' labels.

Nothing proves that a recipe finds what you meant, in a notice that's unlike the samples.
"A second label", "part of a number" and "out of place" have just the narrow meanings given above.

**Proved, for any recipe and notice**
- A record has a value for every field, and each is the exact span that the plain search finds. This
  covers all of the vector code.
- A notice with a missing anchor, a second label or two competing values never becomes a record.
- No value includes its padding. None is part of a number, unless the recipe permits that on that side.
- No record has a value whose line lacks the recipe's opening for it. Where the recipe has two fields
  share an anchor, only that anchor and any padding lie between their values.
- With a list, a record has just the items that the plain search finds, in order, and there's no other
  way to read whole items from one anchor to the other. Each item has every column, each value is an
  exact span on one line, and only the recipe's text and spaces lie between values.
- Each of a list's labels occurs just once in a record's notice. So if its last anchor is a label, the
  order ends at the only place that has that text.
- A notice is only set aside if the plain search fails to find some value or the list, or what it finds
  is out of place or isn't UTF-8. It then has at least one reason. The wording of the reasons, which
  field is called out of place, and which reason a list gets, are only tested.
- glean speeds up its search by looking at a typical notice. That changes no record or reason.

**Proved, about learning**
- `--allow` adds its characters to the field or column that it names, and to no other. The rest of the
  recipe is as the marks alone taught it.
- `learn` only saves a recipe that has passed its checks, below.

**Proved, about files**
- Putting a folder's names in order, grouping them and handing out the groups each drop and repeat
  nothing. Each subfolder that's queued is either listed or passed on to be reported.
- Each file of a group gets one record, or a copy and some reasons, or just a reason if it couldn't be
  read. It's searched without its byte-order mark, and copied with it.
- A record's items are handed to the writer of items.csv once, and no other notice's are.
- `extract` only saves records.csv after it has saved review.csv and any items.csv. It flushes each to
  the disk before giving it its name.

Those are proofs of single steps. The code that joins them is only tested, so it isn't proved that a
whole run loses no notice.

**Checked on every run**
- `learn` applies the recipe to every sample, with any allowed characters, and requires just the marked
  values and items, exactly where they were marked and in place. It's proved that `extract`'s search
  then finds the same. The recipe's text also has to read back as the same recipe. One that you edit by
  hand doesn't get these checks.
- Before the sheets are saved, the files that were sorted have to number the same as those found.
- The program can only write to the path that `-o` names.

**Only tested**
- Marks are read and bad ones are refused, and a sample's byte-order mark is left out.
- Each `--allow` is read, the bad ones and no others are refused, and the table's characters are in order.
- `learn` chooses good anchors, padding and exemptions, tells words from markup, and gives its warnings.
- Words end in the right place in each script, and the openings and shared anchors are learned.
- A list's anchors keep a word of their own, the right ones are labels, and 100,000 items are read quickly.
- The exit codes are as given above.
- Each folder is listed, and one that has gone is noticed and gets its row.
- The right file is read, and its copy is put in the right folder.
- The rows are in order, and are written as valid CSV.
- An order's items are divided into rows, numbered and counted.
- A new output folder is private, and an old one keeps its permissions.
- A run goes on past a subfolder that can't be listed. That's tried on a simulated disk.
- A whole run leaves each notice in exactly one place.
- Neither command changes a sample, a notice or an earlier result, wherever `-o` leads.
- A crash, a failing disk or a second run never leaves records.csv beside a partial pile. Crashes and
  failing disks are also tried on a backlog of several batches, with and without items.
- A folder that's renamed at any point of a run is read or reported.
- The built program agrees with regular expressions, on 20,000 generated notices.
