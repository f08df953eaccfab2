# Reviews

## 2027-01-08, at 295e07c

One bug, which loses an order's items with no warning. I found none in `--allow`.

### Bug: an item that begins like the line after the list ends the order there

Learn from these two samples. There's no warning, and the list's last anchor is `"\nShipping "`.

    Items:
    {{item.name=Blue mug}}  £{{item.price=4.00}}
    {{item.name=Tray}}  £{{item.price=12.50}}
    Shipping to Leeds
    Total: £{{total=16.50}}

    Items:
    {{item.name=Jug}}  £{{item.price=6.00}}
    Shipping by courier
    Total: £{{total=6.00}}

Then extract this notice, which has the same layout.

    Items:
    Jug  £6.00
    Shipping box (large)  £9.00
    Tray  £1.00
    Shipping to York
    Total: £16.00

- **Right answer.** It's set aside, as it is with `Packing box (large)`, since no sample has brackets.
  NOTES.md's rule 7 says "An order is whole or set aside". README.md only warns of a match beside an
  item that doesn't fit for an anchor with no word of its own, and this anchor has one.
- **What it did.** It exited with 0, and made a record whose total is 16.00 and whose only item is the
  jug. The box and the tray are in no sheet, and nothing is in the pile.
- The item that doesn't fit may come later. With `Shipping box` and then `Salt & pepper`, both are lost.
- If every item fits, as with `Shipping box` and `Tray`, it's set aside for `competing values`.

The answer does follow the letter of the rule for finding a list, so no claim is false.

### For the owner to decide

Each of these follows the rules as written, but gave a wrong answer with exit code 0. `learn` only
warned of the last. README.md's limits don't name the first three.

| Gap | The samples have | The notice has | Result |
|-|-|-|-|
| A value has its own anchor in it | `Customer: {{c=Ann Lee}}. Thanks` and `Customer: {{c=Bo}}. See you` | `Customer: Eva St. John. Thanks` | `Eva St` |
| A label stops at a number | `Total incl. 20% VAT: {{a=1.00}}` | `Total excl. 20% VAT: 5.00` | 5.00 |
| A file is cut short in its last value | `Total: {{t=12.50}}`, with no line break after it | `Total: 12` | 12 |
| Padding before a currency sign, or of dots | A right-aligned `Total  £{{t=114.00}}`, and then `Thank you` | `Total   £14.00`, `Paid    £20.00`, `Thank you` | 20.00 |
| A label stops at a currency | `Total</td><td>EUR {{t=4.00}}` | `Refund</td><td>EUR 4.00` | 4.00 |
| A second label differs, or is quoted over two lines | `Total: {{t=4.00}}` | `Total: 1.00`, `TOTAL: 2.00` | 1.00 |
| Part of a number, on an exempt side or at a no-break space | `Unit 7 {{n=2}} items` | `Cy 1 200 items` | 200 |
| A wrapped value (already accepted) | An address on one line | `3 Very Long`, `Road` | `3 Very Long` |
| Any line that fits is an item | A name and a price, with `--allow item.name=-` | `Voucher - 1.00` | The item `Voucher -`, at 1.00 |
| Two columns of words | A name and a colour | `Tea towel`, with no colour | `Tea` and `towel` |
| The list goes on elsewhere | A list that ends at `Shipping` | `To follow:` and an item, after that | The item is missed |
| An anchor has no word of its own | A list that ends at a blank line | A blank line between two items | The second is missed |

### What I tried, and found right

- 12,000 generated sets of samples, with lists, padding, markup, CR LF, Japanese text and random
  `--allow` options. Nothing panicked. For the 9,011 that taught a recipe, the added characters,
  records, items and pile agreed with a model of my own, on whole, altered, cut and doubled notices.
- `--allow` with `=`, `\`, `/`, a byte that isn't UTF-8, 5,000 characters, and each kind of bad value.
- Formulas with `--spreadsheet`, odd and non-UTF-8 file names, links, pipes, a path of 8,000 bytes, a
  cut or piped recipe, and `-o` leading into the input by links and `..`.
- Two runs into one folder, kills, a write that fails, and a notice that's replaced while it's read.
- 5,000 samples, 2,000 fields, 500 columns and a million items, each in about a second or less. The
  slowest run took 21 s, to learn a list from two samples of 27 MB.

### What README.md called proved

It said that no name is dropped once a folder has been read. No claim covers `list_folder`, which
passes the names from one proved step to the next. In a scratch copy where it kept just the first name,
the claims were still proved. The committed code drops none.

## 2027-01-08, at adfb6d9

A second review of the same code, which looked where the first didn't. One new bug, which gives a wrong
value with no warning. The code hasn't changed, so the bug above is still open.

### Bug: in Korean and Hindi, part of a word counts as a word, so another line's value is taken

Learn from these two samples. The second line says "total payment".

    안내
    총 결제금액: {{total=12,000}}원

    안내
    총 결제금액: {{total=8,500}}원

Then extract this notice, which lacks that line. It has "points deducted" and "sum" instead.

    안내
    포인트 공제금액: 500원
    합계: 9,000원

- **Right answer.** The label is `"\n총 결제금액: "`, and the notice is set aside for a missing anchor.
  NOTES.md says that an anchor reaches "a line break, a number or a third word", and "includes part of a
  word only if nothing else works". Korean has spaces between its words, and this label has two words.
- **What it did.** It learned the label `"제금액: "`, which is the end of one word, with no warning. It
  then made a record whose total is 500, and exited with 0.

These go wrong in the same way. Each file has a line of greeting first.

| Text | The samples have | Learned label | The notice has instead | Result |
|-|-|-|-|-|
| Hindi | `ऑर्डर की तारीख: {{date=2027-01-04}}` (order date) | `" तारीख: "` | `डिलीवरी की तारीख: 2027-02-01` (delivery date) | 2027-02-01 |
| French, with each é as e and U+0301 | `Total général: {{t=120}}` | `" général: "` | `Rabais général: 5` (discount) | 5 |

- Both are rightly set aside if the Hindi is in Latin letters, or the é is one character.
- A good notice that has both lines is set aside for a `repeated label`, in Korean and in Hindi.
- A list loses its warning too. With `배송비: 5` after one sample's items and `배달료: 7` after the other's,
  its anchor is `"\n배"`, and `learn` doesn't warn that it has no word of its own. A last item `배추(대)`
  was then lost. It does warn of the `"\nD"` of `Delivery` and `Dispatch`.

### For the owner to decide

Each of these follows the rules as written, but gave a wrong answer with exit code 0, and `learn` warned
of none.

**A label on the next line.** This matters most, since the layouts are common. In all of these, the
value's label is the `Thank you` line that follows, so one added line changes the record. README.md has
one sentence on it, but its limits only name the last case. The second field of a line is at risk even
when the line has a label of its own.

| Above `Thank you`, the samples have | The notice has | Result |
|-|-|-|
| `Total: {{currency=EUR}} {{total=4.00}}` | `Total: EUR 14.00`, `Paid: GBP 20.00` | EUR and 20.00 |
| `\| Total \| {{net=4.00}} \| {{gross=4.80}} \|` | `\| Total \| 5.00 \| 6.00 \|`, `\| Paid \| 1.00 \| 1.20 \|` | Net 5.00, gross 1.20 |
| A marked `City: ` under `Bill to: `, and one under `Ship to: ` | A third, under `Sold by: ` | It ships to the seller's city |
| `Total VAT   1.00`, and then a padded `Total     {{t=114.00}}` | The VAT, `Total    4.00`, `Total    9.00` | 9.00, with no competition |
| A right-aligned `Total for Ann   {{t=14.00}}`, whose name varies | `Total for Cy  114.00`, `Paid    20.00` | 20.00 |

**Other gaps.** README.md's limits only cover the last three.

| Gap | The samples have | The notice has | Result |
|-|-|-|-|
| Two fields may share a span | `Ship to {{first=Ann}} {{last=Lee}} by courier` | `Ship to Cher by courier` | `Cher` and `Cher` |
| Text between two fields is dropped | `Address: {{street=3 Mill Road}}, {{town=Leeds}}` | `Address: Flat 2, 9 Oak Lane, York` | `Flat 2` and `York` |
| A label on the first line has no line break | `Total: {{t=4.00}}` as the first line | `Sub Total: 3.00`, `To pay: 4.00` | 3.00 |
| A label stops at its third word | `Total amount of your order: {{t=4.00}}` | `VAT amount of your order: 3.00` | 3.00 |
| In Japanese, at its third letter, which NOTES.md doesn't say | `合計金額：{{t=120}}円` (total) | `小計金額：5円` (subtotal) | 5 |
| A sign or a unit lies beyond a short anchor | `£{{t=4.00}} was paid`, after varying text | `-£3.00 was paid` | 3.00 |
| A `>` inside a tag gives its letters to the label | `Total</td><td title="a>b" class="amt">{{t=4}}` | That row, renamed `Refund` | The refund |
| A second label follows a form feed, a byte-order mark or a no-break space | `Total: {{t=4.00}}` | `Total: 1.00`, and then such a `Total: 2.00` | 1.00 |
| A changing backlog | | One of 120,000 is moved to an earlier folder | 119,999 records, and no row |

Three small things give no wrong value. A sample that's a link to a file outside its folder is refused,
with advice about package.stet. The table shows right-to-left marks as `�`, though the recipe works.
If standard output is full or closed, a finished `extract` exits with 101, where README.md says 2.

### What I tried, and found right

- 1,500 generated sets of samples, with 37,500 whole or altered notices. In 26,744 reasons, each quote
  was on the line that it named, and each missing anchor was missing. None was `competing values`.
- Without `--allow`, all 1,500 gave the same recipe and output as a build from before that option.
- 598 recipes from two earlier versions still opened, and gave the same records from good notices.
- Files and folders that are really closed to reading, listing or searching, a read-only recipe, and
  odd umasks. Each unreadable one had its row, and the run went on.
- 100,000 folders of one notice, and one folder of 300,000. Each notice was in just one place, in order,
  after about 4 s and 32 MB. A notice of 4.4 GB, with its values at the end, was read rightly in 12 s.
- A limit of 64 open files changes nothing. With 32, the run stops with 2, and leaves no finished sheet.
- NUL, escapes and noncharacters in anchors and values, a UTF-16 sample or notice, a recipe with a
  byte-order mark, a pipe among the samples, samples with an inline image of 4 MB, and each way to write `-o`.
