# Reviews

## 2027-01-08, at 295e07c

One bug, which loses an order's items with no warning. I found none in `--allow`.

### Bug: an item that begins like the line after the list ends the order there

Learn from these two samples. There's no warning, and the list's last anchor is `"\nShipping "`.

    Items:
    {{item.name=Blue mug}}  £{{item.price=4.00}}
    {{item.name=Tray}}  £{{item.price=12.50}}
    Shipping to Leeds
    Total: £{{total=16.50}}

    Items:
    {{item.name=Jug}}  £{{item.price=6.00}}
    Shipping by courier
    Total: £{{total=6.00}}

Then extract this notice, which has the same layout.

    Items:
    Jug  £6.00
    Shipping box (large)  £9.00
    Tray  £1.00
    Shipping to York
    Total: £16.00

- **Right answer.** It's set aside, as it is with `Packing box (large)`, since no sample has brackets.
  NOTES.md's rule 7 says "An order is whole or set aside". README.md only warns of a match beside an
  item that doesn't fit for an anchor with no word of its own, and this anchor has one.
- **What it did.** It exited with 0, and made a record whose total is 16.00 and whose only item is the
  jug. The box and the tray are in no sheet, and nothing is in the pile.
- The item that doesn't fit may come later. With `Shipping box` and then `Salt & pepper`, both are lost.
- If every item fits, as with `Shipping box` and `Tray`, it's set aside for `competing values`.

The answer does follow the letter of the rule for finding a list, so no claim is false.

### For the owner to decide

Each of these follows the rules as written, but gave a wrong answer with exit code 0. `learn` only
warned of the last. README.md's limits don't name the first three.

| Gap | The samples have | The notice has | Result |
|-|-|-|-|
| A value has its own anchor in it | `Customer: {{c=Ann Lee}}. Thanks` and `Customer: {{c=Bo}}. See you` | `Customer: Eva St. John. Thanks` | `Eva St` |
| A label stops at a number | `Total incl. 20% VAT: {{a=1.00}}` | `Total excl. 20% VAT: 5.00` | 5.00 |
| A file is cut short in its last value | `Total: {{t=12.50}}`, with no line break after it | `Total: 12` | 12 |
| Padding before a currency sign, or of dots | A right-aligned `Total  £{{t=114.00}}`, and then `Thank you` | `Total   £14.00`, `Paid    £20.00`, `Thank you` | 20.00 |
| A label stops at a currency | `Total</td><td>EUR {{t=4.00}}` | `Refund</td><td>EUR 4.00` | 4.00 |
| A second label differs, or is quoted over two lines | `Total: {{t=4.00}}` | `Total: 1.00`, `TOTAL: 2.00` | 1.00 |
| Part of a number, on an exempt side or at a no-break space | `Unit 7 {{n=2}} items` | `Cy 1 200 items` | 200 |
| A wrapped value (already accepted) | An address on one line | `3 Very Long`, `Road` | `3 Very Long` |
| Any line that fits is an item | A name and a price, with `--allow item.name=-` | `Voucher - 1.00` | The item `Voucher -`, at 1.00 |
| Two columns of words | A name and a colour | `Tea towel`, with no colour | `Tea` and `towel` |
| The list goes on elsewhere | A list that ends at `Shipping` | `To follow:` and an item, after that | The item is missed |
| An anchor has no word of its own | A list that ends at a blank line | A blank line between two items | The second is missed |

### What I tried, and found right

- 12,000 generated sets of samples, with lists, padding, markup, CR LF, Japanese text and random
  `--allow` options. Nothing panicked. For the 9,011 that taught a recipe, the added characters,
  records, items and pile agreed with a model of my own, on whole, altered, cut and doubled notices.
- `--allow` with `=`, `\`, `/`, a byte that isn't UTF-8, 5,000 characters, and each kind of bad value.
- Formulas with `--spreadsheet`, odd and non-UTF-8 file names, links, pipes, a path of 8,000 bytes, a
  cut or piped recipe, and `-o` leading into the input by links and `..`.
- Two runs into one folder, kills, a write that fails, and a notice that's replaced while it's read.
- 5,000 samples, 2,000 fields, 500 columns and a million items, each in about a second or less. The
  slowest run took 21 s, to learn a list from two samples of 27 MB.

### What README.md called proved

It said that no name is dropped once a folder has been read. No claim covers `list_folder`, which
passes the names from one proved step to the next. In a scratch copy where it kept just the first name,
the claims were still proved. The committed code drops none.
