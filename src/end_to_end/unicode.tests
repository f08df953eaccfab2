// Byte-order marks, and the words of scripts other than Latin.
import server/scenarios { read_file, run_command }
import ../main {
  bom, expect_extracted, expect_learned, extract_all, learned, own_word_warning, with_files,
}
import ../marking { marked }

test "a byte-order mark doesn't become an anchor" with scenarios {
  files: List<(Text, Text)> = [
    ("samples/1", bom + `{{count=3}} 12.00` + "\n"),
    ("samples/2", bom + `{{count=12}} 7.50` + "\n"),
    ("backlog/a", "5 1.00\n"),
    ("backlog/b", bom + "6 2.00\n"),
  ]

  with_files(files, () => {
    expect_learned([
      `field  before       after  characters`,
      `count  the start *  " "    digits`,
      "",
      learned("1 field from 2 samples"),
      "Check count: its label has no word, so a change of layout may go unnoticed.",
    ])
    expect_extracted("2 records, 0 set aside for review", ["a,5", "b,6"], [])
  })
}

test "whichever files start with a byte-order mark, only the pile shows it" with scenarios {
  title = each("", "For: ")
  doubled = "{each("", bom)}Total: 3\nTotal: 4\n"
  files: List<(Text, Text)> = [
    ("samples/1", "{each("", bom)}{title}\{\{name=Zoë}}\nTotal: \{\{total=1}}\n"),
    ("samples/2", "{each("", bom)}{title}\{\{name=Bob}}\nTotal: \{\{total=2}}\n"),
    ("backlog/a", "{each("", bom)}{title}Cy\nTotal: 5\n"),
    ("backlog/b", "{bom}{title}{bom}Di\nTotal: 6\n"),  // The second is part of the text.
    ("backlog/c", doubled),
  ]

  with_files(files, () => {
    expect run_command("learn samples -o recipe").exit_code == 0
    expect run_command(extract_all).exit_code == 0
    expect read_file("out/records.csv") == "source file,name,total\na,Cy,5\nb,\"{bom}Di\",6\n"
    expect (read_file("out/review.csv") else "").lines().last()
      == `c,total,"repeated label: ""Total: 3"" on line 1 and ""Total: 4"" on line 2"`
    expect read_file("out/review/c") == doubled
  })
}

test "a Korean label isn't cut inside a word" with scenarios {
  files: List<(Text, Text)> = [
    ("samples/1", marked("안내\n총 결제금액: [total=12,000]원\n")),
    ("samples/2", marked("안내\n총 결제금액: [total=8,500]원\n")),
    ("backlog/a", "안내\n포인트 공제금액: 500원\n합계: 9,000원\n"),
    ("backlog/b", "안내\n포인트 공제금액: 500원\n총 결제금액: 9,000원\n"),
    ("backlog/c", "안내\n총 결제금액: 700원\n포인트 공제금액: 50원\n"),
  ]

  with_files(files, () => {
    expect_learned([
      `field  before               after   characters`,
      `total  "\n총 결제금액: " *  "원\n"  digits ","`,
      "",
      learned("1 field from 2 samples"),
    ])
    expect_extracted(
      "2 records, 1 set aside for review",
      [`b,"9,000"`, "c,700"],
      [`a,total,"missing anchor: ""\n총 결제금액: """`],
    )
  })
}

test "a combining mark doesn't cut a label short" with scenarios {
  general = "ge\u{301}ne\u{301}ral"
  (label, other) =
    each(("ऑर्डर की तारीख", "डिलीवरी की तारीख"), ("Total {general}", "Rabais {general}"))
  files: List<(Text, Text)> = [
    ("samples/1", marked("Hi\n{label}: [n=120]\n")),
    ("backlog/a", "Hi\n{other}: 5\n"),
    ("backlog/b", "Hi\n{other}: 5\n{label}: 7\n"),
  ]

  with_files(files, () => {
    expect run_command("learn samples -o recipe").exit_code == 0
    expect_extracted(
      "1 record, 1 set aside for review",
      ["b,7"],
      ["a,n,\"missing anchor: \"\"\\n{label}: \"\"\""],
    )
  })
}

test "part of a Korean word isn't a list's own word" with scenarios {
  list = "Items:\n[item.n=1]\n[item.n=2]\n"
  files: List<(Text, Text)> = [
    ("samples/1", marked("{list}배송비: 5")),
    ("samples/2", marked("{list}배달료: 7")),
  ]

  with_files(files, () => {
    expect run_command("learn samples -o recipe").stdout.ends_with("{own_word_warning}\n")
  })
}

test "an opening tells apart two Japanese rows that share a label" with scenarios {
  files: List<(Text, Text)> = [
    ("samples/1", marked("ご案内\n合計金額：[total=120]円\n")),
    ("samples/2", marked("ご案内\n合計金額：[total=8500]円\n")),
    ("backlog/a", "ご案内\n合計金額：300円\n"),
    ("backlog/b", "ご案内\n小計金額：5円\n"),
  ]

  with_files(files, () => {
    expect_learned([
      `field  before        after   characters`,
      `total  "計金額：" *  "円\n"  digits`,
      "",
      learned("1 field from 2 samples"),
      `The line of total has to begin with "合計金".`,
    ])
    expect_extracted(
      "1 record, 1 set aside for review",
      ["a,300"],
      [`b,total,"out of place: ""小計金額：5円"" on line 2"`],
    )
  })
}
