import ../pasted { read }

test "rows that differ in the spaces inside a name aren't repeats" {
  expect read("9,1,3,Old Town,5\n9,1,3,Old  Town,5\n9,1,3,Old  Town,5").repeats
    == [Repeat { line: 3, first_line: 2 }]
}
