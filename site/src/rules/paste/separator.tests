import ../pasted { Reading, read }
import ../samples { numbered }
import ./helpers { usual_order }

test "rows with no header are area, age, rooms, neighborhood and price" {
  separator = each(",", ", ", ";", "\t")
  text = "1450,32,3,Old Town,412000\n\n,,,,\n900,0,2,02139,250k".replace(",", separator)
  expected = numbered([(1_450, 32, 3, "Old Town", 412_000), (900, 0, 2, "02139", 250_000)])
  expect read(text) == Reading { sales: expected, assumed: usual_order }
}

test "the commas in a neighborhood aren't taken for separators" {
  expect read("1450\t32\t5\ta,b,c,d,e,f,g\t412,000\n1,450\t32\t5\tMill\t412,000").sales
    == numbered([(1_450, 32, 5, "a,b,c,d,e,f,g", 412_000), (1_450, 32, 5, "Mill", 412_000)])
}
