import ../pasted { read }
import ./helpers { dates }

test "in tables that are pasted together, each sale's date and address go by its own header" {
  reading = read("""
    area,age,rooms,zip,price,Sale date,List date,Address
    900,1,3,Fen,5000,3/4/26,1/1/26,1 Elm
    area,age,rooms,zip,price,Address,List date,Sale date
    900,1,3,Fen,6000,2 Elm,1/1/26,5/6/26
    area,age,rooms,zip,price,List date,Notes,Agent
    900,1,3,Fen,7000,1/1/26,as is,Ada
    """)
  expect dates(reading) == ["2026-03-04", "2026-05-06", "undated"] and reading.undated == [6]
  expect reading.sales.map(sold => sold.address) == ["1 Elm", "2 Elm", ""]
}

test "a header is named again only if it differs from the one above, and a blank cell isn't listed" {
  (first, other) = ("area,age,rooms,zip,price,Date,,Notes", "area,age,rooms,zip,price,Notes,,Date")
  headers = read([first, first, other, other, first].join("\n")).headers
  expect headers.map(header => header.line) == [1, 3, 5]
  expect headers.filter_map(header => header.format.position(:date)) == [5, 7, 5]
  expect headers.all(header => header.unused() == ["Notes"])
}
