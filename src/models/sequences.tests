// Sequences, against a plain model of the numbers that they have given.
import ../sessions { Process, RunNumber }

type Book = receipts | refunds
type Page = Int where 0 <= it <= 12
type BookStep = set(Page) | draw | draw_in_sale | restart

test "runs that set and draw numbers agree with a plain model, and open sales keep theirs" (
  steps: List<(RunNumber, Book, BookStep)>,
) {
  var records = List<List<u8>>(), runs = List.filled(4, Process.new())
  var upcoming = Map<Book, Int>(), given = Set<(Book, Int)>(), in_sales = List<(Book, Int)>()
  for book in Book.all {
    _ = runs[0].say("create table {book.name} (n int primary key, step int)", edit records)
  }

  for run in 0..4 { _ = runs[run].say("ann: begin s{run}", edit records) }
  for index, (run, book, step) in steps {
    edit next = upcoming.get_or_insert(book, 1)
    match step {
      :set(page) => {
        reply = runs[run].say("sequence {book.name} {page}", edit records)
        if page == 0 {
          expect reply == "error: the number is out of range"
        } else if given.has((book, page)) {
          expect reply == "error: {book.name} has already given {page}"
        } else {
          expect reply == "{book.name} goes on from {page}"
          next = page
        }
      }
      :draw | :draw_in_sale => {
        while given.has((book, next)) { next += 1 }
        sender = if step is :draw { "" } else { "ann: " }
        insert = "{sender}insert into {book.name} values (next({book.name}), {index}) returning n"
        expect runs[run].say(insert, edit records) == "{sender}1 row\n  n={next}"
        given.add((book, next))
        if step is :draw_in_sale { in_sales.push((book, next)) }
      }
      :restart => {
        runs[run] = Process.new()
        expect runs[run].say("ann: resume s{run}", edit records).contains("matched")
      }
    }
  }

  for run in 0..4 {
    expect runs[run].say("ann: commit", edit records).ends_with(" committed")
  }

  for (book, number) in in_sales {
    expect runs[0].say("select n from {book.name} where n = {number}", edit records)
      == "1 row\n  n={number}"
  }
}
