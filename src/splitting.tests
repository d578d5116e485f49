// Draws two pages in one layout, and prints the second right below the first.
import ./samples { capture }

// H is the hotel, T the title, N the night and P the page number. A wider report has more spaces
// for each ~.
table Layout | heading: Str {
  stacked    | "<H>~PRINTED 02:14\n<T>~PAGE <P>\nBUSINESS DATE <N>"
  centered   | "USER: JB  02:14~<H>\n~<T>~PAGE <P>\nBUSINESS DATE <N>"
  dated      | "01/09/27 02:14~<H>~PAGE <P>\nAUDIT DATE <N>~<T>"
  airy       | "~<H>\n\n~<T>\nBUSINESS DATE <N>~PAGE <P>"
  labeled    | "HOTEL: <H>~RUN 02:14\nREPORT: <T>\nBUS DATE <N>~PAGE <P>"
  one_line   | "<H>~<T>~BUSINESS DATE <N>~PAGE <P>"
}

table Body | text: Str {
  empty    | ""
  ended    | "\nEND OF REPORT\n"
  rows     | "\n104  SMITH  59.00\n"
  tight    | "ROOM   GUEST\n104    SMITH\n"
}

type Width = Int where 2 <= it <= 30

data Identity { is_other_hotel: Bool, is_other_title: Bool, is_other_night: Bool, is_second: Bool }
data Drawn { identity: Identity, width: Width, body: Body }

fn Drawn.text(self, layout: Layout) -> Text {
  heading = layout.heading
    .replace("<H>", if @identity.is_other_hotel { "HARBOR LODGE" } else { "SUNRISE INN" })
    .replace("<T>", if @identity.is_other_title { "NO SHOWS" } else { "GUEST LEDGER" })
    .replace("<N>", if @identity.is_other_night { "01/07/27" } else { "01/08/27" })
    .replace("<P>", if @identity.is_second { "2" } else { "1" })
    .replace("~", " ".repeat(@width))
  "{heading}\n{@body.text}"
}

fn as_read(stream: Str) -> List<(headings.Heading, Text, Bool)> {
  capture(stream).map(captured => match captured {
    :page(found) => (found.heading, found.content, found.was_fed)
    :leftover(_) => panic("every page should have a heading")
  })
}

test "two pages read the same on one sheet as apart" (upper: Drawn, lower: Drawn) {
  // A heading that's only repeated is a footer.
  if lower.identity == upper.identity and lower.body is :empty { return }
  layout = each(Layout.all)
  (first, second) = (upper.text(layout), lower.text(layout) + each("", "\x0c"))
  expect as_read(first + second) == as_read(first) + as_read(second)
}
