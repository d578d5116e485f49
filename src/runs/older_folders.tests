// Opens the records that older versions left in .follower. Each had filed `before`, and one of them
// didn't yet keep how each page ended.
import server/scenarios { write_file }
import ../samples { arrivals, head, ledger, reprint, reset, smith }
import ./desk { file_into, index, print, refile, undisturbed, visible, with_tool }

with scenarios

const without_endings = embed "older/without_endings/"
const with_endings = embed "older/with_endings/"

const woken: Text = ledger.replace("\n\n", "\n02:14  WAKE UP\n\n")
const rooms: Text = head.replace("GUEST LEDGER", "ROOMS").replace("1 OF 1", "1 OF 2")
const sales: Text = head.replace("GUEST LEDGER", "SALES").replace("1 OF 1", "1")
const taxes: Text = sales.replace("SALES", "TAXES")

// The first page has two readings, the next three stop in a line, and the last stops in a picture.
const before: Text = "{woken}{rooms}SOLD 1\x0c{sales}END OF REPORT 1{reset}"
  + "{taxes}END OF REPORT\nSOLD 1{reset}{arrivals}\x1bK\x04\x00~~"

// This finishes the last page, and prints the others again with more in their last lines.
const after: Text = "~~{smith}\x0c{woken.replace("01/09/27 02:14", "01/09/27 03:14")}"
  + reprint("{rooms}SOLD 12\n\x0c{sales}END OF REPORT 12\n\x0c{taxes}END OF REPORT 2\n\x0c")

test "an older version's folder is carried on, and refiled, as if this one had filed it all" {
  records = if each(false, true) { with_endings[..] } else { without_endings[..] }
  with_tool(() => {
    for (name, contents) in records { write_file("out/.follower/{name}", contents) }
    print(before + after)
    file_into()
    expect visible() == undisturbed(before + after)
    expect index().count("revision 1") == 5 and index().count("revision 2") == 1

    refile("", 9, 0)
    expect visible() == undisturbed(before + after)
  })
}
