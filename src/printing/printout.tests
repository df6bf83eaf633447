// Prints a building's posters, and reads them back.
import ../building { Building, Spot }
import ../page/poster_page { Document }
import ./paper { Page, read_pages }
import ../samples { spot }
import ../sheet
import ../walking { Router }

// All the posters, or just those of one reader, since a page can be slow to lay out.
pub fn printed(building: Building, reader: Spot? = none) -> Document {
  var router = Router.new(building)
  poster_page.document(sheet.all(edit router).filter(one => reader is none or reader == one.reader))
}

pub fn pages_of(building: Building, reader: Spot? = none) -> List<Page> {
  read_pages(printed(building, reader).html)
}

// The page of the one poster whose reader stands here.
pub fn page_at(building: Building, level: Size, x: Int, y: Int) -> Page {
  [page] = pages_of(building, spot(level, x, y)) else panic("there isn't just one poster there")
  page
}
