// Reads the digit tree's pages from the file.
import ./page { Page }
import ./page_format
import ./records { Address, Extent, Records }

pub fn read_page(file: Records, address: Address) -> (Page, Extent) {
  record = file.read(address)
  page = page_format.decode(record.payload) else fail records.damaged(address, "isn't a page")
  (page, record.extent)
}
