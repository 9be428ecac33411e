// Looking inside a stored row. package.stet lists the modules that may, and no route is among them.
import server/private_rows { Private, read_as }

pub fn unseal<T>(row: Private<T>) -> read T {
  row.read(read_as(row.owner)) else panic("a row's owner can read it")
}
