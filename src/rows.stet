// Looking inside a stored row. package.stet lists the modules that may, and no route is among them.
import server/private_rows { Private, read_as }

// A borrow would be slower, since a truck would then have to copy each diary that it adds to.
pub fn unseal<T: Copy + Owned>(row: Private<T>) -> T {
  row.read(read_as(row.owner)) else panic("a row's owner can read it")
}
