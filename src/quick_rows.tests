import ./plain_file
import ./samples { metre_pipe, rows_of }

// The claims would also hold if every row were left to the plain reader.
test "only the unusual rows are left to the plain reader" {
  header = Header.of("id,position,length,depth\n") else panic("the header is sound")
  (blank_at, ending) = (each(0, 63, 64, 127, 128, 199), each("\n", "\r\n"))
  lines = List.filled_by(200, i => "I{i},{i}.5,2,{if i == blank_at { "" } else { "7" }}{ending}")

  var rows = Rows()
  expect rows.read(lines.join(""), header, metre_pipe)
  expect rows.unusual == lines[blank_at].bytes
  expect rows_of(rows.found)
    == rows_of(plain_file.read(header.line + lines.join(""), metre_pipe).rows)
}
