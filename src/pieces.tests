import ./fake_file { read_from }

test "the pieces have each line after the first once" (sizes: List<u16>, run: u8, is_ended: Bool) {
  rows = sizes.map(size => "x".repeat(size % 700) + "\n").join("") + "last\n"
  file = "header\n{if is_ended { rows } else { rows.trim_end() }}"
  split = Split { file_size: file.size, piece_size: 1 + 3 * Int(run), workers: 1 }
  var piece = Piece(), found = List<u8>()
  for number in 0..split.share(0).end {
    piece.read((at, edit buffer) => read_from(file, at, edit buffer), split, number)
    found.extend(piece.lines())
  }

  expect found == rows.bytes
}

test "each piece is dealt once, whoever asks" (count: u8, askers: List<u8>) {
  var dealer = Dealer(Split { file_size: count, piece_size: 1, workers: 3 }), dealt = List<Int>()
  for asker in askers {
    if dealer.next(asker % 3) is some(number) { dealt.push(number) }
  }

  while dealer.next(0) is some(number) { dealt.push(number) }
  expect dealt.sorted() == List.filled_by(count, number => number)
}

// The bytes that are read from a file with one line of this size, until it ends or a piece gives
// up.
fn bytes_read(line_size: Size, piece_size: Size) -> Int {
  file = "header\n{"x".repeat(line_size)}\n"
  split = Split { file_size: file.size, piece_size, workers: 1 }
  var piece = Piece(), total = 0
  for number in 0..split.share(0).end {
    piece.read((at, edit buffer) => {
      size = read_from(file, at, edit buffer)
      total += size
      size
    }, split, number) catch _ {
      break
    }
  }

  total
}

test "a very long line isn't read again for each piece that it crosses" {
  expect bytes_read(200_000, 1000) <= 50 * 200_000
}

test "the bytes read are in proportion to the file, however long a line is" (size: u16, run: u8) {
  expect bytes_read(size, 256 + Int(run)) <= 50 * (Int(size) + "header\n\n".size)
}
