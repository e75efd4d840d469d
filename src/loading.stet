// Reads the model and the boundary from their files.
import cli
import cores
import io
import ./boundary { Boundary }
import ./cone { BlockSize }
import ./economics { Economics, Names }
import ./factors { Factor }
import ./failure { Failure }
import ./input { BadInput }
import ./model { Air, Model, Piece }

// Where the blocks' values come from. Amounts are priced at factors up to `highest`.
pub type Valuation = profits(column: Text) | amounts(names: Names, highest: Factor)

// A piece this large, and the positions of its cells, stay in a core's cache.
const piece_size = 256 * 1024

// While there has only been air, this many pieces are read at a time. Those that come after the
// first block, in its round, are left to be read a line at a time.
const air_round = 8

// Reads the header, and then as much as it can on all cores.
fn read_pieces(path: Path, take start: model.Reader) -> model.Reader {
  var reader = start
  file: io.File? = if io.stat(path)?.kind == :file { io.open(path) } else { none }
  var input = if file is some(opened) { opened.reader() } else { io.reader(path) }
  while reader.layout() is none and input.next() is some(bytes) {
    reader.add_piece(Piece(bytes, none))
  }

  while file is some(opened)
      and input.size() is some(size)
      and size - input.position() >= piece_size {
    layout = reader.layout()
    left = (size - input.position()) / piece_size
    count = if layout?.grid is none { min(left, air_round) } else { left }
    starts = List.filled_by(count, n => input.position() + n * piece_size)
    reader = cores.fold(
      starts,
      :in_order,
      reader,
      at => Piece(opened.read_exact(at, piece_size) else fail opened.error(:busy), layout),
      (edit total, take piece) => total.add_piece(piece),
    )

    _ = input.seek(input.position() + starts.size * piece_size)
  }

  while input.next() is some(bytes) { reader.add_piece(Piece(bytes, reader.layout())) }
  reader
}

// Returns the model at the base price, and any amounts that its values were worked out from.
fn read_values(
  path: Path,
  size: BlockSize,
  valuation: Valuation,
  air: Air?,
) -> (Model, Economics?) {
  match valuation {
    :profits(column) => (read_pieces(path, model.Reader(size, column, air)).finish(), none)
    :amounts(names, highest) => {
      models = read_pieces(path, model.Reader.of(size, :amount, names.list(), air)).finish_all()
      amounts = Economics.of(names, models)
      amounts.check_profits(highest)
      (amounts.priced(1), amounts)
    }
  }
}

// A file that can't be read is a bad input too. Any other io.Error is taken for a failed write.
fn reading<T: Owned>(file: cli.File, read: fn(Path) -> T fails BadInput | io.Error) -> T {
  read(file.path()) catch e {
    match e {
      BadInput(mistake) => fail failure.in_file(file, mistake)
      io.Error(reason) => fail Failure.bad_input(reason.unquoted())
    }
  }
}

pub fn read_model(
  file: cli.File,
  size: BlockSize,
  valuation: Valuation,
  air: Air?,
) -> (Model, Economics?) {
  claim if succeeds { result.0.fits_block_size() }
  claim if succeeds and result.1 is some(amounts) {
    amounts.revenue.fits_block_size() and identical(result.0, amounts.priced(1))
  }

  reading(file, path => {
    (deposit, amounts) = read_values(path, size, valuation, air)
    deposit.check_block_size()
    (deposit, amounts)
  })
}

pub fn read_boundary(file: cli.File) -> Boundary {
  reading(file, path => {
    var reader = boundary.Reader()
    io.reader(path).each_line(line => reader.add_line(line))
    reader.finish()
  })
}
