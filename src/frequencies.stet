// Tables of what a packed sample's trees have in common, with tabs between the columns.
import io
import ./archive { Archive }
import ./catalog { CladeId }
import ./files { Output }
import ./page { Page }
import ./printing { Printer }
import ./range_coder { Damaged }

// Lists every clade, from the catalog alone. The commonest come first, and then the largest. After
// that they go by first name, and then by which appeared first.
pub fn write_clades(packed: Archive, output: Output) {
  output.save(write => list_clades(packed, write))
}

fn list_clades<E>(packed: Archive, write: fn([u8]) fails E) fails E {
  catalog = packed.sorted.catalog
  var ids = List.filled_by(catalog.clades.size, id => u32(id))
  ids.sort_by(
    id => (
      -catalog.clades[id].tree_count,
      -Int(catalog.clades[id].size),
      catalog.clades[id].lowest_species,
    )
  )

  write("trees\tfrequency\tclade\n")
  for id in ids {
    var row = start_row(catalog.clades[id].tree_count, packed.tree_count)
    for i, name in catalog.names(id) {
      if i > 0 { row.push(',') }
      printing.spell(name, edit row)
    }

    row.push('\n')
    write(row)
  }
}

// Lists every shape as a tree without lengths. The commonest come first, and then those that
// appeared first.
pub fn write_shapes(packed: Archive, output: Output) {
  output.save(write => list_shapes(packed, write))
}

fn list_shapes<E>(packed: Archive, write: fn([u8]) fails E) fails E | Damaged | io.Error {
  var counts = Map<List<CladeId>, Int>()
  for block in packed.blocks {
    packed.version1_block(block).each_shape(packed.sorted, shape => counts.increment(shape))
  }

  var printer = Printer.new(packed.sorted.catalog), page = Page {}
  write("trees\tfrequency\tshape\n")
  for (shape, count) in counts.into_list().sorted_by(entry => -entry.1) {
    page.clear()
    page.add(start_row(count, packed.tree_count))
    printer.set_shape(shape)
    printer.print_shape(edit page)
    write(page.text())
  }
}

fn start_row(count: Int, total: Int) -> List<u8> {
  "{count}\t{(F64(count) / F64(total)).to_fixed(6)}\t".into_bytes()
}
