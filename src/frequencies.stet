// The table of a packed sample's clades, with tabs between the columns.
import ./archive { Archive }
import ./bitsets { each_bit }
import ./files { Output }
import ./printing

// Lists every clade, from the catalog alone. The commonest come first, and then the largest. After
// that they go by first name, and then by which appeared first.
pub fn write_clades(packed: Archive, output: Output) {
  catalog = packed.sorted.catalog
  var ids = List.filled_by(catalog.clades.size, id => u32(id))
  ids.sort_by_int(
    id => Int(catalog.clades[id].lowest_species)
      - Int(catalog.clades[id].size) * catalog.species_count()
  )
  ids.sort_by_int(id => -catalog.clades[id].tree_count)

  labels = List.filled_by(catalog.species_count(), species => {
    var label = List<u8>()
    printing.spell(catalog.name(species), edit label)
    label + [',']
  })

  output.save(write => {
    write("trees\tfrequency\tclade\n")
    var row = List<u8>(), row_start = RowStart.new(packed.tree_count)
    for id in ids {
      row.clear()
      row.extend(row_start.of(catalog.clades[id].tree_count))
      for column, word in catalog.sets.row(id) {
        each_bit(word, bit => row.extend(labels[64 * column + bit]))
      }

      row[row.size - 1] = '\n'
      write(row)
    }
  })
}

// Writes the first two columns, which are usually the same as in the row before.
pub type RowStart { total: Size, count: Size? = none, text: Text = "" }

pub fn RowStart.new(total: Size) -> RowStart { RowStart { total } }

pub fn RowStart.of(edit self, count: Size) -> edit Text {
  if @count != count {
    @count = count
    @text = "{count}\t{(F64(count) / F64(@total)).to_fixed(6)}\t"
  }

  @text
}
