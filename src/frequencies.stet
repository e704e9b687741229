// The table of a packed sample's clades, with tabs between the columns.
import ./archive { Archive }
import ./bitsets { each_bit }
import ./files { Output }
import ./printing
import ./range_coder { Damaged }

// Lists every clade, from the catalog alone. The commonest come first, and then the largest. After
// that they go by first name, and then by which appeared first.
pub fn write_clades(packed: Archive, output: Output) {
  catalog = packed.sorted.catalog

  // Only a forged file has clades but no trees, and they'd have no frequency.
  if packed.tree_count == 0 and not catalog.clades.is_empty() { fail Damaged {} }

  var ids = List.filled_by(catalog.clades.size, id => u32(id))
  ids.sort_by_int(
    id => Int(catalog.clades[id].lowest_species)
      - Int(catalog.clades[id].size) * catalog.species_count()
  )
  ids.sort_by_int(id => -catalog.clades[id].tree_count)

  labels = List.filled_by(catalog.species_count(), species => {
    var label = List<u8>()
    printing.spell(catalog.name(species), edit label)
    label + [',']
  })

  output.save(write => {
    write("trees\tfrequency\tclade\n")
    var row = List<u8>(), row_start = RowStart.new(packed.tree_count)
    for id in ids {
      row.clear()
      row.extend(row_start.of(catalog.clades[id].tree_count))
      for column, word in catalog.sets.row(id) {
        each_bit(word, bit => row.extend(labels[64 * column + bit]))
      }

      row[row.size - 1] = '\n'
      write(row)
    }
  })
}

// Writes the first two columns, which are usually the same as in the row before.
pub type RowStart { total: Size, count: Size? = none, text: Text = "" }

pub fn RowStart.new(total: Size) -> RowStart { RowStart { total } }

pub fn RowStart.of(edit self, count: Size) -> edit Text {
  if @count != count {
    @count = count
    @text = "{count}\t{frequency(count, @total)}\t"
  }

  @text
}

type Frequency = Decimal(6)

fn frequency(count: Size, total: Size) -> Frequency {
  require count <= total, total > 0

  // In millionths, the exact share is at most a half below the result, and less than a half above.
  claim (2 * result.units - 1) * total <= 2_000_000 * count < (2 * result.units + 1) * total
  claim never panics

  Frequency.from_ratio(count, total, :half_up) else never
}
