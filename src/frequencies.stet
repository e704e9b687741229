// The table of a packed sample's clades, with tabs between the columns.
import ./archive { Archive }
import ./bitsets { Id, Table, each_bit }
import ./files { Output }
import ./format { Damaged }
import ./groups { Groups }
import ./printing

// Lists every clade, without these species. If there are none, it reads only the catalog.
pub fn write_clades(packed: Archive, without: [List<u8>], output: Output) {
  catalog = packed.sorted.catalog

  // Only a forged file has clades but no trees, and they'd have no frequency.
  if packed.tree_count == 0 and not catalog.clades.is_empty() { fail Damaged {} }

  if without.is_empty() {
    return write_table(
      packed,
      catalog.sets,
      List.filled_by(catalog.clades.size, id => u32(id)),
      id => (catalog.clades[id].size, catalog.clades[id].lowest_species),
      id => catalog.clades[id].tree_count,
      output,
    )
  }

  Groups { sets, tree_counts, in_order } = groups.count(packed, without)
  write_table(
    packed,
    sets,
    in_order,
    id => (
      sets.row(id).sum(word => word.count_ones()),
      bitsets.lowest_member(sets.row(id)) else panic("a listed group has species"),
    ),
    id => tree_counts[id],
    output,
  )
}

// Lists the sets that have these ids. The commonest come first, and then the largest. After that
// they go by first name, and then stay in the order given, which is that of first appearance.
fn write_table(
  packed: Archive,
  sets: Table,
  take ids: List<Id>,
  size_and_lowest_species: fn(Id) -> (Size, Size),
  tree_count: fn(Id) -> Size,
  output: Output,
) {
  catalog = packed.sorted.catalog
  ids.sort_by_int(id => {
    (size, lowest_species) = size_and_lowest_species(id)
    lowest_species - size * catalog.species_count()
  })

  ids.sort_by_int(id => -tree_count(id))

  labels = List.filled_by(catalog.species_count(), species => {
    var label = List<u8>()
    printing.spell(catalog.name(species), edit label)
    label + [',']
  })

  output.save(write => {
    write("trees\tfrequency\tclade\n")
    var row = List<u8>(), row_start = RowStart.new(packed.tree_count)
    for id in ids {
      row.clear()
      row.extend(row_start.of(tree_count(id)))
      for column, word in sets.row(id) {
        each_bit(word, bit => row.extend(labels[64 * column + bit]))
      }

      row[row.size - 1] = '\n'
      write(row)
    }
  })
}

// Writes the first two columns, which are usually the same as in the row before.
pub type RowStart { total: Size, count: Size? = none, text: Text = "" }

pub fn RowStart.new(total: Size) -> RowStart { RowStart { total } }

pub fn RowStart.of(edit self, count: Size) -> edit Text {
  if @count != count {
    @count = count
    @text = "{count}\t{frequency(count, @total)}\t"
  }

  @text
}

type Frequency = Decimal(6)

fn frequency(count: Size, total: Size) -> Frequency {
  require count <= total, total > 0

  // In millionths, the exact share is at most a half below the result, and less than a half above.
  claim (2 * result.units - 1) * total <= 2_000_000 * count < (2 * result.units + 1) * total
  claim never panics

  Frequency.from_ratio(count, total, :half_up) else never
}
